// The chart is a stack of canvases, so that each is only painted when its own part changes.
import ../draw/geography { Passage, height, width }
import ../draw/ice
import ../draw/scene { Frame }
import ../draw/terrain
import ../game
import ../rules/reports { Band }
import ../rules/voyage { Order, Voyage }
import ../rules/winter { Winter }
import ./canvas { Canvas }
import ./viewport { prefers_stillness }

// A narrow screen's chart slides from one end to the other over this many legs. It's fewer than the
// voyage's four, so that on a phone the whole of the next leg is always in sight.
const sliding_legs = 3.2

// A Canvas paints again when what it shows changes, and the terrain never does.
const unchanging = true

// The chart shows the ice as the voyage's reports have it, unless it's given the whole winter.
pub view Chart(
  label: Str,
  voyage: Voyage,
  revealed: read Winter? = none,
  pointed_at: Order? = none,
  under_way: Order? = none,
  is_still: Bool = false,
) {
  var seconds = 0.0
  var progress = 0.0
  live frame = Frame { seconds: @seconds, progress: @progress, pointed_at, under_way }
  live bands = Passage.all.map(passage => band_of(passage, voyage, revealed))
  live focus = (F64(scene.route_of(voyage.log).size) / sliding_legs).clamp(0.0, 1.0)

  task keep_time {
    restart on under_way

    @progress = 0.0
    if is_still or prefers_stillness() { return }
    began = await Window.next_frame()
    loop {
      now = await Window.next_frame()
      @seconds = now / 1000.0
      @progress = min((now - began) / F64(game.passage_time.ms()), 1.0)
    }
  }

  <div class="chart" class.still={is_still} role="img" aria-label={label}>
    <div class="layers" style.--focus="{@focus}">
      <Canvas
        class="terrain"
        width={width}
        height={height}
        shows={unchanging}
        on.paint={terrain.paint(value)}
      />
      <Canvas
        class="ice"
        width={width}
        height={height}
        shows={@bands}
        on.paint={ice.paint(value, @bands)}
      />
      <Canvas
        class="scene"
        width={width}
        height={height}
        shows={(@frame, copy voyage)}
        on.paint={scene.paint(value, voyage, @frame)}
      />
    </div>
  </div>
}

fn band_of(passage: Passage, voyage: Voyage, revealed: read Winter?) -> Band {
  fact = passage.course.hinges_on
  level = revealed?.level(fact) else return voyage.dossier.band(fact)
  Band { low: level, high: level }
}
