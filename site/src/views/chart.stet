// The chart is a stack of canvases, so that each is only painted when its own part changes.
import browser
import ../draw/geography { Passage }
import ../draw/ice
import ../draw/pen { Pen, pen_for, sharpness }
import ../draw/scene { Frame }
import ../draw/terrain
import ../game
import ../rules/reports { Band }
import ../rules/voyage { Order, Voyage }
import ../rules/winter { Winter }

// The chart shows the ice as the voyage's reports have it, unless it's given the whole winter.
pub view Chart(
  label: Str,
  voyage: Voyage,
  revealed: read Winter? = none,
  pointed_at: Order? = none,
  under_way: Order? = none,
  is_still: Bool = false,
) {
  var ice_pen: Pen? = none
  var scene_pen: Pen? = none
  var seconds = 0.0
  var progress = 0.0
  live frame = Frame { seconds: @seconds, progress: @progress, pointed_at, under_way }
  live bands = Passage.all.map(passage => band_of(passage, voyage, revealed))
  live focus = (F64(scene.route_of(voyage.log).size) / 3.2).clamp(0.0, 1.0)

  task paint_ice {
    restart on @bands, @ice_pen is none

    if @ice_pen is some(pen) { ice.paint(pen, @bands) }
  }

  task paint_scene {
    restart on @frame, voyage, @scene_pen is none

    if @scene_pen is some(pen) { scene.paint(pen, voyage, @frame) }
  }

  task keep_time {
    restart on under_way

    @progress = 0.0
    if is_still or prefers_stillness() { return }
    began = await Window.next_frame()
    loop {
      now = await Window.next_frame()
      @seconds = now / 1000.0
      @progress = min((now - began) / F64(game.passage_time.ms()), 1.0)
    }
  }

  <div class="chart" class.still={is_still} role="img" aria-label={label}>
    <div class="layers" style.--focus="{@focus}">
      <Layer on.ready={terrain.paint(value)}/>
      <Layer class="ice" on.ready={@ice_pen = value}/>
      <Layer class="scene" on.ready={@scene_pen = value}/>
    </div>
  </div>
}

pub fn prefers_stillness() -> Bool { Window.matches_media("(prefers-reduced-motion: reduce)") }

fn band_of(passage: Passage, voyage: Voyage, revealed: read Winter?) -> Band {
  fact = passage.course.hinges_on
  level = revealed?.level(fact) else return voyage.dossier.band(fact)
  Band { low: level, high: level }
}

view Layer(on.ready: Pen, ...canvas) {
  <canvas
    width={geography.width * sharpness}
    height={geography.height * sharpness}
    on.mount={if pen_for(element) is some(pen) { on.ready(pen) }}
    ...
  ></canvas>
}
