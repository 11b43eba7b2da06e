// The chart is a stack of canvases, so that each is only painted when its own part changes.
import browser
import ../draw/geography { Passage }
import ../draw/ice
import ../draw/pen { Pen, pen_for, sharpness }
import ../draw/scene { Frame }
import ../draw/terrain
import ../game
import ../rules/reports { Band }
import ../rules/voyage { Order, Voyage }
import ../rules/winter { Winter }

// The chart shows the ice as the voyage's reports have it, unless it's given the whole winter.
pub view Chart(
  label: Str,
  voyage: Voyage,
  revealed: Winter? = none,
  pointed_at: Order? = none,
  under_way: Order? = none,
) {
  var ice_pen: Pen? = none
  var scene_pen: Pen? = none
  live bands = Passage.all.map(passage => band_of(passage, voyage, revealed))
  live focus = (F64(scene.route_of(voyage.log).size) / 3.2).clamp(0.0, 1.0)

  task paint_ice {
    restart on @bands, @ice_pen is none

    if @ice_pen is some(pen) { ice.paint(pen, @bands) }
  }

  task animate {
    restart on under_way, @scene_pen is none

    pen = @scene_pen else return
    is_still = Window.matches_media("(prefers-reduced-motion: reduce)")
    began = await Window.next_frame()
    var now = began
    loop {
      progress = min((now - began) / F64(game.passage_time.ms()), 1.0)
      scene.paint(pen, voyage, Frame {
        seconds: if is_still { 0.0 } else { now / 1000.0 },
        progress: if is_still { 1.0 } else { progress },
        pointed_at,
        under_way,
      })

      now = await Window.next_frame()
    }
  }

  <div class="chart" role="img" aria-label={label}>
    <div class="layers" style.--focus="{@focus}">
      <Layer on.ready={terrain.paint(value)}/>
      <Layer class="ice" on.ready={@ice_pen = value}/>
      <Layer class="scene" on.ready={@scene_pen = value}/>
    </div>
  </div>
}

fn band_of(passage: Passage, voyage: Voyage, revealed: Winter?) -> Band {
  fact = passage.course.hinges_on
  level = revealed?.level(fact) else return voyage.dossier.band(fact)
  Band { low: level, high: level }
}

view Layer(on.ready: Pen, ...canvas) {
  <canvas
    width={geography.width * sharpness}
    height={geography.height * sharpness}
    on.mount={if pen_for(element) is some(pen) { on.ready(pen) }}
    ...
  ></canvas>
}
