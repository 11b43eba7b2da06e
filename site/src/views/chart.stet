// The chart is a stack of canvases, so that each is only painted when its own part changes.
import browser
import ../draw/geography { Passage }
import ../draw/ice
import ../draw/pen { Pen, pen_for, sharpness }
import ../draw/terrain
import ../rules/reports { Band }

pub view Chart(bands: List<Band>, label: Str) {
  var ice_pen: Pen? = none

  task paint_ice {
    restart on bands, @ice_pen is none

    if @ice_pen is some(pen) { ice.paint(pen, bands) }
  }

  <div class="chart" role="img" aria-label={label}>
    <div class="layers">
      <Layer on.ready={terrain.paint(value)}/>
      <Layer class="ice" on.ready={@ice_pen = value}/>
    </div>
  </div>
}

view Layer(on.ready: Pen, ...canvas) {
  <canvas
    width={geography.width * sharpness}
    height={geography.height * sharpness}
    on.mount={if pen_for(element) is some(pen) { on.ready(pen) }}
    ...
  ></canvas>
}
