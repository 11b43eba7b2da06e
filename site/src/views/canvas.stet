// Every picture is on one of these.
import browser
import ../draw/pen { Pen }

// A canvas has this many pixels to each unit of its picture, so that it stays sharp when enlarged.
const sharpness = 2.0

// `on.paint` has to paint the whole picture. It's called at first, whenever `shows` changes, and
// after the browser restarts its graphics, which wipes the canvas and resets its pen.
pub view Canvas<T: Equal + Owned + Copy>(
  width: F64,
  height: F64,
  shows: T,
  on.paint: Pen,
  ...canvas,
) {
  var surface: HTMLCanvasElement? = none
  var restarts = 0

  fn watch(canvas: HTMLCanvasElement) {
    @surface = canvas
    canvas.on_contextrestored(_ => @restarts += 1)
  }

  task paint {
    restart on shows, @restarts, @surface is none

    pen = @surface?.get_context("2d") else return
    pen.set_transform(sharpness, 0, 0, sharpness, 0, 0)
    pen.line_cap = :round
    pen.line_join = :round
    on.paint(pen)
  }

  <canvas
    width={width * sharpness}
    height={height * sharpness}
    on.mount={watch(element)}
    ...
  ></canvas>
}
