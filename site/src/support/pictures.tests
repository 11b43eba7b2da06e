// Finds places in the pictures, which are drawn in units of their own and scaled to fit the screen.
import test_tabs { BrowserTab, TestColor }
import ../draw/fan
import ../draw/geography
import ../draw/point { Point, at }

// The pixels that a canvas has on the screen for each unit of a picture that's `width` wide.
pub fn scale_of(tab: BrowserTab, canvas: Str, width: F64) -> F64 {
  tab.bounding_box(canvas).width / width
}

fn on_screen(tab: BrowserTab, canvas: Str, width: F64, points: [Point]) -> List<Point> {
  scale = scale_of(tab, canvas, width)
  points.map(point => at(point.x * scale, point.y * scale))
}

fn colors_at(tab: BrowserTab, canvas: Str, width: F64, points: [Point]) -> List<TestColor> {
  on_screen(tab, canvas, width, points).map(pixel => tab.color_at(canvas, pixel.x, pixel.y))
}

pub fn chart_colors(tab: BrowserTab, layer: Str, points: [Point]) -> List<TestColor> {
  colors_at(tab, layer, geography.width, points)
}

pub fn chart_color(tab: BrowserTab, layer: Str, point: Point) -> TestColor {
  chart_colors(tab, layer, [point])[0]
}

// A fan's slots are counted from the left.
fn on_rib(slot: Int, radius: F64) -> Point { fan.pivot.step(fan.angle_of(F64(slot)), radius) }

// There's one for each slot.
pub fn rim_colors(tab: BrowserTab, canvas: Str) -> List<TestColor> {
  colors_at(tab, canvas, fan.width, List.filled_by(100, slot => on_rib(slot, fan.rim_radius)))
}

// A place on the screen that's on a rib, a little inside the rim.
fn aim_at_rib(tab: BrowserTab, canvas: Str, slot: Int) -> Point {
  on_screen(tab, canvas, fan.width, [on_rib(slot, 170.0)])[0]
}

pub fn point_at_rib(tab: BrowserTab, canvas: Str, slot: Int) {
  pixel = aim_at_rib(tab, canvas, slot)
  tab.point_at(canvas, pixel.x, pixel.y)
}

pub fn click_rib(tab: BrowserTab, canvas: Str, slot: Int) {
  point_at_rib(tab, canvas, slot)
  tab.pointer_down()
  tab.pointer_up()
}

pub fn tap_rib(tab: BrowserTab, canvas: Str, slot: Int) {
  pixel = aim_at_rib(tab, canvas, slot)
  tab.finger_down(canvas, pixel.x, pixel.y)
  tab.finger_up()
}

pub fn hex_code(color: TestColor) -> Text { "#{color.r.hex(2)}{color.g.hex(2)}{color.b.hex(2)}" }
