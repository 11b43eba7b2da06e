pub data Point { x: F64, y: F64 }

pub fn at(x: F64, y: F64) -> Point { Point { x, y } }

pub fn Point.shifted(self, dx: F64, dy: F64) -> Point { at(@x + dx, @y + dy) }

// Angles run clockwise from the right, as they do on a canvas.
pub fn Point.step(self, angle: F64, length: F64) -> Point {
  @shifted(length * angle.cos(), length * angle.sin())
}

pub fn Point.toward(self, other: Point, share: F64) -> Point {
  @shifted((other.x - @x) * share, (other.y - @y) * share)
}

pub fn Point.distance(self, other: Point) -> F64 { (other.x - @x).hypot(other.y - @y) }

pub fn Point.bearing(self, other: Point) -> F64 { (other.y - @y).atan2(other.x - @x) }
