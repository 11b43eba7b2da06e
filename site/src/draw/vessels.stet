// Ships and the aeroplane, drawn from the side as on an old chart.
import browser
import ./motion { fraction }
import ./pen { Pen, disc, glow, polygon }
import ./point { Point, at }

const hull = [at(-11.0, -3.0), at(6.0, -3.0), at(13.0, -5.0), at(9.0, 3.0), at(-9.0, 3.0)]

// `roll` tips her bow down, and `seconds` moves her smoke.
pub fn steamer(pen: Pen, place: Point, scale: F64, roll: F64, color: Str, seconds: F64) {
  glow(pen, place, 20.0 * scale, "255 200 120", 0.2)
  pen.save()
  pen.translate(place.x, place.y)
  pen.rotate(roll)
  pen.scale(scale, scale)
  smoke(pen, seconds)
  pen.fill_style = "#e8b458"
  pen.fill_rect(-3, -12, 3, 6)
  pen.fill_style = "#f6f1e4"
  pen.fill_rect(-6, -7, 10, 4)
  pen.fill_rect(7, -12, 0.8, 9)
  polygon(pen, hull, color)
  pen.stroke_style = "#081523"
  pen.line_width = 0.9
  pen.close_path()
  pen.stroke()
  pen.restore()
}

fn smoke(pen: Pen, seconds: F64) {
  for puff in 0..5 {
    age = fraction(seconds * 0.3 + F64(puff) / 5.0)
    center = at(-1.5 - 16.0 * age * age, -13.0 - 12.0 * age)
    disc(pen, center, 1.2 + 3.5 * age, "rgb(200 210 220 / {0.35 * (1.0 - age)})")
  }
}

const wings = [
  at(9.0, 0.0), at(5.0, 2.0), at(5.0, 12.0), at(1.0, 12.0), at(1.0, 2.0), at(-7.0, 1.0),
  at(-8.0, 5.0), at(-10.0, 5.0),
]

pub fn aeroplane(pen: Pen, place: Point, heading: F64) {
  pen.save()
  pen.translate(place.x, place.y)
  pen.rotate(heading)
  polygon(pen, wings + wings.reversed().map(point => at(point.x, -point.y)), "#ffcd78")
  pen.restore()
}
