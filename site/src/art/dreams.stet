// What floats up from the cats once the box is solved.
import browser
import ./figure { Figure }
import ./pen { Pen, faded, fill, placed, stroke, write }
import ./point { point }

pub fn draw_snore(pen: Pen, figure: Figure, time: F64) {
  for offset in [0.0, 0.2] {
    age = (time * 0.22 + 0.37 * F64(Int(figure.cat)) + offset) % 1.0 * 2.0
    place = figure.head + point(0.36 + 0.2 * age, -0.25 - 0.45 * age)
    faded(pen, opacity_at(age), () => {
      write(pen, "z", place + point(0.01, 0.012), 0.14 + 0.14 * age, "#3a2a1c")
      write(pen, "z", place, 0.14 + 0.14 * age, "white")
    })
  }
}

pub fn draw_hearts(pen: Pen, figure: Figure, time: F64) {
  heart = Path2D("M0 9C-17 -2 -7 -15 0 -5C7 -15 17 -2 0 9Z")
  for way in [-1.0, 0.0, 1.0] {
    age = (time * 0.7 + 0.5 + way / 3.0) % 1.0
    place = figure.head + point(way * (0.25 + 0.2 * age), -0.3 - 0.45 * age)
    placed(pen, place, angle: 0.3 * way, scale: 0.008 + 0.007 * age, () => {
      faded(pen, opacity_at(age), () => {
        stroke(pen, heart, "white", 3.0)
        fill(pen, heart, "#f2557a")
      })
    })
  }
}

// A thing appears quickly at an age of 0, and has faded away by 1.
fn opacity_at(age: F64) -> F64 { min(5.0 * age, 2.5 * (1.0 - age)) }
