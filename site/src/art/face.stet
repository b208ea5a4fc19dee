// A cat's head. It's drawn about the origin, in hundredths of a square, as a right half and its
// mirror image.
import browser
import ../play/mood { Mood }
import ./coats { Coat }
import ./pen { Pen, fill, oval, placed, stroke }
import ./point { Point, point }

pub type Expression = watchful | blissful | annoyed

pub table expression_for(mood: Mood) -> Expression {
  :restless => :watchful
  :annoyed  => :annoyed
  :finished => :blissful
}

pub data Pose {
  expression: Expression = :watchful,
  // Where the pupils point, with a length of 1 at most.
  gaze: Point = Point {},
  // How far the right ear has flicked, in radians.
  twitch: F64 = 0.0,
}

const pink = "#f0a0a4"
const line_color = "#2a1e1c"

pub fn draw_head(pen: Pen, coat: Coat, pose: Pose) {
  pen.save()
  pen.scale(0.01, 0.01)
  flattened = if pose.expression == :annoyed { 0.55 } else { 0.0 }
  mirrored(pen, way => draw_ear(pen, coat, flattened + max(way, 0.0) * pose.twitch))

  skull = Path2D(
    "M0 -27C20 -27 34 -15 35 0l5 5l-5 2l3 6l-6 1C26 25 13 28 0 28C-13 28 -26 25 -32 14l-6 -1l3 -6l-5 -2l5 -5C-34 -15 -20 -27 0 -27Z"
  )
  fill(pen, oval(0.0, 9.0, 36.0, 25.0), "rgb(20 10 0 / 0.16)")
  stroke(pen, skull, coat.dark, 4.0)
  fill(pen, skull, coat.fur)
  if coat.pattern != :plain {
    stroke(pen, Path2D("M0 -25v11M-8 -24l1.5 7M8 -24l-1.5 7"), coat.dark, 3.2)
  }

  mirrored(pen, _ => fill(pen, oval(6.5, 15.0, 10.5, 9.0), coat.trim))
  mirrored(pen, way => {
    draw_eye(pen, coat, pose.expression, point(pose.gaze.x * way, pose.gaze.y))
    stroke(pen, Path2D("M19 13q13 -4 26 -2M19 17q13 0 24 5"), coat.ink, 0.9)
    mouth = if pose.expression == :annoyed { "M0 12v4q4 0 7 5" } else { "M0 12v2q3 7 9 2" }
    stroke(pen, Path2D(mouth), line_color, 1.5)
  })

  nose = Path2D("M-3.5 8h7l-3.5 4Z")
  fill(pen, nose, "#e57f8a")
  stroke(pen, nose, "#e57f8a", 2.0)
  pen.restore()
}

// Draws the right half, where `way` is 1, and then the left, where it's -1.
fn mirrored(pen: Pen, draw: fn(F64)) {
  for way in [1.0, -1.0] {
    pen.save()
    pen.scale(way, 1)
    draw(way)
    pen.restore()
  }
}

fn draw_ear(pen: Pen, coat: Coat, angle: F64) {
  placed(pen, point(19.0, -16.0), angle: angle, () => {
    ear = Path2D("M-14 -6Q-3 -23 10 -27Q17 -12 13 7Z")
    stroke(pen, ear, coat.dark, 4.0)
    fill(pen, ear, coat.fur)
    fill(pen, Path2D("M-6 -7Q0 -17 8 -20Q11 -10 9 1Z"), pink)
  })
}

fn draw_eye(pen: Pen, coat: Coat, expression: Expression, gaze: Point) {
  if expression == :blissful {
    stroke(pen, Path2D("M8 -2q7 8 15 0"), coat.ink, 2.8)
    return
  }

  is_annoyed = expression == :annoyed
  eye = if is_annoyed { Path2D("M7 0L24 -7C25 7 9 9 7 0Z") } else { oval(15.5, -2.0, 8.0, 8.5) }
  pupil = point(15.5, -2.0) + gaze * 2.6
  fill(pen, eye, coat.eyes)
  pen.save()
  pen.clip(eye, :nonzero)
  fill(pen, oval(pupil.x, pupil.y, if is_annoyed { 2.0 } else { 4.8 }, 6.4), line_color)
  fill(pen, oval(pupil.x + 1.8, pupil.y - 3.0, 1.8, 1.8), "white")
  pen.restore()
  stroke(pen, eye, line_color, 1.4)
}
