// The tail and the paws of a finished cat, which lie on top of its body.
import browser
import ./coats { Coat }
import ./figure { Figure }
import ./outline { inward }
import ./pen { Pen, fill, oval, path_through, placed, stroke }
import ./point { Point, heading, point }

const tail_joints = 15
const joint_length = 0.075

pub fn draw_tail(pen: Pen, coat: Coat, figure: Figure, outline: [Point], time: F64) {
  spine = tail_spine(figure, outline, time)

  // The outline starts a little way along, so that the tail grows out of the body.
  free = path_through(spine[3..])
  placed(pen, point(0.015, 0.035), () => stroke(pen, free, "rgb(20 10 0 / 0.16)", 0.23))
  stroke(pen, free, coat.dark, 0.215)
  stroke(pen, path_through(spine[1..]), coat.fur, 0.18)
  stroke(pen, path_through(spine[..4]), coat.fur, 0.2)
  if coat.pattern != :plain { stroke(pen, rings(spine), coat.dark, 0.04) }
  stroke(pen, path_through(spine[tail_joints - 2..]), coat.trim, 0.18)
}

// The tail starts at the far end of the cat, and curls back over it, more tightly toward the tip.
fn tail_spine(figure: Figure, outline: [Point], time: F64) -> List<Point> {
  rump = figure.rump()
  into = inward(outline, rump)
  swish = (time * 1.1 + F64(Int(figure.cat)) * 1.7).sin()

  var place = outline[rump] + into * 0.17
  var angle = into.y.atan2(into.x) - 1.15
  var spine: List<Point> = [place]
  for joint in 0..tail_joints {
    along = F64(joint) / F64(tail_joints)
    angle += 0.2 + along * along * (0.16 + 0.2 * swish)
    place += heading(angle) * joint_length
    spine.push(place)
  }

  spine
}

fn rings(spine: [Point]) -> Path2D {
  path = Path2D()
  for joint in 4..tail_joints - 3 by 2 {
    across = inward(spine, joint) * 0.075
    path.add_path(path_through([spine[joint] - across, spine[joint] + across]))
  }

  path
}

// The front paws knead, under the chin.
pub fn draw_paws(pen: Pen, coat: Coat, figure: Figure, time: F64) {
  for way in [-1.0, 1.0] {
    knead = 0.012 * (time * 2.2 + way * 1.6).sin()
    placed(pen, figure.head + point(0.15 * way, 0.31 + knead), scale: 0.01, () => {
      paw = oval(0.0, 0.0, 11.5, 9.0)
      stroke(pen, paw, coat.dark, 3.0)
      fill(pen, paw, coat.trim)
      stroke(pen, Path2D("M-3.5 3v5M3.5 3v5"), coat.dark, 1.3)
    })
  }
}
