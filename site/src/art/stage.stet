// What the picture remembers from one frame to the next.
import ../rules/cats { Cat, Painting }
import ../rules/riddle { Riddle }
import ./figure { Figure }

pub type Stage {
  painting: Painting,
  pub readonly figures: List<Figure>,
  pub readonly time: F64 = 0.0,
}

pub fn Stage.new(riddle: Riddle, painting: [Cat?]) -> Stage {
  Stage { painting, figures: Cat.all.map(cat => Figure(riddle, painting, cat)) }
}

// Catches up with the painting, and moves on by some seconds. For someone who has asked for less
// motion, the clock stands still and every change is made at once.
pub fn Stage.advance(edit self, riddle: Riddle, painting: [Cat?], seconds: F64, is_still: Bool) {
  for edit figure in @figures {
    if painting != @painting { figure.reshape(riddle, painting) }
    figure.advance(if is_still { 1.0 } else { seconds })
  }

  @painting = painting
  if not is_still { @time += seconds }
}
