// The five cats, and sets of them.

pub table Cat | label: Str {
  mango       | "Mango"
  soot        | "Soot"
  tofu        | "Tofu"
  earl        | "Earl"
  cocoa       | "Cocoa"
}

// Which cat has each square of a box, in reading order. A square that's still bare has none.
pub type Painting = List<Cat?>
