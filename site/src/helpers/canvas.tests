// Where the squares are on the canvas, and what's drawn there.
import test_tabs { BrowserTab, TestColor, css, wait }

pub fn board() -> Text { css("#board") }

// The floor of the box, in the canvas's pixels. `side` is a square's.
pub data Floor { left: F64, top: F64, side: F64 }

// The floor is centered, and its longer side is 78% of the canvas. This doesn't ask art/frame.stet,
// so that a slip there can't move the tests along with the drawing.
pub fn floor_of(tab: BrowserTab, columns: Int = 4, rows: Int = 4) -> Floor {
  width = tab.bounding_box(board()).width
  side = 0.78 * width / F64(max(columns, rows))
  Floor { left: (width - side * F64(columns)) / 2.0, top: (width - side * F64(rows)) / 2.0, side }
}

// The pixel for a place that's measured in squares from the floor's top left corner.
pub fn Floor.pixel(self, x: F64, y: F64) -> (F64, F64) { (@left + x * @side, @top + y * @side) }

// How far a color is from one such as "#cba36d".
pub fn distance(color: TestColor, hex: Str) -> Int {
  wanted = [1, 3, 5].map(at => hex[at..at + 2].parse_digits(16) else panic("{hex} isn't a color"))
  (color.r - wanted[0]).abs() + (color.g - wanted[1]).abs() + (color.b - wanted[2]).abs()
}

pub fn is_like(color: TestColor, hex: Str) -> Bool { distance(color, hex) < 20 }

// The helpers from here on are for a 4 by 4 box, whose squares are numbered from 0 in reading
// order.
pub fn middle(tab: BrowserTab, square: Int) -> (F64, F64) {
  floor_of(tab).pixel(F64(square % 4) + 0.5, F64(square / 4) + 0.5)
}

pub fn color_at(tab: BrowserTab, x: F64, y: F64) -> TestColor {
  (across, down) = floor_of(tab).pixel(x, y)
  tab.color_at(board(), across, down)
}

// This looks at the last frame that was drawn, so wait for another after a change.
pub fn shows(tab: BrowserTab, x: F64, y: F64, hex: Str) -> Bool {
  is_like(color_at(tab, x, y), hex)
}

// Reads a 4 by 4 box off the canvas, by the color high in each square, where a face has its brow.
pub fn drawn(tab: BrowserTab) -> Text {
  wait(200ms)
  shades = [
    (".", "#c59c65"), ("m", "#f5953a"), ("s", "#35323d"), ("t", "#fbf5ea"), ("e", "#8fa3bd"),
    ("c", "#85503a"),
  ]
  var sketch = ""
  for square in 0..16 {
    if square > 0 and square % 4 == 0 { sketch.add(" / ") }
    color = color_at(tab, F64(square % 4) + 0.65, F64(square / 4) + 0.3)
    sketch.add(shades.min_by(shade => distance(color, shade.1))?.0 else "?")
  }

  sketch
}
