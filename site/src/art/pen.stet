// Short ways to make the marks that all the drawings share.
import browser
import math { tau }
import ./point { Point }

pub type Pen = CanvasRenderingContext2D

// The colors of whatever is drawn over the box to point something out.
pub const highlight = "#ffe45c"
pub const ink = "#2e2622"

pub fn path_through(points: [Point]) -> Path2D {
  path = Path2D()
  for place in points { path.line_to(place.x, place.y) }
  path
}

pub fn oval(x: F64, y: F64, width: F64, height: F64, tilt: F64 = 0.0) -> Path2D {
  path = Path2D()
  path.ellipse(x, y, width, height, tilt, 0, tau)
  path
}

pub fn fill(pen: Pen, path: Path2D, color: Str) {
  pen.fill_style = color
  pen.fill(path, :nonzero)
}

pub fn stroke(pen: Pen, path: Path2D, color: Str, width: F64) {
  pen.stroke_style = color
  pen.line_width = width
  pen.stroke(path)
}

// Draws with the origin moved, turned and scaled, and then puts the pen back as it was.
pub fn placed(pen: Pen, origin: Point, draw: fn(), angle: F64 = 0.0, scale: F64 = 1.0) {
  pen.save()
  pen.translate(origin.x, origin.y)
  pen.rotate(angle)
  pen.scale(scale, scale)
  draw()
  pen.restore()
}

// Draws with an opacity from 0 to 1.
pub fn faded(pen: Pen, opacity: F64, draw: fn()) {
  if opacity <= 0.0 { return }

  before = pen.global_alpha
  pen.global_alpha = before * min(opacity, 1.0)
  draw()
  pen.global_alpha = before
}

// Browsers mishandle fonts of less than a pixel, so this scales a large one down.
pub fn write(pen: Pen, words: Str, center: Point, size: F64, color: Str, angle: F64 = 0.0) {
  placed(pen, center, angle: angle, scale: size / 100.0, () => {
    pen.font = "700 100px ui-rounded, system-ui, sans-serif"
    pen.text_align = :center
    pen.text_baseline = :middle
    pen.fill_style = color
    pen.fill_text(words, 0, 0)
  })
}

// Wipes a canvas, and makes it `pixels` square. The pen measures in units of which `span` fit
// across.
pub fn clean_pen(canvas: HTMLCanvasElement, pixels: Int, span: F64) -> Pen? {
  if canvas.width != pixels or canvas.height != pixels {
    canvas.width = pixels
    canvas.height = pixels
  }

  pen = try canvas.get_context("2d")
  pen.reset_transform()
  pen.clear_rect(0, 0, pixels, pixels)
  pen.scale(F64(pixels) / span, F64(pixels) / span)
  pen.line_cap = :round
  pen.line_join = :round
  pen
}
