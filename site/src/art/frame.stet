// Where the box sits in the canvas, which is square. The drawing and the pointer both go by this.
import ../rules/box { Box, Square }
import ./point { Point, point }

// The part of the canvas's width that the floor of the box takes. The flaps have the rest.
pub const floor_share = 0.78

// How many squares would fit across the canvas.
pub fn span_of(box: Box) -> F64 { F64(max(box.width, box.height)) / floor_share }

// How far the floor's top left corner is from the canvas's, in squares.
pub fn margin_of(box: Box) -> Point {
  point(span_of(box) - F64(box.width), span_of(box) - F64(box.height)) / 2.0
}

// The place on the floor for a pixel of a canvas that's `width` pixels wide.
pub fn floor_point(box: Box, pixel: Point, width: F64) -> Point {
  pixel * (span_of(box) / width) - margin_of(box)
}

pub fn square_under(box: Box, place: Point) -> Square? {
  box.square_at(try place.x.floor().to_int(), try place.y.floor().to_int())
}

// A stroke that strays over a flap slides along the side.
pub fn nearest_square(box: Box, place: Point) -> Square {
  place.y.floor().to_int_clamped(0, box.height - 1) * box.width
    + place.x.floor().to_int_clamped(0, box.width - 1)
}
