// The canvas, and the pointer on it.
import browser
import ../art/frame { floor_point, nearest_square, square_under }
import ../art/point { Point, point }
import ../art/scene { draw_scene }
import ../rules/box { Box }
import ../session

// The pointer that's making a stroke. Any other is ignored meanwhile.
var held_pointer: Int? = none

pub view Board(box: Box) {
  <canvas
    id="board"
    role="img"
    aria-label="The box"
    on.mount={await animate(element)}
    on.pointerdown={press(box, event)}
    on.pointermove={move(box, event)}
    on.pointerup={if let_go(event) { session.release() }}
    on.pointercancel={if let_go(event) { session.cancel() }}
  ></canvas>
}

fn animate(canvas: HTMLCanvasElement) {
  loop {
    _ = await Window.next_frame()
    if session.current is some(game) { draw_scene(canvas, game) }
  }
}

fn place_of(box: Box, event: PointerEvent) -> Point {
  floor_point(box, point(event.x, event.y), event.width)
}

fn press(box: Box, event: PointerEvent) {
  if @held_pointer is some(id) and id != event.id { return }
  square = square_under(box, place_of(box, event)) else return
  @held_pointer = event.id
  session.press(square)
}

fn move(box: Box, event: PointerEvent) {
  if @held_pointer == event.id { session.drag_to(nearest_square(box, place_of(box, event))) }
}

// Returns whether it was this pointer that was making the stroke.
fn let_go(event: PointerEvent) -> Bool {
  if @held_pointer != event.id { return false }
  @held_pointer = none
  true
}
