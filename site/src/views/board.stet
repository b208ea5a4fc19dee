// The canvas, and the pointer and the keys on it.
import browser
import ../art/frame { floor_point, nearest_square, square_under }
import ../art/point { Point, point }
import ../art/scene { Attention, draw_scene }
import ../art/stage { Stage }
import ../play/game { Game, Tool }
import ../play/words { describe_square }
import ../rules/box { Box, Side, Square }
import ../session

// The pointer that's making a stroke. Any other is ignored meanwhile.
var held_pointer: Int? = none

// Where the pointer is on the floor, for the cats to watch.
var pointer: Point? = none

// The square that the keys act on. It's none until they're used, and again after the pointer is.
var cursor: Square? = none

pub view Board(game: Game) {
  box = game.puzzle.riddle.box

  <canvas
    id="board"
    role="application"
    tabindex="0"
    aria-label="The box. The arrow keys move, and Space paints."
    on.mount={await animate(element)}
    on.pointerdown={press(box, event)}
    on.pointermove={move(box, event)}
    on.pointerleave={@pointer = none}
    on.contextmenu.prevent={}
    on.pointerup={if let_go(event) { session.release() }}
    on.pointercancel={if let_go(event) { session.cancel() }}
    on.keydown={hear_key(game, event)}
    on.blur={@cursor = none}
  ></canvas>
  <p class="sr-only" id="cursor" aria-live="polite">
    if @cursor is some(square) and square < box.size { {describe_square(game, square)} }
  </p>
}

fn animate(canvas: HTMLCanvasElement) {
  first = session.current else return
  (@held_pointer, @cursor) = (none, none)
  var stage = Stage(first.puzzle.riddle, first.painting())
  var last_frame = await Window.next_frame()
  loop {
    now = await Window.next_frame()
    game = session.current else return

    // A hidden tab gets no frames, so a long gap counts as a short one.
    seconds = min(now - last_frame, 200.0) / 1000.0
    last_frame = now
    is_still = Window.matches_media("(prefers-reduced-motion: reduce)")
    stage.advance(game.puzzle.riddle, game.painting(), seconds, is_still)
    draw_scene(canvas, game, stage, Attention {
      pointer: @pointer,
      spotlight: session.spotlight,
      hint: session.hint,
      cursor: @cursor,
      petted: session.petted,
    })
  }
}

fn place_of(box: Box, event: PointerEvent) -> Point {
  floor_point(box, point(event.x, event.y), event.width)
}

fn press(box: Box, event: PointerEvent) {
  if @held_pointer is some(id) and id != event.id { return }
  tool = tool_for(event) else return
  square = square_under(box, place_of(box, event)) else return
  @held_pointer = event.id
  @cursor = none
  session.press(square, tool)
}

// The other mouse button, or Shift, rules a cat out without a trip to the toolbar. Any further
// buttons, such as Back, are the browser's.
fn tool_for(event: PointerEvent) -> Tool? {
  match event.button {
    0 => if event.shift { :cross } else { session.tool }
    2 => :cross
    else => none
  }
}

fn move(box: Box, event: PointerEvent) {
  @pointer = place_of(box, event)
  if square_under(box, place_of(box, event)) is some(square) { session.pet(square) }
  if @held_pointer == event.id { session.drag_to(nearest_square(box, place_of(box, event))) }
}

// Returns whether it was this pointer that was making the stroke.
fn let_go(event: PointerEvent) -> Bool {
  if @held_pointer != event.id { return false }
  @held_pointer = none
  true
}

table direction_of(key: Str) -> Side? {
  "ArrowUp"    => :top
  "ArrowRight" => :right
  "ArrowDown"  => :bottom
  "ArrowLeft"  => :left
  else         => none
}

fn hear_key(game: Game, event: KeyEvent) {
  is_tap = event.key is " " | "Enter"
  direction = direction_of(event.key)
  if event.ctrl or event.alt or event.meta or (not is_tap and direction is none) { return }
  event.prevent_default()

  // The first key only shows where the cursor is.
  from = @cursor else {
    @cursor = game.puzzle.riddle.face(game.chosen)
    return
  }

  to = if direction is some(side) {
    game.puzzle.riddle.box.beside(from, side) else return
  } else {
    from
  }

  @cursor = to
  if (is_tap and not event.repeat) or (event.shift and not is_tap) {
    session.press(from, session.tool)
    session.drag_to(to)
    session.release()
  }
}
