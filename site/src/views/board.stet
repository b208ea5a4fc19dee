// The canvas, and the pointer and the keys on it.
import browser
import ../art/frame { floor_point, nearest_square, square_under }
import ../art/point { Point, point }
import ../art/scene { Attention, draw_scene }
import ../art/stage { Stage }
import ../play/game { Game, Tool }
import ../play/words { describe_square }
import ../rules/box { Box, Side, Square }
import ../session
import ./scrolling

type Hand = pointer(id: Int) | keys

// What's making a stroke. While it's a pointer, any other pointer is ignored.
var held_by: Hand? = none

pub live is_pressed = @held_by is some(:pointer(_))

// Where the pointer is on the floor, for the cats to watch.
var pointer: Point? = none

// The square that the keys act on. It's none until they're used, and again after the pointer is.
var cursor: Square? = none

pub view Board(game: Game) {
  box = game.puzzle.riddle.box

  <canvas
    id="board"
    role="application"
    tabindex="0"
    aria-label="The box. The arrow keys move, and Space paints."
    on.mount={await animate(element)}
    on.pointerdown={press(box, event)}
    on.pointermove={move(box, event)}
    on.pointerleave={@pointer = none}
    on.contextmenu.prevent={}
    on.pointerup={release(event)}
    on.touchend={end_touch(event)}
    on.pointercancel={if let_go(:pointer(event.id)) { session.cancel() }}
    on.keydown={hear_key(game, event)}
    on.keyup={if event.key == "Shift" { end_key_drag() }}
    on.blur={
      end_key_drag()
      @cursor = none
    }
  ></canvas>
  <p class="sr-only" id="cursor" aria-live="polite">
    if @cursor is some(square) and square < box.size { {describe_square(game, square)} }
  </p>
}

fn animate(canvas: HTMLCanvasElement) {
  first = session.current else return
  (@held_by, @cursor) = (none, none)
  var stage = Stage(first.puzzle.riddle, first.painting())
  var last_frame = await Window.next_frame()
  loop {
    now = await Window.next_frame()
    game = session.current else return

    // A hidden tab gets no frames, so a long gap counts as a short one.
    seconds = min(now - last_frame, 200.0) / 1000.0
    last_frame = now
    is_still = Window.matches_media("(prefers-reduced-motion: reduce)")
    stage.advance(game.puzzle.riddle, game.painting(), seconds, is_still)
    draw_scene(canvas, game, stage, Attention {
      pointer: @pointer,
      spotlight: session.spotlight,
      hint: session.hint,
      dead_end: session.dead_end?.square(),
      cursor: @cursor,
      petted: session.petted,
    })
  }
}

fn point_under(box: Box, event: PointerEvent) -> Point {
  floor_point(box, point(event.x, event.y), event.width)
}

fn press(box: Box, event: PointerEvent) {
  if @held_by is some(:pointer(id)) and id != event.id { return }
  tool = tool_for(event) else return
  square = square_under(box, point_under(box, event)) else return
  @held_by = :pointer(event.id)
  @cursor = none
  scrolling.hold_page()
  session.press(square, tool)
}

fn release(event: PointerEvent) {
  if not let_go(:pointer(event.id)) { return }
  scrolling.release_page()
  session.release()
}

// The browser follows a tap with a click on whatever is under the finger by then, which needn't be
// the box. Stopping that also stops it from giving the box the focus.
fn end_touch(event: BasicEvent) {
  event.prevent_default()
  document.element("canvas#board").focus(prevent_scroll: true, focus_visible: false)
}

// The other mouse button, or Shift, rules a cat out without a trip to the toolbar. Any further
// buttons, such as Back, are the browser's.
fn tool_for(event: PointerEvent) -> Tool? {
  match event.button {
    0 => if event.shift { :cross } else { session.tool }
    2 => :cross
    else => none
  }
}

fn move(box: Box, event: PointerEvent) {
  @pointer = point_under(box, event)
  if square_under(box, point_under(box, event)) is some(square) { session.pet(square) }
  if @held_by == :pointer(event.id) {
    session.drag_to(nearest_square(box, point_under(box, event)))
  }
}

// Returns whether it was this hand that was making the stroke.
fn let_go(hand: Hand) -> Bool {
  if @held_by != hand { return false }
  @held_by = none
  true
}

fn end_key_drag() {
  if let_go(:keys) { session.release() }
}

table direction_of(key: Str) -> Side? {
  "ArrowUp"    => :top
  "ArrowRight" => :right
  "ArrowDown"  => :bottom
  "ArrowLeft"  => :left
  else         => none
}

// The arrows make one stroke for as long as Shift is held, and any other key ends it.
fn hear_key(game: Game, event: KeyEvent) {
  is_tap = event.key is " " | "Enter"
  direction = direction_of(event.key)
  is_drag = event.shift and direction is not none
  if not is_drag { end_key_drag() }
  if event.ctrl or event.alt or event.meta or (not is_tap and direction is none) { return }
  event.prevent_default()

  // The first key only shows where the cursor is.
  from = @cursor else {
    @cursor = game.puzzle.riddle.face(game.chosen)
    return
  }

  to = if direction is some(side) {
    game.puzzle.riddle.box.beside(from, side) else return
  } else {
    from
  }

  @cursor = to
  if is_drag {
    if @held_by != :keys { session.press(from, session.tool) }
    @held_by = :keys
    session.drag_to(to)
  } else if is_tap and not event.repeat {
    session.press(from, session.tool)
    session.release()
  }
}
