// Keeps what the page says in view, and the box still, in a window that can't show everything.
//
// - While a pointer is down on the box, nothing here scrolls, and `hold_page` stops the page from
//   shrinking. If the box moved under the pointer, a tap would become a drag.
// - An urgent note sticks to the bottom of the window (note.css). That takes no scrolling, but the
//   note can't rise above the slip, and it covers the tools and the table.
// - So once the pointer is up, `show_note` scrolls just far enough to show the whole note.
// - A hint or a trial mustn't cover the table either, so `uncover_table` scrolls further for those.
// - What's said of a copied link is under the note, so `ShowShareRow` scrolls to it separately.
import browser
import page
import ../art/frame { floor_share }
import ../play/game { Game }
import ../session

// A stroke can shorten the note, and the page would then spring back or lose its scroll bar.
pub fn hold_page() {
  keep_room_to_scroll(F64(document.document_element.scroll_height) - window.inner_height)
}

// The page may now shrink, though not by so much that it has to scroll back.
pub fn release_page() { keep_room_to_scroll(window.scroll_y) }

fn keep_room_to_scroll(pixels: F64) {
  document.element("body").style.set_property("min-height", "calc(100dvh + {pixels}px)")
}

pub view KeepNoteInView(game: Game, is_urgent: Bool, is_box_pressed: Bool) {
  // This goes by the kept work, so that nothing scrolls until the finger is up.
  live is_in_trial = game.kept_work().trial is not none

  // This scrolls until the note is in its own place, which ends where the next row begins. If the
  // window can't hold it all, the note comes first, and then the tops of the box and the table.
  task uncover_table {
    run while session.hint is not none or @is_in_trial
    restart on session.hint, @is_in_trial

    await next_draw()
    (some(canvas), some(rows)) = (page.rect("#board"), page.rect(".contacts tbody")) else return
    next = page.rect("#share") else return
    squares_top = canvas.y + canvas.height * (1.0 - floor_share) / 2.0
    wanted = max(next.y - window.inner_height, 0.0)
    window.scroll_by(top: min(wanted.ceil(), min(squares_top, rows.y).floor()))
    Window.scroll_into_view("note")
  }

  task show_note {
    run while is_urgent and not is_box_pressed
    restart on game.work, session.notices.refusal(), session.notices.link_news

    Window.scroll_into_view("note")
  }
}

// The row's button can be pressed while it's half out of the window.
pub view ShowShareRow() {
  task show_row { Window.scroll_into_view("share") }
}
