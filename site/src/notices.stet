// What the note has to say. `Notices.hear` decides when each thing comes and goes, and
// `Notices.message` decides which of them shows.
import ./hints/hint { Hint }
import ./play/game { Game, Refusal }
import ./play/work { Trial }
import ./rules/contact { Border }
import ./rules/notes { Conflict }

pub table LinkNews | words: Str {
  marks_used       | "These marks came from a link."
  marks_unreadable | "The link's marks couldn't be read."
  box_unreadable   | "The link's box couldn't be read."
}

// A hint, or the reason that a press started no trial. Each replaces the other.
type Reply = hint(Hint) | refusal(Refusal)

// All that the note may say which can't be worked out from the game.
pub type Notices {
  // What became of a link. This shows above whatever else the note says.
  pub readonly link_news: List<LinkNews> = [],
  reply: Reply? = none,
  // The entry of the table that's being pointed at.
  pub readonly spotlight: Border? = none,
}

pub fn Notices.new() -> Notices { Notices {} }

pub fn Notices.hint(self) -> Hint? {
  if @reply is some(:hint(hint)) { hint } else { none }
}

pub fn Notices.refusal(self) -> Refusal? {
  if @reply is some(:refusal(refusal)) { refusal } else { none }
}

pub type Event =
  | box_opened
  | link_opened(List<LinkNews>)
  // The marks or the trial changed, in this tab or another.
  | work_changed
  // A solved box has no hint to give.
  | hint_asked(Hint?)
  | hint_dismissed
  | refused(Refusal)
  // The player picked up a tool, chose a cat, or pressed a square and wasn't refused.
  | moved_on
  | pointed_at(Border?)

pub fn Notices.hear(edit self, event: Event) {
  match event {
    :box_opened => self = Notices {}
    :link_opened(news) => @link_news = news

    // Both were about the old marks.
    :work_changed => (@link_news, @reply) = ([], none)

    // A hint needs all of the note's room.
    :hint_asked(hint) => (@link_news, @reply) = ([], hint.map(it => Reply.hint(it)))
    :hint_dismissed => if @reply is some(:hint(_)) { @reply = none }

    // The keys can press a square while the mouse rests on an entry, and the refusal has to show.
    :refused(refusal) => (@reply, @spotlight) = (Reply.refusal(refusal), none)
    :moved_on => if @reply is some(:refusal(_)) { @reply = none }
    :pointed_at(border) => @spotlight = border
  }
}

pub type Message =
  | win
  // A trial has two lines. A refusal takes the first, in place of what's supposed.
  | trial(Trial, Refusal?, Finding)
  | hint(Hint)
  | entry(Border)
  | refusal(Refusal)
  // A newcomer's instructions, or else what's left to do.
  | guidance

// A trial's second line.
pub type Finding = dead_end(Conflict) | entry(Border) | nothing_yet

// The first of these that applies is shown, and the others wait behind it.
pub fn Notices.message(self, game: Game, dead_end: Conflict?) -> Message {
  if game.is_solved() { return :win }
  if game.work.trial is some(trial) {
    return :trial(trial, @refusal(), match (dead_end, @spotlight) {
      (some(conflict), _) => :dead_end(conflict)
      (_, some(border)) => :entry(border)
      else => :nothing_yet
    })
  }

  match (@reply, @spotlight) {
    (some(:hint(hint)), _) => :hint(hint)
    (_, some(border)) => :entry(border)
    (some(:refusal(refusal)), _) => :refusal(refusal)
    else => :guidance
  }
}

// Whether the note has more than guidance to give, and so has to be in view. Pointing at an entry
// makes no difference, or the note could come up under the pointer.
pub fn Notices.is_urgent(self, game: Game, dead_end: Conflict?) -> Bool {
  not @link_news.is_empty()
    or Notices { ..self, spotlight: none }.message(game, dead_end) is not :guidance
}
