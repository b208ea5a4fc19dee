// The game that's on screen, and all that changes it.
import worker
import widgets/dialog
import ./address
import ./hints/hint { hint_for }
import ./notices { LinkNews, Notices }
import ./play/game { Game, Refusal, Tool }
import ./play/link { read_marks }
import ./play/words { describe_loss }
import ./play/work { Ending, Work }
import ./rules/box { Square }
import ./rules/cats { Cat }
import ./rules/contact { Border }
import ./rules/puzzle { Puzzle }
import ./setter/levels { Label }
import ./setter/setter { set_puzzle }
import ./shelf
import ./sound

// The last game stays on screen, untouchable, until the next has been set.
pub var current: Game? = none
pub var current_label: Label? = none
pub live is_loading = @current_label != address.wanted

pub var tool = Tool.paint

// What the note has to say. This file only reports events, and notices.stet decides what they do.
pub var notices = Notices()

// The box and the table show these too.
pub live hint = @notices.hint()
pub live spotlight = @notices.spotlight
pub live dead_end = @current?.dead_end()

// The cat that's being stroked, in a box that's solved.
pub var petted: Cat? = none

// A crate can take a second to set, so the next box is set while this one is played.
var upcoming: (Label, Puzzle)? = none

// Taking a hint that was made for other marks would wipe out the player's later work, and a hint in
// a trial would give the answer away.
tested claim if @hint is some(offered) {
  @current is some(shown)
    and shown.work.trial is none
    and hint_for(shown.puzzle, shown.work.marks) == offered
}

task load {
  run while shelf.is_ready
  restart on address.wanted

  label = address.wanted
  if @is_loading {
    // The player may come straight back, and nothing would end a stroke that was under way.
    if edit @current is some(left) { left.cancel() }

    puzzle = await puzzle_for(label)
    @current = shelf.progress.game_for(label, puzzle)
    (@current_label, @petted) = (label, none)
    @notices.hear(:box_opened)
  }

  next = shelf.progress.first_unsolved(label.moved(1) else return)
  next_puzzle = await puzzle_for(next)
  @upcoming = (next, next_puzzle)
}

fn puzzle_for(label: Label) -> Puzzle {
  if @upcoming is some((ready, puzzle)) and ready == label { return puzzle }
  (await worker.run(() => set_puzzle(label))) else set_puzzle(label)
}

// If another tab has played this box, its work replaces this one's.
task follow_other_tabs {
  restart on shelf.readings

  (some(label), some(shown)) = (@current_label, @current) else return
  theirs = shelf.progress.game_for(label, shown.puzzle)
  is_same = theirs.work == shown.kept_work() or (theirs.is_solved() and shown.is_solved())
  if is_same { return }

  if edit @current is some(playing) { playing.follow(theirs.work) }
  @notices.hear(:work_changed)
}

// Undo doesn't outlast a reload, so a link only replaces the player's own work if they agree.
task follow_link {
  run while not @is_loading
  restart on address.linked_marks, address.is_box_unreadable, @current_label

  // Its marks aren't tried in the box that's open instead, even though they might fit.
  if address.is_box_unreadable {
    var news: List<LinkNews> = [:box_unreadable]
    if address.linked_marks is not none { news.push(:marks_unreadable) }
    @notices.hear(:link_opened(news))
    return address.finish_with_link()
  }

  text = address.linked_marks else return
  (some(label), some(shown)) = (@current_label, @current) else return
  if read_marks(label, shown.puzzle.riddle, text) is some(marks) {
    if shown.is_blank() or shown.work == Work(marks) or await may_replace(shown) {
      play(it => it.give_up_work_for(marks))
      @notices.hear(:link_opened([:marks_used]))
    }
  } else {
    @notices.hear(:link_opened([:marks_unreadable]))
  }

  address.finish_with_link()
}

fn may_replace(game: Game) -> Bool {
  await dialog.confirm(
    "Use the link's marks?",
    detail: describe_loss(game),
    accept: "Use the link's",
    decline: "Keep mine",
    is_destructive: true,
  )
}

pub fn point_out(border: Border?) { @notices.hear(:pointed_at(border)) }

pub fn pick_up(new_tool: Tool) {
  @notices.hear(:moved_on)
  @tool = new_tool
}

pub fn choose(cat: Cat) {
  @notices.hear(:moved_on)
  play(it => it.choose(cat))
}

pub fn end_trial(ending: Ending) { play(it => it.end_trial(ending)) }
pub fn undo() { play(it => it.undo()) }
pub fn redo() { play(it => it.redo()) }
pub fn start_over() { play(it => it.start_over()) }
pub fn drag_to(square: Square) { play(it => it.drag_to(square)) }
pub fn release() { play(it => it.release()) }
pub fn cancel() { play(it => it.cancel()) }

pub fn press(square: Square, with_tool: Tool) {
  pet(square)
  var refused: Refusal? = none
  play(it => refused = it.press(square, with_tool))
  @notices.hear(if refused is some(refusal) { :refused(refusal) } else { :moved_on })
}

pub fn pet(square: Square) {
  if @current is some(shown) and shown.is_solved() {
    @petted = shown.painting()[square]
    purr()
  }
}

action purr() {
  skip if running

  sound.purr(1.5)
  await sleep(1.5s)
  @petted = none
}

pub fn ask_for_hint() {
  if @is_loading or @current?.work.trial is not none { return }
  cancel()
  shown = @current else return
  @notices.hear(:hint_asked(hint_for(shown.puzzle, shown.work.marks)))
}

pub fn dismiss_hint() { @notices.hear(:hint_dismissed) }

// A hint that only crosses cats out is a step toward a square, so the next step follows it.
pub fn take_hint() {
  (some(taken), some(shown)) = (@hint, @current) else return
  before = shown.painting()
  play(it => it.replace_marks(taken.marks))
  if taken.reason is :deduced(_) and @current?.painting() == before { ask_for_hint() }
}

// Starts a what-if's trial, just as the player would with Suppose.
pub fn try_what_if() {
  what_if = @hint?.what_if() else return
  choose(what_if.ruled_out.single() else panic("a what-if tries one cat"))
  pick_up(:suppose)
  press(what_if.square, :suppose)
  release()
}

// Every move goes through here, and is saved once its stroke has ended.
fn play(move: fn(edit Game)) {
  (some(label), some(before)) = (@current_label, @current) else return
  if @is_loading { return }

  (work, kept, painting) = (before.work, before.kept_work(), before.painting())
  if edit @current is some(playing) { move(edit playing) }

  after = @current else return
  if after.work != work { @notices.hear(:work_changed) }
  if after.kept_work() != kept {
    shelf.save(label, after)
    if @tool == :suppose and (after.work.trial is not none or after.is_solved()) { @tool = :paint }
  }

  if after.painting() != painting { make_a_sound(after, painting) }
}

fn make_a_sound(after: Game, before: [Cat?]) {
  if after.is_solved() { return sound.fanfare() }

  for square, owner in after.painting() {
    if owner is some(cat) and owner != before[square] { return sound.plop(cat) }
  }
}
