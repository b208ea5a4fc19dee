// The note under the table. notices.stet decides what it's about, and this gives that its words.
import icons { Icon }
import ../address
import ../hints/explain { describe_remark, explain }
import ../hints/hint { Hint }
import ../hints/remarks { remarks_of }
import ../notices { Finding }
import ../play/game { Game, Refusal }
import ../play/tally { entry_for }
import ../play/words {
  describe_dead_end, describe_entry, describe_progress, describe_refusal, describe_tool,
  row_and_column,
}
import ../play/work { Ending, Trial }
import ../rules/contact { Border }
import ../session
import ../shelf
import ./board
import ./commands { try_what_if }
import ./scrolling { KeepNoteInView }
import ./share { ShareBox }

pub view Note(game: Game) {
  riddle = game.puzzle.riddle
  is_newcomer = game.is_blank() and not shelf.progress.has_solved_any()

  live is_urgent = session.notices.is_urgent(game, session.dead_end)

  <KeepNoteInView game={game} is_urgent={@is_urgent} is_box_pressed={board.is_pressed}/>
  <div
    id="note"
    class="note"
    class.urgent={@is_urgent}
    class.welcome={is_newcomer}
    role="status"
    tabindex="-1"
  >
    for news in session.notices.link_news { <p class="link-news">{news.words}</p> }
    match session.notices.message(game, session.dead_end) {
      :win => <Congratulations/>
      :trial(trial, refusal, finding) => {
        <OpenTrial game={game} trial={trial} refusal={refusal} finding={finding}/>
      }
      :hint(hint) => <OfferedHint game={game} hint={hint}/>
      :entry(border) => <p>{entry_words(game, border)}</p>
      :refusal(refusal) => {
        <p>{describe_refusal(riddle.box, refusal)}</p>
        <small>{describe_tool(session.tool, game.chosen)}</small>
      }
      :guidance if is_newcomer => <Welcome/>
      :guidance => {
        <p>{describe_progress(riddle, game.painting())}</p>
        <small>{describe_tool(session.tool, game.chosen)}</small>
      }
    }
  </div>
}

fn entry_words(game: Game, border: Border) -> Text {
  describe_entry(border, entry_for(game.puzzle.riddle, game.painting(), border))
}

view Welcome() {
  <p>
    <b>"Drag out from a face to pour that cat. "</b>
    "Fill every square, so that each cat is in one piece and shares just as many edges as the "
    "table says. A zero means no touching, and corners never count."
  </p>
}

view OfferedHint(game: Game, hint: Hint) {
  riddle = game.puzzle.riddle

  <p>{explain(hint, riddle, game.work.marks)}</p>
  <span class="sr-only">
    {remarks_of(hint, riddle, game.work.marks).map(it => describe_remark(riddle.box, it)).join(" ")}
  </span>
  <div class="row">
    <button class="primary" on.click={session.take_hint()}>"Do it for me"</button>
    if hint.what_if() is not none {
      <button on.click={try_what_if()}>"Let me try it"</button>
    }
    <button on.click={session.dismiss_hint()}>"Thanks"</button>
  </div>
}

view OpenTrial(game: Game, trial: Trial, refusal: Refusal?, finding: Finding) {
  riddle = game.puzzle.riddle

  <p>
    if refusal is some(reason) {
      {describe_refusal(riddle.box, reason)}
    } else {
      <b>"Supposing {trial.cat.label} at {row_and_column(riddle.box, trial.square)}."</b>
    }
  </p>
  <p class="finding">
    match finding {
      :dead_end(conflict) => {
        <b class="dead-end">"Dead end: "</b>
        {describe_dead_end(riddle, game.work.marks, conflict)}
      }
      :entry(border) => "{entry_words(game, border)}"
      :nothing_yet => "Mark what would follow. The cat may be wrong even if no dead end shows."
    }
  </p>
  <div class="row">
    for ending in Ending.all {
      <button on.click={session.end_trial(ending)}>{ending.label}</button>
    }
  </div>
}

view Congratulations() {
  label = session.current_label else return

  <h2>"They fit!"</h2>
  <p>"{label.level.label} No. {label.number} is full of cats, and you may stroke them."</p>
  <div class="row">
    if label.moved(1) is some(next) {
      <button class="primary" on.click={address.open(shelf.progress.first_unsolved(next))}>
        "Next box"
        <Icon name={icons.arrow_right}/>
      </button>
    }
    <ShareBox/>
  </div>
}
