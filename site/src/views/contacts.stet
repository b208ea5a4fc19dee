// The table of contacts, at the top of the slip. Each row's heading is also the button that chooses
// its cat.
import widgets/list_keys
import ../art/face { expression_for }
import ../play/game { Game }
import ../play/mood { mood_of }
import ../play/tally { Entry, entry_for }
import ../play/words { describe_entry }
import ../rules/box { Side }
import ../rules/cats { Cat }
import ../rules/contact { Border, between }
import ../session
import ./portrait { Portrait }

// The keys go to a row's button, in column 0, and to a column for each cat and then each side.
const first_side_column = 1 + Cat.all.size
const columns = first_side_column + Side.all.size

data Place { row: Cat, column: Size }

pub view ContactTable(game: Game) {
  live painting = game.painting()

  <table class="contacts" aria-label="Edges that each cat shares">
    <thead>
      <tr>
        <td class="corner">"Edges shared"</td>
        for cat in Cat.all {
          <th scope="col"><Portrait cat={cat}/><span>{cat.label}</span></th>
        }
        for side in Side.all {
          <th scope="col" class="cardboard">
            <i class="box-{side.name}"></i><span>{side.name}</span>
          </th>
        }
      </tr>
    </thead>
    <tbody>
      for cat in Cat.all { <Row game={game} painting={@painting} cat={cat}/> }
    </tbody>
  </table>
}

view Row(game: Game, painting: List<Cat?>, cat: Cat) {
  riddle = game.puzzle.riddle
  heading = Place { row: cat, column: 0 }

  <tr class="row-{cat.name}" class.chosen={game.chosen == cat}>
    <th scope="row">
      <button
        id={heading.id()}
        class="plain"
        aria-pressed={game.chosen == cat}
        on.click={session.choose(cat)}
        on.keydown={move_focus(heading, event)}
      >
        <Portrait cat={cat} expression={expression_for(mood_of(riddle, painting, cat))}/>
        <span>{cat.label}</span>
      </button>
    </th>
    for other in Cat.all {
      if other == cat {
        <td class="itself"></td>
      } else {
        <Cell
          place={Place { row: cat, column: 1 + Int(other) }}
          border={between(cat, other)}
          entry={entry_for(riddle, painting, between(cat, other))}
        />
      }
    }
    for side in Side.all {
      <Cell
        place={Place { row: cat, column: first_side_column + Int(side) }}
        border={:along(cat, side)}
        entry={entry_for(riddle, painting, :along(cat, side))}
      />
    }
  </tr>
}

// The focus points an entry out. A press doesn't give it the focus, or it would stay lit after a
// tap.
view Cell(place: Place, border: Border, entry: Entry) {
  standing = entry.standing()

  <td
    id={place.id()}
    tabindex="-1"
    class="entry"
    class.unknown={standing is :hidden}
    class.owing={standing is :owing(_)}
    class.met={standing is :met and entry.made > 0}
    class.over={standing is :over(_)}
    class.lit={
      session.spotlight == border
        or session.dead_end?.border() == border
        or (session.hint is some(hint) and hint.cites(border))
    }
    style.--filled="{100 * entry.made / max(entry.wanted else 1, 1)}%"
    aria-label={describe_entry(border, entry)}
    on.pointerenter={session.point_out(border)}
    on.pointerleave={session.point_out(none)}
    on.focus={session.point_out(border)}
    on.blur={session.point_out(none)}
    on.mousedown.prevent={}
    on.keydown={move_focus(place, event)}
  >
    <b>
      match entry.wanted {
        none => "?"
        some(0) => "0"
        some(wanted) => {
          <span class="made">"{entry.made}/"</span>
          "{wanted}"
        }
      }
    </b>
    <small>
      match standing {
        :hidden => if entry.made > 0 { "{entry.made} made" }
        :owing(count) => "{count} owed"
        :over(count) => "{count} over"
        :met => if entry.made > 0 { "✓" }
      }
    </small>
  </td>
}

fn Place.id(self) -> HtmlName { "place-{@row.name}-{@column}" }

// A cat has no entry for itself.
fn Place.is_used(self) -> Bool { @column != 1 + Int(@row) }

fn Place.after(self, key: Str) -> Place? {
  if list_keys.move_for(key, :row) is some(move) {
    column = list_keys.item_after(
      move,
      @column,
      columns,
      :stop,
      at => Place { ..self, column: at }.is_used(),
    )
    return Place { ..self, column: try column }
  }

  move = try list_keys.move_for(key, :column)
  row = list_keys.item_after(
    move,
    Int(@row),
    Cat.all.size,
    :stop,
    at => Place { ..self, row: Cat.all[at] }.is_used(),
  )
  Place { ..self, row: Cat.all[try row] }
}

fn move_focus(from: Place, event: KeyEvent) {
  if event.ctrl or event.alt or event.meta { return }
  to = from.after(event.key) else return
  event.prevent_default()
  Window.focus(to.id())
}
