// The table of contacts, which is dressed as the box's packing slip. Each row's heading is also the
// button that chooses its cat.
import ../art/face { expression_for }
import ../play/game { Game }
import ../play/mood { mood_of }
import ../play/tally { Entry, entry_for }
import ../play/words { describe_entry }
import ../rules/box { Side }
import ../rules/cats { Cat }
import ../rules/contact { Border, between }
import ../session
import ./portrait { Portrait }

pub view Slip(game: Game) {
  live painting = game.painting()

  <table class="contacts" aria-label="Edges that each cat shares">
    <thead>
      <tr>
        <td class="corner">"Edges shared"</td>
        for cat in Cat.all {
          <th scope="col"><Portrait cat={cat}/><span>{cat.label}</span></th>
        }
        for side in Side.all {
          <th scope="col" class="cardboard">
            <i class="box-{side.name}"></i><span>{side.name}</span>
          </th>
        }
      </tr>
    </thead>
    <tbody>
      for cat in Cat.all { <Row game={game} painting={@painting} cat={cat}/> }
    </tbody>
  </table>
}

view Row(game: Game, painting: List<Cat?>, cat: Cat) {
  riddle = game.puzzle.riddle

  <tr class="row-{cat.name}" class.chosen={game.chosen == cat}>
    <th scope="row">
      <button class="plain" aria-pressed={game.chosen == cat} on.click={session.choose(cat)}>
        <Portrait cat={cat} expression={expression_for(mood_of(riddle, painting, cat))}/>
        <span>{cat.label}</span>
      </button>
    </th>
    for other in Cat.all {
      if other == cat {
        <td class="itself"></td>
      } else {
        <Cell
          border={between(cat, other)}
          entry={entry_for(riddle, painting, between(cat, other))}
        />
      }
    }
    for side in Side.all {
      <Cell border={:along(cat, side)} entry={entry_for(riddle, painting, :along(cat, side))}/>
    }
  </tr>
}

view Cell(border: Border, entry: Entry) {
  standing = entry.standing()

  <td
    class="entry"
    class.unknown={standing is :hidden}
    class.owing={standing is :owing(_)}
    class.met={standing is :met and entry.made > 0}
    class.over={standing is :over(_)}
    class.lit={session.spotlight == border or session.hint?.border() == border}
    style.--filled="{100 * entry.made / max(entry.wanted else 1, 1)}%"
    aria-label={describe_entry(border, entry)}
    on.pointerenter={session.point_out(border)}
    on.pointerleave={session.point_out(none)}
  >
    <b>
      match entry.wanted {
        none => "?"
        some(0) => "0"
        some(wanted) => {
          <span class="made">"{entry.made}/"</span>
          "{wanted}"
        }
      }
    </b>
    <small>
      match standing {
        :hidden => if entry.made > 0 { "{entry.made} made" }
        :owing(count) => "{count} owed"
        :over(count) => "{count} over"
        :met => if entry.made > 0 { "✓" }
      }
    </small>
  </td>
}
