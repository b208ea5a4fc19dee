import icons { Icon }
import ../play/game { Game, Tool }
import ../session

pub view Toolbar(game: Game) {
  <div class="toolbar">
    <div class="segmented" role="group" aria-label="Tool">
      for tool in Tool.all {
        <button aria-pressed={session.tool == tool} on.click={session.pick_up(tool)}>
          match tool {
            :paint => <Icon name={icons.paintbrush}/>
            :cross => <Icon name={icons.x}/>
            :erase => <Icon name={icons.eraser}/>
            :suppose => <Icon name={icons.cloud}/>
          }
          <span>{tool.label}</span>
        </button>
      }
    </div>
    <button
      class="ghost"
      aria-label="Hint"
      disabled={game.is_solved() or game.work.trial is not none}
      on.click={session.ask_for_hint()}
    >
      <Icon name={icons.lightbulb}/>
      <span>"Hint"</span>
    </button>
    <button
      class="icon ghost"
      aria-label="Undo"
      data-tip="Undo"
      disabled={not game.can_undo()}
      on.click={session.undo()}
    >
      <Icon name={icons.undo_2}/>
    </button>
    <button
      class="icon ghost"
      aria-label="Redo"
      data-tip="Redo"
      disabled={not game.can_redo()}
      on.click={session.redo()}
    >
      <Icon name={icons.redo_2}/>
    </button>
    <button
      class="icon ghost"
      aria-label="Start over"
      data-tip="Start over"
      disabled={game.is_blank()}
      on.click={session.start_over()}
    >
      <Icon name={icons.trash_2}/>
    </button>
  </div>
}
