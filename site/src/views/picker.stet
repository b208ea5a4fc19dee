// The controls for going to another box.
import icons { Icon }
import ../address
import ../setter/levels { Level }
import ../shelf

pub view Picker() {
  label = address.wanted

  <nav class="picker" aria-label="Boxes">
    <div class="levels">
      for level in Level.all {
        solved = shelf.progress.solved_count(level)
        <button
          class="plain"
          aria-label={level.label}
          aria-pressed={level == label.level}
          on.click={if level != label.level { address.open(shelf.progress.resume(level)) }}
        >
          <b>{level.label}</b>
          <small>
            "{level.width}×{level.height}" if solved > 0 { " · {solved} ✓" }
          </small>
        </button>
      }
    </div>
    <div class="stepper">
      <button
        class="plain"
        aria-label="Previous number"
        disabled={label.moved(-1) is none}
        on.click={if label.moved(-1) is some(other) { address.open(other) }}
      >
        <Icon name={icons.chevron_left}/>
      </button>
      <span class="box-number">
        "No. {label.number}" if shelf.progress.has_solved(label) { " ✓" }
      </span>
      <button
        class="plain"
        aria-label="Next number"
        disabled={label.moved(1) is none}
        on.click={if label.moved(1) is some(other) { address.open(other) }}
      >
        <Icon name={icons.chevron_right}/>
      </button>
    </div>
  </nav>
}
