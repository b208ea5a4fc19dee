// The wait for the browser's database. After a crash, only it has the last moves, and a new move
// would replace them. So no save is read until the wait is over.
import widgets/toasts
import ./vault

// Whether the database answered in time, or none while the page is still waiting.
var has_answered: Bool? = none

pub live is_wait_over = @has_answered is not none

task ask {
  could_read = await vault.open()
  if not @is_wait_over { @has_answered = could_read }
}

// It may never answer. If it's only slower than this, what it puts back is heard later.
task give_up {
  run while not @is_wait_over

  await sleep(12s)
  @has_answered = false
}

pub fn warn_if_missing() {
  if @has_answered != false { return }
  toasts.show(
    "This browser's database isn't answering. After a crash, old or new moves may be lost.",
    kind: :warning,
    duration: 0s,
  )
}
