import icons { Icon }
import site
import widgets/dialog { ConfirmDialog }
import widgets/toasts { ToastList }
import widgets/tooltips { Tooltips }
import ./session
import ./shelf
import ./sound
import ./views/board { Board }
import ./views/commands { hear_key }
import ./views/help { Help }
import ./views/note { Note }
import ./views/picker { Picker }
import ./views/share { ShareMarks }
import ./views/contacts { ContactTable }
import ./views/toolbar { Toolbar }

const config = site.Config { base: "./" }

view Page() {
  <div
    class="page"
    on.pointerup={sound.wake()}
    on.keydown={
      sound.wake()
      hear_key(event)
    }
  >
    <header class="masthead">
      <h1>"Too Many Cats, " <em>"One Box"</em></h1>
      <Picker/>
      <Mute/>
      <Help/>
    </header>
    if session.current is some(game) {
      <main inert={session.is_loading}>
        <Board key={session.current_label} game={game}/>
        <section class="slip light" aria-label="Packing slip">
          <ContactTable game={game}/>
          <Toolbar game={game}/>
          <Note game={game}/>
          <ShareMarks key={session.current_label} game={game}/>
        </section>
      </main>
    }
    if session.is_loading {
      <p class="loading" role="status">
        if shelf.is_ready { "Pouring in the cats…" } else { "Looking for your saved moves…" }
      </p>
    }
    <ConfirmDialog/>
    <ToastList class="messages light"/>
    <Tooltips/>
  </div>
}

view Mute() {
  <button
    class="plain round"
    aria-label="Sound"
    data-tip="Sound"
    aria-pressed={not sound.is_muted}
    on.click={sound.toggle()}
  >
    if sound.is_muted { <Icon name={icons.volume_x}/> } else { <Icon name={icons.volume_2}/> }
  </button>
}
