import browser
import widgets/dialog
import widgets/shortcuts { Command }
import widgets/toasts
import widgets/tooltips
import ./forms/open_form { OpenForm }
import ./state/dragging
import ./state/drawing
import ./state/store
import ./state/viewport
import ./views/bill_table { BillTable }
import ./views/breakdown { Breakdown }
import ./views/calendar { Calendar }
import ./views/house_rules { HouseRules }
import ./views/notices { Notice }
import ./views/settling { Settling }
import ./views/top_bar { TopBar }
import ./views/which_house { WhichHouse }

type Shortcut = undo | redo

const commands: List<Command<Shortcut>> = [
  Command { id: Shortcut.undo, label: "Undo", keys: "mod+z" },
  Command { id: Shortcut.redo, label: "Redo", keys: "mod+shift+z" },
]

view Page() {
  var listener = shortcuts.Listener()

  fn press(key: KeyEvent) {
    if key.key == "Escape" { abandon_gesture() }
    shortcut = @listener.press(key, commands) else return
    match shortcut {
      :undo => store.undo_last()
      :redo => store.redo_last()
    }
  }

  <div class="app" on.keydown={press(event)}>
    <TopBar/>
    <Notice/>
    <main>
      <Calendar/>
      <Breakdown/>
      <BillTable/>
      <Settling/>
      <HouseRules/>
    </main>
    <OpenForm/>
    <WhichHouse/>
    <dialog.ConfirmDialog/>
    <toasts.ToastList/>
    <tooltips.Tooltips/>
  </div>
}

fn abandon_gesture() {
  dragging.cancel()
  drawing.cancel()
}

// A gesture means nothing once the house or the months have changed under it.
task abandon_stale_gesture {
  restart on store.saved, viewport.days

  abandon_gesture()
}

// A finger isn't primary if it lands while another is down, anywhere on the page. Its press goes no
// further, so it can't begin a gesture of its own.
task abandon_gesture_at_second_finger {
  window.on_pointerdown(press => {
    if press.is_primary { return }
    press.stop_propagation()
    abandon_gesture()
  }, capture: true)
}
