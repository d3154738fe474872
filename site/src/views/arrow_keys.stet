// The arrow keys move the bar that has the focus, or one of its edges, by a day.
import widgets/toasts
import ../rules/days { Grip }
import ../rules/house { Id }
import ../state/dragging { Move }
import ../state/viewport { Sight }
import ./wording { span_text }

pub fn move_by_key(key: KeyEvent, item: Id, name: Str) {
  days = days_for(key) else return
  key.prevent_default()
  move = dragging.planned_move(item, grip_for(key), days) else return
  sight_before = viewport.sight_of(move.from)
  is_saved = dragging.save(move)

  // The calendar follows the bar, which would otherwise lose the focus as it left.
  if not viewport.shows(move.to) { viewport.step(days) }

  if is_saved and went_unseen(move, sight_before) {
    toasts.show("{name}: now {span_text(move.to)}")
  }
}

fn days_for(key: KeyEvent) -> Int? {
  // With these, an arrow is one of the browser's own shortcuts.
  if key.ctrl or key.meta { return none }
  match key.key {
    "ArrowLeft" => -1
    "ArrowRight" => 1
    else => none
  }
}

fn grip_for(key: KeyEvent) -> Grip {
  if key.shift { :end } else if key.alt { :start } else { :whole }
}

// A date moved from or to a day that's out of sight, or the bar has been scrolled out of the
// window.
fn went_unseen(move: Move, before: Sight) -> Bool {
  if move.to == move.from { return false }
  after = viewport.sight_of(move.to)
  saw_first = move.to.first == move.from.first or (before.has_first_day and after.has_first_day)
  saw_last = move.to.last == move.from.last or (before.has_end_edge and after.has_last_day)
  not (saw_first and saw_last and viewport.is_in_window(":focus"))
}
