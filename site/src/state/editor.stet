// The form that's open, if any. Each holds the values that it starts with.
import ../rules/changes { Change }
import ../rules/house { Stay }
import ./store

pub type Form = stay(Stay) | room_change(Stay)

pub var form: Form? = none

pub fn open(chosen: Form) { @form = chosen }

pub fn close() { @form = none }

// A form whose change is refused stays open, so that nothing that was typed is lost.
pub fn submit(change: Change) -> ignorable Bool {
  is_saved = store.apply(change)
  if is_saved { close() }
  is_saved
}
