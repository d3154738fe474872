// The form that's open, if any. Each holds the values that it starts with, from drafts.stet.
import ../rules/changes { Change }
import ../rules/house { House, Person, Room, Stay }
import ./drafts { BillDraft, StayDraft }
import ./store

pub type Form =
  | stay(StayDraft)
  | room_change(Stay)
  | bill(BillDraft)
  | newcomer
  | person(Person)
  | room(Room)
  | details
  | new_house

pub var form: Form? = none

// Why the open form last refused what was entered. It's empty until then.
pub var advice = ""

// The house as it was when the form opened, or the form that led to it.
var seen = House("")

pub fn open(chosen: Form) {
  if @form is none { @seen = store.saved }
  @form = chosen
  @advice = ""
}

pub fn refuse(advice: Str) { @advice = advice }

pub fn close() { @form = none }

// A form whose change is refused stays open, so that nothing that was typed is lost.
pub fn submit(change: Change) -> ignorable Bool {
  is_saved = store.apply_as_seen(change, @seen)
  if is_saved { close() }
  is_saved
}
