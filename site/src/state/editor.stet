// The form that's open, if any. Each holds the values that it starts with.
import ../rules/changes { Change }
import ../rules/days { Day, Span }
import ../rules/entries { TypedMeter }
import ../rules/house { Amount, Bill, BillKind, House, Id, Person, Room, Spread, Stay, unsaved }
import ./store

pub type Form =
  | stay(Stay)
  | room_change(Stay)
  | bill(BillDraft)
  | newcomer
  | person(Person)
  | room(Room)
  | details
  | new_house

// A bill that may not have an amount yet.
pub data BillDraft {
  id: Id = unsaved,
  kind: BillKind,
  name: Text = "",
  amount: Amount? = none,
  span: Span,
  paid_by: Id? = none,
  standing_part: Amount? = none,
  spread: Spread = :by_day,
  meter: TypedMeter = TypedMeter {},
  left_out: List<Id> = [],
}

pub var form: Form? = none

// Why the open form last refused what was entered. It's empty until then.
pub var advice = ""

// The house as it was when the form opened, or the form that led to it.
var seen = House("")

pub fn open(chosen: Form) {
  if @form is none { @seen = store.saved }
  @form = chosen
  @advice = ""
}

pub fn refuse(advice: Str) { @advice = advice }

// A new span is most likely a trip if they live here at the time, and otherwise a tenancy.
pub fn add_stay(person: Id, span: Span) {
  lives_here = store.saved.stays.any(
    it => it.person == person and it.kind == :tenancy and it.span.overlap(span) is not none
  )
  room: Id? = if lives_here or store.saved.rooms.is_empty() {
    none
  } else {
    likely_room(span.first)
  }

  open(:stay(Stay {
    id: unsaved,
    kind: if room is none { :trip } else { :tenancy },
    person,
    span,
    room,
  }))
}

// If every room is outside its dates, this is `unsaved`, and the form starts with none chosen.
fn likely_room(day: Day) -> Id {
  store.saved.free_room(day, day)
    else store.saved.rooms.first_where(room => room.span.has(day))?.id
    else unsaved
}

// A new room starts today, if there's any rent that it could otherwise change.
pub fn add_room() {
  var room = store.saved.typical_room("")
  if store.saved.has_rent() { room.span = Span.onward(store.today) }
  open(:room(room))
}

pub fn add_bill(kind: BillKind, span: Span) {
  open(:bill(BillDraft { kind, span, name: if kind == :rent { "Rent" } else { "" } }))
}

pub fn edit_bill(bill: Bill) { open(:bill(draft_of(bill))) }

// The next bill's meter opens where this one's closed.
pub fn repeat_bill(bill: Bill) {
  draft = draft_of(bill)
  meter = TypedMeter { opening: draft.meter.closing }
  open(:bill(BillDraft { ..draft, id: unsaved, span: bill.span.following(), meter }))
}

fn draft_of(take bill: Bill) -> BillDraft {
  Bill { id, kind, name, amount, span, paid_by, standing_part, spread, meter, left_out } = take bill
  typed = meter.map(it => TypedMeter.of_meter(it)) else TypedMeter {}
  BillDraft { id, kind, name, amount, span, paid_by, standing_part, spread, meter: typed, left_out }
}

pub fn close() { @form = none }

// A form whose change is refused stays open, so that nothing that was typed is lost.
pub fn submit(change: Change) -> ignorable Bool {
  is_saved = store.apply_as_seen(change, @seen)
  if is_saved { close() }
  is_saved
}
