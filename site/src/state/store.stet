// The house, as it's saved in this browser.
import browser
import locale
import storage
import extra/undo
import widgets/toasts
import ../rules/changes { Change, changed }
import ../rules/conflicts { is_stale }
import ../rules/days { Day, nearest_day }
import ../rules/example { example_house }
import ../rules/house { House, read_house }

pub const storage_key = "house"

pub var today = read_today()

var history = undo.History<House>.new(max_steps: 200)

// Undo would erase what another tab has done, so the history ends there.
live slot = storage.slot(
  storage_key,
  example_house(@today),
  from_text: read_house,
  shows_notice: false,
  on.outside_change: @history.clear(),
)

// Once a save has failed, the slot stops hearing other tabs. This is what storage held then.
var stored_at_failure: Text? = none

// This tab's house, while storing it would replace what another tab has saved since.
var withheld: House? = none

pub var is_asking = false

pub live saved = @withheld else @slot.value
pub live is_withheld = @withheld is not none
pub live has_own_work = @slot.found is not none
pub live is_unreadable = @slot.is_unreadable
pub live has_failed = @slot.has_failed or @is_withheld
pub live can_undo = @history.can_undo()
pub live can_redo = @history.can_redo()

// Makes a change to the house that the page is showing.
pub fn apply(change: Change) { _ = apply_as_seen(change, copy @saved) }

// Makes a change that was decided on when the house was `seen`. Returns false if it was refused.
pub fn apply_as_seen(change: Change, seen: House) -> Bool {
  before = newest()
  accepted = if is_stale(change, seen, before) { none } else { changed(before, change) }
  next = accepted else {
    toasts.show(
      "That wasn’t saved, because the house has changed in another tab. Please start again.",
      kind: :warning,
    )
    return false
  }

  store_or_ask(next)
  if @saved != before { @history.record(before) }
  true
}

pub fn undo_last() {
  var house = newest()
  if @history.undo(edit house) { store_or_ask(house) }
}

pub fn redo_last() {
  var house = newest()
  if @history.redo(edit house) { store_or_ask(house) }
}

// A tab that was asleep may not have heard of another's changes.
fn newest() -> House {
  @slot.read_again()
  @saved
}

fn store_or_ask(house: House) {
  if unseen_house() is none {
    store(house)
  } else {
    @withheld = house
    ask()
  }
}

// What another tab has saved since this one failed to. The slot keeps aside any that can't be read.
fn unseen_house() -> House? {
  if not @has_failed { return none }
  text = try Storage.get(:local, storage_key)
  if @stored_at_failure == text { none } else { read_house(text) }
}

fn store(house: House) {
  @slot.set(house)
  @withheld = none
  @is_asking = false
  if @slot.has_failed { @stored_at_failure = Storage.get(:local, storage_key) }
}

pub fn ask() { @is_asking = true }

pub fn decide_later() { @is_asking = false }

pub fn keep_this_tabs() { store(copy @saved) }

pub fn keep_other_tabs() {
  house = unseen_house() else {
    toasts.show("The other tab’s house is no longer there.", kind: :warning)
    return
  }

  store(house)
  @history.clear()
}

// With `router.ask_before_leaving` in its place, the question about opening a file is dismissed.
task keep_unstored_changes {
  run while @has_failed

  window.on_beforeunload(leaving => leaving.prevent_default())
}

fn read_today() -> Day {
  date = locale.local_date(Clock.now()) else panic("the device's clock has a date")
  nearest_day(date.day_number())
}

task follow_the_date {
  loop {
    await sleep(10m)
    @today = read_today()
  }
}
