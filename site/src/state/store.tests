import json
import test_tabs { BrowserTab, css, open_tab }
import ../rules/helpers { ana, april_bill, cy, everyone, guest, house_with, small, span, trip }
import ../rules/house { Bill, Id, Person, Room }
import ../views/page_helpers { open_april, open_busy_april, saved_house }

with test_tabs

const refusal =
  "That wasn’t saved, because the house has changed in another tab. Please start again."

test "a form that was left open doesn't put back an amount that another tab has corrected" {
  tab = open_busy_april()
  tab.click("Edit")
  other = open_tab("/")
  other.click("Later")
  other.click("Edit")
  other.type("Amount", "180")
  other.click("Save")
  tab.type("Name", "Gas")
  tab.click("Save")
  expect other.texts(css(".shares .sum")) == ["Total $180.00"]
  expect tab.is_visible(refusal) and tab.value("Name") == "Gas"
}

test "a tab that was asleep doesn't record a repayment a second time" {
  tab = open_april(house_with(everyone(), bills: [april_bill(:rent, 1000, paid_by: ana)]))
  tab.press_in("Mark paid: Ben pays Ana", "enter")
  repaid = tab.stored(:local, "house")
  tab.press("ctrl+z")
  tab.store(:local, "house", repaid, is_heard: false)
  tab.press_in("Mark paid: Ben pays Ana", "enter")
  expect tab.texts(css(".repayments li")) == ["Ben paid Ana Mar 1 $300.00"]
}

const cys_tenancy: Id = 12
const cys_trip: Id = 13
const water: Id = 1000

fn shared_house() -> House {
  house_with(everyone() + [trip(cy, "04-01", "04-10")], bills: [
    april_bill(:usage, 90, paid_by: cy),
  ])
}

table Entry | opener: Str               | field: Str   | typed: Str   | button: Str {
  bill      | "Edit"                    | "Name"       | "Gas"        | "Save"
  trip      | "Cy away, Apr 1 – Apr 10" | "Where to"   | "Rome"       | "Save"
  tenancy   | "Cy in Small, from Jan 1" | "Last day"   | "2027-06-30" | "Save"
  room      | "Edit Small"              | "Name"       | "Snug"       | "Save"
  housemate | "Edit Cy"                 | "Name"       | "Cyrus"      | "Save"
  newcomer  | "Housemate"               | "Name"       | "Di"         | "Save"
  details   | "Name and currency…"      | "House name" | "Ours"       | "Save"
  new_house | "Start a new house…"      | "House name" | "Ours"       | "Save"
  deletion  | "Edit"                    | "Name"       | "Gas"        | "Delete"
}

// Fills in a form, and sends it just after another tab has saved `theirs`.
fn race(tab: BrowserTab, entry: Entry, theirs: House, is_heard: Bool) {
  if entry is :details | :new_house { tab.press_in("More", "enter") }
  tab.press_in(entry.opener, "enter")
  tab.type(entry.field, entry.typed)
  if entry == :newcomer { tab.type("Room", "Small") }
  tab.store(:local, "house", json.encode(theirs), is_heard: is_heard)
  tab.press_in(entry.button, "enter")
}

// Everything in a house, by its id. The house's own details go under 0.
fn contents(house: House) -> Map<Id, Text> {
  var all = Map.of(house.people, it => (it.id, it.name))
  for it in house.rooms { all[it.id] = "{it.name} {it.size}" }
  for it in house.stays { all[it.id] = "{it.person} {it.label} {json.encode(it.span)}" }
  for it in house.bills { all[it.id] = "{it.name} {it.amount} {it.paid_by else 0}" }

  all[0] = "{house.name} {house.currency.name}"
  all
}

test "whichever form is open, what another tab adds, edits or removes stays so" {
  set_time_limit(240s)
  their_changes: List<Change> = [
    :put_bill(Bill { ..april_bill(:usage, 180), id: water }),
    :put_room(Room { id: small, name: "Small", size: 7 }),
    :put_person(Person { id: cy, name: "Cyd" }),
    :put_stay(guest(cy, "04-20", "04-22")),
    :set_span(cys_trip, span("04-01", "04-15")),
    :set_span(cys_tenancy, span("02-01", "08-31")),
    :set_details("Test house", :eur),
    :remove(water),
    :remove(cys_trip),
    :remove(small),
    :remove(cy),
  ]
  (entry, is_heard) = (each(Entry.all), each(true, false))
  tab = open_april(shared_house())
  for change in their_changes {
    theirs = changed(shared_house(), change) else panic("it was refused")
    race(tab, entry, theirs, is_heard)
    house = saved_house(tab)
    (before, between, after) = (contents(shared_house()), contents(theirs), contents(house))
    for id in before.keys() + between.keys() {
      if between.get(id) != before.get(id) { expect after.get(id) == between.get(id) }
    }

    // Nobody asked for a new room, which would take a part of every rent bill.
    expect house.rooms.size <= theirs.rooms.size
    tab.press("escape")
    tab.store(:local, "house", json.encode(shared_house()))
  }
}

test "a form is saved beside another tab's change to something else" {
  entry: Entry = each(:bill, :trip, :tenancy, :room, :housemate, :newcomer, :details)
  theirs = changed(shared_house(), :put_bill(april_bill(:rent, 300))) else panic("it was refused")
  tab = open_april(shared_house())
  race(tab, entry, theirs, each(true, false))
  expect tab.count(css("dialog")) == 0
  expect saved_house(tab) != theirs and saved_house(tab).bills.last() == theirs.bills.last()
}

test "changing rooms doesn't put back dates that another tab changed under the tenancy's form" {
  tab = open_april(shared_house())
  tab.press_in("Cy in Small, from Jan 1", "enter")
  theirs = changed(shared_house(), :set_span(cys_tenancy, span("02-01", "08-31")))
    else panic("it was refused")
  tab.store(:local, "house", json.encode(theirs))
  tab.press_in("Change rooms…", "enter")
  tab.type("New room", "Large")
  tab.press_in("Save", "enter")
  expect tab.is_visible(refusal) and saved_house(tab) == theirs
}

const question = "Which house do you want to keep?"

fn rename(tab: BrowserTab, name: Str, new_name: Str) {
  tab.press_in("Edit {name}", "enter")
  tab.type("Name", new_name)
  tab.press_in("Save", "enter")
}

// The tab has renamed Ana while storage was full, and now there's room again.
fn open_with_failed_save(house: House) -> BrowserTab {
  tab = open_april(house)
  tab.set_storage_full(true)
  rename(tab, "Ana", "Anna")
  tab.set_storage_full(false)
  tab
}

fn names_and_rent(house: House) -> Text {
  "{house.people.map(it => it.name).join(" ")} {house.bills[0].amount}"
}

test "a tab whose save failed asks which house to keep, once another tab has saved" {
  set_time_limit(120s)
  tab = open_with_failed_save(house_with(everyone(), bills: [april_bill(:rent, 1000)]))
  other = open_tab("/")
  other.click("Later")
  other.click("Edit")
  other.type("Amount", "1200")
  other.click("Save")
  rename(tab, "Ben", "Benny")
  expect names_and_rent(saved_house(tab)) == "Ana Ben Cy 1200.00"
  expect tab.is_visible(question)
  (answer, kept, total) = each(
    ("Keep the other tab’s", "Ana Ben Cy 1200.00", "Total $1,200.00"),
    ("Keep this tab’s", "Anna Benny Cy 1000.00", "Total $1,000.00"),
  )
  tab.press_in(answer, "enter")
  expect names_and_rent(saved_house(tab)) == kept
  expect tab.texts(css(".shares .sum")) == [total] and tab.count(css("dialog, .notice")) == 0
  expect tab.texts(css(".shares li")) == other.texts(css(".shares li"))
}

type Way = form | deletion | arrow_key | rule | repayment | undo | redo | new_house | file

fn make_change(tab: BrowserTab, way: Way) {
  match way {
    :form => rename(tab, "Ben", "Benny")
    :deletion => {
      tab.press_in("Edit", "enter")
      tab.press_in("Delete", "enter")
    }
    :arrow_key => tab.press_in(css(".trip"), "right")
    :rule => tab.type("Its rent is charged to", "the landlord")
    :repayment => tab.press_in("Mark paid: Ben pays Cy", "enter")
    :undo => tab.press_in("Undo", "enter")
    :redo => tab.press_in("Redo", "enter")
    :new_house => {
      tab.press_in("More", "enter")
      tab.press_in("Start a new house…", "enter")
      tab.type("House name", "Ours")
      tab.press_in("Save", "enter")
    }
    :file => {
      tab.add_file("Ours.json", "application/json", json.encode(House("Ours")))
      tab.type(css("input[type=file]"), "Ours.json")
      tab.press_in("Open", "enter")
    }
  }
}

fn their_house(name: Str = "Theirs") -> House { House { ..shared_house(), name } }

test "after a failed save, any way of changing the house asks first, just if another tab has saved" {
  set_time_limit(240s)
  (way, has_other_saved) = (each(Way.all), each(true, false))
  tab = open_with_failed_save(shared_house())

  // This leaves something to redo, and an undo that doesn't just go back to what's stored.
  tab.set_storage_full(true)
  make_change(tab, :arrow_key)
  make_change(tab, :arrow_key)
  make_change(tab, :undo)
  tab.set_storage_full(false)

  if has_other_saved { tab.store(:local, "house", json.encode(their_house())) }
  before = saved_house(tab)
  make_change(tab, way)
  expect (saved_house(tab) == before) == has_other_saved
  expect tab.is_visible(question) == has_other_saved
}

// The tab has been asked which house to keep, after renaming Ana and Ben.
fn open_with_question() -> BrowserTab {
  tab = open_with_failed_save(shared_house())
  tab.store(:local, "house", json.encode(their_house()), is_heard: false)
  make_change(tab, :form)
  tab
}

test "dismissing the question loses neither house, and it's asked again" {
  tab = open_with_question()
  if each(true, false) { tab.press("escape") } else { tab.press_in("Decide later", "enter") }
  expect tab.count(css("dialog")) == 0
  expect tab.texts(css(".housemate .name")) == ["Anna", "Benny", "Cy"]
  make_change(tab, :arrow_key)
  expect tab.is_visible(question)
  tab.press("escape")
  tab.press_in("Choose which to keep", "enter")
  expect tab.is_visible(question)
  tab.reload()
  expect tab.browser_messages().has("Leave site?") and saved_house(tab) == their_house()
}

test "keeping the other tab's takes its newest house, needs no room, and can't be undone over it" {
  tab = open_with_question()
  tab.store(:local, "house", json.encode(their_house("Newer")))
  tab.set_storage_full(each(true, false))
  tab.press_in("Keep the other tab’s", "enter")
  expect saved_house(tab) == their_house("Newer") and tab.is_visible("Newer")
  expect tab.is_disabled("Undo") and tab.count(css("dialog, .notice")) == 0
  tab.set_storage_full(false)
  tab.store(:local, "house", json.encode(their_house("Newest")))
  expect tab.is_visible("Newest")
}

test "if keeping this tab's house fails too, it only asks again once the other has saved again" {
  tab = open_with_question()
  tab.set_storage_full(true)
  tab.press_in("Keep this tab’s", "enter")
  expect tab.has_text(css(".notice"), "couldn’t store")
  tab.set_storage_full(false)
  has_saved_again = each(true, false)
  if has_saved_again {
    tab.store(:local, "house", json.encode(their_house("Newer")))
  }

  make_change(tab, :arrow_key)
  expect tab.is_visible(question) == has_saved_again
  expect saved_house(tab).name == if has_saved_again { "Newer" } else { "Test house" }
}

test "if the other tab's house has gone by the time that it's chosen, this tab's isn't lost" {
  tab = open_with_question()
  tab.store(:local, "house", none)
  tab.press_in("Keep the other tab’s", "enter")
  expect tab.is_visible("The other tab’s house is no longer there.")
  tab.press_in("Keep this tab’s", "enter")
  expect names_and_rent(saved_house(tab)) == "Anna Benny Cy 90.00"
}
