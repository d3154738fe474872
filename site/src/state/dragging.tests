import json
import test_tabs { BrowserTab, css, wait }
import ../rules/helpers {
  ana, april_bill, ben, guest, house_since_2026, house_with, large, span, tenancy, trip,
}
import ../rules/house { Bill, House }
import ../views/page_helpers { open_phone, saved_house, saved_shares }

with test_tabs

const anas_tenancy = css("[aria-label=Ana] .tenancy")

fn house_with_old_rent() -> House {
  rent = Bill { ..april_bill(:rent, 900, paid_by: ben), span: span("2026-01-01", "2026-01-30") }
  house_since_2026(bills: [rent])
}

fn notices(tab: BrowserTab) -> List<Text> {
  tab.texts(css("[data-kind]")).map(it => it.replace(" ×", ""))
}

// Presses this many pixels from the left of something, and lets go further along.
fn swipe(tab: BrowserTab, target: Str, from: F64, pixels: F64, is_touch: Bool = true) {
  (axis, box) = (tab.bounding_box(css("#axis")), tab.bounding_box(target))
  (x, y) = (box.x + from + pixels - axis.x, box.y + 10.0 - axis.y)
  if is_touch {
    tab.finger_down(target, from, 10.0)
    tab.finger_move(css("#axis"), x, y)
    tab.finger_up()
  } else {
    tab.point_at(target, from, 10.0)
    tab.pointer_down()
    tab.point_at(css("#axis"), x, y)
    tab.pointer_up()
  }
}

// Drags the center of something by so many days of March.
fn drag_by(tab: BrowserTab, target: Str, days: Int, is_touch: Bool = true) {
  pixels = F64(days) * tab.bounding_box(css("#axis")).width / 31.0
  swipe(tab, target, tab.bounding_box(target).width / 2.0, pixels, is_touch: is_touch)
}

test "a swipe along a tenancy that began last year does nothing, and a tap still opens it" {
  tab = open_phone(house_with_old_rent())
  swipe(tab, anas_tenancy, 30.0, 180.0, is_touch: each(true, false))
  expect saved_shares(tab) == [45_000, 27_000, 18_000]
  expect tab.is_disabled("Undo") and tab.count(css("dialog")) == 0
  tab.tap(anas_tenancy)
  expect tab.value("First day") == "2026-01-01"
}

test "an arrow key that moves last year's first day says so" {
  tab = open_phone(house_with_old_rent())
  tab.press_in(anas_tenancy, "right")
  expect saved_shares(tab) == [43_500, 27_750, 18_750]
  expect notices(tab) == ["Ana in Large: now from Jan 2, 2026"]
}

test "with just its end in sight, a tenancy is only dragged by that, and a trip by its middle too" {
  var house = house_since_2026(stays: [trip(ben, "02-25", "03-05")])
  house.stays[0].span = span("2026-01-01", "03-20")
  tab = open_phone(house)
  drag_by(tab, anas_tenancy, 5)
  expect saved_house(tab) == house
  drag_by(tab, css("[aria-label=Ana] .grip-end"), -10)
  expect saved_house(tab).stays[0].span == span("2026-01-01", "03-10")
  drag_by(tab, css(".trip"), 3, is_touch: false)
  expect saved_house(tab).stays[3].span == span("02-28", "03-08")
}

type BarKind = tenancy | trip | guest | bill

fn house_with_bar(kind: BarKind, first: Str, last: Str) -> House {
  match kind {
    :tenancy => house_with([tenancy(ana, large, first: first, last: last)])
    :trip => house_with([trip(ana, first, last)])
    :guest => house_with([guest(ana, first, last)])
    :bill => house_with([], bills: [Bill { ..april_bill(:standing, 30), span: span(first, last) }])
  }
}

fn only_span(house: House) -> Span { house.stays.first()?.span else house.bills[0].span }

fn is_in_march(day: Day) -> Bool { span("03-01", "03-31").has(day) }

test "a drag moves a bar just if an end is in sight, and a tenancy's first day just if that is" {
  set_time_limit(240s)
  kind = each(BarKind.all)
  tab = open_phone(House("Ours"))
  for first in ["02-28", "03-01"] {
    for last in ["03-31", "04-01", "2099-12-31"] {
      house = house_with_bar(kind, first, last)
      before = only_span(house)
      tab.store(:local, "house", json.encode(house))
      drag_by(tab, css(".bar"), 3, is_touch: false)
      can_see = is_in_march(before.first) or (kind != :tenancy and is_in_march(before.last))
      expect only_span(saved_house(tab)).first == before.first + (if can_see { 3 } else { 0 })
      expect (saved_house(tab) != house) == can_see and tab.count(css("dialog")) == 0
    }
  }
}

test "an arrow key gives the new dates just if it moves one from or to a day that's out of sight" {
  set_time_limit(240s)
  (kind, modifier) = (each(BarKind.tenancy, BarKind.bill), each("", "alt+", "shift+"))
  tab = open_phone(House("Ours"))
  for (first, last) in [("02-28", "03-20"), ("03-01", "03-31"), ("03-10", "04-01")] {
    for arrow in ["left", "right"] {
      house = house_with_bar(kind, first, last)
      tab.store(:local, "house", json.encode(house))
      tab.press_in(css(".bar"), "{modifier}{arrow}")
      (before, after) = (only_span(house), only_span(saved_house(tab)))
      is_unseen = [(before.first, after.first), (before.last, after.last)].any(
        ((from, to)) => from != to and not (is_in_march(from) and is_in_march(to))
      )
      told: List<Text> = if is_unseen { [tab.name_of(css(".bar"))] } else { [] }
      expect after != before and notices(tab).map(it => it.replace(": now", ",")) == told
      wait(6s)
    }
  }
}

test "an arrow key gives the new dates of a bar that has been scrolled out of the window" {
  tab = open_phone(house_with_bar(:tenancy, "03-10", "03-20"))
  tab.press_in(css(".bar"), "right")
  expect notices(tab).is_empty()
  tab.scroll_by(css("#axis"), 0.0, 900.0)
  tab.press("right")
  expect notices(tab) == ["Ana in Large: now Mar 12 – Mar 22"]
}

const bill_track = css("[aria-label='Standing bills'] .track")
const empty_track = css("[aria-label='Usage bills'] .track")

// Spreads two fingers from 50 pixels apart, and lifts `first_up` before the other.
fn pinch(tab: BrowserTab, track: Str, first_up: Int) {
  tab.finger_down(track, 140.0, 20.0, finger: 1)
  tab.finger_down(track, 190.0, 20.0, finger: 2)
  tab.finger_move(track, 80.0, 20.0, finger: 1)
  tab.finger_move(track, 250.0, 20.0, finger: 2)
  tab.finger_up(finger: first_up)
  tab.finger_up(finger: 3 - first_up)
}

test "a pinch on a bill or an empty row does nothing, and one finger still drags afterward" {
  set_time_limit(120s)
  house = house_with_bar(:bill, "03-05", "03-25")
  tab = open_phone(house)
  pinch(tab, each(bill_track, empty_track), each(1, 2))
  expect saved_house(tab) == house and tab.is_disabled("Undo") and tab.count(css("dialog")) == 0
  drag_by(tab, css(".bill"), 2)
  expect only_span(saved_house(tab)) == span("03-07", "03-27")
}

table Spot | target: Str                                 | x: F64 {
  middle   | "[aria-label='Standing bills'] .bill"       | 100.0
  edge     | "[aria-label='Standing bills'] .grip-start" | 5.0
  row      | "[aria-label='Usage bills'] .track"         | 100.0
  outside  | ".calendar h2"                              | 5.0
}

// Puts a finger down near a spot, a little lower than those before it.
fn touch(tab: BrowserTab, spot: Spot, finger: Int) {
  tab.finger_down(css(spot.target), spot.x, 5.0 * F64(finger), finger: finger)
}

fn slide(tab: BrowserTab, spot: Spot, finger: Int, pixels: F64) {
  tab.finger_move(css(spot.target), spot.x + pixels, 5.0 * F64(finger), finger: finger)
}

test "wherever two fingers land, nothing is dragged or drawn until they have all lifted" {
  set_time_limit(240s)
  house = house_with_bar(:bill, "03-05", "03-25")
  first = each(Spot.all)
  tab = open_phone(house)
  for second in Spot.all {
    touch(tab, first, 1)
    if first != :outside {
      slide(tab, first, 1, 40.0)
      expect tab.count(css(".held, .stroke")) == 1
    }

    touch(tab, second, 2)
    expect tab.count(css(".held, .stroke")) == 0

    // One finger stays down while the other lifts, and comes back to the bar.
    tab.finger_up(finger: 1)
    touch(tab, :middle, 3)
    slide(tab, :middle, 3, 40.0)
    tab.finger_up(finger: 2)
    slide(tab, :middle, 3, 80.0)
    tab.finger_up(finger: 3)
    expect saved_house(tab) == house and tab.count(css("dialog, .held, .stroke")) == 0
  }
}
