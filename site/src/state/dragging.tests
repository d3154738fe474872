// Every way of moving a bar is tested here: first drags, then what only fingers can do, and then
// the arrow keys. Drawing a new bar is in views/track.tests.
import json
import test_tabs { BrowserTab, css, open_tab, wait }
import ../rules/helpers {
  ana, april_bill, ben, cy, guest, house_since_2026, house_with, large, medium, small, span,
  tenancy, trip,
}
import ../rules/house { Bill, House }
import ../views/page_helpers {
  center_of, days_under, drag_to, open_april, open_busy_april, open_phone, point_at_day,
  saved_house, saved_shares, totals,
}

with test_tabs

const at_first: List<Text> = ["$170.00", "$125.00", "$95.00"]

fn hold_trip_at(tab: BrowserTab, day: Int) {
  tab.hover(css(".trip ~ .grip-end"))
  tab.pointer_down()
  point_at_day(tab, F64(day))
}

test "shares follow an edge while it's held, and it's saved as one step when it's let go" {
  tab = open_busy_april()
  expect totals(tab) == at_first
  hold_trip_at(tab, 14)
  expect totals(tab) == ["$166.00", "$127.00", "$97.00"]
  expect tab.texts(css(".difference")) == ["−$4.00", "+$2.00", "+$2.00"]
  expect tab.texts(css(".drag-dates")) == ["Apr 1 – Apr 14"]
  point_at_day(tab, 20.0)
  tab.pointer_up()
  expect totals(tab) == ["$160.00", "$130.00", "$100.00"] and tab.count(css(".difference")) == 0
  tab.press("ctrl+z")
  expect totals(tab) == at_first and tab.is_disabled("Undo")
  tab.click("Redo")
  tab.reload()
  tab.click("Later")
  expect totals(tab) == ["$160.00", "$130.00", "$100.00"]
}

// The bills cover different days, so most drags touch some of them and not others.
fn open_staggered_april() -> BrowserTab {
  stays = [
    tenancy(ana, large),
    tenancy(ben, medium),
    tenancy(cy, small, first: "04-09", last: "04-22"),
    trip(ana, "04-05", "04-10"),
    guest(ben, "04-21", "04-26"),
  ]
  open_april(house_with(stays, bills: [
    Bill { ..april_bill(:rent, 1000, paid_by: ana), span: span("04-06", "04-25") },
    Bill { ..april_bill(:standing, 31.01, paid_by: cy), span: span("04-24", "05-10") },
    Bill { ..april_bill(:usage, 47.11, paid_by: ben), span: span("03-20", "04-10") },
    Bill { ..april_bill(:usage, 83.29), span: span("04-21", "04-30") },
    Bill { ..april_bill(:usage, 59.99, paid_by: cy), span: span("04-11", "04-20") },
  ]))
}

fn figures(tab: BrowserTab) -> List<Text> {
  tab.texts(css(".total, .shares li, .stretches li, .transfers li, .bill-table td"))
}

test "the figures while any part of any bar is held are those that letting go gives" {
  set_time_limit(120s)
  bar = each(".trip", ".guest", "[aria-label=Cy] .tenancy", "[aria-label='Rent bills'] .bill")
  tab = open_staggered_april()
  at_rest = figures(tab)
  for grip in ["", " ~ .grip-start", " ~ .grip-end"] {
    for (by_way_of, day) in [(28.0, 2.0), (2.0, 28.0)] {
      tab.hover(css("{bar}{grip}"))
      tab.pointer_down()
      point_at_day(tab, by_way_of)
      point_at_day(tab, day)
      held = figures(tab)
      tab.pointer_up()
      expect held != at_rest and figures(tab) == held
      tab.press("ctrl+z")
      expect figures(tab) == at_rest
    }
  }
}

test "Escape abandons a drag" {
  tab = open_busy_april()
  hold_trip_at(tab, 20)
  tab.press("escape")
  point_at_day(tab, 22.0)
  tab.pointer_up()
  expect totals(tab) == at_first and tab.is_disabled("Undo")
}

test "an edge stops at the other edge, and at the side of the calendar" {
  tab = open_busy_april()
  drag_to(tab, css(".trip ~ .grip-start"), 25.0)
  expect days_under(tab, css(".trip")) == (10, 10)
  drag_to(tab, css(".trip ~ .grip-end"), 36.0)
  expect tab.name_of(css(".trip")) == "Ana away, Apr 10 – Apr 30"
}

test "pulling in the end of an open tenancy moves the tenant out" {
  tab = open_busy_april()
  drag_to(tab, css("[aria-label=Cy] .grip-end"), 20.0)
  expect tab.is_visible("Cy in Small, Jan 1 – Apr 20")
  expect totals(tab) == ["$185.00", "$140.00", "$65.00"]
}

test "a bill's edge can be dragged too" {
  tab = open_busy_april()
  tab.hover(css("[aria-label='Usage bills'] .grip-start"))
  tab.pointer_down()
  point_at_day(tab, 10.0)
  expect totals(tab) == ["$180.00", "$120.00", "$90.00"]
}

test "a change in another tab ends a drag, and can't be undone from here" {
  tab = open_busy_april()
  other = open_tab("/")
  tab.press_in(css(".trip"), "shift+right")
  hold_trip_at(tab, 20)
  other.click("Later")
  other.press_in(css(".trip"), "right")
  tab.pointer_up()
  expect days_under(tab, css(".trip")) == (2, 12) and tab.is_disabled("Undo")
}

test "a click that slips two pixels opens a tenancy, and doesn't move it" {
  tab = open_tab("/")
  tab.click("Year")
  bar = css("[aria-label=Maya] .tenancy")
  tab.point_at(bar, 40.0, 10.0)
  tab.pointer_down()
  tab.point_at(bar, 42.0, 10.0)
  tab.pointer_up()
  expect tab.attribute(bar, "aria-label") == "Maya in Garden room, from Jan 1"
  expect tab.value("First day") == "2027-01-01"
}

test "at any zoom, a press on any part of a bar is a click if it slips, and a drag if it travels" {
  set_time_limit(120s)
  tab = open_april(house_with([trip(ana, "04-03", "04-27")]))
  tab.resize(each(360, 1280), 800)
  tab.click(each("Month", "3 months", "Year"))
  for part in [".trip", ".grip-start", ".grip-end"] {
    for pixels in [-3.0, 3.0, -15.0] {
      (axis, box) = (tab.bounding_box(css("#axis")), tab.bounding_box(css(part)))
      tab.point_at(css(part), box.width / 2.0, 10.0)
      tab.pointer_down()
      tab.point_at(css("#axis"), box.x + box.width / 2.0 + pixels - axis.x, box.y + 10.0 - axis.y)
      tab.pointer_up()
      is_click = pixels.abs() <= 3.0
      expect (tab.count(css("dialog")) == 1) == is_click
      tab.press("escape")
      expect tab.is_disabled("Undo") == is_click
      tab.press("ctrl+z")
    }
  }
}

const anas_tenancy = css("[aria-label=Ana] .tenancy")

fn house_with_old_rent() -> House {
  rent = Bill { ..april_bill(:rent, 900, paid_by: ben), span: span("2026-01-01", "2026-01-30") }
  house_since_2026(bills: [rent])
}

test "a swipe along a tenancy that began last year does nothing, and a tap still opens it" {
  tab = open_phone(house_with_old_rent())
  drag_to(tab, anas_tenancy, 30.0, is_touch: each(true, false))
  expect saved_shares(tab) == [45_000, 27_000, 18_000]
  expect tab.is_disabled("Undo") and tab.count(css("dialog")) == 0
  tab.tap(anas_tenancy)
  expect tab.value("First day") == "2026-01-01"
}

test "with just its end in sight, a tenancy is only dragged by that, and a trip by its middle too" {
  var house = house_since_2026(stays: [trip(ben, "02-25", "03-05")])
  house.stays[0].span = span("2026-01-01", "03-20")
  tab = open_phone(house)
  drag_to(tab, anas_tenancy, center_of(tab, anas_tenancy) + 5.0, is_touch: true)
  expect saved_house(tab) == house
  end = css("[aria-label=Ana] .grip-end")
  drag_to(tab, end, center_of(tab, end) - 10.0, is_touch: true)
  expect saved_house(tab).stays[0].span == span("2026-01-01", "03-10")
  drag_to(tab, css(".trip"), center_of(tab, css(".trip")) + 3.0)
  expect saved_house(tab).stays[3].span == span("02-28", "03-08")
}

type BarKind = tenancy | trip | guest | bill

fn house_with_bar(kind: BarKind, first: Str, last: Str) -> House {
  match kind {
    :tenancy => house_with([tenancy(ana, large, first: first, last: last)])
    :trip => house_with([trip(ana, first, last)])
    :guest => house_with([guest(ana, first, last)])
    :bill => house_with([], bills: [Bill { ..april_bill(:standing, 30), span: span(first, last) }])
  }
}

fn only_span(house: House) -> Span { house.stays.first()?.span else house.bills[0].span }

fn is_in_march(day: Day) -> Bool { span("03-01", "03-31").has(day) }

test "a drag moves a bar just if an end is in sight, and a tenancy's first day just if that is" {
  set_time_limit(240s)
  kind = each(BarKind.all)
  tab = open_phone(House("Ours"))
  for first in ["02-28", "03-01"] {
    for last in ["03-31", "04-01", "2099-12-31"] {
      house = house_with_bar(kind, first, last)
      before = only_span(house)
      tab.store(:local, "house", json.encode(house))
      drag_to(tab, css(".bar"), center_of(tab, css(".bar")) + 3.0)
      can_see = is_in_march(before.first) or (kind != :tenancy and is_in_march(before.last))
      expect only_span(saved_house(tab)).first == before.first + (if can_see { 3 } else { 0 })
      expect (saved_house(tab) != house) == can_see and tab.count(css("dialog")) == 0
    }
  }
}

// What only fingers can do.

test "a touch that's interrupted changes nothing" {
  tab = open_busy_april()
  tab.finger_down(css(".trip"), 60.0, 10.0)
  tab.finger_move(css("#axis"), 300.0, 90.0)
  expect days_under(tab, css(".trip")) != (1, 10)
  tab.cancel_touch()
  expect days_under(tab, css(".trip")) == (1, 10) and tab.is_disabled("Undo")
}

test "a second finger on a bar that's being dragged puts it and the figures back at once" {
  tab = open_busy_april()
  tab.finger_down(css(".trip"), 60.0, 10.0)
  tab.finger_move(css("#axis"), tab.bounding_box(css("#axis")).width - 20.0, 90.0)
  expect totals(tab) != at_first
  tab.finger_down(css(".trip"), 30.0, 10.0, finger: 2)
  held = (totals(tab), days_under(tab, css(".trip")))
  tab.finger_up(finger: 2)
  tab.finger_up()
  expect (totals(tab), days_under(tab, css(".trip"))) == held
  expect held == (at_first, (1, 10))
}

const bill_track = css("[aria-label='Standing bills'] .track")
const empty_track = css("[aria-label='Usage bills'] .track")

// Spreads two fingers from 50 pixels apart, and lifts `first_up` before the other.
fn pinch(tab: BrowserTab, track: Str, first_up: Int) {
  tab.finger_down(track, 140.0, 20.0, finger: 1)
  tab.finger_down(track, 190.0, 20.0, finger: 2)
  tab.finger_move(track, 80.0, 20.0, finger: 1)
  tab.finger_move(track, 250.0, 20.0, finger: 2)
  tab.finger_up(finger: first_up)
  tab.finger_up(finger: 3 - first_up)
}

test "a pinch on a bill or an empty row does nothing, and one finger still drags afterward" {
  set_time_limit(120s)
  house = house_with_bar(:bill, "03-05", "03-25")
  tab = open_phone(house)
  pinch(tab, each(bill_track, empty_track), each(1, 2))
  expect saved_house(tab) == house and tab.is_disabled("Undo") and tab.count(css("dialog")) == 0
  drag_to(tab, css(".bill"), center_of(tab, css(".bill")) + 2.0, is_touch: true)
  expect only_span(saved_house(tab)) == span("03-07", "03-27")
}

table Spot | target: Str                                 | x: F64 {
  middle   | "[aria-label='Standing bills'] .bill"       | 100.0
  edge     | "[aria-label='Standing bills'] .grip-start" | 5.0
  row      | "[aria-label='Usage bills'] .track"         | 100.0
  outside  | ".calendar h2"                              | 5.0
}

// Puts a finger down near a spot, a little lower than those before it.
fn touch(tab: BrowserTab, spot: Spot, finger: Int) {
  tab.finger_down(css(spot.target), spot.x, 5.0 * F64(finger), finger: finger)
}

fn slide(tab: BrowserTab, spot: Spot, finger: Int, pixels: F64) {
  tab.finger_move(css(spot.target), spot.x + pixels, 5.0 * F64(finger), finger: finger)
}

test "wherever two fingers land, nothing is dragged or drawn until they have all lifted" {
  set_time_limit(240s)
  house = house_with_bar(:bill, "03-05", "03-25")
  first = each(Spot.all)
  tab = open_phone(house)
  for second in Spot.all {
    touch(tab, first, 1)
    if first != :outside {
      slide(tab, first, 1, 40.0)
      expect tab.count(css(".held, .stroke")) == 1
    }

    touch(tab, second, 2)
    expect tab.count(css(".held, .stroke")) == 0

    // One finger stays down while the other lifts, and comes back to the bar.
    tab.finger_up(finger: 1)
    touch(tab, :middle, 3)
    slide(tab, :middle, 3, 40.0)
    tab.finger_up(finger: 2)
    slide(tab, :middle, 3, 80.0)
    tab.finger_up(finger: 3)
    expect saved_house(tab) == house and tab.count(css("dialog, .held, .stroke")) == 0
  }
}

// The arrow keys.

test "the arrow keys move a bar, or one of its edges" {
  tab = open_busy_april()
  tab.press_in(css(".trip"), "right")
  tab.press("shift+right")
  expect days_under(tab, css(".trip")) == (2, 12)
  tab.press("alt+right")
  expect days_under(tab, css(".trip")) == (3, 12)
}

test "Shift and Left gives an open tenancy an end that's in view" {
  tab = open_busy_april()
  tab.press_in(css("[aria-label=Cy] .tenancy"), "shift+left")
  expect tab.name_of(css("[aria-label=Cy] .tenancy")) == "Cy in Small, Jan 1 – Apr 29"
}

test "Escape abandons a drag, even after an arrow key" {
  tab = open_busy_april()
  tab.hover(css(".trip"))
  tab.pointer_down()
  point_at_day(tab, 20.0)
  tab.press("right")
  tab.press("escape")
  tab.pointer_up()
  expect days_under(tab, css(".trip")) == (1, 10) and tab.is_disabled("Undo")
}

test "the browser's own shortcuts, such as Back on a Mac, don't move a bar" {
  tab = open_busy_april()
  tab.press_in(css(".trip"), each("meta+left", "meta+right", "ctrl+left"))
  expect tab.name_of(css(".trip")) == "Ana away, Apr 1 – Apr 10"
}

test "on any bar, an arrow key does what dragging that part by a day does" {
  set_time_limit(120s)
  tab = open_april(
    each(
      house_with([tenancy(ana, large, first: "04-10")]),
      house_with([tenancy(ana, large, first: "04-10", last: "04-20")]),
      house_with([guest(ana, "04-10", "04-10")]),
      house_with([], bills: [Bill { ..april_bill(:rent, 10), span: span("04-10", "04-20") }]),
    )
  )
  for (part, modifier) in [(".bar", ""), (".grip-start", "alt+"), (".grip-end", "shift+")] {
    for (arrow, days) in [("left", -1.0), ("right", 1.0)] {
      drag_to(tab, css(part), center_of(tab, css(part)) + days)
      tab.press("escape")
      dragged = tab.name_of(css(".bar"))
      tab.press("ctrl+z")
      tab.press_in(css(".bar"), "{modifier}{arrow}")
      expect tab.name_of(css(".bar")) == dragged
      tab.press("ctrl+z")
    }
  }
}

fn notices(tab: BrowserTab) -> List<Text> {
  tab.texts(css("[data-kind]")).map(it => it.replace(" ×", ""))
}

test "an arrow key that moves last year's first day says so" {
  tab = open_phone(house_with_old_rent())
  tab.press_in(anas_tenancy, "right")
  expect saved_shares(tab) == [43_500, 27_750, 18_750]
  expect notices(tab) == ["Ana in Large: now from Jan 2, 2026"]
}

test "pulling in an open tenancy's end by an arrow key needs no notice" {
  tab = open_phone(house_since_2026())
  tab.press_in(anas_tenancy, "shift+left")
  expect saved_house(tab).stays[0].span == span("2026-01-01", "03-30") and notices(tab).is_empty()
}

test "an arrow key gives the new dates just if it moves one from or to a day that's out of sight" {
  set_time_limit(240s)
  (kind, modifier) = (each(BarKind.tenancy, BarKind.bill), each("", "alt+", "shift+"))
  tab = open_phone(House("Ours"))
  for (first, last) in [("02-28", "03-20"), ("03-01", "03-31"), ("03-10", "04-01")] {
    for arrow in ["left", "right"] {
      house = house_with_bar(kind, first, last)
      tab.store(:local, "house", json.encode(house))
      tab.press_in(css(".bar"), "{modifier}{arrow}")
      (before, after) = (only_span(house), only_span(saved_house(tab)))
      is_unseen = [(before.first, after.first), (before.last, after.last)].any(
        ((from, to)) => from != to and not (is_in_march(from) and is_in_march(to))
      )
      told: List<Text> = if is_unseen { [tab.name_of(css(".bar"))] } else { [] }
      expect after != before and notices(tab).map(it => it.replace(": now", ",")) == told
      wait(6s)
    }
  }
}

test "an arrow key gives the new dates of a bar that has been scrolled out of the window" {
  tab = open_phone(house_with_bar(:tenancy, "03-10", "03-20"))
  tab.press_in(css(".bar"), "right")
  expect notices(tab).is_empty()
  tab.scroll_by(css("#axis"), 0.0, 900.0)
  tab.press("right")
  expect notices(tab) == ["Ana in Large: now Mar 12 – Mar 22"]
}

test "the calendar follows a bar that an arrow key takes out of the month, with no notice" {
  tab = open_phone(house_with_bar(:trip, "03-31", "03-31"))
  tab.press_in(css(".bar"), "right")
  expect tab.texts(css(".month")) == ["April"] and notices(tab).is_empty()
  expect only_span(saved_house(tab)) == span("04-01", "04-01") and tab.is_focused(css(".bar"))
}

test "an arrow key that moves nothing, or is refused, gives no new dates" {
  tab = open_phone(house_with_bar(:trip, "03-10", "03-10"))
  tab.focus(css(".bar"))
  tab.scroll_by(css("#axis"), 0.0, 900.0)
  tab.press("shift+left")
  expect notices(tab).is_empty()

  theirs = house_with_bar(:trip, "03-20", "03-25")
  tab.store(:local, "house", json.encode(theirs), is_heard: false)
  tab.press("right")
  expect saved_house(tab) == theirs
  expect notices(tab)
    == ["That wasn’t saved, because the house has changed in another tab. Please start again."]
}
