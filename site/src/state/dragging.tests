import test_tabs { BrowserTab, css }
import ../rules/helpers { april_bill, ben, house_since_2026, span, trip }
import ../rules/house { Bill, House }
import ../views/page_helpers { open_phone, saved_house, saved_shares }

with test_tabs

const anas_tenancy = css("[aria-label=Ana] .tenancy")

fn house_with_old_rent() -> House {
  rent = Bill { ..april_bill(:rent, 900, paid_by: ben), span: span("2026-01-01", "2026-01-30") }
  house_since_2026(bills: [rent])
}

fn notices(tab: BrowserTab) -> List<Text> { tab.texts(css("[data-kind]")) }

// Presses this many pixels from the left of something, and lets go further along.
fn swipe(tab: BrowserTab, target: Str, from: F64, pixels: F64, is_touch: Bool = true) {
  (axis, box) = (tab.bounding_box(css("#axis")), tab.bounding_box(target))
  (x, y) = (box.x + from + pixels - axis.x, box.y + 10.0 - axis.y)
  if is_touch {
    tab.finger_down(target, from, 10.0)
    tab.finger_move(css("#axis"), x, y)
    tab.finger_up()
  } else {
    tab.point_at(target, from, 10.0)
    tab.pointer_down()
    tab.point_at(css("#axis"), x, y)
    tab.pointer_up()
  }
}

// Drags the center of something by so many days of March.
fn drag_by(tab: BrowserTab, target: Str, days: Int, is_touch: Bool = true) {
  pixels = F64(days) * tab.bounding_box(css("#axis")).width / 31.0
  swipe(tab, target, tab.bounding_box(target).width / 2.0, pixels, is_touch: is_touch)
}

test "a swipe along a tenancy that began last year does nothing, and a tap still opens it" {
  tab = open_phone(house_with_old_rent())
  swipe(tab, anas_tenancy, 30.0, 180.0, is_touch: each(true, false))
  expect saved_shares(tab) == [45_000, 27_000, 18_000]
  expect tab.is_disabled("Undo") and tab.count(css("dialog")) == 0
  tab.tap(anas_tenancy)
  expect tab.value("First day") == "2026-01-01"
}

test "an arrow key that moves last year's first day says so" {
  tab = open_phone(house_with_old_rent())
  tab.press_in(anas_tenancy, "right")
  expect saved_shares(tab) == [43_500, 27_750, 18_750]
  expect notices(tab) == ["Ana in Large: now from Jan 2, 2026"]
}

test "with just its end in sight, a tenancy is only dragged by that, and a trip by its middle too" {
  var house = house_since_2026(stays: [trip(ben, "02-25", "03-05")])
  house.stays[0].span = span("2026-01-01", "03-20")
  tab = open_phone(house)
  drag_by(tab, anas_tenancy, 5)
  expect saved_house(tab) == house
  drag_by(tab, css("[aria-label=Ana] .grip-end"), -10)
  expect saved_house(tab).stays[0].span == span("2026-01-01", "03-10")
  drag_by(tab, css(".trip"), 3, is_touch: false)
  expect saved_house(tab).stays[3].span == span("02-28", "03-08")
}
