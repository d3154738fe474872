import test_tabs { BrowserTab, css }
import ../rules/helpers { ana, house_with, large, small, span, tenancy }
import ./page_helpers { days_under, open_april, open_busy_april, point_at_day, totals }

with test_tabs

// Presses on one day of a row's lower half, and moves to another without letting go.
fn draw(tab: BrowserTab, row: Str, from: Int, to: Int) {
  track = css("[aria-label='{row}'] .track")
  tab.point_at(track, tab.bounding_box(track).width * (F64(from) - 0.5) / 30.0, 40.0)
  tab.pointer_down()
  point_at_day(tab, F64(to) - 0.5)
}

test "drawing across a housemate's row, even backward, adds a trip" {
  tab = open_busy_april()
  draw(tab, "Ben", 30, 21)
  expect days_under(tab, css(".stroke")) == (21, 30)
  tab.pointer_up()
  tab.press("enter")
  expect tab.is_visible("Ben away, Apr 21 – Apr 30")
  expect totals(tab) == ["$175.00", "$115.00", "$100.00"]
}

test "drawing for someone who doesn't live here adds a tenancy, in a free room" {
  tab = open_april(house_with([tenancy(ana, large)]))
  draw(tab, "Ben", 4, 18)
  tab.pointer_up()
  tab.click("Save")
  expect tab.is_visible("Ben in Medium, Apr 4 – Apr 18")
}

test "a tenancy that's drawn isn't given a room that's outside its dates" {
  // Small is the only room left, whether it's free or not.
  var house = house_with([tenancy(ana, each(large, small))])
  for edit room in house.rooms[..2] { room.span = span("01-01", "04-03") }

  tab = open_april(house)
  draw(tab, "Ben", 4, 18)
  tab.pointer_up()
  tab.click("Save")
  expect tab.is_visible("Ben in Small, Apr 4 – Apr 18")
}

test "if every room is outside its dates, none is suggested, but any can be chosen" {
  var house = house_with([])
  for edit room in house.rooms { room.span = span("01-01", "04-03") }

  tab = open_april(house)
  draw(tab, "Ben", 4, 18)
  tab.pointer_up()
  tab.click("Save")
  expect tab.is_visible("Choose a room.")
  tab.type("Room", "Medium")
  tab.press_in("Save", "enter")
  expect tab.is_visible("Ben in Medium, Apr 4 – Apr 18")
}

test "drawing across a row of bills adds one of that kind" {
  tab = open_busy_april()
  draw(tab, "Standing bills", 3, 8)
  tab.pointer_up()
  tab.type("Name", "Bins")
  tab.type("Amount", "9")
  tab.click("Save")
  expect tab.is_visible("Bins, $9.00, Apr 3 – Apr 8")
  expect totals(tab) == ["$173.00", "$128.00", "$98.00"]
}

test "a click, or a stroke that's abandoned, draws nothing" {
  tab = open_busy_april()
  draw(tab, "Ben", 5, 5)
  tab.pointer_up()
  draw(tab, "Ben", 5, 9)
  tab.press("escape")
  tab.pointer_up()
  expect tab.count(css("dialog, .stroke")) == 0
}

test "a guest can be added without drawing" {
  tab = open_busy_april()
  tab.click("Trip or guest")
  tab.click("Guest")
  tab.type("Host", "Cy")
  tab.click("Save")
  expect tab.name_of(css(".guest")) == "Cy’s guest, Apr 1 – Apr 3"
}
