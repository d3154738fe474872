import test_tabs { css, open_tab, role, wait }
import ../rules/helpers {
  ana, april_bill, ben, box_room, everyone, guest, house_with, house_with_box, large, tenancy, trip,
}
import ./page_helpers { days_under, open_april, whole }

with test_tabs

test "a first visit shows the example, in the three months up to today" {
  tab = open_tab("/")
  expect tab.texts(css(".month")) == ["January", "February", "March"]
  expect tab.texts(css(".housemate .name")) == ["Maya", "Jonas", "Priya", "Theo"]
  expect tab.name_of(css(".guest")) == "Priya’s guest (Sam), Feb 11 – Feb 20"
}

test "the calendar pages by months, zooms, and comes back to today" {
  tab = open_tab("/")
  tab.click("Earlier")
  expect tab.texts(css(".calendar h2")) == ["December 2026 – February 2027"]
  tab.click("Year")
  expect tab.texts(css(".calendar h2")) == ["March 2026 – February 2027"]
  tab.click("Month")
  tab.click("Today")
  expect tab.texts(css(".calendar h2")) == ["March 2027"] and tab.count(css(".day-number")) == 31
}

test "each span is drawn over its own days, and none hides another" {
  stays = [
    tenancy(ben, large, last: "04-12"),
    trip(ana, "04-05", "04-09"),
    guest(ana, "04-09", "05-20"),
  ]
  tab = open_april(house_with(stays))
  expect days_under(tab, css(".tenancy")) == (1, 12)
  expect days_under(tab, css(".trip")) == (5, 9)
  expect days_under(tab, css(".guest")) == (9, 30)
  expect not tab.bounding_box(css(".trip")).overlaps(tab.bounding_box(css(".guest")))
}

test "each housemate's total covers the bills in view, and no others" {
  bills = [april_bill(:rent, 1000), april_bill(:usage, 90)]
  tab = open_april(house_with(everyone() + [trip(ana, "04-01", "04-10")], bills: bills))
  expect tab.texts(css(".total")) == ["$520.00", "$335.00", "$235.00"]
  tab.click("Later")
  expect tab.texts(css(".total")) == ["$0.00", "$0.00", "$0.00"]
}

test "the area of a housemate's color on a bill is their share of it" {
  tab = open_april(house_with(everyone() + [trip(ana, "04-01", "04-12")], bills: [
    april_bill(:usage, 100),
  ]))
  bar = tab.bounding_box(css(".mosaic"))
  for color, percent in [20, 40, 40] {
    var area = 0.0
    for box in tab.bounding_boxes(css(".mosaic .color-{color}")) { area += box.width * box.height }
    expect whole(100.0 * area / (bar.width * bar.height)) == percent
  }
}

test "the house's rows show how many sleep here, and when a room is empty" {
  stays = [tenancy(ana, large, last: "04-20"), guest(ana, "04-05", "04-09")]
  tab = open_april(house_with(stays))
  expect days_under(tab, role(:img, "2 sleeping here, Apr 5 – Apr 9")) == (5, 9)
  heights = tab.bounding_boxes(css(".heads")).map(box => box.height)
  expect heights.map(height => whole(10.0 * height / heights[0])) == [10, 20, 10]
  expect days_under(tab, css(".sleepers .vacant")) == (21, 30)
  expect days_under(tab, css("[aria-label=Large] .color-0")) == (1, 20)
  expect days_under(tab, css("[aria-label=Large] .vacant")) == (21, 30)
  expect tab.texts(css(".room small")) == ["50%", "30%", "20%"]
}

test "a room is only drawn as empty while it counts, and as held whatever its dates" {
  tab = open_april(
    house_with_box(everyone() + [tenancy(ana, box_room, first: "04-16", last: "04-25")])
  )
  expect tab.count(css("[aria-label=Box] .placed")) == 2
  expect days_under(tab, css("[aria-label=Box] .vacant")) == (11, 15)
  expect days_under(tab, css("[aria-label=Box] .color-0")) == (16, 25)
}

test "the rooms' percentages say which day they're for, and go by the rooms that count then" {
  tab = open_april(house_with_box([tenancy(ana, box_room, first: "05-01", last: "05-01")]))
  expect tab.is_visible("with each room’s part of the rent on Apr 1")
  expect tab.texts(css(".room small")) == ["50%", "30%", "20%", "0%"]
  tab.click("Later")
  expect tab.is_visible("with each room’s part of the rent on May 1")
  expect tab.texts(css(".room small")) == ["40%", "24%", "16%", "20%"]
  expect tab.attribute(css("[aria-label=Box] small"), "data-tip") == "Its part of the rent on May 1"
}

test "someone who has left keeps their row for as long as they share a bill in view" {
  tab = open_tab("/")
  tab.click("Month")
  expect tab.texts(css(".housemate .name")) == ["Maya", "Jonas", "Priya", "Theo"]
  tab.click("Later")
  expect tab.texts(css(".housemate .name")) == ["Maya", "Priya", "Theo"]
}

test "weekends are shaded, and the line for today moves with the date" {
  set_time_limit(120s)
  tab = open_april(house_with([]))
  expect days_under(tab, css(".weekend:first-child")) == (3, 3) and tab.count(css(".weekend")) == 8
  tab.click("Today")
  for date in ["1", "2"] {
    number = tab.bounding_box(css(".day-number", text: date))
    expect whole(tab.bounding_box(css(".today")).x - number.x) == 0
    wait(16h)
  }
}
