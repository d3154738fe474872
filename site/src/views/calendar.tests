import test_tabs { css, open_tab }
import ../rules/helpers { ana, ben, guest, house_with, large, tenancy, trip }
import ./page_helpers { days_under, open_april }

with test_tabs

test "a first visit shows the example, in the three months up to today" {
  tab = open_tab("/")
  expect tab.texts(css(".month")) == ["January", "February", "March"]
  expect tab.texts(css(".housemate .name")) == ["Maya", "Jonas", "Priya", "Theo"]
  expect tab.name_of(css(".guest")) == "Priya’s guest (Sam), Feb 11 – Feb 20"
}

test "the calendar pages by months, zooms, and comes back to today" {
  tab = open_tab("/")
  tab.click("Earlier")
  expect tab.texts(css(".calendar h2")) == ["December 2026 – February 2027"]
  tab.click("Year")
  expect tab.texts(css(".calendar h2")) == ["March 2026 – February 2027"]
  tab.click("Month")
  tab.click("Today")
  expect tab.texts(css(".calendar h2")) == ["March 2027"] and tab.count(css(".day-number")) == 31
}

test "each span is drawn over its own days, and none hides another" {
  stays = [
    tenancy(ben, large, last: "04-12"),
    trip(ana, "04-05", "04-09"),
    guest(ana, "04-09", "05-20"),
  ]
  tab = open_april(house_with(stays))
  expect days_under(tab, css(".tenancy")) == (1, 12)
  expect days_under(tab, css(".trip")) == (5, 9)
  expect days_under(tab, css(".guest")) == (9, 30)
  expect not tab.bounding_box(css(".trip")).overlaps(tab.bounding_box(css(".guest")))
}
