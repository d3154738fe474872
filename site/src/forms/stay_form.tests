import test_tabs { css, role }
import ../rules/helpers {
  ana, april_bill, ben, guest, house_since_2026, house_with, medium, small, span, tenancy, trip,
}
import ../rules/house { Bill }
import ../views/page_helpers {
  days_under, drag_to, open_april, open_busy_april, open_phone, saved_house, saved_shares, totals,
}

with test_tabs

test "clicking a bar opens its form, but dragging it doesn't" {
  tab = open_busy_april()
  drag_to(tab, css(".trip"), 10.0)
  expect days_under(tab, css(".trip")) == (6, 15) and tab.count(css("dialog")) == 0
  tab.click(css(".trip"))
  expect (tab.value("First night"), tab.value("Last night")) == ("2027-04-06", "2027-04-15")
  tab.click("Guest")
  tab.type("Host", "Ben")
  tab.type("Guest’s name", " Jo ")
  tab.click("Save")
  expect tab.name_of(css(".guest")) == "Ben’s guest (Jo), Apr 6 – Apr 15"
  expect totals(tab) == ["$177.50", "$125.00", "$87.50"]
}

test "dates in the wrong order are explained, and a canceled form leaves no trace" {
  tab = open_busy_april()
  tab.click(css(".trip"))
  tab.type("Last night", "2027-03-20")
  tab.click("Save")
  expect tab.texts(role(:alert)) == ["It can’t end before it starts."]
  tab.press("escape")
  expect tab.is_disabled("Undo")
  tab.click(css(".trip"))
  expect tab.value("Last night") == "2027-04-10" and tab.texts(role(:alert)).is_empty()
}

test "a deleted trip comes back with Undo" {
  tab = open_busy_april()
  tab.click(css(".trip"))
  tab.click("Delete")
  expect totals(tab) == ["$180.00", "$120.00", "$90.00"]
  tab.click("Undo")
  expect totals(tab) == ["$170.00", "$125.00", "$95.00"]
}

test "changing rooms midmonth moves the rent from that day" {
  tab = open_busy_april()
  tab.click("Cy in Small, from Jan 1")
  tab.click("Change rooms…")
  tab.type("First day there", "2027-04-16")
  tab.click("Save")
  expect tab.texts(role(:alert)) == ["Choose a room."]
  tab.type("New room", "Large")
  tab.click("Save")
  expect tab.is_visible("Cy in Small, Jan 1 – Apr 15")
    and tab.is_visible("Cy in Large, from Apr 16")
  expect totals(tab) == ["$142.50", "$135.00", "$112.50"]
}

test "a trip of one night, which is narrower than its grips, can still be clicked" {
  tab = open_april(house_with([trip(ana, "04-10", "04-10")]))
  tab.click("3 months")
  tab.click(css(".grip-end"))
  expect tab.value("Last night") == "2027-04-10"
}

test "a last day that's typed before changing rooms is kept" {
  tab = open_busy_april()
  tab.click("Cy in Small, from Jan 1")
  tab.type("Last day", "2027-04-25")
  tab.press_in("Change rooms…", "enter")
  tab.type("New room", "Large")
  tab.type("First day there", "2027-04-16")
  tab.press_in("Save", "enter")
  expect tab.is_visible("Cy in Large, Apr 16 – Apr 25")
}

test "a guest who stays to the end of the calendar has that date in their form" {
  tab = open_april(house_with([guest(ana, "04-05", "2099-12-31")]))
  tab.click(css(".guest"))
  expect tab.value("Last night") == "2099-12-31"
}

test "any stay's form, saved as it opens, changes nothing" {
  (first, last) = (each("2000-01-01", "04-05"), each("04-05", "2099-12-30", "2099-12-31"))
  tab = open_april(house_with([
    each(
      tenancy(ben, medium, first: first, last: last),
      Stay { ..trip(ben, first, last), label: "Rome" },
      Stay { ..guest(ben, first, last), label: "Jo" },
    ),
  ]))
  tab.press_in(css(".bar"), "enter")
  tab.press_in("Save", "enter")
  expect tab.count(css("dialog")) == 0 and tab.is_disabled("Undo")
}

test "whatever is typed before changing rooms counts as if it had been saved first" {
  (field, text) = each(
    ("Who", "Ben"),
    ("Room", "Medium"),
    ("First day", "2027-04-03"),
    ("Last day", "2027-04-25"),
  )
  houses = [true, false].map(saves_first => {
    tab = open_april(house_with([tenancy(ana, small)]))
    tab.press_in(css(".bar"), "enter")
    tab.type(field, text)
    if saves_first {
      tab.press_in("Save", "enter")
      tab.press_in(css(".bar"), "enter")
    }

    tab.press_in("Change rooms…", "enter")
    tab.type("New room", "Large")
    tab.type("First day there", "2027-04-16")
    tab.press_in("Save", "enter")
    expect tab.count(css(".tenancy")) == 2
    tab.stored(:local, "house")
  })

  expect houses[0] == houses[1]
}

test "a guest's form says how many nights aren't counted, and why" {
  stays = [tenancy(ana, small, last: "03-31"), tenancy(ben, medium), guest(ana, "03-25", "04-30")]
  tab = open_april(house_with(stays))
  tab.press_in(css(".guest"), "enter")
  expect tab.texts(css("dialog .warning"))
    == ["30 nights aren’t counted, because Ana has no tenancy then."]
  tab.type("Last night", "2027-04-01")
  expect tab.texts(css("dialog .warning"))
    == ["1 night isn’t counted, because Ana has no tenancy then."]
  tab.type("Host", "Ben")
  expect tab.count(css("dialog .warning")) == 0
}

test "Change rooms refuses a last day that can't be read, and takes a blank one as no end" {
  set_time_limit(120s)
  var house =
    house_since_2026(bills: [Bill { ..april_bill(:standing, 30), span: span("03-01", "03-31") }])
  house.stays[0].span = span("2026-01-01", "01-31")
  tab = open_phone(house)
  for _ in 0..2 { tab.click("Earlier") }
  tab.click(css("[aria-label=Ana] .tenancy"))

  // These make it 02/31/2027, 02/28 with no year, and 02/28/20277.
  (keys, corrected, shares) = each(
    ("0 2", "2027-02-28", [0, 1500, 1500]),
    ("0 2 2 8 backspace", "2027-02-28", [0, 1500, 1500]),
    ("0 2 2 8 2 0 2 7 7", "", [1000, 1000, 1000]),
  )
  tab.focus("Last day")
  for key in keys.split(' ') { tab.press(key) }
  tab.click("Change rooms…")
  expect tab.texts(css("dialog h2")) == ["Edit tenancy"] and saved_house(tab) == house

  tab.type("Last day", corrected)
  tab.click("Change rooms…")
  tab.type("New room", "Small")
  tab.type("First day there", "2027-01-15")
  tab.press_in("Save", "enter")
  expect saved_house(tab).stays.size == 4 and saved_shares(tab) == shares
}
