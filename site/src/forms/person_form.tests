import test_tabs { BrowserTab, css, open_tab, role }
import ../rules/helpers {
  ana, april_bill, everyone, house_since_2026, house_with, house_with_box, box_room, large,
  march_bill, resized, small, span, tenancy,
}
import ../rules/house { Bill, House }
import ../views/page_helpers {
  add_housemate, drag_to, open_april, open_busy_april, open_march, remove_housemate, saved_house,
  saved_shares, totals,
}

with test_tabs

test "someone who moves in midmonth to share a room pays from that day" {
  tab = open_busy_april()
  tab.click("Housemate")
  tab.type("Name", " ana")
  tab.click("Save")
  expect tab.texts(role(:alert)) == ["That name is taken."]
  tab.type("Name", "Di")
  tab.type("Room", "Large")
  tab.type("First day", "2027-04-21")
  tab.click("Save")
  expect totals(tab) == ["$142.50", "$122.50", "$92.50", "$32.50"]
  expect tab.texts(css(".housemate.color-3 .name")) == ["Di"]
}

test "a newcomer starts today if there's any bill, whichever months are in view" {
  tab = open_april(house_with(everyone(), bills: [april_bill(each(:usage, :standing), 90)]))
  tab.click(each("Month", "3 months", "Year", "Later"))
  tab.click("Housemate")
  expect tab.value("First day") == "2027-03-01"
}

test "in a house with no bills, a newcomer starts on the first day in view" {
  tab = open_april(house_with(everyone()))
  tab.click("3 months")
  tab.click("Housemate")
  expect tab.value("First day") == "2027-02-01"
}

test "a newcomer's new room takes no part of the rent from before they came" {
  april = april_bill(:rent, 1000)
  june = Bill { ..april, name: "June rent", span: span("06-01", "06-30") }
  tab = open_april(House {
    ..resized(house_with(everyone(), bills: [april, june]), [50, 30, 20]),
    empty_room_rule: each(:tenants_pay, :landlord_pays),
  })

  tab.click("Housemate")
  tab.type("Name", "Di")
  tab.type("First day", "2027-06-01")
  expect tab.has_text(css("dialog .warning"), "a part of the rent from their first day on.")
  tab.click("Save")
  expect tab.texts(css(".shares li"))
    == ["Ana $375.94", "Ben $225.56", "Cy $150.38", "Di $248.12", "Total $1,000.00"]
  tab.click("Earlier")
  tab.click("Earlier")
  expect tab.texts(css(".shares li"))
    == ["Ana $500.00", "Ben $300.00", "Cy $200.00", "Total $1,000.00"]
  expect not tab.has_text(css(".breakdown"), "Di’s room")
}

test "a newcomer is only offered a free room between its dates, but can choose it anyway" {
  var house = house_with_box(everyone())
  house.rooms[3].span = span("04-11", "05-31")
  tab = open_april(house)
  tab.click("Housemate")
  expect tab.value("First day") == "2027-03-01" and tab.value("Room") == ""
  tab.type("First day", "2027-04-11")
  expect tab.value("Room") == "{box_room}"
  tab.type("First day", "2027-06-01")
  expect tab.value("Room") == ""
  tab.type("Room", "Box")
  tab.type("First day", "2027-06-02")
  tab.type("Name", "Di")
  tab.click("Save")
  expect tab.is_visible("Di in Box, from Jun 2")
}

test "a newcomer isn't offered a room that has ended" {
  var house = house_with_box(everyone())
  house.rooms[3].span = span("01-01", "04-20")
  tab = open_april(house)
  tab.click("Housemate")
  expect tab.value("Room") == ""
}

test "a newcomer is offered a room that's taken today, if it's empty in the month in view" {
  tab = open_march(house_with(everyone(), bills: [march_bill(:rent, 900)]))
  for _ in 0..3 { tab.click("Earlier") }
  tab.click("Housemate")
  expect tab.value("First day") == "2027-03-01" and tab.value("Room") == "{large}"
}

test "a housemate can be renamed, and is only removed once that's confirmed" {
  tab = open_busy_april()
  tab.click("Edit Ana")
  tab.type("Name", "Anna")
  tab.click("Remove…")
  tab.press("escape")
  tab.click("Save")
  expect tab.texts(css(".housemate .name")) == ["Anna", "Ben", "Cy"]
  tab.click("Edit Anna")
  tab.click("Remove…")
  tab.click("Remove")
  expect totals(tab) == ["$210.00", "$180.00"]
}

test "a trip can't be saved for someone whom another tab has removed" {
  tab = open_busy_april()
  tab.click(css(".trip"))
  other = open_tab("/")
  other.click("Edit Ana")
  other.click("Remove…")
  other.click("Remove")
  tab.click("Save")
  expect tab.is_visible(
    "That wasn’t saved, because the house has changed in another tab. Please start again."
  )
  expect totals(tab) == ["$210.00", "$180.00"]
}

const landlord_advice =
  "“Landlord” is kept for the landlord’s share of the bills. Choose another name."

test "a housemate can't be called Landlord, but can be the landlord's son" {
  (opener, name) = each(("Housemate", " landlord "), ("Edit Ana", "LANDLORD"))
  tab = open_busy_april()
  tab.click(opener)
  tab.type("Name", name)
  tab.click("Save")
  expect tab.texts(role(:alert)) == [landlord_advice] and tab.is_disabled("Undo")
  tab.type("Name", "Landlord's son")
  tab.press_in("Save", "enter")
  expect tab.texts(css(".housemate .name")).has("Landlord's son")
}

test "neither form accepts any other name that a bill's shares show, however it's written" {
  set_time_limit(120s)
  house = house_with(everyone()[1..], bills: [april_bill(:rent, 300)])
  tab = open_april(House { ..house, empty_room_rule: :landlord_pays })
  names = tab.texts(css(".shares li:not(.sum) .name"))
  expect names.size == 3
  tab.click(each("Housemate", "Edit Ana"))
  for name in names {
    for typed in [name, name.upper_ascii(), name.lower_ascii(), "\u{a0}{name} "] {
      tab.type("Name", typed)
      tab.press("enter")
      expect tab.count(css("dialog")) == 1
    }
  }
}

test "a saved house with a housemate called Landlord still opens, and they can be renamed" {
  var house = house_with(everyone())
  house.people[0].name = "Landlord"
  tab = open_april(house)
  tab.click("Edit Landlord")
  tab.type("Name", "Ana")
  tab.click("Save")
  expect tab.texts(css(".housemate .name")) == ["Ana", "Ben", "Cy"]
}

// Rent of $900.00 is for March 1 to 30, and Di has been added in a new room from March 8.
fn open_with_newcomer() -> BrowserTab {
  tab = open_march(house_since_2026(bills: [march_bill(:rent, 900)]))
  add_housemate(tab, "Di", "2027-03-08")
  expect saved_shares(tab) == [36_440, 21_864, 14_576, 17_120]
  tab
}

fn room_names(tab: BrowserTab) -> List<Text> { tab.texts(css(".room .name")) }

test "removing a newcomer removes their own room, which the question names, and Undo restores both" {
  tab = open_with_newcomer()
  before = saved_house(tab)
  expect remove_housemate(tab, "Di").contains("Their own room, Di’s room, is removed with them.")
  expect saved_shares(tab) == [45_000, 27_000, 18_000] and room_names(tab).size == 3
  tab.press_in("Undo", "enter")
  expect saved_house(tab) == before
}

test "a room that has another tenancy, or no first day, stays when its tenant is removed" {
  tab = open_with_newcomer()
  tab.press_in("Housemate", "enter")
  tab.type("Name", "Ed")
  tab.type("Room", "Di’s room")
  tab.type("First day", "2027-04-01")
  tab.press_in("Save", "enter")
  for name in ["Di", "Cy"] { expect not remove_housemate(tab, name).contains("room") }
  expect saved_house(tab).people.map(it => it.name) == ["Ana", "Ben", "Ed"]
  expect room_names(tab) == ["Large", "Medium", "Small", "Di’s room"]
}

const dis_tenancy = css("[aria-label=Di] .tenancy")

test "changing a newcomer's first day in the form moves their own room's, and the form says so" {
  tab = open_with_newcomer()
  for (date, shown, shares) in [
    ("2027-03-16", "Mar 16", [39_417, 23_650, 15_767, 11_166]),
    ("2027-04-01", "Apr 1", [45_000, 27_000, 18_000, 0]),
  ] {
    tab.press_in(dis_tenancy, "enter")
    expect tab.count(css("dialog .warning")) == 0
    tab.type("First day", date)
    expect tab.texts(css("dialog .warning"))
      == ["The first day of Di’s room moves too, to {shown}."]
    tab.press_in("Save", "enter")
    expect saved_shares(tab) == shares
  }
}

test "a first day that's changed on the way to Change rooms moves their own room's too" {
  tab = open_with_newcomer()
  tab.press_in(dis_tenancy, "enter")
  tab.type("First day", "2027-03-16")
  tab.press_in("Change rooms…", "enter")
  tab.type("New room", "Small")
  tab.type("First day there", "2027-03-21")
  tab.press_in("Save", "enter")
  expect saved_house(tab).rooms[3].span == span("03-16", "2099-12-31")
  expect saved_shares(tab) == [41_278, 25_511, 15_372, 7839]
}

test "a newcomer's room stays once their tenancy is deleted, even if they're then removed" {
  tab = open_with_newcomer()
  tab.press_in(dis_tenancy, "enter")
  tab.press_in("Delete", "enter")
  expect saved_shares(tab) == [42_146, 27_571, 20_283, 0]
  expect not remove_housemate(tab, "Di").contains("room")
  expect saved_shares(tab) == [42_146, 27_571, 20_283] and room_names(tab).has("Di’s room")
}

test "dragging a newcomer's first day, or an arrow key, leaves their room's" {
  set_time_limit(120s)
  tab = open_with_newcomer()
  if each(true, false) {
    drag_to(tab, css("[aria-label=Di] .grip-start"), 15.0)
  } else {
    for _ in 0..8 { tab.press_in(dis_tenancy, "alt+right") }
  }

  expect saved_shares(tab) == [38_425, 23_849, 16_561, 11_165]
}

test "the question names each of someone's own rooms, and the form tells of a last day that moves" {
  var house =
    house_with_box([tenancy(ana, box_room, first: "04-11"), tenancy(ana, small, first: "06-01")])
  house.rooms[2].span = span("06-01", "06-30")
  tab = open_april(house)
  tab.press_in(css(".tenancy"), "enter")
  tab.type("First day", "2027-04-25")
  expect tab.texts(css("dialog .warning"))
    == ["The first day of Box moves too, to Apr 25. So does its last day, which would be earlier."]
  tab.press("escape")
  expect remove_housemate(tab, "Ana").contains("Their own rooms, Small and Box, are removed")
  expect room_names(tab) == ["Large", "Medium"]
}
