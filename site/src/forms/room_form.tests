import test_tabs { css, role }
import ../rules/helpers {
  april_bill, everyone, house_since_2026, house_with, house_with_box, march_bill,
}
import ../rules/house { BillKind, House }
import ../views/page_helpers { open_april, open_busy_april, open_march, totals }

with test_tabs

test "a room's size sets its part of the rent" {
  tab = open_busy_april()
  tab.click("Edit Large")
  tab.type("Size", "15")
  expect tab.is_visible("This room takes 75% of every rent bill, past and future.")
  expect tab.has_text(
    css("dialog"),
    "Changing a size is a correction, so earlier rent changes too.",
  )
  tab.click("Save")
  expect totals(tab) == ["$245.00", "$80.00", "$65.00"]
}

test "a spare room's rent is shared, until the room is removed" {
  tab = open_busy_april()
  tab.click("Add room")
  expect not tab.is_visible("Remove…")
  tab.type("Name", "Spare")
  tab.type("Size", "10")
  tab.click("Save")
  expect totals(tab) == ["$145.00", "$130.00", "$115.00"]
  tab.click("Edit Spare")
  tab.click("Remove…")
  expect tab.is_visible("Remove Spare?")
  expect tab.has_text(css("dialog:not(.editor)"), "Its tenancies go too")
  tab.click("Remove")
  expect tab.texts(css(".room .name")) == ["Large", "Medium", "Small"]
}

test "a room takes its part between the dates in its form, and either may be blank" {
  // Box takes half of each $10 day when it counts, which the landlord pays.
  (first, last, charged) = each(
    ("2027-04-11", "2027-04-20", "$50.00"),
    ("2027-04-30", "2027-04-30", "$5.00"),
    ("2027-04-11", "", "$100.00"),
    ("", "2027-04-05", "$25.00"),
    ("", "", "$150.00"),
  )
  house = house_with(everyone(), bills: [april_bill(:rent, 300)])
  tab = open_april(House { ..house, empty_room_rule: :landlord_pays })
  tab.click("Add room")
  tab.type("Name", "Box")
  tab.type("Size", "10")
  tab.type("First day", first)
  tab.type("Last day", last)
  tab.press_in("Save", "enter")
  expect tab.texts(css(".shares li"))[3] == "Landlord {charged}"
  tab.press_in("Edit Box", "enter")
  expect tab.value("First day") == first and tab.value("Last day") == last
}

test "a room can't end before it starts" {
  tab = open_april(house_with_box(everyone()))
  tab.click("Edit Box")
  tab.type("Last day", "2027-04-10")
  expect not tab.has_text(css("dialog"), "This room takes")
  tab.click("Save")
  expect tab.texts(role(:alert)) == ["It can’t end before it starts."]
}

test "a new room is suggested to start today, but only if the house has a rent bill" {
  (kind, first) = each((BillKind.rent, "2027-03-01"), (BillKind.usage, ""))
  tab = open_april(house_with(everyone(), bills: [april_bill(kind, 300)]))
  tab.click("Add room")
  expect tab.value("First day") == first and tab.value("Last day") == ""
}

test "once any room has dates, a form's percentage says which day it's for" {
  tab = open_april(house_with_box(everyone()))
  tab.click("Edit Box")
  expect tab.is_visible("This room takes 20% of the rent on Apr 11.")
  tab.press("escape")
  tab.click("Edit Large")
  expect tab.is_visible("This room takes 50% of the rent on Mar 1.")
  tab.type("First day", "2027-04-20")
  expect tab.is_visible("This room takes 40% of the rent on Apr 20.")
}

test "a size that's blank, out of range or not whole is refused, and can then be corrected" {
  tab = open_march(house_since_2026(bills: [march_bill(:rent, 900)]))
  tab.click("Edit Large")
  for typed in ["12.5", "", "0", "", "1000000"] {
    tab.type("Size", typed)
    tab.press_in("Save", "enter")
    advice = if typed.is_empty() {
      "Enter a size."
    } else {
      "Enter a whole number from 1 to 999,999."
    }

    expect tab.texts(role(:alert)) == [advice]
  }

  tab.type("Size", "150")
  tab.press_in("Save", "enter")
  expect totals(tab) == ["$675.00", "$135.00", "$90.00"]
}
