import test_tabs { css }
import ../views/page_helpers { open_busy_april, totals }

with test_tabs

test "a room's size sets its part of the rent" {
  tab = open_busy_april()
  tab.click("Edit Large")
  tab.type("Size", "15")
  expect tab.is_visible("This room takes 75% of every rent bill, past and future.")
  tab.click("Save")
  expect totals(tab) == ["$245.00", "$80.00", "$65.00"]
}

test "a spare room's rent is shared, until the room is removed" {
  tab = open_busy_april()
  tab.click("Add room")
  tab.type("Name", "Spare")
  tab.type("Size", "10")
  tab.click("Save")
  expect totals(tab) == ["$145.00", "$130.00", "$115.00"]
  tab.click("Edit Spare")
  tab.click("Remove…")
  tab.click("Remove")
  expect tab.texts(css(".room .name")) == ["Large", "Medium", "Small"]
}
