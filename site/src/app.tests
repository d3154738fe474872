import test_tabs { becomes_true, css, open_blank_tab, open_tab }
import ./views/page_helpers { add_housemate, open_busy_april, totals, transfers }

with test_tabs

test "someone sets up their own house, and finds it again" {
  set_time_limit(120s)
  tab = open_tab("/")
  tab.click("Start your own")
  tab.type("House name", "Flat 2")
  tab.type("Currency", "EUR")
  tab.click("Save")
  for (button, name) in [("Add the first housemate", "Ida"), ("Housemate", "Max")] {
    tab.click(button)
    tab.type("Name", name)
    tab.press("enter")
  }

  tab.click("Add bill")
  tab.click("Rent")
  tab.type("Name", "Rent")
  tab.type("Amount", "900.01")
  tab.click("Save")
  tab.reload()
  expect tab.texts(css(".shares li")) == ["Ida €450.01", "Max €450.00", "Total €900.01"]
  expect tab.texts(css(".room .name")) == ["Ida’s room", "Max’s room"]
    and tab.count(css(".notice")) == 0
}

test "the example in README.md runs as shown" {
  set_time_limit(120s)
  tab = open_tab("/")
  tab.click("Start your own")
  tab.type("House name", "Our house")
  tab.click("Save")
  for name in ["Ana", "Ben", "Cy"] { add_housemate(tab, name, "2027-03-01") }
  expect tab.texts(css(".room .name")) == ["Ana’s room", "Ben’s room", "Cy’s room"]

  tab.press_in("Trip or guest", "enter")
  tab.type("Who", "Ana")
  tab.type("First night", "2027-03-01")
  tab.type("Last night", "2027-03-10")
  tab.press_in("Save", "enter")

  tab.press_in("Trip or guest", "enter")
  tab.click("Guest")
  tab.type("Host", "Cy")
  tab.type("First night", "2027-03-21")
  tab.type("Last night", "2027-03-30")
  tab.press_in("Save", "enter")

  tab.press_in("Add bill", "enter")
  tab.type("Name", "Electricity")
  tab.type("Amount", "90")
  tab.type("First day", "2027-03-01")
  tab.type("Last day", "2027-03-30")
  tab.type("Paid by", "Ben")
  tab.press_in("Save", "enter")
  expect tab.texts(css(".shares li")) == ["Ana $17.50", "Ben $32.50", "Cy $40.00", "Total $90.00"]
  expect tab.texts(css(".amounts"))
    == ["Ben $15.00 Cy $15.00", "Ana $10.00 Ben $10.00 Cy $10.00", "Ana $7.50 Ben $7.50 Cy $15.00"]
  expect transfers(tab) == ["Ana pays Ben $17.50", "Cy pays Ben $40.00"]

  for name in ["Ana", "Cy"] { tab.press_in("Mark paid: {name} pays Ben", "enter") }
  expect tab.is_visible("Nobody owes anybody.")
}

test "a saved house that can't be read is reported, and is kept aside" {
  tab = open_blank_tab()
  tab.store(:local, "house", "damaged")
  tab.visit("/")
  expect tab.has_text(css(".notice"), "can’t be read")
  tab.press_in(css(".guest"), "right")
  expect tab.stored(:local, "house.unread") == "damaged"
}

test "a change that the browser has no room for is reported, and is stored with the next one" {
  tab = open_busy_april()
  tab.set_storage_full(true)
  tab.press_in(css(".trip"), "shift+right")
  expect tab.has_text(css(".notice"), "couldn’t store")
  tab.set_storage_full(false)
  tab.press("shift+right")
  expect tab.count(css(".notice")) == 0
  tab.reload()
  tab.click("Later")
  expect totals(tab) == ["$168.00", "$126.00", "$96.00"]
}

test "the browser asks before leaving, but only while a change hasn't been stored" {
  tab = open_busy_april()
  tab.set_storage_full(true)
  tab.press_in(css(".trip"), "shift+right")
  is_still_full = each(true, false)
  tab.set_storage_full(is_still_full)
  tab.press("shift+right")
  tab.reload()
  expect tab.browser_messages().has("Leave site?") == is_still_full
}

test "the page fits a phone, where it starts with one month" {
  tab = open_blank_tab()
  tab.resize(360, 740)
  tab.visit("/")
  expect tab.texts(css(".month")) == ["March"] and not tab.overflows_horizontally(css("html"))
  tab.tap("Maya in Garden room, from Jan 1")
  expect not tab.overflows_horizontally(css("dialog"))
}

test "on a phone, tapping a bill brings its shares into sight" {
  tab = open_blank_tab()
  tab.resize(360, 740)
  tab.visit("/")
  tab.tap("Rent, $2,100.00, Mar 1 – Mar 31")
  expect becomes_true(2s, () => tab.bounding_box(css(".shares .sum")).y < 740.0)
}

test "the page survives someone clicking and typing at random" {
  set_time_limit(240s)
  open_tab("/").run_random_steps(60)
}
