import test_tabs { BrowserTab, css, open_blank_tab, open_tab, role, wait }
import ../rules/helpers { ana, april_bill, everyone, house_with }
import ../rules/house { House }
import ./page_helpers { open_april, open_busy_april, totals }

with test_tabs

test "a house that's saved to a file opens in another browser" {
  tab = open_busy_april()
  tab.click("More")
  tab.click("Save to a file")
  file = tab.downloads()[0]
  other = open_tab("/", browser: "laptop")
  other.add_file(file.name, "application/json", file.body)
  other.type(css("input[type=file]"), "Test house.json")
  other.click("Open")
  expect totals(other) == ["$170.00", "$125.00", "$95.00"]
}

test "a file that isn't a house changes nothing" {
  tab = open_tab("/")
  tab.add_file("notes.json", "application/json", `{"name": "Notes"}`)
  tab.type(css("input[type=file]"), "notes.json")
  expect tab.is_visible("That file isn’t a house saved from this page.") and tab.is_disabled("Undo")
}

test "the summary has each share, and who pays whom" {
  tab = open_april(house_with(everyone(), bills: [april_bill(:rent, 100, paid_by: ana)]))
  tab.click("More")
  tab.click("Copy a summary for the group chat")
  expect tab.copied() == """
    Test house

    April rent, Apr 1 – Apr 30: $100.00
    Ana $50.00
    Ben $30.00
    Cy $20.00

    To settle all bills so far:
    Ben pays Ana $30.00
    Cy pays Ana $20.00
    """
}

test "renaming the example makes it one's own, in the chosen currency" {
  tab = open_tab("/")
  expect tab.has_text(css(".notice"), "example")
  tab.click("More")
  tab.click("Name and currency…")
  tab.type("House name", "The Burrow")
  tab.type("Currency", "GBP")
  tab.click("Save")
  expect tab.is_visible("The Burrow") and tab.count(css(".notice")) == 0
  expect tab.texts(css(".shares .sum")) == ["Total £312.47"]
}

test "starting a new house warns that it replaces a bill that was added to the example" {
  tab = open_tab("/")
  tab.click("Add bill")
  tab.type("Name", "Gas")
  tab.type("Amount", "80")
  tab.press("enter")
  tab.click("Start your own")
  expect tab.has_text(css("dialog"), "This replaces 14 Alder Road.")
}

test "starting a new house warns of whatever house is saved, and only if there is one" {
  tab = open_tab("/")
  tab.click("Start your own")
  expect tab.count(css("dialog .warning")) == 0
  house = House {
    ..each(House("Test house"), house_with(everyone())),
    is_example: each(false, true),
  }

  tab.store(:local, "house", json.encode(house))
  expect tab.has_text(css("dialog"), "This replaces Test house.")
}

fn open_unreadable(text: Str) -> BrowserTab {
  tab = open_blank_tab()
  tab.store(:local, "house", text)
  tab.visit("/")
  tab
}

fn saved_texts(tab: BrowserTab) -> List<Text> {
  tab.downloads().map(file => Text(file.body.utf8() else panic("it isn't text")))
}

test "a house that can't be read is saved to a file from its notice, and later from the menu" {
  tab = open_unreadable("damaged")
  tab.click("Save the unreadable text")
  expect saved_texts(tab) == ["damaged"]
  tab.press_in(css(".guest"), "right")
  tab.reload()
  tab.click("More")
  tab.click("Save the unreadable house to a file")
  expect saved_texts(tab) == ["damaged", "damaged"]
  expect tab.downloads()[0].name == tab.downloads()[1].name
}

// What the menu's items for unreadable houses save, in order.
fn offered_texts(tab: BrowserTab) -> List<Text> {
  earlier = tab.downloads().size
  tab.press_in("More", "enter")
  labels = tab.texts(role(:menuitem)).filter(label => label.contains("unreadable"))
  tab.press("escape")
  for label in labels {
    tab.press_in("More", "enter")
    tab.press_in(label, "enter")

    // A browser only begins so many downloads a second.
    wait(1s)
  }

  saved_texts(tab)[earlier..]
}

test "any unreadable text is offered unaltered, whether or not there's room to keep it aside" {
  set_time_limit(120s)
  unsound = json.encode(House { ..house_with(everyone()), next_id: 2 })
  text = each("", "\u{feff} Zoë’s 🏠\r\n\t", "{unsound}\n", "{unsound.first_bytes(40)}")
  tab = open_unreadable(text)
  expect offered_texts(tab) == [text]
  for is_full in [true, false] {
    tab.set_storage_full(is_full)
    tab.press_in(css(".guest"), "right")
    expect offered_texts(tab) == [text] and tab.is_visible("Save the unreadable text") == is_full
  }
}

test "each unreadable house is offered for just as long as it's kept, and the notice has the newest" {
  set_time_limit(120s)
  tab = open_tab("/")
  expect offered_texts(tab).is_empty()
  tab.store(:local, "house", "first", is_heard: each(true, false))
  tab.press_in(css(".guest"), "right")
  expect offered_texts(tab) == ["first"]
  tab.store(:local, "house", "second")
  tab.press_in("Save the unreadable text", "enter")
  expect saved_texts(tab).last() == "second" and offered_texts(tab) == ["first", "second"]
  tab.press_in(css(".guest"), "right")
  tab.reload()
  expect offered_texts(tab) == ["first", "second"]
  tab.store(:local, "house.unread", none)
  expect offered_texts(tab) == ["second"]
}
