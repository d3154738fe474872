// In a page test, today is March 1, 2027.
import json
import test_tabs { BrowserTab, css, open_blank_tab }
import ../rules/helpers { ana, april_bill, everyone, house_with, trip }
import ../rules/house { BillKind, House, read_house }
import ../rules/split { split }

// Opens the page on this house, with just March in view.
pub fn open_march(house: House) -> BrowserTab {
  tab = open_blank_tab()
  tab.store(:local, "house", json.encode(house))
  tab.visit("/")
  tab.click("Month")
  tab
}

pub fn open_april(house: House) -> BrowserTab {
  tab = open_march(house)
  tab.click("Later")
  tab
}

// Opens the page on a touch screen of 390 by 800, which has just March in view.
pub fn open_phone(house: House) -> BrowserTab {
  tab = open_blank_tab()
  tab.add_touch_screen()
  tab.resize(390, 800)
  tab.store(:local, "house", json.encode(house))
  tab.visit("/")
  tab
}

pub fn saved_house(tab: BrowserTab) -> House {
  read_house(tab.stored(:local, "house") else "") else panic("no house is stored")
}

// Each housemate's share of the first bill that's saved, in cents.
pub fn saved_shares(tab: BrowserTab) -> List<Int> {
  house = saved_house(tab)
  split(house, house.bills[0]).cents()[..house.people.size].map(it => Int(it))
}

// Rent is $10 a day and usage is $3 a day. Ana is away for the first ten nights.
pub fn open_busy_april() -> BrowserTab {
  bills = [april_bill(:rent, 300), april_bill(:usage, 90)]
  open_april(house_with(everyone() + [trip(ana, "04-01", "04-10")], bills: bills))
}

// The first and last days of April that an element is drawn over, going by its pixels.
pub fn days_under(tab: BrowserTab, target: Str) -> (Int, Int) {
  (axis, box) = (tab.bounding_box(css("#axis")), tab.bounding_box(target))
  (left, right) = ((box.x - axis.x) / axis.width, (box.x + box.width - axis.x) / axis.width)
  (whole(left * 30.0) + 1, whole(right * 30.0))
}

pub fn whole(number: F64) -> Int { number.round().to_int() else panic("not a number") }

// This needs just one month to be in view.
fn day_width(tab: BrowserTab) -> F64 {
  tab.bounding_box(css("#axis")).width / F64(tab.count(css(".day-number")))
}

// Moves the pointer this many days into the month, so 10.0 is between the 10th and the 11th.
pub fn point_at_day(tab: BrowserTab, days: F64) {
  tab.point_at(css("#axis"), day_width(tab) * days, 10.0)
}

// How many days into the month the center of something is.
pub fn center_of(tab: BrowserTab, target: Str) -> F64 {
  box = tab.bounding_box(target)
  (box.x + box.width / 2.0 - tab.bounding_box(css("#axis")).x) / day_width(tab)
}

// Drags something sideways by its center, and lets go this many days into the month.
pub fn drag_to(tab: BrowserTab, target: Str, days: F64, is_touch: Bool = false) {
  (axis, box) = (tab.bounding_box(css("#axis")), tab.bounding_box(target))
  (x, y) = (day_width(tab) * days, box.y + box.height / 2.0 - axis.y)
  if is_touch {
    tab.finger_down(target, box.width / 2.0, box.height / 2.0)
    tab.finger_move(css("#axis"), x, y)
    tab.finger_up()
  } else {
    tab.point_at(target, box.width / 2.0, box.height / 2.0)
    tab.pointer_down()
    tab.point_at(css("#axis"), x, y)
    tab.pointer_up()
  }
}

pub fn totals(tab: BrowserTab) -> List<Text> { tab.texts(css(".total")) }

// Each is written as "Ben pays Ana $30.00".
pub fn transfers(tab: BrowserTab) -> List<Text> {
  tab.texts(css(".transfers li")).map(it => it.replace(" Mark paid", ""))
}

// Clicking this unfolds the part of a bill's form that only a usage bill has.
pub const usage_options = "Standing part, spread and meter readings"

// Opens a new bill's form, which is for the last month in view, and fills in what it must have.
pub fn begin_bill(tab: BrowserTab, kind: BillKind, name: Str, amount: Str) {
  tab.click("Add bill")
  tab.click(kind.title)
  tab.type("Name", name)
  tab.type("Amount", amount)
}

// Their room is the one that the form suggests.
pub fn add_housemate(tab: BrowserTab, name: Str, first_day: Str) {
  tab.press_in("Housemate", "enter")
  tab.type("Name", name)
  tab.type("First day", first_day)
  tab.press_in("Save", "enter")
}

// Returns the question that was asked.
pub fn remove_housemate(tab: BrowserTab, name: Str) -> ignorable Text {
  tab.press_in("Edit {name}", "enter")
  tab.press_in("Remove…", "enter")
  question = tab.texts(css("dialog:not(.editor)")).join(" ")
  tab.press_in("Remove", "enter")
  question
}

// A form's footer stays in sight as the form scrolls, so it can cover the rest.
pub fn is_clear_of_footer(tab: BrowserTab, target: Str) -> Bool {
  box = tab.bounding_box(target)
  0.0 <= box.y and box.y + box.height <= tab.bounding_box(css("dialog footer")).y
}
