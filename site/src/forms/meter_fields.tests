import json
import test_tabs { BrowserTab, css, open_blank_tab, open_tab, role }
import ../rules/entries { reading_advice }
import ../rules/helpers { everyone, house_with, metered_house, reading, span, utility_house }
import ../rules/house { Bill, House }
import ../rules/meter { Meter }
import ../views/page_helpers {
  begin_bill, drag_to, is_clear_of_footer, open_april, saved_house, totals, usage_options,
}

with test_tabs

fn type_readings(tab: BrowserTab, opening: Str, dated: [(Str, Str)], closing: Str) {
  tab.type("Opening reading", opening)
  tab.type("Closing reading", closing)
  for i, (date, value) in dated {
    tab.click("Add a dated reading")
    tab.type("Day of reading {i + 1}", date)
    tab.type("Reading {i + 1}", value)
  }
}

test "a whole utility bill is entered once, and is the same after a reload and from a file" {
  set_time_limit(120s)
  tab = open_april(House { ..utility_house(), bills: [] })
  begin_bill(tab, :usage, "April usage", "187.45")
  tab.click(usage_options)
  tab.type("Paid by", "Ben")
  tab.type("Standing part, if any", "27.45")
  tab.type("How usage is spread", "Every sleeper’s night costs the same")
  type_readings(tab, "500.5", [("2027-04-21", "600.5"), ("2027-04-11", "600.5")], "660.5")
  tab.click("Save")
  expect saved_house(tab).bills == [Bill { ..utility_house().bills[0], id: 2000 }]
  expect totals(tab) == ["$43.05", "$57.20", "$87.20"]
  breakdown = tab.texts(css(".breakdown"))

  tab.reload()
  tab.click("Later")
  expect tab.texts(css(".breakdown")) == breakdown
  tab.click("More")
  tab.click("Save to a file")
  file = tab.downloads()[0]
  other = open_tab("/", browser: "laptop")
  other.add_file(file.name, "application/json", file.body)
  other.type(css("input[type=file]"), file.name)
  other.click("Open")
  expect other.texts(css(".breakdown")) == breakdown
}

test "readings that break a rule are refused with the reason, and the form stays open" {
  set_time_limit(120s)
  (eleventh, later) = ("2027-04-11", "2027-04-21")
  cases: List<(Str, List<(Str, Str)>, Str, Str)> = [
    ("1000", [], "1000", "The closing reading must be above the opening one."),
    ("", [], "1300", "Enter both an opening and a closing reading, or neither."),
    ("", [(eleventh, "1200")], "", "A dated reading needs both an opening and a closing reading."),
    ("1000", [(eleventh, "1301")], "1300", "The reading on Apr 11 is above the closing one."),
    ("1000", [("2027-06-01", "999")], "1300", "The reading on Jun 1 is below the opening one."),
    (
      "1000",
      [(eleventh, "1100"), (eleventh, "1200")],
      "1300",
      "Two readings are on Apr 11. Keep just one.",
    ),
    (
      "1000",
      [(eleventh, "1200"), (later, "1100")],
      "1300",
      "The reading on Apr 21 is below the one before it, on Apr 11.",
    ),
    (
      "1000",
      [(eleventh, "")],
      "1300",
      "Give each dated reading its day and its number, or remove it.",
    ),
    ("1000", [], "1300 kWh", reading_advice),
    ("1000", [], "1300.0001", reading_advice),
    ("1000", [], "100000000", reading_advice),
    ("1000", [], "1,300", "That could be two numbers. Write 1300 or 1.300."),
  ]
  (opening, dated, closing, advice) = cases[each(0..cases.size)]
  tab = open_april(house_with(everyone()))
  begin_bill(tab, :usage, "April usage", "90")
  tab.click(usage_options)
  type_readings(tab, opening, dated, closing)
  tab.click("Save")
  expect tab.texts(role(:alert)) == [advice]
  expect tab.count(css("dialog")) == 1 and saved_house(tab).bills.is_empty()
}

test "removing a reading leaves the others as they were typed" {
  tab = open_april(House { ..metered_house(), bills: [] })
  begin_bill(tab, :usage, "April usage", "90")
  tab.click(usage_options)
  type_readings(tab, "1000", [("2027-04-05", "5"), ("2027-04-11", "1200"), ("", "")], "1300")
  tab.click("Remove reading 1")
  expect tab.value("Day of reading 1") == "2027-04-11" and tab.value("Reading 1") == "1200"
  tab.click("Save")
  expect totals(tab) == ["$20.00", "$35.00", "$35.00"]
}

test "dragging a bill past a reading keeps it, and the form says that it isn't counted" {
  set_time_limit(120s)
  tab = open_april(metered_house())
  (start, end) = (css(".bill ~ .grip-start"), css(".bill ~ .grip-end"))
  drag_to(tab, start, 10.0)
  expect tab.texts(css(".shares li")) == ["Ben $45.00", "Cy $45.00", "Total $90.00"]
  tab.click("Edit")
  expect tab.has_text(css(".dated-reading"), "isn’t counted")
  tab.type("First day", "2027-04-10")
  expect not tab.has_text(css(".dated-reading"), "isn’t counted")
  tab.type("First day", "2027-04-11")
  tab.click("Save")
  drag_to(tab, start, 0.1)
  expect totals(tab) == ["$20.00", "$35.00", "$35.00"]
  drag_to(tab, end, 10.0)
  expect totals(tab) == ["$30.00", "$30.00", "$30.00"]
  expect saved_house(tab).bills[0].meter == metered_house().bills[0].meter
}

test "Repeat keeps the standing part and the spread, and opens at the old closing reading" {
  tab = open_april(utility_house())
  tab.click("Repeat")
  labels = [
    "First day",
    "Last day",
    "Standing part, if any",
    "How usage is spread",
    "Opening reading",
    "Closing reading",
  ]
  expect labels.map(it => tab.value(it))
    == ["2027-05-01", "2027-05-31", "27.45", "by_sleepers", "660.5", ""]
  expect tab.count(css(".dated-reading")) == 0
  tab.click("Save")
  expect tab.texts(role(:alert)) == ["Enter both an opening and a closing reading, or neither."]
  (label, typed, periods) = each(("Closing reading", "700", 1), ("Opening reading", "", 0))
  tab.type(label, typed)
  tab.press("enter")
  expect saved_house(tab).bills.size == 2 and saved_house(tab).bills[0] == utility_house().bills[0]
  expect tab.count(css(".period")) == periods
}

test "saving a bill as rent or standing drops all three options, and only saving does" {
  tab = open_april(utility_house())
  tab.click("Edit")
  tab.click("Rent")
  expect tab.has_text(css("dialog .warning"), "Saving this drops them.")
  tab.click("Usage")
  tab.click("Save")
  expect saved_house(tab).bills == utility_house().bills
  tab.click("Edit")
  tab.type("Closing reading", "nonsense")
  tab.click(each("Rent", "Standing"))
  tab.click("Save")
  bill = saved_house(tab).bills[0]
  expect bill.kind != :usage and bill.amount == 187.45
  expect bill.standing_part is none and bill.spread == :by_day and bill.meter is none
}

test "on a phone, a plain bill's form needs no scrolling, and readings fit its width" {
  tab = open_april(utility_house())
  tab.resize(360, 640)
  tab.click("Add bill")
  save = tab.bounding_box("Save")
  expect save.y + save.height <= 640.0
  expect is_clear_of_footer(tab, usage_options)
  tab.click("Cancel")
  tab.click("Edit")
  expect tab.count(css(".dated-reading")) == 2 and not tab.overflows_horizontally(css("dialog"))
}

test "a refusal is in sight, however long the form is" {
  tab = open_april(utility_house())
  tab.resize(360, 640)
  tab.click("Edit")
  tab.type("Amount", each("$120", "20"))
  tab.press("enter")
  alert = tab.bounding_box(role(:alert))
  expect 0.0 <= alert.y and alert.y + alert.height <= 640.0
}

test "a utility bill that's saved as it opens is the same, in any language" {
  set_time_limit(120s)
  dated = [reading("03-11", 1.234), reading("03-21", 1000)]
  meter = Meter { opening: 0.001, dated, closing: 99_999_998.999 }
  bill = Bill { ..utility_house().bills[0], amount: 1200, span: span("03-01", "03-31"), meter }
  tab = open_blank_tab()
  tab.set_language(each("en", "de", "fr", "ar-EG"))
  tab.store(:local, "house", json.encode(House { ..utility_house(), bills: [bill] }))
  tab.visit("/")
  tab.press_in("Edit", "enter")
  tab.type("Name", "Gas")
  tab.press("enter")
  expect saved_house(tab).bills == [Bill { ..bill, name: "Gas" }]
}
