import test_tabs { BrowserTab, css, open_blank_tab, role }
import ../rules/helpers { ana, april_bill, everyone, house_since_2026, house_with, span, trip }
import ../rules/house { Bill }
import ../views/page_helpers {
  begin_bill, open_april, open_busy_april, open_march, open_phone, saved_house, saved_shares,
  totals, usage_options,
}

with test_tabs

test "a new bill is split and shown, even if it's for another month" {
  tab = open_busy_april()
  tab.click("April rent, $300.00, Apr 1 – Apr 30")
  tab.click("Add bill")
  tab.click("Standing")
  tab.type("Name", "Internet")
  tab.type("Amount", "100")
  tab.type("First day", "2027-05-03")
  tab.type("Last day", "2027-05-09")
  tab.type("Paid by", "Ben")
  tab.double_click("Save")
  expect tab.texts(css(".month")) == ["May"] and tab.count(css(".bill")) == 1
  expect tab.texts(css(".summary")) == ["May 3 – May 9 · 7 days Divided by tenancy · paid by Ben"]
  expect tab.texts(css(".shares li")) == ["Ana $33.34", "Ben $33.33", "Cy $33.33", "Total $100.00"]
}

test "a bill needs a name, and an amount in whole cents that's above zero" {
  tab = open_april(house_with(everyone()))
  tab.click("Add bill")
  tab.click("Save")
  expect tab.texts(role(:alert)) == ["Enter a name."]
  tab.type("Name", "Gas")
  tab.click("Save")
  expect tab.texts(role(:alert)) == ["Enter the amount."]
  for amount in ["0", "-5", "1.2345", "ten", "10000000"] {
    tab.type("Amount", amount)
    tab.click("Save")
  }

  tab.click("Cancel")
  expect tab.is_visible("No bills in view") and tab.is_disabled("Undo")
}

test "an amount that can't be read is refused with an example, which is accepted" {
  tab = open_april(house_with(everyone()))
  tab.click("Add bill")
  tab.type("Name", "Gas")
  typed = each("$120", "12,50", "0", "1.234")
  tab.type("Amount", typed)
  tab.click("Save")
  expect tab.texts(role(:alert)) == [
    "Type the amount as a number with no currency sign, such as 120 or 12.50. "
      + "It can be from 0.01 to 9999999.99.",
  ]
  expect tab.is_focused("Amount") and tab.value("Amount") == typed
  tab.type("Amount", "12.50")
  tab.press("enter")
  expect tab.texts(css(".shares .sum")) == ["Total $12.50"]
}

test "an amount can be written as the reader's language has it" {
  (language, typed) = each(("en", "1,200.50"), ("de", "1200,50"), ("de", "1200.50"))
  tab = open_blank_tab()
  tab.set_language(language)
  tab.visit("/")
  tab.click("Add bill")
  tab.type("Name", "Gas")
  tab.type("Amount", typed)
  tab.click("Save")
  expect tab.texts(css(".shares .sum")) == ["Total $1,200.50"]
}

test "a bill can be corrected, repeated for the next period, and deleted" {
  tab = open_busy_april()
  tab.click("Edit")
  tab.type("Amount", "180")
  tab.click("Save")
  expect totals(tab) == ["$190.00", "$160.00", "$130.00"]
  tab.click("Repeat")
  tab.click("Save")
  expect tab.name_of(css(".bill")) == "April usage, $180.00, May 1 – May 31"
  tab.click("Edit")
  tab.click("Delete")
  tab.click("Earlier")
  expect totals(tab) == ["$190.00", "$160.00", "$130.00"]
}

test "Repeat drifts after February, from a bill that starts on the 30th" {
  rent = Bill { ..april_bill(:rent, 900), span: span("2026-12-30", "01-29") }
  tab = open_march(house_since_2026(bills: [rent]))
  tab.click("3 months")
  for _ in 0..3 {
    tab.press_in("Repeat", "enter")
    tab.press_in("Save", "enter")
  }

  expect saved_house(tab).bills.map(it => it.span)
    == [rent.span, span("01-30", "02-27"), span("02-28", "03-28"), span("03-29", "04-26")]
}

test "a plain bill takes just a name and an amount, and its options are folded away" {
  tab = open_april(house_with(everyone()))
  tab.click("Add bill")
  expect not tab.is_visible("Standing part, if any")
  tab.type("Name", "Gas")
  tab.type("Amount", "90")
  tab.press("enter")
  expect totals(tab) == ["$30.00", "$30.00", "$30.00"]
  tab.click("Edit")
  expect not tab.is_visible("Standing part, if any")
  tab.click(usage_options)
  expect tab.is_visible("Standing part, if any")
}

test "a standing part must be an amount that's less than the bill's" {
  tab = open_april(house_with(everyone() + [trip(ana, "04-01", "04-10")]))
  begin_bill(tab, :usage, "Electricity", "120")
  tab.click(usage_options)
  (typed, advice) = each(
    ("120.00", "must be less than the amount"),
    ("121", "must be less than the amount"),
    ("$30", "Type the standing part as a number"),
  )
  tab.type("Standing part, if any", typed)
  tab.click("Save")
  expect tab.has_text(role(:alert), advice) and tab.is_disabled("Undo")
  tab.type("Standing part, if any", "30")
  tab.press("enter")
  expect totals(tab) == ["$30.00", "$45.00", "$45.00"]
}

test "a standing part can't be the whole bill" {
  tab = open_april(house_with(everyone()))
  begin_bill(tab, :usage, "Electricity", "90.00")
  tab.click(usage_options)
  tab.type("Standing part, if any", "90.00")
  tab.click("Save")
  expect tab.texts(role(:alert))
    == ["The standing part must be less than the amount, which includes it."]
  expect tab.count(css("dialog")) == 1
}

test "a bill's spread can be chosen, and is there when it's edited" {
  tab = open_april(house_with(everyone() + [trip(ana, "04-01", "04-10")]))
  begin_bill(tab, :usage, "Electricity", "80")
  tab.click(usage_options)
  tab.type("How usage is spread", "Every sleeper’s night costs the same")
  tab.click("Save")
  expect totals(tab) == ["$20.00", "$30.00", "$30.00"]
  tab.click("Edit")
  expect tab.value("How usage is spread") == "by_sleepers"
}

// Opens the form of a usage bill of $130.00, with a standing part of $10.00. Ana is away
// throughout.
fn edit_january_bill() -> BrowserTab {
  bill = Bill { ..april_bill(:usage, 130), standing_part: 10, span: span("01-01", "01-30") }
  tab = open_phone(house_since_2026(stays: [trip(ana, "01-01", "01-30")], bills: [bill]))
  for _ in 0..2 { tab.click("Earlier") }
  tab.press_in("Edit", "enter")
  tab
}

test "a mistyped standing part or reading stays through other presses, and is refused" {
  set_time_limit(120s)
  (field, typed, advice) = each(
    ("Standing part, if any", "$30", "Type the standing part as a number"),
    ("Closing reading", "300 kWh", "Type each reading as a number"),
  )
  tab = edit_january_bill()
  before = saved_house(tab)
  expect saved_shares(tab) == [334, 6333, 6333]
  tab.type(field, typed)
  for button in ["Standing", "Usage", "Add a dated reading"] { tab.click(button) }
  expect tab.value(field) == typed
  tab.click("Save")
  expect tab.has_text(role(:alert), advice) and saved_house(tab) == before
  tab.type(field, "")
  tab.type("Standing part, if any", "30")
  tab.press("enter")
  expect saved_shares(tab) == [1000, 6000, 6000]
}

test "saving as rent or standing drops a mistyped entry, and warns of it first" {
  set_time_limit(120s)
  tab = open_april(house_with(everyone()))
  begin_bill(tab, :usage, "Electricity", "120")
  tab.click(usage_options)
  (field, kind) = each(("Standing part, if any", "Rent"), ("Closing reading", "Standing"))
  tab.type(field, "$30")
  tab.click(kind)
  expect tab.has_text(css("dialog"), "Saving this drops them.")
  tab.click("Save")
  expect saved_house(tab).bills.map(it => (it.kind.title, it.standing_part, it.meter))
    == [(kind, none, none)]
}

test "a mistyped entry that's folded away is refused, and is shown again" {
  set_time_limit(120s)
  tab = open_phone(house_with(everyone()))
  begin_bill(tab, :usage, "Electricity", "120")
  tab.click(usage_options)
  tab.click("Add a dated reading")
  field = each("Standing part, if any", "Closing reading", "Day of reading 1")
  if field == "Day of reading 1" { tab.press_in(field, "2") } else { tab.type(field, "$30") }
  tab.click(usage_options)
  tab.click("Save")
  expect tab.is_focused(field) and tab.is_disabled("Undo")
}

test "a reading's half-typed day doesn't stop a bill that's saved as standing" {
  set_time_limit(120s)
  tab = open_phone(house_with(everyone()))
  begin_bill(tab, :usage, "Electricity", "120")
  tab.click(usage_options)
  tab.click("Add a dated reading")
  tab.press_in("Day of reading 1", "2")
  tab.click("Standing")
  expect tab.has_text(css("dialog"), "Saving this drops them.")
  tab.click("Save")
  expect saved_house(tab).bills.map(it => it.kind) == [BillKind.standing]
}
