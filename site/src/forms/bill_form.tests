import test_tabs { css, open_blank_tab, role }
import ../rules/helpers { everyone, house_with }
import ../views/page_helpers { open_april, open_busy_april, totals }

with test_tabs

test "a new bill is split and shown, even if it's for another month" {
  tab = open_busy_april()
  tab.click("April rent, $300.00, Apr 1 – Apr 30")
  tab.click("Add bill")
  tab.click("Standing")
  tab.type("Name", "Internet")
  tab.type("Amount", "100")
  tab.type("First day", "2027-05-03")
  tab.type("Last day", "2027-05-09")
  tab.type("Paid by", "Ben")
  tab.double_click("Save")
  expect tab.texts(css(".month")) == ["May"] and tab.count(css(".bill")) == 1
  expect tab.texts(css(".summary")) == ["May 3 – May 9 · 7 days Divided by tenancy · paid by Ben"]
  expect tab.texts(css(".shares li")) == ["Ana $33.34", "Ben $33.33", "Cy $33.33", "Total $100.00"]
}

test "a bill needs a name, and an amount in whole cents that's above zero" {
  tab = open_april(house_with(everyone()))
  tab.click("Add bill")
  tab.click("Save")
  expect tab.texts(role(:alert)) == ["Enter a name."]
  tab.type("Name", "Gas")
  tab.click("Save")
  expect tab.texts(role(:alert)) == ["Enter the amount."]
  for amount in ["0", "-5", "1.2345", "ten", "10000000"] {
    tab.type("Amount", amount)
    tab.click("Save")
  }

  tab.click("Cancel")
  expect tab.is_visible("No bills in view") and tab.is_disabled("Undo")
}

test "an amount that can't be read is refused with an example, which is accepted" {
  tab = open_april(house_with(everyone()))
  tab.click("Add bill")
  tab.type("Name", "Gas")
  typed = each("$120", "12,50", "0", "1.234")
  tab.type("Amount", typed)
  tab.click("Save")
  expect tab.texts(role(:alert)) == [
    "Type the amount as a number with no currency sign, such as 120 or 12.50. "
      + "It can be from 0.01 to 9999999.99.",
  ]
  expect tab.is_focused("Amount") and tab.value("Amount") == typed
  tab.type("Amount", "12.50")
  tab.press("enter")
  expect tab.texts(css(".shares .sum")) == ["Total $12.50"]
}

test "an amount can be written as the reader's language has it" {
  (language, typed) = each(("en", "1,200.50"), ("de", "1200,50"), ("de", "1200.50"))
  tab = open_blank_tab()
  tab.set_language(language)
  tab.visit("/")
  tab.click("Add bill")
  tab.type("Name", "Gas")
  tab.type("Amount", typed)
  tab.click("Save")
  expect tab.texts(css(".shares .sum")) == ["Total $1,200.50"]
}

test "a bill can be corrected, repeated for the next period, and deleted" {
  tab = open_busy_april()
  tab.click("Edit")
  tab.type("Amount", "180")
  tab.click("Save")
  expect totals(tab) == ["$190.00", "$160.00", "$130.00"]
  tab.click("Repeat")
  tab.click("Save")
  expect tab.name_of(css(".bill")) == "April usage, $180.00, May 1 – May 31"
  tab.click("Edit")
  tab.click("Delete")
  tab.click("Earlier")
  expect totals(tab) == ["$190.00", "$160.00", "$130.00"]
}
