import test_tabs { css, open_tab }
import ../rules/helpers { ana, april_bill, everyone, house_with }
import ../views/page_helpers { open_april, open_busy_april }

with test_tabs

const refusal = "That wasn’t saved, because the house has changed in another tab."

test "a form that was left open doesn't put back an amount that another tab has corrected" {
  tab = open_busy_april()
  tab.click("Edit")
  other = open_tab("/")
  other.click("Later")
  other.click("Edit")
  other.type("Amount", "180")
  other.click("Save")
  tab.type("Name", "Gas")
  tab.click("Save")
  expect other.texts(css(".shares .sum")) == ["Total $180.00"]
  expect tab.is_visible(refusal) and tab.value("Name") == "Gas"
}

test "a tab that was asleep doesn't record a repayment a second time" {
  tab = open_april(house_with(everyone(), bills: [april_bill(:rent, 1000, paid_by: ana)]))
  tab.press_in("Mark paid: Ben pays Ana", "enter")
  repaid = tab.stored(:local, "house")
  tab.press("ctrl+z")
  tab.store(:local, "house", repaid, is_heard: false)
  tab.press_in("Mark paid: Ben pays Ana", "enter")
  expect tab.texts(css(".repayments li")) == ["Ben paid Ana Mar 1 $300.00"]
}
