import test_tabs { BrowserTab, css }
import ../rules/helpers { ana, april_bill, everyone, house_with }
import ./page_helpers { open_april }

with test_tabs

fn open_house() -> BrowserTab {
  open_april(house_with(everyone(), bills: [
    april_bill(:usage, 77),
    april_bill(:rent, 1000, paid_by: ana),
  ]))
}

test "marking a transfer paid, even by a double click, settles just that one" {
  tab = open_house()
  expect tab.texts(css(".transfers li"))
    == ["Ben pays Ana $300.00 Mark paid", "Cy pays Ana $200.00 Mark paid"]
  tab.double_click("Mark paid: Ben pays Ana")
  expect tab.texts(css(".repayments li")) == ["Ben paid Ana Mar 1 $300.00"]
  tab.click("Mark paid: Cy pays Ana")
  expect tab.is_visible("Nobody owes anybody.")
  tab.click("Delete: Ben paid Ana")
  expect tab.texts(css(".transfers li")) == ["Ben pays Ana $300.00 Mark paid"]
}

test "correcting a bill after a repayment leaves only the difference to pay" {
  tab = open_house()
  tab.click("Mark paid: Ben pays Ana")
  tab.click("Edit")
  tab.type("Amount", "900")
  tab.click("Save")
  expect tab.texts(css(".transfers li"))
    == ["Cy pays Ana $150.00 Mark paid", "Cy pays Ben $30.00 Mark paid"]
}
