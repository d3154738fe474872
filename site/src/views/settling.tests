import test_tabs { BrowserTab, css }
import ../rules/days { Span }
import ../rules/helpers {
  ana, april_bill, ben, day, everyone, house_with, march_bill, small, span, tenancy,
}
import ../rules/house { Bill, Person, Stay }
import ./page_helpers { open_april, open_march, transfers }

with test_tabs

fn open_house() -> BrowserTab {
  open_april(house_with(everyone(), bills: [
    april_bill(:usage, 77),
    april_bill(:rent, 1000, paid_by: ana),
  ]))
}

test "marking a transfer paid, even by a double click, settles just that one" {
  tab = open_house()
  expect tab.texts(css(".transfers li"))
    == ["Ben pays Ana $300.00 Mark paid", "Cy pays Ana $200.00 Mark paid"]
  tab.double_click("Mark paid: Ben pays Ana")
  expect tab.texts(css(".repayments li")) == ["Ben paid Ana Mar 1 $300.00"]
  tab.click("Mark paid: Cy pays Ana")
  expect tab.is_visible("Nobody owes anybody.")
  tab.click("Delete: Ben paid Ana")
  expect tab.texts(css(".transfers li")) == ["Ben pays Ana $300.00 Mark paid"]
}

test "correcting a bill after a repayment leaves only the difference to pay" {
  tab = open_house()
  tab.click("Mark paid: Ben pays Ana")
  tab.click("Edit")
  tab.type("Amount", "900")
  tab.click("Save")
  expect tab.texts(css(".transfers li"))
    == ["Cy pays Ana $150.00 Mark paid", "Cy pays Ben $30.00 Mark paid"]
}

// Cy, Di and Ed each owe $40.00, and Ana and Ben are each owed $60.00.
fn open_house_of_five() -> BrowserTab {
  (di, ed) = (Person { id: 7, name: "Di" }, Person { id: 8, name: "Ed" })
  bills = [ana, ben].map(payer => Bill {
    ..april_bill(:standing, 100, paid_by: payer),
    span: span("01-01", "01-30"),
  })

  var house = house_with(everyone() + [tenancy(di.id, small), tenancy(ed.id, small)], bills: bills)
  house.people += [di, ed]
  open_april(house)
}

fn transfers_in_summary(tab: BrowserTab) -> List<Text> {
  tab.press_in("More", "enter")
  tab.press_in("Copy a summary for the group chat", "enter")
  (tab.copied() else "").lines().filter(it => it.contains(" pays ")).map(it => Text(it))
}

// "Ed pays Ana $20.00" gives "Ed pays Ana".
fn who(transfer: Str) -> Str { transfer.cut_text(" $").0 }

test "whichever transfer is marked paid, the others stay, and deleting it brings just it back" {
  set_time_limit(120s)
  tab = open_house_of_five()
  listed = transfers(tab)
  expect listed.size == 4
  order = each([0, 2, 1, 3], [1, 0, 3, 2], [2, 3, 0, 1], [3, 1, 2, 0])
  var unpaid = copy listed
  for at in order {
    tab.press_in("Mark paid: {who(listed[at])}", "enter")
    unpaid.retain(it => it != listed[at])
    expect transfers(tab) == unpaid
    tab.reload()
    expect transfers(tab) == unpaid and transfers_in_summary(tab) == unpaid
  }

  expect tab.is_visible("Nobody owes anybody.")
  expect tab.texts(css(".repayments li")).map(it => it.replace(" Mar 1", "")).sorted()
    == listed.map(it => it.replace("pays", "paid")).sorted()
  tab.press_in("Delete: {who(listed[order[0]]).replace("pays", "paid")}", "enter")
  expect transfers(tab) == [listed[order[0]]]
}

test "the landlord pays last, and can be marked paid like anyone" {
  stays = everyone().map(it => Stay { ..it, span: Span.onward(day("03-11")) })
  bills = [ana, ben].map(payer => march_bill(:standing, 90, paid_by: payer))
  tab = open_march(house_with(stays, bills: bills))
  expect transfers(tab)
    == ["Cy pays Ana $40.00", "Landlord pays Ana $10.00", "Landlord pays Ben $50.00"]
  tab.click("Mark paid: Landlord pays Ben")
  expect transfers(tab) == ["Cy pays Ana $40.00", "Landlord pays Ana $10.00"]
  expect tab.texts(css(".repayments li")) == ["Landlord paid Ben Mar 1 $50.00"]
}
