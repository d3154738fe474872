import test_tabs { css }
import ../rules/helpers { ana, april_bill, cy, everyone, house_with, large, small, span, tenancy }
import ../rules/house { Bill, Person }
import ./page_helpers { open_april }

test "the table lists every bill's shares, latest first, and leads to each bill" with test_tabs {
  winter = Bill { ..april_bill(:standing, 40), name: "Winter", span: span("2026-12-22", "01-30") }
  tab = open_april(house_with([tenancy(ana, large), tenancy(cy, small)], bills: [
    winter,
    april_bill(:rent, 100),
  ]))
  expect tab.texts(css("thead tr")) == ["Bill Period Amount Ana Cy Landlord"]
  expect tab.texts(css("tbody tr")) == [
    "April rent Apr 1 – Apr 30 $100.00 $65.00 $35.00 –",
    "Winter Dec 22 – Jan 30 $40.00 $15.00 $15.00 $10.00",
  ]
  tab.click("Winter")
  expect tab.texts(css(".calendar h2, .breakdown h2")) == ["December 2026", "Winter"]
}

test "a payer only has a column while they have a share in the rows on show" with test_tabs {
  di = Person { id: 8, name: "Di" }
  december = Bill {
    ..april_bill(:usage, 31),
    name: "Advent",
    span: span("2026-12-01", "2026-12-31"),
  }

  stays = everyone() + [tenancy(di.id, small, first: "2026-01-01", last: "2026-12-31")]
  var house = house_with(stays, bills: List.filled(25, april_bill(:usage, 90)) + [december])
  house.people.push(di)
  tab = open_april(house)
  expect tab.count(css("tbody tr")) == 25
  expect tab.texts(css("thead tr")) == ["Bill Period Amount Ana Ben Cy"]
  tab.click("Next page")
  expect tab.texts(css("thead tr")) == ["Bill Period Amount Di"]
  expect tab.texts(css("tbody tr")) == ["Advent Dec 1 – Dec 31 $31.00 $31.00"]

  // Sorting goes back to the first page, and brings her bill there.
  tab.click("Bill")
  expect tab.texts(css("thead tr")) == ["Bill Period Amount Ana Ben Cy Di"]
  expect tab.texts(css("tbody tr"))[0] == "Advent Dec 1 – Dec 31 $31.00 – – – $31.00"

  tab.click("Housemate")
  expect tab.value("First day") == "2027-03-01"
}
