import test_tabs { css }
import ../rules/helpers { ana, april_bill, cy, house_with, large, small, span, tenancy }
import ../rules/house { Bill }
import ./page_helpers { open_april }

test "the table lists every bill's shares, latest first, and leads to each bill" with test_tabs {
  winter = Bill { ..april_bill(:standing, 40), name: "Winter", span: span("2026-12-22", "01-30") }
  tab = open_april(house_with([tenancy(ana, large), tenancy(cy, small)], bills: [
    winter,
    april_bill(:rent, 100),
  ]))
  expect tab.texts(css("thead tr")) == ["Bill Period Amount Ana Cy Landlord"]
  expect tab.texts(css("tbody tr")) == [
    "April rent Apr 1 – Apr 30 $100.00 $65.00 $35.00 –",
    "Winter Dec 22 – Jan 30 $40.00 $15.00 $15.00 $10.00",
  ]
  tab.click("Winter")
  expect tab.texts(css(".calendar h2, .breakdown h2")) == ["December 2026", "Winter"]
}
