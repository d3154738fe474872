import test_tabs { css, role }
import ../rules/helpers {
  ana, april_bill, ben, cy, everyone, guest, house_with, house_with_box, large, medium, resized,
  small, tenancy, trip, utility_house, metered_house, reading, tv_bill,
}
import ../rules/house { Bill }
import ../rules/meter { Meter }
import ./page_helpers { days_under, drag_to, open_april, totals, transfers, whole }

with test_tabs

test "a usage bill is broken down by who was home" {
  stays = everyone() + [trip(ana, "04-01", "04-10"), guest(ben, "04-21", "05-09")]
  tab = open_april(house_with(stays, bills: [april_bill(:usage, 360, paid_by: cy)]))
  expect tab.texts(css(".summary"))
    == ["Apr 1 – Apr 30 · 30 days Divided by nights at home · paid by Cy"]
  expect tab.texts(css(".shares li"))
    == ["Ana $70.00", "Ben $160.00", "Cy $130.00", "Total $360.00"]
  expect tab.texts(css(".who")) == [
    "Ben and Cy home · Ana away",
    "Ana, Ben, and Cy home",
    "Ana, Ben, and Cy home · Ben has 1 guest",
  ]
  expect tab.texts(css(".amounts")) == [
    "Ben $60.00 Cy $60.00",
    "Ana $40.00 Ben $40.00 Cy $40.00",
    "Ana $30.00 Ben $60.00 Cy $30.00",
  ]
  expect tab.count(css(".rule, .period, .two-parts, .left-out")) == 0
  expect tab.texts(css(".spread")) == ["Every day costs the same"]
  widths = tab.bounding_boxes(css(".shares .band")).map(box => box.width)
  expect widths.map(width => whole(70.0 * width / widths[0])) == [70, 160, 130]
}

test "a tied cent of rent is shown with the housemate who was added first" {
  stays = [tenancy(ana, medium), tenancy(ben, large), tenancy(cy, small)]
  tab = open_april(resized(house_with(stays, bills: [april_bill(:rent, 1300)]), [10, 10, 9]))
  expect tab.texts(css(".shares li"))
    == ["Ana $448.28", "Ben $448.27", "Cy $403.45", "Total $1,300.00"]
}

test "days when the house is empty are charged, and say by which rule" {
  stays = [tenancy(ana, large, first: "04-06"), trip(ana, "04-21", "04-30")]
  tab = open_april(house_with(stays, bills: [april_bill(:usage, 30)]))
  expect tab.texts(css(".shares li")) == ["Ana $25.00", "Landlord $5.00", "Total $30.00"]
  expect tab.texts(css(".stretches h4")) == [
    "Apr 1 – Apr 5 5 days $5.00",
    "Apr 6 – Apr 20 15 days $15.00",
    "Apr 21 – Apr 30 10 days $10.00",
  ]
  expect tab.texts(css(".rule")) == [
    "Nobody lives here, so the landlord is charged.",
    "Nobody is home, so the tenants share this equally.",
  ]
}

test "clicking a bill opens it, and pointing at a stretch finds it on the calendar" {
  stays = [tenancy(ana, large), tenancy(ben, medium), tenancy(cy, small, first: "04-16")]
  tab = open_april(house_with(stays, bills: [april_bill(:rent, 3000), april_bill(:usage, 1)]))
  expect tab.texts(css(".breakdown h2")) == ["April usage"]
  tab.click("April rent, $3,000.00, Apr 1 – Apr 30")
  expect tab.texts(css(".shares li"))
    == ["Ana $1,650.00", "Ben $1,050.00", "Cy $300.00", "Total $3,000.00"]
  expect tab.texts(css(".who"))[0] == "Ana in Large · Ben in Medium"
  expect tab.texts(css(".rule")) == ["Small is empty, so the tenants share its rent equally."]
  tab.hover(css(".stretches li:last-child"))
  expect days_under(tab, css(".backdrop .pointed")) == (16, 30)
}

test "a room is only called empty in the stretch where it counts" {
  tab = open_april(house_with_box(everyone()))
  expect tab.texts(css(".shares li"))
    == ["Ana $440.00", "Ben $272.00", "Cy $188.00", "Total $900.00"]
  expect tab.count(css(".stretches li")) == 3 and tab.count(css(".rule")) == 1
  expect tab.texts(css(".stretches li:nth-child(2) .rule"))
    == ["Box is empty, so the tenants share its rent equally."]
}

test "a guest only counts while their host has a tenancy, home or away" {
  set_time_limit(120s)
  stays = [
    tenancy(ana, large, last: "03-31"),
    tenancy(ben, medium),
    tenancy(cy, small),
    guest(ana, "03-25", "04-30"),
  ]
  tab = open_april(house_with(stays, bills: [april_bill(:usage, 90)]))
  expect tab.texts(css(".shares li")) == ["Ben $45.00", "Cy $45.00", "Total $90.00"]
  expect tab.texts(css(".who")) == ["Ben and Cy home"]
  expect tab.is_visible(role(:img, "2 sleeping here, Apr 1 – Apr 30"))
  expect tab.name_of(css(".guest")) == "Ana’s guest, Mar 25 – Apr 30"

  // The end of her tenancy is brought into April, and then dragged.
  tab.click("Earlier")
  tab.press_in("Ana in Large, Jan 1 – Mar 31", "shift+right")
  tab.click("Later")
  drag_to(tab, css("[aria-label=Ana] .tenancy ~ .grip-end"), 10.0)
  expect totals(tab) == ["$15.00", "$37.50", "$37.50"]
  tab.click("Trip or guest")
  tab.type("Last night", "2027-04-10")
  tab.click("Save")
  expect totals(tab) == ["$10.00", "$40.00", "$40.00"]
}

test "a utility bill shows each share's two parts, its spread, and each period's units" {
  tab = open_april(utility_house())
  expect tab.texts(css(".spread")) == ["Every sleeper’s night costs the same"]
  expect tab.texts(css(".shares li")) == [
    "Ana $43.05 $3.05 standing + $40.00 usage",
    "Ben $57.20 $12.20 standing + $45.00 usage",
    "Cy $87.20 $12.20 standing + $75.00 usage",
    "Total $187.45 $27.45 standing + $160.00 usage",
  ]
  expect tab.texts(css(".period")) == [
    "100 units were used from Apr 1 to Apr 10.",
    "Nothing was used from Apr 11 to Apr 20, so there’s no usage to pay.",
    "60 units were used from Apr 21 to Apr 30.",
  ]
  expect tab.texts(css(".stretches h4")) == [
    "Apr 1 – Apr 5 5 days $64.59",
    "Apr 6 – Apr 10 5 days $44.58",
    "Apr 11 – Apr 20 10 days $9.14",
    "Apr 21 – Apr 24 4 days $33.66",
    "Apr 25 – Apr 30 6 days $35.48",
  ]
  expect tab.texts(css(".stretches li:nth-child(3) .amounts")) == ["Standing Ben $4.57 Cy $4.57"]
  expect tab.texts(css(".stretches li:nth-child(4) .amounts"))
    == ["Standing Ben $1.83 Cy $1.83", "Usage Ben $10.00 Cy $20.00"]

  // Nobody is home from the 11th to the 20th, but there's no usage for the tenants to share.
  expect tab.count(css(".rule")) == 0
  expect transfers(tab) == ["Ana pays Ben $43.05", "Cy pays Ben $87.20"]
  expect tab.count(css(".bill")) == 1 and tab.count(css("tbody tr")) == 1
}

test "a reading starts a stretch even if nobody came or went, and unused days have no color" {
  dated = [reading("04-11", 0), reading("04-30", 1234.567)]
  bill = Bill { ..april_bill(:usage, 90), meter: Meter { opening: 0, dated, closing: 1235.567 } }
  tab = open_april(house_with(everyone(), bills: [bill]))
  expect tab.texts(css(".period")) == [
    "Nothing was used from Apr 1 to Apr 10, so there’s no usage to pay.",
    "1,234.567 units were used from Apr 11 to Apr 29.",
    "1 unit was used on Apr 30.",
  ]
  expect tab.texts(css(".stretches h4"))[0] == "Apr 1 – Apr 10 10 days $0.00"
  expect tab.count(css(".amounts")) == 2 and tab.count(css(".mosaic .placed")) == 2
  expect days_under(tab, css(".mosaic .placed:first-child")) == (11, 29)
}

test "a bar's colors are who pays for each day, of both parts together" {
  bill = Bill { ..april_bill(:usage, 120), standing_part: 30 }
  tab = open_april(house_with(everyone() + [trip(ana, "04-01", "04-10")], bills: [bill]))
  heights = tab.bounding_boxes(css(".mosaic .placed:first-child .band")).map(box => box.height)
  expect heights.map(height => whole(24.0 * height / heights.sum())) == [2, 11, 11]
}

test "those who are left out are named, and still count for other bills and for Sleeping here" {
  stays = everyone() + [trip(ana, "04-01", "04-10"), guest(cy, "04-01", "04-10")]
  bills = [april_bill(:usage, 90), Bill { ..april_bill(:usage, 90), left_out: [cy] }]
  tab = open_april(house_with(stays, bills: bills))
  expect tab.texts(css(".left-out")) == ["Cy is left out."]
  expect tab.texts(css(".shares li")) == ["Ana $30.00", "Ben $60.00", "Total $90.00"]
  expect tab.texts(css(".who")) == ["Ben home · Ana away", "Ana and Ben home"]
  expect totals(tab) == ["$50.00", "$90.00", "$40.00"]
  expect tab.is_visible(role(:img, "3 sleeping here, Apr 1 – Apr 10"))
  expect tab.is_visible(role(:img, "3 sleeping here, Apr 11 – Apr 30"))
}

test "the house isn't called empty while someone who's left out is in it" {
  stays = everyone()[1..] + [tenancy(ana, large, first: "04-06"), trip(ana, "04-21", "04-30")]
  tab = open_april(house_with(stays, bills: [
    Bill { ..tv_bill(), kind: :usage, left_out: [cy, ben] },
  ]))
  expect tab.texts(css(".left-out")) == ["Ben and Cy are left out."]
  expect tab.texts(css(".shares li")) == ["Ana $25.00", "Landlord $5.00", "Total $30.00"]
  expect tab.texts(css(".rule")) == [
    "Nobody who shares this bill lives here, so the landlord is charged.",
    "Nobody who shares this bill is home, so those of them who live here pay equally.",
  ]
}
