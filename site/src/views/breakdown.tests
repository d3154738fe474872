import test_tabs { css, role }
import ../rules/helpers {
  ana, april_bill, ben, cy, everyone, guest, house_with, house_with_box, large, medium, resized,
  small, tenancy, trip,
}
import ./page_helpers { days_under, drag_to, open_april, totals, whole }

with test_tabs

test "a usage bill is broken down by who was home" {
  stays = everyone() + [trip(ana, "04-01", "04-10"), guest(ben, "04-21", "05-09")]
  tab = open_april(house_with(stays, bills: [april_bill(:usage, 360, paid_by: cy)]))
  expect tab.texts(css(".summary"))
    == ["Apr 1 – Apr 30 · 30 days Divided by nights at home · paid by Cy"]
  expect tab.texts(css(".shares li"))
    == ["Ana $70.00", "Ben $160.00", "Cy $130.00", "Total $360.00"]
  expect tab.texts(css(".who")) == [
    "Ben and Cy home · Ana away",
    "Ana, Ben, and Cy home",
    "Ana, Ben, and Cy home · Ben has 1 guest",
  ]
  expect tab.texts(css(".amounts")) == [
    "Ben $60.00 Cy $60.00",
    "Ana $40.00 Ben $40.00 Cy $40.00",
    "Ana $30.00 Ben $60.00 Cy $30.00",
  ]
  expect tab.count(css(".rule")) == 0
  widths = tab.bounding_boxes(css(".shares .band")).map(box => box.width)
  expect widths.map(width => whole(70.0 * width / widths[0])) == [70, 160, 130]
}

test "a tied cent of rent is shown with the housemate who was added first" {
  stays = [tenancy(ana, medium), tenancy(ben, large), tenancy(cy, small)]
  tab = open_april(resized(house_with(stays, bills: [april_bill(:rent, 1300)]), [10, 10, 9]))
  expect tab.texts(css(".shares li"))
    == ["Ana $448.28", "Ben $448.27", "Cy $403.45", "Total $1,300.00"]
}

test "days when the house is empty are charged, and say by which rule" {
  stays = [tenancy(ana, large, first: "04-06"), trip(ana, "04-21", "04-30")]
  tab = open_april(house_with(stays, bills: [april_bill(:usage, 30)]))
  expect tab.texts(css(".shares li")) == ["Ana $25.00", "Landlord $5.00", "Total $30.00"]
  expect tab.texts(css(".stretches h4")) == [
    "Apr 1 – Apr 5 5 days $5.00",
    "Apr 6 – Apr 20 15 days $15.00",
    "Apr 21 – Apr 30 10 days $10.00",
  ]
  expect tab.texts(css(".rule")) == [
    "Nobody lives here, so the landlord is charged.",
    "Nobody is home, so the tenants share this equally.",
  ]
}

test "clicking a bill opens it, and pointing at a stretch finds it on the calendar" {
  stays = [tenancy(ana, large), tenancy(ben, medium), tenancy(cy, small, first: "04-16")]
  tab = open_april(house_with(stays, bills: [april_bill(:rent, 3000), april_bill(:usage, 1)]))
  expect tab.texts(css(".breakdown h2")) == ["April usage"]
  tab.click("April rent, $3,000.00, Apr 1 – Apr 30")
  expect tab.texts(css(".shares li"))
    == ["Ana $1,650.00", "Ben $1,050.00", "Cy $300.00", "Total $3,000.00"]
  expect tab.texts(css(".who"))[0] == "Ana in Large · Ben in Medium"
  expect tab.texts(css(".rule")) == ["Small is empty, so the tenants share its rent equally."]
  tab.hover(css(".stretches li:last-child"))
  expect days_under(tab, css(".backdrop .pointed")) == (16, 30)
}

test "a room is only called empty in the stretch where it counts" {
  tab = open_april(house_with_box(everyone()))
  expect tab.texts(css(".shares li"))
    == ["Ana $440.00", "Ben $272.00", "Cy $188.00", "Total $900.00"]
  expect tab.count(css(".stretches li")) == 3 and tab.count(css(".rule")) == 1
  expect tab.texts(css(".stretches li:nth-child(2) .rule"))
    == ["Box is empty, so the tenants share its rent equally."]
}

test "a guest only counts while their host has a tenancy, home or away" {
  set_time_limit(120s)
  stays = [
    tenancy(ana, large, last: "03-31"),
    tenancy(ben, medium),
    tenancy(cy, small),
    guest(ana, "03-25", "04-30"),
  ]
  tab = open_april(house_with(stays, bills: [april_bill(:usage, 90)]))
  expect tab.texts(css(".shares li")) == ["Ben $45.00", "Cy $45.00", "Total $90.00"]
  expect tab.texts(css(".who")) == ["Ben and Cy home"]
  expect tab.is_visible(role(:img, "2 sleeping here, Apr 1 – Apr 30"))
  expect tab.name_of(css(".guest")) == "Ana’s guest, Mar 25 – Apr 30"

  // The end of her tenancy is brought into April, and then dragged.
  tab.click("Earlier")
  tab.press_in("Ana in Large, Jan 1 – Mar 31", "shift+right")
  tab.click("Later")
  drag_to(tab, css("[aria-label=Ana] .tenancy ~ .grip-end"), 10.0)
  expect totals(tab) == ["$15.00", "$37.50", "$37.50"]
  tab.click("Trip or guest")
  tab.type("Last night", "2027-04-10")
  tab.click("Save")
  expect totals(tab) == ["$10.00", "$40.00", "$40.00"]
}
