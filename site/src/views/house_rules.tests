import test_tabs { css }
import ../rules/helpers { ana, april_bill, ben, house_with, large, medium, tenancy }
import ./page_helpers { open_april }

test "the house chooses who pays for an empty room" with test_tabs {
  tab = open_april(house_with([tenancy(ana, large), tenancy(ben, medium)], bills: [
    april_bill(:rent, 100),
  ]))
  expect tab.texts(css(".shares li")) == ["Ana $60.00", "Ben $40.00", "Total $100.00"]
  expect tab.has_text(css("dd", showing: "Its rent is charged to"), "earlier rent changes too")
  tab.type("Its rent is charged to", "the landlord")
  expect tab.texts(css(".shares li"))
    == ["Ana $50.00", "Ben $30.00", "Landlord $20.00", "Total $100.00"]
  expect tab.texts(css(".rule")) == ["Small is empty, so the landlord is charged its rent."]
}

test "the rules say when a room counts, and when a guest does" with test_tabs {
  tab = open_april(house_with([]))
  expect tab.has_text(
    css(".house-rules"),
    "Between its dates, and on any day when someone holds it.",
  )
  expect tab.has_text(css(".house-rules"), "only on nights when the host has a tenancy")
}

test "the rules explain a utility bill's three options" with test_tabs {
  tab = open_april(house_with([]))
  for rule in [
    "divided as a standing charge for the same days",
    "a night with nobody weighs one",
    "among the periods by units used",
    "each rounded as a bill of their own",
  ] {
    expect tab.has_text(css(".house-rules"), rule)
  }
}

test "the rules say what leaving someone out does" with test_tabs {
  tab = open_april(house_with([]))
  expect tab.has_text(css(".house-rules"), "They pay nothing of it, standing part included")
  expect tab.has_text(css(".house-rules"), "none of those has a tenancy is the landlord’s")
}
