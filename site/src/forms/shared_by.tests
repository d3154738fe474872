import test_tabs { BrowserTab, css, open_tab, role }
import ../rules/helpers {
  ana, cy, everyone, guest, house_since_2026, house_with, march_bill, trip, tv_bill,
}
import ../rules/house { Bill, House, Person }
import ../views/page_helpers {
  add_housemate, begin_bill, drag_to, is_clear_of_footer, open_april, open_march, remove_housemate,
  totals, transfers, usage_options,
}

with test_tabs

fn tick(name: Str) -> Text { role(:checkbox, name) }

fn ticked(tab: BrowserTab) -> List<Text> {
  tab.texts(css(".ticks label")).filter(name => tab.is_checked(tick(name)))
}

test "a housemate is left out by a tick, and put back by it" {
  tab = open_april(house_with(everyone()))
  begin_bill(tab, :standing, "TV", "30")
  tab.click("Shared by everyone")
  expect ticked(tab) == ["Ana", "Ben", "Cy"]
  tab.click(tick("Cy"))
  expect tab.is_visible("Shared by 2 of 3")
  tab.click("Save")
  expect totals(tab) == ["$15.00", "$15.00", "$0.00"] and tab.is_visible("Cy is left out.")

  tab.click("Edit")
  expect ticked(tab) == ["Ana", "Ben"]
  tab.click(tick("Cy"))
  tab.click("Save")
  expect totals(tab) == ["$10.00", "$10.00", "$10.00"] and tab.count(css(".left-out")) == 0

  tab.click("Edit")
  tab.type("Amount", "30.01")
  tab.click("Shared by everyone")
  tab.click(tick("Ana"))
  tab.click("Save")
  expect totals(tab) == ["$0.00", "$15.01", "$15.00"]
}

test "a utility bill leaves someone out of both of its parts" {
  visits = [trip(ana, "04-01", "04-10"), guest(cy, "04-01", "04-10")]
  tab = open_april(house_with(everyone() + visits))
  begin_bill(tab, :usage, "TV", "130")
  tab.click("Shared by everyone")
  tab.click(tick("Cy"))
  tab.click(usage_options)
  tab.type("Standing part, if any", "30")
  tab.type("How usage is spread", "Every sleeper’s night costs the same")
  tab.click("Save")
  expect tab.texts(css(".shares li")) == [
    "Ana $55.00 $15.00 standing + $40.00 usage",
    "Ben $75.00 $15.00 standing + $60.00 usage",
    "Total $130.00 $30.00 standing + $100.00 usage",
  ]
}

test "with nobody ticked, the form says that the landlord is charged" {
  tab = open_april(house_with(everyone()))
  begin_bill(tab, :standing, "TV", "30")
  tab.click("Shared by everyone")
  for name in ["Cy", "Ana", "Ben"] {
    expect tab.count(css("dialog .warning")) == 0
    tab.click(tick(name))
  }

  expect tab.texts(css("dialog .warning")) == ["With nobody ticked, the landlord is charged."]
  tab.click("Save")
  expect tab.texts(css(".shares li")) == ["Landlord $30.00", "Total $30.00"]
}

test "Repeat leaves out the same people, unless it's saved as rent" {
  tab = open_april(house_with(everyone(), bills: [tv_bill()]))
  tab.click("Repeat")
  expect tab.value("First day") == "2027-05-01" and tab.value("Last day") == "2027-05-31"
  expect ticked(tab) == ["Ana", "Ben"]
  tab.click("Rent")
  expect tab.count(role(:checkbox)) == 0
  expect tab.has_text(css("dialog .warning"), "Saving this puts everyone back in.")
  (kind, shares) = each(
    ("Rent", "$15.00 $9.00 $6.00"),
    ("Standing", "$15.00 $15.00 $0.00"),
    ("Usage", "$15.00 $15.00 $0.00"),
  )
  tab.click(kind)
  tab.click("Save")
  expect tab.texts(css(".month")) == ["May"] and totals(tab).join(" ") == shares
}

test "someone who's left out and paid is owed it all, after a reload, from a file, or a drag" {
  set_time_limit(120s)
  tab = open_april(house_with(everyone()))
  begin_bill(tab, :standing, "TV", "30")
  tab.click("Shared by everyone")
  tab.click(tick("Cy"))
  tab.type("Paid by", "Cy")
  tab.click("Save")
  owed: List<Text> = ["Ana pays Cy $15.00", "Ben pays Cy $15.00"]
  expect transfers(tab) == owed

  tab.reload()
  tab.click("Month")
  tab.click("Later")
  expect transfers(tab) == owed
  tab.click("More")
  tab.click("Save to a file")
  file = tab.downloads()[0]
  drag_to(tab, css(".bill ~ .grip-end"), 20.0)
  expect tab.name_of(css(".bill")) == "TV, $30.00, Apr 1 – Apr 20" and transfers(tab) == owed

  other = open_tab("/", browser: "laptop")
  other.add_file(file.name, "application/json", file.body)
  other.type(css("input[type=file]"), file.name)
  other.click("Open")
  expect transfers(other) == owed
}

test "someone who's added later shares the bill, even if its form was open in another tab" {
  tab = open_april(house_with(everyone(), bills: [Bill { ..tv_bill(), amount: 60 }]))
  if each(true, false) {
    add_housemate(tab, "Di", "2027-04-16")
    tab.click("Edit")
  } else {
    tab.click("Edit")
    add_housemate(open_tab("/"), "Di", "2027-04-16")
  }

  expect ticked(tab) == ["Ana", "Ben", "Di"]
  tab.click("Save")
  expect totals(tab) == ["$25.00", "$25.00", "$0.00", "$10.00"]
}

test "deleting a housemate who's left out keeps the bill, and Undo leaves them out again" {
  tab = open_april(house_with(everyone(), bills: [tv_bill()]))
  remove_housemate(tab, "Cy")
  expect totals(tab) == ["$15.00", "$15.00"] and tab.count(css(".left-out")) == 0
  tab.click("Undo")
  expect totals(tab) == ["$15.00", "$15.00", "$0.00"] and tab.is_visible("Cy is left out.")
  remove_housemate(tab, "Cy")
  tab.reload()
  tab.click("Later")
  expect tab.texts(css(".shares li")) == ["Ana $15.00", "Ben $15.00", "Total $30.00"]
  expect tab.count(css(".notice")) == 0
}

test "removing someone who paid a bill cancels what's owed for it" {
  bill = Bill { ..march_bill(:standing, 30, paid_by: cy), left_out: [cy] }
  tab = open_march(house_since_2026(bills: [bill]))
  expect transfers(tab) == ["Ana pays Cy $15.00", "Ben pays Cy $15.00"]
  remove_housemate(tab, "Cy")
  expect totals(tab) == ["$15.00", "$15.00"] and tab.is_visible("Nobody owes anybody.")
}

test "a bill isn't saved if another tab has deleted someone whom it leaves out" {
  tab = open_april(house_with(everyone()))
  begin_bill(tab, :standing, "TV", "30")
  tab.click("Shared by everyone")
  tab.click(tick("Cy"))
  other = open_tab("/")
  remove_housemate(other, "Cy")
  stored = other.stored(:local, "house")
  tab.click("Save")
  expect tab.has_text(css(".toast"), "changed in another tab") and tab.value("Name") == "TV"
  expect tab.stored(:local, "house") == stored
}

fn house_of_a_dozen() -> House {
  house = house_with(everyone())
  former = List.filled_by(9, i => Person { id: Id(1100 + i), name: "Wolfeschlegelsteinhausen {i}" })
  House { ..house, people: house.people + former }
}

test "on a phone, with a dozen housemates, a bill for everyone needs no scrolling and no ticks" {
  set_time_limit(120s)
  tab = open_april(house_of_a_dozen())
  tab.resize(360, 640)
  tab.click("Add bill")
  expect not tab.is_visible(tick("Ana"))
  expect is_clear_of_footer(tab, usage_options)
  tab.type("Name", "Gas")
  tab.type("Amount", "90")
  tab.press("enter")
  expect tab.texts(css(".shares li")) == ["Ana $30.00", "Ben $30.00", "Cy $30.00", "Total $90.00"]
  tab.click("Edit")
  tab.click("Shared by everyone")
  expect ticked(tab).size == 12 and not tab.overflows_horizontally(css("dialog"))
}
