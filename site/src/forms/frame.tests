import test_tabs { BrowserTab, css, role }
import ../rules/helpers { utility_house }
import ../views/page_helpers { is_clear_of_footer, open_april, saved_house }

with test_tabs

// The bill has two dated readings.
fn edit_utility_bill(width: Int, height: Int) -> BrowserTab {
  tab = open_april(utility_house())
  tab.resize(width, height)
  tab.click("Edit")
  tab
}

fn is_save_in_sight(tab: BrowserTab, height: Int) -> Bool {
  (save, dialog) = (tab.bounding_box("Save"), tab.bounding_box(css("dialog")))
  max(dialog.y, 0.0) <= save.y
    and save.y + save.height <= min(dialog.y + dialog.height, F64(height))
}

test "Save is in sight when a long form opens, and as it scrolls" {
  set_time_limit(120s)
  (width, height) = each((1360, 900), (390, 800))
  tab = edit_utility_bill(width, height)
  expect is_save_in_sight(tab, height) and not is_clear_of_footer(tab, "Add a dated reading")
  tab.focus("Add a dated reading")
  expect is_save_in_sight(tab, height) and is_clear_of_footer(tab, "Add a dated reading")
}

test "neither Save nor a refusal covers the other, or the field that has the focus" {
  set_time_limit(120s)
  tab = edit_utility_bill(390, 800)
  if each(false, true) {
    tab.type("Amount", "$120")
    tab.press("enter")
    alert = tab.bounding_box(role(:alert))
    expect alert.y + alert.height <= tab.bounding_box("Save").y
  }

  for field in ["How usage is spread", "Opening reading", "Reading 1", "Reading 2"] {
    tab.focus(field)
    expect is_clear_of_footer(tab, field) and is_save_in_sight(tab, 800)
  }
}

// Each form that has a date or a number, with those fields, and the buttons that leave it open.
data Layout {
  openers: List<Text>,
  fields: List<Text>,
  buttons: List<Text>,
  senders: List<Text> = ["Save"],
}

const days: List<Text> = ["First day", "Last day"]
const bens_tenancy = "Ben in Medium, from Jan 1"

const layouts: List<Layout> = [
  Layout {
    openers: ["Edit", "Add a dated reading"],
    fields: days + [
      "Amount",
      "Standing part, if any",
      "Opening reading",
      "Closing reading",
      "Day of reading 1",
      "Reading 1",
      "Day of reading 3",
      "Reading 3",
    ],
    buttons: ["Rent", "Standing", "Usage", "Add a dated reading", "Remove reading 4"],
  },
  Layout {
    openers: [bens_tenancy],
    fields: days,
    buttons: ["Trip", "Guest", "Tenancy"],
    senders: ["Save", "Change rooms…"],
  },
  Layout { openers: [bens_tenancy, "Change rooms…"], fields: ["First day there"], buttons: [] },
  Layout { openers: ["Edit Large"], fields: days + ["Size"], buttons: ["Remove…"] },
  Layout { openers: ["Housemate"], fields: ["First day", "Last day, if any"], buttons: [] },
]

test "in any form, an entry that can't be read stays through other presses, and stops the form" {
  set_time_limit(240s)
  layout = each(layouts)
  tab = open_april(utility_house())
  tab.resize(1280, 1400)
  for field in layout.fields {
    for opener in layout.openers { tab.press_in(opener, "enter") }

    // A date is left with a part missing.
    is_date = tab.attribute(field, "type") == "date"
    if is_date {
      tab.press_in(field, if tab.value(field).is_empty() { "2" } else { "backspace" })
    } else {
      tab.type(field, "$30")
    }

    for button in layout.buttons {
      tab.click(button)
      if button == "Remove…" { tab.press("escape") }
    }

    for sender in layout.senders {
      tab.press_in(sender, "enter")
      expect tab.count(css("dialog input:invalid")) == 1 and tab.is_focused(field)
      expect is_date or tab.value(field) == "$30"
      expect saved_house(tab) == utility_house()
    }

    tab.press_in("Cancel", "enter")
  }
}

test "a refusal stays with its form, and isn't shown in the next" {
  tab = open_april(utility_house())
  tab.press_in(bens_tenancy, "enter")
  tab.type("Last day", "2026-12-31")
  tab.press_in(each("Save", "Change rooms…"), "enter")
  expect tab.texts(role(:alert)) == ["It can’t end before it starts."]
  tab.type("Last day", "")
  tab.press_in("Change rooms…", "enter")
  expect tab.is_visible("Ben changes rooms") and tab.texts(role(:alert)).is_empty()
  tab.press_in("Save", "enter")
  expect tab.texts(role(:alert)) == ["Choose a room."]
  tab.press("escape")
  tab.press_in("Edit Large", "enter")
  expect tab.is_visible("Edit room") and tab.texts(role(:alert)).is_empty()
}
