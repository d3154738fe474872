import test_tabs { BrowserTab, css, role }
import ../rules/helpers { utility_house }
import ../views/page_helpers { is_clear_of_footer, open_april }

with test_tabs

// The bill has two dated readings.
fn edit_utility_bill(width: Int, height: Int) -> BrowserTab {
  tab = open_april(utility_house())
  tab.resize(width, height)
  tab.click("Edit")
  tab
}

fn is_save_in_sight(tab: BrowserTab, height: Int) -> Bool {
  (save, dialog) = (tab.bounding_box("Save"), tab.bounding_box(css("dialog")))
  max(dialog.y, 0.0) <= save.y
    and save.y + save.height <= min(dialog.y + dialog.height, F64(height))
}

test "Save is in sight when a long form opens, and as it scrolls" {
  set_time_limit(120s)
  (width, height) = each((1360, 900), (390, 800))
  tab = edit_utility_bill(width, height)
  expect is_save_in_sight(tab, height) and not is_clear_of_footer(tab, "Add a dated reading")
  tab.focus("Add a dated reading")
  expect is_save_in_sight(tab, height) and is_clear_of_footer(tab, "Add a dated reading")
}

test "neither Save nor a refusal covers the other, or the field that has the focus" {
  set_time_limit(120s)
  tab = edit_utility_bill(390, 800)
  if each(false, true) {
    tab.type("Amount", "$120")
    tab.press("enter")
    alert = tab.bounding_box(role(:alert))
    expect alert.y + alert.height <= tab.bounding_box("Save").y
  }

  for field in ["How usage is spread", "Opening reading", "Reading 1", "Reading 2"] {
    tab.focus(field)
    expect is_clear_of_footer(tab, field) and is_save_in_sight(tab, 800)
  }
}
