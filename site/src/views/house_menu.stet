// What can be done with the house as a whole.
import icons { Icon }
import json
import page { Clipboard, Files }
import uploads
import widgets/dialog
import widgets/menus
import widgets/toasts
import ../rules/house { read_house }
import ../rules/split { Split }
import ../state/editor
import ../state/ledger
import ../state/store
import ../state/unreadable
import ../state/viewport
import ./payers { payer_name }
import ./settling { transfer_text }
import ./wording { money, span_text }

pub view HouseMenu() {
  <uploads.FileButton
    class="ghost icon"
    aria-label="Open a file"
    data-tip="Open a file"
    accept=".json"
    multiple={false}
    on.files={for file in value { open_file(file) }}
  >
    <Icon name={icons.folder_open}/>
  </uploads.FileButton>
  <menus.Menu class="ghost icon" aria-label="More">
    view label() { <Icon name={icons.ellipsis}/> }
    <menus.MenuItem on.click={copy_summary()}>"Copy a summary for the group chat"</menus.MenuItem>
    <menus.MenuItem on.click={save_file()}>"Save to a file"</menus.MenuItem>
    for i, text in unreadable.texts key i {
      <menus.MenuItem on.click={save_unreadable(text)}>
        if unreadable.texts.size == 1 {
          "Save the unreadable house to a file"
        } else {
          "Save unreadable house {i + 1} to a file"
        }
      </menus.MenuItem>
    }
    <menus.MenuItem on.click={editor.open(:details)}>"Name and currency…"</menus.MenuItem>
    <menus.MenuItem on.click={editor.open(:new_house)}>"Start a new house…"</menus.MenuItem>
  </menus.Menu>
}

fn save_file() {
  Files.download(
    Files.from_bytes("{store.saved.name}.json", "application/json", json.encode(store.saved))
  )
}

pub fn save_unreadable(text: Str) {
  Files.download(Files.from_bytes("Unreadable house.json", "application/json", text))
}

action open_file(file: File) {
  queue if running

  text = await Files.read_text(file)
  house = read_house(text else "") else {
    toasts.show("That file isn’t a house saved from this page.", kind: :error)
    return
  }

  seen = copy store.saved
  if await dialog.confirm(
    "Open {house.name}?",
    detail: "It replaces {seen.name} in this browser.",
    accept: "Open",
  ) {
    if not store.apply_as_seen(:replace(house), seen) { return }
    if house.bills.last() is some(bill) { viewport.bring_into_view(bill.span) }
  }
}

action copy_summary() {
  skip if running

  if await Clipboard.write(summary()) {
    toasts.show("Copied the bills in view, and who pays whom.", kind: :success)
  } else {
    toasts.show("This browser wouldn’t copy it.", kind: :error)
  }
}

fn summary() -> Text {
  var paragraphs: List<Text> = [store.saved.name]
  paragraphs += ledger.splits
    .filter(it => viewport.shows(it.bill.span))
    .map(it => bill_summary(it.value))
  if not ledger.transfers.is_empty() {
    lines = ledger.transfers.map(it => "{transfer_text(it)} {money(it.cents)}")
    paragraphs.push("To settle all bills so far:\n" + lines.join("\n"))
  }

  paragraphs.join("\n\n")
}

fn bill_summary(split: Split) -> Text {
  var text = "{split.bill.name}, {span_text(split.bill.span)}: {money(split.bill.amount.units)}"
  for payer, cents in split.cents() {
    if cents > 0 { text += "\n{payer_name(payer)} {money(cents)}" }
  }

  text
}
