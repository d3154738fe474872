// Every bill, with a column for each payer who has a share in the rows on show.
import fields
import page { Window }
import time { Date }
import extra/data_table { Column, Query, Row }
import ../rules/days { Span, date_of }
import ../rules/house { Id }
import ../state/ledger
import ../state/selection
import ../state/viewport
import ./payers { payer_name }
import ./wording { money, span_text }

data Line { id: Id, name: Text, span: Span, ends: Date, amount: Int, shares: List<Size> }
pub Line is fields.Fields

live lines = ledger.splits.map(it => Line {
  id: it.bill.id,
  name: it.bill.name,
  span: it.bill.span,
  ends: date_of(it.bill.span.last),
  amount: it.bill.amount.units,
  shares: it.cents(),
})

live bill_columns = [
  data_table.column("name", "Bill"), data_table.column("ends", "Period"),
  data_table.column("amount", "Amount"),
]

const newest_first = "-ends"

// A payer's column is known by their position.
fn payer_columns(shown: [Row<Line>]) -> List<Column> {
  List
    .filled_by(ledger.house.people.size + 1, payer => payer)
    .filter(payer => shown.any(row => row.record.shares[payer] > 0))
    .map(payer => data_table.column("{payer}", payer_name(payer), numeric: true, has_data: false))
}

pub view BillTable() {
  var query = Query {}

  // A table's columns can't depend on its own rows, so one that isn't drawn finds those on show.
  live paging =
    data_table.table(@lines, line => "{line.id}", @bill_columns, @query, default_sort: newest_first)
  live table = data_table.table(
    @lines,
    line => "{line.id}",
    @bill_columns + payer_columns(@paging.page),
    @query,
    default_sort: newest_first,
    on.query: @query = value,
  )

  <section class="panel bill-table">
    <h2>"All bills"</h2>
    <data_table.Table
      table={@table}
      label="All bills"
      cards={false}
      class="pin-first"
      empty="There are no bills yet."
    >
      view cell(line, field) {
        match field {
          "name" => <button class="link" on.click={show(line)}>{line.name}</button>
          "ends" => "{span_text(line.span)}"
          "amount" => <strong>{money(line.amount)}</strong>
          else => "{share_text(line, field)}"
        }
      }
    </data_table.Table>
    if @lines.size > 10 { <data_table.Footer table={@table}/> }
  </section>
}

fn share_text(line: Line, field: Str) -> Text {
  if field.to_int() is some(payer) and line.shares.get(payer) is some(cents) and cents > 0 {
    money(cents)
  } else {
    "–"
  }
}

fn show(line: Line) {
  selection.choose(line.id)
  viewport.bring_into_view(line.span)
  Window.scroll_to("breakdown")
}
