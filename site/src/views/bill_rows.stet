// A row for each kind of bill. Each bar is colored by who pays for each of its days.
import page { Window }
import ../rules/apportion { apportion }
import ../rules/house { BillKind, Id }
import ../rules/lanes { lane_count, lanes_for }
import ../rules/split { Split }
import ../state/drafts
import ../state/editor
import ../state/ledger
import ../state/selection
import ../state/store
import ../state/viewport
import ./bar { Bar, Placed }
import ./payers { Bands }
import ./track { Track }
import ./wording { money }

// The colors are drawn to this precision, which is far finer than a pixel.
const band_steps = 10_000

pub view BillRows() {
  <h3 class="group-title">"Bills " <small>"colored by who pays for each day"</small></h3>
  for kind in BillKind.all { <BillRow kind={kind}/> }
}

view BillRow(kind: BillKind) {
  live bills = store.saved.bills.filter(it => it.kind == kind and viewport.shows(it.span))
  live lanes = lanes_for(@bills.map(it => it.span))

  <div class="calendar-row bills" role="group" aria-label="{kind.title} bills">
    <div class="row-label">
      <span class="name">{kind.title}</span><small>"by {kind.follows}"</small>
    </div>
    <Track
      row={:bills(kind)}
      lanes={lane_count(@lanes)}
      on.draw={editor.open(:bill(drafts.drawn_bill(kind, value)))}
    >
      for i, bill in @bills {
        split = ledger.splits.first_where(it => it.bill.id == bill.id) else continue
        <BillBar split={split.value} lane={@lanes[i]}/>
      }
    </Track>
  </div>
}

view BillBar(split: Split, lane: Int) {
  live bill = split.bill
  live amount = money(@bill.amount.units)

  frame = @bill.span.overlap(viewport.days) else return

  <Bar
    item={@bill.id}
    name="{@bill.name}, {@amount}"
    span={@bill.span}
    lane={lane}
    class="bill"
    aria-pressed={selection.split?.bill.id == @bill.id}
    on.pick={show_breakdown(@bill.id)}
  >
    <span class="bar-title">
      <span>{@bill.name} " " <span class="amount">{@amount}</span></span>
    </span>
    <span class="mosaic">
      for i, stretch in split.stretches key i {
        parts = split.parts_in(i)
        // Nobody pays for a period that used nothing, unless there's a standing part.
        if parts.all(it => it.is_zero()) { continue }
        <Placed span={stretch.span} frame={frame}>
          <Bands weights={apportion(band_steps, parts)}/>
        </Placed>
      }
    </span>
  </Bar>
}

// In a narrow window the breakdown is below the calendar, where it may be out of sight.
fn show_breakdown(bill: Id) {
  selection.choose(bill)
  if Window.matches_media("(width <= 1050px)") { Window.scroll_into_view("shares") }
}
