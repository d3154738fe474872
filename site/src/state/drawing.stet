// A new span that's being drawn across the empty part of a row.
import ../rules/days { Day, Span }
import ../rules/house { BillKind, Id }
import ./viewport

pub type Row = housemate(Id) | bills(BillKind)

// `span` is none until the pointer has gone far enough for this not to be a click.
data Stroke { pointer: Int, row: Row, start_x: F64, anchor: Day, span: Span? = none }

var stroke: Stroke? = none

pub fn span_in(row: Row) -> Span? {
  drawn = try @stroke
  if drawn.row == row { drawn.span } else { none }
}

pub fn begin(event: PointerEvent, row: Row) {
  if event.button != 0 { return }
  @stroke = Stroke {
    pointer: event.id,
    row,
    start_x: event.client_x,
    anchor: viewport.day_at(event.client_x),
  }
}

pub fn follow(event: PointerEvent) {
  drawn = @stroke else return
  if drawn.pointer != event.id { return }
  if drawn.span is none and viewport.is_slip(event.client_x - drawn.start_x) { return }
  @stroke = Stroke { ..drawn, span: Span.between(drawn.anchor, viewport.day_at(event.client_x)) }
}

// Returns what was drawn.
pub fn finish(event: PointerEvent) -> Span? {
  if @stroke?.pointer != event.id { return none }
  (try @stroke.take()).span
}

pub fn cancel() { @stroke = none }
