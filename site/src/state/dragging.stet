// A bar that's being dragged. Nothing is saved until it's let go, so a drag can always be
// abandoned.
import ../rules/days { Day, Grip, Span }
import ../rules/house { Id }
import ./store
import ./viewport

// `grabbed` is the day that was taken hold of, which is kept in view.
data Drag {
  pointer: Int,
  id: Id,
  span: Span,
  grip: Grip,
  grabbed: Day,
  start_x: F64,
  days: Int = 0,
}

pub data Move { id: Id, from: Span, to: Span }

var drag: Drag? = none

// The browser sends a click at the end of a drag, and this tells it from a real one.
pub var has_moved = false

pub live move = @drag.map(held => Move {
  id: held.id,
  from: held.span,
  to: moved(held.span, held.grip, held.days),
})

fn moved(span: Span, grip: Grip, days: Int) -> Span {
  // A tenancy with no end is given one by pulling it in from the edge of the calendar.
  is_pulled_in = grip == :end and span.is_open() and days < 0
  span.dragged(grip, if is_pulled_in { viewport.days.last + days - span.last } else { days })
}

// A bar may be drawn somewhere else, if a finger is already dragging it.
fn saved_span(id: Id) -> Span? { store.saved.stay(id)?.span else store.saved.bill(id)?.span }

pub fn begin(event: PointerEvent, id: Id, grip: Grip) {
  if event.button != 0 { return }
  span = saved_span(id) else return

  // The track behind the bar would otherwise take the pointer, to draw with it.
  event.stop_propagation()
  grabbed = match grip {
    :start => span.first
    :end => min(span.last, viewport.days.last)
    :whole => viewport.day_at(event.client_x)
  }

  @drag = Drag { pointer: event.id, id, span, grip, grabbed, start_x: event.client_x }
  @has_moved = false
}

pub fn follow(event: PointerEvent) {
  held = @drag else return
  if held.pointer != event.id { return }
  pixels = event.client_x - held.start_x
  if not @has_moved and viewport.is_slip(pixels) { return }
  reached = viewport.nearest_in_view(held.grabbed + viewport.days_across(pixels))
  if reached - held.grabbed == held.days { return }
  @drag = Drag { ..held, days: reached - held.grabbed }
  @has_moved = true
}

pub fn finish(event: PointerEvent) {
  if @drag?.pointer != event.id { return }
  dropped = @move else return
  @drag = none
  if dropped.to != dropped.from { store.apply(:set_span(dropped.id, dropped.to)) }
}

pub fn cancel() { @drag = none }

// A whole drag at once, for the keyboard.
pub fn nudge(id: Id, grip: Grip, days: Int) {
  if @drag is not none { return }
  span = moved(saved_span(id) else return, grip, days)
  store.apply(:set_span(id, span))

  // The calendar follows the bar, which would otherwise lose the focus as it left.
  if not viewport.shows(span) { viewport.step(days) }
}
