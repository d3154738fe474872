// A bar that's being dragged. Nothing is saved until it's let go, so a drag can always be
// abandoned.
import ../rules/days { Day, Grip, Span }
import ../rules/house { Id }
import ./store
import ./viewport

// `grabbed` is the day that was taken hold of, which is kept in view. A drag that can't move its
// bar is still followed, so that letting go isn't taken for a click.
data Drag {
  pointer: Int,
  id: Id,
  span: Span,
  grip: Grip,
  can_move: Bool,
  grabbed: Day,
  start_x: F64,
  days: Int = 0,
}

pub data Move { id: Id, from: Span, to: Span }

var drag: Drag? = none

// The browser sends a click at the end of a drag, and this tells it from a real one.
pub var has_moved = false

pub live move: Move? = if @drag is some(held) and held.can_move {
  Move { id: held.id, from: held.span, to: moved(held.span, held.grip, held.days) }
} else {
  none
}

fn moved(span: Span, grip: Grip, days: Int) -> Span {
  // A tenancy with no end is given one by pulling it in from the edge of the calendar.
  is_pulled_in = grip == :end and span.is_open() and days < 0
  span.dragged(grip, if is_pulled_in { viewport.days.last + days - span.last } else { days })
}

fn saved_span(id: Id) -> Span? { store.saved.stay(id)?.span else store.saved.bill(id)?.span }

pub fn begin(event: PointerEvent, id: Id, grip: Grip) {
  if event.button != 0 { return }
  span = saved_span(id) else return

  // The track behind the bar would otherwise take the pointer, to draw with it.
  event.stop_propagation()
  grabbed = match grip {
    :start => span.first
    :end => min(span.last, viewport.days.last)
    :whole => viewport.day_at(event.client_x)
  }

  can_move = grip != :whole or can_move_whole(id, span)
  @drag = Drag { pointer: event.id, id, span, grip, can_move, grabbed, start_x: event.client_x }
  @has_moved = false
}

// With neither end in sight, a bar would look the same afterward. And a tenancy's first day may be
// years back, where moving it divides old bills again.
fn can_move_whole(id: Id, span: Span) -> Bool {
  sight = viewport.sight_of(span)
  is_tenancy = store.saved.stay(id)?.kind == :tenancy
  sight.has_first_day or (sight.has_last_day and not is_tenancy)
}

pub fn follow(event: PointerEvent) {
  held = @drag else return
  if held.pointer != event.id { return }
  pixels = event.client_x - held.start_x
  if not @has_moved and viewport.is_slip(pixels) { return }
  reached = viewport.nearest_in_view(held.grabbed + viewport.days_across(pixels))
  if reached - held.grabbed == held.days { return }
  @drag = Drag { ..held, days: reached - held.grabbed }
  @has_moved = true
}

pub fn finish(event: PointerEvent) {
  if @drag?.pointer != event.id { return }
  dropped = copy @move
  @drag = none
  if dropped is some(it) and it.to != it.from { save(it) }
}

pub fn cancel() { @drag = none }

// What a whole drag of this many days would do, for the keyboard. It's none while a bar is held.
pub fn planned_move(id: Id, grip: Grip, days: Int) -> Move? {
  if @drag is not none { return none }
  from = try saved_span(id)
  Move { id, from, to: moved(from, grip, days) }
}

// Returns whether the bar now has those dates. It may not, if another tab has changed it.
pub fn save(move: Move) -> ignorable Bool {
  store.apply(:set_span(move.id, move.to))
  saved_span(move.id) == move.to
}
