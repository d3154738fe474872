// The pieces that every row of the calendar is drawn with.
import widgets/toasts
import ../rules/days { Grip, Span }
import ../rules/house { Id }
import ../state/dragging
import ../state/viewport
import ./wording { span_text }

// A box over these days, in a parent that covers the days of `frame`.
pub view Placed(span: Span, frame: Span, children: view() = view() {}, ...div) {
  shown = span.overlap(frame) else return
  day_width = 100.0 / F64(frame.length())
  <div
    class="placed"
    style.left="{F64(shown.first - frame.first) * day_width}%"
    style.width="{F64(shown.length()) * day_width}%"
    ...
  >
    children()
  </div>
}

// A stay or a bill, which can be dragged whole or by either edge. A short one is all edges, so a
// click counts there too.
pub view Bar(item: Id, name: Str, span: Span, lane: Int, on.pick, children: view(), ...button) {
  live description = "{name}, {span_text(span)}"
  live is_cut_at_start = span.first < viewport.days.first
  live is_cut_at_end = span.last > viewport.days.last
  live is_held = dragging.move?.id == item

  // A tooltip would take the Escape that's meant to abandon the drag.
  live tip: Text? = if @is_held { none } else { @description }

  <Placed
    span={span}
    frame={viewport.days}
    class="in-lane"
    role="presentation"
    class.held={@is_held}
    style.--lane={lane}
    on.click={if event.click_count == 0 or not dragging.has_moved { on.pick() }}
  >
    <button
      type="button"
      class="plain bar"
      class.cut-start={@is_cut_at_start}
      class.cut-end={@is_cut_at_end}
      aria-label={@description}
      data-tip={@tip}
      on.pointerdown={dragging.begin(event, item, :whole)}
      on.pointermove={dragging.follow(event)}
      on.keydown={nudge(event, item, name)}
      ...
    >
      children()
    </button>
    if not @is_cut_at_start { <Handle item={item} grip={:start}/> }
    if not @is_cut_at_end or span.is_open() { <Handle item={item} grip={:end}/> }
    if @is_held and dragging.has_moved { <span class="drag-dates">{span_text(span)}</span> }
  </Placed>
}

view Handle(item: Id, grip: Grip) {
  <span
    class="grip grip-{grip.name}"
    on.pointerdown={dragging.begin(event, item, grip)}
    on.pointermove={dragging.follow(event)}
  ></span>
}

fn nudge(key: KeyEvent, item: Id, name: Str) {
  // With these, an arrow is one of the browser's own shortcuts.
  if key.ctrl or key.meta { return }
  days = match key.key {
    "ArrowLeft" => -1
    "ArrowRight" => 1
    else => return
  }

  key.prevent_default()
  grip: Grip = if key.shift { :end } else if key.alt { :start } else { :whole }
  if dragging.nudge(item, grip, days) is some(unseen) {
    toasts.show("{name}: now {span_text(unseen)}")
  }
}
