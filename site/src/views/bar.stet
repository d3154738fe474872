// The pieces that every row of the calendar is drawn with.
import ../rules/days { Grip, Span }
import ../rules/house { Id }
import ../state/dragging
import ../state/viewport
import ./arrow_keys { move_by_key }
import ./wording { span_text }

// A box over these days, in a parent that covers the days of `frame`.
pub view Placed(span: Span, frame: Span, children: view() = view() {}, ...div) {
  shown = span.overlap(frame) else return
  day_width = 100.0 / F64(frame.length())
  <div
    class="placed"
    style.left="{F64(shown.first - frame.first) * day_width}%"
    style.width="{F64(shown.length()) * day_width}%"
    ...
  >
    children()
  </div>
}

// A stay or a bill, which can be dragged whole or by either edge. A short one is all edges, so a
// click counts there too.
pub view Bar(item: Id, name: Str, span: Span, lane: Int, on.pick, children: view(), ...button) {
  live description = "{name}, {span_text(span)}"
  live sight = viewport.sight_of(span)
  live is_held = dragging.move?.id == item

  // A tooltip would take the Escape that's meant to abandon the drag.
  live tip: Text? = if @is_held { none } else { @description }

  <Placed
    span={span}
    frame={viewport.days}
    class="in-lane"
    role="presentation"
    class.held={@is_held}
    style.--lane={lane}
    on.click={if event.click_count == 0 or not dragging.has_moved { on.pick() }}
  >
    <button
      type="button"
      class="plain bar"
      class.cut-start={not @sight.has_first_day}
      class.cut-end={not @sight.has_last_day}
      aria-label={@description}
      data-tip={@tip}
      on.pointerdown={dragging.begin(event, item, :whole)}
      on.pointermove={dragging.follow(event)}
      on.keydown={move_by_key(event, item, name)}
      ...
    >
      children()
    </button>
    if @sight.has_first_day { <Handle item={item} grip={:start}/> }
    if @sight.has_end_edge { <Handle item={item} grip={:end}/> }
    if @is_held and dragging.has_moved { <span class="drag-dates">{span_text(span)}</span> }
  </Placed>
}

view Handle(item: Id, grip: Grip) {
  <span
    class="grip grip-{grip.name}"
    on.pointerdown={dragging.begin(event, item, grip)}
    on.pointermove={dragging.follow(event)}
  ></span>
}
