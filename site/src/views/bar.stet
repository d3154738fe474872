// The pieces that every row of the calendar is drawn with.
import ../rules/days { Span }
import ../state/viewport
import ./wording { span_text }

// A box over these days, in a parent that covers the days of `frame`.
pub view Placed(span: Span, frame: Span, children: view() = view() {}, ...div) {
  shown = span.overlap(frame) else return
  day_width = 100.0 / F64(frame.length())
  <div
    class="placed"
    style.left="{F64(shown.first - frame.first) * day_width}%"
    style.width="{F64(shown.length()) * day_width}%"
    ...
  >
    children()
  </div>
}

// A stay or a bill.
pub view Bar(name: Str, span: Span, lane: Int, children: view(), ...button) {
  live description = "{name}, {span_text(span)}"

  <Placed span={span} frame={viewport.days} class="in-lane" style.--lane={lane}>
    <button
      type="button"
      class="plain bar"
      class.cut-start={span.first < viewport.days.first}
      class.cut-end={span.last > viewport.days.last}
      aria-label={@description}
      data-tip={@description}
      ...
    >
      children()
    </button>
  </Placed>
}
