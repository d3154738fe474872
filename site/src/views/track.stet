import ../rules/days { Span }
import ../state/drawing { Row }
import ../state/viewport
import ./bar { Placed }
import ./wording { span_text }

// Holds a row's bars, and lets a new one be drawn wherever there's none.
pub view Track(row: Row, lanes: Int, on.draw: Span, children: view()) {
  <div
    class="track drawable"
    style.--lanes={lanes}
    on.pointerdown={drawing.begin(event, row)}
    on.pointermove={drawing.follow(event)}
    on.pointerup={if drawing.finish(event) is some(span) { on.draw(span) }}
    on.pointercancel={drawing.cancel()}
  >
    children()
    if drawing.span_in(row) is some(span) {
      <Placed span={span} frame={viewport.days} class="stroke">
        <span class="drag-dates">{span_text(span)}</span>
      </Placed>
    }
  </div>
}
