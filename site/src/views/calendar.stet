import icons { Icon }
import locale
import ../rules/days { date_of }
import ../state/drafts
import ../state/dragging
import ../state/editor
import ../state/store
import ../state/viewport { Zoom }
import ./axis { Axis, Backdrop }
import ./bill_rows { BillRows }
import ./house_rows { HouseRows }
import ./housemate_rows { HousemateRows }

pub view Calendar() {
  <section class="panel calendar" aria-label="Calendar">
    <Navigation/>
    <div
      class="calendar-body"
      on.pointerup={dragging.finish(event)}
      on.pointercancel={dragging.cancel()}
    >
      <Backdrop/>
      <Axis/>
      <HousemateRows/>
      <BillRows/>
      <HouseRows/>
    </div>
    <footer>
      <button class="ghost small" on.click={editor.open(:room(drafts.new_room()))}>
        <Icon name={icons.plus}/>"Add room"
      </button>
      <p class="muted">
        "Drag a bar or its edge, or draw on an empty part of a row."
        <span class="wide-only">" Arrow keys move a bar, Shift its end and Alt its start."</span>
      </p>
    </footer>
  </section>
}

view Navigation() {
  live first = locale.date(date_of(viewport.days.first), :month_and_year)
  live last = locale.date(date_of(viewport.days.last), :month_and_year)

  <header class="row">
    <h2>
      if @first == @last { {@first} } else { "{@first} – {@last}" }
    </h2>
    <div class="row end paging">
      <button class="ghost icon small" aria-label="Earlier" on.click={viewport.step(-1)}>
        <Icon name={icons.chevron_left}/>
      </button>
      <button class="ghost small" on.click={viewport.go_to(store.today)}>"Today"</button>
      <button class="ghost icon small" aria-label="Later" on.click={viewport.step(1)}>
        <Icon name={icons.chevron_right}/>
      </button>
    </div>
    <div class="segmented" role="group" aria-label="Zoom">
      for zoom in Zoom.all {
        <button
          class="small"
          aria-pressed={zoom == viewport.zoom}
          on.click={viewport.set_zoom(zoom)}
        >
          {zoom.title}
        </button>
      }
    </div>
  </header>
}
