import widgets/tooltips
import ./state/store
import ./views/breakdown { Breakdown }
import ./views/calendar { Calendar }

view Page() {
  <div class="app">
    <header class="top-bar">
      <img src="/icon.svg" alt="" width="40" height="40"/>
      <hgroup><h1>"Who Was Home When"</h1><p>{store.saved.name}</p></hgroup>
    </header>
    <main>
      <Calendar/>
      <Breakdown/>
    </main>
    <tooltips.Tooltips/>
  </div>
}
