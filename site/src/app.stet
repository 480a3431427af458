import widgets/tooltips
import ./rules/calendar
import ./story/stage { Stage }

view Page() {
  <main style.height="100dvh">
    <Stage month={calendar.last_past_month}/>
    <tooltips.Tooltips/>
  </main>
}
