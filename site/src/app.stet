import widgets/toasts
import widgets/tooltips
import ./ending { Ending }
import ./hero { Hero }
import ./race/race { Race }
import ./ledger/ledger { Ledger }
import ./story/story { Story }

view Page() {
  <main>
    <Hero/>
    <Story/>
    <Ledger/>
    <Race/>
  </main>
  <Ending/>
  <tooltips.Tooltips/>
  <toasts.ToastList/>
}
