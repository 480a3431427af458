import ./hero { Hero }
import ./race/race { Race }
import ./ledger/ledger { Ledger }
import widgets/tooltips
import ./story/story { Story }

view Page() {
  <main>
    <Hero/>
    <Story/>
    <Ledger/>
    <Race/>
    <tooltips.Tooltips/>
  </main>
}
