import ./hero { Hero }
import ./ledger/ledger { Ledger }
import widgets/tooltips
import ./story/story { Story }

view Page() {
  <main>
    <Hero/>
    <Story/>
    <Ledger/>
    <tooltips.Tooltips/>
  </main>
}
