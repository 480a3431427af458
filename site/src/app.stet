import ./hero { Hero }
import widgets/tooltips
import ./story/story { Story }

view Page() {
  <main>
    <Hero/>
    <Story/>
    <tooltips.Tooltips/>
  </main>
}
