import widgets/tooltips
import ./story/story { Story }

view Page() {
  <main>
    <Story/>
    <tooltips.Tooltips/>
  </main>
}
