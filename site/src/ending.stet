// The moral, a link to share, and how the figures are made.
import browser
import widgets/toasts
import ./rules/quality { usual_percent }
import ./sketch

action copy_link() {
  skip if running

  address = "{window.origin}{window.location.pathname}?sales={sketch.link_text}"
  if await Clipboard.write(address) {
    toasts.show("Copied. Your friend will get your sales, and a blank prediction.", kind: :success)
  } else {
    toasts.show(
      "This browser wouldn't copy the link. Use the one in the address bar.",
      kind: :error,
    )
  }
}

pub view Ending() {
  <footer class="ending">
    <div class="chapter">
      <div class="prose">
        <h2>"Count returns against the sales they came from"</h2>
        <p>
          "It isn't only mattresses. Loans default, subscribers cancel and warranties are claimed, "
          "all some time after the sale. Whenever the bad news arrives late, growth will hide it. "
          "So group people by when they began, mark the groups that aren't finished, and compare "
          "them at the same age."
        </p>
        <p><button class="primary" on.click={copy_link()}>"Copy a link to these sales"</button></p>
        <small>
          "Drowse is invented. Its sales are spread evenly over each month, {usual_percent}% of sound "
          "mattresses come back, and nothing is left to chance. Real returns are noisier, so a real "
          "forecast would be less sure, and would ring some false alarms of its own."
        </small>
      </div>
    </div>
  </footer>
}
