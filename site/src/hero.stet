// The title, and a picture of the first six months' sales as stacks of mattresses.
import ./rules/calendar { first_future_month }
import ./rules/company
import ./sketch

const sales_per_mattress = 100
const mattress_height = 20
const stack_spacing = 100
const ground = 470

const stars = [
  (20, 40), (45, 190), (70, -70), (130, 260), (190, -20), (255, 205), (280, 70), (310, -120),
  (360, 150), (395, 10), (450, 95), (490, -60), (540, 35), (600, -130), (-60, -130), (-230, -90),
]

pub view Hero() {
  <header class="hero">
    <div class="title">
      <h1>"Returns " <em>"Still to Come"</em></h1>
      <p>
        "A mattress company's sales are soaring, and hardly anyone sends one back. "
        "You get to draw what happens next. Can you predict the return rate?"
      </p>
      <a class="button" href="#step-past">"Scroll to begin ↓"</a>
    </div>
    <svg
      viewBox="0 0 620 {ground}"
      role="img"
      aria-label="Someone asleep on the tallest of six growing stacks of mattresses"
    >
      <Sky/>
      for month in 0..first_future_month {
        count = (company.sales_in(sketch.plan, month) + sales_per_mattress / 2) / sales_per_mattress
        <Stack left={10 + month * stack_spacing} count={count}/>
      }
      <Sleeper/>
    </svg>
  </header>
}

// One mattress in seven is red, since that's about how many will come back.
view Stack(left: Int, count: Int) {
  for level in 0..count {
    wobble = (level * 7 + left) % 9 - 4
    <g transform="translate({left + wobble} {ground - (level + 1) * mattress_height})">
      <rect
        class="mattress shade-{(level + left) % 3}"
        class.returning={(level + left) % 7 == 1}
        width="90"
        height="18"
        rx="7"
      />
      <path class="stitches" d="M13 9H80"/>
    </g>
  }
}

view Sky() {
  <path class="moon" d="M150 62a58 58 0 1 0 62 84a50 50 0 0 1-62-84z"/>
  for i, (x, y) in stars key i {
    <circle class="star" cx={x} cy={y} r={1.2 + F64(i % 3) * 0.6}/>
  }
}

view Sleeper() {
  <g transform="translate(510 150)">
    <rect class="pillow" x="62" y="-11" width="28" height="11" rx="5.5"/>
    <circle class="head" cx="72" cy="-17" r="9"/>
    <path class="blanket" d="M0 0q0-12 12-13t22-6t30 1l2 18z"/>
    <text class="snore" x="70" y="-36" font-size="15">"z"</text>
    <text class="snore" x="80" y="-54" font-size="20">"z"</text>
    <text class="snore" x="66" y="-76" font-size="27">"z"</text>
  </g>
}
