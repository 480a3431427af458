// A pile of returned mattresses for each month, and the routes by which the latest pile arrived.
import ../rules/books { Books }
import ../rules/calendar { Month }
import ./plot { Plot }

// The tallest pile is about 750, which leaves room above it for the routes.
const top = 1300

// Routes start this far down the plot, below their labels.
const route_start = 16.0

const returns_per_falling_mattress = 8

// The returns of one month that were bought in `bought`.
data Source { key bought: Month, count: Int }

fn sources_of(books: Books, returned: Month) -> List<Source> {
  books.cohorts
    .map(cohort => Source { bought: cohort.month, count: cohort.returned_in(returned) })
    .filter(source => source.count > 0)
}

pub view Piles(books: Books) {
  <Plot top={top} ticks={[0, 500]}>
    for month in 0..=books.month { <Pile books={books} month={month}/> }
    <Routes key={books.month} books={books}/>
  </Plot>
}

view Pile(books: Books, month: Month) {
  live total = books.returned_in(month)
  live label = "{calendar.name_and_year(month)}: {@total} sent back"

  <div
    class="pile"
    class.latest={month == books.month}
    role="img"
    aria-label={@label}
    data-tip={@label}
    style.left="{plot.middle_of(month)}%"
    style.height="{plot.height_of(F64(@total), top)}%"
  ></div>
}

view Routes(books: Books) {
  live sources = sources_of(books, books.month)
  live landing = 100.0 - plot.height_of(F64(books.returned_in(books.month)), top)

  <div
    class="routes"
    aria-hidden="true"
    style.--start="{route_start}%"
    style.--to="{plot.middle_of(books.month)}%"
    style.--landing="{@landing}%"
  >
    <svg viewBox="0 0 100 100" preserveAspectRatio="none">
      for source in @sources {
        <path
          d={route(source.bought, books.month, @landing)}
          stroke-width={1.0 + F64(source.count) / 22.0}
        />
      }
    </svg>
    for source in @sources { <Departures source={source}/> }
  </div>
}

// The keyframes in piles.css follow this curve.
fn route(bought: Month, returned: Month, landing: F64) -> Text {
  (from, to) = (plot.middle_of(bought), plot.middle_of(returned))
  third = (landing - route_start) / 3.0
  "M{from} {route_start} C{from} {route_start + third} {to} {landing - third} {to} {landing}"
}

view Departures(source: Source) {
  live falling = source.count.ceil_div(returns_per_falling_mattress)

  <div style.--from="{plot.middle_of(source.bought)}%">
    <b class="count">{source.count}</b>
    for i in 0..@falling {
      <i class="mattress" style.animation-delay="{(2 * i + 1) * 1200 / @falling}ms"></i>
    }
  </div>
}
