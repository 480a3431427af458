// The charts that stay in view while the story scrolls past.
import ../charts/piles { Piles }
import ../charts/plot { MonthAxis, Plot }
import ../charts/rate_line { RateLine }
import ../charts/sales_chart { SalesChart }
import ../rules/books { Books }
import ../rules/calendar
import ../sales_controls { SalesPad }
import ../sketch
import ./steps { Step }

const top_percent = 30

pub view Stage(step: Step) {
  live month = step.viewed()
  live books = Books(sketch.company, @month)

  <div id="stage" class="sheet">
    <Figures books={@books}/>
    <figure class="sales">
      <figcaption>
        <b class="sales-ink">"Mattresses sold"</b>
        <span><i class="swatch striped sales-ink"></i>"Incomplete: trials still running"</span>
      </figcaption>
      <SalesChart plan={sketch.plan} books={@books}>
        if step == :sales { <SalesPad/> }
      </SalesChart>
      <MonthAxis current={@month}/>
    </figure>
    <figure class="returns">
      // The caption keeps to the side that the routes aren't on.
      <figcaption class.on-left={@month > 10}>
        <b class="returns-ink">"Mattresses sent back"</b>
      </figcaption>
      <Piles books={@books}/>
    </figure>
    <figure class="rates">
      <figcaption>
        <b class="returns-ink">"Headline return rate"</b>
        <span>"sent back ÷ sold, in the same month"</span>
      </figcaption>
      <Plot top={top_percent} ticks={[0, 10, 20, 30]} unit="%">
        <RateLine
          class="headline returns-ink"
          rates={sketch.headlines[..=@month]}
          top={top_percent}
          labeled={@month}
        />
      </Plot>
    </figure>
  </div>
}

view Figures(books: Books) {
  <header>
    <p class="date">{calendar.closing_date(books.month)}</p>
    <dl>
      <div>
        <dt>"Sent back"</dt>
        <dd class="returns-ink">{books.returned_in(books.month).with_commas()}</dd>
      </div>
      <div>
        <dt>"Sold"</dt>
        <dd class="sales-ink">{books.cohorts[books.month].sold.with_commas()}</dd>
      </div>
      <div>
        <dt>"Headline"</dt>
        <dd>{sketch.headlines[books.month]?.label() else "none"}</dd>
      </div>
    </dl>
  </header>
}
