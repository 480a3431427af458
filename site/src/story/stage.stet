// The charts that stay in view while the story scrolls past.
import ../charts/pad { Pad }
import ../charts/piles { Piles }
import ../charts/plot { MonthAxis, Plot }
import ../charts/rate_line { RateLine }
import ../charts/sales_chart { SalesChart }
import ../rules/books { Books }
import ../rules/calendar
import ../rules/guess
import ../rules/quality { usual_percent }
import ../rules/rate { Rate }
import ../sales_controls { SalesPad }
import ../sketch
import ./steps { Step }

const top_percent = sketch.guess_scale.top

// The rate that the staff are celebrating.
pub const celebrated_percent = 8

pub view Stage(step: Step) {
  live month = step.viewed()
  live books = Books(sketch.company, @month)

  <div id="stage" class="sheet">
    <Figures books={@books}/>
    <figure class="sales" class.tall={step == :sales}>
      <figcaption>
        <b class="sales-ink">"Mattresses sold"</b>
        <span><i class="swatch striped sales-ink"></i>"Incomplete: trials still running"</span>
      </figcaption>
      <SalesChart plan={sketch.plan} books={@books}>
        if step is :sales | :play { <SalesPad/> }
      </SalesChart>
      <MonthAxis current={@month}/>
    </figure>
    <figure class="returns">
      // The caption keeps to the side that the routes aren't on.
      <figcaption class.on-left={@month > 10}>
        <b class="returns-ink">"Mattresses sent back"</b>
      </figcaption>
      <Piles books={@books}/>
    </figure>
    <Rates step={step}/>
  </div>
}

view Figures(books: Books) {
  <header>
    <p class="date">{calendar.closing_date(books.month)}</p>
    <dl>
      <div>
        <dt>"Sent back"</dt>
        <dd class="returns-ink">{books.returned_in(books.month).with_commas()}</dd>
      </div>
      <div>
        <dt>"Sold"</dt>
        <dd class="sales-ink">{books.cohorts[books.month].sold.with_commas()}</dd>
      </div>
      <div>
        <dt>"Headline"</dt>
        <dd>{sketch.headlines[books.month]?.label() else "none"}</dd>
      </div>
    </dl>
  </header>
}

view Rates(step: Step) {
  live month = step.viewed()
  live drawn = sketch.prediction.guess
  live shows_prediction = step == :guess or (step != :play and not sketch.is_prediction_stale)

  <figure class="rates" class.tall={step == :guess}>
    <figcaption>
      <b class="returns-ink">"Headline return rate"</b>
      if @shows_prediction and @drawn != guess.blank {
        <span><i class="swatch guess-ink"></i>"Your prediction"</span>
      }
    </figcaption>
    <Plot top={top_percent} ticks={[0, 10, 20, 30]} unit="%">
      if step is :verdict | :play {
        <div class="truth" style.bottom="{plot.height_of(F64(usual_percent), top_percent)}%">
          <b>"True rate: {usual_percent}%"</b>
        </div>
      }
      if @shows_prediction { <Prediction/> }
      <RateLine
        class="headline returns-ink"
        rates={sketch.headlines[..=@month]}
        top={top_percent}
        labeled={@month}
        write={Rate.label}
      />
      if step == :guess {
        <Pad
          class="guess-ink"
          label="Your prediction of the headline rate"
          scale={sketch.guess_scale}
          values={@drawn}
          start={celebrated_percent}
          unit="%"
          hint={if @drawn == guess.blank { "✎ Draw here" } else { "" }}
          on.draw={sketch.draw_prediction(value)}
        />
      }
    </Plot>
  </figure>
}

view Prediction() {
  live past: List<F64?> = List.filled(calendar.first_future_month, none)
  live percents = @past + sketch.prediction.guess.map(entry => entry.map(percent => F64(percent)))

  <div class="prediction guess-ink">
    <plot.Line values={@percents} top={top_percent} is_dashed={true}/>
    for month, entry in @percents key month {
      percent = entry else continue
      <plot.Dot
        month={month}
        value={percent}
        top={top_percent}
        role="img"
        aria-label="You predicted {percent.to_fixed(0)}% for {calendar.name(month)}"
      />
    }
  </div>
}
