// The charts that stay in view while the story scrolls past.
import ../charts/pad { Pad }
import ../charts/piles { Piles }
import ../charts/plot { MonthAxis, Plot }
import ../charts/rate_line { RateLine }
import ../charts/sales_chart { SalesChart }
import ../rules/books { Books }
import ../rules/calendar
import ../rules/chart_top
import ../rules/guess
import ../rules/quality { usual_percent }
import ../rules/rate { Rate }
import ../sales_controls { SalesPad }
import ../sketch
import ./steps { Step }

// The rate that the staff are celebrating.
pub const celebrated_percent = 8

pub view Stage(step: Step) {
  live month = step.viewed()
  live books = Books(sketch.company, @month)

  <div id="stage" class="sheet">
    <Figures books={@books}/>
    <figure class="sales" class.subject={step.subject() == :sales} class.tall={step == :sales}>
      <figcaption>
        <b class="sales-ink">"Mattresses sold"</b>
        <span><i class="swatch striped sales-ink"></i>"Incomplete: trials still running"</span>
      </figcaption>
      <SalesChart plan={sketch.plan} books={@books}>
        if step.subject() == :sales { <SalesPad/> }
      </SalesChart>
      <MonthAxis current={@month}/>
    </figure>
    <figure class="returns">
      // The caption keeps to the side that the routes aren't on.
      <figcaption class.on-left={@month > 10}>
        <b class="returns-ink">"Mattresses sent back"</b>
      </figcaption>
      <Piles books={@books}/>
    </figure>
    <Rates step={step}/>
  </div>
}

view Figures(books: Books) {
  <header>
    <p class="date">{calendar.closing_date(books.month)}</p>
    <dl>
      <div>
        <dt>"Sent back"</dt>
        <dd class="returns-ink">{books.returned_in(books.month).with_commas()}</dd>
      </div>
      <div>
        <dt>"Sold"</dt>
        <dd class="sales-ink">{books.cohorts[books.month].sold.with_commas()}</dd>
      </div>
      <div>
        <dt>"Headline"</dt>
        <dd>{sketch.headlines[books.month]?.label() else "none"}</dd>
      </div>
    </dl>
  </header>
}

// A phone has room for only four labels.
fn ticks_up_to(top: Int) -> List<Int> {
  gaps = if top % 3 == 0 { 3 } else { 2 }
  List.filled_by(gaps + 1, i => top * i / gaps)
}

view Rates(step: Step) {
  live month = step.viewed()

  // No headline of 2026 raises this, so at the prediction's card it's the top of the pad's scale.
  live top = chart_top.fitting(sketch.headlines[..=@month])
  live drawn = sketch.prediction.guess
  live shows_prediction = step == :guess or (step != :play and not sketch.is_prediction_stale)

  <figure class="rates" class.subject={step.subject() == :rates} class.tall={step == :guess}>
    <figcaption>
      <b class="returns-ink">"Headline return rate"</b>
      if @shows_prediction and @drawn != guess.blank {
        <span><i class="swatch guess-ink"></i>"Your prediction"</span>
      }
    </figcaption>
    <Plot top={@top} ticks={ticks_up_to(@top)} unit="%">
      if step is :verdict | :play {
        <div class="truth" style.bottom="{plot.height_of(F64(usual_percent), @top)}%">
          <b>"True rate: {usual_percent}%"</b>
        </div>
      }
      if @shows_prediction { <Prediction top={@top}/> }
      <RateLine
        class="headline returns-ink"
        rates={sketch.headlines[..=@month]}
        top={@top}
        labeled={@month}
        write={Rate.label}
      />
      if step == :guess {
        <Pad
          class="guess-ink"
          label="Your prediction of the headline rate"
          scale={sketch.guess_scale}
          values={@drawn}
          start={celebrated_percent}
          unit="%"
          hint={if @drawn == guess.blank { "✎ Draw here" } else { "" }}
          on.draw={sketch.draw_prediction(value)}
        />
      }
    </Plot>
    // The charts share the sales chart's months, so these show only when that chart is left out.
    <MonthAxis current={@month}/>
  </figure>
}

view Prediction(top: Int) {
  live past: List<F64?> = List.filled(calendar.first_future_month, none)
  live percents = @past + sketch.prediction.guess.map(entry => entry.map(percent => F64(percent)))

  <div class="prediction guess-ink">
    <plot.Line values={@percents} top={top} is_dashed={true}/>
    for month, entry in @percents key month {
      percent = entry else continue
      <plot.Dot
        month={month}
        value={percent}
        top={top}
        role="img"
        aria-label="You predicted {percent.to_fixed(0)}% for {calendar.name(month)}"
      />
    }
  </div>
}
