// The returns still to come, and what they're forecast from.
import fields
import extra/data_table
import ../rules/books { Books }
import ../rules/calendar { trial_nights }
import ../rules/forecast { Experience, Forecast }

pub view Outlook(books: Books) {
  live experience = Experience.of(books)
  live forecasts = forecast.forecasts(books)
  live to_come = @forecasts.sum(it => it.to_come)

  <div id="outlook" class="prose">
    <p class="kicker">"Without waiting a hundred nights"</p>
    if @experience is none {
      <h2>"It's too early to forecast"</h2>
      <p>"No month's trials have ended yet, so there's nothing to learn from. Move the date on."</p>
    } else if @forecasts.is_empty() {
      <h2>"No returns are still to come"</h2>
      <p>"Every trial has ended, so there's nothing left to forecast."</p>
    } else {
      <h2>
        if @to_come == 0 {
          "No more returns are expected"
        } else {
          "About " <span class="forecast-ink">{@to_come.with_noun("return")}</span> " still to come"
        }
      </h2>
      <p>
        "The finished months show how many mattresses are usually back by each night. Compare an "
        "incomplete month with that, suppose that it keeps up its pace, and you can "
        <b class="forecast-ink">"forecast"</b>
        " the rest of its row. This uses only the returns that had happened by "
        "{calendar.closing_date(books.month)}."
      </p>
    }
  </div>
  if @experience is some(learned) {
    <div class="pair">
      <Timing experience={learned} months={books.finished().size}/>
      if not @forecasts.is_empty() { <ForecastTable forecasts={@forecasts}/> }
    </div>
  }
}

const nights_per_bar = 10

view Timing(experience: Experience, months: Int) {
  live counts = List.filled_by(trial_nights / nights_per_bar, bar => {
    experience.back_by_night[(bar + 1) * nights_per_bar]
      - experience.back_by_night[bar * nights_per_bar]
  })

  live tallest = max(@counts.max() else 0, 1)

  <figure id="timing" class="sheet">
    <figcaption>
      <b>"When mattresses come back"</b>
      <small>"Returns by night of the trial, in the {months.with_noun("finished month")}"</small>
    </figcaption>
    <div class="bars">
      for bar, count in @counts key bar {
        nights = "Nights {bar * nights_per_bar + 1} to {(bar + 1) * nights_per_bar}"
        <div role="img" aria-label="{nights}: {count}" style.height="{count * 100 / @tallest}%">
          <span>{count.with_commas()}</span>
        </div>
      }
    </div>
    <div class="nights" aria-hidden="true">
      <span>"Night 1"</span><span>"50"</span><span>"Night {trial_nights}"</span>
    </div>
  </figure>
}

data ForecastRow { bought: Text, sold: Int, returned: Int, usual: Int, to_come: Int, rate: Text }
ForecastRow is fields.Fields

fn row_for(it: Forecast) -> ForecastRow {
  ForecastRow {
    bought: calendar.name_and_year(it.month),
    sold: it.sold,
    returned: it.returned,
    usual: it.usual,
    to_come: it.to_come,
    rate: it.rate()?.label() else "",
  }
}

const tiny_month_sales = 500

view ForecastTable(forecasts: List<Forecast>) {
  live columns = [
    data_table.column("bought", "Incomplete month", sortable: false),
    data_table.column("sold", "Sold", sortable: false),
    data_table.column("returned", "Back so far", sortable: false),
    data_table.column("usual", "Usual by now", sortable: false),
    data_table.column("to_come", "Still to come", sortable: false),
    data_table.column("rate", "Forecast rate", sortable: false, numeric: true),
  ]
  live table = data_table.table(forecasts.map(row_for), row => row.bought, @columns)

  <div id="forecasts" class="sheet">
    <data_table.Table table={@table} label="Forecasts for the incomplete months">
      view cell(row, field) {
        match field {
          "bought" => <div>{row.bought}<Progress row={row}/></div>
          "sold" => "{row.sold.with_commas()}"
          "returned" => <b class="returns-ink">{row.returned}</b>
          "to_come" => <b class="forecast-ink">{row.to_come}</b>
          else => "{@table.cell_text(row, field)}"
        }
      }
    </data_table.Table>
    if forecasts.any(it => it.sold < tiny_month_sales) {
      <p class="rough">
        "A month with fewer than {tiny_month_sales} sales has few returns to go on, so its forecast is rough."
      </p>
    }
  </div>
}

// How much of the forecast has already happened.
view Progress(row: ForecastRow) {
  <div class="progress" aria-hidden="true">
    <i class="back" style.flex-grow={row.returned}></i>
    <i class="striped forecast-ink" style.flex-grow={row.to_come}></i>
  </div>
}
