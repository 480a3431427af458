// The third chapter, in which the reader spoils one month and sees which measure notices.
import ../charts/plot { MonthAxis }
import ../charts/sales_chart { SalesChart }
import ../date_slider { DateSlider }
import ../rules/calendar { first_future_month, month_count }
import ../rules/company
import ../rules/measures { alarm_percent }
import ../rules/quality { Fault }
import ../sales_controls { Shapes }
import ../sketch
import ./batch
import ./commentary
import ./lane { BadBand, Lane }
import ./open_books { OpenBooks }

table describe(fault: Fault) -> (Str, Str) {
  :hard_foam    => ("Hard foam", "Buyers can feel it from the first night.")
  :weak_springs => ("Weak springs", "They're fine for two months, and then sag.")
}

pub view Race() {
  <section id="race" class="chapter">
    <div class="prose">
      <p class="kicker">"Now break something"</p>
      <h2>"Slip in one bad month"</h2>
      <p>
        "So far nothing was really wrong. This time the factory botches a month's mattresses, and "
        "tells nobody. Three measures are read at the end of each month, and each rings an alarm "
        "above {alarm_percent}%. Which will notice first?"
      </p>
    </div>
    <div class="bench">
      <div class="settings">
        <MonthPicker/>
        <FaultPicker/>
        <fieldset><legend>"Sales"</legend><Shapes/></fieldset>
        <Result/>
      </div>
      <Track/>
      <OpenBooks/>
    </div>
  </section>
}

view MonthPicker() {
  <fieldset>
    <legend>"Pick the bad month"</legend>
    <div class="months">
      for month in first_future_month..month_count {
        <button
          aria-label="Spoil {calendar.name(month)}"
          aria-pressed={batch.month == month}
          on.click={if batch.month == month { batch.take_out() } else { batch.slip_in(month) }}
        >
          {calendar.short_name(month)}
        </button>
      }
    </div>
  </fieldset>
}

view FaultPicker() {
  <fieldset>
    <legend>"What went wrong"</legend>
    for fault in Fault.all {
      (name, symptom) = describe(fault)
      <label class="fault">
        <input
          type="radio"
          name="fault"
          aria-label={name}
          checked={batch.fault == fault}
          on.change={batch.set_fault(fault)}
        />
        <span>{name}<small>{symptom}</small></span>
      </label>
    }
    <label class="severity">
      <span><b class="bad-ink">"{batch.percent}%"</b>" of them will come back"</span>
      <input
        type="range"
        aria-label="Share of the bad month that comes back"
        min={quality.mildest_percent}
        max={quality.worst_percent}
        value={batch.percent}
        on.input={batch.set_percent(value)}
      />
    </label>
  </fieldset>
}

view Result() {
  <div id="result" role="status">
    match batch.month {
      none => <p>"No month is bad yet, so any alarm on these charts is a false one."</p>
      some(month) if company.sales_in(sketch.plan, month) == 0 => <p>
        "Nothing is sold in {calendar.name(month)}, so there's nothing to notice."
      </p>
      some(month) => {
        <h3>{commentary.winners(batch.traces, month, batch.viewed)}</h3>
        <p>
          "The dotted lines are the same year without the bad month. An alarm only counts if it "
          "wouldn't have rung anyway."
        </p>
        if batch.fault == :weak_springs {
          <p>
            "No measure can see a fault before buyers do. Once the bad month has finished, the "
            "forecast can run high, having learned to expect more late returns."
          </p>
        }
      }
    }
  </div>
}

view Track() {
  live winners = measures.first_to_notice(batch.traces, batch.viewed)

  <div class="sheet track">
    <header>
      <DateSlider
        label="Date of the race"
        month={batch.viewed}
        earliest={calendar.last_past_month}
        on.choose={batch.view_date(value)}
      />
      // This is one button, so that it keeps the focus.
      <button
        on.click={if batch.replay.running { batch.view_date(batch.viewed) } else { batch.replay() }}
      >
        if batch.replay.running { "Pause" } else { "Replay" }
      </button>
    </header>
    <figure>
      <figcaption>
        <b class="sales-ink">"Mattresses sold"</b>
        <small><i class="swatch striped sales-ink"></i>"Incomplete: trials still running"</small>
      </figcaption>
      <SalesChart plan={sketch.plan} books={batch.books}>
        if batch.month is some(month) { <BadBand month={month}/> }
        // These repeat the month buttons for a pointer, so screen readers needn't hear of them.
        for month in first_future_month..month_count {
          <div
            class="target"
            role="presentation"
            data-tip="Spoil {calendar.name(month)}"
            style.left="{plot.left_of(month)}%"
            style.width="{plot.column_width}%"
            on.click={batch.slip_in(month)}
          ></div>
        }
      </SalesChart>
      <MonthAxis current={batch.viewed}/>
    </figure>
    for trace in batch.traces key trace.measure {
      <Lane
        trace={trace}
        bad_month={batch.month}
        viewed={batch.viewed}
        is_winner={@winners.has(trace.measure)}
      />
    }
  </div>
}
