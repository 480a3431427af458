// One measure's readings through the year, against the alarm.
import ../charts/plot { Plot }
import ../charts/rate_line { RateLine, percents }
import ../rules/calendar { Month }
import ../rules/measures { Trace, alarm_percent }
import ./commentary

const top = 45

pub view Lane(trace: Trace, bad_month: Month?, viewed: Month, is_winner: Bool) {
  live noticed = trace.noticed(viewed)

  <figure id="lane-{trace.measure.name}" class="lane {trace.measure.name}">
    <figcaption>
      <span>
        <b>
          "{commentary.title(trace.measure)}: {trace.actual[viewed].map(measures.written) else "none"}"
        </b>
        <small>" {commentary.method(trace.measure)}"</small>
      </span>
      <span class="outcome" class.noticed={@noticed is not none} class.winner={is_winner}>
        {commentary.outcome(trace, bad_month, viewed)}
      </span>
    </figcaption>
    <Plot top={top} ticks={[0, alarm_percent, 40]} unit="%">
      if bad_month is some(month) { <BadBand month={month}/> }
      <div class="alarm" style.bottom="{plot.height_of(F64(alarm_percent), top)}%">
        <small>"Alarm"</small>
      </div>
      if bad_month is not none {
        <div class="without">
          <plot.Line values={percents(trace.without[..=viewed])} top={top} is_dashed={true}/>
        </div>
      }
      <RateLine
        class="actual"
        rates={trace.actual[..=viewed]}
        top={top}
        labeled={@noticed else viewed}
        write={measures.written}
      />
      if @noticed is some(month) and trace.actual[month] is some(rate) {
        <i
          class="ring"
          style.left="{plot.middle_of(month)}%"
          style.bottom="{plot.height_of(rate.percent(), top)}%"
        ></i>
      }
    </Plot>
  </figure>
}

pub view BadBand(month: Month) {
  <div class="band" style.left="{plot.left_of(month)}%" style.width="{plot.column_width}%"></div>
}
