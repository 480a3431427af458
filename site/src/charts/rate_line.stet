import ../rules/calendar { Month }
import ../rules/rate { Rate }
import ./plot

pub fn percents(rates: [Rate?]) -> List<F64?> { rates.map(rate => rate?.percent()) }

// A rate for each month from the first, as a line with dots. `labeled` is the one that's written.
pub view RateLine(rates: [Rate?], top: Int, labeled: Month?, write: fn(Rate) -> Text, ...div) {
  <div ...>
    <plot.Line values={percents(rates)} top={top}/>
    for month, reading in rates key month {
      rate = reading else continue
      <plot.Dot
        month={month}
        value={rate.percent()}
        top={top}
        label={if labeled == month { write(rate) } else { "" }}
        role="img"
        aria-label="{calendar.name_and_year(month)}: {write(rate)}"
        data-tip="{calendar.name_and_year(month)}: {write(rate)}"
      />
    }
  </div>
}
