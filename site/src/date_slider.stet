import ./rules/calendar { Month, last_month }

// Chooses the month's end on which the books are viewed.
pub view DateSlider(label: Str, month: Month, earliest: Month = 0, on.choose: Month) {
  <label>
    <span><small>"The books as of"</small><b>{calendar.closing_date(month)}</b></span>
    <input
      type="range"
      aria-label={label}
      aria-valuetext={calendar.closing_date(month)}
      min={earliest}
      max={last_month}
      value={month}
      on.input={on.choose(value)}
    />
  </label>
}
