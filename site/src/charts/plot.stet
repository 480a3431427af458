// The frame that every chart of months is drawn in. Things are placed by percentages, so a chart
// fits any box, and its text stays the same size.
import ../rules/calendar { Month, month_count }

pub const column_width: F64 = 100.0 / F64(month_count)

pub fn left_of(month: Month) -> F64 { F64(month) * column_width }

pub fn middle_of(month: Month) -> F64 { left_of(month) + column_width / 2.0 }

// How far up the plot a value is. One that's off the chart stops at the top.
pub fn height_of(value: F64, top: Int) -> F64 { (min(value / F64(top), 1.0) * 100.0).round_to(2) }

// An SVG path through a value for each month, which has a gap wherever there's none.
pub fn path_through(values: [F64?], top: Int) -> Text {
  var path = "", is_joined = false
  for month, value in values {
    if value is some(known) {
      (x, y) = (middle_of(month), 100.0 - height_of(known, top))
      path.add("{if is_joined { "L" } else { "M" }}{x.to_fixed(2)} {y.to_fixed(2)}")
    }

    is_joined = value is not none
  }

  path
}

expect path_through([some(15.0), some(60.0), none, some(0.0)], 30)
  == "M2.78 50.00L8.33 0.00M19.44 100.00"

pub view Plot(top: Int, ticks: [Int], unit: Str = "", children: view(), ...div) {
  <div class="plot" ...>
    for tick in ticks {
      <div class="gridline" aria-hidden="true" style.bottom="{height_of(F64(tick), top)}%">
        <span>"{tick.with_commas()}{unit}"</span>
      </div>
    }
    children()
  </div>
}

pub view Line(values: [F64?], top: Int, is_dashed: Bool = false) {
  <svg class="line" viewBox="0 0 100 100" preserveAspectRatio="none" aria-hidden="true">
    <path class.dashed={is_dashed} d={path_through(values, top)}/>
  </svg>
}

// A dot for a value that's off the chart is an arrowhead.
pub view Dot(month: Month, value: F64, top: Int, label: Str = "", ...div) {
  <div
    class="dot"
    class.last={month == calendar.last_month}
    class.beyond={value > F64(top)}
    style.left="{middle_of(month)}%"
    style.bottom="{height_of(value, top)}%"
    style.--room-above="{100.0 - height_of(value, top)}cqh"
    ...
  >
    if not label.is_empty() { <span>{label}</span> }
  </div>
}

pub view MonthAxis(current: Month) {
  <div class="axis" aria-hidden="true">
    for month in 0..month_count {
      <div class.current={month == current}>
        <span class="short">{calendar.short_name(month)}</span>
        <span class="initial">{calendar.name(month).first_bytes(1)}</span>
        if month == 0 or month == calendar.first_future_month {
          <small>{calendar.year(month)}</small>
        }
      </div>
    }
  </div>
}
