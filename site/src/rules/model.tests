// A slow, plain account of one date, which both the rules and the page are compared with. It takes
// only the company's sales and returns, and shares no calendar, limit or arithmetic with the rules.
import time
import ./company { Company }

fn opening_day() -> time.Date { time.Date.parse("2026-07-01") else panic("that's a date") }

fn date_of(day: Int) -> time.Date { opening_day().plus_days(day) else panic("that's in range") }

fn month_of(date: time.Date) -> Int { (date.year - 2026) * 12 + date.month - 7 }

fn closing_day(month: Int) -> time.Date {
  first = opening_day().plus_months(month) else panic("that's in range")
  first.year_month().last_day()
}

pub fn name_of(month: Int) -> Text {
  date = closing_day(month)
  "{time.month_names[date.month - 1]} {date.year}"
}

// The month in which the last of a purchase month's trials ends.
pub fn trials_end_in(bought: Int) -> Int {
  month_of(closing_day(bought).plus_days(100) else panic("that's in range"))
}

pub data Fraction { top: Int, bottom: Int }

// A half is rounded up.
pub fn Fraction.rounded(self) -> Int { (2 * @top + @bottom) / (2 * @bottom) }

// Either neighbor of an exact half will do.
pub fn Fraction.is_nearest(self, whole: Int) -> Bool {
  2 * (whole * @bottom - @top).abs() <= @bottom
}

data Return { bought: Int, returned: Int, night: Int }

pub type Model { pub readonly viewed: Int, pub readonly sold: List<Int>, returns: List<Return> }

pub fn Model.new(whole: Company, viewed: Int) -> Model {
  var returns = List<Return>()
  for buyers in whole.cohorts {
    for it in buyers.returns {
      (bought, returned) = (month_of(date_of(it.day - it.night)), month_of(date_of(it.day)))
      if returned <= viewed { returns.push(Return { bought, returned, night: it.night }) }
    }
  }

  Model { viewed, sold: List.filled_by(viewed + 1, i => Int(whole.cohorts[i].sold)), returns }
}

pub fn Model.months(self) -> List<Int> { List.filled_by(@viewed + 1, month => month) }

pub fn Model.row_total(self, bought: Int) -> Int { @returns.count(it => it.bought == bought) }

pub fn Model.column_total(self, returned: Int) -> Int {
  @returns.count(it => it.returned == returned)
}

pub fn Model.cell(self, bought: Int, returned: Int) -> Int {
  @returns.count(it => it.bought == bought and it.returned == returned)
}

// The last six months, or as many as there have been.
pub fn Model.recent(self) -> List<Int> { @months().filter(month => @viewed - month < 6) }

// A month's returns that were bought before the last six months.
pub fn Model.from_older(self, returned: Int) -> Int {
  @returns.count(it => it.returned == returned and @viewed - it.bought >= 6)
}

// How long a trial that began on a month's last day has still to run.
pub fn Model.nights_left(self, month: Int) -> Int {
  100 - time.days_between(closing_day(month), closing_day(@viewed))
}

pub fn Model.incomplete(self) -> List<Int> {
  @months().filter(month => @sold[month] > 0 and @nights_left(month) > 0)
}

pub fn Model.finished(self) -> List<Int> {
  @months().filter(month => @sold[month] > 0 and @nights_left(month) <= 0)
}

// How many of the finished months' mattresses were back after so many nights.
pub fn Model.back_after(self, nights: Int) -> Int {
  finished = @finished()
  @returns.count(it => it.night <= nights and finished.has(it.bought))
}

pub data Estimate { month: Int, sold: Int, returned: Int, usual: Fraction, to_come: Fraction }

// The forecast that README.md describes, in exact fractions.
pub fn Model.estimates(self) -> List<Estimate> {
  earlier_sales = @finished().sum(month => @sold[month])
  if earlier_sales == 0 { return [] }

  @incomplete().map(month => {
    (sold, returned, days) = (@sold[month], @row_total(month), Int(closing_day(month).day))
    fewest_nights = 100 - @nights_left(month)
    so_far = List.filled_by(days, day => @back_after(fewest_nights + day)).sum()
    usual = Fraction { top: sold * so_far, bottom: days * earlier_sales }

    // This is the usual rest, times (returned + 5) / (usual + 5).
    top = sold * (days * @back_after(100) - so_far) * (returned + 5)
    bottom = usual.top + 5 * usual.bottom
    to_come = Fraction { top: min(top, (sold - returned) * bottom), bottom }
    Estimate { month, sold, returned, usual, to_come }
  })
}

pub data Coming { bought: Int, returned: Int, count: Int }

// The triangle's forecast cells, a row at a time.
pub fn Model.coming(self) -> List<Coming> {
  back_after = List.filled_by(101, nights => @back_after(nights))
  var cells = List<Coming>()
  for it in @estimates() {
    (closing, last) = (closing_day(it.month), trials_end_in(it.month))
    days = Int(closing.day)

    // The top of "Usual by now" on this date, and at each later month's end.
    usual = List.filled_by(last - @viewed + 1, ahead => {
      nights = time.days_between(closing, closing_day(@viewed + ahead))
      it.sold * List.filled_by(days, day => back_after[min(nights + day, 100)]).sum()
    })

    remaining = it.sold * days * back_after[100] - it.usual.top
    running = usual.map(top => {
      Fraction { top: it.to_come.rounded() * (top - it.usual.top), bottom: remaining }.rounded()
    })

    for ahead in 1..running.size {
      count = running[ahead] - running[ahead - 1]
      cells.push(Coming { bought: it.month, returned: @viewed + ahead, count })
    }
  }

  cells
}

pub fn total_of(cells: [Coming]) -> Int? {
  if cells.is_empty() { none } else { cells.sum(it => it.count) }
}

// Each purchase month that had a forecast a month before, with what was expected and what came.
pub fn check(whole: Company, viewed: Int) -> List<(Int, Int, Int)> {
  if viewed == 0 { return [] }
  now = Model(whole, viewed)
  due = Model(whole, viewed - 1).coming().filter(it => it.returned == viewed)
  due.map(it => (it.bought, it.count, now.cell(it.bought, viewed)))
}

// A rate as the page writes it, such as "14.0%".
pub fn percent(returns: Int, sales: Int) -> Text? {
  if sales == 0 { return none }
  tenths = Fraction { top: returns * 1000, bottom: sales }.rounded()
  "{(tenths / 10).with_commas()}.{tenths % 10}%"
}

// The race has words for a rate that's over 18%, but under 18.05%.
fn race_percent(returns: Int, sales: Int) -> Text? {
  if 1800 * sales < returns * 10000 < 1805 * sales {
    "just over 18%"
  } else {
    percent(returns, sales)
  }
}

// What the headline, the finished trials and the forecast say on this date.
pub fn Model.readings(self) -> List<Text?> {
  worst = @estimates().max_by(it => F64(it.returned + it.to_come.rounded()) / F64(it.sold))
  [
    race_percent(@column_total(@viewed), @sold[@viewed]),
    if @finished().last() is some(month) {
      race_percent(@row_total(month), @sold[month])
    } else {
      none
    },
    if worst is some(it) {
      race_percent(it.returned + it.to_come.rounded(), it.sold)
    } else {
      none
    },
  ]
}
