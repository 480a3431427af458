// The eighteen months of sales, from July 2026 to December 2027, and the four more that their
// trials run into. Months and days are both counted from 0, so day 0 is July 1, 2026.

pub const month_count = 18

// The reader joins the company at the end of December 2026, and draws the months after that.
pub const first_future_month = 6
pub const last_past_month = first_future_month - 1
pub const last_month = month_count - 1

pub const trial_nights = 100

// However long the months are, a month's last trial ends in the fourth one after it.
const trial_months = 4
pub const return_month_count = month_count + trial_months

pub type Month = Int where 0 <= it < month_count
pub type FutureMonth = Int where first_future_month <= it < month_count

// A month in which a mattress can come back, up to April 2028.
pub type ReturnMonth = Int where 0 <= it < return_month_count

// The night of a trial on which a mattress goes back.
pub type Night = Int where 1 <= it <= trial_nights

// The last entry is May 1, 2028, which marks the end of the last month.
const month_starts = [
  0, 31, 62, 92, 123, 153, 184, 215, 243, 274, 304, 335, 365, 396, 427, 457, 488, 518, 549,
  580, 609, 640, 670,
]

const month_names: [Str] = [
  "July", "August", "September", "October", "November", "December",
  "January", "February", "March", "April", "May", "June",
]

pub fn first_day(month: ReturnMonth) -> Int { month_starts[month] }

pub fn last_day(month: ReturnMonth) -> Int { month_starts[month + 1] - 1 }

pub fn days_in(month: ReturnMonth) -> Int {
  claim 28 <= result <= 31

  last_day(month) - first_day(month) + 1
}

pub fn is_in_month(day: Int, month: ReturnMonth) -> Bool {
  first_day(month) <= day <= last_day(month)
}

// The last day on which someone who bought in this month can send a mattress back.
pub fn last_trial_day(month: Month) -> Int { last_day(month) + trial_nights }

pub fn last_trial_month(month: Month) -> ReturnMonth {
  claim is_in_month(last_trial_day(month), result)

  month + trial_months
}

pub fn year(month: ReturnMonth) -> Int { 2027 + (month - first_future_month).floor_div(12) }

pub fn name(month: ReturnMonth) -> Str { month_names[month % 12] }

pub fn short_name(month: ReturnMonth) -> Str { name(month).first_bytes(3) }

pub fn name_and_year(month: ReturnMonth) -> Text { "{name(month)} {year(month)}" }

pub fn closing_date(month: Month) -> Text { "{name(month)} {days_in(month)}, {year(month)}" }

// No day falls between two months, or in both.
pub proof fn months_follow_each_other(earlier: ReturnMonth, later: ReturnMonth) {
  claim if earlier < later { last_day(earlier) < first_day(later) }
  claim if earlier + 1 == later { last_day(earlier) + 1 == first_day(later) }
}
