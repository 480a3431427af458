import ./company { BadMonth }
import ./quality { Quality }

fn flat(sold: cohort.Sales) -> company.Plan { List.filled(12, sold) }

test "at each month's end, that month and the three before it are incomplete" {
  viewed = each(0..calendar.month_count)
  known = Books(Company(flat(1000)), viewed)
  first_open = max(viewed - 3, 0)
  expect known.incomplete().map(it => Int(it.month))
    == List.filled_by(viewed + 1 - first_open, i => first_open + i)
  expect known.finished().map(it => Int(it.month)) == List.filled_by(first_open, i => i)
}

test "a month with no sales is neither finished nor incomplete" {
  known = Books(Company(flat(0)), calendar.last_month)
  expect known.finished().size == 6 and known.incomplete().is_empty()
}

test "a bad month changes its own buyers' returns and nobody else's" {
  bad = BadMonth { month: 8, quality: Quality { percent: 35, fault: :hard_foam } }
  (with_bad, without) = (Company(flat(1000), bad), Company(flat(1000)))
  expect with_bad.cohorts[8].returns.size == 350
  expect with_bad.cohorts[..8] == without.cohorts[..8]
  expect with_bad.cohorts[9..] == without.cohorts[9..]
}
