import ./cohort { Sales }
import ./company { BadMonth }
import ./model { Model }
import ./shapes { Shape }

fn cells_of(row: Schedule) -> List<Int> {
  List.filled_by(return_month_count, month => row.cell(month)).filter_map(cell => cell)
}

test "on May 31, 2027, the opening sales have these returns to come" {
  found = Arrivals(Books(Company(Shape.cool_off.plan()), 10))
  expect found.rows.map(cells_of) == [[12], [186, 17], [125, 221, 16], [140, 136, 225, 17]]
  expect found.by_return_month[11..15] == [463, 374, 241, 17]
  expect found.expected_in(10) is none and found.expected_in(15) is none
}

test "the running total is rounded, with a half going up" {
  // Night 47 is in May for 14 of April's 30 days, and night 45 is in March for half of February's.
  for (night, month, to_come, cells) in [
    (47, 9, 30, [14, 16, 0, 0]),
    (45, 7, 1, [1, 0, 0, 0]),
    (45, 7, 5, [3, 2, 0, 0]),
    (45, 7, 0, [0, 0, 0, 0]),
  ] {
    expected = Forecast { month, sold: 100, returned: 0, usual: 0, to_come }
    expect cells_of(Schedule(forecast.all_back_on(night), expected, month)) == cells
  }
}

test "every forecast cell and total is the plain model's" (
  sales: [Sales; 12],
  bad: BadMonth?,
  viewed: Month,
) {
  whole = Company(sales.map(sold => sold), bad)
  (found, expected) = (Arrivals(Books(whole, viewed)), Model(whole, viewed).coming())
  for returned in 0..22 {
    column = expected.filter(it => it.returned == returned)
    expect found.expected_in(returned) == model.total_of(column)
    for bought in 0..18 {
      expect found.row(bought)?.cell(returned)
        == column.first_where(it => it.bought == bought)?.count
    }
  }
}
