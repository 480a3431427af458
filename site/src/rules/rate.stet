import ./calendar { month_count }
import ./cohort { max_sales }

// A return rate keeps both of its counts, so that comparing two involves no rounding. It divides by
// one month's sales, though the returns may be from any month's.
pub data Rate { returns: Int, sales: Int }
  where 0 <= returns <= month_count * max_sales and 0 < sales <= max_sales

// A month with no sales has no rate, which isn't the same as a rate of zero.
pub fn Rate.of(returns: Int, sales: Int) -> Rate? {
  if sales > 0 { Rate { returns, sales } } else { none }
}

pub fn Rate.percent(self) -> F64 { F64(@returns) * 100.0 / F64(@sales) }

pub fn Rate.is_above(self, percent: Int) -> Bool { @returns * 100 > percent * @sales }

// A key for finding the highest rate. It's fine enough that no two different rates share one.
pub fn Rate.rank(self) -> Int { @returns * max_sales * max_sales / @sales }

pub proof fn ranks_are_exact(a: Rate, b: Rate) {
  claim if a.rank() <= b.rank() { a.returns * b.sales <= b.returns * a.sales }

  // Two different rates are at least one part in `both` apart, and a rank counts finer parts.
  spec parts = max_sales * max_sales
  spec both = a.sales * b.sales
  prove 0 < both <= parts
  prove a.returns * b.sales * parts < (a.rank() + 1) * both
}

// The rate in tenths of a percent, rounded to the nearest.
pub fn Rate.tenths(self) -> Int {
  claim -@sales < 2 * (result * @sales - @returns * 1000) <= @sales

  (@returns * 2000 + @sales) / (2 * @sales)
}

pub fn Rate.label(self) -> Text { "{(@tenths() / 10).with_commas()}.{@tenths() % 10}%" }

expect Rate.of(5, 0) is none
expect Rate { returns: 2, sales: 3 }.label() == "66.7%"
expect Rate { returns: 1, sales: 2000 }.label() == "0.1%"
expect Rate { returns: 700, sales: 50 }.label() == "1,400.0%"
expect not Rate { returns: 18, sales: 100 }.is_above(18)
expect Rate { returns: 181, sales: 1000 }.is_above(18)
