// How high the story's chart of headlines goes.
import ./rate { Rate }

pub const lowest = 30
const highest = 100

fn holds(top: Int, headlines: [Rate?]) -> Bool {
  not headlines.any(headline => headline is some(rate) and rate.is_above(top))
}

// In percent. It goes by the exact rates, since the chart does.
pub fn fitting(headlines: [Rate?]) -> Int {
  claim 30 <= result <= 100 and result % 10 == 0

  // Nothing up to 100% is flattened.
  claim every headline in headlines {
    if headline is some(rate) { result == 100 or rate.returns * 100 <= result * rate.sales }
  }

  // No lower top would do.
  claim result == 30 or any headline in headlines {
    headline is some(rate) and rate.returns * 100 > (result - 10) * rate.sales
  }

  var top = lowest
  while top < highest and not holds(top, headlines) { top += 10 }
  top
}

test "the top rises only when a headline is over it, and stops at 100%" {
  for (returns, top) in [(0, 30), (1500, 30), (1501, 40), (2000, 40), (4501, 100), (9000, 100)] {
    expect fitting([none, Rate.of(returns, 5000), Rate.of(1, 50)]) == top
  }
}
