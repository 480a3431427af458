// The reader's prediction of the headline, and how near it came.
import ./calendar { FutureMonth, first_future_month }
import ./company { future_count }
import ./measures { Readings }
import ./rate { Rate }

// A whole percentage for each month of 2027 that she has drawn.
pub type Guess = List<Int?> where it.size == future_count

pub const blank: Guess = List.filled(future_count, none)

pub data Miss { month: FutureMonth, guessed: Int, actual: Rate }

// In tenths of a point, and from the rate as it's shown, so that the reader can check the sum.
pub fn Miss.tenths(self) -> Int { (@guessed * 10 - @actual.tenths()).abs() }

pub data Score { months: Int, average_tenths: Int, worst: Miss }

// Only the months that have both a guess and a headline count.
pub fn score(guess: Guess, headlines: Readings) -> Score? {
  var misses = List<Miss>()
  for i, entry in guess {
    month = first_future_month + i
    guessed = entry else continue
    actual = headlines[month] else continue
    misses.push(Miss { month, guessed, actual })
  }

  worst = try misses.max_by(miss => miss.tenths())
  total = misses.sum(miss => miss.tenths())
  Score {
    months: misses.size,
    average_tenths: (2 * total + misses.size) / (2 * misses.size),
    worst,
  }
}
