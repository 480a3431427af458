// The reader's prediction of the headline, and how near it came.
import json { Json }
import ./calendar { FutureMonth, first_future_month }
import ./company { Company, Plan, future_count }
import ./measures { Measure, Readings }
import ./rate { Rate }

// A whole percentage for each month of 2027 that she has drawn.
pub type Guess = List<Int?> where it.size == future_count

pub const blank: Guess = List.filled(future_count, none)

// A guess, with the sales that were showing when it was last drawn on.
pub type Prediction { pub readonly guess: Guess, pub readonly sales: Plan? }
  // A blank prediction belongs to no sales.
  claim if @guess == blank { @sales is none }

pub Prediction is Json

pub const no_prediction = Prediction { guess: blank, sales: none }

pub fn Prediction.new(guess: Guess, showing: Plan) -> Prediction {
  claim result.guess == guess
  claim if guess != blank { result.sales == showing }

  if guess == blank { no_prediction } else { Prediction { guess, sales: showing } }
}

// An earlier version of the page saved the guess alone, and nothing says which sales that was for.
pub fn Prediction.read(saved: Str) -> Prediction? {
  if json.try_decode<Guess>(saved) is some(guess) { return Prediction { guess, sales: none } }
  json.try_decode<Prediction>(saved)
}

// Whether something has been drawn, but not for these sales.
pub fn Prediction.is_stale(self, showing: Plan) -> Bool { @guess != blank and @sales != showing }

// It works out the headlines from its own sales, so that no caller can give it any others.
pub fn Prediction.score(self, showing: Plan) -> Score? {
  claim if @sales != showing { result is none }
  claim if @sales == showing {
    result == score(@guess, Measure.headline.readings(Company(showing)))
  }

  // The miss that it quotes is one that she made, on the sales that she was looking at.
  claim if result is some(scored) {
    @guess[scored.worst.month - first_future_month] == scored.worst.guessed
      and @sales is some(own)
      and Measure.headline.readings(Company(own))[scored.worst.month] == scored.worst.actual
  }

  own = try @sales
  if own != showing { return none }
  score(@guess, Measure.headline.readings(Company(own)))
}

pub data Miss { month: FutureMonth, guessed: Int, actual: Rate }

// In tenths of a point, and from the rate as it's shown, so that the reader can check the sum.
pub fn Miss.tenths(self) -> Int { (@guessed * 10 - @actual.tenths()).abs() }

pub data Score { months: Int, average_tenths: Int, worst: Miss }

// Only the months that have both a guess and a headline count.
fn score(guess: Guess, headlines: Readings) -> Score? {
  var misses = List<Miss>()
  for i, entry in guess {
    month = first_future_month + i
    guessed = entry else continue
    actual = headlines[month] else continue
    misses.push(Miss { month, guessed, actual })
  }

  worst = try misses.max_by(miss => miss.tenths())
  total = misses.sum(miss => miss.tenths())
  Score {
    months: misses.size,
    average_tenths: (2 * total + misses.size) / (2 * misses.size),
    worst,
  }
}
