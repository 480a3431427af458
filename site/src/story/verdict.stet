// The sentences that end the year.
import ../rules/calendar { first_future_month }
import ../rules/company { Plan }
import ../rules/guess { Prediction }
import ../rules/measures { Readings }

pub fn headline_range(headlines: Readings) -> Text {
  rates = headlines[first_future_month..].filter_map(it => it)
  (some(lowest), some(highest)) = (rates.min_by(it => it.tenths()), rates.max_by(it => it.tenths()))
    else return "With nothing sold in 2027, there was no headline at all."
  if lowest.tenths() == highest.tenths() { return "In 2027 the headline said {lowest.label()}." }
  "In 2027 the headline said everything from {lowest.label()} to {highest.label()}."
}

pub fn on_stale(prediction: Prediction) -> Text {
  if prediction.sales is none {
    return "Your prediction was saved without its sales. Draw on it again to have it scored."
  }

  "Your prediction was for other sales."
}

pub fn on_guess(prediction: Prediction, showing: Plan) -> Text {
  if prediction.guess == guess.blank {
    return "You didn't make a prediction, which is one way to be safe."
  }

  if prediction.is_stale(showing) { return on_stale(prediction) }
  score = prediction.score(showing)
    else return "The months that you predicted had no sales, so they had no rate."
  worst = score.worst
  detail = "{calendar.name(worst.month)}, when you said {worst.guessed}% and it was {worst.actual.label()}."
  if score.months == 1 { return "You predicted only {detail}" }
  average = "{score.average_tenths / 10}.{score.average_tenths % 10}"
  "Over {score.months} months, your prediction was off by {average} points on average. "
    + "Your biggest miss was {detail}"
}
