// What the story says about each month. The reader draws the sales, so it's written from the books.
import ../rules/books { Books }
import ../rules/calendar { Month, first_future_month }
import ../rules/measures { Readings }
import ../rules/rate { Rate }

pub table Mood | label: Str {
  delighted    | "Champagne"
  uneasy       | "A raised eyebrow"
  worried      | "Worry"
  alarmed      | "Alarm"
  panicked     | "Panic"
  baffled      | "Silence"
}

pub fn mood_of(headline: Rate?) -> Mood {
  rate = headline else return :baffled
  if rate.is_above(21) { return :panicked }
  if rate.is_above(measures.alarm_percent) { return :alarmed }
  if rate.is_above(13) { return :worried }
  if rate.is_above(10) { :uneasy } else { :delighted }
}

pub table Speaker | who: Str | job: Str {
  maya            | "Maya"   | "founder"
  dev             | "Dev"    | "marketing"
  ruth            | "Ruth"   | "finance"
  otis            | "Otis"   | "warehouse"
}

pub data Remark { speaker: Speaker, words: Text }

pub fn says(speaker: Speaker, words: Str) -> Remark { Remark { speaker, words } }

fn remarks_for(mood: Mood) -> List<Remark> {
  match mood {
    :delighted => [
      says(:dev, "Nine in ten keep it! That's going on the billboard."),
      says(:maya, "I told the investors this rate is simply who we are."),
      says(:ruth, "I've budgeted for refunds at this rate forever. Seems safe."),
      says(:otis, "Glad you're all happy. I've rented a second shed."),
    ]
    :uneasy => [
      says(:ruth, "That's double digits. Probably a blip?"),
      says(:dev, "Can we say “almost nine in ten” on the billboard?"),
      says(:maya, "It's the weather. People sleep badly in weather."),
      says(:otis, "Same mattress as ever. I've been lying on them to check."),
    ]
    :worried => [
      says(:maya, "We were at 8%. Did somebody change the foam?"),
      says(:ruth, "The factory swears that nothing has changed."),
      says(:dev, "I've had the billboard taken down."),
      says(:otis, "Has anyone looked at when these were bought?"),
    ]
    :alarmed => [
      says(:maya, "All hands at nine. Bring theories."),
      says(:dev, "Could it be the new box? I never liked the new box."),
      says(:ruth, "The board would like to know what we broke."),
    ]
    :panicked => [
      says(:maya, "Fire the foam supplier. Fire the spring supplier too."),
      says(:ruth, "I haven't slept in a week, and I know how that sounds."),
      says(:dev, "What if we were a pillow company?"),
    ]
    :baffled => [says(:ruth, "The spreadsheet just says #DIV/0!")]
  }
}

// Nobody says the same thing twice, so the staff fall quiet if a mood lasts long enough.
pub fn remark(headlines: Readings, month: Month) -> Remark? {
  mood = mood_of(headlines[month])
  times_before = headlines[first_future_month..month].count(it => mood_of(it) == mood)
  remarks_for(mood).get(times_before)
}

// How many mattresses came back in the books' last month, and whose they were.
pub fn account(books: Books) -> Text {
  (month, sold) = (books.month, books.cohorts[books.month].sold)
  returned = books.returned_in(month)
  sales = if sold == 0 { "Nothing was sold" } else { "{sold.with_commas()} were sold" }
  if returned == 0 { return "{sales}, and none came back." }

  largest = books.cohorts.max_by(cohort => cohort.returned_in(month)) else panic("there's a month")
  own = books.cohorts[month].returned_in(month)
  opening = "{sales}, and {returned} came back."
  if own == returned { return "{opening} They were all bought this month." }
  earlier = if own == 0 { "All" } else { "{returned - own}" }
  sources = "{opening} {earlier} of those were bought in earlier months"
  if largest.month == month { return "{sources}." }
  "{sources}, including {largest.returned_in(month)} in {calendar.name(largest.month)}."
}
