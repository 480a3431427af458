// What the page says about the race between the three measures.
import ../rules/calendar { Month, last_month }
import ../rules/measures { Measure, Trace }

pub table title(measure: Measure) -> Str {
  :headline => "The headline"
  :finished => "Finished trials"
  :forecast => "The forecast"
}

pub table method(measure: Measure) -> Str {
  :headline => "this month's returns ÷ this month's sales"
  :finished => "the latest month whose trials have all ended"
  :forecast => "the worst of the incomplete months"
}

fn false_alarms(trace: Trace, from: Month, viewed: Month) -> Int {
  var count = 0
  for month in from..=viewed {
    if trace.alarm(month) == :false_alarm { count += 1 }
  }

  count
}

// How one measure has done so far.
pub fn outcome(trace: Trace, bad_month: Month?, viewed: Month) -> Text {
  made = bad_month else return false_alarms(trace, 0, viewed).with_noun("false alarm")
  if trace.noticed(viewed) is some(month) {
    delay = if month == made {
      "the same month"
    } else {
      "{(month - made).with_noun("month")} later"
    }

    return "Noticed in {calendar.name(month)}, {delay}"
  }

  if false_alarms(trace, made, viewed) > 0 { return "Rang, but would have anyway" }
  if viewed < last_month { "Nothing yet" } else { "Hadn't noticed by the year's end" }
}

pub fn winners(traces: [Trace], made: Month, viewed: Month) -> Text {
  if viewed < made { return "The bad mattresses haven't been sold yet." }
  match measures.first_to_notice(traces, viewed) {
    [] => if viewed < last_month { "Nobody has noticed yet." } else { "Nobody noticed all year." }
    [only] => "{title(only)} noticed first."
    [one, other] => "{title(one)} and {title(other).lower_ascii()} noticed together."
    else => "All three noticed together."
  }
}
