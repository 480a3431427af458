import test_tabs { css, open_tab }
import ../helpers { open_at_card, scroll_to_card }

with test_tabs

test "scrolling moves the stage through the year, and back again" {
  tab = open_at_card("8")
  expect tab.texts(css("#stage .date")) == ["March 31, 2027"]
  expect tab.texts(css(".step.current .kicker")) == ["March 2027 · Champagne"]
  expect tab.count(css("#stage .headline .dot")) == 9
  expect tab.count(css("#stage .sales-bar.finished")) == 5
  expect tab.count(css("#stage .sales-bar.planned")) == 9

  scroll_to_card(tab, "6")
  expect tab.texts(css("#stage .date")) == ["January 31, 2027"]
  expect tab.count(css("#stage .headline .dot")) == 7
}

test "the stage stays in 2026 until the reader has drawn and predicted" {
  tab = open_tab("/")
  for step in ["sales", "guess"] {
    scroll_to_card(tab, step)
    expect tab.count(css("#step-{step}.current")) == 1
    expect tab.texts(css("#stage .date")) == ["December 31, 2026"]
  }
}

test "each month's card has its headline's mood, and a mood that comes again has a new remark" {
  tab = open_tab("/")
  expect tab.texts(css(".step:has(.account) .kicker")) == [
    "January 2027 · Champagne",
    "February 2027 · Champagne",
    "March 2027 · Champagne",
    "April 2027 · Champagne",
    "May 2027 · A raised eyebrow",
    "June 2027 · Worry",
    "July 2027 · Worry",
    "August 2027 · Alarm",
    "September 2027 · Panic",
    "October 2027 · Alarm",
    "November 2027 · Worry",
    "December 2027 · Worry",
  ]
  for (month, speaker, words) in [
    (13, "Maya", "All hands at nine. Bring theories."),
    (15, "Dev", "Could it be the new box? I never liked the new box."),
  ] {
    expect tab.texts(css("#step-{month} blockquote b")) == [speaker]
    expect tab.has_text(css("#step-{month} blockquote"), words)
  }
}
