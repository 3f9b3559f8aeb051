// Dates as the book writes them.
import time
import zone
import ./nights { Day, Span }

fn format(pattern: Str, day: Day) -> Text { zone.format(pattern, nights.date(day).start_of_day()) }

pub fn short(day: Day) -> Text { format("%a %-d %b", day) }
pub fn long(day: Day) -> Text { format("%A %-d %B %Y", day) }
pub fn with_year(day: Day) -> Text { format("%-d %b %Y", day) }
pub fn month(which: time.YearMonth) -> Text { format("%B %Y", which.first_day().day_number()) }

// From the day of arriving to the day of leaving, without saying a month or a year twice.
pub fn range(span: Span) -> Text {
  (from, to) = (nights.date(span.from), nights.date(span.to))
  if from.year != to.year { return "{with_year(span.from)} – {with_year(span.to)}" }
  if from.month != to.month {
    return "{format("%-d %b", span.from)} – {with_year(span.to)}"
  }

  "{from.day}–{with_year(span.to)}"
}

pub fn night_count(count: Int) -> Text { count.with_noun("night", "nights") }

test "a range says its month and year once" {
  expect range(Span { from: 20_882, to: 20_887 }) == "5–10 Mar 2027"
  expect range(Span { from: 20_877, to: 20_879 }) == "28 Feb – 2 Mar 2027"
  expect range(Span { from: 20_818, to: 20_819 }) == "31 Dec 2026 – 1 Jan 2027"
}
