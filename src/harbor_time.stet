// The book's days are the marina's, in the time zone that the setting TZ names.
import calls
import time
import zone { Zone }
import ../share/nights { Day, Span, Year, first_year, last_year }

pub fn day_of(moment: Moment, local: Zone) -> Day { local.to_local(moment).date.day_number() }

// The dates of an absence or a stay, as a form gives them.
pub data Dates { from: time.Date, to: time.Date }

// A longer entry is far more likely to be a mistyped year than a real one.
const max_nights = 366

pub fn Dates.new(span: Span) -> Dates {
  Dates { from: nights.date(span.from), to: nights.date(span.to) }
}

pub fn Dates.checked_span(self) -> Span {
  if @to <= @from {
    fail calls.invalid("The second date has to be after the first.")
  }

  span = nights.span(@from.day_number(), @to.day_number()) else fail outside_the_book()
  if span.count() > max_nights {
    fail calls.invalid("That's more than a year. Check the dates, or enter it in parts.")
  }

  span
}

pub fn checked_year(year: Int) -> Year { Year.of(year) else fail outside_the_book() }

pub fn outside_the_book() -> calls.CallError {
  calls.invalid("The book runs from {first_year} to {last_year}. Check the year.")
}
