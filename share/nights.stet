// Days and runs of nights. A night goes by the day of its evening.
import time

// A day is its number from 1 January 1970, so that a run of nights is a range of numbers.
pub type Day = Int

pub const first_year = 2000
pub const last_year = 2099

pub type Year = Int where first_year <= it <= last_year, "The book runs from 2000 to 2099."

// From the first day of `first_year` to the morning after the last night of `last_year`.
type BookDay = Day where 10_957 <= it <= 47_482

// The nights from the evening of `from` to the morning of `to`.
pub data Span { from: BookDay, to: BookDay } where from < to

// Returns none if that's no nights at all, or goes outside the book's years.
pub fn span(from: Day, to: Day) -> Span? {
  claim (result is not none) == (10_957 <= from < to <= 47_482)
  claim if result is some(made) { made.from == from and made.to == to }

  if from < to { Span { from: try BookDay.of(from), to: try BookDay.of(to) } } else { none }
}

pub fn Span.has(self, night: Day) -> Bool { @from <= night < @to }
pub fn Span.count(self) -> Int { @to - @from }
pub fn Span.is_within(self, other: Span) -> Bool { other.from <= @from and @to <= other.to }

pub fn Span.overlaps(self, other: Span) -> Bool {
  claim result == (@has(other.from) or other.has(@from))

  @from < other.to and other.from < @to
}

// The nights before `gap` and those after it, if there are some on both sides.
pub fn Span.around(self, gap: Span) -> (Span, Span)? {
  (try span(@from, gap.from), try span(gap.to, @to))
}

// The runs of these nights that none of `others` has, in order.
pub fn Span.without(self, others: [Span]) -> List<Span> {
  claim every night: Int {
    result.any(run => run.has(night)) == (@has(night) and not others.any(it => it.has(night)))
  }

  var runs = List<Span>(), from: Day = @from
  for night in @from..@to {
    invariant @from <= from <= night
    invariant every it in from..night { not others.any(other => other.has(it)) }
    invariant every it: Int {
      runs.any(run => run.has(it))
        == (@from <= it < from and not others.any(other => other.has(it)))
    }

    if not others.any(other => other.has(night)) { continue }
    if from < night { runs.push(Span { from, to: night }) }
    from = night + 1
  }

  if from < @to { runs.push(Span { from, to: @to }) }
  runs
}

// The day of leaving that "Return early" goes by: the book's, or a later one that's waiting.
pub fn day_of_leaving(booked: Span, wanted: Span?) -> Day {
  max(booked.from, wanted?.from else booked.from)
}

pub fn date(day: Day) -> time.Date { time.Date.from_day_number(day) }

pub fn of_year(year: Year) -> Span {
  Span { from: new_years_day(year), to: new_years_day(year + 1) }
}

fn new_years_day(year: Int) -> Day {
  (time.Date.of(year, 1, 1) else panic("the book's years are all real ones")).day_number()
}

expect "{date(10_957)}" == "2000-01-01" and "{date(47_482)}" == "2100-01-01"
