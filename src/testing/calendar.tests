// Dates as a test writes them. A month is in 2027, and a day that it doesn't have is a panic.
import time
import ../../share/nights { Span }
import ../harbor_time { Dates }

// For any other year, as in "2028-01-10".
pub fn date(text: Str) -> time.Date { time.Date.parse(text) else panic("there's no such day") }

pub fn january(day: Int) -> time.Date { in_2027(1, day) }
pub fn february(day: Int) -> time.Date { in_2027(2, day) }
pub fn march(day: Int) -> time.Date { in_2027(3, day) }
pub fn may(day: Int) -> time.Date { in_2027(5, day) }
pub fn june(day: Int) -> time.Date { in_2027(6, day) }
pub fn september(day: Int) -> time.Date { in_2027(9, day) }
pub fn october(day: Int) -> time.Date { in_2027(10, day) }
pub fn december(day: Int) -> time.Date { in_2027(12, day) }

fn in_2027(month: Int, day: Int) -> time.Date { date("2027-{month.zero_pad(2)}-{day.zero_pad(2)}") }

// A trip or a stay as a form sends it.
pub fn dates_between(from: time.Date, to: time.Date) -> Dates { Dates { from, to } }

pub fn february_dates(from: Int, to: Int) -> Dates { dates_between(february(from), february(to)) }
pub fn march_dates(from: Int, to: Int) -> Dates { dates_between(march(from), march(to)) }
pub fn may_dates(from: Int, to: Int) -> Dates { dates_between(may(from), may(to)) }
pub fn june_dates(from: Int, to: Int) -> Dates { dates_between(june(from), june(to)) }
pub fn october_dates(from: Int, to: Int) -> Dates { dates_between(october(from), october(to)) }

// A trip or a stay as the book keeps it.
pub fn nights_between(from: time.Date, to: time.Date) -> Span {
  Span { from: from.day_number(), to: to.day_number() }
}

pub fn february_nights(from: Int, to: Int) -> Span { nights_between(february(from), february(to)) }
pub fn march_nights(from: Int, to: Int) -> Span { nights_between(march(from), march(to)) }
pub fn june_nights(from: Int, to: Int) -> Span { nights_between(june(from), june(to)) }
