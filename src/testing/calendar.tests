// The days of 2027, when every scene is set.
import time
import ../../share/nights { Day, Span }
import ../harbor_time { Dates }

// 0 is the last day of February, and 32 is the first of April.
pub fn march(day: Int) -> Day { 20_877 + day }

expect "{nights.date(march(1))}" == "2027-03-01"

pub fn march_nights(from: Int, to: Int) -> Span { Span { from: march(from), to: march(to) } }

pub fn march_dates(from: Int, to: Int) -> Dates {
  Dates { from: nights.date(march(from)), to: nights.date(march(to)) }
}

pub fn may_dates(from: Int, to: Int) -> Dates { march_dates(61 + from, 61 + to) }

pub fn june_dates(from: Int, to: Int) -> Dates { may_dates(31 + from, 31 + to) }

// 0 is the last day of September, and 93 is the first of January.
pub fn october_dates(from: Int, to: Int) -> Dates { march_dates(214 + from, 214 + to) }

pub fn october(day: Int) -> time.Date { nights.date(march(214 + day)) }
