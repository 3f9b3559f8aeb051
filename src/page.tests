// Helpers that build pages for tests. A day is given as its number in March 2027.
import ../share/nights { Span }
import ../share/sizes { Dimensions }
import ./berths { berth_for }

pub const small_boat: Dimensions = Dimensions { length: 10, beam: 3.5, draft: 1.8 }

// 0 is the last day of February, and 32 is the first of April.
pub fn march(day: Int) -> Day { 20_877 + day }

pub fn march_nights(from: Int, to: Int) -> Span { Span { from: march(from), to: march(to) } }

pub fn away(id: Int, from: Int, to: Int, tenure: Tenure = 0) -> Change {
  :absence(id, Absence { tenure, nights: march_nights(from, to) })
}

pub fn visit(id: Int, from: Int, to: Int, size: Dimensions = small_boat) -> Change {
  rate = berth_for("A1", "Ann", none).rate
  :stay(id, Stay { visitor_id: "", size, nights: march_nights(from, to), rate })
}

pub fn page_with(changes: [Change]) -> Page {
  var built = Page { berth: berth_for("A1", "Ann", "ann") }
  for change in changes { built.apply(change) }
  built
}

expect "{nights.date(march(1))}" == "2027-03-01"

test "a page isn't sound with two boats in the berth, or two absences on one night" {
  expect page_with([away(1, 5, 10), visit(2, 5, 7), visit(3, 7, 10)]).is_sound()
  expect not page_with([away(1, 5, 10), visit(2, 5, 8), visit(3, 7, 10)]).is_sound()
  expect not page_with([away(1, 5, 10), each(visit(2, 4, 7), visit(2, 8, 11))]).is_sound()
  expect not page_with([away(1, 5, 10), away(2, 9, 12)]).is_sound()
}
