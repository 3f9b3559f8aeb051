import ./testing/calendar { march_nights }
import ./testing/pages { away, page_with, visit }

test "a page isn't sound with two boats in the berth, or two absences on one night" {
  expect page_with([
    away(1, march_nights(5, 10)), visit(2, march_nights(5, 7)), visit(3, march_nights(7, 10)),
  ]).is_sound()
  expect not page_with([
    away(1, march_nights(5, 10)), visit(2, march_nights(5, 8)), visit(3, march_nights(7, 10)),
  ]).is_sound()
  expect not page_with([
    away(1, march_nights(5, 10)),
    each(visit(2, march_nights(4, 7)), visit(2, march_nights(8, 11))),
  ]).is_sound()
  expect not page_with([away(1, march_nights(5, 10)), away(2, march_nights(9, 12))]).is_sound()
}
