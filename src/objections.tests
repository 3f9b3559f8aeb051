import ./entries { Berth, EarlyReturn }
import ./testing/calendar { march, march_nights }
import ./testing/pages { away, page_with, small_boat, visit }

test "a boat that's exactly the berth's size fits, and a centimeter more doesn't" {
  page = page_with([away(1, march_nights(5, 10))])
  exact = page.berth.room
  expect to_change(page, visit(2, march_nights(5, 10), size: exact)) is none
  larger = each(
    Dimensions { ..exact, length: 12.01 },
    Dimensions { ..exact, beam: 4.01 },
    Dimensions { ..exact, draft: 2.01 },
  )
  expect to_change(page, visit(2, march_nights(5, 10), size: larger)) == :too_big(larger)
}

test "a stay may run over two absences, unless the holder is home between them" {
  expect to_change(
    page_with([away(1, march_nights(5, 10)), away(2, march_nights(10, 15))]),
    visit(3, march_nights(8, 12)),
  ) is none
  expect to_change(
    page_with([away(1, march_nights(5, 10)), away(2, march_nights(11, 15))]),
    visit(3, march_nights(8, 12)),
  ) == :holder_is_home(march(10).day_number())
}

test "a visitor may arrive on the day that another leaves, and no sooner" {
  page = page_with([away(1, march_nights(5, 20)), visit(2, march_nights(8, 10))])
  expect to_change(
    page,
    each(
      visit(3, march_nights(5, 8)),
      visit(3, march_nights(10, 12)),
      visit(2, march_nights(7, 11)),
    ),
  ) is none
  expect to_change(page, visit(3, march_nights(9, 12))) == :already_lent(march(9).day_number())
  expect to_change(page, visit(3, march_nights(5, 20))) == :already_lent(march(8).day_number())
}

test "a night that the holder has asked back goes to nobody new" {
  waiting: Change = :early_return(1, EarlyReturn { wanted: march_nights(5, 9) })
  page = page_with([away(1, march_nights(5, 20)), visit(2, march_nights(8, 11)), waiting])
  expect to_change(page, visit(3, march_nights(12, 14))) == :asked_back(march(12).day_number())
  expect to_change(page, visit(2, march_nights(8, 12))) == :asked_back(march(11).day_number())
  expect to_change(page, each(visit(2, march_nights(8, 10)), visit(3, march_nights(5, 8)))) is none
}

test "dates away can't be taken from under a visitor, or laid over others" {
  page = page_with([
    away(1, march_nights(5, 20)), visit(2, march_nights(8, 11)), away(3, march_nights(22, 25)),
  ])
  expect to_change(page, away(1, march_nights(8, 11))) is none
  expect to_change(
    page,
    each(away(1, march_nights(5, 10)), away(1, march_nights(9, 20)), :absence(1, none)),
  ) == :visitor_in_the_way
  expect to_change(page, away(1, march_nights(5, 23))) == :already_away(march_nights(22, 25))
}

test "dates away can't pass to another holder, who would get their credit" {
  page = page_with([away(1, march_nights(5, 20)), visit(2, march_nights(8, 11))])
  expect to_change(page, away(1, march_nights(5, 20), tenure: 1)) == :another_holders
}

test "a stay in a berth that has since shrunk can be shortened, but not lengthened" {
  var page = page_with([away(1, march_nights(5, 20)), visit(2, march_nights(8, 11))])
  page.apply(:berth(Berth { ..page.berth, room: Dimensions { ..small_boat, draft: 1 } }))
  expect to_change(page, visit(2, march_nights(8, 10))) is none
  expect to_change(page, visit(2, march_nights(8, 12))) == :too_big(small_boat)
}

test "a split leaves nights on both sides, and doesn't take another stay's id" {
  page = page_with([
    away(1, march_nights(1, 20)), visit(2, march_nights(5, 10)), visit(3, march_nights(12, 14)),
  ])
  expect to_change(page, :split(2, march_nights(6, 9), 4)) is none
  refused: Change = each(
    :split(2, march_nights(5, 9), 4),
    :split(2, march_nights(6, 10), 4),
    :split(2, march_nights(6, 9), 3),
    :split(5, march_nights(6, 9), 4),
  )
  expect to_change(page, refused) == :cannot_split
}
