import ./testing/calendar { march, march_nights }
import ./testing/pages { away, page_with, visit }

test "a night is earned once it's over, and only within the period" {
  page = page_with([
    away(1, march_nights(1, 20)), visit(2, march_nights(3, 6)), visit(3, march_nights(9, 13)),
  ])
  period = march_nights(4, 12)
  expect balance(page, 0, period, march(1).day_number()) == Balance { earned: 0, to_come: 60 }
  expect balance(page, 0, period, march(10).day_number()) == Balance { earned: 36, to_come: 24 }
  expect balance(page, 0, period, march(30).day_number()) == Balance { earned: 60, to_come: 0 }
  expect nights_lent(page, 0, period, march(10).day_number()) == 3
}

test "a stay that runs over a handover is shared by the nights that each holder was away" {
  page = page_with([
    away(1, march_nights(1, 5)),
    away(2, march_nights(5, 9), tenure: 1),
    visit(3, march_nights(4, 8)),
  ])
  expect balance(page, 0, march_nights(1, 30), march(30).day_number()).earned == 12
  expect balance(page, 1, march_nights(1, 30), march(30).day_number()).earned == 36
}
