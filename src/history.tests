import ../share/money { Rate }
import ./page { replay }
import ./testing/calendar { february, march, march_nights }
import ./testing/pages { away, berth_for, notes_for, small_boat, visit }

// These are few, so that changes often meet.
type Slot = Int where 0 <= it <= 3
type Start = Int where 1 <= it <= 12
type Length = Int where 1 <= it <= 6

type Attempt =
  | go_away(Slot, Start, Length)
  | call_off(Slot)
  | lend(Slot, Start, Length, Rate)
  | strike_out(Slot)
  | split(Slot, Start, Length, Slot)

fn Attempt.change(self) -> Change {
  match self {
    :go_away(id, from, length) => away(id, march_nights(from, from + length), tenure: id % 2)
    :call_off(id) => :absence(id, none)
    :lend(id, from, length, rate) => :stay(id, Stay {
      visitor_id: "",
      size: small_boat,
      nights: march_nights(from, from + length),
      rate,
    })
    :strike_out(id) => :stay(id, none)
    :split(id, from, length, later_id) => :split(id, march_nights(from, from + length), later_id)
  }
}

test "the notes account for every night's credit, both in the whole margin and in each holder's" (
  attempts: List<Attempt>,
) {
  var changes: List<Change> = [away(0, march_nights(1, 8)), away(1, march_nights(8, 16), tenure: 1)]
  changes.append(attempts.map(attempt => attempt.change()))
  notes = notes_for(changes)
  page = replay(notes) else never
  shifts = steps(notes).flat_map(it => copy it.shifts)
  for tenure in 0..2 {
    own = shifts.filter(it => it.tenure == tenure)
    expect steps(notes, holder: tenure).flat_map(it => copy it.shifts) == own
    for night in february(28).day_number()..march(20).day_number() {
      explained = own.filter(it => it.night == night).sum(it => it.amount)
      expect explained == (credit.for_night(page, tenure, night) else 0)
    }
  }
}

test "a correction knows what stood there before, and which nights it moved" {
  all = steps(notes_for([
    away(1, march_nights(1, 20)), visit(2, march_nights(5, 8)), visit(2, march_nights(6, 10)),
  ]))
  expect all[0].effect is :other(none, _) and all[2].effect is :stay(none, _)
  rate = berth_for("A1", "Ann", none).rate
  expect all[3].effect is :stay(was, _)
    and was == Lending { visitor_id: "", size: small_boat, nights: [march_nights(5, 8)], rate }
  expect all[3].moved(0, march_nights(1, 30), march(8).day_number())
    == Balance { earned: -12, to_come: 24 }
}

test "a split is one note, which moves credit only on the nights of its gap" {
  notes = notes_for([
    away(2, march_nights(1, 20)), visit(3, march_nights(6, 14)), :split(3, march_nights(8, 10), 4),
  ])
  page = replay(notes) else never
  expect page.stays.get(3)?.nights == march_nights(6, 8)
  expect page.stays.get(4)?.nights == march_nights(10, 14)

  last = steps(notes, holder: each(none, some(0))).last() else never
  expect last.effect is :stay(some(was), some(now))
    and was.nights == [march_nights(6, 14)]
    and now.nights == [march_nights(6, 8), march_nights(10, 14)]
  expect last.shifts.map(it => (nights.date(it.night), it.amount.units))
    == [(march(8), -1200), (march(9), -1200)]
}

test "a split shows each holder only their own nights of a stay that runs over a handover" {
  notes = notes_for([
    away(2, march_nights(1, 4)),
    :handover(berth_for("A1", "Bo", none).holder),
    away(4, march_nights(4, 20), tenure: 1),
    visit(5, march_nights(2, 12)),
    :split(5, march_nights(4, 6), 6),
  ])

  expect steps(notes, skipped: 5, holder: 0).is_empty()
  expect steps(notes, holder: 1).last()?.effect is some(:stay(some(was), some(now)))
    and was.nights == [march_nights(4, 12)]
    and now.nights == [march_nights(6, 12)]
}
