import ../share/money { Rate }
import ./berths { berth_for }
import ./entries { Signature }
import ./objections
import ./page { away, march, march_nights, replay, small_boat, visit }

// These are few, so that changes often meet.
type Slot = Int where 0 <= it <= 3
type Start = Int where 1 <= it <= 12
type Length = Int where 1 <= it <= 6

type Attempt =
  | go_away(Slot, Start, Length)
  | call_off(Slot)
  | lend(Slot, Start, Length, Rate)
  | strike_out(Slot)

fn Attempt.change(self) -> Change {
  match self {
    :go_away(id, from, length) => away(id, from, from + length, tenure: id % 2)
    :call_off(id) => :absence(id, none)
    :lend(id, from, length, rate) => :stay(id, Stay {
      visitor_id: "",
      size: small_boat,
      nights: march_nights(from, from + length),
      rate,
    })
    :strike_out(id) => :stay(id, none)
  }
}

// The notes of a new page that takes each of these changes if it can.
pub fn notes_for(changes: [Change]) -> List<Note> {
  signature = Signature { account_id: "max", name: "Max", role: :manager, at: Moment.epoch() }
  var notes: List<Note> = [Note { signature, change: :berth(berth_for("A1", "Ann", none)) }]
  for change in changes {
    if objections.to_change(replay(notes) else never, change) is none {
      notes.push(Note { signature, change })
    }
  }

  notes
}

test "the notes account for every night's credit, both in the whole margin and in each holder's" (
  attempts: List<Attempt>,
) {
  var changes: List<Change> = [away(0, 1, 8), away(1, 8, 16, tenure: 1)]
  changes.append(attempts.map(attempt => attempt.change()))
  notes = notes_for(changes)
  page = replay(notes) else never
  shifts = steps(notes).flat_map(it => copy it.shifts)
  for tenure in 0..2 {
    own = shifts.filter(it => it.tenure == tenure)
    expect steps(notes, holder: tenure).flat_map(it => copy it.shifts) == own
    for night in march(0)..march(20) {
      explained = own.filter(it => it.night == night).sum(it => it.amount)
      expect explained == (credit.for_night(page, tenure, night) else 0)
    }
  }
}

test "a correction knows what stood there before, and which nights it moved" {
  all = steps(notes_for([away(1, 1, 20), visit(2, 5, 8), visit(2, 6, 10)]))
  expect all[0].effect is :other(none, _) and all[2].effect is :stay(none, _)
  rate = berth_for("A1", "Ann", none).rate
  expect all[3].effect is :stay(was, _)
    and was == Lending { visitor_id: "", size: small_boat, nights: [march_nights(5, 8)], rate }
  expect all[3].moved(0, march_nights(1, 30), march(8)) == Balance { owed: -12, to_come: 24 }
}
