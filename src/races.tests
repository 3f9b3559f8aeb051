// Calls that arrive at once. `simulate` tries only a few orders of one scene, so here the calls and
// their head starts are generated, and each race is a scene of its own.
import calls { Edit, Seen }
import tasks
import server/scenarios
import ./absences { Trip }
import ./berths
import ./corrections
import ./ledger
import ./main { play }
import ./returns { Dispute }
import ./stays { Booking }
import ./testing/calendar { march_dates }
import ./testing/marina { Marina, visit_of }
import ./testing/pages { berth_for }

type Move =
  | enters(Start)
  | lengthens
  | strikes_out
  | comes_back(Start)
  | withdraws
  | grants
  | declines

// These are few, so that the moves often meet.
type Start = Int where 8 <= it <= 11
type Lag = Int where 0 <= it <= 2

// One of Ann's berths, as everyone's screen showed it before the race. She's away from the 1st to
// the 20th, and Puffin has it from the 14th to the 18th.
data Course { berth_id: Text, name: Text, trip: Trip, booking: Booking, dispute: Dispute? }

fn lay_out(marina: Marina, name: Text, is_waiting: Bool) -> Course {
  Marina { manager, ann, dee, .. } = marina
  ann_id = manager.send(Server.berths.particulars(marina.a1)).holder.account_id
  berth_id = manager.send(Server.berths.add(berth_for(name, "Ann", ann_id)))
  ann.send(Server.absences.give(berth_id, march_dates(1, 20)))
  dee.send(Server.stays.enter(berth_id, visit_of("Puffin {name}", march_dates(14, 18))))
  trips = Server.absences.list(berth_id)
  if is_waiting {
    _ = ann.send(Server.absences.change(Seen.of(ann.send(trips)[0]), march_dates(1, 16)))
  }

  waiting = manager.send(Server.returns.waiting())
  Course {
    berth_id,
    name,
    trip: ann.send(trips)[0],
    booking: marina.booking("Puffin {name}"),
    dispute: waiting.first_where(it => it.berth == name)?.dispute,
  }
}

// Returns what the caller is told.
fn make(marina: Marina, course: Course, move: Move) -> Text {
  Marina { manager, ann, dee, .. } = marina
  Course { berth_id, name, trip, booking, dispute } = course
  reply = match (move, dispute) {
    (:enters(day), _) => dee.post_call(
      Server.stays.enter(berth_id, visit_of("Auk {day} {name}", march_dates(day, day + 2)))
    )
    (:lengthens, _) => {
      longer = Edit.of(booking.visit, visit_of(booking.visit.boat, march_dates(11, 19)))
      dee.post_call(Server.corrections.correct(berth_id, booking.id, longer, "Weather"))
    }
    (:strikes_out, _) =>
      dee.post_call(Server.corrections.strike_out(Seen.of(booking), "Not coming"))
    (:comes_back(day), _) =>
      ann.post_call(Server.absences.change(Seen.of(trip), march_dates(1, day + 1)))
    (:withdraws, _) => ann.post_call(Server.absences.withdraw_return(Seen.of(trip)))
    (:grants, some(open)) => manager.post_call(Server.returns.grant(Seen.of(open), [none]))
    (:declines, some(open)) =>
      manager.post_call(Server.returns.decline(Seen.of(open), :call_office, ""))
    (:grants | :declines, none) => return "nothing to answer"
  }

  expect reply.status() < 500
  "{reply.status()} {reply.body}".replace(name, "")
}

data Ending { replies: List<Text>, nights: List<Text>, margin: List<Text> }

fn ending(marina: Marina, course: Course, replies: [Text]) -> Ending {
  sheet = marina.ann.send(Server.ledger.sheet(course.berth_id, none, none)) else never
  Ending {
    replies,
    nights: sheet.nights
      .filter(it => it.use != :home)
      .map(it => "{it.day} {it.use.name} {it.is_asked_back}"),
    // The first note has the berth's name.
    margin: sheet.margin[1..].map(it => "{it.heading}: {it.lines[0].now else ""}"),
  }
}

const orders = [[0, 1, 2], [0, 2, 1], [1, 0, 2], [1, 2, 0], [2, 0, 1], [2, 1, 0]]

test "three calls at once end as they would one after another" (
  moves: [Move; 3],
  lags: [Lag; 3],
  is_waiting: Bool,
) with scenarios {
  set_time_limit(5m)
  play(() => {
    marina = Marina()
    raced = lay_out(marina, "Race", is_waiting)
    replies = simulate(only: [], () => tasks.map_index(3, i => {
      if lags[i] > 0 { scenarios.wait(1ms * lags[i]) }
      make(marina, raced, moves[i])
    }))

    actual = ending(marina, raced, replies)
    var possible = List<Ending>()
    for index, order in orders {
      course = lay_out(marina, "Turn{index}", is_waiting)
      var in_turn = List.filled(3, Text(""))
      for i in order { in_turn[i] = make(marina, course, moves[i]) }
      possible.push(ending(marina, course, in_turn))
      if possible.has(actual) { break }
    }

    expect possible.has(actual)
  })
}
