// Plays a generated fortnight against the real server, with everyone making mistakes, and then
// reads the book back.
import calls { CallError, Seen }
import server/scenarios
import ../share/nights
import ./absences
import ./corrections { change_dates }
import ./credit { Balance }
import ./ledger { Sheet }
import ./main { play }
import ./marina { Marina, march_dates, wait_days }
import ./page { march }
import ./returns
import ./statements
import ./stays

type When = Int where 1 <= it <= 12
type Nights = Int where 1 <= it <= 4

type Happening =
  | arrives(When, Nights)
  | corrected(When, Nights)
  | moved(Nights)
  | struck_out
  | comes_back(When)
  | granted(is_moved: Bool)
  | declined
  | day_ends

fn happen(marina: Marina, index: Int, happening: Happening) {
  Marina { ann, dee, manager, b1, .. } = marina
  latest = dee.send(Server.stays.list(none)).rows.last()?.booking
  dispute = manager.send(Server.returns.waiting()).first()?.dispute
  match (happening, latest, dispute) {
    (:arrives(from, count), _, _) => marina.enter("Boat {index}", from, from + count)
    (:corrected(from, count), some(stay), _) =>
      change_dates(marina, stay.visit.boat, from, from + count)
    (:moved(night), some(stay), _) => {
      day = stay.visit.dates.from.plus_days(night - 1) else never
      dee.send(Server.corrections.move(Seen.of(stay), day, b1, "Swell"))
    }
    (:struck_out, some(stay), _) =>
      dee.send(Server.corrections.strike_out(Seen.of(stay), "Never came"))
    (:comes_back(day), _, _) =>
      _ = ann.send(Server.absences.change(Seen.of(marina.trip()), march_dates(1, day + 1)))
    (:granted(is_moved), _, some(open)) => {
      new_berths: List<Text?> = open.clashes.map(_ => if is_moved { some(copy b1) } else { none })
      manager.send(Server.returns.grant(Seen.of(open), new_berths))
    }
    (:declined, _, some(open)) => manager.send(Server.returns.decline(Seen.of(open), ""))
    (:day_ends, _, _) => wait_days(1)
    else => {}
  }
}

fn anns_sheet(marina: Marina, day: Int? = none) -> Sheet {
  as_of = day.map(number => nights.date(march(number)))
  marina.manager.send(Server.ledger.sheet(marina.a1, none, as_of))
    else panic("it opened on the 1st")
}

// This goes by the dockhand's register alone, at €12.00 a night.
fn counted_by_hand(marina: Marina, berth: Str, today: Int) -> Balance {
  var balance = Balance {}
  for row in marina.dee.send(Server.stays.list(none)).rows.filter(it => it.berth == berth) {
    for night in row.booking.visit.dates.from.day..row.booking.visit.dates.to.day {
      if night < today { balance.owed += 12 } else { balance.to_come += 12 }
    }
  }

  balance
}

fn check_season(happenings: [Happening]) {
  marina = Marina.with_holders_away()
  var closings = List<Sheet>()
  for index, happening in happenings {
    before = anns_sheet(marina)
    if happening == :day_ends { closings.push(before) }
    happen(marina, index, happening) catch CallError(refusal) {
      expect refusal.kind is :invalid and anns_sheet(marina) == before
    }

    if happening is :comes_back(_) { expect anns_sheet(marina).summary == before.summary }
  }

  for index, closing in closings {
    expect anns_sheet(marina, day: index + 1) == Sheet { ..closing, is_earlier: true }
    check_statements(marina, index + 1, closings.size + 1)
  }
}

fn check_statements(marina: Marina, day: Int, today: Int) {
  reckoning = marina.manager.send(Server.statements.reckoning(none, nights.date(march(day)), none))
  for statement in reckoning.statements {
    passed = Balance { owed: statement.since_passed, to_come: -statement.since_passed }
    var sum = plus(statement.then, passed)
    for correction in statement.corrections { sum = plus(sum, correction.moved) }
    expect sum == statement.now and sum == counted_by_hand(marina, statement.berth, today)
  }
}

fn plus(a: Balance, b: Balance) -> Balance {
  Balance { owed: a.owed + b.owed, to_come: a.to_come + b.to_come }
}

type Fortnight = List<Happening> where it.size <= 14

test "every earlier day reads as it did then, and the notes since lead to the nights really lent" (
  happenings: Fortnight,
) with scenarios {
  set_time_limit(10m)
  opening: List<Happening> = [:arrives(2, 4), :arrives(8, 3), :day_ends]
  play(() => check_season(opening + happenings))
}
