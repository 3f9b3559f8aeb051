// Which nights a visitor loses when a return is granted.
import calls { Seen }
import test_tabs { BrowserTab, css }
import server/scenarios { TestClient }
import ../share/money { Money, Rate }
import ../share/nights
import ./absences
import ./corrections
import ./harbor_time { Dates }
import ./ledger { Sheet }
import ./main { play }
import ./returns
import ./stays
import ./testing/calendar { june_dates }
import ./testing/marina { Marina, wait_days }
import ./testing/screens { newest_note }

with scenarios

fn sheet(reader: TestClient, berth_id: Str) -> Sheet {
  reader.send(Server.ledger.sheet(berth_id, none, none)) else never
}

fn to_come(holder: TestClient, berth_id: Str) -> Money? {
  sheet(holder, berth_id).summary?.balance.to_come
}

// The credit that the notes after the grant have moved in Ann's margin, by the day of the month.
fn moved_by_grant(marina: Marina) -> List<(Int, Money)> {
  notes = sheet(marina.ann, marina.a1).margin
  granted = notes.find_last_where(note => note.heading == "Early return granted") else never
  shifts = notes[granted..].flat_map(note => copy note.shifts).sorted_by(it => it.night)
  shifts.map(it => (nights.date(it.night).day, it.amount))
}

fn grant_with_no_berth(office: BrowserTab) {
  office.click("Grant the return to A1")
  office.click("Strike out their nights")
}

// Ann is away from 1 to 20 June, and Puffin has her berth from the 1st to the 11th.
fn marina_with_puffin() -> Marina {
  marina = Marina.in_may()
  marina.lend_a1(away: june_dates(1, 20), visit: june_dates(1, 11))
  marina
}

test "leaving a day later takes one night, and the visitor keeps the rest at its own rate"
    with test_tabs {
  play(() => {
    marina = marina_with_puffin()
    marina.set_rate(marina.a1, Rate { fee: 40, share: 40 })
    marina.want_dates(june_dates(2, 20))
    office = marina.manager.open_tab("/returns")
    expect office.texts(css(".clash p"))
      == ["Puffin would lose the night of Tue 1 Jun, and keep 2–11 Jun 2027 (9 nights)."]

    grant_with_no_berth(office)
    expect marina.stays() == ["Puffin A1 2–11"] and marina.booking("Puffin").nightly_fee == 30
    expect to_come(marina.ann, marina.a1) == 108
    expect moved_by_grant(marina) == [(1, -12)]
  })
}

// Ann wants to be away just 3 to 9 June. Bo is away, and Auk has some of his nights.
fn marina_with_both_ends_asked_back(auk_from: Int, auk_to: Int) -> Marina {
  marina = marina_with_puffin()
  marina.want_dates(june_dates(3, 9))
  marina.bo.send(Server.absences.give(marina.b1, june_dates(1, 20)))
  marina.enter("Auk", june_dates(auk_from, auk_to), berth_id: marina.b1)
  marina
}

test "a berth takes the nights lost at both ends, even if it's lent in between" with test_tabs {
  play(() => {
    marina = marina_with_both_ends_asked_back(4, 8)
    office = marina.manager.open_tab("/returns")
    expect office.texts(css(".clash p")) == [
      "Puffin would lose 1–3 Jun 2027 and 9–11 Jun 2027 (4 nights), and keep 3–9 Jun 2027 (6 nights).",
    ]

    office.type("Puffin goes to", "Berth B1")
    office.click("Grant the return to A1")
    expect marina.stays() == ["Puffin B1 1–3", "Puffin A1 3–9", "Auk B1 4–8", "Puffin B1 9–11"]
    expect to_come(marina.ann, marina.a1) == 72 and to_come(marina.bo, marina.b1) == 160
    expect moved_by_grant(marina) == [(1, -12), (2, -12), (9, -12), (10, -12)]
  })
}

test "a berth that's lent on one of the lost nights is neither offered nor accepted"
    with test_tabs {
  play(() => {
    (from, to) = each((10, 12), (2, 4))
    marina = marina_with_both_ends_asked_back(from, to)
    Marina { manager, a1, b1, .. } = marina
    before = (sheet(manager, a1), sheet(manager, b1))
    expect manager.open_tab("/returns").texts(css(".clash option"))
      == ["No berth: strike out the lost nights"]

    expect manager.send(Server.returns.grant(marina.dispute(), [b1])) fails e
      and e.message.contains("B1 already has a visitor")
    expect (sheet(manager, a1), sheet(manager, b1)) == before
    expect marina.trip().waiting is not none and to_come(marina.ann, a1) == 120
  })
}

// Puffin's stay runs over two of Ann's trips, and she asks to end the first on 8 June.
fn marina_with_two_trips() -> Marina {
  marina = Marina.in_may()
  marina.ann.send(Server.absences.give(marina.a1, june_dates(10, 20)))
  marina.lend_a1(away: june_dates(1, 10), visit: june_dates(6, 14))
  marina.want_dates(june_dates(1, 8))
  marina
}

test "nights that are kept on both sides become two stays, each amended by itself" with test_tabs {
  play(() => {
    marina = marina_with_two_trips()
    Marina { manager, dee, ann, a1, .. } = marina
    expect to_come(ann, a1) == 96
    grant_with_no_berth(manager.open_tab("/returns"))
    expect marina.stays() == ["Puffin A1 6–8", "Puffin A1 10–14"] and to_come(ann, a1) == 72
    expect moved_by_grant(marina) == [(8, -12), (9, -12)]

    home = ann.open_tab("/berths/{a1}?month=2027-06")
    home.click("Fri 11 Jun")
    expect newest_note(home) == [
      "Visitor corrected",
      "6–14 Jun 2027, 8 nights",
      "6–8 Jun 2027 and 10–14 Jun 2027, 6 nights",
      "Harbor Manager, manager, 20 May 2027, 09:00",
    ]

    second = copy dee.send(Server.stays.list(2027)).rows[1].booking
    dee.send(Server.corrections.strike_out(Seen.of(second), "Not coming back"))
    expect marina.stays() == ["Puffin A1 6–8"] and to_come(ann, a1) == 24
  })
}

test "a visitor keeps the nights that another return is still waiting for" {
  play(() => {
    marina = marina_with_two_trips()
    _ = marina.ann.send(Server.absences.change(Seen.of(marina.trip()), june_dates(12, 20)))
    marina.manager.send(Server.returns.grant(marina.dispute(), [none]))
    expect marina.stays() == ["Puffin A1 6–8", "Puffin A1 10–14"]
    marina.manager.send(Server.returns.grant(marina.dispute(), [none]))
    expect marina.stays() == ["Puffin A1 6–8", "Puffin A1 12–14"]
  })
}

test "a trip that's called off leaves its visitor no nights" with test_tabs {
  play(() => {
    marina = marina_with_puffin()
    marina.want_dates(none)
    office = marina.manager.open_tab("/returns")
    expect office.texts(css(".clash p"))
      == ["Puffin would lose 1–11 Jun 2027 (10 nights), and keep no nights."]

    grant_with_no_berth(office)
    expect marina.stays().is_empty()
  })
}

test "leaving later isn't granted once the first of the lost nights has passed" {
  play(() => {
    marina = marina_with_puffin()
    marina.want_dates(june_dates(3, 20))
    wait_days(13)
    expect marina.manager.send(Server.returns.grant(marina.dispute(), [none])) fails e
      and e.message.contains("The night of Tue 1 Jun has passed")
    expect marina.trip().waiting is not none and marina.stays() == ["Puffin A1 1–11"]
  })
}

// ## Drawn returns, against a model that goes a night at a time. A day is its number in June.

type Start = Int where 1 <= it <= 12
type Length = Int where 1 <= it <= 12

data Run { from: Start, count: Length }

fn Run.has(self, day: Int) -> Bool { @from <= day < @from + @count }
fn Run.dates(self) -> Dates { june_dates(@from, @from + @count) }

// As `Marina.stays` lists them, if Puffin has the berth on just these nights.
fn puffins_stays(berth: Str, days: [Int]) -> List<Text> {
  arrivals = days.filter(day => not days.has(day - 1))
  departures = days.filter(day => not days.has(day + 1)).map(day => day + 1)
  List.filled_by(arrivals.size, i => "Puffin {berth} {arrivals[i]}–{departures[i]}")
}

// Ann is away all month, in three trips, and wants less of the one from the 4th to the 12th.
test "a grant takes just the nights asked back, and moves them if B1 is free on those" (
  puffin: Run,
  wanted: Run?,
  auk_night: Start,
  is_moved: Bool,
) {
  set_time_limit(5m)
  play(() => {
    marina = Marina.in_may()
    Marina { manager, ann, bo, a1, b1, .. } = marina
    for (from, to) in [(1, 4), (4, 12), (12, 30)] {
      ann.send(Server.absences.give(a1, june_dates(from, to)))
    }

    bo.send(Server.absences.give(b1, june_dates(1, 30)))
    marina.enter("Puffin", puffin.dates())
    marina.enter("Auk", june_dates(auk_night, auk_night + 1), berth_id: b1)

    june = List.filled_by(30, i => i + 1)
    away = june.filter(day => 4 <= day < 12 and wanted?.has(day) == true)
    new_dates = away.first().map(first => june_dates(first, first + away.size))
    nights_lent = june.filter(day => puffin.has(day))
    lost = nights_lent.filter(day => 4 <= day < 12 and not away.has(day))
    trip = Seen.of(ann.send(Server.absences.list(a1))[1])
    expect (ann.send(Server.absences.change(trip, new_dates)) is :written) == lost.is_empty()
    if lost.is_empty() { return }

    new_berth = if is_moved { some(copy b1) } else { none }
    reply = manager.post_call(Server.returns.grant(marina.dispute(), [new_berth]))
    is_refused = is_moved and lost.has(auk_night)
    expect reply.status() == if is_refused { 400 } else { 200 }

    kept = nights_lent.filter(day => is_refused or not lost.has(day))
    moved = lost.filter(_ => is_moved and not is_refused)
    expect marina.stays().filter(it => it.starts_with("Puffin")).sorted()
      == (puffins_stays("A1", kept) + puffins_stays("B1", moved)).sorted()
    expect to_come(ann, a1) == Money.units(1200 * kept.size)
    expect to_come(bo, b1) == Money.units(2500 + 1500 * moved.size)
    if not is_refused {
      expect moved_by_grant(marina) == lost.map(day => (day, Money.units(-1200)))
    }
  })
}

test "a stay can be left in three parts" {
  play(() => {
    marina = Marina.in_may()
    for (from, to) in [(4, 12), (12, 30)] {
      marina.ann.send(Server.absences.give(marina.a1, june_dates(from, to)))
    }

    marina.lend_a1(away: june_dates(1, 4), visit: june_dates(2, 14))
    trip = Seen.of(marina.ann.send(Server.absences.list(marina.a1))[1])
    _ = marina.ann.send(Server.absences.change(trip, june_dates(6, 9)))
    marina.manager.send(Server.returns.grant(marina.dispute(), [none]))
    expect marina.stays() == ["Puffin A1 2–4", "Puffin A1 6–9", "Puffin A1 12–14"]
  })
}
