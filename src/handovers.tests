// Whose nights are whose, when news of dates away arrives after a berth has changed hands.
import calls { Seen }
import test_tabs { BrowserTab, css }
import server/scenarios { TestClient }
import ./absences
import ./berths
import ./corrections
import ./main { play }
import ./returns
import ./credit_rows
import ./testing/accounts { signed_in }
import ./testing/calendar { february_dates, march, march_dates, may, may_dates }
import ./testing/marina { Marina, set_clock_to, wait_days }
import ./testing/pages { berth_for }

with scenarios

test "a former holder can't be given nights from after the handover" {
  play(() => {
    marina = Marina.handed_to_bo()
    wait_days(6)
    giving = Server.absences.give_for_holder(marina.a1, 0, march_dates(6, 9))
    expect marina.manager.send(giving) fails e
      and e.message
        == "A former holder's dates away have to be over by the handover, on 4 Mar 2027."
  })
}

test "a new holder can't be given nights from before the last one's trip" {
  play(() => {
    marina = Marina.handed_to_bo()
    expect marina.manager.send(
      Server.absences.give_for_holder(marina.a1, 1, february_dates(20, 25))
    ) fails e and e.message == "The berth was another holder's then. Check whose dates these are."
  })
}

test "new dates that waited can't be granted once they're in the next holder's time" {
  play(() => {
    marina = Marina()
    Marina { manager, dee, a1, .. } = marina
    manager.send(Server.absences.give(a1, february_dates(19, 21)))
    marina.enter("Auk", february_dates(19, 21))
    anns_trip = marina.trip()
    marina.hand_a1_to("Cy")
    expect manager.send(Server.absences.change(Seen.of(anns_trip), february_dates(26, 27)))
      == :waits_for_manager
    manager.send(Server.absences.give_for_holder(a1, 1, february_dates(23, 25)))
    dee.send(Server.corrections.strike_out(Seen.of(marina.booking("Auk")), "Never came"))
    dispute = Seen.of(manager.send(Server.returns.waiting())[0].dispute)
    expect manager.send(Server.returns.grant(dispute, [])) fails e
      and e.message.contains("another holder's then")
  })
}

// ## Choosing whose dates they are

// It's 20 May. Ann's last trip was from the 1st to the 5th, and A1 went to Cy on the 15th.
fn marina_after_handover() -> Marina {
  set_clock_to(may(15))
  marina = Marina()
  marina.manager.send(Server.absences.give(marina.a1, may_dates(1, 5)))
  marina.hand_a1_to("Cy")
  wait_days(5)
  marina
}

fn form_for(marina: Marina, from: Int, to: Int) -> BrowserTab {
  tab = marina.manager.open_tab("/berths/{marina.a1}")
  tab.click("Give dates away")
  tab.type("Leaving on", "2027-05-{from}")
  tab.type("Back on", "2027-05-{to}")
  tab
}

// Each of A1's holders, with what they have earned and what's to come.
fn credits(marina: Marina) -> List<Text> {
  found = marina.manager.send(Server.credit_rows.reckoning(2027, none, marina.a1)).rows
  found.map(it => "{it.holder} {it.now.earned} {it.now.to_come}")
}

test "dates from before the handover can't be signed until a holder is chosen" with test_tabs {
  (choice, expected): (Str, List<Text>) =
    each(("Ann (former)", ["Ann (former) 24.00 0.00", "Cy 0.00 0.00"]), ("Cy", ["Cy 24.00 0.00"]))
  play(() => {
    marina = marina_after_handover()
    tab = form_for(marina, 10, 12)
    expect tab.texts(css("option:checked")) == ["Choose a holder"]
    tab.click("Sign the book")
    expect tab.count(css(".field-error")) == 1
    expect marina.manager.send(Server.absences.list(marina.a1)).size == 1

    tab.type("Whose dates", choice)
    tab.click("Sign the book")
    marina.enter("Puffin", may_dates(10, 12))
    expect credits(marina) == expected
  })
}

test "dates from the day of the handover on are the new holder's, with no choice" with test_tabs {
  (from, to, expected) = each((25, 28, "Cy 0.00 36.00"), (15, 17, "Cy 24.00 0.00"))
  play(() => {
    marina = marina_after_handover()
    tab = form_for(marina, 14, to)
    expect tab.texts(css("option:checked")) == ["Choose a holder"]
    tab.type("Leaving on", "2027-05-{from}")
    expect tab.texts(css("option:checked")) == ["Cy"]
    tab.click("Sign the book")
    marina.enter("Puffin", may_dates(from, to))
    expect credits(marina) == [expected]
  })
}

test "the server takes no dates from before the latest handover without a holder" {
  play(() => {
    marina = marina_after_handover()
    marina.hand_a1_to("Di")
    expect marina.manager.send(Server.absences.give(marina.a1, may_dates(19, 22))) fails e
      and e.message
        == "These dates begin before the handover on 20 May 2027. Choose whose they are."
    expect marina.manager.send(
      Server.absences.give_for_holder(marina.a1, 3, may_dates(19, 22))
    ) fails e and e.kind is :not_found
    marina.manager.send(Server.absences.give(marina.a1, may_dates(20, 22)))
  })
}

// ## Generated news. A day is its number in March.

type Whose = Int where 0 <= it <= 2
type Start = Int where 1 <= it <= 10
type Length = Int where 1 <= it <= 3

data Away { tenure: Whose, from: Start, count: Length }

// It comes as new dates, or as a change to that holder's first ones.
data News { away: Away, is_change: Bool }

const handover_days = [4, 8]

// Whether each of them can have held the berth then, in turn. A handover may have been written
// down late.
fn could_all_be_true(trips: [Away]) -> Bool {
  every i, trip in trips {
    back = trip.from + trip.count
    back <= (handover_days.get(trip.tenure) else back) and every j, other in trips {
      i == j or other.from < trip.from or (back <= other.from and trip.tenure <= other.tenure)
    }
  }
}

fn is_taken(manager: TestClient, berth_id: Text, away: Away, replaced: Away?) -> Bool {
  dates = march_dates(away.from, away.from + away.count)
  reply = if replaced is some(standing) {
    trips = manager.send(Server.absences.list(berth_id))
    trip = trips.first_where(it => it.nights.from == march(standing.from).day_number()) else never
    manager.post_call(Server.absences.change(Seen.of(trip), dates))
  } else if away.tenure < handover_days.size or away.from < handover_days[1] {
    manager.post_call(Server.absences.give_for_holder(berth_id, away.tenure, dates))
  } else {
    manager.post_call(Server.absences.give(berth_id, dates))
  }

  expect reply.status() is 200 | 400
  reply.status() == 200
}

test "late dates away are taken exactly when that holder can have had the berth" (
  tidings: [News; 24],
) {
  set_time_limit(5m)
  play(() => {
    (manager, berth) = (signed_in("manager"), berth_for("A1", "Ann", none))
    a1 = manager.send(Server.berths.add(berth))
    for day in 1..12 {
      if handover_days.has(day) {
        manager.send(Server.berths.hand_over(a1, Seen.of(berth.holder), berth.holder))
      }

      scenarios.wait(24h, jumps: 2)
    }

    var trips = List<Away>()
    for news in tidings {
      index = trips.find_where(it => news.is_change and it.tenure == news.away.tenure)
      var wanted = copy trips
      replaced = index.map(i => wanted.remove(i))
      wanted.push(news.away)
      expect is_taken(manager, a1, news.away, replaced) == could_all_be_true(wanted)
      if could_all_be_true(wanted) { trips = wanted }
    }
  })
}
