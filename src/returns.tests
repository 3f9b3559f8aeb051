import tasks
import test_tabs { css }
import server/scenarios
import ./absences { Outcome }
import ./berths
import ./entries { EarlyReturn }
import ./main { play }
import ./stays
import ./testing/calendar { march_dates, march_nights, october_dates }
import ./testing/marina { Marina, visit_of, wait_days }
import ./testing/pages { berth_for }

with scenarios

fn come_back(marina: Marina, day: Int) -> Outcome {
  marina.ann.send(Server.absences.change(Seen.of(marina.trip()), march_dates(1, day)))
}

test "an early return that clashes waits, and leaves both entries as they were" {
  play(() => {
    marina = Marina.with_clash()
    expect marina.trip().nights == march_nights(1, 20)
    expect marina.trip().waiting == EarlyReturn { wanted: march_nights(1, 3) }
    expect marina.stays() == ["Puffin A1 2–9"]
    expect marina.enter("Skua", march_dates(12, 14)) fails e
      and e.message.contains("has asked to be back")
  })
}

test "a return on the day that the visitor leaves needs nobody, and replaces one that waited" {
  play(() => {
    marina = Marina.with_clash()
    expect come_back(marina, 9) == :written
    expect marina.trip().nights == march_nights(1, 9)
    expect marina.manager.send(Server.returns.waiting()).is_empty()
  })
}

test "granting a return moves one visitor and sends another away, or else does nothing" {
  play(() => {
    marina = Marina.with_holders_away()
    marina.enter("Skua", march_dates(12, 14))
    marina.enter("Puffin", march_dates(2, 9))
    marina.enter("Auk", march_dates(13, 15), berth_id: marina.b1)
    _ = come_back(marina, 3)
    expect marina.manager.send(Server.returns.grant(marina.dispute(), [
      marina.b1,
      marina.b1,
    ])) fails e and e.message == "B1 already has a visitor on the night of Sat 13 Mar."
    expect marina.stays() == ["Puffin A1 2–9", "Skua A1 12–14", "Auk B1 13–15"]

    marina.manager.send(Server.returns.grant(marina.dispute(), [marina.b1, none]))
    expect marina.stays() == ["Puffin A1 2–3", "Puffin B1 3–9", "Auk B1 13–15"]
    expect marina.trip().nights == march_nights(1, 3) and marina.trip().waiting is none
  })
}

test "a late answer can't take away nights that were really lent" {
  play(() => {
    marina = Marina.with_clash()
    wait_days(3)
    expect marina.manager.send(Server.returns.grant(marina.dispute(), [none])) fails e
      and e.message.contains("Wed 3 Mar has passed")
    marina.correct("Puffin", march_dates(2, 3))
    marina.manager.send(Server.returns.grant(marina.dispute(), []))
    expect marina.trip().nights == march_nights(1, 3)
  })
}

test "declining changes neither entry" (reply: Reply) {
  play(() => {
    marina = Marina.with_clash()
    marina.manager.send(Server.returns.decline(marina.dispute(), reply, ""))
    expect marina.trip().nights == march_nights(1, 20) and marina.trip().waiting is none
    expect marina.stays() == ["Puffin A1 2–9"]
  })
}

test "an answer is refused if the stay has changed, or the return was withdrawn" {
  play(() => {
    marina = Marina.with_clash()
    granting = Server.returns.grant(marina.dispute(), [none])
    marina.correct("Puffin", march_dates(2, 6))
    expect marina.manager.send(granting) fails e and e.code == "changed_elsewhere"
    marina.ann.send(Server.absences.withdraw_return(Seen.of(marina.trip())))
    expect marina.manager.send(granting) fails e and e.message.contains("answered or withdrawn")
  })
}

test "only the manager answers a return" {
  play(() => {
    marina = Marina.with_clash()
    for other in [copy marina.ann, copy marina.dee] {
      expect other.send(Server.returns.waiting()) fails e and e.kind is :forbidden
      expect other.send(Server.returns.grant(marina.dispute(), [none])) fails e
        and e.kind is :forbidden
      expect other.send(Server.returns.decline(marina.dispute(), :call_office, "")) fails e
        and e.kind is :forbidden
    }
  })
}

test "if a return and a visitor are entered at once, one is refused or the return waits" {
  play(() => {
    marina = Marina.with_holders_away()
    coming_back = Server.absences.change(Seen.of(marina.trip()), march_dates(1, 3))
    entering = Server.stays.enter(marina.a1, visit_of("Puffin", march_dates(2, 9)))
    simulate(only: [], () => {
      _ = tasks.map_index(2, i => {
        if i == 0 { marina.ann.post_call(coming_back) } else { marina.dee.post_call(entering) }
      })

      is_lent = not marina.stays().is_empty()
      expect marina.trip().nights == march_nights(1, if is_lent { 20 } else { 3 })
      expect (marina.trip().waiting is not none) == is_lent
    })
  })
}

test "a berth isn't handed over while a return is waiting" {
  play(() => {
    Marina { manager, a1, .. } = Marina.with_clash()
    holder = manager.send(Server.berths.particulars(a1)).holder
    expect manager.send(Server.berths.hand_over(a1, Seen.of(holder), holder)) fails e
      and e.message == "An early return is waiting on this berth. Answer it first."
  })
}

type Leaving = Int where 1 <= it <= 22
type Length = Int where 1 <= it <= 6

// A u8 picks one of Ann's trips.
type Way = gives | manager_gives | changes(u8)
data Plan { way: Way, from: Leaving, count: Length }
type Plans = List<Plan> where it.size <= 8

test "dates are taken just when no other trip has or wants them, and every return can be granted" (
  plans: Plans,
) {
  set_time_limit(5m)
  play(() => {
    marina = Marina()
    Marina { ann, manager, a1, .. } = marina
    for from in [6, 16] {
      marina.lend_a1(away: march_dates(from, from + 3), visit: march_dates(from, from + 3))
    }

    for plan in [Plan { way: :changes(0), from: 11, count: 6 }] + plans {
      Plan { way, from, count } = plan
      var others = ann.send(Server.absences.list(a1))
      (away, wanted) = (march_dates(from, from + count), march_nights(from, from + count))
      reply = match way {
        :gives => ann.post_call(Server.absences.give(a1, away))
        :manager_gives => manager.post_call(Server.absences.give_for_holder(a1, 0, away))
        :changes(pick) => {
          trip = Seen.of(others.remove(Int(pick) % others.size))
          ann.post_call(Server.absences.change(trip, away))
        }
      }

      is_taken =
        others.any(it => it.nights.overlaps(wanted) or it.waiting?.wanted?.overlaps(wanted) == true)
      expect reply.status() == if is_taken { 400 } else { 200 }
    }

    for _ in manager.send(Server.returns.waiting()) {
      seen = marina.dispute()
      manager.send(Server.returns.grant(seen, seen.value.clashes.map(_ => none)))
    }
  })
}

// ## Through the page

test "the manager moves the visitor and grants the return, and the holder's open page follows"
    with test_tabs {
  play(() => {
    marina = Marina.with_clash()
    (office, home) = (marina.manager.open_tab("/returns"), marina.ann.open_tab("/"))
    expect home.texts(css(".stats dd")) == ["€0.00", "€0.00", "€0.00", "0", "€84.00"]
    expect office.texts(css("nav .count, .dispute p")) == [
      "1",
      "Ann of Ann's boat asks to be back on Wed 3 Mar instead of Sat 20 Mar.",
      "Puffin would lose 3–9 Mar 2027 (6 nights), and keep the night of Tue 2 Mar.",
    ]

    office.type("Puffin goes to", "Berth B1")
    office.click("Grant the return to A1")
    expect office.is_visible("Nobody is waiting for an answer.")
    expect marina.stays() == ["Puffin A1 2–3", "Puffin B1 3–9"]
    expect scenarios.becomes_true(
      15s,
      () => home.texts(css(".stats dd")) == ["€0.00", "€0.00", "€0.00", "0", "€12.00"],
    )
  })
}

test "the manager is asked before a visitor is left without a berth" with test_tabs {
  play(() => {
    marina = Marina.with_clash()
    office = marina.manager.open_tab("/returns")
    office.click("Grant the return to A1")
    expect marina.stays() == ["Puffin A1 2–9"]
    office.click("Strike out their nights")
    expect marina.stays() == ["Puffin A1 2–3"]
  })
}

test "the screen says how many berths could take each stay, with its list unopened" with test_tabs {
  play(() => {
    marina = Marina.in_october()
    Marina { manager, ann, bo, a1, b1, .. } = marina
    ann.send(Server.absences.give(a1, october_dates(10, 20)))
    marina.enter("Skua", october_dates(12, 16))
    _ = ann.send(Server.absences.change(Seen.of(marina.trip()), october_dates(10, 14)))
    office = manager.open_tab("/returns")
    says = css(".clash small")
    expect office.texts(says) == ["No berth could take Skua."]

    bo.send(Server.absences.give(b1, october_dates(14, 18)))
    expect scenarios.becomes_true(15s, () => office.texts(says) == ["1 berth could take Skua."])

    c1 = manager.send(Server.berths.add(berth_for("C1", "Cy", none)))
    manager.send(Server.absences.give(c1, october_dates(14, 16)))
    expect scenarios.becomes_true(15s, () => office.texts(says) == ["2 berths could take Skua."])

    // A berth that's taken after it was chosen stays in the list, but isn't counted.
    office.type("Skua goes to", "Berth B1")
    marina.enter("Auk", october_dates(15, 16), berth_id: b1)
    expect scenarios.becomes_true(15s, () => office.texts(says) == ["1 berth could take Skua."])
  })
}
