import test_tabs { BrowserTab, css }
import server/scenarios { anonymous, kill, start, wait }
import ./berths
import ./main { play }
import ./returns
import ./testing/calendar { date, dates_between, february, march, march_dates, march_nights }
import ./testing/marina { Marina, wait_days, wait_until }

with scenarios

test "a holder gives dates, changes them and calls them off" {
  play(() => {
    marina = Marina()
    Marina { ann, a1, .. } = marina
    ann.send(Server.absences.give(a1, march_dates(5, 20)))
    expect ann.send(Server.absences.change(Seen.of(marina.trip()), march_dates(6, 12))) == :written
    expect marina.trip().nights == march_nights(6, 12)
    expect ann.send(Server.absences.change(Seen.of(marina.trip()), none)) == :written
    expect ann.send(Server.absences.list(a1)).is_empty()
  })
}

test "mistaken dates are refused in plain words" {
  play(() => {
    Marina { ann, a1, .. } = Marina()
    ann.send(Server.absences.give(a1, march_dates(5, 20)))
    mistakes: List<(Dates, Text)> = [
      (march_dates(25, 25), "The second date has to be after the first."),
      (march_dates(19, 25), "That overlaps other dates away, 5–20 Mar 2027."),
      (
        dates_between(march(25), date("2028-03-26")),
        "That's more than a year. Check the dates, or enter it in parts.",
      ),
      (
        dates_between(date("2273-07-28"), date("2273-07-29")),
        "The book runs from 2000 to 2099. Check the year.",
      ),
      (
        dates_between(february(28), march(3)),
        "The night of Sun 28 Feb has passed. Ask the manager to enter it for you.",
      ),
    ]

    for (away, message) in mistakes {
      expect ann.send(Server.absences.give(a1, away)) fails e and e.message == message
    }
  })
}

test "a holder can report a return late, but only the manager adds nights that have passed" {
  play(() => {
    marina = Marina()
    Marina { ann, manager, a1, .. } = marina
    ann.send(Server.absences.give(a1, march_dates(1, 10)))
    wait_days(3)
    expect ann.send(Server.absences.change(Seen.of(marina.trip()), march_dates(1, 2))) == :written
    staying_out = Server.absences.change(Seen.of(marina.trip()), march_dates(1, 6))
    expect ann.send(staying_out) fails e and e.message.contains("Tue 2 Mar has passed")
    expect manager.send(staying_out) == :written
  })
}

test "dates that have changed since they were seen aren't changed again" {
  play(() => {
    marina = Marina()
    marina.ann.send(Server.absences.give(marina.a1, march_dates(5, 20)))
    seen = Seen.of(marina.trip())
    _ = marina.manager.send(Server.absences.change(seen, march_dates(5, 25)))
    expect marina.ann.send(Server.absences.change(seen, none)) fails e
      and e.code == "changed_elsewhere"
  })
}

test "another holder, a dockhand and a stranger can't touch a holder's dates" {
  play(() => {
    marina = Marina()
    Marina { ann, bo, dee, a1, .. } = marina
    ann.send(Server.absences.give(a1, march_dates(5, 20)))
    giving = Server.absences.give(a1, march_dates(22, 25))
    calling_off = Server.absences.change(Seen.of(marina.trip()), none)
    expect bo.send(Server.absences.list(a1)) fails e and e.kind is :not_found
    expect bo.send(giving) fails e and e.kind is :not_found
    expect bo.send(calling_off) fails e and e.kind is :not_found
    expect dee.send(giving) fails e and e.kind is :forbidden
    expect dee.send(calling_off) fails e and e.kind is :forbidden
    expect anonymous().send(giving) fails e and e.kind is :signed_out
  })
}

test "dates are given once, even if they're sent again after the server is killed" {
  play(() => {
    Marina { ann, a1, .. } = Marina()
    same_call = ann.with_header("idempotency-key", "k1")
    same_call.send(Server.absences.give(a1, march_dates(5, 20)))
    kill()
    start([])
    same_call.send(Server.absences.give(a1, march_dates(5, 20)))
    expect ann.send(Server.absences.list(a1)).size == 1
  })
}

test "a berth changes hands only once its holder is back, and the next sees none of their dates" {
  play(() => {
    Marina { ann, bo, manager, a1, b1, .. } = Marina()
    ann.send(Server.absences.give(a1, march_dates(1, 2)))
    from = manager.send(Server.berths.particulars(a1)).holder
    to = manager.send(Server.berths.particulars(b1)).holder
    handing_over = Server.berths.hand_over(a1, Seen.of(from), to)
    expect manager.send(handing_over) fails e and e.message.contains("1–2 Mar 2027 aren't over")
    wait_days(1)
    manager.send(handing_over)
    expect bo.send(Server.absences.list(a1)).is_empty()

    anns_trip = Seen.of(manager.send(Server.absences.list(a1))[0])
    expect bo.send(Server.absences.change(anns_trip, none)) fails e and e.kind is :not_found
  })
}

// ## Through the page

test "a holder gives dates once whatever the network does, and then changes and calls them off"
    with test_tabs {
  play(() => {
    marina = Marina()
    tab = marina.ann.open_tab("/berths/{marina.a1}")
    tab.click("Dates away")
    expect tab.is_visible("No dates away have been given yet.")
    tab.click("Give dates away")
    tab.type("Leaving on", "2027-03-05")
    tab.type("Back on", "2027-03-04")
    tab.click("Sign the book")
    expect tab.is_visible("The second date has to be after the first.")

    tab.type("Back on", "2027-03-20")
    tab.set_network(:lost_reply(1))
    tab.click("Sign the book")
    wait(45s)
    expect tab.texts(css(".trips b, .trips small")) == ["5–20 Mar 2027", "15 nights, still to come"]

    tab.click("Change 5–20 Mar 2027")
    tab.type("Leaving on", "2027-03-01")
    tab.click("Sign the book")
    expect tab.texts(css(".trips b, .trips small")) == ["1–20 Mar 2027", "19 nights, away now"]
    tab.click("Call off 1–20 Mar 2027")
    tab.click("Call it off")
    expect tab.is_visible("No dates away have been given yet.")
  })
}

test "a holder is told that a clashing return waits, and can withdraw it" with test_tabs {
  play(() => {
    marina = Marina.with_holders_away()
    tab = marina.ann.open_tab("/berths/{marina.a1}")
    tab.click("Dates away")
    tab.click("Return early from 1–20 Mar 2027")
    tab.type("Back on", "2027-03-06")
    marina.enter("Puffin", march_dates(5, 8))
    tab.click("Sign the book")
    expect tab.has_text(css(".waiting"), "to be back on Sat 6 Mar instead of Sat 20 Mar")
    expect tab.texts(css(".trips b")) == ["1–20 Mar 2027"]
    tab.click("Withdraw")
    expect tab.count(css(".waiting")) == 0 and marina.trip().waiting is none
  })
}

test "coming back early can't make a trip longer" with test_tabs {
  play(() => {
    marina = Marina.with_holders_away()
    tab = say_back_on(marina, "2027-04-06")
    expect marina.trip().nights == march_nights(1, 20)
    expect tab.is_visible("Choose a day before Sat 20 Mar. To stay away longer, change the dates.")
  })
}

test "coming back early doesn't withdraw a later day of leaving that waits" with test_tabs {
  play(() => {
    marina = Marina.with_holders_away()
    marina.enter("Puffin", march_dates(2, 9))
    _ = marina.ann.send(Server.absences.change(Seen.of(marina.trip()), march_dates(3, 20)))
    _ = say_back_on(marina, "2027-03-15")
    expect marina.trip().waiting == EarlyReturn { wanted: march_nights(3, 15) }
  })
}

test "a new day to be back frees just the nights from the holder's own day of leaving until then"
    with test_tabs {
  set_time_limit(5m)
  (leaving, back) = each((1, 20), (3, 20), (1, 6), (3, 6))
  (button, day) = (each("Return early from", "Change"), each(2, 8, 15, 20, 25))
  play(() => {
    marina = Marina.with_holders_away()
    marina.enter("Puffin", march_dates(2, 9))
    _ = marina.ann.send(Server.absences.change(Seen.of(marina.trip()), march_dates(leaving, back)))
    _ = say_back_on(marina, "2027-03-{day.zero_pad(2)}", button: button)

    is_taken = leaving < day and (day < 20 or button == "Change")
    trip = marina.trip()
    expect (trip.waiting?.wanted else trip.nights)
      == march_nights(leaving, if is_taken { day } else { back })
  })
}

// Ann is away from the 10th to the 20th, Puffin has the 15th to the 18th, and her change to 5–12
// waits.
fn marina_with_waiting_return() -> Marina {
  marina = Marina()
  marina.lend_a1(away: march_dates(10, 20), visit: march_dates(15, 18))
  marina.want_dates(march_dates(5, 12))
  marina
}

test "coming back early goes by the book's day of leaving, and not an earlier one that waits"
    with test_tabs {
  (today, day, booked, waiting) = each(
    (1, 19, (10, 19), none),
    (1, 8, (10, 20), some((5, 12))),
    (11, 19, (10, 19), none),
    (11, 13, (10, 20), some((10, 13))),
  )
  play(() => {
    marina = marina_with_waiting_return()
    wait_until(march(today))
    tab = say_back_on(marina, "2027-03-{day.zero_pad(2)}")
    expect marina.trip().nights == march_nights(booked.0, booked.1)
    expect marina.trip().waiting?.wanted == waiting.map(((from, to)) => march_nights(from, to))
    expect tab.is_visible("Choose a day after Wed 10 Mar, or call the trip off.") == (day == 8)
  })
}

test "the form for coming back early says which day of leaving it goes by" with test_tabs {
  (leaving, told) = each(
    (5, "Wednesday 10 March 2027, as in the book."),
    (11, "Thursday 11 March 2027, which is waiting for the manager."),
  )
  play(() => {
    marina = marina_with_waiting_return()
    marina.want_dates(march_dates(leaving, 12))
    tab = marina.ann.open_tab("/")
    tab.click("Dates away")
    tab.click("Return early from 10–20 Mar 2027")
    expect tab.is_visible("This goes by leaving on {told}")
  })
}

test "coming back early adds no night from a waiting return that wants a longer trip" {
  play(() => {
    marina = marina_with_waiting_return()
    marina.want_dates(march_dates(16, 25))
    expect come_back_on(marina, 21) fails e
      and e.message.starts_with("Choose a day before Sun 21 Mar.")
    expect come_back_on(marina, 20) == :waits_for_manager
    expect marina.trip().waiting?.wanted == march_nights(16, 20)

    marina.want_dates(march_dates(20, 25))
    for day in [19, 20, 22] {
      expect come_back_on(marina, day) fails e and e.message.contains("are after this trip")
    }
  })
}

test "a night that a waiting return wants goes to no other trip, so it can be granted" {
  play(() => {
    marina = marina_with_waiting_return()
    Marina { ann, manager, a1, .. } = marina
    refusal = "That overlaps dates that are waiting for the manager, 5–12 Mar 2027."
    for writer in [copy ann, copy manager] {
      expect writer.send(Server.absences.give(a1, march_dates(5, 10))) fails e
        and e.message == refusal
    }

    ann.send(Server.absences.give(a1, march_dates(2, 5)))
    second = Seen.of(ann.send(Server.absences.list(a1))[1])
    expect ann.send(Server.absences.change(second, march_dates(2, 6))) fails e
      and e.message == refusal

    manager.send(Server.returns.grant(marina.dispute(), [none]))
    expect ann.send(Server.absences.list(a1)).map(it => it.nights)
      == [march_nights(5, 12), march_nights(2, 5)]
  })
}

test "a new trip hears first of a night that has passed, then of wanted dates, then of other trips" {
  play(() => {
    Marina { ann, manager, a1, .. } = marina_with_waiting_return()
    wait_until(march(11))
    expect ann.send(Server.absences.give(a1, march_dates(8, 13))) fails e
      and e.message == "The night of Mon 8 Mar has passed. Ask the manager to enter it for you."
    expect manager.send(Server.absences.give(a1, march_dates(8, 13))) fails e
      and e.message == "That overlaps dates that are waiting for the manager, 5–12 Mar 2027."
    expect manager.send(Server.absences.give(a1, march_dates(12, 22))) fails e
      and e.message == "That overlaps other dates away, 10–20 Mar 2027."
    manager.send(Server.absences.give(a1, march_dates(2, 5)))
  })
}

fn come_back_on(marina: Marina, day: Int) -> Outcome {
  marina.ann.send(Server.absences.return_early(Seen.of(marina.trip()), march(day)))
}

fn say_back_on(marina: Marina, day: Str, button: Str = "Return early from") -> BrowserTab {
  tab = marina.ann.open_tab("/berths/{marina.a1}")
  tab.click("Dates away")
  tab.click("{button} {dates.range(marina.trip().nights)}")
  tab.type("Back on", day)
  tab.click("Sign the book")
  tab
}
