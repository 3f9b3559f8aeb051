import calls { Seen }
import test_tabs { css }
import server/scenarios
import ./absences
import ./berths
import ./main { play }
import ./testing/accounts { invited, signed_in }
import ./testing/calendar { dates_between, february, march, march_dates }
import ./testing/marina { Marina, wait_days }
import ./testing/pages { berth_for }
import ./testing/screens { describe_boat }

with scenarios

test "the chart draws each visitor over their nights, and lists the day's movements"
    with test_tabs {
  play(() => {
    marina = Marina()
    marina.ann.send(Server.absences.give(marina.a1, march_dates(1, 25)))
    marina.bo.send(Server.absences.give(marina.b1, march_dates(1, 3)))
    marina.enter("Puffin", march_dates(1, 3))
    marina.enter("Skua", march_dates(3, 6))
    marina.enter("Auk", march_dates(19, 24))
    wait_days(2)

    // The chart runs from the night of 28 February to that of 20 March.
    tab = marina.dee.open_tab("/")
    expect tab.texts(css(".movements dd")) == ["Skua, A1", "Puffin, A1", "Bo's boat, B1"]
    expect tab.count(css(".chart .use-free")) == 13 + 2
    for (boat, start, end) in [("Puffin", 2, 4), ("Skua", 4, 7), ("Auk", 20, 22)] {
      style = tab.attribute(css(".bar", text: boat), "style") else ""
      expect style == "grid-column: {start} / {end};"
    }

    tab.click("A week later")
    expect tab.texts(css(".bar")) == ["Auk"]
    tab.click("Auk")
    expect tab.value("Leaves") == "2027-03-24"
  })
}

test "a new holder isn't due back from the last one's trip" {
  play(() => {
    marina = Marina.handed_to_bo()
    expect marina.dee.send(Server.harbor.chart(none, none)).movements.returning == []
  })
}

test "a holder is due back exactly when they were away last night, and aren't tonight" {
  set_time_limit(2m)
  (back, is_handed_over, leaves_today) =
    (each(february(28), march(1)), each(false, true), each(false, true))
  play(() => {
    (manager, berth) = (signed_in("manager"), berth_for("A1", "Ann", none))
    a1 = manager.send(Server.berths.add(berth))
    manager.send(Server.absences.give(a1, dates_between(february(25), back)))
    if is_handed_over {
      next = berth_for("A1", "Bo", none).holder
      manager.send(Server.berths.hand_over(a1, Seen.of(berth.holder), next))
    }

    if leaves_today { manager.send(Server.absences.give(a1, march_dates(1, 5))) }
    is_due = back == march(1) and not is_handed_over and not leaves_today
    due = manager.send(Server.harbor.chart(none, none)).movements.returning
    expect due.map(it => it.boat).join(", ") == if is_due { "Ann's boat" } else { "" }
  })
}

test "picking a free night enters a visitor there" with test_tabs {
  play(() => {
    marina = Marina.with_holders_away()
    tab = marina.dee.open_tab("/")
    tab.click("Enter a visitor in B1 on Thu 4 Mar")
    describe_boat(tab, "Skua")
    tab.click("Sign the book")
    expect marina.stays() == ["Skua B1 4–5"] and tab.texts(css(".bar")) == ["Skua"]
  })
}

test "a holder's book opens at their own page, and has no harbor in it" with test_tabs {
  play(() => {
    marina = Marina()
    tab = marina.ann.open_tab("/")
    expect tab.address() == "/berths/{marina.a1}" and tab.texts(css("nav a")) == ["My berth"]
    tab.visit("/harbor")
    expect tab.is_visible("Only the marina's staff can see the whole harbor.")
    expect invited("cy").0
      .open_tab("/")
      .is_visible("The manager hasn't put a berth in your name yet.")
  })
}

test "an empty book offers the manager a sample season" with test_tabs {
  play(() => {
    tab = signed_in("manager").open_tab("/")
    tab.click("Load a sample season")
    tab.click("Load it")
    tab.click("Berth A3")
    expect tab.texts(css(".margin small")).all(signed => signed.contains(", sample "))
    expect tab.texts(css(".stats dd")) == ["€140.80", "€0.00", "€140.80", "11", "€115.20"]
  })
}

test "the chart marks the nights that a holder has asked back, and doesn't offer them"
    with test_tabs {
  play(() => {
    tab = Marina.with_clash().dee.open_tab("/")
    expect tab.count(css(".chart .asked-back")) == 16  // from the 3rd to the 18th
    expect tab.count(css(".chart .asked-back a")) == 0
  })
}
