import test_tabs { css }
import server/scenarios
import ./harbor
import ./main { play, play_in }
import ./testing/calendar { march, march_dates }
import ./testing/marina { Marina }
import ./testing/screens { rows }

test "a holder reads each night and its credit, without the visitors' names"
    with scenarios, test_tabs {
  play(() => {
    marina = Marina.in_season()
    tab = marina.ann.open_tab("/berths/{marina.a1}")
    expect tab.texts(css(".stats dd")) == ["€24.00", "€0.00", "€24.00", "2", "€34.76"]
    lines = rows(tab, ".nights")
    expect lines.size == 31
    expect lines[0..5] == [
      "Mon 1 Mar | Away, not lent",
      "Tue 2 Mar | Lent to a visitor | €30.00 | €12.00 | 3",
      "Wed 3 Mar | Lent to a visitor | €30.00 | €12.00 | 3",
      "Thu 4 Mar | Lent to a visitor | €30.00 | (€12.00) | 3",
      "Fri 5 Mar | Away, not lent",
    ]
    expect lines[18..20]
      == ["Fri 19 Mar | Lent to a visitor | €32.50 | (€11.38) | 5", "Sat 20 Mar | Holder's own"]
    expect tab.count(css(".year .use-lent")) == 5 and tab.count(css(".year .use-free")) == 14
    expect not tab.received_text().contains("Puffin")

    // Today is the Thursday of March's first week, so it's the fourth square.
    expect tab.count(css(".days > .today:nth-child(4)")) == 1

    tab.click("February 2027")
    expect rows(tab, ".nights").size == 28
    tab.click("Later year")
    expect tab.texts(css(".stats dd")) == ["€0.00", "€0.00", "€0.00", "0", "€0.00"]
      and rows(tab, ".nights").size == 29
  })
}

test "a dockhand reads the visitors' names, but no credit" with scenarios, test_tabs {
  play(() => {
    marina = Marina.in_season()
    tab = marina.dee.open_tab("/berths/{marina.a1}")
    expect rows(tab, ".nights")[1] == "Tue 2 Mar | Lent to Puffin | €30.00"
    sent = marina.dee.send(Server.ledger.sheet(marina.a1, none, none)) else never
    expect sent.summary is none and sent.nights.all(it => it.credit is none)
  })
}

test "a holder can't open another's page" with scenarios, test_tabs {
  play(() => {
    marina = Marina()
    expect marina.bo.open_tab("/berths/{marina.a1}")
      .is_visible("There's no such berth in your book.")
  })
}

// ## Earlier days

test "the manager turns back to before a correction, and can't write there"
    with scenarios, test_tabs {
  play(() => {
    marina = Marina.in_season()
    marina.correct("Puffin", march_dates(2, 3))
    tab = marina.manager.open_tab("/")
    tab.click("Turn back")
    tab.type("As the book read on", "2027-03-03")
    tab.click("Open it there")
    expect tab.count(css(".chart .use-lent")) == 5 and tab.is_disabled("Puffin")

    tab.click("Berth A1")
    expect tab.texts(css(".stats dd")) == ["€12.00", "€0.00", "€12.00", "1", "€46.76"]
    expect rows(tab, ".nights")[2] == "Wed 3 Mar | Lent to Puffin | €30.00 | (€12.00) | 3"
    expect tab.texts(css(".margin strong"))[0] == "Skua entered"
    expect not tab.is_visible("Give dates away")

    for _ in 0..3 { tab.click("Day before") }
    expect tab.is_visible("This berth's page hadn't been opened yet.")
    tab.click("Back to today")
    expect tab.texts(css(".stats dd")) == ["€12.00", "€0.00", "€12.00", "1", "€22.76"]
  })
}

test "a day closes at the marina's midnight" with scenarios {
  // It's 23:00 there as the scene starts.
  play_in("LINT-14", () => {
    marina = Marina.with_holders_away()
    marina.enter("Puffin", march_dates(1, 2))
    scenarios.wait(90m)
    marina.enter("Skua", march_dates(2, 3))
    then = marina.manager.send(Server.ledger.sheet(marina.a1, none, march(1)))
    now = marina.manager.send(Server.ledger.sheet(marina.a1, none, none))
    expect then?.summary?.balance == Balance { earned: 0, to_come: 12 }
    expect now?.summary?.balance == Balance { earned: 12, to_come: 12 }
  })
}

test "only the manager can open the book at an earlier day" with scenarios {
  play(() => {
    (marina, day) = (Marina.in_season(), march(2))
    for other in [copy marina.ann, copy marina.dee] {
      expect other.send(Server.ledger.sheet(marina.a1, none, day)) fails e and e.kind is :forbidden
      expect other.send(Server.harbor.chart(none, day)) fails e and e.kind is :forbidden
    }
  })
}
