import calls { Seen }
import test_tabs { css }
import server/scenarios
import ./absences
import ./corrections
import ./main { play }
import ./testing/calendar { date, dates_between, december, february_dates, march, march_dates }
import ./testing/marina { Marina, wait_days }
import ./testing/screens { rows }

with scenarios

test "the manager reads and downloads each holder's credit, which follows a boat that moves"
    with test_tabs {
  play(() => {
    // Skua keeps its fee of €32.50 in Bo's berth, and Bo gets his own 40% of that.
    marina = Marina.in_season()
    seen = Seen.of(marina.booking("Skua"))
    marina.dee.send(Server.corrections.move(seen, march(19), marina.b1, "Swell"))
    marina.enter("Auk", march_dates(1, 2), berth_id: marina.b1)
    tab = marina.manager.open_tab("/credit")
    expect rows(tab, ".holders") == [
      "Ann | A1 | 2 | €24.00 | €0.00 | €24.00 | €0.00 | €23.38 | Statement Pay",
      "Bo | B1 | 1 | €12.00 | €0.00 | €12.00 | €0.00 | €13.00 | Statement Pay",
    ]
    expect tab.texts(css(".stats dd")) == ["€36.00", "€0.00", "€36.00", "€0.00", "3", "€36.38"]
    tab.click("Download")
    expect tab.downloads()[0].text().lines()[1..]
      == ["Ann,A1,2,24.00,0.00,24.00,0.00,23.38", "Bo,B1,1,12.00,0.00,12.00,0.00,13.00"]
  })
}

test "the manager sees which later notes moved a holder's credit, and they add up" with test_tabs {
  play(() => {
    marina = Marina.in_season()
    marina.correct("Puffin", march_dates(2, 3))
    marina.enter("Auk", march_dates(1, 2))
    marina.ann.send(Server.absences.give(marina.a1, march_dates(25, 28)))
    wait_days(1)
    tab = marina.manager.open_tab("/credit?as_of=2027-03-03")
    expect rows(tab, ".holders") == [
      "Ann | A1 | €12.00 | €0.00 | +€24.00 | −€12.62 | €23.38",
      "Bo | B1 | €0.00 | €0.00 | – | – | €0.00",
    ]
    expect tab.texts(css(".stats dd")) == ["€12.00", "€0.00", "+€24.00", "−€12.62", "€23.38"]

    // The berth's own page explains it in the same way.
    if each(false, true) { tab.click("A1") }
    expect tab.texts(css(".bridge strong")) == ["Puffin corrected", "Auk entered"]
    expect tab.texts(css(".bridge td:nth-child(2)"))
      == ["€12.00", "+€24.00", "−€24.00", "+€11.38", "€23.38"]
    expect tab.texts(css(".bridge td:nth-child(3)")) == ["€46.76", "−€24.00", "–", "–", "€22.76"]

    tab.click("Day after")
    expect tab.is_visible("Nothing written since then has moved the credit for 2027.")
  })
}

test "credit stays with the holder who earned it when a berth changes hands" with test_tabs {
  play(() => {
    marina = Marina.handed_to_bo()
    tab = marina.manager.open_tab("/credit")
    expect rows(tab, ".holders")[..2] == [
      "Ann (former) | A1 | 2 | €24.00 | €0.00 | €24.00 | €0.00 | €0.00 | Statement Pay",
      "Bo | A1 | 0 | €0.00 | €0.00 | €0.00 | €0.00 | €0.00 | Statement",
    ]
    tab.click("Later year")
    expect rows(tab, ".holders").size == 2
  })
}

test "a stay over New Year is credited to each year by its nights" {
  play(() => {
    marina = Marina()
    marina.ann.send(
      Server.absences.give(marina.a1, dates_between(december(25), date("2028-01-14")))
    )
    marina.enter("Puffin", dates_between(december(31), date("2028-01-03")))
    for (year, expected) in [(2027, 1200), (2028, 2400)] {
      found = marina.manager.send(Server.credit_rows.reckoning(year, none, marina.a1))
      expect found.rows[0].now.to_come.units == expected
    }
  })
}

test "late news about a former holder's time is credited to them" with test_tabs {
  play(() => {
    marina = Marina.handed_to_bo()
    tab = marina.manager.open_tab("/berths/{marina.a1}")
    tab.click("Give dates away")
    tab.type("Whose dates", "Ann (former)")
    tab.type("Leaving on", "2027-02-20")
    tab.type("Back on", "2027-02-25")
    tab.click("Sign the book")
    marina.enter("Auk", february_dates(22, 23))
    tab.visit("/credit")
    expect tab.texts(css(".holders b"))[..2] == ["€35.38", "€0.00"]

    to_come = Server.absences.give_for_holder(marina.a1, 0, march_dates(4, 5))
    expect marina.manager.send(to_come) fails e and e.message.contains("have to be over")
    expect marina.bo.send(to_come) fails e and e.kind is :forbidden
    last_trip = Seen.of(marina.manager.send(Server.absences.list(marina.a1))[0])
    expect marina.manager.send(Server.absences.change(last_trip, march_dates(1, 5))) fails e
      and e.message.contains("have to be over")
  })
}
