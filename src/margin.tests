import calls { Edit, Seen }
import test_tabs { css }
import server/scenarios
import ./absences
import ./berths
import ./corrections
import ./entries { Berth }
import ./ledger
import ./main { play }
import ./people
import ./stays { Visit }
import ./testing/accounts { signed_in }
import ./testing/calendar { february, march, march_dates, march_nights, nights_between }
import ./testing/marina { Marina }
import ./testing/pages { away, berth_for, notes_for, visit }
import ./testing/screens { newest_note, rows }

test "a correction says who made it, when, what stood before, and how it moved the credit"
    with scenarios, test_tabs {
  play(() => {
    marina = Marina.in_season()
    marina.correct("Puffin", march_dates(2, 3), reason: "Puffin left at dawn")
    (office, home) =
      (marina.manager.open_tab("/berths/{marina.a1}"), marina.ann.open_tab("/berths/{marina.a1}"))
    expect newest_note(office) == [
      "Puffin corrected",
      "2–5 Mar 2027, 3 nights",
      "2–3 Mar 2027, 1 night",
      "“Puffin left at dawn”",
      "dee, dockhand, 4 Mar 2027, 09:00",
      "−€24.00",
    ]
    expect office.texts(css(".margin del"))[0] == "2–5 Mar 2027, 3 nights"
    expect newest_note(home) == [
      "Visitor corrected",
      "2–5 Mar 2027, 3 nights",
      "2–3 Mar 2027, 1 night",
      "dee, dockhand, 4 Mar 2027, 09:00",
      "−€24.00",
    ]

    pontoon = marina.dee.open_tab("/berths/{marina.a1}")
    expect pontoon.count(css(".moved")) == 0 and not pontoon.screen().contains("%")
  })
}

test "picking a night leaves just the notes that explain its credit" with scenarios, test_tabs {
  play(() => {
    marina = Marina.in_season()
    marina.correct("Puffin", march_dates(2, 3))
    marina.enter("Auk", march_dates(3, 6))
    tab = marina.ann.open_tab("/berths/{marina.a1}")
    tab.click("Wed 3 Mar")
    expect tab.texts(css(".margin strong"))
      == ["Visitor entered", "Visitor corrected", "Visitor entered", "Dates away given"]
    expect tab.texts(css(".margin .moved")) == ["+€11.38", "−€12.00", "+€12.00"]
    expect rows(tab, ".nights")[2] == "Wed 3 Mar | Lent to a visitor | €32.50 | €11.38 | 3, 6, 7"

    // A boat doesn't have the night of the day that it leaves.
    tab.click("Sat 6 Mar")
    expect tab.texts(css(".margin strong")) == ["Dates away given"]
  })
}

test "a name that's corrected, and a stay that's struck out, stay in the margin"
    with scenarios, test_tabs {
  play(() => {
    marina = Marina.with_holders_away()
    marina.enter("Muffin", march_dates(2, 5))
    booking = marina.booking("Muffin")
    renaming = Edit.of(booking.visit, Visit { ..booking.visit, boat: "Puffin" })
    _ = marina.dee.send(Server.corrections.correct(marina.a1, booking.id, renaming, "Misheard"))
    marina.dee.send(Server.corrections.strike_out(Seen.of(marina.booking("Puffin")), "Never came"))
    tab = marina.dee.open_tab("/berths/{marina.a1}")
    expect tab.texts(css(".margin strong"))[..3]
      == ["Puffin struck out", "Puffin corrected", "Muffin entered"]
    expect tab.texts(css(".margin del")).last() == "Muffin (Sam Roe), 10.0 × 3.5 × 1.8 m"
  })
}

test "a new holder sees none of the last one's notes, nights or credit" with scenarios, test_tabs {
  play(() => {
    marina = Marina.handed_to_bo()
    tab = marina.bo.open_tab("/berths/{marina.a1}")
    tab.click("Every note")
    expect tab.count(css(".margin li")) == 0 and tab.count(css(".year .use-home")) == 365
    expect tab.texts(css(".stats dd")) == ["€0.00", "€0.00", "€0.00", "0", "€0.00"]
    expect not tab.received_text().contains("Ann")
  })
}

test "a new holder is shown only their own part of a stay that runs over the handover"
    with scenarios, test_tabs {
  play(() => {
    marina = Marina.handed_to_bo()
    marina.bo.send(Server.absences.give(marina.a1, march_dates(4, 10)))
    marina.correct("Puffin", march_dates(1, 6))
    tab = marina.bo.open_tab("/berths/{marina.a1}")
    expect tab.texts(css(".moved")) == ["+€24.00"]
    expect tab.texts(css(".stats dd")) == ["€0.00", "€0.00", "€0.00", "0", "€24.00"]
    expect newest_note(tab)[..2] == ["Visitor entered", "4–6 Mar 2027, 2 nights"]
  })
}

// Each note's heading and first line, as Bo reads them on A1.
fn bos_margin(marina: Marina) -> List<Text> {
  sheet = marina.bo.send(Server.ledger.sheet(marina.a1, none, none)) else never
  sheet.margin.map(it => "{it.heading}: {it.lines[0].was else "-"} > {it.lines[0].now else "-"}")
}

test "a new holder reads a correction only as far as it touches their own nights" with scenarios {
  play(() => {
    marina = Marina.handed_to_bo()
    marina.bo.send(Server.absences.give(marina.a1, march_dates(4, 10)))
    marina.correct("Puffin", march_dates(1, 2))
    marina.enter("Auk", march_dates(2, 6))
    for (from, to) in [(3, 6), (2, 7), (2, 4), (2, 3)] {
      marina.correct("Auk", march_dates(from, to))
    }

    expect bos_margin(marina) == [
      "Dates away given: - > Away 4–10 Mar 2027",
      "Visitor entered: - > 4–6 Mar 2027, 2 nights",
      "Visitor corrected: 4–6 Mar 2027, 2 nights > 4–7 Mar 2027, 3 nights",
      "Visitor struck out: 4–7 Mar 2027, 3 nights > -",
    ]
  })
}

// The routes refuse dates away that are out of turn, but a book from before that rule may have
// them.
test "a former holder's nights are left out even from the middle of a stay" {
  notes = notes_for([
    away(2, march_nights(1, 4)),
    visit(3, march_nights(2, 4)),
    :handover(berth_for("A1", "Bo", none).holder),
    away(5, nights_between(february(26), march(1)), tenure: 1),
    away(6, march_nights(4, 5), tenure: 1),
    away(7, march_nights(5, 10), tenure: 1),
    visit(3, nights_between(february(28), march(6))),
  ])

  expect history.steps(notes, holder: 1).last()?.effect is some(:stay(none, some(stay)))
    and nights_text(stay.nights) == "28 Feb – 1 Mar 2027 and 4–6 Mar 2027, 3 nights"
}

test "an old note still says who the holder signed in as, after a new name or a withdrawal"
    with scenarios {
  play(() => {
    manager = signed_in("manager")
    manager.send(Server.people.invite("Cy", "cy@example.com", :holder))
    cy_id = manager.send(Server.people.list()).last()?.id else never
    c1 = manager.send(Server.berths.add(berth_for("C1", "Cy", cy_id)))
    if each(true, false) {
      _ = manager.send(Server.people.rename(cy_id, Edit.of("Cy", "Di")))
    } else {
      manager.send(Server.people.withdraw(cy_id))
    }

    sheet = manager.send(Server.ledger.sheet(c1, none, none)) else never
    expect sheet.margin[0].lines[2].now == "Held by Cy for Cy's boat, signing in as Cy"
  })
}

test "the margin shows a change of account, even to one of the same name" with scenarios {
  play(() => {
    manager = signed_in("manager")
    manager.send(Server.people.invite("ann", "ann@example.com", :holder))
    ann_id = manager.send(Server.people.list()).last()?.id else never
    a1 = manager.send(Server.berths.add(berth_for("A1", "Ann", ann_id)))
    manager.send(Server.people.withdraw(ann_id))
    manager.send(Server.people.invite("ann", "another-ann@example.com", :holder))
    namesake = berth_for("A1", "Ann", manager.send(Server.people.list()).last()?.id)
    change = Edit.of(manager.send(Server.berths.particulars(a1)), namesake)
    _ = manager.send(Server.berths.update(a1, change))
    sheet = manager.send(Server.ledger.sheet(a1, none, none)) else never
    expect sheet.margin[1].lines.last() == Line {
      was: "Held by Ann for Ann's boat, signing in as ann",
      now: "Held by Ann for Ann's boat, signing in as ann (another account)",
    }
  })
}

test "every kind of change that has no effect of its own has a heading" (
  was: Change?,
  change: Change,
) {
  if change.is_about_money() or change is :stay(_, _) | :split(_, _, _) { return }
  expect not heading(:other(was, change), "Visitor").is_blank()
}

type Particular =
  | name
  | length
  | beam
  | draft
  | fee
  | share
  | holder
  | boat
  | no_account
  | account
  | namesake

// Each is altered by as little as it can be.
fn alter(edit berth: Berth, particular: Particular, other_account_id: Text?) {
  match particular {
    :name => berth.name = "a1"
    :length => berth.room.length = 12.01
    :beam => berth.room.beam = 4.01
    :draft => berth.room.draft = 2.01
    :fee => berth.rate.fee = 30.01
    :share => berth.rate.share = 41
    :holder => berth.holder.name = "ann"
    :boat => berth.holder.boat = "Anns boat"
    :no_account => berth.holder.account_id = none
    :account | :namesake => berth.holder.account_id = other_account_id
  }
}

test "the margin strikes out one line for any particular that changes" (particular: Particular)
    with scenarios {
  play(() => {
    manager = signed_in("manager")
    other_name = if particular is :namesake { "Ann" } else { "Bo" }
    manager.send(Server.people.invite("Ann", "ann@example.com", :holder))
    ann_id = manager.send(Server.people.list()).last()?.id else never
    was = berth_for("A1", "Ann", ann_id)
    a1 = manager.send(Server.berths.add(was))
    if particular is :namesake { manager.send(Server.people.withdraw(ann_id)) }
    manager.send(Server.people.invite(other_name, "other@example.com", :holder))
    var now = copy was
    alter(edit now, particular, manager.send(Server.people.list()).last()?.id)
    _ = manager.send(Server.berths.update(a1, Edit.of(was, now)))
    sheet = manager.send(Server.ledger.sheet(a1, none, none)) else never
    expect sheet.margin[1].lines.count(line => line.was is not none and line.was != line.now) == 1
  })
}
