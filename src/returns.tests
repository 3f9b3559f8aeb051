import calls { Edit }
import tasks
import test_tabs { css }
import server/scenarios
import ./absences { Outcome }
import ./entries { EarlyReturn }
import ./main { play }
import ./margin { newest_note }
import ./marina { Marina, march_dates, visit_of, wait_days }
import ./page { march_nights }
import ./stays { Visit }
import ./berths

with scenarios

fn come_back(marina: Marina, day: Int) -> Outcome {
  marina.ann.send(Server.absences.change(Seen.of(marina.trip()), march_dates(1, day)))
}

// Puffin has Ann's berth from the 2nd to the 9th, and Ann wants it back on the 3rd.
pub fn marina_with_clash() -> Marina {
  marina = Marina.with_holders_away()
  marina.enter("Puffin", 2, 9)
  expect come_back(marina, 3) == :waits_for_manager
  marina
}

pub fn dispute(marina: Marina) -> Seen<Dispute> {
  Seen.of(marina.manager.send(Server.returns.waiting())[0].dispute)
}

test "an early return that clashes waits, and leaves both entries as they were" {
  play(() => {
    marina = marina_with_clash()
    expect marina.trip().nights == march_nights(1, 20)
    expect marina.trip().waiting == EarlyReturn { wanted: march_nights(1, 3) }
    expect marina.stays() == ["Puffin A1 2–9"]
    expect marina.enter("Skua", 12, 14) fails e and e.message.contains("has asked to be back")
  })
}

test "a return on the day that the visitor leaves needs nobody, and replaces one that waited" {
  play(() => {
    marina = marina_with_clash()
    expect come_back(marina, 9) == :written
    expect marina.trip().nights == march_nights(1, 9)
    expect marina.manager.send(Server.returns.waiting()).is_empty()
  })
}

test "granting a return moves one visitor and sends another away, or else does nothing" {
  play(() => {
    marina = Marina.with_holders_away()
    marina.enter("Skua", 12, 14)
    marina.enter("Puffin", 2, 9)
    marina.dee.send(Server.stays.enter(marina.b1, visit_of("Auk", 13, 15)))
    _ = come_back(marina, 3)
    expect marina.manager.send(Server.returns.grant(dispute(marina), [
      marina.b1,
      marina.b1,
    ])) fails e and e.message == "B1 already has a visitor on the night of Sat 13 Mar."
    expect marina.stays() == ["Puffin A1 2–9", "Skua A1 12–14", "Auk B1 13–15"]

    marina.manager.send(Server.returns.grant(dispute(marina), [marina.b1, none]))
    expect marina.stays() == ["Puffin A1 2–3", "Puffin B1 3–9", "Auk B1 13–15"]
    expect marina.trip().nights == march_nights(1, 3) and marina.trip().waiting is none
  })
}

test "a late answer can't take away nights that were really lent" {
  play(() => {
    marina = marina_with_clash()
    wait_days(3)
    expect marina.manager.send(Server.returns.grant(dispute(marina), [none])) fails e
      and e.message.contains("Wed 3 Mar has passed")
    corrections.change_dates(marina, "Puffin", 2, 3)
    marina.manager.send(Server.returns.grant(dispute(marina), []))
    expect marina.trip().nights == march_nights(1, 3)
  })
}

test "declining changes neither entry, and the reply can't name the visitor" {
  play(() => {
    marina = marina_with_clash()
    for reply in ["PUFFIN's staying.", "Ask Sam  Roe."] {
      expect marina.manager.send(Server.returns.decline(dispute(marina), reply)) fails e
        and e.field == "reply"
    }

    marina.manager.send(Server.returns.decline(dispute(marina), "No huffing or puffing, please."))
    expect marina.trip().nights == march_nights(1, 20) and marina.trip().waiting is none
    expect marina.stays() == ["Puffin A1 2–9"]
  })
}

test "the reply can't name a visitor who was struck out or renamed, or is in another berth" {
  play(() => {
    marina = Marina.with_holders_away()
    marina.enter("Gannet", 12, 14)
    marina.enter("Muffin", 2, 9)
    Marina { dee, manager, a1, b1, .. } = marina
    dee.send(Server.stays.enter(b1, visit_of("Auk", 2, 9)))
    expect come_back(marina, 3) == :waits_for_manager
    dee.send(Server.corrections.strike_out(Seen.of(marina.booking("Gannet")), "Not coming"))
    misheard = marina.booking("Muffin")
    renaming = Edit.of(misheard.visit, Visit { ..misheard.visit, boat: "Puffin" })
    _ = dee.send(Server.corrections.correct(a1, misheard.id, renaming, "Misheard"))

    for reply in ["Gannet has gone", "Muffin is staying", "Auk has the only other berth"] {
      expect manager.send(Server.returns.decline(dispute(marina), reply)) fails e
        and e.field == "reply"
    }

    manager.send(Server.returns.decline(dispute(marina), "One has gone, but one is staying."))
    expect marina.trip().waiting is none
  })
}

test "the reply can't call a visitor by a surname, or by the boat's name for short" {
  play(() => {
    marina = Marina.with_holders_away()
    marina.enter("S/Y Puffin", 2, 9)
    expect come_back(marina, 3) == :waits_for_manager
    for reply in ["Mr Roe won't move.", "Puffin is staying."] {
      expect marina.manager.send(Server.returns.decline(dispute(marina), reply)) fails e
        and e.field == "reply"
    }
  })
}

// Each of a name's `clues` would tell the holder who it is.
table Named | whole: Str             | clues: Str {
  short     | "Wu Li"                | "Wu,Li"
  irish     | "Seán O’Brien"         | "Sean,O'Brien"
  doubled   | "Kit Vane-Tempest"     | "Kit,Vane,Tempest"
  wordy     | "The Lady of the Lake" | "Lady of the Lake,LADY"
  numbered  | "No Worries 2 ⛵"      | "No Worries"
  unspaced  | "海风号"               | "海风号,海风号还在"
}

type Fate = stays | is_struck_out | is_renamed | is_moved

test "a reply can have everyday words, but no clue to a visitor who was entered for that trip" (
  fate: Fate,
  is_skipper: Bool,
) {
  set_time_limit(5m)
  play(() => {
    marina = Marina.with_holders_away()
    for i, named in Named.all {
      boat: Text = if is_skipper { "Auk{i}" } else { named.whole }
      var visit = visit_of(boat, 5 + i, 6 + i)
      if is_skipper { visit.skipper = named.whole }
      marina.dee.send(Server.stays.enter(marina.a1, visit))
    }

    expect come_back(marina, 3) == :waits_for_manager
    for row in marina.dee.send(Server.stays.list(none)).rows { befall(marina, row.booking, fate) }
    for named in Named.all {
      for clue in named.clues.split(',') {
        expect marina.manager.send(Server.returns.decline(dispute(marina), "Ask {clue}.")) fails e
          and e.field == "reply"
      }
    }

    harmless = "No. Use 2 of the buoys by the lighthouse, or the kitchen. 明天风大。"
    marina.manager.send(Server.returns.decline(dispute(marina), harmless))
  })
}

fn befall(marina: Marina, booking: Booking, fate: Fate) {
  Marina { dee, a1, b1, .. } = marina
  match fate {
    :stays => {}
    :is_struck_out => dee.send(Server.corrections.strike_out(Seen.of(booking), "Not coming"))
    :is_renamed => {
      change = Edit.of(booking.visit, Visit { ..booking.visit, boat: "Skua", skipper: "Al Doe" })
      _ = dee.send(Server.corrections.correct(a1, booking.id, change, "Misheard"))
    }
    :is_moved =>
      dee.send(Server.corrections.move(Seen.of(booking), booking.visit.dates.from, b1, "Swell"))
  }
}

test "a name is noticed whatever marks stand around it" {
  reply = each("*Tern*", "[Tern]", "Tern…", "«Tern»", "Auk&Tern", "_Tern_", "the\u{a0}TÉRN")
  expect mentions(words_of(reply), "Tern")
  expect not mentions(words_of("Moor stern to."), "Tern")
}

test "a name that's all marks is noticed too, and isn't found in every reply" {
  expect mentions(words_of("★ is staying."), "★")
  expect not mentions(words_of("Sorry - no. Why?"), each("★", "?", "-"))
}

test "an answer is refused if the stay has changed, or the return was withdrawn" {
  play(() => {
    marina = marina_with_clash()
    granting = Server.returns.grant(dispute(marina), [none])
    corrections.change_dates(marina, "Puffin", 2, 6)
    expect marina.manager.send(granting) fails e and e.code == "changed_elsewhere"
    marina.ann.send(Server.absences.withdraw_return(Seen.of(marina.trip())))
    expect marina.manager.send(granting) fails e and e.message.contains("answered or withdrawn")
  })
}

test "only the manager answers a return" {
  play(() => {
    marina = marina_with_clash()
    for other in [copy marina.ann, copy marina.dee] {
      expect other.send(Server.returns.waiting()) fails e and e.kind is :forbidden
      expect other.send(Server.returns.grant(dispute(marina), [none])) fails e
        and e.kind is :forbidden
      expect other.send(Server.returns.decline(dispute(marina), "")) fails e
        and e.kind is :forbidden
    }
  })
}

test "if a return and a visitor are entered at once, one is refused or the return waits" {
  play(() => {
    marina = Marina.with_holders_away()
    coming_back = Server.absences.change(Seen.of(marina.trip()), march_dates(1, 3))
    entering = Server.stays.enter(marina.a1, visit_of("Puffin", 2, 9))
    simulate(only: [], () => {
      _ = tasks.map_index(2, i => {
        if i == 0 { marina.ann.post_call(coming_back) } else { marina.dee.post_call(entering) }
      })

      is_lent = not marina.stays().is_empty()
      expect marina.trip().nights == march_nights(1, if is_lent { 20 } else { 3 })
      expect (marina.trip().waiting is not none) == is_lent
    })
  })
}

test "a berth isn't handed over while a return is waiting" {
  play(() => {
    Marina { manager, a1, .. } = marina_with_clash()
    holder = manager.send(Server.berths.particulars(a1)).holder
    expect manager.send(Server.berths.hand_over(a1, Seen.of(holder), holder)) fails e
      and e.message == "An early return is waiting on this berth. Answer it first."
  })
}

// ## Through the page

test "the manager moves the visitor and grants the return, and the holder's open page follows"
    with test_tabs {
  play(() => {
    marina = marina_with_clash()
    (office, home) = (marina.manager.open_tab("/returns"), marina.ann.open_tab("/"))
    expect home.texts(css(".stats dd")) == ["€0.00", "0", "€84.00"]
    expect office.texts(css("nav .count, .dispute p")) == [
      "1",
      "Ann of Ann's boat asks to be back on Wed 3 Mar instead of Sat 20 Mar.",
      "Puffin has the berth until Tue 9 Mar, and would lose 6 nights from Wed 3 Mar.",
    ]

    office.type("Puffin goes to", "Berth B1")
    office.click("Grant the return to A1")
    expect office.is_visible("Nobody is waiting for an answer.")
    expect marina.stays() == ["Puffin A1 2–3", "Puffin B1 3–9"]
    expect scenarios.becomes_true(
      15s,
      () => home.texts(css(".stats dd")) == ["€0.00", "0", "€12.00"],
    )
  })
}

test "a holder reads the manager's reply in the margin" with test_tabs {
  play(() => {
    marina = marina_with_clash()
    office = marina.manager.open_tab("/returns")
    office.click("Decline the return to A1")
    office.type("A word to the holder", "Use the fuel dock.")
    office.click("Sign the book")
    expect newest_note(marina.ann.open_tab("/")) == [
      "Early return declined",
      "Away 1–20 Mar 2027",
      "“Use the fuel dock.”",
      "Harbor Manager, manager, 1 Mar 2027, 09:00",
    ]
  })
}

test "the manager is asked before a visitor is left without a berth" with test_tabs {
  play(() => {
    marina = marina_with_clash()
    office = marina.manager.open_tab("/returns")
    office.click("Grant the return to A1")
    expect marina.stays() == ["Puffin A1 2–9"]
    office.click("Strike out their nights")
    expect marina.stays() == ["Puffin A1 2–3"]
  })
}
