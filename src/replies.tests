// What a holder reads when their return is declined.
import calls { CallError, Seen }
import test_tabs { css }
import server/scenarios
import ../share/dates
import ../share/replies { Reply }
import ./absences
import ./ledger { Declined }
import ./main { play }
import ./returns
import ./testing/accounts { signed_in }
import ./testing/calendar { june, june_dates, march, march_dates }
import ./testing/marina { Marina, wait_days, wait_until }
import ./testing/screens { newest_note }

with scenarios

test "a holder isn't sent a misspelled name, or one that's yet to be entered" with test_tabs {
  play(() => {
    marina = Marina.with_clash()
    typed = "Pufin won't move, and Razorbill comes next"
    marina.manager.send(Server.returns.decline(marina.dispute(), :visitor_stays, typed))
    home = marina.ann.open_tab("/")
    expect home.texts(css(".margin strong"))[0] == "Early return declined"
    expect not home.received_text().contains(each("Pufin", "Razorbill"))
  })
}

test "what the manager types isn't refused for having a boat's name in it" {
  play(() => {
    marina = Marina.with_clash()
    marina.enter("Patience", march_dates(2, 9), berth_id: marina.b1)
    marina.manager.send(
      Server.returns.decline(marina.dispute(), :call_office, "Thank you for your patience")
    )
    expect marina.trip().waiting is none
  })
}

test "the holder reads the set reply, and only the staff read the remark" with test_tabs {
  play(() => {
    marina = Marina.in_may()
    marina.lend_a1(away: june_dates(1, 20), visit: june_dates(1, 11))
    marina.want_dates(june_dates(1, 6))
    office = marina.manager.open_tab("/returns")
    office.click("Decline the return to A1")
    office.click("Please call the office.")
    office.type("Remark (optional)", "Mr Roe of Puffin won't move")
    office.click("Sign the book")

    page: Text = "/berths/{marina.a1}?month=2027-06"
    told: List<Text> = ["Early return declined", "Away 1–20 Jun 2027", "Please call the office."]
    signed: Text = "Harbor Manager, manager, 20 May 2027, 09:00"
    for staff in [copy marina.manager, copy marina.dee] {
      expect newest_note(staff.open_tab(page)) == told + ["“Mr Roe of Puffin won't move”", signed]
    }

    home = marina.ann.open_tab(page)
    expect newest_note(home) == told + [signed]
    expect home.texts(css(".stats dd")) == ["€0.00", "€0.00", "€0.00", "0", "€120.00"]
    for words in ["Mr Roe", "Puffin", "won't move"] {
      expect not home.received_text().contains(words)
    }
  })
}

test "the form offers three replies, and starts with the first" with test_tabs {
  play(() => {
    marina = Marina.with_clash()
    office = marina.manager.open_tab("/returns")
    office.click("Decline the return to A1")
    expect office.texts(css("fieldset label")) == [
      "The visitor keeps the berth on those nights.",
      "The office will find you another berth for those nights.",
      "Please call the office.",
    ]

    office.click("Sign the book")
    expect newest_note(marina.ann.open_tab("/")) == [
      "Early return declined",
      "Away 1–20 Mar 2027",
      "The visitor keeps the berth on those nights.",
      "Harbor Manager, manager, 1 Mar 2027, 09:00",
    ]
  })
}

test "a remark has up to 300 characters" with test_tabs {
  play(() => {
    marina = Marina.with_clash()
    office = marina.manager.open_tab("/returns")
    office.click("Decline the return to A1")
    office.type("Remark (optional)", "é".repeat(301))
    office.click("Sign the book")
    expect office.is_visible("Keep it to 300 characters.") and marina.trip().waiting is not none
    office.type("Remark (optional)", "é".repeat(300))
    office.click("Sign the book")
    expect marina.trip().waiting is none
  })
}

// ## The notice on the holder's page

// It's 1 March, and Ann has been refused a return on 12 June.
fn marina_with_refusal() -> Marina {
  marina = Marina()
  marina.lend_a1(away: june_dates(1, 20), visit: june_dates(10, 18))
  marina.want_dates(june_dates(1, 12))
  marina.manager.send(Server.returns.decline(marina.dispute(), :call_office, "Puffin won't move"))
  marina
}

test "a holder is told of a declined return in any month, until the trip is over" with test_tabs {
  play(() => {
    home = marina_with_refusal().ann.open_tab("/")
    told: List<Text> = [
      "Early return declined. The holder asked to be back on Sat 12 Jun instead of Sun 20 Jun. The old dates stand. Please call the office.",
    ]
    expect home.texts(css(".pinned")) == told
    expect not home.received_text().contains("Puffin")
    home.close()

    wait_until(june(19))
    ann = signed_in("ann")
    expect ann.open_tab("/").texts(css(".pinned")) == told
    wait_days(1)
    expect ann.open_tab("/").count(css(".pinned")) == 0
  })
}

test "the notice goes once the trip is changed" with test_tabs {
  play(() => {
    marina = marina_with_refusal()
    home = marina.ann.open_tab("/")
    expect home.count(css(".pinned")) == 1
    home.click("Dates away")
    home.click("Change 1–20 Jun 2027")
    home.type("Back on", "2027-06-19")
    home.click("Sign the book")
    expect home.texts(css(".trips b")) == ["1–19 Jun 2027"] and home.count(css(".pinned")) == 0
  })
}

test "the staff read the notice too, but not on an earlier day, or once she has asked again"
    with test_tabs {
  play(() => {
    marina = Marina()
    Marina { manager, dee, ann, a1, .. } = marina
    marina.lend_a1(away: june_dates(1, 20), visit: june_dates(10, 18))
    marina.want_dates(none)
    manager.send(Server.returns.decline(marina.dispute(), :visitor_stays, ""))
    wait_until(march(2))
    for reader in [copy ann, dee] {
      expect reader.open_tab("/berths/{a1}").texts(css(".pinned")) == [
        "Early return declined. The holder asked to call off 1–20 Jun 2027. The old dates stand. The visitor keeps the berth on those nights.",
      ]
    }

    expect not manager.open_tab("/berths/{a1}?as_of=2027-03-01")
      .screen()
      .contains("old dates stand")
    marina.want_dates(none)
    ann.send(Server.absences.withdraw_return(Seen.of(marina.trip())))
    expect ann.open_tab("/berths/{a1}").count(css(".pinned")) == 0
  })
}

type Voyage = first | second
type Back = Int where 1 <= it <= 8
type Days = Int where 1 <= it <= 3

// `Back` is counted from the day of leaving.
type Turn =
  | asks(Voyage, Back)
  | calls_off(Voyage)
  | withdraws(Voyage)
  | grants(Voyage)
  | declines(Voyage, Reply)
  | days_pass(Days)

type Turns = List<Turn> where it.size <= 8

table Voyage.leaving(self) -> Int {
  :first  => 3
  :second => 12
}

// `told` has what the holder has to read, for each trip whose last word was a refusal.
fn take_turn(marina: Marina, edit told: Map<Int, Declined>, turn: Turn) {
  Marina { ann, manager, a1, .. } = marina
  voyage = match turn {
    :days_pass(count) => return scenarios.wait(24h * count, jumps: 2)
    :asks(it, _) | :calls_off(it) | :withdraws(it) | :grants(it) | :declines(it, _) => it
  }

  leaving = voyage.leaving()
  trips = ann.send(Server.absences.list(a1))
  trip = trips.first_where(it => it.nights.from == march(leaving).day_number()) else return
  open = manager.send(Server.returns.waiting()).first_where(it => it.dispute.id == trip.id)?.dispute
  match (turn, open) {
    (:asks(_, back), _) => {
      _ = ann.send(Server.absences.change(Seen.of(trip), march_dates(leaving, leaving + back)))
      if march(leaving + back).day_number() != trip.nights.to { _ = told.swap_remove(trip.id) }
    }
    (:calls_off(_), _) => {
      _ = ann.send(Server.absences.change(Seen.of(trip), none))
      _ = told.swap_remove(trip.id)
    }
    (:withdraws(_), some(_)) => ann.send(Server.absences.withdraw_return(Seen.of(trip)))
    (:grants(_), some(asked)) =>
      manager.send(Server.returns.grant(Seen.of(asked), asked.clashes.map(_ => none)))
    (:declines(_, reply), some(asked)) => {
      manager.send(Server.returns.decline(Seen.of(asked), reply, ""))
      told[trip.id] = Declined { id: trip.id, nights: trip.nights, wanted: asked.wanted, reply }
    }
    else => {}
  }
}

test "a refusal is on the holder's page for just as long as it's the last word on a trip to come" (
  turns: Turns,
) with test_tabs {
  set_time_limit(10m)
  play(() => {
    marina = Marina()
    Marina { ann, a1, .. } = marina
    var opening = List<Turn>(), told = Map<Int, Declined>()
    for voyage in Voyage.all {
      leaving = voyage.leaving()
      marina.lend_a1(
        away: march_dates(leaving, leaving + 7),
        visit: march_dates(leaving + 2, leaving + 5),
      )
      opening.push(:asks(voyage, 3))
    }

    for turn in opening + [:declines(:first, :call_office)] + turns {
      take_turn(marina, edit told, turn) catch CallError(refusal) {
        expect refusal.kind is :invalid
      }

      sheet = ann.send(Server.ledger.sheet(a1, none, none)) else never
      told.retain((_, it) => sheet.today < it.nights.to)
      expect sheet.declined == told.values().sorted_by(it => it.id)
    }

    home = ann.open_tab("/berths/{a1}?month=2026-11")
    expect home.texts(css(".pinned:not(.waiting)"))
      == told.values().sorted_by(it => it.id).map(notice)
  })
}

fn notice(declined: Declined) -> Text {
  wanted: Text = match declined.wanted {
    some(span) =>
      "to be back on {dates.short(span.to)} instead of {dates.short(declined.nights.to)}"
    none => "to call off {dates.range(declined.nights)}"
  }

  "Early return declined. The holder asked {wanted}. The old dates stand. {declined.reply?.words else never}"
}
