import calls { Seen }
import tasks
import test_tabs { css }
import server/scenarios
import ../share/money { Settlement }
import ./absences
import ./corrections
import ./holder_statements
import ./ledger
import ./main { play, play_in }
import ./testing/accounts { invited, signed_in }
import ./testing/calendar {
  date, february, january, june, june_dates, march_dates, october, october_dates, september,
}
import ./testing/marina { Marina, wait_days, wait_until }
import ./testing/screens { money_notes, newest_note, rows, statement_rows, wrong_day }

with scenarios

test "a holder is paid from one cent up to what's left, and only by the manager" {
  play(() => {
    marina = Marina.in_october()
    marina.pay_ann(50)
    expect marina.standing(marina.ann) == Settlement { earned: 120, paid: 50 }
    expect marina.pay_ann(70.01) fails e and e.message == "Only €70.00 is left to pay."
    expect marina.refund_from_ann(0.01) fails e and e.message == "Nothing has been overpaid."
    for other in [copy marina.ann, copy marina.dee] {
      expect other.send(
        Server.payments.record(marina.a1, 0, 2027, :payment, 1, october(1), "")
      ) fails e and e.kind is :forbidden
    }

    marina.pay_ann(69.99)
    marina.pay_ann(0.01)
    expect marina.pay_ann(0.01) fails e and e.message == "Nothing is left to pay."
    expect marina.standing(marina.ann) == Settlement { earned: 120, paid: 120 }
  })
}

test "nothing can be paid for another year, or to a holder that the berth never had" {
  play(() => {
    Marina { manager, a1, .. } = Marina.in_october()
    for (tenure, year) in [(0, 2026), (1, 2027), (-1, 2027)] {
      expect manager.send(
        Server.payments.record(a1, tenure, year, :payment, 1, october(1), "")
      ) fails e and e.message == "Nothing is left to pay."
    }

    expect manager.send(Server.payments.record(a1, 0, 2028, :payment, 1, october(1), "")) fails e
      and e.message == "Choose a day from 1 Jan 2028 up to today."
    expect manager.send(Server.payments.record("z9", 0, 2027, :payment, 1, october(1), "")) fails e
      and e.kind is :not_found
  })
}

test "a night can be paid for once the marina's midnight has passed" {
  // It's 23:00 there as the scene starts.
  play_in("LINT-14", () => {
    marina = Marina.with_holders_away()
    marina.enter("Puffin", march_dates(1, 3))
    expect marina.pay_ann(0.01) fails e and e.message == "Nothing is left to pay."
    scenarios.wait(90m)
    expect marina.pay_ann(12.01) fails e and e.message == "Only €12.00 is left to pay."
    marina.pay_ann(12)
  })
}

test "late news leaves a holder overpaid, and up to that much can be refunded" {
  play(() => {
    marina = Marina.in_october()
    marina.pay_ann(120)
    marina.correct("Puffin", june_dates(1, 9))
    expect marina.pay_ann(0.01) fails e and e.message == "Nothing is left to pay."
    expect marina.refund_from_ann(24.01) fails e and e.message == "Only €24.00 has been overpaid."
    marina.refund_from_ann(24)
    expect marina.standing(marina.ann) == Settlement { earned: 96, paid: 96 }
  })
}

test "two managers at once can't pay more than is left between them" {
  play(() => {
    marina = Marina.in_october()
    managers = [copy marina.manager, invited("max", :manager).0]
    paying = Server.payments.record(marina.a1, 0, 2027, :payment, 70, october(1), "")
    simulate(only: [], () => {
      statuses = tasks.map_index(2, i => managers[i].post_call(paying).status())
      expect statuses.count(it => it < 300) == 1 and statuses.all(it => it < 500)
      expect marina.standing(marina.ann) == Settlement { earned: 120, paid: 70 }
    })
  })
}

test "a payment is a signed note, whose remark only the manager reads" with test_tabs {
  play(() => {
    marina = Marina.in_october()
    marina.pay_ann(50, remark: "Cheque 41")
    page: Text = "/berths/{marina.a1}"
    told: List<Text> = ["Payment recorded", "€50.00 to Ann, for 2027", "Paid on 1 Oct 2027"]
    signed: Text = "Harbor Manager, manager, 1 Oct 2027, 09:00"
    expect newest_note(marina.manager.open_tab(page)) == told + ["“Cheque 41”", signed]

    (home, pontoon) = (marina.ann.open_tab(page), marina.dee.open_tab(page))
    expect newest_note(home) == told + [signed] and not home.received_text().contains("Cheque")
    expect pontoon.texts(css(".margin strong")) == ["Page opened"]
  })
}

test "neither a new holder nor a dockhand is sent a former holder's payment" with test_tabs {
  play(() => {
    marina = Marina.in_october()
    (cy, cy_id) = invited("cy")
    marina.hand_a1_to("Cy", account_id: cy_id)
    marina.pay_ann(120, remark: "Cheque 41, for Puffin")
    page: Text = "/berths/{marina.a1}"
    expect newest_note(marina.manager.open_tab(page))[..4] == [
      "Payment recorded",
      "€120.00 to Ann, for 2027",
      "Paid on 1 Oct 2027",
      "“Cheque 41, for Puffin”",
    ]

    expect marina.standing(cy) == Settlement { earned: 0, paid: 0 }
    for outsider in [cy, copy marina.dee] {
      sent = outsider.open_tab(page).received_text()
      expect not ["Payment", "120.00", "Cheque"].any(words => sent.contains(words))
    }
  })
}

// ## The screens

test "the manager pays part of it, and the screens and the download say what's left"
    with test_tabs {
  play(() => {
    marina = Marina.in_october()
    office = marina.manager.open_tab("/credit")
    office.click("Pay Ann, berth A1")
    expect office.value("Amount (€)") == "120.00"
    office.type("Amount (€)", "50")
    office.click("Sign the book")
    expect rows(office, ".holders")[0]
      == "Ann | A1 | 10 | €120.00 | €50.00 | €70.00 | €0.00 | €0.00 | Statement Pay"
    office.click("Download")
    expect office.downloads()[0].text().lines() == [
      "Holder,Berth,Nights lent,Earned,Paid,Left to pay,Overpaid,Still to come",
      "Ann,A1,10,120.00,50.00,70.00,0.00,0.00",
      "Bo,B1,4,100.00,0.00,100.00,0.00,0.00",
    ]

    expect marina.ann.open_tab("/").texts(css(".stats dt, .stats dd"))[..6]
      == ["Earned in 2027", "€120.00", "Paid", "€50.00", "Left to pay", "€70.00"]
  })
}

test "the form refuses too much, nothing, less than nothing and a long remark" with test_tabs {
  play(() => {
    marina = Marina.in_october()
    marina.pay_ann(50)
    office = marina.manager.open_tab("/credit")
    office.click("Pay Ann, berth A1")
    expect office.value("Amount (€)") == "70.00"
    for (typed, told) in [
      ("70.01", "Only €70.00 is left to pay."),
      ("0", "Enter at least one cent."),
      ("-5", "Enter at least one cent."),
    ] {
      office.type("Amount (€)", typed)
      office.click("Sign the book")
      expect office.is_visible(told)
    }

    office.type("Amount (€)", "70")
    office.type("Remark (optional)", "é".repeat(301))
    office.click("Sign the book")
    expect office.is_visible("Keep it to 300 characters.")
    expect marina.standing(marina.ann).paid == 50

    office.type("Remark (optional)", "é".repeat(300))
    office.click("Sign the book")
    expect rows(office, ".holders")[0]
      == "Ann | A1 | 10 | €120.00 | €120.00 | €0.00 | €0.00 | €0.00 | Statement"
  })
}

test "a payment whose reply is lost is recorded once" with test_tabs {
  play(() => {
    marina = Marina.in_october()
    office = marina.manager.open_tab("/credit")
    office.click("Pay Ann, berth A1")
    office.type("Amount (€)", "50")
    office.set_network(:lost_reply(1))
    office.click("Sign the book")
    scenarios.wait(1m)
    expect marina.standing(marina.ann).paid == 50 and office.count(css("dialog[open]")) == 0
  })
}

test "what's left and what's overpaid are totaled apart, and the manager records a refund"
    with test_tabs {
  play(() => {
    marina = Marina.in_october()
    marina.pay_ann(120)
    marina.correct("Puffin", june_dates(1, 9))
    office = marina.manager.open_tab("/credit")
    expect office.texts(css(".stats dt"))[..4] == ["Earned", "Paid", "Left to pay", "Overpaid"]
    expect office.texts(css(".stats dd"))[..4] == ["€196.00", "€120.00", "€100.00", "€24.00"]
    expect marina.ann.open_tab("/").texts(css(".stats dt, .stats dd"))[4..6]
      == ["Overpaid", "€24.00"]

    office.click("Refund from Ann, berth A1")
    expect office.value("Amount (€)") == "24.00"
    office.click("Sign the book")
    expect rows(office, ".holders")[0]
      == "Ann | A1 | 8 | €96.00 | €96.00 | €0.00 | €0.00 | €0.00 | Statement"
    expect newest_note(marina.ann.open_tab("/"))[..2]
      == ["Refund recorded", "€24.00 from Ann, for 2027"]
  })
}

test "a former holder who had a payment stays listed, though they've earned nothing"
    with test_tabs {
  play(() => {
    marina = Marina.in_october()
    marina.hand_a1_to("Cy", account_id: invited("cy").1)
    marina.pay_ann(120)
    marina.dee.send(Server.corrections.strike_out(Seen.of(marina.booking("Puffin")), "Never came"))
    office = marina.manager.open_tab("/credit")
    expect rows(office, ".holders")[..2] == [
      "Ann (former) | A1 | 0 | €0.00 | €120.00 | €0.00 | €120.00 | €0.00 | Statement Refund",
      "Cy | A1 | 0 | €0.00 | €0.00 | €0.00 | €0.00 | €0.00 | Statement",
    ]

    office.click("Refund from Ann (former), berth A1")
    office.click("Sign the book")
    expect rows(office, ".holders")[0]
      == "Ann (former) | A1 | 0 | €0.00 | €0.00 | €0.00 | €0.00 | €0.00 | Statement"
    office.click("Later year")
    expect rows(office, ".holders").size == 2
  })
}

// ## The day

test "the form starts with today, and the statement goes by the days that were chosen"
    with test_tabs {
  play(() => {
    marina = Marina.on_6_october()
    office = marina.manager.open_tab("/credit")
    office.click("Pay Ann, berth A1")
    expect office.value("Amount (€)") == "120.00" and office.value("Paid on") == "2027-10-06"
    office.type("Amount (€)", "50")
    office.click("Sign the book")
    office.click("Pay Ann, berth A1")
    office.type("Paid on", "2027-10-07")
    office.click("Sign the book")
    expect office.is_visible(wrong_day)
    office.type("Paid on", "2027-09-28")
    office.click("Sign the book")
    expect statement_rows(marina.ann, marina.a1) == [
      "28 Sep 2027 | Payment, note 5 | Harbor Manager | €70.00",
      "6 Oct 2027 | Payment, note 4 | Harbor Manager | €50.00",
    ]
    expect marina.standing(marina.ann) == Settlement { earned: 120, paid: 120 }

    office.click("Pay Bo, berth B1")
    expect office.value("Paid on") == "2027-10-06"
  })
}

test "today is the marina's, even on a screen that has been open since yesterday" with test_tabs {
  // It's 23:00 there as the scene starts.
  play_in("LINT-14", () => {
    marina = Marina.in_october()
    office = marina.manager.open_tab("/credit")
    expect marina.pay_ann(1, paid_on: october(2)) fails e and e.message == wrong_day
    scenarios.wait(90m)
    office.click("Pay Ann, berth A1")
    expect office.value("Paid on") == "2027-10-02"
    office.click("Sign the book")
    expect statement_rows(marina.ann, marina.a1)
      == ["2 Oct 2027 | Payment, note 4 | Harbor Manager | €120.00"]
  })
}

test "a payment's day is from 1 January up to today, and doesn't change how much can be paid" {
  play(() => {
    marina = Marina.on_6_october()
    for day in ["2027-10-07", "2026-12-31", "0001-01-01", "9999-12-31"] {
      expect marina.pay_ann(50, paid_on: date(day)) fails e and e.message == wrong_day
    }

    call = Server.payments.record(marina.a1, 0, 2027, :payment, 50, february(28), "")
    expect marina.manager.post(call.path, call.body.replace("02-28", "02-30")).status() == 400
    expect transfers(marina).is_empty()

    // Ann had earned nothing by the first of these, and part of it by the second.
    days = [january(1), june(5), october(6)]
    for day in days {
      expect marina.pay_ann(120.01, paid_on: day) fails e
        and e.message == "Only €120.00 is left to pay."
    }

    marina.pay_ann(120, paid_on: days[0])
    for day in days {
      expect marina.pay_ann(0.01, paid_on: day) fails e and e.message == "Nothing is left to pay."
    }

    expect marina.standing(marina.ann) == Settlement { earned: 120, paid: 120 }
  })
}

test "a refund's day doesn't change how much it can be, and one day's entries go by their notes"
    with test_tabs {
  play(() => {
    marina = Marina.on_6_october()
    marina.pay_ann(120, paid_on: october(1))
    marina.correct("Puffin", june_dates(1, 9))
    for day in [june(5), october(6)] {
      expect marina.refund_from_ann(24.01, paid_on: day) fails e
        and e.message == "Only €24.00 has been overpaid."
    }

    for day in [date("2026-12-31"), october(7)] {
      expect marina.refund_from_ann(24, paid_on: day) fails e and e.message == wrong_day
    }

    office = marina.manager.open_tab("/credit")
    office.click("Refund from Ann, berth A1")
    expect office.value("Paid on") == "2027-10-06"
    office.type("Paid on", "2027-10-01")
    office.click("Sign the book")
    expect statement_rows(marina.ann, marina.a1) == [
      "1 Oct 2027 | Payment, note 4 | Harbor Manager | €120.00",
      "1 Oct 2027 | Refund, note 6 | Harbor Manager | −€24.00",
    ]
    expect marina.standing(marina.ann) == Settlement { earned: 96, paid: 96 }
  })
}

test "a payment's note is under the month that it was paid in, and signed when it was written"
    with test_tabs {
  play(() => {
    marina = Marina.on_6_october()
    marina.pay_ann(50)
    marina.pay_ann(70, paid_on: september(28))
    for reader in [copy marina.ann, copy marina.manager] {
      expect newest_note(reader.open_tab("/berths/{marina.a1}?month=2027-09")) == [
        "Payment recorded",
        "€70.00 to Ann, for 2027",
        "Paid on 28 Sep 2027",
        "Harbor Manager, manager, 6 Oct 2027, 09:00",
      ]
      expect money_notes(marina, reader, "2027-10")
        == ["Payment recorded | €50.00 to Ann, for 2027 | Paid on 6 Oct 2027"]
    }

    pontoon = marina.dee.open_tab("/berths/{marina.a1}?month=2027-09")
    expect pontoon.is_visible("Nothing has been written about this.")
    pontoon.click("Every note")
    expect pontoon.texts(css(".margin strong"))
      == ["Puffin entered", "Dates away given", "Page opened"]
    expect not pontoon.received_text().contains("Paid on")
  })
}

test "a payment that's paid in the next year still belongs to the year that it's for"
    with test_tabs {
  play(() => {
    marina = Marina.in_october()

    wait_until(date("2028-01-10"))
    later = Marina { ..marina, manager: signed_in("manager"), ann: signed_in("ann") }
    later.pay_ann(120, paid_on: date("2028-01-03"))
    expect statement_rows(later.ann, later.a1)
      == ["3 Jan 2028 | Payment, note 4 | Harbor Manager | €120.00"]
    expect money_notes(later, later.ann, "2028-01")
      == ["Payment recorded | €120.00 to Ann, for 2027 | Paid on 3 Jan 2028"]
    expect later.ann.send(Server.holder_statements.open(later.a1, 0, 2028)).transfers.is_empty()
  })
}

test "turned back, the book doesn't have a payment that was written later" {
  play(() => {
    marina = Marina.on_6_october()
    marina.pay_ann(70, paid_on: october(2))
    sheet = marina.manager.send(Server.ledger.sheet(marina.a1, none, october(5))) else never
    expect sheet.summary?.paid == 0 and sheet.margin.size == 3
  })
}

// ## Mistakes

test "a payment or refund is struck out once, and never so that Paid goes below zero" {
  play(() => {
    marina = Marina.in_october()
    (payment, refund) = (4, 6)
    marina.pay_ann(120)
    marina.correct("Puffin", june_dates(1, 9))
    marina.refund_from_ann(24)
    expect marina.strike_out_note(payment) fails e and e.message.contains("more refunded than paid")
    for other in [copy marina.ann, copy marina.dee] {
      expect other.send(Server.payments.strike_out(marina.a1, refund, "Mine")) fails e
        and e.kind is :forbidden
    }

    marina.strike_out_note(refund)
    expect marina.standing(marina.ann) == Settlement { earned: 96, paid: 120 }
    marina.strike_out_note(payment)
    expect marina.standing(marina.ann) == Settlement { earned: 96, paid: 0 }
    for number in 0..10 {
      expect marina.strike_out_note(number) fails e and e.message.contains("that still counts")
    }

    margin = marina.ann.send(Server.ledger.sheet(marina.a1, none, none))?.margin else never
    expect margin[3..].map(it => it.heading) == [
      "Payment recorded", "Visitor corrected", "Refund recorded", "Refund struck out",
      "Payment struck out",
    ]
  })
}

test "the manager strikes a payment out from the margin, and only they read why" with test_tabs {
  play(() => {
    marina = Marina.in_october()
    marina.pay_ann(50)
    page: Text = "/berths/{marina.a1}"
    expect not marina.ann.open_tab(page).is_visible("Strike out")
    office = marina.manager.open_tab(page)
    office.click("Strike out note 4")
    office.type("Why", " ")
    office.click("Strike it out")
    expect marina.standing(marina.ann).paid == 50
    office.type("Why", "It bounced")
    office.click("Strike it out")

    told: List<Text> = [
      "Payment struck out",
      "€50.00 to Ann, for 2027",
      "Paid on 1 Oct 2027",
      "Note 4 no longer counts",
    ]
    signed: Text = "Harbor Manager, manager, 1 Oct 2027, 09:00"
    expect newest_note(office) == told + ["“It bounced”", signed]
    expect not office.is_visible("Strike out")

    (home, pontoon) = (marina.ann.open_tab(page), marina.dee.open_tab(page))
    expect newest_note(home) == told + [signed] and not home.received_text().contains("bounced")
    expect pontoon.texts(css(".margin strong")) == ["Page opened"]
  })
}

test "when a payment bounces and is made again, only the first is marked" with test_tabs {
  play(() => {
    marina = Marina.on_6_october()
    marina.pay_ann(50, paid_on: september(28))
    marina.manager.send(Server.payments.strike_out(marina.a1, 4, "It bounced"))
    marina.pay_ann(50, paid_on: september(29))
    for reader in [copy marina.ann, copy marina.manager] {
      expect money_notes(marina, reader, "2027-09") == [
        "Payment recorded | €50.00 to Ann, for 2027 | Paid on 29 Sep 2027",
        "Payment recorded · struck out | €50.00 to Ann, for 2027 | Paid on 28 Sep 2027",
      ]
    }

    home = marina.ann.open_tab("/berths/{marina.a1}?month=2027-09")
    expect home.texts(css(".margin del")) == ["€50.00 to Ann, for 2027", "Paid on 28 Sep 2027"]
    home.click("Statement")
    expect money_notes(marina, marina.ann, "2027-10") == [
      "Payment struck out | €50.00 to Ann, for 2027 | Paid on 28 Sep 2027 | Note 4 no longer counts",
    ]
    expect not home.received_text().contains("It bounced")
    expect marina.standing(marina.ann) == Settlement { earned: 120, paid: 50 }
  })
}

test "a refund that's struck out is marked too, but not on a day when it still counted" {
  play(() => {
    marina = Marina.in_october()
    marina.pay_ann(120)
    marina.correct("Puffin", june_dates(1, 9))
    marina.refund_from_ann(24)
    wait_days(1)
    marina.strike_out_note(6)
    then = marina.manager.send(Server.ledger.sheet(marina.a1, none, october(1))) else never
    now = marina.manager.send(Server.ledger.sheet(marina.a1, none, none)) else never
    expect then.margin.size == 6 and not then.margin.any(it => it.marks.is_struck_out)
    expect now.margin.filter(it => it.marks.is_struck_out).map(it => it.number) == [6]
  })
}

test "turned back, Paid is as it stood at each day's close, and isn't a change to credit"
    with test_tabs {
  play(() => {
    office = Marina.with_a_mistake().manager.open_tab("/credit?as_of=2027-10-01")
    for paid in ["€0.00", "€50.00", "€120.00", "€70.00"] {
      expect rows(office, ".holders")[0] == "Ann | A1 | €120.00 | {paid} | – | – | €120.00"
      expect office.texts(css(".stats dt, .stats dd"))[2..4] == ["Paid then", paid]
      expect office.is_visible("Nothing written since then has moved the credit for 2027.")
      office.click("Day after")
    }

    office.visit("/credit?as_of=2027-10-02")
    office.click("A1")
    expect office.texts(css(".stats dd"))[..3] == ["€120.00", "€50.00", "€70.00"]
    expect not office.is_visible("Strike out")
  })
}

// ## Paying everyone

// Each note about money on both pages, in words.
fn transfers(marina: Marina) -> List<Text> {
  [copy marina.a1, copy marina.b1].flat_map(id => {
    margin = marina.manager.send(Server.ledger.sheet(id, none, none))?.margin else never
    margin.filter(it => it.heading.ends_with("recorded")).map(it => it.lines[0].now else never)
  })
}

test "a list that has changed pays nobody, and of two managers who sign at once one is refused" {
  play(() => {
    marina = Marina.in_october()
    managers = [copy marina.manager, invited("max", :manager).0]
    stale = marina.manager.send(Server.payments.list(2027))
    expect stale.payees.map(it => "{it.holder} {it.amount}") == ["Ann 120.00", "Bo 100.00"]
    marina.correct("Tern", june_dates(4, 7))
    expect marina.manager.send(Server.payments.pay_everyone(Seen.of(stale), october(1))) fails e
      and e.code == "changed_elsewhere"
    expect transfers(marina).is_empty()

    fresh = marina.manager.send(Server.payments.list(2027))
    signing = Server.payments.pay_everyone(Seen.of(fresh), october(1))
    for other in [copy marina.ann, copy marina.dee] {
      expect other.send(signing) fails e and e.kind is :forbidden
    }

    simulate(only: [], () => {
      replies = tasks.map_index(2, i => managers[i].post_call(signing)).sorted_by(it => it.status())
      expect replies[0].status() == 200 and replies[1].body.contains("changed_elsewhere")
      expect transfers(marina) == ["€120.00 to Ann, for 2027", "€75.00 to Bo, for 2027"]
    })
  })
}

test "the list has former holders and what's left of a part payment, but nobody who is overpaid" {
  play(() => {
    marina = Marina.in_october()
    Marina { manager, a1, b1, .. } = marina
    marina.pay_ann(50)
    manager.send(Server.payments.record(b1, 0, 2027, :payment, 100, october(1), ""))
    marina.correct("Tern", june_dates(4, 7))
    (cy, cy_id) = invited("cy")
    marina.hand_a1_to("Cy", account_id: cy_id)
    cy.send(Server.absences.give(a1, october_dates(1, 9)))
    marina.enter("Skua", october_dates(1, 5))
    wait_days(1)

    // A night that passes changes the list too.
    stale = manager.send(Server.payments.list(2027))
    wait_days(1)
    expect manager.send(Server.payments.pay_everyone(Seen.of(stale), october(2))) fails e
      and e.code == "changed_elsewhere"

    list = manager.send(Server.payments.list(2027))
    expect list.payees.map(it => "{it.holder} {it.amount}") == ["Ann (former) 70.00", "Cy 24.00"]
    manager.send(Server.payments.pay_everyone(Seen.of(list), october(1)))
    expect transfers(marina)[1..3] == ["€70.00 to Ann, for 2027", "€24.00 to Cy, for 2027"]
    expect manager.send(Server.payments.list(2027)).payees.is_empty()
  })
}

test "the manager is shown the new list if it changed before they signed" with test_tabs {
  play(() => {
    marina = Marina.in_october()
    office = marina.manager.open_tab("/credit")
    office.click("Pay everyone")
    expect rows(office, ".payees") == ["Ann | A1 | €120.00", "Bo | B1 | €100.00"]
    expect office.texts(css(".stats dd")) == ["€220.00"]

    // The page may or may not have heard of the correction.
    marina.correct("Tern", june_dates(4, 7))
    scenarios.wait(each(0s, 30s))
    office.click("Sign the book")
    expect transfers(marina).is_empty()
    expect rows(office, ".payees") == ["Ann | A1 | €120.00", "Bo | B1 | €75.00"]
    expect office.texts(css(".stats dd")) == ["€195.00"]

    office.click("Sign the book")
    expect office.texts(css(".stats dd"))[..4] == ["€195.00", "€195.00", "€0.00", "€0.00"]
    office.click("Pay everyone")
    expect office.is_visible("Nobody has anything left to pay for 2027.")
  })
}

test "paying everyone takes one day for the whole list" with test_tabs {
  play(() => {
    marina = Marina.on_6_october()
    office = marina.manager.open_tab("/credit/2027/pay")
    expect office.value("Paid on") == "2027-10-06"
    for day in ["2027-10-07", "2026-12-31"] {
      office.type("Paid on", day)
      office.click("Sign the book")
      expect office.is_visible(wrong_day) and transfers(marina).is_empty()
    }

    office.type("Paid on", "2027-10-04")
    office.click("Sign the book")
    expect statement_rows(marina.ann, marina.a1)
      == ["4 Oct 2027 | Payment, note 4 | Harbor Manager | €120.00"]
    expect statement_rows(marina.bo, marina.b1)
      == ["4 Oct 2027 | Payment, note 5 | Harbor Manager | €100.00"]
  })
}

test "the day that was typed stays when the list changes" with test_tabs {
  play(() => {
    marina = Marina.on_6_october()
    office = marina.manager.open_tab("/credit/2027/pay")
    office.type("Paid on", "2027-06-05")
    marina.correct("Tern", june_dates(4, 7))
    scenarios.wait(each(0s, 30s))
    office.click("Sign the book")
    expect transfers(marina).is_empty() and office.value("Paid on") == "2027-06-05"
    office.click("Sign the book")
    expect statement_rows(marina.bo, marina.b1)
      == ["5 Jun 2027 | Payment, note 6 | Harbor Manager | €75.00"]
  })
}
