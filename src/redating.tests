// Correcting the day of a payment or a refund.
import tasks
import test_tabs { BrowserTab, css }
import time
import server/scenarios
import ../share/money { Amount, Money, Settlement }
import ../share/nights
import ./holder_statements
import ./ledger
import ./main { play }
import ./credit_rows { Reckoning }
import ./testing/accounts { invited, signed_in }
import ./testing/calendar { date, december, june_dates, october, september }
import ./testing/marina { Marina, wait_days, wait_until }
import ./testing/screens { correct_by_form, money_notes, newest_note, statement_rows, wrong_day }

with scenarios, test_tabs

// It's 6 October. Ann was paid €120 under the 1st, in note 4, and has only earned €96.
fn marina_with_overpayment() -> Marina {
  marina = Marina.on_6_october()
  marina.pay_ann(120, paid_on: october(1))
  marina.correct("Puffin", june_dates(1, 9))
  marina
}

test "an overpayment is still there once its day has been put right" {
  play(() => {
    marina = marina_with_overpayment()
    office = marina.manager.open_tab("/berths/{marina.a1}")
    correct_by_form(office, 4, "2027-09-28")
    expect office.count(css("dialog[open]")) == 0
    expect statement_rows(marina.ann, marina.a1)
      == ["28 Sep 2027 | Payment, note 4 | Harbor Manager | €120.00"]
    expect marina.standing(marina.ann) == Settlement { earned: 96, paid: 120 }
    expect office.texts(css(".stats dt, .stats dd"))[4..6] == ["Overpaid", "€24.00"]
  })
}

test "only the manager corrects a day, and only to one from 1 January up to today" {
  play(() => {
    marina = marina_with_overpayment()
    for other in [copy marina.ann, copy marina.dee] {
      expect other.send(marina.redating(4, october(1), september(28))) fails e
        and e.kind is :forbidden
    }

    office = marina.manager.open_tab("/berths/{marina.a1}")
    for day in ["2027-10-07", "2026-12-31"] {
      correct_by_form(office, 4, day)
      expect office.is_visible("Paid on: {wrong_day}")
      office.click("Cancel")
    }

    // The day that it already has writes nothing.
    correct_by_form(office, 4, "2027-10-01")
    expect marina.ann.send(Server.ledger.sheet(marina.a1, none, none))?.margin.size == 5
    expect not marina.ann.open_tab("/").is_visible("Correct the day")
  })
}

test "the new note has both days and is under the new one, and the old note is marked" {
  play(() => {
    marina = marina_with_overpayment()
    _ = marina.manager.send(marina.redating(4, october(1), september(28)))
    september: Text = "/berths/{marina.a1}?month=2027-09"
    told: List<Text> = [
      "Payment's day corrected",
      "€120.00 to Ann, for 2027, in note 4",
      "Paid on 1 Oct 2027",
      "Paid on 28 Sep 2027",
    ]
    signed: Text = "Harbor Manager, manager, 6 Oct 2027, 09:00"
    expect newest_note(marina.manager.open_tab(september)) == told + ["“Bank slip”", signed]
    for reader in [copy marina.ann, copy marina.manager] {
      expect money_notes(marina, reader, "2027-10")
        == ["Payment recorded · corrected | €120.00 to Ann, for 2027 | Paid on 1 Oct 2027"]
    }

    (home, pontoon) = (marina.ann.open_tab(september), marina.dee.open_tab(september))
    expect newest_note(home) == told + [signed]
    home.click("Statement")
    expect home.texts(css(".since-paid h2, .since-paid > p")) == [
      "Since the payment of 28 Sep 2027",
      "It was written in the book on 6 Oct 2027, so this counts from then.",
    ]
    expect not home.received_text().contains("Bank slip")

    pontoon.click("Every note")
    expect pontoon.texts(css(".margin strong"))
      == ["Puffin corrected", "Puffin entered", "Dates away given", "Page opened"]
    expect not ["Paid on", "Bank slip"].any(words => pontoon.received_text().contains(words))
  })
}

test "a refund's day is corrected too, but not as of an earlier day, or once it's struck out" {
  play(() => {
    marina = Marina.in_october()
    Marina { manager, ann, a1, .. } = marina
    wait_days(1)
    marina.pay_ann(120)
    wait_days(1)
    marina.correct("Puffin", june_dates(1, 9))
    marina.refund_from_ann(24)
    wait_days(3)
    _ = manager.send(marina.redating(6, october(3), september(30)))
    _ = manager.send(marina.redating(4, october(2), september(28)))
    expect statement_rows(ann, a1) == [
      "28 Sep 2027 | Payment, note 4 | Harbor Manager | €120.00",
      "30 Sep 2027 | Refund, note 6 | Harbor Manager | −€24.00",
    ]
    expect marina.standing(ann).paid == 96

    // The refund was written last, so it's still the latest.
    since = ann.send(Server.holder_statements.open(a1, 0, 2027)).since else never
    expect (since.latest.number, since.latest.written_on) == (6, october(3).day_number())
    expect since.notes.is_empty()

    earlier = manager.open_tab("/berths/{a1}?as_of=2027-10-05")
    earlier.click("Every note")
    expect earlier.texts(css(".margin strong"))[..3]
      == ["Refund recorded", "Puffin corrected", "Payment recorded"]
    expect not earlier.is_visible("Correct the day")

    marina.strike_out_note(6)
    expect marina.standing(ann).paid == 120
    for number in [3, 6, 7, 8, 9, 10] {
      expect manager.send(marina.redating(number, september(30), october(1))) fails e
        and e.message == "That isn't a payment or a refund that still counts."
    }

    expect money_notes(marina, ann, "2027-10")[..2] == [
      "Refund struck out | €24.00 from Ann, for 2027 | Paid on 30 Sep 2027 | Note 6 no longer counts",
      "Refund recorded · corrected · struck out | €24.00 from Ann, for 2027 | Paid on 3 Oct 2027",
    ]
    expect ann.open_tab("/berths/{a1}?month=2027-09").texts(css(".margin strong"))
      == ["Payment's day corrected", "Refund's day corrected · struck out"]
  })
}

test "a day can be corrected again from its correction, which is then marked too" {
  play(() => {
    marina = marina_with_overpayment()
    _ = marina.manager.send(marina.redating(4, october(1), september(28)))
    office = marina.manager.open_tab("/berths/{marina.a1}?month=2027-09")
    expect not office.is_visible("Strike out")
    office.set_network(each(:ok, :lost_reply(1)))
    correct_by_form(office, 6, "2027-09-29")
    scenarios.wait(1m)
    expect office.texts(css(".margin strong"))
      == ["Payment's day corrected", "Payment's day corrected · corrected"]
    expect newest_note(office)[2..4] == ["Paid on 28 Sep 2027", "Paid on 29 Sep 2027"]
  })
}

fn headings(office: BrowserTab) -> List<Text> { office.texts(css(".margin strong")) }
fn buttons(office: BrowserTab) -> List<Text> { office.texts(css(".margin li button")) }

test "a day that's corrected and put back leaves three notes, which are struck out together" {
  play(() => {
    marina = Marina.on_6_october()
    Marina { manager, ann, a1, .. } = marina
    marina.pay_ann(120, paid_on: october(1))
    _ = manager.send(marina.redating(4, october(1), september(28)))
    _ = manager.send(marina.redating(4, september(28), october(1)))
    expect statement_rows(ann, a1) == ["1 Oct 2027 | Payment, note 4 | Harbor Manager | €120.00"]

    office = manager.open_tab("/berths/{a1}?month=2027-09")
    expect headings(office) == ["Payment's day corrected · corrected"]
    expect buttons(office) == ["Correct the day"]
    office.click("October 2027")
    expect headings(office)
      == ["Payment's day corrected", "Payment recorded · corrected", "Page opened"]
    expect buttons(office) == ["Correct the day", "Correct the day", "Strike out"]

    office.click("Strike out note 4")
    expect office.attribute("Why", "placeholder") == "Only the manager will read this"
    office.type("Why", "It bounced")
    office.click("Strike it out")
    office.click("Every note")
    expect headings(office)[..4] == [
      "Payment struck out",
      "Payment's day corrected · struck out",
      "Payment's day corrected · corrected · struck out",
      "Payment recorded · corrected · struck out",
    ]
    expect buttons(office).is_empty()
    expect office.texts(css(".stats dt, .stats dd"))[4..6] == ["Left to pay", "€120.00"]
  })
}

test "a former holder's day is corrected under her name, and the new holder is sent none of it" {
  play(() => {
    marina = Marina.on_6_october()
    Marina { manager, a1, .. } = marina
    marina.pay_ann(120, paid_on: october(1))
    (cy, cy_id) = invited("cy")
    marina.hand_a1_to("Cy", account_id: cy_id)
    _ = manager.send(marina.redating(4, october(1), september(28)))
    expect newest_note(manager.open_tab("/berths/{a1}?month=2027-09"))[1]
      == "€120.00 to Ann, for 2027, in note 4"
    expect statement_rows(manager, a1)
      == ["28 Sep 2027 | Payment, note 4 | Harbor Manager | €120.00"]

    home = cy.open_tab("/")
    home.click("Every note")
    expect headings(home).is_empty() and not home.received_text().contains("Paid on")
  })
}

test "a day that's corrected across New Year moves in the margin, but not to another statement" {
  play(() => {
    marina = Marina.in_october()
    wait_until(date("2028-01-10"))
    later = Marina { ..marina, manager: signed_in("manager"), ann: signed_in("ann") }
    later.pay_ann(120)
    _ = later.manager.send(later.redating(4, date("2028-01-10"), december(31)))
    expect money_notes(later, later.ann, "2027-12") == [
      "Payment's day corrected | €120.00 to Ann, for 2027, in note 4 | Paid on 10 Jan 2028 | Paid on 31 Dec 2027",
    ]
    expect money_notes(later, later.ann, "2028-01")
      == ["Payment recorded · corrected | €120.00 to Ann, for 2027 | Paid on 10 Jan 2028"]
    expect statement_rows(later.ann, later.a1)
      == ["31 Dec 2027 | Payment, note 4 | Harbor Manager | €120.00"]
    expect later.ann.send(Server.holder_statements.open(later.a1, 0, 2028)).transfers.is_empty()
  })
}

test "the form for a new day closes if the payment is struck out meanwhile" {
  play(() => {
    marina = marina_with_overpayment()
    office = marina.manager.open_tab("/berths/{marina.a1}")
    office.click("Correct the day of note 4")
    expect office.value("Paid on") == "2027-10-01"
    marina.strike_out_note(4)
    expect scenarios.becomes_true(15s, () => office.count(css("dialog[open]")) == 0)
  })
}

test "of two managers who correct one day at once, the second is told" {
  play(() => {
    marina = marina_with_overpayment()
    managers = [copy marina.manager, invited("max", :manager).0]
    simulate(only: [], () => {
      replies = tasks.map_index(
        2,
        i => managers[i].post_call(marina.redating(4, october(1), october(2 + i))),
      )
      winner = replies.find_where(it => it.status() == 200) else panic("both were refused")
      expect replies[1 - winner].body.contains("changed_elsewhere")
      transfers = marina.ann.send(Server.holder_statements.open(marina.a1, 0, 2027)).transfers
      expect transfers.map(it => it.paid_on) == [october(2 + winner).day_number()]
    })
  })
}

test "the form for striking out says what to do about a wrong day" {
  play(() => {
    marina = marina_with_overpayment()
    office = marina.manager.open_tab("/berths/{marina.a1}")
    office.click("Strike out note 4")
    expect office.has_text(
      css("dialog[open]"),
      "If only its day is wrong, cancel this and use “Correct the day”.",
    )
  })
}

// The credit screen as it reads for each day so far.
fn figures(marina: Marina) -> List<Reckoning> {
  List.filled_by(
    6,
    i => marina.manager.send(Server.credit_rows.reckoning(2027, october(i + 1), none)),
  )
}

type Euros = Int where 1 <= it <= 120
type JuneDay = Int where 2 <= it <= 20

// From 6 October, the most goes back to New Year's Day.
type DaysAgo = Int where 0 <= it <= 278

data Redating { is_of_refund: Bool, days_ago: DaysAgo }
type Redatings = List<Redating> where 1 <= it.size <= 3

test "any day can be put right whatever is left to pay, and no day's figures change" (
  paid: Euros,
  left_on: JuneDay,
  refunded: Euros,
  redatings: Redatings,
) {
  set_time_limit(5m)
  play(() => {
    marina = Marina.in_october()
    wait_days(1)
    marina.pay_ann(Amount.of(Money.units(paid * 100)) else never)
    wait_days(1)
    marina.correct("Puffin", june_dates(1, left_on))
    var expected: List<(Int, time.Date)> = [(4, october(2))]  // each one's note and day
    if Amount.of(Money.units(min(refunded, paid - 12 * (left_on - 1)) * 100)) is some(amount) {
      marina.refund_from_ann(amount)
      expected.push((6, october(3)))
    }

    wait_days(3)
    (before, office) = (figures(marina), marina.manager.open_tab("/berths/{marina.a1}"))
    office.click("Every note")
    for redating in redatings {
      edit entry = expected[if redating.is_of_refund { expected.size - 1 } else { 0 }]
      entry.1 = october(6).plus_days(-redating.days_ago) else never
      correct_by_form(office, entry.0, "{entry.1}")
      expect office.count(css("dialog[open]")) == 0 and figures(marina) == before

      transfers = marina.ann.send(Server.holder_statements.open(marina.a1, 0, 2027)).transfers
      expect transfers.map(it => (it.number, nights.date(it.paid_on)))
        == expected.sorted_by(it => it.1)
      expect not transfers.any(it => it.is_struck_out)
    }
  })
}
