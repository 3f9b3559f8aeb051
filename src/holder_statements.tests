import calls { Seen }
import test_tabs { BrowserTab, css }
import server/scenarios
import ./absences
import ./corrections
import ./main { play }
import ./testing/accounts { invited, signed_in }
import ./testing/calendar {
  date, dates_between, december, june_dates, october, october_dates, september,
}
import ./testing/marina { Marina, wait_days, wait_until }
import ./testing/screens { rows }

with scenarios, test_tabs

fn anns_own(marina: Marina) -> BrowserTab {
  home = marina.ann.open_tab("/")
  home.click("Statement")
  home
}

fn figures(tab: BrowserTab) -> Text { tab.texts(css(".stats dt, .stats dd")).join(" ") }

test "a holder opens their statement from their page, and the manager's copy reads the same" {
  play(() => {
    marina = Marina.in_october()
    marina.pay_ann(50, remark: "Cheque 41")
    home = anns_own(marina)
    expect figures(home) == "Earned in 2027 €120.00 Paid €50.00 Left to pay €70.00"
    expect rows(home, ".runs") == ["1–11 Jun 2027 | 10 | €30.00 | 40% | €120.00"]
    expect rows(home, ".transfers") == ["1 Oct 2027 | Payment, note 4 | Harbor Manager | €50.00"]

    office = marina.manager.open_tab("/credit")
    office.click("Statement for Ann, berth A1")
    expect office.texts(css("main")) == home.texts(css("main"))
  })
}

test "each stay has a run at its own rate, and what's to come is apart" {
  play(() => {
    marina = Marina.in_october()
    Marina { manager, a1, .. } = marina
    marina.enter("Auk", june_dates(11, 13))
    marina.set_rate(a1, Rate { fee: 32.50, share: 35 })
    manager.send(Server.absences.give(a1, dates_between(september(28), october(10))))
    marina.enter("Skua", dates_between(september(29), october(4)))
    home = anns_own(marina)
    expect rows(home, ".runs") == [
      "1–11 Jun 2027 | 10 | €30.00 | 40% | €120.00",
      "11–13 Jun 2027 | 2 | €30.00 | 40% | €24.00",
      "29 Sep – 1 Oct 2027 | 2 | €32.50 | 35% | €22.76",
    ]
    expect home.texts(css(".runs > p b")) == ["€34.14"]
    expect figures(home) == "Earned in 2027 €166.76 Paid €0.00 Left to pay €166.76"
    expect home.is_visible("Nothing has been paid.") and home.count(css(".since-paid")) == 0
  })
}

test "a refund is taken off, and what's struck out is marked" {
  play(() => {
    marina = Marina.with_a_mistake()
    marina.correct("Puffin", june_dates(1, 5))
    marina.refund_from_ann(20)
    home = anns_own(marina)
    expect rows(home, ".transfers") == [
      "2 Oct 2027 | Payment, note 4 · struck out | Harbor Manager | €50.00",
      "3 Oct 2027 | Payment, note 5 | Harbor Manager | €70.00",
      "6 Oct 2027 | Refund, note 8 | Harbor Manager | −€20.00",
    ]
    expect figures(home) == "Earned in 2027 €48.00 Paid €50.00 Overpaid €2.00"
  })
}

test "only the manager opens a former holder's statement, which has no name or remark" {
  play(() => {
    marina = Marina.in_october()
    Marina { manager, dee, ann, bo, a1, .. } = marina
    (cy, cy_id) = invited("cy")
    marina.hand_a1_to("Cy", account_id: cy_id)
    marina.pay_ann(120, remark: "Cheque 41, for Puffin")
    for outsider in [copy cy, ann, bo] {
      expect outsider.send(Server.holder_statements.open(a1, 0, 2027)) fails e
        and e.kind is :not_found
    }

    for tenure in 0..2 {
      expect dee.send(Server.holder_statements.open(a1, tenure, 2027)) fails e
        and e.kind is :forbidden
    }

    for tenure in [-1, 2] {
      expect manager.send(Server.holder_statements.open(a1, tenure, 2027)) fails e
        and e.kind is :not_found
    }

    office = manager.open_tab("/credit")
    office.click("Statement for Ann (former), berth A1")
    expect office.is_visible("Ann of Ann's boat, berth A1")
    expect rows(office, ".runs") == ["1–11 Jun 2027 | 10 | €30.00 | 40% | €120.00"]
    expect rows(office, ".transfers") == ["1 Oct 2027 | Payment, note 5 | Harbor Manager | €120.00"]

    marina.dee.send(Server.corrections.strike_out(Seen.of(marina.booking("Puffin")), "Never came"))
    office.reload()
    expect figures(office) == "Earned in 2027 €0.00 Paid €120.00 Overpaid €120.00"
    expect not ["Puffin", "Cheque", "Never came"].any(
      words => office.received_text().contains(words)
    )

    own = cy.open_tab("/")
    own.click("Statement")
    expect figures(own) == "Earned in 2027 €0.00 Paid €0.00 Left to pay €0.00"
    expect own.is_visible("No nights have been earned.")
      and own.is_visible("Nothing has been paid.")
  })
}

test "each year is settled by itself" {
  play(() => {
    marina = Marina.in_october()
    marina.ann.send(
      Server.absences.give(marina.a1, dates_between(december(28), date("2028-01-05")))
    )
    marina.enter("Skua", dates_between(december(30), date("2028-01-03")))

    wait_until(date("2028-01-10"))
    later = Marina { ..marina, manager: signed_in("manager"), ann: signed_in("ann") }
    expect later.pay_ann(168) fails e and e.message == "Only €144.00 is left to pay."
    later.pay_ann(144)

    home = anns_own(later)
    expect figures(home) == "Earned in 2028 €24.00 Paid €0.00 Left to pay €24.00"
    expect rows(home, ".runs") == ["1–3 Jan 2028 | 2 | €30.00 | 40% | €24.00"]
    expect home.is_visible("Nothing has been paid.")

    home.back()
    home.click("Earlier year")
    home.click("Statement")
    expect figures(home) == "Earned in 2027 €144.00 Paid €144.00 Left to pay €0.00"
    expect rows(home, ".runs")[1] == "30 Dec 2027 – 1 Jan 2028 | 2 | €30.00 | 40% | €24.00"
    expect rows(home, ".transfers") == ["10 Jan 2028 | Payment, note 6 | Harbor Manager | €144.00"]
  })
}

// ## Since the latest payment

fn since_amounts(tab: BrowserTab) -> List<Text> {
  tab.texts(css(".since-paid tbody tr > :last-child"))
}

test "passing nights and a correction on the day of the payment add up to today's difference" {
  play(() => {
    marina = Marina.in_october()
    marina.manager.send(Server.absences.give(marina.a1, dates_between(september(28), october(10))))
    marina.enter("Skua", dates_between(september(29), october(4)))
    home = anns_own(marina)
    expect figures(home) == "Earned in 2027 €144.00 Paid €0.00 Left to pay €144.00"
    expect home.texts(css(".runs > p b")) == ["€36.00"]
    expect marina.pay_ann(144.01) fails e and e.message == "Only €144.00 is left to pay."
    marina.pay_ann(144)

    scenarios.wait(1h)
    marina.correct("Puffin", june_dates(1, 9))
    home.reload()
    expect figures(home) == "Earned in 2027 €120.00 Paid €144.00 Overpaid €24.00"
    expect rows(home, ".since-paid").last() == "Overpaid today | −€24.00"

    home.close()
    wait_days(4)
    office = marina.manager.open_tab("/credit")
    office.click("Statement for Ann, berth A1")
    expect figures(office) == "Earned in 2027 €156.00 Paid €144.00 Left to pay €12.00"
    expect office.texts(css(".since-paid h2")) == ["Since the payment of 1 Oct 2027"]
    expect since_amounts(office) == ["€0.00", "+€36.00", "−€24.00", "€12.00"]
    expect office.texts(css(".since-paid .note > *")) == [
      "Visitor corrected",
      "1–11 Jun 2027, 10 nights",
      "1–9 Jun 2027, 8 nights",
      "dee, dockhand, 1 Oct 2027, 10:00",
    ]
    expect office.texts(css("main")) == anns_own(marina).texts(css("main"))
  })
}

test "a statement keeps its line for passing nights when none has, and the credit screen doesn't" {
  play(() => {
    marina = Marina.in_october()
    marina.pay_ann(120)
    wait_until(october(3))
    marina.correct("Puffin", june_dates(1, 9), reason: "Left early")
    wait_until(october(6))
    home = anns_own(marina)
    expect home.texts(css(".since-paid :is(td > b, td strong)")) == [
      "Left to pay just after note 4",
      "€0.00",
      "Visitor corrected",
      "Overpaid today",
      "−€24.00",
    ]
    expect rows(home, ".since-paid")[1] == "Nights that have passed since | –"
    expect since_amounts(home) == ["€0.00", "–", "−€24.00", "−€24.00"]

    office = marina.manager.open_tab("/credit?as_of=2027-10-02")
    expect office.texts(css(".bridge td:nth-child(2)")) == ["€120.00", "−€24.00", "€96.00"]
    expect office.texts(css(".bridge td:first-child :is(b, strong)"))
      == ["As it read on Sat 2 Oct", "Puffin corrected", "As it reads today"]
    expect office.has_text(css(".bridge .note"), "“Left early”")
  })
}

test "striking out an earlier payment moves the difference since the latest" {
  play(() => {
    home = anns_own(Marina.with_a_mistake())
    expect rows(home, ".since-paid")[0] == "Left to pay just after note 5 | €0.00"
    expect since_amounts(home) == ["€0.00", "–", "+€50.00", "€50.00"]
    expect home.texts(css(".since-paid strong")) == ["Payment struck out"]
    expect not home.received_text().contains("Wrong cheque")
  })
}

test "a later payment that's struck out is listed both ways, and a note that moved nothing isn't" {
  play(() => {
    marina = Marina.in_october()
    marina.pay_ann(50)
    marina.pay_ann(70)
    marina.strike_out_note(5)
    marina.correct("Puffin", june_dates(2, 12))
    marina.ann.send(Server.absences.give(marina.a1, october_dates(10, 20)))
    marina.enter("Skua", october_dates(12, 16))
    home = anns_own(marina)
    expect since_amounts(home) == ["€70.00", "–", "−€70.00", "+€70.00", "€70.00"]
    expect home.texts(css(".since-paid strong")) == ["Payment recorded", "Payment struck out"]

    marina.strike_out_note(4)
    home.reload()
    expect home.count(css(".since-paid")) == 0
  })
}

test "what has happened since counts from the last payment's writing, whatever its day" {
  play(() => {
    marina = Marina.on_6_october()
    marina.manager.send(Server.absences.give(marina.a1, october_dates(1, 10)))
    marina.enter("Skua", october_dates(1, 9))
    marina.pay_ann(50)
    expect anns_own(marina).count(css(".since-paid > p")) == 0
    marina.pay_ann(130, paid_on: september(28))
    wait_days(2)
    home = anns_own(marina)
    expect home.texts(css(".since-paid h2, .since-paid > p")) == [
      "Since the payment of 28 Sep 2027",
      "It was written in the book on 6 Oct 2027, so this counts from then.",
    ]
    expect rows(home, ".since-paid") == [
      "Left to pay just after note 7 | €0.00",
      "Nights that have passed since | +€24.00",
      "Left to pay today | €24.00",
    ]
  })
}
