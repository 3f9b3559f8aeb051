// Correcting the day of a payment or a refund.
import test_tabs { BrowserTab, css }
import server/scenarios
import ../share/money { Amount, Money, Settlement }
import ./holder_statements
import ./main { play }
import ./marina { Marina, june_dates, october, wait_days }
import ./payments { standing, statement_rows }
import ./statements { Reckoning }

with scenarios, test_tabs

// It's 6 October. Ann was paid €120 under the 1st, in note 4, and has only earned €96.
fn marina_with_overpayment() -> Marina {
  marina = Marina.on_6_october()
  marina.pay_ann(120, paid_on: october(1))
  marina.correct("Puffin", june_dates(1, 9))
  marina
}

fn correct_by_form(office: BrowserTab, number: Int, day: Str) {
  office.click("Correct the day of note {number}")
  office.type("Paid on", day)
  office.type("Why", "Bank slip")
  office.click("Sign the book")
}

test "an overpayment is still there once its day has been put right" {
  play(() => {
    marina = marina_with_overpayment()
    office = marina.manager.open_tab("/berths/{marina.a1}")
    correct_by_form(office, 4, "2027-09-28")
    expect office.count(css("dialog[open]")) == 0
    expect statement_rows(marina.ann, marina.a1)
      == ["28 Sep 2027 | Payment, note 4 | Harbor Manager | €120.00"]
    expect standing(marina, marina.ann) == Settlement { earned: 96, paid: 120 }
    expect office.texts(css(".stats dt, .stats dd"))[4..6] == ["Overpaid", "€24.00"]
  })
}

// The credit screen as it reads for each day so far.
fn figures(marina: Marina) -> List<Reckoning> {
  List.filled_by(
    6,
    i => marina.manager.send(Server.statements.reckoning(2027, october(i + 1), none)),
  )
}

type Euros = Int where 1 <= it <= 120
type JuneDay = Int where 2 <= it <= 20

// From New Year's Day to 6 October.
type OctoberDay = Int where -272 <= it <= 6

data Redating { is_of_refund: Bool, day: OctoberDay }
type Redatings = List<Redating> where 1 <= it.size <= 3

test "any day can be put right whatever is left to pay, and no day's figures change" (
  paid: Euros,
  left_on: JuneDay,
  refunded: Euros,
  redatings: Redatings,
) {
  set_time_limit(5m)
  play(() => {
    marina = Marina.in_october()
    wait_days(1)
    marina.pay_ann(Amount.of(Money.units(paid * 100)) else never)
    wait_days(1)
    marina.correct("Puffin", june_dates(1, left_on))
    var expected: List<(Int, Int)> = [(4, 2)]  // each one's note and day
    if Amount.of(Money.units(min(refunded, paid - 12 * (left_on - 1)) * 100)) is some(amount) {
      marina.refund_from_ann(amount)
      expected.push((6, 3))
    }

    wait_days(3)
    (before, office) = (figures(marina), marina.manager.open_tab("/berths/{marina.a1}"))
    office.click("Every note")
    for redating in redatings {
      edit entry = expected[if redating.is_of_refund { expected.size - 1 } else { 0 }]
      correct_by_form(office, entry.0, "{october(redating.day)}")
      entry.1 = redating.day
      expect office.count(css("dialog[open]")) == 0 and figures(marina) == before

      listed = marina.ann.send(Server.holder_statements.open(marina.a1, 0, 2027)).transfers
      expect listed.map(it => (it.number, it.paid_on - october(0).day_number()))
        == expected.sorted_by(it => it.1)
      expect not listed.any(it => it.is_struck_out)
    }
  })
}
