// Correcting the day of a payment or a refund.
import test_tabs { BrowserTab, css }
import server/scenarios
import ../share/money { Settlement }
import ./main { play }
import ./marina { Marina, june_dates, october }
import ./payments { standing, statement_rows }

with scenarios, test_tabs

// It's 6 October. Ann was paid €120 under the 1st, in note 4, and has only earned €96.
fn marina_with_overpayment() -> Marina {
  marina = Marina.on_6_october()
  marina.pay_ann(120, paid_on: october(1))
  marina.correct("Puffin", june_dates(1, 9))
  marina
}

fn correct_by_form(office: BrowserTab, number: Int, day: Str) {
  office.click("Correct the day of note {number}")
  office.type("Paid on", day)
  office.type("Why", "Bank slip")
  office.click("Sign the book")
}

test "an overpayment is still there once its day has been put right" {
  play(() => {
    marina = marina_with_overpayment()
    office = marina.manager.open_tab("/berths/{marina.a1}")
    correct_by_form(office, 4, "2027-09-28")
    expect office.count(css("dialog[open]")) == 0
    expect statement_rows(marina.ann, marina.a1)
      == ["28 Sep 2027 | Payment, note 4 | Harbor Manager | €120.00"]
    expect standing(marina, marina.ann) == Settlement { earned: 96, paid: 120 }
    expect office.texts(css(".stats dt, .stats dd"))[4..6] == ["Overpaid", "€24.00"]
  })
}
