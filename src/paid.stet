// What a holder has been paid, and how that stands against their credit. Like the credit, it's
// worked out from the page each time.
import ../share/money { Money, Settlement }
import ../share/nights { Day, Year }
import ./credit
import ./entries { Tenure, Transfer }
import ./meaning
import ./page { Page }

pub fn is_for(transfer: Transfer, tenure: Tenure, year: Year) -> Bool {
  transfer.tenure == tenure and transfer.year == year
}

// What a payment or a refund adds to Paid.
pub fn added_by(transfer: Transfer) -> Money {
  if transfer.direction is :payment { transfer.amount } else { -transfer.amount }
}

pub fn total(page: Page, tenure: Tenure, year: Year) -> Money {
  claim result.units == meaning.cents_paid(page, tenure, year)

  page.transfers
    .filter(it => is_for(it.transfer, tenure, year) and not it.is_struck_out)
    .sum(it => added_by(it.transfer))
}

pub fn settlement(page: Page, tenure: Tenure, year: Year, today: Day) -> Settlement {
  claim result.earned.units == cents_earned(page, tenure, year, today)
  claim result.paid.units == meaning.cents_paid(page, tenure, year)

  Settlement {
    earned: credit.balance(page, tenure, nights.of_year(year), today).earned,
    paid: total(page, tenure, year),
  }
}

// The credit for the year's nights that are over.
pub spec fn cents_earned(page: Page, tenure: Tenure, year: Year, today: Day) -> Int {
  period = nights.of_year(year)
  credit.cents_between(page, tenure, period.from, today.clamp(period.from, period.to))
}

// This is below zero for a holder who is overpaid.
pub spec fn cents_left(page: Page, tenure: Tenure, year: Year, today: Day) -> Int {
  cents_earned(page, tenure, year, today) - meaning.cents_paid(page, tenure, year)
}

pub proof fn same_nights_earn_the_same(a: Page, b: Page, tenure: Tenure, year: Year, today: Day) {
  require identical(a.absences, b.absences) and identical(a.stays, b.stays)
  claim cents_earned(a, tenure, year, today) == cents_earned(b, tenure, year, today)
}
