// What a visitor pays, the holder's part of it, and how much of that has been paid.

pub const currency_sign = "€"

pub type Money = Decimal(2)
pub type Fee = Money where 0 <= it <= 10_000, "Enter a fee from 0 to 10,000."
pub type Amount = Money where it > 0, "Enter at least one cent."
pub type Percent = Int where 0 <= it <= 100, "Enter a share from 0 to 100."

// A visitor pays `fee` for each night, and the holder is credited `share` percent of it.
pub data Rate { fee: Fee, share: Percent = 40 }

// The holder's credit for one night, to the nearest cent. Half a cent goes to the holder.
pub fn Rate.credit(self) -> Fee {
  claim -50 < result.units * 100 - @fee.units * @share <= 50

  // The marina never credits more than it took.
  claim result <= @fee

  Money.units((@fee.units * @share + 50) / 100)
}

// Where one holder of a berth stands for a year. `paid` is payments less refunds.
pub data Settlement { earned: Money, paid: Money }

pub fn Settlement.difference(self) -> Money { @earned - @paid }
pub fn Settlement.left(self) -> Money { max(@difference(), 0) }
pub fn Settlement.overpaid(self) -> Money { max(-@difference(), 0) }

pub fn text(amount: Money) -> Text {
  cents = amount.units.abs()
  sign = if amount < 0 { "−" } else { "" }
  "{sign}{currency_sign}{(cents / 100).with_commas()}.{(cents % 100).zero_pad(2)}"
}

// For a change to a total, which shows its sign either way.
pub fn signed_text(amount: Money) -> Text {
  if amount > 0 { "+{text(amount)}" } else { text(amount) }
}

expect Rate { fee: 32.50, share: 35 }.credit() == 11.38
expect text(1234.05) == "€1,234.05"
expect signed_text(-0.40) == "−€0.40" and signed_text(12) == "+€12.00"
