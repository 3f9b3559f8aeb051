// A holder's credit. It's never saved, but is worked out from the nights on the page each time, so
// it can't drift from them.
import ../share/money { Fee, Money }
import ../share/nights { Day, Span }
import ./entries { Tenure }
import ./meaning { covers }
import ./page { Page }

// A night is earned once it's over. Until then it's still to come.
pub data Balance { earned: Money = 0, to_come: Money = 0 }

// What one of the berth's holders gets for one night, or none if they didn't lend it.
pub fn for_night(page: Page, tenure: Tenure, night: Day) -> Fee? {
  // A night that was lent earns its stay's rate for the holder who was away, and for no other.
  claim if meaning.is_sound(page) {
    every _, stay in page.stays {
      every _, absence in page.absences {
        if covers(stay.nights, night) and covers(absence.nights, night) {
          if absence.tenure == tenure { result == stay.rate.credit() } else { result is none }
        }
      }
    }
  }

  // Nobody is credited for an empty berth.
  claim if result is not none { meaning.is_lent(page, night) }

  if page.tenure_on(night) != tenure { return none }
  page.stay_on(night)?.rate.credit()
}

pub fn balance(page: Page, tenure: Tenure, period: Span, today: Day) -> Balance {
  spec divide = today.clamp(period.from, period.to)
  claim result.earned.units == cents_between(page, tenure, period.from, divide)
  claim result.to_come.units == cents_between(page, tenure, divide, period.to)

  first_to_come = today.clamp(period.from, period.to)
  Balance {
    earned: total(page, tenure, period.from, first_to_come),
    to_come: total(page, tenure, first_to_come, period.to),
  }
}

fn total(page: Page, tenure: Tenure, from: Day, to: Day) -> Money {
  claim result.units == cents_between(page, tenure, from, to)

  var sum: Money = 0
  for night in from..to { sum += for_night(page, tenure, night) else 0 }
  sum
}

pub spec fn cents_between(page: Page?, tenure: Tenure, from: Day, to: Day) -> Int {
  range_list(from, to).sum(night => cents(page, tenure, night))
}

// A page that hasn't been opened has no credit.
pub spec fn cents(page: Page?, tenure: Tenure, night: Day) -> Int {
  if page is some(opened) and for_night(opened, tenure, night) is some(amount) {
    amount.units
  } else {
    0
  }
}

// Whether the stays are as they were, and each night that's lent is still in the same dates away.
pub fn is_untouched(was: Page, now: Page) -> Bool {
  now.stays == was.stays and every id, absence in was.absences {
    every _, stay in was.stays {
      every night in max(stay.nights.from, absence.nights.from)..min(
        stay.nights.to, absence.nights.to,
      ) {
        now.absences.get(id) is some(kept)
          and kept.tenure == absence.tenure
          and kept.nights.has(night)
      }
    }
  }
}

// `State.rules` asks that of whatever a holder does, which therefore moves nobody's credit.
pub proof fn untouched_credit_is_the_same(was: Page, now: Page, tenure: Tenure, night: Day) {
  require meaning.is_sound(was) and meaning.is_sound(now) and is_untouched(was, now)
  claim for_night(now, tenure, night) == for_night(was, tenure, night)
}

// A holder's own part of a page gives them the credit that the manager sees on the whole of it.
pub proof fn own_part_has_all_their_credit(shown: Page, page: Page, night: Day) {
  require meaning.is_sound(page) and meaning.is_own_part(shown, page)
  claim for_night(shown, shown.tenure(), night) == for_night(page, page.tenure(), night)
}

// Equal pages may list their entries in different orders, which makes no difference to the credit.
pub proof fn equal_pages_agree(a: Page, b: Page, tenure: Tenure) {
  require a == b and meaning.is_sound(b)
  claim every night: Int { cents(a, tenure, night) == cents(b, tenure, night) }

  prove meaning.is_sound(a)
}

// How many nights the holder has lent, not counting those that are still to come.
pub fn nights_lent(page: Page, tenure: Tenure, period: Span, today: Day) -> Int {
  var count = 0
  for night in period.from..min(period.to, today) {
    if for_night(page, tenure, night) is not none { count += 1 }
  }

  count
}
