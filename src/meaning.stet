// What the rules' words mean, for the claims. It's written from SPEC.md and NOTES.md, a night at a
// time, and calls none of the code that it judges, so that one slip can't change both.
import ../share/nights { Span }
import ../share/sizes { Dimensions }
import ./entries { Change, Stay, Transfer }
import ./page { Page, Recorded }

// A boat has the night of the day that it arrives, and not of the day that it leaves.
pub spec fn covers(span: Span?, night: Int) -> Bool {
  span is some(known) and night >= known.from and night + 1 <= known.to
}

pub spec fn fits(boat: Dimensions, room: Dimensions) -> Bool {
  boat.length <= room.length and boat.beam <= room.beam and boat.draft <= room.draft
}

pub spec fn is_away(page: Page, night: Int) -> Bool {
  any _, absence in page.absences { covers(absence.nights, night) }
}

// Whether it's this one of the berth's holders who is away.
pub spec fn is_theirs(page: Page, tenure: Int, night: Int) -> Bool {
  any _, absence in page.absences { absence.tenure == tenure and covers(absence.nights, night) }
}

pub spec fn is_lent(page: Page, night: Int) -> Bool {
  any _, stay in page.stays { covers(stay.nights, night) }
}

// Whether the holder would be home on a night of the absence `id`, if its dates became `wanted`.
pub spec fn takes_back(page: Page, id: Int, wanted: Span?, night: Int) -> Bool {
  covers(page.absences.get(id)?.nights, night) and not covers(wanted, night)
}

pub spec fn is_asked_back(page: Page, night: Int) -> Bool {
  any id, early_return in page.early_returns { takes_back(page, id, early_return.wanted, night) }
}

// Whether the absence `id` has this night, or would if its waiting return were granted.
pub spec fn has_or_wants(page: Page, id: Int, night: Int) -> Bool {
  covers(page.absences.get(id)?.nights, night) or covers(page.early_returns.get(id)?.wanted, night)
}

// Whether that would take back a night that a visitor has.
pub spec fn clashes(page: Page, id: Int, wanted: Span?) -> Bool {
  any night: Int { is_lent(page, night) and takes_back(page, id, wanted, night) }
}

// Whether the night has the same visitor at the same rate on both pages, or none on either.
pub spec fn is_lent_alike(one: Page, other: Page, night: Int) -> Bool {
  has_its_visitor(one, other, night) and has_its_visitor(other, one, night)
}

spec fn has_its_visitor(page: Page, original: Page, night: Int) -> Bool {
  every _, stay in original.stays {
    if covers(stay.nights, night) {
      any _, same in page.stays {
        covers(same.nights, night)
          and same.visitor_id == stay.visitor_id
          and same.size == stay.size
          and same.rate == stay.rate
      }
    }
  }
}

pub spec fn overlaps_others(page: Page, id: Int, wanted: Span?) -> Bool {
  wanted is some(nights) and any other_id, other in page.absences {
    other_id != id and share_a_night(other.nights, nights)
  }
}

// On any night, the berth has at most one boat, and at most one holder to credit for it.
pub spec fn is_sound(page: Page) -> Bool {
  is_lent_only_when_away(page) and has_one_visitor_a_night(page) and has_one_absence_a_night(page)
}

pub spec fn is_lent_only_when_away(page: Page) -> Bool {
  every night: Int {
    if is_lent(page, night) { is_away(page, night) }
  }
}

pub spec fn has_one_visitor_a_night(page: Page) -> Bool {
  every id, stay in page.stays {
    every other_id, other in page.stays {
      id == other_id or not share_a_night(stay.nights, other.nights)
    }
  }
}

pub spec fn has_one_absence_a_night(page: Page) -> Bool {
  every id, absence in page.absences {
    every other_id, other in page.absences {
      id == other_id or not share_a_night(absence.nights, other.nights)
    }
  }
}

pub spec fn share_a_night(a: Span, b: Span) -> Bool {
  claim result == (covers(a, max(a.from, b.from)) and covers(b, max(a.from, b.from)))

  any night: Int { covers(a, night) and covers(b, night) }
}

// Whether a note records a payment or a refund, strikes one out or corrects its day.
pub spec fn is_about_money(change: Change) -> Bool {
  change is :transfer(_, _) | :struck_transfer(_) | :redated_transfer(_, _, _)
}

// Paid is one holder's payments for a year less their refunds, leaving out what's struck out.
pub spec fn cents_paid(page: Page, tenure: Int, year: Int) -> Int {
  page.transfers.sum(it => if it.is_struck_out { 0 } else { cents_to(it.transfer, tenure, year) })
}

pub spec fn cents_to(transfer: Transfer, tenure: Int, year: Int) -> Int {
  if transfer.tenure != tenure or transfer.year != year { return 0 }
  if transfer.direction is :refund { -transfer.amount.units } else { transfer.amount.units }
}

// Whether `now` has just the payments and refunds that `was` has, and perhaps more that are dated
// `day`. None of those is dated after today, or before the year that it's for.
pub spec fn only_gains_dated(was: Page, now: Page, day: Int, today: Int) -> Bool {
  was.transfers.size <= now.transfers.size and every i, it in now.transfers {
    if i < was.transfers.size {
      it == was.transfers[i]
    } else {
      it.transfer.paid_on == day and nights.of_year(it.transfer.year).from <= day <= today
    }
  }
}

// Whether `now` has the payments and refunds that `was` has, but for the day of the one with this
// id.
pub spec fn is_only_redated(was: Page, now: Page, id: Int, day: Int) -> Bool {
  was.transfers.size == now.transfers.size and every i, it in was.transfers {
    now.transfers[i] == it
      or (it.id == id
        and not it.is_struck_out
        and now.transfers[i]
          == Recorded { ..it, transfer: Transfer { ..it.transfer, paid_on: day } })
  }
}

// Whether `shown` has all of the page that's the present holder's, and nothing that's a former
// one's.
pub spec fn is_own_part(shown: Page, page: Page) -> Bool {
  tenure = page.former_holders.size
  shown.berth == page.berth
    and shown.former_holders.size == tenure
    and every holder in shown.former_holders {
      holder.name == "A former holder" and holder.boat == "A boat" and holder.account_id is none
    }
    and every id: Int {
      if page.absences.get(id)?.tenure == tenure {
        shown.absences.get(id) == page.absences.get(id)
          and shown.early_returns.get(id) == page.early_returns.get(id)
      } else {
        not shown.absences.has(id) and not shown.early_returns.has(id)
      }
    }
    and shown.transfers == page.transfers.filter(it => it.transfer.tenure == tenure)
    and every _, part in shown.stays { is_part_of_a_stay(part, page, tenure) }
    and every _, stay in page.stays { has_their_nights(shown.stays, stay, page, tenure) }
}

// Whether the holder lent each of these nights, at this rate.
pub spec fn is_part_of_a_stay(part: Stay, page: Page, tenure: Int) -> Bool {
  any _, stay in page.stays {
    stay.rate == part.rate and every night: Int {
      if covers(part.nights, night) {
        covers(stay.nights, night) and is_theirs(page, tenure, night)
      }
    }
  }
}

// Whether `parts` has each night of the stay that's the holder's, at its rate.
pub spec fn has_their_nights(parts: Map<Int, Stay>, stay: Stay, page: Page, tenure: Int) -> Bool {
  every night: Int {
    if covers(stay.nights, night) and is_theirs(page, tenure, night) {
      any _, part in parts { covers(part.nights, night) and part.rate == stay.rate }
    }
  }
}
