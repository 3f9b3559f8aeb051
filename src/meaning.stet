// What the rules' words mean, for the claims. It's written from SPEC.md and NOTES.md, a night at a
// time, and calls none of the code that it judges, so that one slip can't change both.
import ../share/nights { Span }
import ./page { Page }

// A boat has the night of the day that it arrives, and not of the day that it leaves.
pub spec fn covers(span: Span?, night: Int) -> Bool {
  span is some(known) and night >= known.from and night + 1 <= known.to
}

pub spec fn is_away(page: Page, night: Int) -> Bool {
  any _, absence in page.absences { covers(absence.nights, night) }
}

// Whether it's this one of the berth's holders who is away.
pub spec fn is_theirs(page: Page, tenure: Int, night: Int) -> Bool {
  any _, absence in page.absences { absence.tenure == tenure and covers(absence.nights, night) }
}

pub spec fn is_lent(page: Page, night: Int) -> Bool {
  any _, stay in page.stays { covers(stay.nights, night) }
}

// Whether the holder would be home on a night of the absence `id`, if its dates became `wanted`.
pub spec fn takes_back(page: Page, id: Int, wanted: Span?, night: Int) -> Bool {
  covers(page.absences.get(id)?.nights, night) and not covers(wanted, night)
}

pub spec fn is_asked_back(page: Page, night: Int) -> Bool {
  any id, request in page.early_returns { takes_back(page, id, request.wanted, night) }
}

// On any night, the berth has at most one boat, and at most one holder to credit for it.
pub spec fn is_sound(page: Page) -> Bool {
  is_lent_only_when_away(page) and has_one_visitor_a_night(page) and has_one_absence_a_night(page)
}

pub spec fn is_lent_only_when_away(page: Page) -> Bool {
  every night: Int {
    if is_lent(page, night) { is_away(page, night) }
  }
}

pub spec fn has_one_visitor_a_night(page: Page) -> Bool {
  every id, stay in page.stays {
    every other_id, other in page.stays {
      id == other_id or not share_a_night(stay.nights, other.nights)
    }
  }
}

pub spec fn has_one_absence_a_night(page: Page) -> Bool {
  every id, absence in page.absences {
    every other_id, other in page.absences {
      id == other_id or not share_a_night(absence.nights, other.nights)
    }
  }
}

pub spec fn share_a_night(a: Span, b: Span) -> Bool {
  claim result == (covers(a, max(a.from, b.from)) and covers(b, max(a.from, b.from)))

  any night: Int { covers(a, night) and covers(b, night) }
}
