// What new dates away have to pass before they're written or left to wait. The page's own
// objections come after these, in `State.write`.
//
// None of these can be in objections.stet. Most need today, the user or the handovers' days, which
// a page doesn't have. And the proofs take every saved note to have met the objections, so a rule
// that an existing book may already break has to stay out of them.
import calls
import zone { Zone }
import server/backend { User }
import ../share/dates
import ../share/nights { Day, Span }
import ./entries { Absence }
import ./page { Page }
import ./state { State, may }

// How the dates come to be written. An id is that of the trip whose dates they replace.
pub type Occasion = given | given_for_chosen_holder | changed(id: Int) | granted(id: Int)

// The first rule that the dates break is the one that's told.
pub fn check(
  db: State,
  user: User,
  local: Zone,
  today: Day,
  berth_id: Str,
  page: Page,
  absence: Absence,
  occasion: Occasion,
) {
  id: Int? = if occasion is :changed(known) | :granted(known) { known } else { none }
  standing = if id is some(known) { page.absences.get(known)?.nights } else { none }

  if not may(user, :manage) { check_adds_no_past_night(absence.nights, standing, today) }
  if occasion is :given {
    check_is_since_handover(db, local, berth_id, page, absence.nights)
  }

  check_held_the_berth(db, local, berth_id, page, absence, standing)

  // In a book from before this rule, two returns may want one night, and either can be granted.
  if occasion is not :granted(_) {
    check_gains_no_wanted_night(page, id, absence.nights, standing)
  }
}

fn check_adds_no_past_night(away: Span, standing: Span?, today: Day) {
  for night in away.from..min(away.to, today) {
    if standing?.has(night) != true {
      fail calls.invalid(
        "The night of {dates.short(night)} has passed. Ask the manager to enter it for you."
      )
    }
  }
}

// Dates from before the latest handover could be either holder's.
fn check_is_since_handover(db: State, local: Zone, berth_id: Str, page: Page, away: Span) {
  if db.latest_handover_day(local, berth_id, page) is some(day) and away.from < day {
    fail calls.invalid(
      "These dates begin before the handover on {dates.with_year(day)}. Choose whose they are."
    )
  }
}

// Credit goes to whoever is away, so it has to have been their berth. A handover may be written
// down late, and so only says when the old holder's time was over.
fn check_held_the_berth(
  db: State,
  local: Zone,
  berth_id: Str,
  page: Page,
  absence: Absence,
  standing: Span?,
) {
  if standing is some(span) and absence.nights.is_within(span) { return }

  if db.handover_day(local, berth_id, absence.tenure) is some(day) and day < absence.nights.to {
    fail calls.invalid(
      "A former holder's dates away have to be over by the handover, on {dates.with_year(day)}."
    )
  }

  if page.absences.any(
    (_, other) => is_out_of_turn(other, absence) or is_out_of_turn(absence, other)
  ) {
    fail calls.invalid("The berth was another holder's then. Check whose dates these are.")
  }
}

fn is_out_of_turn(first: Absence, second: Absence) -> Bool {
  first.nights.to <= second.nights.from and first.tenure > second.tenure
}

// A return couldn't be granted if another trip took a night of its wanted dates. In a book from
// before this rule, a trip may have such a night already, and can keep it.
fn check_gains_no_wanted_night(page: Page, id: Int?, away: Span, standing: Span?) {
  for other_id, early_return in page.early_returns {
    wanted = early_return.wanted else continue
    for night in max(away.from, wanted.from)..min(away.to, wanted.to) {
      if id != other_id and standing?.has(night) != true {
        fail calls.invalid(
          "That overlaps dates that are waiting for the manager, {dates.range(wanted)}."
        )
      }
    }
  }
}
