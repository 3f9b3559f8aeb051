// The lemmas for history.stet.
part of history

spec fn is_moved_rightly(page: Page, change: Change, tenure: Tenure, night: Day) -> Bool {
  if meaning.is_sound(page) and objections.taken(page, change) is some(after) {
    moved = credit.cents(after, tenure, night) - credit.cents(page, tenure, night)
    if change is :stay(id, entry) and page.tenure_on(night) == tenure {
      moved == earned(entry, night).units - earned(page.stays.get(id), night).units
    } else if change is :split(id, gap, _) and page.tenure_on(night) == tenure and gap.has(night) {
      moved == -earned(page.stays.get(id), night).units
    } else {
      moved == 0
    }
  } else {
    true
  }
}

proof fn only_stays_move_credit(page: Page, change: Change) {
  claim every tenure: Int {
    every night: Int { is_moved_rightly(page, change, tenure, night) }
  }

  prove every tenure: Int {
    every night: Int { is_moved_rightly(page, change, tenure, night) }
  } by {
    night_is_moved_rightly(page, change, tenure, night)
  }
}

proof fn night_is_moved_rightly(page: Page, change: Change, tenure: Tenure, night: Day) {
  claim is_moved_rightly(page, change, tenure, night) by { cases change }
}

// Whether a loop over the notes has this page once it has applied `count` of them.
pub spec fn has_reached(page: Page, notes: [Note], count: Int) -> Bool {
  page_after(notes) is none
    or identical(
      some(page),
      if count == 0 { opened_by(notes[0].change) } else { page_after(notes[..count]) },
    )
}

pub proof fn takes_next_note(page: Page, notes: [Note], index: Int) {
  require 0 <= index < notes.size and has_reached(page, notes, index)
  claim if page_after(notes) is not none {
    identical(page_after(notes[..index + 1]), objections.taken(page, notes[index].change))
      and page_after(notes[..index + 1]) is not none
      and meaning.is_sound(page)
  }

  earlier_pages_exist(notes)
}

pub proof fn earlier_pages_exist(notes: [Note]) {
  claim if page_after(notes) is not none {
    every count in 1..=notes.size { page_after(notes[..count]) is not none }
  }

  if notes.size > 1 { earlier_pages_exist(notes[..notes.size - 1]) }
}

// Steps that explain each night explain any run of nights.
pub proof fn runs_are_explained(
  steps: [Step],
  tenure: Tenure,
  then: Page?,
  now: Page?,
  from: Day,
  to: Day,
) {
  require explain(steps, tenure, then, now)
  decreases to - from
  claim credit.cents_between(then, tenure, from, to)
      + steps.sum(it => cents_within(it.shifts, tenure, from, to))
    == credit.cents_between(now, tenure, from, to)

  if from < to {
    runs_are_explained(steps, tenure, then, now, from, to - 1)
    steps_split_at_last_night(steps, tenure, from, to)
  }
}

proof fn steps_split_at_last_night(steps: [Step], tenure: Tenure, from: Day, to: Day) {
  require from < to
  claim steps.sum(it => cents_within(it.shifts, tenure, from, to))
    == steps.sum(it => cents_within(it.shifts, tenure, from, to - 1))
      + steps.sum(it => cents_on(it.shifts, tenure, to - 1))

  if steps.last() is some(last) {
    steps_split_at_last_night(steps[..steps.size - 1], tenure, from, to)
  }
}
