// The lemmas for history.stet.
part of history

spec fn is_moved_rightly(page: Page, change: Change, tenure: Tenure, night: Day) -> Bool {
  if meaning.is_sound(page) and objections.taken(page, change) is some(after) {
    moved = credit.cents(after, tenure, night) - credit.cents(page, tenure, night)
    if change is :stay(id, entry) and page.tenure_on(night) == tenure {
      moved == earned(entry, night).units - earned(page.stays.get(id), night).units
    } else {
      moved == 0
    }
  } else {
    true
  }
}

proof fn only_stays_move_credit(page: Page, change: Change) {
  claim every tenure: Int {
    every night: Int { is_moved_rightly(page, change, tenure, night) }
  }

  prove every tenure: Int {
    every night: Int { is_moved_rightly(page, change, tenure, night) }
  } by {
    night_is_moved_rightly(page, change, tenure, night)
  }
}

proof fn night_is_moved_rightly(page: Page, change: Change, tenure: Tenure, night: Day) {
  claim is_moved_rightly(page, change, tenure, night) by { cases change }
}

proof fn earlier_pages_exist(notes: [Note]) {
  claim if page_after(notes) is not none {
    every count in 1..=notes.size { page_after(notes[..count]) is not none }
  }

  if notes.size > 1 { earlier_pages_exist(notes[..notes.size - 1]) }
}
