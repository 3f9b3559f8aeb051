// What each note did to its page. What stood there before is found by going through the notes in
// order, so no writer can get it wrong.
import ../share/money { Money }
import ../share/nights { Day, Span }
import ./credit { Balance }
import ./entries { Change, Note, Stay, Tenure }
import ./page { Page, opened_by }

// A change to one holder's credit for one night.
pub data Shift { night: Day, tenure: Tenure, amount: Money }

pub data Step {
  number: Int,
  note: Note,
  before: Change?,        // the entry that the note is about, as it stood
  nights: List<Span>,     // that entry's nights, before and after
  tenures: List<Tenure>,  // the holders whom it concerns
  shifts: List<Shift>,
}

// The steps for the notes that come after the first `skipped`.
pub fn steps(notes: [Note], skipped: Int = 0) -> List<Step> {
  var page = opened_by((notes.first() else return []).change) else return []
  var found = List<Step>()
  for index, note in notes {
    if index >= skipped { found.push(step(page, index + 1, note)) }
    page.apply(note.change)
  }

  found
}

fn step(page: Page, number: Int, note: Note) -> Step {
  before = if number == 1 { none } else { standing(page, note.change) }
  touched = [before, note.change].filter_map(change => nights_of(try change))
  tenures: List<Tenure> = match (before, note.change) {
    (some(:absence(_, some(absence))), _) | (_, :absence(_, some(absence))) => [absence.tenure]
    (_, :stay(_, _)) => touched.flat_map(span => page.tenures_during(span))
    else => [page.tenure()]
  }

  shifts = if note.change is :stay(id, stay) {
    shifts_between(page, page.stays.get(id), stay)
  } else {
    []
  }

  Step { number, note, before, nights: touched, tenures, shifts }
}

fn standing(page: Page, change: Change) -> Change? {
  match change {
    :berth(_) => :berth(page.berth)
    :handover(_) => :handover(page.berth.holder)
    :stay(id, _) => :stay(id, try page.stays.get(id))
    :absence(id, _) | :early_return(id, _) | :answer(id, _) =>
      :absence(id, try page.absences.get(id))
  }
}

fn nights_of(change: Change) -> Span? {
  match change {
    :absence(_, absence) => absence?.nights
    :stay(_, stay) => stay?.nights
    :early_return(_, request) => request.wanted
    else => none
  }
}

// Only a stay can move credit, since dates away can't be taken from under a visitor.
fn shifts_between(page: Page, was: Stay?, now: Stay?) -> List<Shift> {
  var amounts = Map<Day, Money>()
  for (entry, sign) in [(was, -1), (now, 1)] {
    stay = entry else continue
    for night in stay.nights.from..stay.nights.to {
      amounts.get_or_insert(night, 0) += stay.rate.credit() * sign
    }
  }

  amounts.retain((_, amount) => amount != 0)
  amounts.map((night, amount) => Shift {
    night,
    tenure: page.tenure_on(night) else panic("a berth is only lent while a holder is away"),
    amount,
  })
}

pub fn Step.moves(self, tenure: Tenure, period: Span) -> Bool {
  @shifts.any(shift => shift.tenure == tenure and period.has(shift.night))
}

// How far the note moved one holder's credit for a period.
pub fn Step.moved(self, tenure: Tenure, period: Span, today: Day) -> Balance {
  own = @shifts.filter(shift => shift.tenure == tenure and period.has(shift.night))
  Balance {
    owed: own.filter(shift => shift.night < today).sum(shift => shift.amount),
    to_come: own.filter(shift => shift.night >= today).sum(shift => shift.amount),
  }
}
