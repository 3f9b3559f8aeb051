// What each note did to its page. What stood there before is found by going through the notes in
// order, so no writer can get it wrong.
import ../share/money { Money, Rate }
import ../share/nights { Day, Span }
import ../share/sizes { Dimensions }
import ./credit { Balance }
import ./entries { Change, Note, Signature, Stay, Tenure }
import ./page { Page, opened_by }

// A change to one holder's credit for one night.
pub data Shift { night: Day, tenure: Tenure, amount: Money }

// A stay, with just those of its nights that the reader may see.
pub data Lending { visitor_id: Text, size: Dimensions, nights: List<Span>, rate: Rate }

// The entry that a note is about, as it stood and as the note left it.
pub type Effect = stay(was: Lending?, now: Lending?) | other(was: Change?, now: Change)

pub data Step { number: Int, signature: Signature, effect: Effect, shifts: List<Shift> = [] }

// The steps for the notes that come after the first `skipped`. With a `holder`, they leave out all
// that's about the berth's other holders.
pub fn steps(notes: [Note], skipped: Int = 0, holder: Tenure? = none) -> List<Step> {
  var page = opened_by((notes.first() else return []).change) else return []
  var found = List<Step>()
  for index, note in notes {
    if index >= skipped and step(page, index + 1, note, holder) is some(next) { found.push(next) }
    page.apply(note.change)
  }

  found
}

fn step(page: Page, number: Int, note: Note, holder: Tenure?) -> Step? {
  Note { signature, change } = note
  if change is :stay(id, entry) {
    earlier = page.stays.get(id)
    (was, now) = (lending(page, earlier, holder), lending(page, entry, holder))
    if holder is not none and was == now { return none }

    shifts =
      shifts_between(page, earlier, entry).filter(it => holder is none or holder == it.tenure)
    return Step { number, signature, effect: :stay(was, now), shifts }
  }

  if holder is not none and holder != whose(page, change) { return none }
  was = if number == 1 { none } else { standing(page, change) }
  Step { number, signature, effect: :other(was, change) }
}

// Returns none if the stay has none of the holder's nights.
fn lending(page: Page, entry: Stay?, holder: Tenure?) -> Lending? {
  Stay { visitor_id, size, nights, rate } = try entry
  runs: List<Span> = if holder is some(tenure) {
    page.nights_away(tenure, nights)
  } else {
    [nights]
  }

  if runs.is_empty() { none } else { Lending { visitor_id, size, nights: runs, rate } }
}

// The holder whom a change is about, if it isn't a stay.
fn whose(page: Page, change: Change) -> Tenure {
  match (standing(page, change), change) {
    (some(:absence(_, some(absence))), _) | (_, :absence(_, some(absence))) => absence.tenure
    else => page.tenure()
  }
}

fn standing(page: Page, change: Change) -> Change? {
  match change {
    :berth(_) => :berth(page.berth)
    :handover(_) => :handover(page.berth.holder)
    :stay(id, _) => :stay(id, try page.stays.get(id))
    :absence(id, _) | :early_return(id, _) | :answer(id, _) =>
      :absence(id, try page.absences.get(id))
  }
}

// The entry's nights, before and after.
pub fn Effect.nights(self) -> List<Span> {
  match self {
    :stay(was, now) => (was?.nights else []) + (now?.nights else [])
    :other(was, now) => [was, now].filter_map(change => nights_of(try change))
  }
}

fn nights_of(change: Change) -> Span? {
  match change {
    :absence(_, absence) => absence?.nights
    :stay(_, stay) => stay?.nights
    :early_return(_, request) => request.wanted
    else => none
  }
}

// Only a stay can move credit, since dates away can't be taken from under a visitor.
fn shifts_between(page: Page, was: Stay?, now: Stay?) -> List<Shift> {
  var amounts = Map<Day, Money>()
  for (entry, sign) in [(was, -1), (now, 1)] {
    stay = entry else continue
    for night in stay.nights.from..stay.nights.to {
      amounts.get_or_insert(night, 0) += stay.rate.credit() * sign
    }
  }

  amounts.retain((_, amount) => amount != 0)
  amounts.map((night, amount) => Shift {
    night,
    tenure: page.tenure_on(night) else panic("a berth is only lent while a holder is away"),
    amount,
  })
}

pub fn Step.moves(self, tenure: Tenure, period: Span) -> Bool {
  @shifts.any(shift => shift.tenure == tenure and period.has(shift.night))
}

// How far the note moved one holder's credit for a period.
pub fn Step.moved(self, tenure: Tenure, period: Span, today: Day) -> Balance {
  own = @shifts.filter(shift => shift.tenure == tenure and period.has(shift.night))
  Balance {
    owed: own.filter(shift => shift.night < today).sum(shift => shift.amount),
    to_come: own.filter(shift => shift.night >= today).sum(shift => shift.amount),
  }
}
