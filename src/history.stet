// What each note did to its page. What stood there before is found by going through the notes in
// order, so no writer can get it wrong.
part proofs/history

import ../share/money { Money, Rate }
import ../share/nights { Day, Span, Year }
import ../share/sizes { Dimensions }
import ./credit { Balance }
import ./entries { Change, Note, Signature, Stay, Tenure, Transfer }
import ./meaning
import ./objections
import ./page { Page, opened_by }
import ./paid

// A change to one holder's credit for one night.
pub data Shift { night: Day, tenure: Tenure, amount: Money }

// A stay, with just those of its nights that the reader may see.
pub data Lending { visitor_id: Text, size: Dimensions, nights: List<Span>, rate: Rate }

pub type Act = recorded | struck_out | redated(was: Day)

// What a note did to a payment or a refund, with its day and its holder's name as the note left
// them.
pub data TransferEffect { id: Int, transfer: Transfer, holder: Text, act: Act }

// The entry that a note is about, as it stood and as the note left it.
pub type Effect =
  | stay(was: Lending?, now: Lending?)
  | transfer(TransferEffect)
  | other(was: Change?, now: Change)

pub data Step { number: Int, signature: Signature, effect: Effect, shifts: List<Shift> = [] }

// The steps for the notes that come after the first `skipped`. With a `holder`, they leave out all
// that's about the berth's other holders.
pub fn steps(notes: [Note], skipped: Int = 0, holder: Tenure? = none) -> List<Step> {
  // The margin's amounts add up to each night's credit.
  claim if 0 <= skipped <= notes.size and page_after(notes) is not none {
    every tenure: Int {
      if is_for(holder, tenure) {
        explain(result, tenure, page_after(notes[..skipped]), page_after(notes))
      }
    }
  }

  // Its payments, refunds and strikings out add up to what's been paid.
  claim if skipped == 0 and page_after(notes) is some(last) {
    every tenure: Int {
      if is_for(holder, tenure) { explain_paid(result, tenure, last) }
    }
  }

  // A holder's margin has nothing of another holder's.
  claim if holder is some(tenure) and page_after(notes) is not none {
    are_own(result, notes, tenure)
  }

  claim every step in result { not has_typed_reply(step) }

  var page = opened_by((notes.first() else return []).change) else return []
  var found = List<Step>()
  for index, note in notes {
    invariant has_reached(page, notes, index)
    invariant if holder is some(tenure) and page_after(notes) is not none {
      are_own(found, notes, tenure)
    }

    invariant if index <= skipped { found.is_empty() }
    invariant if 0 <= skipped <= index and page_after(notes) is not none {
      every tenure: Int {
        if is_for(holder, tenure) {
          explain(found, tenure, page_after(notes[..skipped]), page_after(notes[..index]))
        }
      }
    }

    invariant if skipped == 0 and page_after(notes) is not none {
      every tenure: Int {
        if is_for(holder, tenure) { explain_paid(found, tenure, page) }
      }
    }

    proof takes_next_note(page, notes, index)
    if index >= skipped and step(page, index + 1, note, holder) is some(next) { found.push(next) }
    page.apply(note.change)
  }

  found
}

fn step(page: Page, number: Int, note: Note, holder: Tenure?) -> Step? {
  claim if meaning.is_sound(page) and objections.taken(page, note.change) is some(after) {
    every tenure: Int {
      every night: Int {
        if is_for(holder, tenure) {
          (if result is some(made) { cents_on(made.shifts, tenure, night) } else { 0 })
            == credit.cents(after, tenure, night) - credit.cents(page, tenure, night)
        }
      }
    }
  }

  claim if objections.taken(page, note.change) is some(after) {
    every tenure: Int {
      every year: Int {
        if is_for(holder, tenure) {
          (if result is some(made) { cents_paid_by(made, tenure, year) } else { 0 })
            == meaning.cents_paid(after, tenure, year) - meaning.cents_paid(page, tenure, year)
        }
      }
    }
  }

  claim if result is some(made) { made.number == number and made.signature == note.signature }
  claim if result is some(made) { not has_typed_reply(made) }

  claim if result is some(made)
      and holder is some(tenure)
      and objections.taken(page, note.change) is some(after) {
    is_own(made, after, tenure)
  }

  proof only_stays_move_credit(page, note.change)
  Note { signature, change } = note
  if change is :stay(id, entry) {
    earlier = page.stays.get(id)
    (was, now) = (lending(page, earlier, holder), lending(page, entry, holder))
    if holder is not none and was == now { return none }

    shifts = shifts_between(page, earlier, entry, holder)
    return Step { number, signature, effect: :stay(was, now), shifts }
  }

  // This reads as a correction that leaves out the gap's nights.
  if change is :split(id, gap, _) {
    stay = try page.stays.get(id)
    (was, now) = (lending(page, stay, holder), lending(page, stay, holder, without: gap))
    if holder is not none and was == now { return none }

    shifts = shifts_between(page, Stay { ..stay, nights: gap }, none, holder)
    return Step { number, signature, effect: :stay(was, now), shifts }
  }

  if transfer_effect(page, change) is some(effect) {
    if holder is not none and holder != effect.transfer.tenure { return none }
    return Step { number, signature, effect: :transfer(effect) }
  }

  if holder is not none and holder != whose(page, change) { return none }
  was = if number == 1 and change is :berth(_) { none } else { standing(page, change) }
  Step { number, signature, effect: :other(was, without_typed_reply(change)) }
}

fn transfer_effect(page: Page, change: Change) -> TransferEffect? {
  // The margin knows a note about money by this effect, so it has to agree with access.stet.
  claim (result is not none) == meaning.is_about_money(change)

  (id, transfer, act) = match change {
    :transfer(id, transfer) => (id, transfer, Act.recorded)
    :struck_transfer(id) =>
      (id, page.counting(id) else panic("it counted until now"), Act.struck_out)
    :redated_transfer(id, paid_on, _) => {
      was = page.counting(id) else panic("only one that counts is redated")
      (id, Transfer { ..was, paid_on }, Act.redated(was.date()))
    }
    else => return none
  }

  TransferEffect { id, transfer, holder: page.holders()[transfer.tenure].name, act }
}

// The staff get that from `State.remark_for`.
fn without_typed_reply(change: Change) -> Change {
  if change is :answer(id, :declined(_)) { :answer(id, :declined("")) } else { change }
}

// Returns none if the stay has none of the holder's nights.
fn lending(page: Page, entry: Stay?, holder: Tenure?, without: Span? = none) -> Lending? {
  Stay { visitor_id, size, nights, rate } = try entry
  runs = if without is some(gap) and nights.around(gap) is some((earlier, later)) {
    shown_runs(page, earlier, holder) + shown_runs(page, later, holder)
  } else {
    shown_runs(page, nights, holder)
  }

  if runs.is_empty() { none } else { Lending { visitor_id, size, nights: runs, rate } }
}

fn shown_runs(page: Page, nights: Span, holder: Tenure?) -> List<Span> {
  if holder is some(tenure) { page.nights_away(tenure, nights) } else { [nights] }
}

// The holder whom a change is about, if it isn't a stay, a payment or a refund.
fn whose(page: Page, change: Change) -> Tenure {
  match (standing(page, change), change) {
    (some(:absence(_, some(absence))), _) | (_, :absence(_, some(absence))) => absence.tenure
    else => page.tenure()
  }
}

fn standing(page: Page, change: Change) -> Change? {
  match change {
    :berth(_) => :berth(page.berth)
    :handover(_) => :handover(page.berth.holder)
    :stay(id, _) | :split(id, _, _) => :stay(id, try page.stays.get(id))
    :absence(id, _) | :early_return(id, _) | :answer(id, _) =>
      :absence(id, try page.absences.get(id))
    :transfer(_, _) | :struck_transfer(_) | :redated_transfer(_, _, _) => none
  }
}

// The entry's nights, before and after.
pub fn Effect.nights(self) -> List<Span> {
  match self {
    :stay(was, now) => (was?.nights else []) + (now?.nights else [])
    :transfer(_) => []
    :other(was, now) => [was, now].filter_map(change => nights_of(try change))
  }
}

fn nights_of(change: Change) -> Span? {
  match change {
    :absence(_, absence) => absence?.nights
    :stay(_, stay) => stay?.nights
    :early_return(_, early_return) => early_return.wanted
    else => none
  }
}

// Only a stay can move credit, since dates away can't be taken from under a visitor.
fn shifts_between(page: Page, was: Stay?, now: Stay?, holder: Tenure?) -> List<Shift> {
  claim every shift in result { is_for(holder, shift.tenure) }
  claim every tenure: Int {
    every night: Int {
      cents_on(result, tenure, night)
        == if page.tenure_on(night) == tenure and is_for(holder, tenure) {
          earned(now, night).units - earned(was, night).units
        } else {
          0
        }
    }
  }

  (one, other) = ((was else now else return []).nights, (now else was else return []).nights)
  first = min(one.from, other.from)
  var shifts = List<Shift>()
  for night in first..max(one.to, other.to) {
    invariant every tenure: Int {
      every done: Int {
        cents_on(shifts, tenure, done)
          == if done < night and page.tenure_on(done) == tenure and is_for(holder, tenure) {
            earned(now, done).units - earned(was, done).units
          } else {
            0
          }
      }
    }

    amount = earned(now, night) - earned(was, night)
    if amount == 0 { continue }
    tenure = page.tenure_on(night) else panic("a berth is only lent while a holder is away")
    if holder is none or holder == tenure { shifts.push(Shift { night, tenure, amount }) }
  }

  shifts
}

fn earned(entry: Stay?, night: Day) -> Money {
  if entry is some(stay) and stay.nights.has(night) { stay.rate.credit() } else { 0 }
}

pub fn Step.moves(self, tenure: Tenure, period: Span) -> Bool {
  claim if not result {
    every from in period.from..=period.to {
      every to in period.from..=period.to { cents_within(@shifts, tenure, from, to) == 0 }
    }
  }

  @shifts.any(shift => shift.tenure == tenure and period.has(shift.night))
}

// How far the note moved one holder's credit for a period.
pub fn Step.moved(self, tenure: Tenure, period: Span, today: Day) -> Balance {
  spec divide = today.clamp(period.from, period.to)
  claim result.earned.units == cents_within(@shifts, tenure, period.from, divide)
  claim result.to_come.units == cents_within(@shifts, tenure, divide, period.to)

  own = @shifts.filter(shift => shift.tenure == tenure and period.has(shift.night))
  Balance {
    earned: own.filter(shift => shift.night < today).sum(shift => shift.amount),
    to_come: own.filter(shift => shift.night >= today).sum(shift => shift.amount),
  }
}

// How far the note moved what one holder has been paid for a year.
pub fn Step.paid(self, tenure: Tenure, year: Year) -> Money {
  claim result.units == cents_paid_by(self, tenure, year)

  :transfer(effect) = @effect else return 0
  if not paid.is_for(effect.transfer, tenure, year) { return 0 }
  amount = paid.added_by(effect.transfer)
  match effect.act {
    :recorded => amount
    :struck_out => -amount
    :redated(_) => 0
  }
}

// ## For the claims

// The page that these notes make, if it takes each in its turn, as `State.write` sees to.
pub spec fn page_after(notes: [Note]) -> Page? {
  claim if result is some(page) { meaning.is_sound(page) }

  last = try notes.last()
  before = if notes.size == 1 {
    opened_by(last.change)
  } else {
    page_after(notes[..notes.size - 1])
  }

  objections.taken(try before, last.change)
}

// Whether, for every night, the steps' amounts lead from one page's credit to the other's.
pub spec fn explain(steps: [Step], tenure: Tenure, then: Page?, now: Page?) -> Bool {
  every night: Int {
    credit.cents(then, tenure, night) + steps.sum(it => cents_on(it.shifts, tenure, night))
      == credit.cents(now, tenure, night)
  }
}

pub spec fn explain_paid(steps: [Step], tenure: Tenure, page: Page) -> Bool {
  every year: Int {
    steps.sum(it => cents_paid_by(it, tenure, year)) == meaning.cents_paid(page, tenure, year)
  }
}

pub spec fn cents_paid_by(step: Step, tenure: Tenure, year: Int) -> Int {
  :transfer(effect) = step.effect else return 0
  cents = meaning.cents_to(effect.transfer, tenure, year)
  match effect.act {
    :recorded => cents
    :struck_out => -cents
    :redated(_) => 0
  }
}

pub spec fn are_own(steps: [Step], notes: [Note], tenure: Tenure) -> Bool {
  every step in steps {
    1 <= step.number <= notes.size
      and page_after(notes[..step.number]) is some(page)
      and is_own(step, page, tenure)
  }
}

// Whether a step has only one holder's amounts, nights, dates away and payments, or else is from
// their time. `page` is as the step left it.
spec fn is_own(step: Step, page: Page, tenure: Tenure) -> Bool {
  step.shifts.all(it => it.tenure == tenure) and match step.effect {
    :stay(was, now) =>
      has_only_their_nights(was, page, tenure) and has_only_their_nights(now, page, tenure)
    :transfer(effect) => effect.transfer.tenure == tenure
    :other(some(:absence(_, some(was))), :absence(_, some(now))) =>
      was.tenure == tenure and now.tenure == tenure
    :other(some(:absence(_, some(absence))), _) | :other(_, :absence(_, some(absence))) =>
      absence.tenure == tenure
    :other(_, :handover(_)) => page.former_holders.size == tenure + 1
    :other(_, _) => page.former_holders.size == tenure
  }
}

spec fn has_only_their_nights(entry: Lending?, page: Page, tenure: Tenure) -> Bool {
  stay = entry else return true
  not stay.nights.is_empty() and every run in stay.nights {
    every night: Int {
      if meaning.covers(run, night) { meaning.is_theirs(page, tenure, night) }
    }
  }
}

pub spec fn has_typed_reply(step: Step) -> Bool {
  step.effect is :other(_, :answer(_, :declined(reply))) and not reply.is_empty()
}

pub spec fn cents_on(shifts: [Shift], tenure: Tenure, night: Day) -> Int {
  shifts.sum(it => if it.tenure == tenure and it.night == night { it.amount.units } else { 0 })
}

pub spec fn cents_within(shifts: [Shift], tenure: Tenure, from: Day, to: Day) -> Int {
  shifts.sum(it => if it.tenure == tenure and from <= it.night < to { it.amount.units } else { 0 })
}

pub spec fn is_for(holder: Tenure?, tenure: Tenure) -> Bool { holder is none or holder == tenure }
