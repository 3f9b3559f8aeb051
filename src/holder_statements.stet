// The statement that one holder of a berth is given for a year. It's the same whoever opens it.
import fields
import zone { Zone }
import server/backend { Now, ServerZone, User }
import server/private_rows
import ../share/money { Amount, Money, Rate, Settlement }
import ../share/nights { Day, Span, Year }
import ./credit
import ./entries { Direction, Tenure }
import ./harbor_time { day_of }
import ./history { Step }
import ./margin { MarginNote }
import ./meaning
import ./page { Page }
import ./paid
import ./state { State, is_holder }
import ./transfer_states { TransferState }

// The nights of one stay that the holder has earned in the year.
pub data Run { nights: Span, rate: Rate, credit: Money }

pub Run is fields.Fields

// A payment or a refund. `number` is its note's.
pub data TransferLine {
  number: Int,
  direction: Direction,
  amount: Amount,
  paid_on: Day,
  written_on: Day,
  signer: Text,
  is_struck_out: Bool,
}

pub TransferLine is fields.Fields

pub data LaterNote { note: MarginNote, moved: Money }

// What has happened since the writing of the latest payment or refund that still counts. Each
// figure is of Earned less Paid, and together they make today's.
pub data Since {
  latest: TransferLine,
  just_after: Money,
  from_nights: Money,
  notes: List<LaterNote>,
}

pub data HolderStatement {
  berth: Text,
  holder: Text,
  boat: Text,
  today: Day,
  runs: List<Run>,
  to_come: Money,
  transfers: List<TransferLine>,
  standing: Settlement,
  since: Since?,
}

export query open(
  user: User,
  now: Now,
  zone: ServerZone,
  db: State,
  berth_id: Text,
  tenure: Int,
  year: Year,
) -> HolderStatement {
  // It never looks at a visitor's saved names, or at a remark.
  claim never uses private_rows.read_as

  // Whoever opens it, its figures are those of the whole page, and its parts add up to them.
  spec today = day_of(now, zone)
  claim if succeeds and db.is_in_order(berth_id) and db.saved_page(berth_id) is some(saved) {
    result.standing.earned.units == paid.cents_earned(saved, tenure, year, today)
      and result.standing.paid.units == meaning.cents_paid(saved, tenure, year)
      and adds_up(result)
  }

  // Payments and refunds are in order of their days, and those on one day in order of their notes.
  claim if succeeds {
    every i in 1..result.transfers.size {
      may_come_before(result.transfers[i - 1], result.transfers[i])
    }
  }

  steps = db.steps_of_holder(user, berth_id, tenure)
  page = db.page_for(user, berth_id)
  proof {
    if db.is_in_order(berth_id)
        and db.saved_page(berth_id) is some(saved)
        and history.page_after(db.saved_notes(berth_id)) is some(replayed) {
      credit.equal_pages_agree(saved, replayed, tenure)
      prove meaning.is_sound(saved)
      prove every night: Int {
        credit.cents(page, tenure, night) == credit.cents(saved, tenure, night)
      } by {
        if is_holder(user) { credit.own_part_has_all_their_credit(page, saved, night) }
      }

      period = nights.of_year(year)
      divide = today.clamp(period.from, period.to)
      history.runs_are_explained(steps, tenure, none, page, period.from, divide)
      history.runs_are_explained(steps, tenure, none, saved, period.from, divide)
    }
  }

  drawn_up(page, steps, tenure, year, zone, day_of(now, zone))
}

// The runs make up what's earned, and what has happened since leads to today's difference.
spec fn adds_up(statement: HolderStatement) -> Bool {
  Settlement { earned, paid: so_far } = statement.standing
  statement.runs.sum(it => it.credit.units) == earned.units
    and if statement.since is some(since) { cents_in(since) == earned.units - so_far.units }
}

spec fn may_come_before(one: TransferLine, other: TransferLine) -> Bool {
  one.paid_on < other.paid_on or (one.paid_on == other.paid_on and one.number <= other.number)
}

spec fn cents_in(since: Since) -> Int {
  since.just_after.units + since.from_nights.units + since.notes.sum(it => it.moved.units)
}

// This isn't told who is reading, and can't reach the saved names and remarks.
fn drawn_up(
  page: Page,
  steps: [Step],
  tenure: Tenure,
  year: Year,
  local: Zone,
  today: Day,
) -> HolderStatement {
  (holder, period) = (copy page.holders()[tenure], nights.of_year(year))
  states = transfer_states.by_id(page, steps)
  transfers = steps.filter_map(step => transfer_line(states, step, tenure, year))
  latest = transfers.last_where(it => not it.is_struck_out)
  HolderStatement {
    berth: page.berth.name,
    holder: holder.name,
    boat: holder.boat,
    today,
    runs: runs(page, tenure, period, today),
    to_come: credit.balance(page, tenure, period, today).to_come,
    transfers: transfers.sorted_by(it => (it.paid_on, it.number)),
    standing: paid.settlement(page, tenure, year, today),
    since: latest.map(line => since(line, steps, tenure, year, local, today)),
  }
}

fn runs(page: Page, tenure: Tenure, period: Span, today: Day) -> List<Run> {
  // The runs add up to what's earned.
  claim result.sum(it => it.credit.units)
    == credit.cents_between(page, tenure, period.from, today.clamp(period.from, period.to))

  var found = List<Run>()
  for night in period.from..today.clamp(period.from, period.to) {
    amount = credit.for_night(page, tenure, night) else continue
    stay = page.stay_on(night) else panic("only a night that's lent earns credit")
    var run = Run { nights: Span { from: night, to: night + 1 }, rate: stay.rate, credit: amount }
    if stay.nights.from < night and found.last()?.nights.to == night {
      so_far = found.pop() else panic("it has just been read")
      run.nights.from = so_far.nights.from
      run.credit += so_far.credit
    }

    found.push(run)
  }

  found
}

// Returns none unless the note recorded one of the year's payments or refunds.
fn transfer_line(
  states: Map<Int, TransferState>,
  step: Step,
  tenure: Tenure,
  year: Year,
) -> TransferLine? {
  :transfer(effect) = step.effect else return none
  transfer = effect.transfer
  if effect.act is not :recorded or not paid.is_for(transfer, tenure, year) { return none }
  TransferState { paid_on, is_struck_out, .. } = states[effect.id]
  TransferLine {
    number: step.number,
    direction: transfer.direction,
    amount: transfer.amount,
    paid_on,
    written_on: transfer.written_on,
    signer: step.signature.name,
    is_struck_out,
  }
}

// As when the book is turned back, nights pass as the page stood then, and a later note counts for
// what it did to the nights that are over today.
fn since(
  latest: TransferLine,
  steps: [Step],
  tenure: Tenure,
  year: Year,
  local: Zone,
  today: Day,
) -> Since {
  spec period = nights.of_year(year)
  spec divide = today.clamp(period.from, period.to)
  claim cents_in(result)
    == steps.sum(it => history.cents_within(it.shifts, tenure, period.from, divide))
      - steps.sum(it => history.cents_paid_by(it, tenure, year))

  var found = Since { latest, just_after: 0, from_nights: 0, notes: [] }
  for step in steps {
    moved = difference_made(step, tenure, year, today)
    if step.number <= latest.number {
      by_then = difference_made(step, tenure, year, latest.written_on)
      found.just_after += by_then
      found.from_nights += moved - by_then
    } else if moved != 0 {
      found.notes.push(LaterNote { note: margin.statement_note(local, step), moved })
    }
  }

  found
}

// How far a note moved Earned less Paid, counting the nights that are over on `day`.
fn difference_made(step: Step, tenure: Tenure, year: Year, day: Day) -> Money {
  step.moved(tenure, nights.of_year(year), day).earned - step.paid(tenure, year)
}
