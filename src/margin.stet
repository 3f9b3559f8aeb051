// Puts a page's notes into words, with as much in each as the user may see.
import zone { Zone }
import server/backend { User }
import ../share/dates
import ../share/money { Rate }
import ../share/nights { Day, Span }
import ./entries { Change, Holder }
import ./harbor_time { day_of }
import ./history { Effect, Lending, Shift, Step, TransferEffect }
import ./page { Page }
import ./state { State, is_holder, may }
import ./transfer_states { TransferState }

// One part of an entry. `was` is what stood there before, and `now` is none if it's struck out.
pub data Line { was: Text?, now: Text? }

// A payment or a refund that the reader may still redate or strike out. Its id is its first note's
// number.
pub data Amendable { id: Int, paid_on: Day }

// What has become of the payment or refund that a note recorded or redated. No other note has any.
pub data Marks {
  is_struck_out: Bool = false,
  is_corrected: Bool = false,  // whether a later note has given it another day
  amendable: Amendable? = none,
}

pub data MarginNote {
  key number: Int,
  heading: Text,
  lines: List<Line>,
  remark: Text?,
  signed: Text,
  filed_under: Day,  // A note that's about no nights is in this day's month.
  nights: List<Span>,
  shifts: List<Shift>,
  marks: Marks,
}

// A page's whole margin. `steps` are those that led to `page`.
pub fn notes(
  db: State,
  user: User,
  local: Zone,
  berth_id: Str,
  page: Page,
  steps: [Step],
) -> List<MarginNote> {
  states = transfer_states.by_id(page, steps)
  steps.map(step => note(db, user, local, berth_id, step, marks_on(step, states, user)))
}

fn marks_on(step: Step, states: Map<Int, TransferState>, user: User) -> Marks {
  id = dated(step)?.id else return Marks {}
  TransferState { paid_on, dated_by, is_struck_out } = states[id]
  Marks {
    is_struck_out,
    is_corrected: dated_by != step.number,
    amendable: if may(user, :manage) and not is_struck_out {
      Amendable { id, paid_on }
    } else {
      none
    },
  }
}

// The payment or refund that a note gave a day, if it did.
fn dated(step: Step) -> read TransferEffect? {
  if step.effect is :transfer(effect) and effect.act is not :struck_out { effect } else { none }
}

// A note that moved credit, as the credit screen has it. That's about a stay, so it has no marks.
pub fn credit_note(db: State, user: User, local: Zone, berth_id: Str, step: Step) -> MarginNote {
  note(db, user, local, berth_id, step, Marks {})
}

fn note(db: State, user: User, local: Zone, berth_id: Str, step: Step, marks: Marks) -> MarginNote {
  claim if is_holder(user) { result.remark is none }

  boat = if step.effect is :stay(was, now) and (now else was) is some(stay) {
    db.visitor_for(user, stay.visitor_id)?.boat
  } else {
    none
  }

  told = lines(db, user, step.effect, step.signature.at)
  MarginNote(local, step, boat, told, db.remark_for(user, berth_id, step.number), marks)
}

// A note that moved what's left to pay, as a statement has it. It names no boat, and has no remark.
// It has no marks either, since a striking out has a line of its own there.
pub fn statement_note(local: Zone, step: Step) -> MarginNote {
  told = match step.effect {
    :stay(was, now) => compared(terms(was), terms(now))
    :transfer(it) => transfer_lines(it)
    :other(_, _) => panic("no other note moves money")
  }

  MarginNote(local, step, none, told, none, Marks {})
}

// It's given the parts that depend on who is reading, and where.
fn MarginNote.new(
  local: Zone,
  step: Step,
  boat: Text?,
  take told: List<Line>,
  take remark: Text?,
  marks: Marks,
) -> MarginNote {
  signature = step.signature
  writer: Text =
    "{signature.name}, {if signature.is_sample { "sample " } else { "" }}{signature.role.name}"
  MarginNote {
    number: step.number,
    heading: heading(step.effect, boat else "Visitor"),
    lines: told,
    remark,
    signed: "{writer}, {local.format("%-d %b %Y, %H:%M", signature.at)}",
    filed_under: dated(step)?.transfer.date() else day_of(signature.at, local),
    nights: step.effect.nights(),
    shifts: step.shifts,
    marks,
  }
}

fn heading(effect: Effect, boat: Str) -> Text {
  match effect {
    :stay(none, some(_)) => "{boat} entered"
    :stay(some(_), some(_)) => "{boat} corrected"
    :stay(some(_), none) => "{boat} struck out"
    :stay(none, none) => panic("only a stay that's on the page is struck out")
    :transfer(it) => transfer_heading(it)
    :other(was, now) => match (was, now) {
      (none, :berth(_)) => "Page opened"
      (_, :berth(_)) => "Particulars changed"
      (_, :handover(_)) => "Berth handed over"
      (none, :absence(_, _)) => "Dates away given"
      (_, :absence(_, none)) => "Dates away called off"
      (_, :absence(_, _)) => "Dates away changed"
      (_, :early_return(_, _)) => "Early return asked for"
      (_, :answer(_, :granted)) => "Early return granted"
      (_, :answer(_, :declined(_) | :declined_with(_))) => "Early return declined"
      (_, :answer(_, :withdrawn)) => "Early return withdrawn"
      else => panic("a note about a stay or about money has an effect of its own")
    }
  }
}

fn transfer_heading(effect: TransferEffect) -> Text {
  label = effect.transfer.direction.label
  match effect.act {
    :recorded => "{label} recorded"
    :struck_out => "{label} struck out"
    :redated(_) => "{label}'s day corrected"
  }
}

fn transfer_lines(effect: TransferEffect) -> List<Line> {
  TransferEffect { id, transfer, holder, act } = effect
  way = if transfer.direction is :payment { "to" } else { "from" }
  entry: Text = "{money.text(transfer.amount)} {way} {holder}, for {transfer.year}"
  day = paid_on_text(transfer.date())
  match act {
    :recorded => [Line { was: none, now: entry }, Line { was: none, now: day }]
    :struck_out => [
      Line { was: entry, now: none },
      Line { was: day, now: "Note {id} no longer counts" },
    ]
    :redated(was) => [
      Line { was: none, now: "{entry}, in note {id}" },
      Line { was: paid_on_text(was), now: day },
    ]
  }
}

fn paid_on_text(day: Day) -> Text { "Paid on {dates.with_year(day)}" }

fn lines(db: State, user: User, effect: Effect, written: Moment) -> List<Line> {
  match effect {
    :stay(was, now) => compared(stay_parts(db, user, was), stay_parts(db, user, now))
    :transfer(it) => transfer_lines(it)
    :other(before, change) => {
      was = parts(db, user, before, written)
      now = parts(db, user, change, written, replaced_id: account_of(before))
      if change is :early_return(_, _) | :answer(_, _) {
        return (was + now).map(part => Line { was: none, now: part })
      }

      compared(was, now)
    }
  }
}

// A correction shows the entry's first part, which says which entry it is, and the parts it
// changed.
fn compared(was: [Text], now: [Text]) -> List<Line> {
  var found = List<Line>()
  for i in 0..max(was.size, now.size) {
    if was.get(i) != now.get(i) {
      found.push(Line { was: was.get(i), now: now.get(i) })
    } else if i == 0 {
      found.push(Line { was: none, now: now.get(i) })
    }
  }

  found
}

fn stay_parts(db: State, user: User, entry: Lending?) -> List<Text> {
  stay = entry else return []
  [nights_text(stay.nights), rate_text(user, stay.rate), boat_text(db, user, stay)]
}

fn terms(entry: Lending?) -> List<Text> {
  stay = entry else return []
  [nights_text(stay.nights), fee_and_share_text(stay.rate)]
}

fn nights_text(runs: [Span]) -> Text {
  ranges = runs.map(run => dates.range(run)).join(" and ")
  "{ranges}, {dates.night_count(runs.sum(run => run.count()))}"
}

fn parts(
  db: State,
  user: User,
  entry: Change?,
  written: Moment,
  replaced_id: Text? = none,
) -> List<Text> {
  change = entry else return []
  match change {
    :berth(berth) => [
      "{berth.name}, up to {berth.room.text()}",
      rate_text(user, berth.rate),
      holder_text(db, berth.holder, written, replaced_id),
    ]
    :handover(holder) => [holder_text(db, holder, written, replaced_id)]
    :absence(_, some(absence)) => ["Away {dates.range(absence.nights)}"]
    :early_return(_, early_return) => match early_return.wanted {
      some(span) => ["Asks for {dates.range(span)} instead"]
      none => ["Asks not to go at all"]
    }
    :answer(_, :declined_with(reply)) => [reply.words]
    else => []
  }
}

fn rate_text(user: User, rate: Rate) -> Text {
  if may(user, :see_credit) { fee_and_share_text(rate) } else { fee_text(rate) }
}

fn fee_text(rate: Rate) -> Text { "{money.text(rate.fee)} a night" }
fn fee_and_share_text(rate: Rate) -> Text { "{fee_text(rate)}, {rate.share}% to the holder" }

fn boat_text(db: State, user: User, stay: Lending) -> Text {
  visitor = db.visitor_for(user, stay.visitor_id) else return "A boat of {stay.size.text()}"
  "{visitor.boat} ({visitor.skipper}), {stay.size.text()}"
}

fn holder_text(db: State, holder: Holder, written: Moment, replaced_id: Text?) -> Text {
  held: Text = "Held by {holder.name} for {holder.boat}"
  id = holder.account_id else return held
  name = db.name_at(id, written)
  is_namesake = replaced_id is some(other) and other != id and db.name_at(other, written) == name
  aside = if is_namesake { " (another account)" } else { "" }

  // A book from before former names were kept has none for someone whose invitation was withdrawn.
  "{held}, signing in as {name else "someone who never joined"}{aside}"
}

fn account_of(entry: Change?) -> Text? {
  match try entry {
    :berth(berth) => berth.holder.account_id
    :handover(holder) => holder.account_id
    else => none
  }
}
