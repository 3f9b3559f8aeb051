// Puts a page's notes into words, with as much in each as the user may see.
import zone { Zone }
import server/backend { User }
import ../share/dates
import ../share/money { Rate }
import ../share/nights { Day, Span }
import ./account
import ./entries { Change, Holder, Stay }
import ./harbor_time { day_of }
import ./history { Shift, Step }
import ./state { State, may }

// One part of an entry. `was` is what stood there before, and `now` is none if it's struck out.
pub data Line { was: Text?, now: Text? }

pub data MarginNote {
  key number: Int,
  heading: Text,
  lines: List<Line>,
  remark: Text?,
  signed: Text,
  written_on: Day,
  nights: List<Span>,
  shifts: List<Shift>,
}

pub fn note(db: State, user: User, local: Zone, berth_id: Str, step: Step) -> MarginNote {
  signature = step.note.signature
  writer: Text =
    "{signature.name}, {if signature.is_sample { "sample " } else { "" }}{signature.role.name}"
  MarginNote {
    number: step.number,
    heading: heading(db, user, step),
    lines: lines(db, user, step),
    remark: match step.note.change {
      :answer(_, :declined(reply)) if not reply.is_blank() => reply
      else => db.remark_for(user, berth_id, step.number)
    },
    signed: "{writer}, {local.format("%-d %b %Y, %H:%M", signature.at)}",
    written_on: day_of(signature.at, local),
    nights: step.nights,
    shifts: step.shifts,
  }
}

fn heading(db: State, user: User, step: Step) -> Text {
  match (step.before, step.note.change) {
    (none, :berth(_)) => "Page opened"
    (_, :berth(_)) => "Particulars changed"
    (_, :handover(_)) => "Berth handed over"
    (none, :absence(_, _)) => "Dates away given"
    (_, :absence(_, none)) => "Dates away called off"
    (_, :absence(_, _)) => "Dates away changed"
    (_, :early_return(_, _)) => "Early return asked for"
    (_, :answer(_, :granted)) => "Early return granted"
    (_, :answer(_, :declined(_))) => "Early return declined"
    (_, :answer(_, :withdrawn)) => "Early return withdrawn"
    (none, :stay(_, some(stay))) => "{boat_name(db, user, stay)} entered"
    (_, :stay(_, some(stay))) => "{boat_name(db, user, stay)} corrected"
    (some(:stay(_, some(stay))), :stay(_, none)) => "{boat_name(db, user, stay)} struck out"
    (_, :stay(_, none)) => panic("only a stay that's on the page is struck out")
  }
}

fn boat_name(db: State, user: User, stay: Stay) -> Text {
  db.visitor_for(user, stay.visitor_id)?.boat else "Visitor"
}

// A correction shows the entry's first part, which says which entry it is, and the parts it
// changed.
fn lines(db: State, user: User, step: Step) -> List<Line> {
  was = if step.before is some(before) { parts(db, user, before) } else { [] }
  now = parts(db, user, step.note.change)
  if step.note.change is :early_return(_, _) | :answer(_, _) {
    return (was + now).map(part => Line { was: none, now: part })
  }

  var found = List<Line>()
  for i in 0..max(was.size, now.size) {
    if was.get(i) != now.get(i) {
      found.push(Line { was: was.get(i), now: now.get(i) })
    } else if i == 0 {
      found.push(Line { was: none, now: now.get(i) })
    }
  }

  found
}

fn parts(db: State, user: User, change: Change) -> List<Text> {
  match change {
    :berth(berth) => [
      "{berth.name}, up to {berth.room.text()}",
      rate_text(user, berth.rate),
      holder_text(db, berth.holder),
    ]
    :handover(holder) => [holder_text(db, holder)]
    :absence(_, some(absence)) => ["Away {dates.range(absence.nights)}"]
    :stay(_, some(stay)) => [
      "{dates.range(stay.nights)}, {dates.night_count(stay.nights.count())}",
      rate_text(user, stay.rate),
      boat_text(db, user, stay),
    ]
    :early_return(_, request) => match request.wanted {
      some(span) => ["Asks for {dates.range(span)} instead"]
      none => ["Asks not to go at all"]
    }
    else => []
  }
}

fn rate_text(user: User, rate: Rate) -> Text {
  fee: Text = "{money.text(rate.fee)} a night"
  if may(user, :see_credit) { "{fee}, {rate.share}% to the holder" } else { fee }
}

fn boat_text(db: State, user: User, stay: Stay) -> Text {
  visitor = db.visitor_for(user, stay.visitor_id) else return "A boat of {stay.size.text()}"
  "{visitor.boat} ({visitor.skipper}), {stay.size.text()}"
}

fn holder_text(db: State, holder: Holder) -> Text {
  held: Text = "Held by {holder.name} for {holder.boat}"
  id = holder.account_id else return held
  "{held}, signing in as {account.name_of(db, id)}"
}
