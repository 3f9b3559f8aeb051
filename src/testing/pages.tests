// Berths, changes and pages as plain values, with no server.
import ../../share/money { Rate }
import ../../share/nights { Span }
import ../../share/sizes { Dimensions }
import ../entries { Absence, Berth, Change, Holder, Note, Signature, Stay, Tenure }
import ../objections
import ../page { Page, replay }

pub const small_boat: Dimensions = Dimensions { length: 10, beam: 3.5, draft: 1.8 }

// A berth of 12 × 4 × 2 meters, whose holder is credited €12.00 of each night's €30.00.
pub fn berth_for(name: Str, holder: Str, account_id: Text?) -> Berth {
  Berth {
    name,
    room: Dimensions { length: 12, beam: 4, draft: 2 },
    rate: Rate { fee: 30, share: 40 },
    holder: Holder { name: holder, boat: "{holder}'s boat", account_id },
  }
}

pub fn away(id: Int, nights: Span, tenure: Tenure = 0) -> Change {
  :absence(id, Absence { tenure, nights })
}

pub fn visit(id: Int, nights: Span, size: Dimensions = small_boat) -> Change {
  rate = berth_for("A1", "Ann", none).rate
  :stay(id, Stay { visitor_id: "", size, nights, rate })
}

pub fn page_with(changes: [Change]) -> Page {
  var built = Page { berth: berth_for("A1", "Ann", "ann") }
  for change in changes { built.apply(change) }
  built
}

// The notes of a new page that takes each of these changes if it can.
pub fn notes_for(changes: [Change]) -> List<Note> {
  signature = Signature { account_id: "max", name: "Max", role: :manager, at: Moment.epoch() }
  var notes: List<Note> = [Note { signature, change: :berth(berth_for("A1", "Ann", none)) }]
  for change in changes {
    if objections.to_change(replay(notes) else never, change) is none {
      notes.push(Note { signature, change })
    }
  }

  notes
}
