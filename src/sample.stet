// Writes the sample season into an empty book.
import calls
import server/backend { ServerZone, Tx, User }
import ../share/money { Rate }
import ../share/nights { Day, Span }
import ../share/sizes { Dimensions }
import ./entries { Absence, Berth, Change, EarlyReturn, Holder, Signature, Stay, Visitor }
import ./harbor_time { day_of }
import ./objections
import ./page { Page }
import ./roles { Role }
import ./sample_season { Boat, Event, SampleBerth }
import ./state { State, permit }

// A note that's yet to be written. `day` is counted from today.
data Line { day: Int, writer: Text, role: Role, change: Change, remark: Text = "" }

export mutation load(user: User, zone: ServerZone, edit db: State, edit tx: Tx) {
  permit(user, :manage)
  if not db.is_blank() {
    fail calls.invalid("The sample season can only go into an empty book.")
  }

  today = day_of(tx.now, zone)
  var visitor_ids = List<Text>()
  for boat in Boat.all {
    visitor_ids.push(db.add_visitor(edit tx, Visitor { boat: boat.title, skipper: boat.skipper }))
  }

  spec unwritten = db
  for sample in sample_season.berths {
    invariant db.only_adds_to(unwritten, tx)

    berth_id = tx.new_id()
    for index, line in lines_for(sample, visitor_ids, today) {
      invariant db.only_adds_to(unwritten, tx)

      at = zone.start_of_day(nights.date(today + line.day)) + 8h + 83m * index
      signature = Signature {
        account_id: tx.user_id,
        name: line.writer,
        role: line.role,
        at,
        is_sample: true,
      }

      db.write_signed(tx, signature, berth_id, line.change, line.remark)
    }
  }
}

fn lines_for(sample: SampleBerth, visitor_ids: [Text], today: Day) -> List<Line> {
  (length, beam, draft) = sample.room
  berth = Berth {
    name: sample.name,
    room: Dimensions { length, beam, draft },
    rate: Rate { fee: sample.fee },
    holder: Holder { name: sample.holder, boat: sample.boat },
  }

  var page = Page { berth }, lines = List<Line>()
  lines.push(Line {
    day: sample_season.opening_day,
    writer: "Edith Carne",
    role: :manager,
    change: :berth(berth),
  })

  for (day, event) in sample.events {
    change = change_for(event, page, visitor_ids, today)
    page.apply(change)
    lines.push(match event {
      :away(_, _) | :back_early(_) => Line { day, writer: sample.holder, role: :holder, change }
      :arrives(_, _, _) => Line { day, writer: "Jory Nance", role: :dockhand, change }
      :corrected(_, _, _, remark) | :never_came(_, remark) => Line {
        day,
        writer: "Mina Patel",
        role: :dockhand,
        change,
        remark,
      }
    })
  }

  lines
}

// These ids are all below zero, where an entry that's written later can't meet them.
fn change_for(event: Event, page: Page, visitor_ids: [Text], today: Day) -> Change {
  latest_absence = -page.absences.size
  match event {
    :away(from, to) => :absence(latest_absence - 1, Absence {
      tenure: 0,
      nights: Span { from: today + from, to: today + to },
    })
    :back_early(day) => return_on(page, latest_absence, today + day)
    :never_came(boat, _) => :stay(-1 - Int(boat), none)
    :arrives(boat, from, to) | :corrected(boat, from, to, _) => :stay(-1 - Int(boat), Stay {
      visitor_id: visitor_ids[Int(boat)],
      size: Dimensions { length: boat.length, beam: boat.beam, draft: boat.draft },
      nights: Span { from: today + from, to: today + to },
      rate: page.berth.rate,
    })
  }
}

fn return_on(page: Page, id: Int, day: Day) -> Change {
  absence = page.absences.get(id) else panic("a sample holder leaves before coming back")
  wanted = Span { from: absence.nights.from, to: day }
  shortened: Change = :absence(id, Absence { ..absence, nights: wanted })
  if objections.to_change(page, shortened) is none {
    shortened
  } else {
    :early_return(id, EarlyReturn { wanted })
  }
}
