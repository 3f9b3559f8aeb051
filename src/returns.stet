// Early returns that clash with a visitor, and the manager's answers to them.
import calls { Seen }
import server/backend { ServerZone, Tx, User }
import ../share/dates
import ../share/nights { Day, Span }
import ../share/replies { Reply }
import ./corrections
import ./credit
import ./entries { Absence, Remark }
import ./harbor_time { day_of }
import ./meaning
import ./page { Page }
import ./state { State, permit }
import ./stays { Booking }
import ./trip_rules

// The runs of a visitor's nights that are asked back, and those that aren't, each in order.
pub data Clash { booking: Booking, lost: List<Span>, kept: List<Span> }

fn Clash.first_lost(self) -> Day { @lost[0].from }

// Everything that the manager's answer depends on. `id` is the absence's.
pub data Dispute { berth_id: Text, id: Int, nights: Span, wanted: Span?, clashes: List<Clash> }

pub data Waiting { dispute: Dispute, berth: Text, holder: Text, boat: Text }

// The most pressing comes first.
export query waiting(user: User, db: State) -> List<Waiting> {
  permit(user, :manage)
  var found = List<Waiting>()
  for (berth_id, page) in db.pages_for(user) {
    for id, absence in page.absences {
      if not page.early_returns.has(id) { continue }
      holder = copy page.holders()[absence.tenure]
      dispute = dispute_over(db, user, berth_id, page, id)
      found.push(Waiting {
        dispute,
        berth: page.berth.name,
        holder: holder.name,
        boat: holder.boat,
      })
    }
  }

  found.sorted_by(it => it.dispute.clashes.first()?.first_lost() else 0)
}

// `new_berths` has a berth's id for each clash, or none for a visitor who leaves the marina.
export mutation grant(
  user: User,
  zone: ServerZone,
  edit db: State,
  edit tx: Tx,
  seen: Seen<Dispute>,
  new_berths: List<Text?>,
) {
  claim if succeeds
      and (old db).saved_page(seen.value.berth_id) is some(was)
      and meaning.is_sound(was) {
    db.saved_page(seen.value.berth_id) is some(now)
      and was.early_returns.get(seen.value.id) is some(early_return)
      and is_granted(was, now, seen.value.id, early_return.wanted)
  }

  page = unchanged(db, user, seen)
  Dispute { berth_id, id, wanted, clashes, .. } = seen.value
  if new_berths.size != clashes.size { fail calls.invalid("Say where each visitor is to go.") }

  absence = page.absences.get(id) else panic("`unchanged` has found it")
  granted = wanted.map(span => Absence { ..absence, nights: span })
  if granted is some(changed) {
    trip_rules.check(db, user, zone, day_of(tx.now, zone), berth_id, page, changed, :granted(id))
  }

  db.write(tx, berth_id, :answer(id, :granted))
  reason: Remark = "The holder of {page.berth.name} came back early."
  for i, clash in clashes {
    invariant db.only_adds_to(old db, tx)
    invariant keeps_other_nights(page, db.saved_page(berth_id), id, wanted)

    check_is_to_come(clash, day_of(tx.now, zone))

    // The last run goes first, so that the one before it is still in the stay with this id.
    for run in clash.lost.reversed() {
      invariant db.only_adds_to(old db, tx)
      invariant keeps_other_nights(page, db.saved_page(berth_id), id, wanted)

      corrections.vacate(edit db, tx, user, clash.booking, run, new_berths[i], reason)
    }
  }

  db.write(tx, berth_id, :absence(id, granted))
}

// The holder has the dates that they wanted, and an empty berth on the nights that they asked
// back. Every other night has the visitor, the rate and the credit that it had.
spec fn is_granted(was: Page, now: Page, id: Int, wanted: Span?) -> Bool {
  now.absences.get(id)?.nights == wanted and every night: Int {
    if meaning.takes_back(was, id, wanted, night) {
      not meaning.is_lent(now, night)
    } else {
      meaning.is_lent_alike(was, now, night) and every tenure: Int {
        credit.cents(now, tenure, night) == credit.cents(was, tenure, night)
      }
    }
  }
}

// What holds while the visitors are giving way, one after another.
spec fn keeps_other_nights(was: Page, so_far: Page?, id: Int, wanted: Span?) -> Bool {
  if meaning.is_sound(was) {
    so_far is some(now)
      and meaning.is_sound(now)
      and identical(now.absences, was.absences)
      and every night: Int {
        meaning.takes_back(was, id, wanted, night) or meaning.is_lent_alike(was, now, night)
      }
  } else {
    true
  }
}

// The holder reads the reply, and only the staff read the remark.
export mutation decline(
  user: User,
  edit db: State,
  edit tx: Tx,
  seen: Seen<Dispute>,
  reply: Reply,
  remark: Remark,
) {
  // No berth's dates away or stays change, and credit is worked out from those alone.
  claim every berth_id: Text {
    (was, now) = ((old db).saved_page(berth_id), db.saved_page(berth_id))
    identical(now?.absences, was?.absences) and identical(now?.stays, was?.stays)
  }

  _ = unchanged(db, user, seen)
  db.write(tx, seen.value.berth_id, :answer(seen.value.id, :declined_with(reply)), remark: remark)
}

fn dispute_over(db: State, user: User, berth_id: Str, page: Page, id: Int) -> Dispute {
  claim if succeeds { result.id == id and is_true_of(result, berth_id, page) }

  (some(early_return), some(absence)) = (page.early_returns.get(id), page.absences.get(id))
    else fail calls.not_found("That early return has already been answered or withdrawn.")

  asked_back = absence.nights.without(if early_return.wanted is some(span) { [span] } else { [] })
  var clashes = List<Clash>()
  for stay_id, stay in page.stays {
    if not asked_back.any(run => run.overlaps(stay.nights)) { continue }
    kept = stay.nights.without(asked_back)
    booking = stays.booking(db, user, berth_id, stay_id, stay)
    clashes.push(Clash { booking, lost: stay.nights.without(kept), kept })
  }

  clashes.sort_by(clash => clash.first_lost())
  Dispute { berth_id, id, nights: absence.nights, wanted: early_return.wanted, clashes }
}

// Whether the holder wants these dates, and no visitor is to lose any other night.
spec fn is_true_of(dispute: Dispute, berth_id: Str, page: Page) -> Bool {
  page.early_returns.get(dispute.id) is some(early_return)
    and early_return.wanted == dispute.wanted
    and every clash in dispute.clashes {
      clash.booking.berth_id == berth_id and every run in clash.lost {
        every night: Int {
          if meaning.covers(run, night) {
            meaning.takes_back(page, dispute.id, dispute.wanted, night)
          }
        }
      }
    }
}

fn unchanged(db: State, user: User, seen: Seen<Dispute>) -> Page {
  claim if succeeds {
    identical(db.saved_page(seen.value.berth_id), some(result))
      and is_true_of(seen.value, seen.value.berth_id, result)
  }

  permit(user, :manage)
  page = db.page_for(user, seen.value.berth_id)
  seen.check_unchanged(dispute_over(db, user, seen.value.berth_id, page, seen.value.id))
  page
}

// A late answer mustn't strike out nights that the visitor really spent in the berth.
fn check_is_to_come(clash: Clash, today: Day) {
  if clash.first_lost() >= today { return }
  fail calls.invalid(
    "The night of {dates.short(clash.first_lost())} has passed. If {clash.booking.visit.boat} had left by then, correct its stay first."
  )
}
