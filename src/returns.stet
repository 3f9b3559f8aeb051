// Early returns that clash with a visitor, and the manager's answers to them.
import calls { Seen }
import text_search
import unicode
import server/backend { ServerZone, Tx, User }
import ../share/dates
import ../share/nights { Day, Span }
import ./absences
import ./corrections
import ./entries { Absence, Remark }
import ./harbor_time { day_of }
import ./objections
import ./page { Page }
import ./state { State, permit }
import ./stays { Booking }

// A visitor who would have to give up the berth on `day`.
pub data Clash { booking: Booking, day: Day }

// Everything that the manager's answer depends on. `id` is the absence's.
pub data Dispute { berth_id: Text, id: Int, nights: Span, wanted: Span?, clashes: List<Clash> }

pub data Waiting { dispute: Dispute, berth: Text, holder: Text, boat: Text }

// The most pressing comes first.
export query waiting(user: User, db: State) -> List<Waiting> {
  permit(user, :manage)
  var found = List<Waiting>()
  for (berth_id, page) in db.pages_for(user) {
    for id, absence in page.absences {
      if not page.early_returns.has(id) { continue }
      holder = copy page.holders()[absence.tenure]
      dispute = dispute_over(db, user, berth_id, page, id)
      found.push(Waiting {
        dispute,
        berth: page.berth.name,
        holder: holder.name,
        boat: holder.boat,
      })
    }
  }

  found.sorted_by(it => it.dispute.clashes.first()?.day else 0)
}

// `new_berths` has a berth's id for each clash, or none for a visitor who leaves the marina.
export mutation grant(
  user: User,
  zone: ServerZone,
  edit db: State,
  edit tx: Tx,
  seen: Seen<Dispute>,
  new_berths: List<Text?>,
) {
  page = unchanged(db, user, seen)
  Dispute { berth_id, id, wanted, clashes, .. } = seen.value
  if new_berths.size != clashes.size { fail calls.invalid("Say where each visitor is to go.") }

  absence = page.absences.get(id) else panic("`unchanged` has found it")
  granted = wanted.map(span => Absence { ..absence, nights: span })
  if granted is some(changed) {
    absences.check_held_the_berth(db, zone, berth_id, page, changed, absence.nights)
  }

  db.write(tx, berth_id, :answer(id, :granted))
  for i, clash in clashes {
    invariant db.only_adds_to(old db, tx)

    check_is_to_come(clash, day_of(tx.now, zone))
    corrections.vacate(
      edit db,
      tx,
      user,
      clash.booking,
      clash.day,
      new_berths[i],
      "The holder of {page.berth.name} came back early.",
    )
  }

  db.write(tx, berth_id, :absence(id, granted))
}

// The reply is the only thing that the staff type and a holder reads.
export mutation decline(
  user: User,
  edit db: State,
  edit tx: Tx,
  seen: Seen<Dispute>,
  reply: Remark,
) {
  _ = unchanged(db, user, seen)
  check_names_nobody(db, user, reply)
  check_gives_no_clue(db, user, seen.value, reply)
  db.write(tx, seen.value.berth_id, :answer(seen.value.id, :declined(reply)))
}

// This goes by every name that was ever saved, since a boat that has left the page is no less
// secret.
fn check_names_nobody(db: State, user: User, reply: Str) {
  if reply.is_blank() { return }
  words = words_of(reply)
  for visitor in db.visitors_for(user) {
    if mentions(words, visitor.boat) or mentions(words, visitor.skipper) {
      fail calls.invalid(
        "The holder will read this, so leave out the names {visitor.boat} and {visitor.skipper}.",
        field: "reply",
      )
    }
  }
}

// Even one word gives away a visitor who was entered for this trip. If that went for every visitor
// in the book, few words would be left to reply with.
fn check_gives_no_clue(db: State, user: User, dispute: Dispute, reply: Str) {
  words = words_of(reply)
  for step in db.steps_for(user, dispute.berth_id) {
    :stay(_, some(stay)) = step.effect else continue
    if not stay.nights.any(run => run.overlaps(dispute.nights)) { continue }
    visitor = db.visitor_for(user, stay.visitor_id) else panic("a stay's visitor is saved with it")
    names = words_of("{visitor.boat} {visitor.skipper}")
    for word in names.words() {
      if is_telling(word) and words.contains(" {word} ") {
        fail calls.invalid(
          "The holder will read this, so leave out “{word}”, from {visitor.boat} ({visitor.skipper}).",
          field: "reply",
        )
      }
    }
  }
}

const small_words = " an and at be by for in is it my no of on or the to "

fn is_telling(word: Str) -> Bool {
  word.char_count() > 1 and word.to_int() is none and not small_words.contains(" {word} ")
}

fn dispute_over(db: State, user: User, berth_id: Str, page: Page, id: Int) -> Dispute {
  (some(request), some(absence)) = (page.early_returns.get(id), page.absences.get(id))
    else fail calls.not_found("That early return has already been answered or withdrawn.")

  var clashes = List<Clash>()
  for stay_id, stay in page.stays {
    day = objections.first_clash(page, id, request.wanted, stay.nights) else continue
    clashes.push(Clash { booking: stays.booking(db, user, berth_id, stay_id, stay), day })
  }

  clashes.sort_by(clash => clash.day)
  Dispute { berth_id, id, nights: absence.nights, wanted: request.wanted, clashes }
}

fn unchanged(db: State, user: User, seen: Seen<Dispute>) -> Page {
  permit(user, :manage)
  page = db.page_for(user, seen.value.berth_id)
  seen.check_unchanged(dispute_over(db, user, seen.value.berth_id, page, seen.value.id))
  page
}

// A late answer mustn't strike out nights that the visitor really spent in the berth.
fn check_is_to_come(clash: Clash, today: Day) {
  if clash.day >= today { return }
  fail calls.invalid(
    "The night of {dates.short(clash.day)} has passed. If {clash.booking.visit.boat} had left by then, correct its stay first."
  )
}

// This goes by whole words, so that "stern" doesn't mention a boat called Tern.
fn mentions(words: Str, name: Str) -> Bool {
  wanted = words_of(name)
  not wanted.is_blank() and words.contains(wanted)
}

// In lower case, with one space on each side of every word. Everyday punctuation is left out, and
// any other mark is a word by itself. So is a wide letter, since Chinese and Japanese have no
// spaces.
fn words_of(text: Str) -> Text {
  var plain = ""
  for char in text_search.fold(text).chars {
    if (unicode.is_letter(char) and unicode.char_width(char) < 2) or unicode.is_digit(char) {
      plain.push_char(char)
    } else if `.,;:!?'"()/-–—‘’“”`.contains("{char}") {
      plain.push(' ')
    } else {
      plain.add(" {unicode.trim("{char}")} ")
    }
  }

  " {plain.words().list().join(" ")} "
}
