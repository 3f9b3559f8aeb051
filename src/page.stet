// One berth's page as it reads at one time, and what a change does to it. objections.stet says
// which changes may be made.
import ../share/nights { Day, Span }
import ./entries { Absence, Berth, Change, EarlyReturn, Holder, Note, Stay, Tenure, Transfer }
import ./history { page_after }
import ./meaning { covers }

// A payment or a refund on a page. Its id is its note's number. One that's struck out stays, but
// no longer counts. It has the day that it was last given.
pub data Recorded { id: Int, transfer: Transfer, is_struck_out: Bool = false }

pub data Page {
  berth: Berth,
  former_holders: List<Holder> = [],
  absences: Map<Int, Absence> = Map(),
  stays: Map<Int, Stay> = Map(),
  early_returns: Map<Int, EarlyReturn> = Map(),  // those that wait for the manager, by absence
  transfers: List<Recorded> = [],
}

pub fn Page.tenure(self) -> Tenure { @former_holders.size }

// Everyone who has held the berth, by tenure.
pub fn Page.holders(self) -> List<Holder> { @former_holders + [@berth.holder] }

// What a list of everyone's credit calls one of them.
pub fn Page.holder_label(self, tenure: Tenure) -> Text {
  if tenure == @tenure() { @berth.holder.name } else { "{@former_holders[tenure].name} (former)" }
}

pub fn Page.is_away(self, night: Day) -> Bool {
  claim result == meaning.is_away(self, night)

  any _, absence in @absences { absence.nights.has(night) }
}

// Which holder is away on a night, if any is.
pub fn Page.tenure_on(self, night: Day) -> Tenure? {
  for _, absence in @absences {
    if absence.nights.has(night) { return absence.tenure }
  }

  none
}

pub fn Page.stay_on(self, night: Day) -> read Stay? {
  for _, stay in @stays {
    if stay.nights.has(night) { return stay }
  }

  none
}

fn Page.position_of_counting(self, id: Int) -> Int? {
  @transfers.find_where(it => it.id == id and not it.is_struck_out)
}

// The payment or refund with this id, unless it has been struck out.
pub fn Page.counting(self, id: Int) -> Transfer? {
  @transfers[try @position_of_counting(id)].transfer
}

// Whether the holder is waiting to hear if they can have this night back.
pub fn Page.is_asked_back(self, night: Day) -> Bool {
  claim result == meaning.is_asked_back(self, night)

  any id, early_return in @early_returns {
    @absences.get(id) is some(absence)
      and absence.nights.has(night)
      and not (early_return.wanted is some(wanted) and wanted.has(night))
  }
}

pub fn Page.has_or_wants(self, absence_id: Int, night: Day) -> Bool {
  claim result == meaning.has_or_wants(self, absence_id, night)

  @absences.get(absence_id)?.nights.has(night) == true
    or @early_returns.get(absence_id)?.wanted?.has(night) == true
}

// Whether the berth has at most one boat on each night, and at most one holder to credit for it.
pub fn Page.is_sound(self) -> Bool {
  claim result == meaning.is_sound(self)

  @lends_only_when_away() and @lends_each_night_once() and @has_absences_apart()
}

fn Page.lends_only_when_away(self) -> Bool {
  claim result == meaning.is_lent_only_when_away(self)

  every _, stay in @stays {
    every night in stay.nights.from..stay.nights.to { @is_away(night) }
  }
}

fn Page.lends_each_night_once(self) -> Bool {
  claim result == meaning.has_one_visitor_a_night(self)

  every id, stay in @stays {
    every other_id, other in @stays { id == other_id or not stay.nights.overlaps(other.nights) }
  }
}

fn Page.has_absences_apart(self) -> Bool {
  claim result == meaning.has_one_absence_a_night(self)

  every id, absence in @absences {
    every other_id, other in @absences {
      id == other_id or not absence.nights.overlaps(other.nights)
    }
  }
}

// This tests nothing, so that a change which was allowed in its day always reads the same.
pub fn Page.apply(edit self, change: Change) {
  // An early return that waits leaves the dates away and the visitors as they were.
  claim if change is :early_return(_, _) {
    identical(@absences, old @absences) and identical(@stays, old @stays)
  }

  // A note sets the one stay or the dates away that it's about, and leaves all the others.
  claim if change is not :split(_, _, _) {
    every id: Int {
      @stays.get(id)
        == if change is :stay(named, entry) and named == id { entry } else { (old @stays).get(id) }
    }
  }

  claim if change is :split(named, _, later_id) {
    every id: Int {
      id == named or id == later_id or @stays.get(id) == (old @stays).get(id)
    }
  }

  claim every id: Int {
    @absences.get(id)
      == if change is :absence(named, entry) and named == id {
        entry
      } else {
        (old @absences).get(id)
      }
  }

  match change {
    :berth(berth) => @berth = berth
    :handover(holder) => @former_holders.push(replace(edit @berth.holder, holder))
    :absence(id, some(absence)) => @absences[id] = absence
    :absence(id, none) => _ = @absences.swap_remove(id)
    :stay(id, some(stay)) => @stays[id] = stay
    :stay(id, none) => _ = @stays.swap_remove(id)
    :early_return(id, early_return) => @early_returns[id] = early_return
    :answer(id, _) => _ = @early_returns.swap_remove(id)
    :split(id, gap, later_id) => {
      stay = copy (@stays.get(id) else return)
      (earlier, later) = stay.nights.around(gap) else return
      @stays[id] = Stay { ..stay, nights: earlier }
      @stays[later_id] = Stay { ..stay, nights: later }
    }
    :transfer(id, transfer) => @transfers.push(Recorded { id, transfer })
    :struck_transfer(id) => @transfers[@position_of_counting(id) else return].is_struck_out = true
    :redated_transfer(id, paid_on, _) =>
      @transfers[@position_of_counting(id) else return].transfer.paid_on = paid_on
  }
}

pub fn opened_by(change: Change) -> Page? {
  if change is :berth(berth) { Page { berth } } else { none }
}

// The page that these notes add up to, or none if it hadn't been opened.
pub fn replay(notes: [Note]) -> Page? {
  claim if notes.is_empty() or page_after(notes) is not none {
    identical(result, page_after(notes))
  }

  var page = try opened_by((try notes.first()).change)
  for index, note in notes {
    invariant history.has_reached(page, notes, index)

    proof history.takes_next_note(page, notes, index)
    page.apply(note.change)
  }

  page
}

// The page without anything from the time of its former holders. A stay that runs over a handover
// is cut down to this holder's nights, which may leave it in parts, so stays are numbered afresh.
pub fn Page.of_present_holder(self) -> Page {
  claim meaning.is_own_part(result, self)

  var own = copy self
  own.former_holders = @former_holders.map(_ => Holder { name: "A former holder", boat: "A boat" })
  own.absences.retain((_, absence) => absence.tenure == @tenure())
  own.early_returns.retain((id, _) => @absences.get(id)?.tenure == @tenure())
  own.stays = @stays_cut_to(@tenure())
  own.transfers.retain(it => it.transfer.tenure == @tenure())
  own
}

fn Page.stays_cut_to(self, tenure: Tenure) -> Map<Int, Stay> {
  claim every _, part in result { meaning.is_part_of_a_stay(part, self, tenure) }
  claim every _, stay in @stays { meaning.has_their_nights(result, stay, self, tenure) }

  var parts = Map<Int, Stay>()
  for _, stay in @stays {
    invariant every id, _ in parts { id < parts.size }
    invariant every id, done in @stays {
      _rest.has(id) or meaning.has_their_nights(parts, done, self, tenure)
    }

    spec earlier = parts
    runs = @nights_away(tenure, stay.nights)
    for index, run in runs {
      invariant every id, part in earlier { parts.get(id) == part }
      invariant parts.size == earlier.size + index
      invariant every i in 0..index {
        parts.get(earlier.size + i) is some(part)
          and part.nights == runs[i]
          and part.rate == stay.rate
      }

      parts[parts.size] = Stay { ..stay, nights: run }
    }
  }

  parts
}

// The runs of these nights on which one holder is away.
pub fn Page.nights_away(self, tenure: Tenure, nights: Span) -> List<Span> {
  claim every night: Int {
    (any run in result { covers(run, night) })
      == (covers(nights, night) and meaning.is_theirs(self, tenure, night))
  }

  var runs = List<Span>(), from: Day = nights.from
  for night in nights.from..nights.to {
    invariant nights.from <= from <= night
    invariant every it in from..night { meaning.is_theirs(self, tenure, it) }
    invariant every it: Int {
      (any run in runs { covers(run, it) })
        == (nights.from <= it < from and meaning.is_theirs(self, tenure, it))
    }

    if @absences.any((_, it) => it.tenure == tenure and it.nights.has(night)) { continue }
    if from < night { runs.push(Span { from, to: night }) }
    from = night + 1
  }

  if from < nights.to { runs.push(Span { from, to: nights.to }) }
  runs
}
