// Opening the book as it read at the close of an earlier day.
part of state

// The day at which the book is open. Only the manager can get one for a day before today.
pub check Bookmark { pub readonly day: Day, pub readonly today: Day, close: Moment? }
  where (day < today) == (close is not none)

// A day that isn't over yet opens the book as it reads now.
pub fn bookmark(user: User, now: Moment, local: Zone, as_of: time.Date?) -> Bookmark {
  today = day_of(now, local)
  day = min(as_of?.day_number() else today, today)
  if day == today { return Bookmark { day, today, close: none } }

  if not may(user, :manage) {
    fail calls.forbidden("Only the manager can open the book at an earlier day.")
  }

  Bookmark { day, today, close: local.start_of_day(nights.date(day + 1)) }
}

pub fn Bookmark.is_earlier(self) -> Bool { @day < @today }

// How many of a page's notes had been written. They're always its first ones, even if the server's
// clock has been set back at some time.
pub fn State.notes_written(self, berth_id: Str, mark: Bookmark) -> Int {
  claim if mark.day < mark.today { result == mark.count_written(@saved_notes(berth_id)) }

  close = mark.close else return @notes.count_under(berth_id)
  notes = @notes_of(berth_id)
  notes.find_where(note => note.signature.at >= close) else notes.size
}

pub spec fn Bookmark.count_written(self, notes: [Note]) -> Int {
  claim 0 <= result <= notes.size

  close = @close else return notes.size
  notes.find_where(note => not (note.signature.at < close)) else notes.size
}

// Returns none if the page hadn't been opened by then.
pub fn State.page_at(self, user: User, berth_id: Str, mark: Bookmark) -> Page? {
  spec notes = @saved_notes(berth_id)
  claim if succeeds and not is_holder(user) and mark.day < mark.today and @is_in_order(berth_id) {
    identical(result, history.page_after(notes[..mark.count_written(notes)]))
  }

  proof history.earlier_pages_exist(notes)
  present = @page_for(user, berth_id)
  if not mark.is_earlier() { return present }
  shown_to(user, try replay(@notes_of(berth_id)[..@notes_written(berth_id, mark)]))
}

pub fn State.pages_at(self, user: User, mark: Bookmark) -> List<(Text, Page)> {
  if not mark.is_earlier() { return @pages_for(user) }
  var found =
    @pages_for(user).filter_map(((id, _)) => some((copy id, try @page_at(user, id, mark))))

  // A berth may have had another name then.
  text_order.sort_by(edit found, ((_, page)) => page.berth.name)
  found
}

// When the book recorded that a holder gave the berth up, or none if they still hold it.
pub fn State.handover_day(self, local: Zone, berth_id: Str, tenure: Tenure) -> Day? {
  handovers = @notes_of(berth_id).filter(note => note.change is :handover(_))
  day_of((try handovers.get(tenure)).signature.at, local)
}

// When the book recorded that the page's present holder took the berth over, if they did.
pub fn State.latest_handover_day(self, local: Zone, berth_id: Str, page: Page) -> Day? {
  if page.tenure() == 0 { none } else { @handover_day(local, berth_id, page.tenure() - 1) }
}
