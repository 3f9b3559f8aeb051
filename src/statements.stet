// What each holder is owed for a year, and what has moved that since an earlier day.
import time
import zone { Zone }
import server/backend { Now, ServerZone, User }
import ../share/money { Money }
import ../share/nights { Day, Span }
import ./credit { Balance }
import ./harbor_time
import ./margin { MarginNote }
import ./state { Bookmark, State, bookmark, permit }

pub data Correction { note: MarginNote, moved: Balance }

// One holder's credit from one berth. To get from `then` to `now`, move `since_passed` from what
// was to come to what's owed, and add the corrections.
pub data Statement {
  berth_id: Text,
  tenure: Int,
  berth: Text,
  holder: Text,
  nights_lent: Int,
  then: Balance,
  since_passed: Money,
  corrections: List<Correction>,
  now: Balance,
}

pub data Reckoning { year: Int, day: Day, is_earlier: Bool, statements: List<Statement> }

// It covers every berth unless it's given one.
export query reckoning(
  user: User,
  now: Now,
  zone: ServerZone,
  db: State,
  year: Int?,
  as_of: time.Date?,
  berth_id: Text?,
) -> Reckoning {
  permit(user, :manage)
  mark = bookmark(user, now, zone, as_of)
  open_year = harbor_time.checked_year(year else nights.date(mark.day).year)
  ids: List<Text> = if berth_id is some(id) {
    [id]
  } else {
    db.pages_for(user).map(((id, _)) => copy id)
  }

  Reckoning {
    year: open_year,
    day: mark.day,
    is_earlier: mark.is_earlier(),
    statements: ids.flat_map(id => of_berth(db, user, zone, id, nights.of_year(open_year), mark)),
  }
}

// A former holder has a statement only for a year in which they had some credit.
fn of_berth(
  db: State,
  user: User,
  local: Zone,
  id: Str,
  year: Span,
  mark: Bookmark,
) -> List<Statement> {
  (present, earlier) = (db.page_for(user, id), db.page_at(user, id, mark))
  later_steps = if mark.is_earlier() {
    db.steps_for(user, id, skipped: db.notes_written(id, mark))
  } else {
    []
  }

  var found = List<Statement>()
  for tenure, holder in present.holders() {
    then = earlier.map(page => credit.balance(page, tenure, year, mark.day)) else Balance {}
    uncorrected = earlier.map(page => credit.balance(page, tenure, year, mark.today))
      else Balance {}
    corrections = later_steps.filter(step => step.moves(tenure, year)).map(step => Correction {
      note: margin.note(db, user, local, id, step),
      moved: step.moved(tenure, year, mark.today),
    })

    now = credit.balance(present, tenure, year, mark.today)
    is_former = tenure != present.tenure()
    if is_former and now == Balance {} and corrections.is_empty() { continue }
    found.push(Statement {
      berth_id: id,
      tenure,
      berth: present.berth.name,
      holder: if is_former { "{holder.name} (former)" } else { holder.name },
      nights_lent: credit.nights_lent(present, tenure, year, mark.today),
      then,
      since_passed: uncorrected.owed - then.owed,
      corrections,
      now,
    })
  }

  found
}
