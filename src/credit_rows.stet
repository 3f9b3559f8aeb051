// The credit screen's rows: what each holder has earned and been paid for a year, and what has
// moved that since an earlier day.
import time
import zone { Zone }
import server/backend { Now, ServerZone, User }
import ../share/money { Money }
import ../share/nights { Day, Span, Year }
import ./credit { Balance }
import ./entries { Tenure }
import ./harbor_time
import ./history { Step }
import ./margin { MarginNote }
import ./meaning
import ./page { Page }
import ./paid
import ./roles { Role }
import ./state { Bookmark, State, bookmark, permit }

pub data Correction { note: MarginNote, moved: Balance }

// One holder's credit from one berth. To get from `then` to `now`, move `since_passed` from what
// was to come to what's earned, and add the corrections.
pub data CreditRow {
  berth_id: Text,
  tenure: Int,
  berth: Text,
  holder: Text,
  nights_lent: Int,
  then: Balance,
  since_passed: Money,
  corrections: List<Correction>,
  now: Balance,
  paid_then: Money,
  paid: Money,
}

pub data Reckoning { year: Year, day: Day, is_earlier: Bool, rows: List<CreditRow> }

// It covers every berth unless it's given one.
export query reckoning(
  user: User,
  now: Now,
  zone: ServerZone,
  db: State,
  year: Int?,
  as_of: time.Date?,
  berth_id: Text?,
) -> Reckoning {
  permit(user, :manage)
  mark = bookmark(user, now, zone, as_of)
  open_year = harbor_time.checked_year(year else nights.date(mark.day).year)
  ids: List<Text> = if berth_id is some(id) {
    [id]
  } else {
    db.pages_for(user).map(((id, _)) => copy id)
  }

  Reckoning {
    year: open_year,
    day: mark.day,
    is_earlier: mark.is_earlier(),
    rows: ids.flat_map(id => of_berth(db, user, zone, id, open_year, mark)),
  }
}

// A former holder has a row only for a year in which they had some credit, or a payment.
fn of_berth(
  db: State,
  user: User,
  local: Zone,
  id: Str,
  which: Year,
  mark: Bookmark,
) -> List<CreditRow> {
  spec period = nights.of_year(which)
  spec is_in_order = user.role >= Role.manager.rank() and db.is_in_order(id)
  claim if succeeds and is_in_order {
    every row in result { adds_up(row) }
  }

  // Everyone who has earned something has a row, and it's for the nights that they've lent.
  spec divide = mark.today.clamp(period.from, period.to)
  claim if succeeds and is_in_order and db.saved_page(id) is some(page) {
    states_what_is_earned(result, page, page.former_holders.size + 1, period.from, divide)
  }

  // The earlier day's figure comes from just the notes that had been written by its close.
  spec notes = db.saved_notes(id)
  spec page_then = history.page_after(notes[..mark.count_written(notes)])
  claim if succeeds and is_in_order and mark.day < mark.today {
    every it in result {
      is_balance_on(it.then, page_then, it.tenure, period, mark.day)
    }
  }

  // Everyone who has had a payment has a row too, which says what they've been paid.
  claim if succeeds and is_in_order and db.saved_page(id) is some(page) {
    states_what_is_paid(result, page, page.former_holders.size + 1, which)
  }

  year = nights.of_year(which)
  (present, earlier) = (db.page_for(user, id), db.page_at(user, id, mark))
  later_steps = if mark.is_earlier() {
    db.steps_for(user, id, skipped: db.notes_written(id, mark))
  } else {
    []
  }

  var found = List<CreditRow>()
  for tenure in 0..=present.tenure() {
    invariant if is_in_order {
      every row in found { adds_up(row) }
    }

    invariant if is_in_order {
      states_what_is_earned(found, present, tenure, year.from, divide)
    }

    invariant states_what_is_paid(found, present, tenure, which)
    invariant every it in found { is_balance_on(it.then, earlier, it.tenure, year, mark.day) }

    then = balance(earlier, tenure, year, mark.day)
    uncorrected = balance(earlier, tenure, year, mark.today)
    corrections = corrections_in(
      later_steps,
      tenure,
      year,
      mark.today,
      step => margin.credit_note(db, user, local, id, step),
    )
    now = credit.balance(present, tenure, year, mark.today)
    is_former = tenure != present.tenure()
    was_paid = present.transfers.any(it => paid.is_for(it.transfer, tenure, which))
    if is_former and now == Balance {} and corrections.is_empty() and not was_paid { continue }

    // The later steps explain each night, and so both the nights that are over and those to come.
    proof {
      if is_in_order and history.page_after(db.saved_notes(id)) is some(replayed) {
        credit.equal_pages_agree(present, replayed, tenure)
        history.runs_are_explained(later_steps, tenure, earlier, present, year.from, divide)
        history.runs_are_explained(later_steps, tenure, earlier, present, divide, year.to)
      }
    }

    found.push(CreditRow {
      berth_id: id,
      tenure,
      berth: present.berth.name,
      holder: present.holder_label(tenure),
      nights_lent: credit.nights_lent(present, tenure, year, mark.today),
      then,
      since_passed: uncorrected.earned - then.earned,
      corrections,
      now,
      paid_then: if earlier is some(opened) { paid.total(opened, tenure, which) } else { 0 },
      paid: paid.total(present, tenure, which),
    })
  }

  found
}

// What the book said then, with the nights that have passed and the corrections, is what it says
// now.
spec fn adds_up(row: CreditRow) -> Bool {
  CreditRow { then, since_passed, corrections, now, .. } = row
  then.earned.units + since_passed.units + corrections.sum(it => it.moved.earned.units)
      == now.earned.units
    and then.to_come.units - since_passed.units + corrections.sum(it => it.moved.to_come.units)
      == now.to_come.units
}

spec fn is_balance_on(stated: Balance, page: Page?, tenure: Tenure, year: Span, day: Day) -> Bool {
  divide = day.clamp(year.from, year.to)
  stated.earned.units == credit.cents_between(page, tenure, year.from, divide)
    and stated.to_come.units == credit.cents_between(page, tenure, divide, year.to)
}

spec fn states_what_is_earned(
  rows: [CreditRow],
  page: Page,
  holder_count: Int,
  from: Day,
  to: Day,
) -> Bool {
  rows.all(it => it.now.earned.units == credit.cents_between(page, it.tenure, from, to))
    and every tenure in 0..holder_count {
      credit.cents_between(page, tenure, from, to) == 0 or rows.any(it => it.tenure == tenure)
    }
}

spec fn states_what_is_paid(rows: [CreditRow], page: Page, holder_count: Int, year: Year) -> Bool {
  rows.all(it => it.paid.units == meaning.cents_paid(page, it.tenure, year))
    and every recorded in page.transfers {
      if recorded.transfer.year == year and 0 <= recorded.transfer.tenure < holder_count {
        rows.any(it => it.tenure == recorded.transfer.tenure)
      }
    }
}

// `page` is none if it hadn't been opened.
fn balance(page: Page?, tenure: Tenure, year: Span, day: Day) -> Balance {
  spec divide = day.clamp(year.from, year.to)
  claim result.earned.units == credit.cents_between(page, tenure, year.from, divide)
  claim result.to_come.units == credit.cents_between(page, tenure, divide, year.to)
  claim result.earned.units + result.to_come.units
    == credit.cents_between(page, tenure, year.from, year.to)

  if page is some(opened) { credit.balance(opened, tenure, year, day) } else { Balance {} }
}

fn corrections_in(
  steps: [Step],
  tenure: Tenure,
  year: Span,
  today: Day,
  in_words: fn(Step) -> MarginNote,
) -> List<Correction> {
  spec divide = today.clamp(year.from, year.to)
  claim result.sum(it => it.moved.earned.units)
    == steps.sum(it => history.cents_within(it.shifts, tenure, year.from, divide))
  claim result.sum(it => it.moved.to_come.units)
    == steps.sum(it => history.cents_within(it.shifts, tenure, divide, year.to))

  var found = List<Correction>()
  for step in steps {
    if step.moves(tenure, year) {
      found.push(Correction { note: in_words(step), moved: step.moved(tenure, year, today) })
    }
  }

  found
}
