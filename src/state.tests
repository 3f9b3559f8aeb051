// These tests break each rule on purpose. The mutations never do, so nothing else would notice if a
// rule were weakened or removed.
import ../share/sizes { Dimensions }
import ./entries { Direction, EarlyReturn, Transfer }
import ./page
import ./testing/calendar { date, january, march, march_nights }
import ./testing/pages { away, berth_for, small_boat, visit }

fn by(id: Str, role: Role) -> Signature {
  Signature { account_id: id, name: id, role, at: Moment.epoch() }
}

const by_max: Signature = by("max", :manager)

// Writes a note as `write` does, but without any of its checks.
fn State.force(edit self, signature: Signature, change: Change) {
  @notes.put(("a1", @next_number("a1")), Note { signature, change })
  @pages.put("a1", replay(@notes_of("a1")) else panic("the first note opens the page"))
}

// The name of the rule that an edit breaks. Ann is away from the 5th to the 20th, and has a visitor
// from the 8th to the 11th.
fn broken_by(user_id: Str, role: Role, make_edit: fn(edit State)) -> Text? {
  var before = State {}
  before.names.put(user_id, user_id)
  before.force(by_max, :berth(berth_for("A1", "Ann", "ann")))
  before.force(by_max, away(2, march_nights(5, 20)))
  before.force(by_max, visit(3, march_nights(8, 11)))
  var after = copy before, tx = saved_state.fake_tx(user_id, Moment.epoch(), role.rank())
  make_edit(edit after)
  saved_state.run_rules(before, after, edit tx)
  tx.broken_rule.map(rule => "{rule.text()}")
}

fn broken_by_writing(user_id: Str, role: Role, change: Change) -> Text? {
  broken_by(user_id, role, db => db.force(by(user_id, role), change))
}

test "only the manager names people" (role: Role) {
  tx = saved_state.fake_tx("ann", Moment.epoch(), role.rank())
  expect (broken_by("ann", role, db => db.set_name(tx, "ann", "Ann")) is none) == (role == :manager)
}

test "a name can't be replaced or removed without being kept" {
  rule = "a name that's replaced is kept"
  expect broken_by("max", :manager, db => db.names.put("max", "Max")) == rule
  expect broken_by("max", :manager, db => db.names.remove("max")) == rule
}

test "no account is given a name that another has, has had or has signed under" {
  rule = "no account is given a name that another has had or signed under"
  expect broken_by("eve", :manager, db => db.names.put("new", "Eve.")) == rule
  expect broken_by("eve", :manager, db => {
    db.set_name(saved_state.fake_tx("eve", Moment.epoch()), "eve", "Eve Roe")
    db.names.put("new", "eve")
  }) == rule

  // Max has signed, but has no name on record.
  expect broken_by("eve", :manager, db => db.names.put("new", "MAX")) == rule
  expect broken_by("eve", :manager, db => db.names.put("max", "MAX")) is none
}

test "not even the manager can change or remove a note" {
  rule = "no note is ever changed or removed"
  expect broken_by("max", :manager, db => db.notes.remove(("a1", 3))) == rule
  expect broken_by("max", :manager, db => {
    db.notes.remove(("a1", 3))
    db.force(by_max, visit(3, march_nights(8, 10)))
  }) == rule
}

test "nobody signs as someone else, or backdates a note" {
  rule = "a note is signed by its writer, with the time"
  forged = each(
    Signature { ..by_max, account_id: "dee" },
    Signature { ..by_max, name: "dee" },
    Signature { ..by_max, role: :holder },
    Signature { ..by_max, at: by_max.at - 1h },
    Signature { ..by_max, at: by_max.at - 1h, is_sample: true },
  )
  expect broken_by("max", :manager, db => db.force(forged, visit(4, march_nights(12, 13)))) == rule
}

test "each role writes only its own kinds of note" (role: Role) {
  expect (broken_by_writing("ann", role, :stay(3, none)) is none) == (role != :holder)
  expect (broken_by_writing("ann", role, away(2, march_nights(5, 25))) is none)
    == (role != :dockhand)
  berth = berth_for("A9", "Ann", "ann")
  for_manager: Change = each(
    :berth(berth),
    :handover(berth.holder),
    :answer(2, :granted),
    :answer(2, :declined_with(:call_office)),
    :split(3, march_nights(9, 10), 4),
    :transfer(4, Transfer {
      tenure: 0,
      year: 2027,
      direction: :payment,
      amount: 1,
      written_on: march(9).day_number(),
    }),
    :struck_transfer(4),
  )
  expect (broken_by_writing("ann", role, for_manager) is none) == (role == :manager)
}

test "only the manager corrects a payment's day" {
  expect broken_by_writing(
    "ann",
    each(:holder, :dockhand),
    :redated_transfer(4, march(8).day_number(), march(9).day_number()),
  ) == "each role writes only its own kinds of note"
}

test "a holder changes only their own page" {
  expect broken_by_writing("bo", :holder, away(2, march_nights(5, 25)))
    == "a holder changes only their own page"
}

test "a holder can't take a lent night back, or pass it to another holder" {
  change = each(
    away(2, march_nights(5, 10)),
    away(2, march_nights(9, 20)),
    :absence(2, none),
    away(2, march_nights(5, 20), tenure: 1),
  )
  expect broken_by_writing("ann", :holder, change) == "nothing that a holder does moves credit"
  expect broken_by_writing("ann", :holder, away(2, march_nights(8, 11))) is none
}

test "a holder can't add or remove a stay, even without a note" {
  change = each(visit(4, march_nights(12, 13)), :stay(3, none))
  expect broken_by("ann", :holder, db => { _ = db.pages.update("a1", page => page.apply(change)) })
    == "nothing that a holder does moves credit"
}

test "a boat that doesn't fit can't be entered, or put in another's place" {
  too_deep = visit(each(3, 4), march_nights(12, 13), size: Dimensions { ..small_boat, draft: 2.5 })
  expect broken_by_writing("dee", :dockhand, too_deep)
    == "a visitor is only entered where the boat fits"
}

test "a payment or refund is dated from 1 January up to the day that it's written" (
  direction: Direction,
) {
  day = each(date("2026-12-31"), january(1), march(9), march(10))
  transfer = Transfer {
    tenure: 0,
    year: 2027,
    direction,
    amount: 1,
    written_on: march(9).day_number(),
    paid_on: day.day_number(),
  }

  is_correction = each(false, true)
  broken = broken_by("max", :manager, db => {
    if is_correction {
      db.force(by_max, :transfer(4, Transfer {
        ..transfer,
        written_on: march(2).day_number(),
        paid_on: none,
      }))

      db.force(by_max, :redated_transfer(4, day.day_number(), march(9).day_number()))
    } else {
      db.force(by_max, :transfer(4, transfer))
    }
  })

  if day == january(1) or day == march(9) {
    expect broken is none
  } else {
    expect broken == "a payment isn't dated before its year, or after it's written"
  }
}

test "no trip takes or wants a night that another's waiting return wants" {
  (from, is_waiting) = (each(24, 25), each(false, true))
  broken = broken_by("max", :manager, db => {
    db.force(by_max, :early_return(2, EarlyReturn { wanted: march_nights(10, 25) }))
    db.force(by_max, away(5, march_nights(if is_waiting { 26 } else { from }, 28)))
    if is_waiting {
      db.force(by_max, :early_return(5, EarlyReturn { wanted: march_nights(from, 27) }))
    }
  })

  expect (broken == "no trip takes a night that another's waiting return wants") == (from == 24)
  expect (broken is none) == (from == 25)
}

test "a berth has one boat a night" {
  change = each(
    visit(4, march_nights(10, 12)),
    visit(4, march_nights(19, 21)),
    away(2, march_nights(5, 10)),
    away(4, march_nights(19, 22)),
  )
  expect broken_by_writing("max", :manager, change) == "a berth has one boat a night"
}

test "a page doesn't change without a note, or stay as it was despite one" {
  rule = "a page says just what its notes add up to"
  expect broken_by("max", :manager, db => {
    _ = db.pages.update("a1", page => page.apply(:stay(3, none)))
  }) == rule

  expect broken_by("max", :manager, db => {
    page = db.pages.get("a1") else never
    db.force(by_max, :stay(3, none))
    db.pages.put("a1", page)
  }) == rule
}
