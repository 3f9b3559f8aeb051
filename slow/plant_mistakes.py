#!/usr/bin/env python3
"""Plants each of these mistakes in a copy of the project, and fails if its check still passes.

It takes some minutes, so the gate doesn't run it. Give it words to plant only the mistakes that
have one of them in their names.
"""
import shutil
import subprocess
import sys
import tempfile
from pathlib import Path


def test(module, title):
    return ["test", f"src/{module}.tests", "--thorough", "--only", title]


def prove(module, function):
    return ["prove", f"src/{module}.stet", function]


SEASONS = test("season", "every earlier day")

# Each has a name, a file, the right code, the wrong code, and the check that has to notice.
MISTAKES = [
    # These six once got past the tests.
    ("the chart offers a night that's asked back", "site/src/harbor_chart.stet",
     " and not night.is_asked_back", "", test("harbor", "has asked back")),
    ("the year marks the wrong day as today", "site/src/year_strip.stet",
     "night.day == sheet.today", "night.day == sheet.today + 1", test("ledger", "reads each night")),
    ("a note is about the night that its boat left", "site/src/margin_notes.stet",
     "first < span.to", "first <= span.to", test("margin", "picking a night")),
    ("a new holder sees the last one's amounts", "src/history.stet",
     "earlier, entry, holder)", "earlier, entry, none)", test("margin", "their own part")),
    ("a berth is handed over while a return waits", "src/berths.stet",
     "not page.early_returns.is_empty()", "page.early_returns.size > 1", test("returns", "handed over")),
    ("the longest berth is offered first", "src/stays.stet",
     "=> opening.room.length", "=> -opening.room.length", test("stays", "shortest berth")),

    # These show that the generated seasons and races, and two_worlds, reach what they're meant to.
    ("a day closes at Greenwich's midnight", "src/earlier_days.stet",
     "local.start_of_day(nights.date(day + 1))", "nights.date(day + 1).start_of_day()", SEASONS),
    ("a moved boat takes the old berth's share along", "src/corrections.stet",
     "share: db.page_for(user, new_berth_id).berth.rate.share", "share: stay.rate.share", SEASONS),
    ("a new holder's dates go to the first holder", "src/absences.stet",
     "Absence { tenure: page.tenure(),", "Absence { tenure: min(page.tenure(), 0),", SEASONS),
    ("a new holder reads all of a stay's nights", "src/history.stet",
     "size, nights: runs, rate", "size, nights: [nights], rate", test("access", "a new holder")),
    ("a refused move tells a dockhand the share", "src/corrections.stet",
     "  stay = unchanged(db, user, seen)\n  if not",
     "  if seen.value.share == standing(db, user, seen.value.berth_id, seen.value.id).rate.share {\n"
     '    fail calls.invalid("Right.")\n  }\n\n  stay = unchanged(db, user, seen)\n  if not',
     test("access", "a holder's share")),
    ("a refused answer tells a holder of another's notes", "src/returns.stet",
     "  permit(user, :manage)\n  page =",
     '  if db.next_number(seen.value.berth_id) > 2 { fail calls.invalid("No.") }\n'
     "  permit(user, :manage)\n  page =",
     test("access", "another's berth")),

    # These show that the claims wouldn't hold of code that did nothing.
    ("calling a trip off is refused", "src/absences.stet",
     "  new_dates: Change =", '  if away is none { fail calls.invalid("No.") }\n  new_dates: Change =',
     prove("absences", "change")),
    ("a holder is given no stays", "src/page.stet",
     "@stays_cut_to(@tenure())", "@stays_cut_to(-1)", prove("page", "of_present_holder")),
    ("a holder's margin is empty", "src/access.stet",
     "{ none } else { tenure }", "{ none } else { tenure + 1 }", prove("state", "steps_for")),
    ("a grant takes the kept nights too", "src/returns.stet",
     "lost: stay.nights.without(kept)", "lost: [stay.nights]", prove("returns", "dispute_over")),
    ("a split reprices the later nights", "src/page.stet",
     "..stay, nights: later }", "..stay, nights: later, rate: @berth.rate }", prove("corrections", "cuts_vacate")),
    ("the first later correction is left out", "src/credit_rows.stet",
     "db.notes_written(id, mark))", "db.notes_written(id, mark) + 1)", prove("credit_rows", "of_berth")),

    # These are about settling up.
    ("a payment may take in tonight", "src/payments.stet",
     "written_on = day_of(tx.now, zone)", "written_on = day_of(tx.now, zone) + 1", prove("payments", "record")),
    ("a payment list leaves out former holders", "src/payments.stet",
     "for tenure in 0..=page.tenure()", "for tenure in page.tenure()..=page.tenure()", prove("payments", "payees")),
    ("a payment is struck out from under its refund", "src/objections.stet",
     "if so_far < paid.added_by(transfer)", "if so_far < 0", prove("objections", "moves_paid_rightly")),
    ("a payment's own note counts as a later one", "src/holder_statements.stet",
     "step.number <= latest.number", "step.number < latest.number", test("season", "whatever news")),
    ("a payment of the last holder's is in the new one's margin", "src/history.stet",
     "holder != effect.transfer.tenure", "holder != page.tenure()", test("access", "the last one was paid")),

    # These are about the day that a payment was paid on.
    ("a dated payment may be for tomorrow", "src/payments.stet",
     "day > today", "day > today + 1", prove("payments", "pay_everyone")),
    ("a dated payment can't be for New Year's Day", "src/payments.stet",
     "day < first", "day <= first", prove("payments", "record")),
    ("a dated payment is judged as of its day", "src/objections.stet",
     "tenure, year, written_on)", "tenure, year, transfer.date())", test("payments", "how much can be paid")),
    ("nights are counted from a dated payment's day", "src/holder_statements.stet",
     "latest.written_on", "latest.paid_on", test("season", "whatever news")),
    ("a dated payment is under the month that it was written in", "src/margin.stet",
     "dated(step)?.transfer.date()", "dated(step)?.transfer.written_on", test("payments", "under the month")),

    # These are about correcting a day, returns and accounts.
    ("a corrected day counts the payment again", "src/history.stet",
     ":struck_out => -amount\n    :redated(_) => 0", ":struck_out => -amount\n    :redated(_) => amount",
     prove("history", "paid")),
    ("a corrected day's reason goes to a dockhand", "src/access.stet",
     "if change.is_about_money() and", "if change is :transfer(_, _) | :struck_transfer(_) and",
     prove("state", "remark_for")),
    ("a corrected day isn't a note about money", "src/entries.stet",
     " | :redated_transfer(_, _, _) => true\n", " => true\n    :redated_transfer(_, _, _) => false\n",
     prove("entries", "is_about_money")),
    ("a refusal stays pinned after a new return", "src/ledger.stet",
     ":absence(id, _) | :early_return(id, _) =>", ":absence(id, _) =>", test("replies", "last word")),
    ("coming back early adds a night to the trip", "src/absences.stet",
     "if wants_longer { booked.to }", "if wants_longer { booked.to + 1 }", prove("absences", "return_early")),
    ("a changed trip may take a waiting night", "src/trip_rules.stet",
     "occasion is not :granted(_)", "occasion is not (:granted(_) | :changed(_))", test("returns", "every return")),
    ("neither of two returns that want one night can be granted", "src/trip_rules.stet",
     "occasion is not :granted(_)", "occasion is not :granted(-1)", test("older_books", "of two returns")),
    ("an account's former name is free for another", "src/naming.stet",
     "{ taken.add(former.name) }", "{ if former.name.is_empty() { taken.add(former.name) } }",
     test("people", "just when")),
    ("a second invitation makes a holder staff", "src/people.stet",
     "give_role(staff, db, edit tx, member.id, @role)",
     "members.set_role(edit tx, member.id, @role.rank(), members.as_staff(staff), database)",
     test("office", "one of the staff")),
]


def passes(folder, arguments):
    return subprocess.run(["stet", *arguments], cwd=folder, capture_output=True).returncode == 0


def verdict(folder, file, right, wrong, check):
    path = folder / file
    original = path.read_text()
    if original.count(right) != 1:
        return "THE CODE HAS CHANGED"
    if not passes(folder, check):
        return "FAILS WITHOUT THE MISTAKE"

    path.write_text(original.replace(right, wrong))
    try:
        if not passes(folder, ["check"]):
            return "DOESN'T COMPILE"
        return "MISSED" if passes(folder, check) else "caught"
    finally:
        path.write_text(original)


def main(words):
    verdicts = []
    with tempfile.TemporaryDirectory() as scratch:
        folder = Path(scratch) / "book"
        left_out = shutil.ignore_patterns(".git", "tmp", "out", "data")
        shutil.copytree(Path(__file__).resolve().parent.parent, folder, symlinks=True, ignore=left_out)
        for name, *mistake in MISTAKES:
            if not words or any(word in name for word in words):
                verdicts.append(verdict(folder, *mistake))
                print(f"{verdicts[-1]}: {name}", flush=True)

    return 0 if set(verdicts) == {"caught"} else 1


sys.exit(main(sys.argv[1:]))
