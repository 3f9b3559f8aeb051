# Notes

## Rules that always hold
Who may see and do what:
- A **holder** sees only their own berth, and nothing of a former holder's, even a payment that's written after the handover. They never see a visitor's name, or a remark, reason or reply that the staff typed. They give, change and call off their own dates away, and open their own statement.
- A **dockhand** sees every berth and visitor, but no credit, payment or statement, and no note about a payment. They enter, correct, move and strike out visitors.
- The **manager** can do all of that for any berth. Only the manager sets up berths, rates and people, answers early returns, opens the book at an earlier day, and records or strikes out a payment or refund or corrects its day. Only the manager reads the remark or reason on those.
- Anyone else sees nothing. People join only by the manager's invitation.

Accounts:
- An account has one role. Only a holder's account can be chosen for a berth, and no account is given a staff role while it holds one, even by inviting it again.
- No account is given a name that another has, has had or has signed under. Names are the same if they differ only in case, accents, spaces and punctuation. A withdrawn invitation frees every name that it had, and the sample season's made-up signatures don't count.

Notes:
- Every change to a berth's page is a note in its margin, signed with the name and role of whoever was signed in, and the time. That isn't a cryptographic signature, but nobody can sign as someone else, or backdate a note. The one exception is the sample season, which goes only into an empty book, and whose notes are all marked as samples.
- No note is ever changed or removed, and a page always says just what its notes add up to. A note calls an account by the name that it had when the note was written.

Trips and visitors:
- A visitor is entered only where the boat's length, beam and draft all fit, and only on nights when the holder is away. No two visitors have a berth on the same night.
- New dates away that take back a visitor's night are an *early return*, whether the holder comes back sooner, leaves later or calls the trip off. It waits for the manager, and until then the dates away and the visitor's stay both stand as they were. Its *wanted dates* are the new dates away, and the nights that those leave out are *asked back*.
- While a return waits, no visitor gains a night that's asked back, even once that night has passed. No other trip gains a night of its wanted dates, either at once or in a return of its own. Where a book from before that rule has such an overlap, the trip can keep the night, and either of two such returns can be granted.
- "Return early" never adds a night to a trip, at once or when it's granted. It goes by the day of leaving that's in the book, or a later one that's waiting, and its form says which. It replaces the dates that were waiting, and is refused if those lie wholly after the trip.
- Granting a return takes from each visitor just the nights that were asked back, and changes no other night's visitor, rate or credit in that berth. Declining one changes no dates away, stay or credit.

Credit and payments:
- A holder is credited once for each night that their berth was lent, and for no other night. Nothing that a holder does moves their own credit.
- No payment is ever recorded for more than is left to pay at that moment, even with two managers at once. No refund is for more than is overpaid, and Paid never goes below zero.
- A payment's or refund's day, as first chosen or as corrected, is from 1 January of the year that it's for up to today in the marina. The day makes no difference to which amounts are accepted, or to Earned, Paid, Left to pay or Overpaid, today or on any earlier day.
- Payments, refunds and striking them out change no night's credit. They never block a correction, a late stay or a handover.
- A statement is the same whoever opens it, and has no visitor's name, or anything typed as a remark or reason.

## Other rules
Nights and berths:
- A night goes by the date of its evening. A boat that leaves on the 5th doesn't have the night of the 5th, so another can arrive that day.
- A visitor's nights from tonight on are shown as credit that's still to come.
- A new berth credits its holder 40% unless the manager says otherwise. Each night is rounded to the cent by itself, and half a cent goes to the holder.
- An entry is for at most 366 nights, in the years 2000 to 2099. A remark or a reason has at most 300 characters.
- Two berths can't share a name, even in another case, but "A1" and "A-1" are different names. A berth is never removed, and can't be made too small for a visitor who has yet to leave.
- An earlier day is read as it stood at its close, in the marina's time zone, when that day's own night was still to come. A payment, a correction of its day or a mark on it is there only if it had been written by then, whatever its day.
- A manager who is added by ADMIN_EMAIL is called "Harbor Manager", or if that's taken, the first of "Harbor Manager 2", "Harbor Manager 3" and so on that isn't.

Visitors:
- A stay keeps the rate that its berth had when it was entered, even if it's entered late. Only the manager can change that. A boat that's moved keeps its fee, and the new berth's holder gets their own share of it.
- Amending a stay takes a reason, which only the staff read. A holder does see their visitors' dates, sizes and fees.
- A boat can't be in two berths on one night. It's the same boat if its name and its skipper's both match, compared as accounts' names are.
- Dockhands may enter and correct past nights, and a holder may report a return late. Only the manager adds dates away that have passed.

Early returns:
- The holder can withdraw a return that's waiting, or replace it with other dates. It still waits if the visitor goes meanwhile.
- For each stay that clashes, the manager chooses one other berth for all of its lost nights, or none. The boat has to fit that berth, which has to be free on just those nights. The screen first says which nights are lost and which are kept, and how many berths could take the stay.
- A grant happens whole or not at all, and is refused if a lost night has passed, until the stay is corrected. It writes a note for each run of lost nights. Nights that are kept on both sides become two stays, each amended separately.
- A return is declined with one of three replies: "The visitor keeps the berth on those nights.", "The office will find you another berth for those nights." or "Please call the office." The manager may add a remark, which only the staff read, and which may name anyone. A reply that was typed into a book from before set replies counts as such a remark.
- A declined return is pinned to the berth's page as it reads today, for the holder and the staff and in every month, with its wanted dates and any set reply. It stays until the trip is changed, asked about again, called off or over, which is on the day of coming back.

Handovers:
- A berth can't be handed over until its holder's dates away are over and no return waits. Changing who its holder signs in as isn't a handover, so that account sees all of that holder's time.
- Credit stays with whoever was away. The old holder no longer sees the berth, and asks the manager for their statement.
- If a stay runs over a handover, the new holder reads it as if it had only their own nights, and doesn't see a correction to the rest.
- A handover has no date but the day that it was written. For new dates away that begin before the day of the berth's latest one, the manager has to choose whose they are. Later dates start as the present holder's.
- A former holder's dates away have to be over by the day of their handover, and no holder's can come before an earlier holder's. Dates that are already in the book can always be shortened.

Settling up:
- Each holder of a berth, present or former, is settled separately for each calendar year. Nothing carries between years, berths or holders, and Left to pay and Overpaid are totaled separately.
- A payment or refund is for at least one cent, and may have a remark. Its form starts with all that's left or overpaid, and with today.
- A payment's or refund's note gives its day, and is in the margin of that day's month and no other. While it counts, the manager can correct just its day, with a reason. That's a new note with both days, in the new day's month, and each note that gave it an earlier day is marked as corrected. One from a book from before "Paid on" is dated the day that it was written.
- A payment or refund can be struck out once, with a reason, even if that leaves the holder overpaid. That's a new note, in the month in which it's written, and it gives the old one's day. The old one stays, marked as struck out, but no longer counts.
- Paying everyone gives each holder who has something left for the year a payment of the amount shown, with one day for the whole list and no remark. If the list would now read differently, even in a name, nothing is written and the new list is shown.
- A former holder stays on the credit screen for any year for which they had a payment, even one that was refunded or struck out. Turned back, that screen doesn't list payments among the changes to credit.
- A statement is for one holder, berth and year, as the book reads today. It has each stay's run of nights earned, the credit still to come, and Earned, Paid and the difference. It lists each payment and refund once, with its first note's number and signer, in order of their present days, and then of their notes.
- A statement's last part goes from the latest payment or refund to today's difference. That's the last one written that still counts, whatever its day, and the part says when it was written if it was paid on another day. Passing nights are counted from its writing, as the page stood just after it, and each later note by what it did to the nights that are over today, or to Paid. A later payment that was struck out is listed, and so is its striking out. A note that left the difference as it was isn't.
