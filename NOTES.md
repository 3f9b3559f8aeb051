# Notes

## Open questions
- **Should a former holder who is now one of the staff be kept from her old nights?** She can be made a dockhand once the berth is handed over, and can then enter a late stay on nights that she was away, which raises her own credit. The book allows it, and the note is signed by her.

## Rules that always hold
Who may see and do what:
- A **holder** sees only their own berth, and never a visitor's name, or a remark or a reply that the staff typed. They give, change and call off their own dates away, and open their own statement. They see no payment or statement of a former holder's, even one written after the handover.
- A **dockhand** sees every berth and visitor, but no credit, payment or statement, and no note about a payment. They may see a gap in the note numbers where one is. They enter, correct, move and strike out visitors.
- The **manager** can do all of that for any berth. Only the manager sets up berths, rates and people, answers early returns, opens the book at an earlier day, and records or strikes out a payment or refund or corrects its day. Only the manager reads the remark or reason on those.
- Anyone else sees nothing. People join only by the manager's invitation.

The book:
- A visitor is entered only where the boat's length, beam and draft all fit.
- A visitor has a berth only on nights when its holder is away, and no two visitors have it on the same night.
- A holder's early return that clashes with a visitor waits for the manager. Until then, the dates away and the visitor's stay both stand as they were.
- No other trip gains, or asks for, a night that a waiting return asks for. In an older book, a trip that has such a night can keep it, and of two returns that ask for one, either can be granted.
- "Return early" never adds a night to a trip, or asks for one.
- Granting a return changes no night's visitor, rate or credit in that berth, except on the nights asked back.
- Declining a return changes no dates away, stay or credit.
- A holder is credited once for each night that their berth was lent, and for no other night.
- Nothing that a holder does moves their own credit.
- Only an account with the holder's role can be chosen for a berth, and it can't be made staff while it holds one, even by inviting it again.
- No payment is ever recorded for more than is left to pay at that moment, even with two managers at once. No refund is for more than is overpaid, and Paid never goes below zero.
- No payment or refund is dated after today, or before the year that it's for.
- The day that's chosen for a payment or refund makes no difference to which amounts are accepted, or to today's Earned, Paid, Left to pay or Overpaid.
- Correcting a day changes no Earned, Paid, Left to pay or Overpaid, today or on any earlier day.
- Payments, refunds and striking them out change no night's credit. They never block a correction, a late stay or a handover.
- No statement has a visitor's name, or anything typed as a remark or reason.
- Every change to a berth's page is a note in its margin, which says who made it and when. Nobody can sign as someone else, or backdate a note. The one exception is the sample season, which goes only into an empty book, and whose notes are all marked as samples.
- No account is ever given a name under which another has signed, or that another has or has ever had. A withdrawn invitation frees every name that it had. The sample season's made-up signatures don't count.
- No note is ever changed or removed, and a page always says just what its notes add up to.

## Other rules
- A night goes by the date of its evening. A boat that leaves on the 5th doesn't have the night of the 5th, so another can arrive that day.
- A night is lent once it's over. A visitor's nights from tonight on are shown as still to come, and aren't earned yet.
- A note is signed with the name and role of whoever was signed in, and the time. It isn't a cryptographic signature.
- Money is in euros, and sizes are in meters. A new berth credits its holder 40% unless the manager says otherwise. Each night is rounded to the cent by itself, and half a cent goes to the holder.
- A stay keeps the rate that its berth had when it was entered, even if it's entered late. Only the manager can change that.
- A boat that's moved keeps its fee, and the new berth's holder gets their own share of it.
- Amending a stay takes a reason, which only the staff read. A holder does see their visitors' dates, sizes and fees.
- When a berth changes hands, credit stays with whoever was away. The new holder sees nothing of the old one's. The old one no longer sees the berth, and asks the manager for their statement.
- Everyone goes by the same note numbers, so a new holder can tell how many notes came before theirs.
- If a stay runs over a handover, the new holder reads it as if it had only their own nights, and doesn't see a correction to the rest.
- A boat can't be in two berths on one night. It's the same boat if its name and its skipper's both match, apart from case, accents, spaces and punctuation.
- Dockhands may enter and correct past nights, and a holder may report a return late. Only the manager adds dates away that have passed.
- Leaving later, or calling a trip off, waits for the manager as an early return does, if it takes back a visitor's night.
- While a return waits, no visitor can gain a night that the holder has asked for, even once that night has passed. The holder can withdraw the return, or replace it with other dates. It still waits if the visitor goes meanwhile.
- "Return early" goes by the day of leaving that's in the book, or a later one that's waiting, and its form says which. It replaces the dates that were waiting, and is refused if those lie wholly after the trip.
- Granting a return takes from each visitor just the nights that were asked back. The other nights stay in that berth, at the stay's own fee and share. Nights that are kept on both sides become two stays, each amended separately.
- For each stay that clashes, the manager chooses one other berth for all of its lost nights, or none. A boat with two stays gets a choice for each. The boat has to fit the berth, which has to be free on just those nights. The screen first says which nights are lost and which are kept, and how many berths could take the stay.
- A grant happens whole or not at all, and is refused if a lost night has passed, until the stay is corrected. It writes a note for each run of lost nights, which moves credit only on those.
- With a declined return, the manager may type a remark of up to 300 characters, which only the staff read. It may name anyone. A reply that was typed into an older book counts as such a remark.
- A declined return is pinned to the berth's page as it reads today, in every month, with the dates that were asked for and the set reply. It stays until the trip is changed, asked about again, called off or over, which is on the day of coming back. The staff see it too. An older book's typed reply is left off it.
- A berth can't be made too small for a visitor who has yet to leave. It can't be handed over until its holder's dates away are over and no return waits.
- A handover has no date but the day that it was written. For dates away that begin before the day of the berth's latest one, the manager has to choose whose they are. Later dates start as the present holder's.
- A former holder's dates away have to be over by the day that the handover was written, and no holder's can come before an earlier holder's. Dates that are already in the book can always be shortened.
- Changing who a berth's holder signs in as isn't a handover, so that account sees all of that holder's time.
- Accounts' names are compared as boats' are. An account can have its own old name back, unless another has had it too. Namesakes in an older book keep their name until they're given another.
- A manager who is added by ADMIN_EMAIL is called "Harbor Manager", or if that's taken, the first of "Harbor Manager 2", "Harbor Manager 3" and so on that isn't.
- A note calls an account by the name that it had when the note was written, even after a new name or a withdrawn invitation.
- An earlier day is read as it stood at its close, in the marina's time zone, when that day's own night was still to come.
- An entry is for at most 366 nights, in the years 2000 to 2099. Two berths can't share a name, and a berth is never removed.
- There's no limit to how much a holder may write.
- An account has one role, so a dockhand who also holds a berth needs two. In an older book, a staff account keeps its berth and its role until the manager changes one. While it has the berth, it can be made a holder, but not given the other staff role.

Settling up:
- Money moves outside, and the book records it. Each holder of a berth, present or former, is settled separately for each calendar year. Nothing carries between years, berths or holders.
- *Earned* is the credit for nights that are over, and *Paid* is payments less refunds. The difference is *left to pay*, or *overpaid*. Those two are totaled separately.
- A payment is from one cent up to what's left, and a refund from one cent up to the overpayment. The form starts with all of it. Each is a signed note, with an optional remark of up to 300 characters.
- A payment or refund is dated the day that it was "Paid on", which is from 1 January of its year up to today in the marina, and starts as today. One from an older book is dated the day that it was written.
- Its note gives that day, and is in the margin of that day's month and no other. The signature still says when it was written.
- The manager can correct just the day of a payment or refund that still counts, to any other in that range, whatever is left to pay. That's a new note with both days and a reason, in the new day's month. Each note that gave it an earlier day stays, marked as corrected. The statement lists it once, on its new day, with its first note's number and signer.
- Two part payments of the same amount are both recorded if that much is left, even from two managers at once.
- A payment or refund can be struck out once, with a reason, unless Paid would go below zero. That's a new note, in the month in which it's written, and it gives the old one's day. The old one stays, marked as struck out, but no longer counts. Striking out a refund may leave the holder overpaid.
- Paying everyone gives each holder who has something left for the year a payment of the amount shown, with one day for the whole list and no remark. If the list would now read differently, even in a name, nothing is written and the new list is shown.
- A former holder stays on the credit screen for any year for which they had a payment, even one that was refunded or struck out.
- Turned back, the credit screen and a berth's page show Paid as it stood at that day's close. A payment, a correction of its day or a mark on it is there only if it had been written by then, whatever its day. Payments aren't listed among the changes to credit.
- A statement is for one holder, berth and year, as the book reads today, and is the same whoever opens it. It has each stay's run of nights earned, the credit still to come, each payment and refund, and Earned, Paid and the difference. Payments and refunds are in order of their days, and those on one day in the order of their notes.
- A statement's "latest" payment or refund is the last one written that still counts, even if its day is corrected, so it may not be the last in the list.
- A statement also goes from the latest to today's difference, and says when that was written if it was paid on another day. Passing nights are counted from its writing, as the page stood just after it, and each later note by what it did to the nights that are over today, or to Paid. A later payment that was struck out is listed, and so is its striking out. A note that left the difference as it was isn't.
