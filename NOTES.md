# Notes

## Open questions
The brief is silent on these, and the book does as follows until the owner says otherwise.
- **When is a night "actually lent"?** Once it's over. A visitor's nights from tonight on are shown as still to come, and aren't owed yet.
- **What does "signed" mean?** Each change carries the name, role and time of whoever was signed in. It isn't a cryptographic signature.
- **Is paying the credit part of the book?** No. The book says what each calendar year has earned, and the marina's accounts pay it.
- **What happens when a berth changes hands?** Credit stays with whoever was away. The new holder sees nothing of the old one's. The old one no longer sees the berth, and asks the manager for their credit.
- **May a new holder tell how many notes came before theirs?** They can, since they and the manager go by the same numbers. The alternative is to number each holder's notes from 1.
- **Should a handover have a date of its own?** It has only the day that it was written. So the manager can give the nights between the old holder's last trip and that day to either holder, and the form starts with the new one.
- **If a holder wants back only a visitor's first nights, does the visitor keep the rest?** No. Granting one night of a fortnight moves or strikes out all of it, as the screen says. The alternative is to take just the nights that clash.
- **While a return waits, may a dockhand record a night that's asked back but has already passed?** No, even if a visitor really lay there. It isn't credited until the manager declines the return and someone enters it.
- **Is there a limit to how much a holder may write?** No. A script could fill their margin for good, and slow their page, until the manager disables them. The alternative is a limit for each day.

## Rules that always hold
Who may see and do what:
- A **holder** sees only their own berth, and never a visitor's name, or a remark or a reply that the staff typed. They give, change and call off their own dates away.
- A **dockhand** sees every berth and visitor, but no credit. They enter, correct, move and strike out visitors.
- The **manager** can do all of that for any berth. Only the manager sets up berths, rates and people, answers early returns, and opens the book at an earlier day.
- Anyone else sees nothing. People join only by the manager's invitation.

The book:
- A visitor is entered only where the boat's length, beam and draft all fit.
- A visitor has a berth only on nights when its holder is away, and no two visitors have it on the same night.
- A holder's early return that clashes with a visitor waits for the manager. Until then, the dates away and the visitor's stay both stand as they were.
- A holder is credited once for each night that their berth was lent, and for no other night.
- Nothing that a holder does moves their own credit.
- Every change to a berth's page is a note in its margin, which says who made it and when. Nobody can sign as someone else, or backdate a note. The one exception is the sample season, which goes only into an empty book, and whose notes are all marked as samples.
- No note is ever changed or removed, and a page always says just what its notes add up to.

## Other rules
- A night goes by the date of its evening. A boat that leaves on the 5th doesn't have the night of the 5th, so another can arrive that day.
- Money is in euros, and sizes are in meters. A new berth credits its holder 40% unless the manager says otherwise. Each night is rounded to the cent by itself, and half a cent goes to the holder.
- A stay keeps the rate that its berth had when it was entered, even if it's entered late. Only the manager can change that.
- A boat that's moved keeps its fee, and the new berth's holder gets their own share of it.
- Amending a stay takes a reason, which only the staff read. A holder does see their visitors' dates, sizes and fees.
- If a stay runs over a handover, the new holder reads it as if it had only their own nights, and doesn't see a correction to the rest.
- A boat can't be in two berths on one night. It's the same boat if its name and its skipper's both match, apart from case, accents, spaces and punctuation.
- Dockhands may enter and correct past nights, and a holder may report a return late. Only the manager adds dates away that have passed.
- Leaving later, or calling a trip off, waits for the manager as an early return does, if it takes back a visitor's night.
- While a return waits, no visitor can gain a night that the holder has asked for. The holder can withdraw it, or replace it with other dates. It still waits if the visitor goes meanwhile.
- "Return early" never lengthens a trip, and keeps a later day of leaving that's waiting for the manager.
- Granting a return ends each clashing stay at the first night that's wanted back, and moves the rest of it or strikes that out. If that night has passed, the stay has to be corrected first.
- With a declined return, the manager may type a remark of up to 300 characters, which only the staff read. It may name anyone. A reply that was typed into an older book counts as such a remark.
- A berth can't be made too small for a visitor who has yet to leave. It can't be handed over until its holder's dates away are over and no return waits.
- A former holder's dates away have to be over by the day that the handover was written, and no holder's can come before an earlier holder's. Dates that are already in the book can always be shortened.
- Changing who a berth's holder signs in as isn't a handover, so that account sees all of that holder's time.
- A note calls an account by the name that it had when the note was written, even after a new name or a withdrawn invitation.
- An earlier day is read as it stood at its close, in the marina's time zone, when that day's own night was still to come.
- An entry is for at most 366 nights, in the years 2000 to 2099. Two berths can't share a name, and a berth is never removed.
- An account has one role, so a dockhand who also holds a berth needs two.
