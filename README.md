# The Borrowed Berth Book

A marina's register of absences and visiting boats. Holders give their dates away, dockhands enter visitors in the gaps, and each berth's page has signed notes in its margin that explain every night's credit. The manager answers early returns, and can turn the book back to an earlier day to see which later corrections moved a holder's credit. NOTES.md has the rules and the open questions.

In the autumn the manager settles up from the credit screen, paying one holder or everyone at once. The money moves outside, and each payment or refund is a note in the berth's margin, under the month of the day that it was paid on. That's also where its day is corrected, or a mistaken one is struck out, and marked so. A holder opens a printable statement from their berth's page, and the manager opens anyone's from the credit screen.

A declined return stays pinned to the berth's page, with its reply. A holder never reads a reply that was typed. Replies to a declined return are limited to these three, and anything else that the manager writes is a remark for the staff:
- "The visitor keeps the berth on those nights."
- "The office will find you another berth for those nights."
- "Please call the office."

## Starting it

    ADMIN_EMAIL=you@example.com ADMIN_PASSWORD=a-long-password stet run --watch

Open http://127.0.0.1:8081, and sign in with those as the manager. `stet run --watch` and `stet test` need Node 22.15 or later.

An empty book offers to load a sample season. Nothing is ever erased, so start the real book in a new data folder. To try the other roles, invite someone under People, and open the link that `stet run` prints in place of the mail. To give a holder their berth, choose their account in its particulars. Any manager can demote or disable another.

## What the rules on accounts don't stop
No account is given a name that another has had, and no account is made both staff and a berth's holder. Those rules have limits:
- **An older book keeps what it has.** Namesakes go on signing alike until one is renamed, and their old notes always read alike. A dockhand who holds a berth can still enter visitors there, until the manager gives it a holder's account or none. The book doesn't point either out.
- **Names that only look alike are accepted,** such as "edith" and "ed1th", or one with a Cyrillic "е". Only case, accents, spaces and punctuation are ignored.
- **One person can have two accounts.** A dockhand who holds a berth under a second account can enter visitors in it, and so raise her own credit. So can a former holder who has since been made staff, for her old nights. Each entry is signed, and it's for the manager to know who is who.

## How sure each rule is
The proofs are about the server. What the screens show, and what their forms send, is only tested. REVIEWS.md lists the known bugs.

**Proved for every mutation** (src/rules.stet):
- No note, saved visitor's name, remark or account's former name is ever changed or removed.
- Each note is signed with its writer's account, name and role, and the time. Only sample notes, in an empty book, may make up the last three.
- Only the staff write notes about visitors. Only a holder or the manager writes dates away. Only the manager changes a berth, grants or declines a return, or records, redates or strikes out a payment or refund.
- A holder changes no page but their own.
- Nothing that a holder does moves anyone's credit. The stays stand, and each lent night remains in the same holder's dates away.

**Proved of the mutations that change dates away** (src/absences.stet):
- New dates wait for the manager exactly when they take back a visitor's night, and then the dates away and the stays stand as they were. Otherwise they're written at once. Either way, the page's other trips and waiting returns are left alone.
- A holder whose screen is up to date is never refused coming back early, leaving later or calling a trip off. That's proved for new dates that lie within the trip, and for "Return early" on any day that's before the trip's end and after both its day of leaving and any that's waiting.
- "Return early" never adds a night to a trip, or leaves it asking for one. Which day of leaving it goes by is only tested.

**Proved of the mutations that answer a return** (src/returns.stet):
- A grant that's accepted gives the holder the dates that they asked for, and an empty berth on the nights that they asked back. Every other night in that berth keeps its visitor, its rate and its credit.
- Declining changes no dates away and no stay, in any berth, and so no credit.

**Proved of the mutations that settle up** (src/payments.stet):
- A payment that's recorded is for no more than is left to pay at that moment, and a refund for no more than is overpaid.
- A payment or refund is saved with the day that was chosen, which is never after today or before the year that it's for. That goes for paying everyone too.
- Whichever of those days is chosen, the same amounts are accepted, and Paid moves by the amount.
- Paying everyone gives each holder just what they had left for the year, whatever the day, and changes nobody else's Paid for it. That it's accepted on any day in the range, and refused if the list has changed, is only tested.
- Correcting a day changes no dates away, stay or Paid, for any berth, holder or year. Of that berth's payments and refunds, it changes only the day of the one that was named, which still counts. That earlier days' figures stay too, and that any day in the range is accepted, is only tested.
- Payments, refunds and striking them out change no dates away and no stay, in any berth, and so no credit.

**Proved of the query for a holder's statement** (src/holder_statements.stet):
- Whoever opens it, Earned and Paid are that holder's for the year, as the manager sees them.
- The credit on its lines of nights adds up to Earned. Each line's dates, fee and share, and the credit still to come, are only tested.
- Its payments and refunds are in order of their days, and then of their notes. That it lists them all, each with the right amount, day and struck-out mark, is only tested.
- The part headed "Since the payment of…" adds up to today's Earned less Paid. Which payment it starts from, and the amount on each line, are only tested.
- It never reads a visitor's saved names or a saved remark, which the compiler checks.

**Proved of the function that decides.** That the routes use these functions rightly is only tested.
- A berth is offered for a new visitor exactly when the boat fits and, on every night, the holder is away, hasn't asked to be back, and has no other visitor (src/objections.stet). No entry or correction gives a boat a new night on any other terms. That a berth which is offered then takes the boat is only tested.
- A note sets the one stay or trip that it's about, and no other. One that splits a stay touches only its two parts (src/page.stet).
- No change that a page takes brings about two visitors on one night, a visitor on a night when the holder is home, or dates away that overlap. A page with none of those faults is *sound*.
- A page takes a payment exactly when that much is left, and a refund exactly when that much is overpaid. Each moves Paid by its amount, for its own holder and year, and striking it out undoes that. No other change moves Paid, and none takes it below zero. A page takes a new day for one exactly when it still counts, whatever is left to pay. What has been paid makes no difference to whether a page takes any other change (src/objections.stet).
- A night that's lent earns its stay's rate for the holder who was away, and for no other. A night with no visitor earns nothing. A balance is the sum of its nights (src/credit.stet).
- A night's credit is the holder's share of the fee, to the nearest cent, and is never more than the fee (share/money.stet).
- The margin's amounts add up to each night's credit: every holder's for the manager, and their own for a holder. A dockhand's margin has no amounts of credit, and no note about a payment or refund (src/history.stet, src/access.stet).
- The credit screen lists every holder who has earned something or had a payment, with just what they've earned and been paid up to today (src/credit_rows.stet).
- When it's turned back, the earlier day's credit, the nights that have passed and the later corrections add up to today's credit. The earlier day's credit comes from just the notes written by its close. Finding when it closed is only tested.
- The manager can open any holder's statement, a holder only their own, and a dockhand none (src/access.stet).
- One function can read saved visitors' names and remarks, and it gives them only to the staff (src/access.stet). Only the manager is given the remark on a payment or refund, or the reason for striking one out or correcting its day. A holder's margin notes have no remark, and aren't worded from a reply that was typed into an older book (src/margin.stet).
- The staff are given every page. A holder is given their own, and no other. It has all of their dates away, waiting returns, payments and lent nights, with the credit that the manager sees, and none of a former holder's. Their margin has none of a former holder's nights, dates away, amounts or payments either. Putting it into words is only tested.

**Where the proofs stop.**
- The proofs about credit, grants and returns that aren't refused assume a sound page.
- Those about the margin, the credit screen and the statements also assume that the page is what its notes add up to, and that each note was allowed when it was written. `State.write` is proved to add only such notes, but the saved ones aren't checked for that again.
- The claims trust the code on what a note does to the particulars and the waiting returns (`Page.apply`), which payment a note number stands for, where a day and a year begin, and the roles' ranks. They don't trust it on what "away", "asked back", "sound" and "paid" mean, which src/meaning.stet says separately.

**Checked on every change,** which isn't saved if the check fails: a boat that's entered fits, a payment's or refund's day, new or corrected, is from its year's first day up to the day that it's written, and a page is sound and says just what its notes add up to. No trip newly takes or asks for a night that another's waiting return asks for. An account's old name is kept, no account is given a name that another has had or signed under, and no account is made both staff and a berth's holder.

**Only tested:**
- Dates away go only to a holder who can have had the berth then, and the manager has to choose whom if they begin before the latest handover (src/handovers.tests). The proofs credit whoever is written down as away.
- When a grant is accepted, how the kept nights fall into stays, and what another berth gets from a grant or a move. src/grants.tests compares drawn returns with a model that goes a night at a time.
- A boat isn't in two berths at once.
- An earlier day reads as it did then. src/season.tests compares generated seasons with a tally of its own, in three time zones, with changes of price and of holder. The tally also has payments and refunds with their days and corrections of those, Paid on earlier days and each holder's statement. src/office.tests draws changes to accounts and to berths' names.
- No route's answer tells a holder a visitor's saved name, or about another berth, or a former holder's nights, credit or payments. None tells a dockhand a holder's share or payments, or a holder what was typed about a payment (src/access.tests). The notes' numbers do show a new holder or a dockhand how many notes they can't read.
- No route's answer tells a holder what was typed when their return was declined, and the staff still read an older book's typed replies (src/access.tests, src/older_books.tests).
- Three calls at once end as they would one after another (src/races.tests). Two managers at once can't pay more than is left, or both sign the list for paying everyone (src/payments.tests).
- A payment or refund is struck out only once. The margin has it under its day's month, and marks it once it's struck out or its day is corrected (src/redating.tests).
- When a declined return is pinned to the page, and what that says (src/replies.tests).
- The rules on waiting nights, names and staff holders refuse nothing more than they say (src/returns.tests, src/people.tests, src/office.tests). A book that already breaks them opens and works (src/older_books.tests).
- A book from before paying opens with nothing paid, and one from before "Paid on" has each payment dated the day that it was written.
- What happens with stale screens, lost replies and crashes.
- The other rules in NOTES.md.

slow/plant_mistakes.py puts mistakes into a copy of the code, and sees that a test or a proof catches each. It takes about twenty minutes.

## Reading the code
- In src/, start with entries, page and objections.stet, which are the book and its rules as plain values. credit.stet and paid.stet work out a holder's figures from a page. credit_rows.stet has those for the credit screen, and holder_statements.stet the statement that a holder is given. state.stet saves the book, with access.stet for who may see what, naming.stet for accounts' names (spelling.stet compares them), and writing.stet for the one way to change a page. routes.stet lists the files that the page calls.
- site/src/ is the page, which starts in app.stet. share/ has the dates, sizes, money and replies that both sides use.
- The page uses Stet's look, data_table, dialog, toasts, tabs, menus, tooltips, combobox and icons. The harbor chart is drawn by hand, since its boats span columns, which data_table's cells don't. The margin doesn't use diff_view, since a log strikes out a whole line and not single words.
- Run `stet accept` after changing a saved type.

## Putting it online
Stet's pages are experimental, and `stet doc KNOWN.pages` lists their known bugs.

For a hosting service, run `stet release --verify --target x86_64-linux-gnu` and then `stet deploy docker`, which adds a Dockerfile and out/backup. Ship everything in out/, and give it these settings. `stet doc DEPLOY BACKUPS` has the rest.
- HOST=0.0.0.0 serves other machines, and PORT is 8080 by default. HOSTS lists the names that people call it by, separated by commas, such as notes.example.com or a router's nas.lan or nas.fritz.box. The server refuses any other, apart from an address or a local name such as localhost.
- STET_BEHIND_PROXY=https says that a proxy in front of it handles TLS. With no proxy, as on a local network, set it to `none`. Passwords and cookies then travel unencrypted.
- DATA is the folder that it saves in, which has to be on a disk that lasts. After the first start, set DATA_THERE=1, so that it won't start empty if that disk is missing. Back it up with `out/backup --from FOLDER --to NEW_FOLDER`, and never with cp.
- ADMIN_EMAIL and ADMIN_PASSWORD add the first manager. Use an address that's yours, since its mail can reset the password. If no manager can sign in, a new address adds another.
- TZ is the marina's time zone, such as Europe/Dublin. The book's days close at its midnight.
- SMTP is the mail relay's HOST:PORT, and SMTP_LOGIN is user:password@HOST if it needs a login. MAIL_FROM is the sender's address, and SITE_URL is where a mail's links lead.
