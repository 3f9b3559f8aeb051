# The Borrowed Berth Book

A marina lends out berths while their holders are away cruising, and credits each holder with part of the visitor's fee. This web app is the marina's register of that. Each berth has a page of nights, and every change is a signed note in its margin, so that the manager can explain any night's credit when it's time to settle up.

Three kinds of people sign in to it.
- **Holders** give their dates away, and read their own berth's page and their statement for the year. They never see a visitor's name.
- **Dockhands** enter visiting boats in the gaps, and correct those entries when news comes late. They don't see credit or payments.
- **The manager** can do all of that, and also sets up the berths and invites everyone else. The manager answers a holder who wants a lent night back, records payments, and can turn the book back to see how it read on an earlier day.

A holder has *earned* the credit for the lent nights that are over. *Paid* is their payments less their refunds, and the difference is *left to pay*, or *overpaid*. The money itself moves outside the book. NOTES.md has the rules in full.

## Trying it
You need Stet, and Node 22.15 or later. This command starts an empty book in a new temporary folder.

    DATA=$(mktemp -d) ADMIN_EMAIL=you@example.com ADMIN_PASSWORD=a-long-password stet run --watch

Open http://127.0.0.1:8081, and sign in with that address and password. You're the manager, so you can play every part. The example is set in June 2025, which is over, so its figures are the same on any day.

1. **Add a berth.** Press "Add a berth". Call it A1, and give it a length of 12, a beam of 4 and a draft of 2, which are in meters, and a fee of €30. Leave the holder's share at 40. The holder is Ann, her boat is Curlew, and she needs no account. Press "Add the berth".
2. **Give her dates away.** Open A1 from the chart, and press "Give dates away". She leaves on 1 June 2025, and is back on 20 June 2025. Press "Sign the book".
3. **Enter a visitor.** Go to Harbor, and press "Enter a visitor". The boat is Puffin and its skipper is Sam Roe, with a length of 10, a beam of 3.5 and a draft of 1.8. It arrives on 1 June 2025, and leaves on 11 June 2025. A1 is offered at **€300.00 for 10 nights**. Choose it, and sign the book.
4. **See her credit.** Open http://127.0.0.1:8081/credit?year=2025. Ann has earned **€120.00**, which is €12.00 for each night.
5. **Correct the stay.** Puffin really left two days sooner. Press A1 in Ann's row, open the tab "Visitors" on that page, and press "Amend". Change "Leaves" to 9 June 2025, say why, and sign the book. She has now earned **€96.00**. Open the tab "Nights", and pick June. Its margin has the old dates struck out, with **−€24.00** beside the note.
6. **Pay her.** Open the address in step 4 again, and press "Pay". The form starts with 96.00 and today's date. Change the amount to 60, and sign the book. That leaves **€36.00** to pay.
7. **Read her statement.** Press "Statement" in her row. It has 8 nights for 1–9 June 2025, and today's payment as note 5. Earned is **€96.00**, Paid is **€60.00** and Left to pay is **€36.00**.

To try the other roles, invite someone under People, and open the link that `stet run` prints in place of the mail. To give a holder their berth, choose their account in its particulars. An empty book also offers to load a sample season. Nothing is ever erased, so start the real book in a new data folder.

## What is proved, and what is only tested
The proofs are about the server. What the screens show, and what their forms send, is only tested.

**These are proved of every change to the book.**
- No note is changed or removed. Each is signed with its writer's account, name and role, and the time. Only the sample season may make up the last three.
- Each role writes only its own kinds of note, and a holder changes no page but their own. Nothing that a holder does moves anyone's credit.

**These are proved of the routes that do the job.**
- New dates away wait for the manager exactly when they take back a visitor's night, and both entries then stand. A holder whose screen is up to date is never refused dates that lie within their trip, or calling it off. "Return early" never adds a night.
- A grant that's accepted empties the nights that were asked back, and every other night in that berth keeps its visitor, rate and credit. Declining changes no dates away and no stay.
- No payment is for more than is left, and no refund for more than is overpaid. Paying everyone gives each holder just what they had left. A payment is recorded for a day from the start of its year up to today, and the same amounts are accepted for any of those days. Correcting its day changes nobody's Paid. Nothing that's done about a payment changes anyone's credit.
- A statement's Earned and Paid are the same whoever opens it. Its nights add up to Earned, and its last part adds up to Earned less Paid. It never reads a visitor's saved names or a saved remark.

**These are proved of the function that decides.** That the routes use those functions rightly is only tested.
- A berth is offered for a visitor exactly when the boat fits and, on every night, the holder is away, hasn't asked to be back and has no other visitor. No change that a page takes puts two visitors on one night, or one on a night when the holder is home.
- A lent night earns the holder who was away their share of its fee, to the nearest cent, and no other night earns anything. The margin's amounts add up to each night's credit, and Paid never goes below zero.
- The server's rows for the credit screen have every holder who has earned something or had a payment. An earlier day's credit, the nights since and the later corrections add up to today's.
- A holder is given only their own page, margin and statement, with none of a former holder's nights, dates away, credit or payments. Only the staff are given visitors' saved names and remarks. A dockhand's margin has no credit or payments, and only the manager is given the remark on a payment.

**The proofs stop here.** Those about credit, grants and dates that aren't refused assume a page with no two entries on one night, and no visitor while the holder is home. Those about the margin, the credit screen and statements also assume that the page is what its notes add up to, and that each note was allowed when it was written. All of them trust the code on what a note does to the particulars and the waiting returns, which payment a note's number stands for, where a day and a year begin, and the roles' ranks.

**These are checked on every change,** which isn't saved if a check fails. A boat fits its berth, a berth has one boat a night, and a page says just what its notes add up to. A payment's day is in range. No trip gains a night that another's waiting return wants. No account loses its old name from the record, is given another's name, or is made both staff and a berth's holder.

**Everything else is only tested.** That includes:
- whose dates away are whose after a handover, when a grant is accepted, what another berth gets from a grant or a move, and that a boat isn't in two berths at once;
- that an earlier day reads as it did, and each line of a statement, which src/season.tests compares with a tally of its own;
- that no route's answer tells a holder or a dockhand what they may not know, which src/access.tests tries on every route;
- how notes are worded and marked, and when a declined return is pinned to the page;
- calls that arrive at once, stale screens, lost replies, crashes, and books that earlier releases saved.

## Known limits
**The rules on accounts don't stop everything.**
- One person can have two accounts. A dockhand who holds a berth under a second account can enter visitors in it, and so raise her own credit. A former holder who is now staff can do the same for her old nights. Each entry is signed, and it's for the manager to know who is who.
- Names that only look alike are accepted, such as "edith" and "ed1th", or one with a Cyrillic "е".
- A book from before those rules keeps what it has, and doesn't point it out. Namesakes go on signing alike until one is renamed, and their old notes always read alike. A dockhand who holds a berth can still enter visitors there, until the manager makes her a holder, or gives the berth a holder's account or none.
- Any manager can demote or disable another.
- Everyone goes by the same note numbers, so a new holder or a dockhand can tell how many notes they aren't shown.

**The screens have these faults.**
- The credit screen can leave out holders, with no sign that there are more. That happens if you lower "Rows per page" in a year with over 25 rows, and then turn to a year with 25 or fewer. The totals are still right, and reloading brings the rows back.
- When the book is turned back, a holder's table under "Written since" shows only its first 1,000 lines.
- Once an invitation is withdrawn, "Signs in as" in that berth's particulars shows the account's raw id.
- Printed on A4, a berth's page has twelve blank calendars, and lacks the "Notes" column that ties each night to the margin.

**The owner has chosen to leave these as they are.**
- A payment is judged by what's left when it's written, and not on the day that it was paid. If €120 leaves the bank, and a correction cuts Earned to €96 before that's written up, only €96 can be recorded. A backdated payment can also be for more than had been earned by its day.
- A return can't be granted once a night that the visitor would lose has passed, unless the stay is changed to leave out a night that was really lent. Declining it frees the berth for new visitors, even if the holder is home.
- A move doesn't keep a share that the manager set for the stay. A boat that's moved by mistake and moved back ends up at the berth's usual share.
- A holder can call off nights that have passed, if no visitor has been entered for them. A dockhand's late entry for those nights is then refused.
- A handover can't be undone. Handing the berth back makes its old holder a new one with nothing earned, and her credit stays under "Ann (former)", where she can't see it.
- After a handover, the manager's view of the berth doesn't say whose each night's credit is, or whose the dates away are. Turned back to before the handover, the credit screen still lists both holders as they're called today.
- "Change" doesn't ask whose dates they are, as "Give dates away" does. The manager can move a new holder's trip to before the handover, and its credit is then the new holder's.
- A late stay is judged by the berth's size today. If the berth has shrunk, a boat that really lay there may be refused, and then earns its holder nothing.
- A likely double entry gets no warning. One boat can be entered in two berths under "Sam Roe" and "S. Roe", and two part payments of the same amount are both recorded if that much is left.

## Reading the code
- In src/, start with entries.stet, page.stet and objections.stet, which are the book and its rules as plain values. trip_rules.stet has the other rules on dates away.
- credit.stet and paid.stet work out a holder's figures from a page, and transfer_states.stet says how each payment stands. credit_rows.stet has the credit screen's rows, and holder_statements.stet has the statement.
- state.stet saves the book. Its parts are rules.stet for what every change has to pass, access.stet for who may see what, naming.stet for accounts' names, earlier_days.stet for turning back, and writing.stet for the one way to change a page. routes.stet lists the files that the page calls.
- The page is in site/src/, and starts in app.stet. share/ has the dates, sizes, money and replies that both sides use.
- The page uses Stet's look, data_table, dialog, toasts, tabs, menus, tooltips, combobox and icons. The harbor chart is drawn by hand, since its boats span columns, which data_table's cells don't. The margin doesn't use diff_view, since a log strikes out a whole line and not single words.
- `stet prove` proves the claims, and `stet test` runs the tests, whose shared helpers are in src/testing/. slow/plant_mistakes.py puts mistakes into a copy of the code, and sees that a test or a proof catches each. It takes about twenty minutes.

## Putting it online
Stet's pages are experimental, and `stet doc KNOWN.pages` lists their known bugs.

For a hosting service, run `stet release --verify --target x86_64-linux-gnu` and then `stet deploy docker`, which adds a Dockerfile and out/backup. Ship everything in out/, and give it these settings. `stet doc DEPLOY BACKUPS` has the rest.
- HOST=0.0.0.0 serves other machines, and PORT is 8080 by default. HOSTS lists the names that people call it by, separated by commas, such as notes.example.com or a router's nas.lan or nas.fritz.box. The server refuses any other, apart from an address or a local name such as localhost.
- STET_BEHIND_PROXY=https says that a proxy in front of it handles TLS. With no proxy, as on a local network, set it to `none`. Passwords and cookies then travel unencrypted.
- DATA is the folder that it saves in, which has to be on a disk that lasts. After the first start, set DATA_THERE=1, so that it won't start empty if that disk is missing. Back it up with `out/backup --from FOLDER --to NEW_FOLDER`, and never with cp.
- ADMIN_EMAIL and ADMIN_PASSWORD add the first manager. Use an address that's yours, since its mail can reset the password. If no manager can sign in, a new address adds another.
- TZ is the marina's time zone, such as Europe/Dublin. The book's days close at its midnight.
- SMTP is the mail relay's HOST:PORT, and SMTP_LOGIN is user:password@HOST if it needs a login. MAIL_FROM is the sender's address, and SITE_URL is where a mail's links lead.
