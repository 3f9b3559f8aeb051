# The Borrowed Berth Book

A marina's register of absences and visiting boats. Holders give their dates away, dockhands enter visitors in the gaps, and each berth's page has signed notes in its margin that explain every night's credit. The manager answers early returns, and can turn the book back to an earlier day to see which later corrections moved a holder's credit. NOTES.md has the rules and the open questions.

## Starting it

    ADMIN_EMAIL=you@example.com ADMIN_PASSWORD=a-long-password stet run --watch

Open http://127.0.0.1:8081, and sign in with those as the manager. `stet run --watch` and `stet test` need Node 22.15 or later.

An empty book offers to load a sample season. Nothing is ever erased, so start the real book in a new data folder. To try the other roles, invite someone under People, and open the link that `stet run` prints in place of the mail. To give a holder their berth, choose their account in its particulars. Any manager can demote or disable another.

## How sure each rule is

**Proved for every mutation** (src/state.stet):
- No note, saved visitor's name or remark is ever changed or removed.
- Each note is signed with its writer's account, name and role, and the time. Only sample notes, in an empty book, may make up the last three.
- Only the staff write notes about visitors. Only a holder or the manager writes dates away. Only the manager changes a berth, or grants or declines a return.
- A holder changes no page but their own.

**Proved of the function that decides.** That the routes and screens use these functions rightly is only tested. So are the short definitions that the claims share with the code: which nights a stay has, and which are away or asked back.
- A page takes a new visitor exactly when the boat fits and, on every night, the holder is away, hasn't asked to be back, and has no other visitor (src/objections.stet).
- No change that a page takes brings about two visitors on one night, a visitor on a night when the holder is home, or dates away that overlap.
- Noting an early return that waits leaves the dates away and the stays as they were (src/page.stet). Deciding that it has to wait is only tested.
- On a page with none of those faults, a night that's lent earns its stay's rate for the holder who was away, and for no other. A night with no visitor earns nothing. A balance is the sum of its nights (src/credit.stet).
- A night's credit is the holder's share of the fee, to the nearest cent, and is never more than the fee (share/money.stet).
- One function can read saved visitors' names and remarks, and it gives them only to the staff. The one that hands out pages gives a holder only their own (src/access.stet).

**Checked on every change,** which isn't saved if the check fails: a boat that's entered fits, a berth has one boat a night, and a page says just what its notes add up to.

**Only tested:**
- An earlier day reads as it did then, and the later corrections add up to today's credit. src/season.tests tries that on generated seasons.
- No reply tells a holder a visitor's name, or about another berth or a former holder's credit. None tells a dockhand a holder's share.
- What the margin and the other screens show, and what happens with races, stale screens, lost replies and crashes.
- The other rules in NOTES.md.

## Reading the code
- In src/, start with entries, page and objections.stet, which are the book and its rules as plain values. state.stet saves it, with access.stet for who may see what, and writing.stet for the one way to change a page. routes.stet lists the files that the page calls.
- site/src/ is the page, which starts in app.stet. share/ has the dates, sizes and money that both sides use.
- The page uses Stet's look, data_table, dialog, toasts, tabs, menus, tooltips, combobox and icons. The harbor chart is drawn by hand, since its boats span columns, which data_table's cells don't. The margin doesn't use diff_view, since a log strikes out a whole line and not single words.
- Run `stet accept` after changing a saved type.

## Putting it online
Stet's pages are experimental, and `stet doc KNOWN.pages` lists their known bugs.

For a hosting service, run `stet release --verify --target x86_64-linux-gnu` and then `stet deploy docker`, which adds a Dockerfile and out/backup. Ship everything in out/, and give it these settings. `stet doc DEPLOY BACKUPS` has the rest.
- HOST=0.0.0.0 serves other machines, and PORT is 8080 by default. HOSTS lists the names that people call it by, separated by commas, such as notes.example.com or a router's nas.lan or nas.fritz.box. The server refuses any other, apart from an address or a local name such as localhost.
- STET_BEHIND_PROXY=https says that a proxy in front of it handles TLS. With no proxy, as on a local network, set it to `none`. Passwords and cookies then travel unencrypted.
- DATA is the folder that it saves in, which has to be on a disk that lasts. After the first start, set DATA_THERE=1, so that it won't start empty if that disk is missing. Back it up with `out/backup --from FOLDER --to NEW_FOLDER`, and never with cp.
- ADMIN_EMAIL and ADMIN_PASSWORD add the first manager. Use an address that's yours, since its mail can reset the password. If no manager can sign in, a new address adds another.
- TZ is the marina's time zone, such as Europe/Dublin. The book's days close at its midnight.
- SMTP is the mail relay's HOST:PORT, and SMTP_LOGIN is user:password@HOST if it needs a login. MAIL_FROM is the sender's address, and SITE_URL is where a mail's links lead.
