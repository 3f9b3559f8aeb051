# Reviews
Still open from these reviews: the credit screen's missing rows (the second review's bug 2), and its two small things. The other three bugs are fixed. Of the questions, a declined return is now pinned to the holder's page, and a new trip can't take a waiting wish's nights. On the rest, the owner has decided that the book stays as it is.

## 8 January 2027, at 919cf5e
Read the server and the page, and tried them in scenes and as the built server: lost replies, double presses, forms left open over midnight or someone else's change, odd amounts and addresses, strangers and the wrong role, eight payments at once, and a repeat after a kill. With 200 berths and 12,000 stays, the totals were right and no query took over 0.2 s. Two bugs were found. In the cases below, Ann's berth A1 is €30 a night at 40%.

### Bugs
**1. Putting a payment's day right loses an overpayment.**
- *Input:* It's 6 October 2027, and Puffin had A1 for 1–11 June. Pay Ann €120, dated 1 October by mistake. Correct Puffin to 1–9 June, which leaves her €24 overpaid. Strike the payment out for its wrong day, and record €120 again, paid on 28 September.
- *Right answer:* Paid €120 on 28 September, and Overpaid €24. NOTES.md and the ticket say that a wrong day is put right in this way, and that the day makes no difference to Paid or Overpaid. If the rule against paying more than is left has to win, the manager needs to hear so before the striking out, which can't be undone.
- *What it did:* It struck the payment out with no warning, and then refused the €120: "Only €96.00 is left to pay." The credit screen has Paid €0 and Left to pay €96. Recording €96 shows her as settled, so the €24 that she owes is in no total.

**2. "Return early" is refused, or lengthens the trip, while a wish to leave earlier is waiting.**
- *Input:* On 1 March 2027, Ann is down as away 10–20 March, and Puffin has 15–18. She changes her dates to 5–12, which waits for the manager. On 11 March it's still unanswered. On a fresh page she presses "Return early", with "Back on" 13 March, or 19 March.
- *Right answer:* The 13th waits for the manager, and the 19th is written, as they are when sent as 10–13 and 10–19. SPEC.md has a clashing return wait, and README.md said that a holder whose screen is up to date is never refused coming back early.
- *What it did:* It refused both: "The night of Fri 5 Mar has passed. Ask the manager to enter it for you." The form has no field for that night.
- *Also:* If she does the same on 1 March, with 19 March, the trip becomes 5–19 March at once, which is 14 nights in place of 10. NOTES.md says that "Return early" never lengthens a trip.

### For the owner to decide
Each of these was seen, and follows the rules as they're written.
- **Should a payment be judged as of the day that it was paid?** If €120 leaves the bank on 28 September, and a correction cuts Earned to €96 before it's written up, only €96 can be recorded. The other way round, "Pay everyone" signed on 6 October and dated 2 October recorded €168 for a holder who had earned €120 by the 2nd.
- **Should a return that's answered late be grantable from today?** Ann asks to be back on the 5th, and her visitor is moved on the 6th. The grant is refused unless the stay is changed to leave out a night that was really lent. Declining frees her berth for new visitors, though she's home.
- **Should a move keep a share that the manager set?** The manager gave Puffin's stay 70%. A dockhand moved it to B1 by mistake and back again, which left it at 40%, and took Ann from €210 to €120.
- **Should a holder be able to call off nights that have passed?** Ann called off 1–20 October on the 6th, with no word from the manager. A dockhand's late entry for 2–4 October was then refused.
- **Should a mistaken handover be reversible?** Handing A1 back to Ann makes her a new holder with nothing earned. Her €120 stays under "Ann (former)", where she can't see it.
- **Should the manager's page say whose credit a night is?** After a handover it reads "Held by Cy" and "Earned €0.00" above Ann's nights at €12 each, and her dates away don't name her. Turned back to before the handover, the credit screen still lists Cy and "Ann (former)".
- **Should a likely double entry get a warning?** Puffin was taken in two berths on the same nights, under "Sam Roe" and "S. Roe". Two of eight identical part payments sent at once were recorded, since that much was left.

## 8 January 2027, second review, at a4ca5de
Looked where the first review didn't: accounts and signatures, the built page in Chromium, printing, and the data folder. Two more bugs were found, and the first review's two are still open.

These held:
- Two managers demoting each other at once, inviting an address that's taken, a role changed under an open page, and restarts with another ADMIN_EMAIL or a misspelled TZ.
- Dates typed key by key, decimal commas in a German browser, reloading a half-filled form, signing out, random clicks in each role, and a printed statement of 70 stays.
- 25,000 random changes, with handovers and grants among them. None panicked or put a boat in two berths, and a holder's figures matched the manager's at every check.
- Paying 300 holders at once, a berth with 21 seasons, and 3,000 trips from one holder. The slowest screen was credit turned back over 7,500 later stays, at 9 s.
- A data file cut short, and a second server on the same folder through a link. Both refuse to start.

### Bugs
**1. A manager can sign as another manager, and the book shows no trace of it.**
- *Input:* "Harbor Manager" and "edith" are both managers, and edith has recorded a payment of €50 to Ann. Under People, Harbor Manager renames their own account "edith", records €70 to Ann, and takes the old name back.
- *Right answer:* The name is refused, or a reader can tell that the €70 isn't edith's. SPEC.md has the margin say who made each change, and NOTES.md says "Nobody can sign as someone else". The margin already tells two holders' accounts of one name apart.
- *What it did:* Both notes are signed "edith, manager", and Ann's statement has both under "Signed by" as edith. Read from edith's own account, nothing in the margin or the statement tells them apart, and People doesn't show that a name was ever changed.

**2. The credit screen can leave out holders, with no sign that there are more.** It needs a year with over 25 rows beside one with 25 or fewer.
- *Input:* There are 25 berths, A1 to A25. A1's former holder earned something in 2026, which gives that year 26 rows. A25's holder has earned €60 in 2027. Open the credit for 2026, set "Rows per page" to 10, and turn to 2027.
- *Right answer:* All 25 holders, or ten and a way to the rest. README.md says that this screen "lists every holder who has earned something".
- *What it did:* It listed A1 to A10, each at €0.00, under "Left to pay €60.00". The count of rows, the page buttons and "Rows per page" were all gone.

### For the owner to decide
Each of these was seen.
- **Should a holder be told plainly that their return was declined?** In January, Ann asked to be back early from a trip in June, and was declined with "Please call the office." Her "Waiting for the manager" notice just went away. The answer is only in June's margin, or under "Every note", so she may think that it was granted.
- **Should "Change" ask whose dates they are, as "Give dates away" does?** A1 passed from Ann to Cy on 8 January 2027. The manager changed Cy's trip from February to 1–10 September 2026, with no question and neither holder named. A late stay for 1–6 September then earned Cy €60. NOTES.md has the manager choose for dates before a handover, and doesn't say whether that goes for changed ones.
- **Should a late stay be judged by the berth's size at the time?** After a berth's draft was cut from 2 m to 1.2 m, a boat of 1.5 m that had lain there the June before was refused. Its holder can't be credited unless a false size is written for the boat or the berth.
- **Should a new trip be allowed on nights that a waiting wish asks for?** With 10–20 March waiting to become 5–12, a second trip of 5–10 March was taken. The grant was then refused: "That overlaps other dates away".

### Small things
- Once an invitation is withdrawn, "Signs in as" in that berth's particulars shows the account's raw id.
- Printed on A4, a berth's page has twelve blank calendars, and lacks the "Notes" column that ties each night to the margin.
