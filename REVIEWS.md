# Reviews

## 8 January 2027, at 919cf5e
Read the server and the page, and tried them in scenes and as the built server: lost replies, double presses, forms left open over midnight or someone else's change, odd amounts and addresses, strangers and the wrong role, eight payments at once, and a repeat after a kill. With 200 berths and 12,000 stays, the totals were right and no query took over 0.2 s. Two bugs were found. In the cases below, Ann's berth A1 is €30 a night at 40%.

### Bugs
**1. Putting a payment's day right loses an overpayment.**
- *Input:* It's 6 October 2027, and Puffin had A1 for 1–11 June. Pay Ann €120, dated 1 October by mistake. Correct Puffin to 1–9 June, which leaves her €24 overpaid. Strike the payment out for its wrong day, and record €120 again, paid on 28 September.
- *Right answer:* Paid €120 on 28 September, and Overpaid €24. NOTES.md and the ticket say that a wrong day is put right in this way, and that the day makes no difference to Paid or Overpaid. If the rule against paying more than is left has to win, the manager needs to hear so before the striking out, which can't be undone.
- *What it did:* It struck the payment out with no warning, and then refused the €120: "Only €96.00 is left to pay." The credit screen has Paid €0 and Left to pay €96. Recording €96 shows her as settled, so the €24 that she owes is in no total.

**2. "Return early" is refused, or lengthens the trip, while a wish to leave earlier is waiting.**
- *Input:* On 1 March 2027, Ann is down as away 10–20 March, and Puffin has 15–18. She changes her dates to 5–12, which waits for the manager. On 11 March it's still unanswered. On a fresh page she presses "Return early", with "Back on" 13 March, or 19 March.
- *Right answer:* The 13th waits for the manager, and the 19th is written, as they are when sent as 10–13 and 10–19. SPEC.md has a clashing return wait, and README.md said that a holder whose screen is up to date is never refused coming back early.
- *What it did:* It refused both: "The night of Fri 5 Mar has passed. Ask the manager to enter it for you." The form has no field for that night.
- *Also:* If she does the same on 1 March, with 19 March, the trip becomes 5–19 March at once, which is 14 nights in place of 10. NOTES.md says that "Return early" never lengthens a trip.

### For the owner to decide
Each of these was seen, and follows the rules as they're written.
- **Should a payment be judged as of the day that it was paid?** If €120 leaves the bank on 28 September, and a correction cuts Earned to €96 before it's written up, only €96 can be recorded. The other way round, "Pay everyone" signed on 6 October and dated 2 October recorded €168 for a holder who had earned €120 by the 2nd.
- **Should a return that's answered late be grantable from today?** Ann asks to be back on the 5th, and her visitor is moved on the 6th. The grant is refused unless the stay is changed to leave out a night that was really lent. Declining frees her berth for new visitors, though she's home.
- **Should a move keep a share that the manager set?** The manager gave Puffin's stay 70%. A dockhand moved it to B1 by mistake and back again, which left it at 40%, and took Ann from €210 to €120.
- **Should a holder be able to call off nights that have passed?** Ann called off 1–20 October on the 6th, with no word from the manager. A dockhand's late entry for 2–4 October was then refused.
- **Should a mistaken handover be reversible?** Handing A1 back to Ann makes her a new holder with nothing earned. Her €120 stays under "Ann (former)", where she can't see it.
- **Should the manager's page say whose credit a night is?** After a handover it reads "Held by Cy" and "Earned €0.00" above Ann's nights at €12 each, and her dates away don't name her. Turned back to before the handover, the credit screen still lists Cy and "Ann (former)".
- **Should a likely double entry get a warning?** Puffin was taken in two berths on the same nights, under "Sam Roe" and "S. Roe". Two of eight identical part payments sent at once were recorded, since that much was left.
