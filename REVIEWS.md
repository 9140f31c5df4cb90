# Reviews

## 2027-01-09, at 939021c
Two bugs, both in the page's searches. I found no wrong finding, lost data or panic, and no way into another couple's review.

### Bugs, worst first
**1. Typing an ink's whole name and pressing Enter can pick a different ink.**
- Input: add the inks Rosé, Rose, Copper, Copper Rose, Teal, Plum and Slate, in that order, so that the sample form has "Find another ink". In "Add a sample", type a name there, press Enter, and then "Add to the book".
- Right: the sample is in the ink that was named. NOTES.md says that the form finds an ink by name, and that spaces at either end aren't part of a name. A phone's keyboard often adds one.
- Seen:
  - `Copper ` (with a space after it) lists only Copper Rose, and the sample is saved in Copper Rose.
  - `Rose` lists Rosé first, and the sample is saved in Rosé.
  - `Teal ` finds nothing. Nor does `Chancery ` in "Hand over several", which says "No sample that's left to hand over matches" though No. 6 Chancery is.
- The form shows the ink that was picked, but gives no warning. If that's missed, the wrong ink is cleared or blamed.

**2. The search on the Couples screen doesn't find the stages that the table shows.**
- Input: have four couples whose stages read "Both like No. 6", "Nothing handed over", "Still looking" and "Settled on No. 4". Type `Both like`, `Nothing handed over`, `Still looking`, `Settled on` or `No. 4` in Search.
- Right: the couple whose row has those words, as for a name or a date.
- Seen: no rows for any of them, and "No results". So a calligrapher who withdraws No. 4 and searches for it is told that nobody is settled on it. Yet `Settled` and `looking` work, and `matched` and `new`, which aren't on the screen, find the first two couples.

### For the owner to decide
NOTES.md allows each of these. I saw each one, and each could hurt someone.
1. **A withdrawn style can at once be recommended for lettering.** Keep only Nos. 1, 3 and 9 of the classics, and hand over all three. Ann says yes to 1 and no to 3, and Ben the opposite. Record the style that's "Worth lettering" as No. 10, hand it over, and withdraw it. "Worth lettering" then offers that very style again, and no other, though the ticket withdraws a style that can no longer be lettered.
2. **A couple who have marked a withdrawn sample keep it, and can be settled on it with no warning.** This is the open question in NOTES.md. Ben says yes to No. 4, it's withdrawn, and then Ann says yes. The calligrapher is offered "Settle on No. 4", and it works. Neither that screen nor the clients' says that it's retired, and the notice and the book say how many couples keep it but not which.
3. **A withdrawal can give away a partner's no.** Ben says no to No. 4, and it's withdrawn. Ann hears of that and still holds it, so she knows that he marked it. She presses Yes, gets no match, and knows that he said no. NOTES.md says that she can tell that he marked it, "though not how", which is too strong. Pressing Yes also finds any of his yeses, as NOTES.md says.
4. **A stranger at a mistyped address can't be replaced once they've marked a sample.** The only way to put them out is to remove the couple, which erases the real partner's verdicts.
5. **A settled choice can be corrected into different lettering.** Settle on No. 1, and correct it to No. 3's name and features. The clients see "Settled on No. 1 Modern brush", in bold navy, with "You both said yes".
6. **A settled couple is stuck if their calligrapher is disabled.** An admin can't reopen the review, and the couple is still told to ask that calligrapher.
7. **Any calligrapher can put any account in a couple.** The review appears on that client's page, they can't leave it, and the calligrapher learns that the address has an account.

### What else I tried
- On the built server: odd addresses and ink names, repeated numbers in a hand-over, a client calling a calligrapher's routes and the reverse, and a withdrawal from 1,000 couples racing with 60 verdicts. The counts added up.
- In scenes: double clicks, two tabs changing one sample or couple, a sample replaced under an open form, going back with a dialog open, odd numbers, dates and page addresses, the last row of a table's second page, joining or resetting while invited, a restart, random steps from four screens, and a phone's width.
- In Chromium, with 999 samples in 206 inks and 500 handed over: the book, the couple's screen and the client's each opened in under 2 s, and a verdict showed in 0.2 s.
