# Reviews

## 2027-01-09, at 939021c
Two bugs, both in the page's searches. I found no wrong finding, lost data or panic, and no way into another couple's review.

### Bugs, worst first
**1. Typing an ink's whole name and pressing Enter can pick a different ink.**
- Input: add the inks Rosé, Rose, Copper, Copper Rose, Teal, Plum and Slate, in that order, so that the sample form has "Find another ink". In "Add a sample", type a name there, press Enter, and then "Add to the book".
- Right: the sample is in the ink that was named. NOTES.md says that the form finds an ink by name, and that spaces at either end aren't part of a name. A phone's keyboard often adds one.
- Seen:
  - `Copper ` (with a space after it) lists only Copper Rose, and the sample is saved in Copper Rose.
  - `Rose` lists Rosé first, and the sample is saved in Rosé.
  - `Teal ` finds nothing. Nor does `Chancery ` in "Hand over several", which says "No sample that's left to hand over matches" though No. 6 Chancery is.
- The form shows the ink that was picked, but gives no warning. If that's missed, the wrong ink is cleared or blamed.

**2. The search on the Couples screen doesn't find the stages that the table shows.**
- Input: have four couples whose stages read "Both like No. 6", "Nothing handed over", "Still looking" and "Settled on No. 4". Type `Both like`, `Nothing handed over`, `Still looking`, `Settled on` or `No. 4` in Search.
- Right: the couple whose row has those words, as for a name or a date.
- Seen: no rows for any of them, and "No results". So a calligrapher who withdraws No. 4 and searches for it is told that nobody is settled on it. Yet `Settled` and `looking` work, and `matched` and `new`, which aren't on the screen, find the first two couples.

### For the owner to decide
NOTES.md allows each of these. I saw each one, and each could hurt someone.
1. **A withdrawn style can at once be recommended for lettering.** Keep only Nos. 1, 3 and 9 of the classics, and hand over all three. Ann says yes to 1 and no to 3, and Ben the opposite. Record the style that's "Worth lettering" as No. 10, hand it over, and withdraw it. "Worth lettering" then offers that very style again, and no other, though the ticket withdraws a style that can no longer be lettered.
2. **A couple who have marked a withdrawn sample keep it, and can be settled on it with no warning.** This is the open question in NOTES.md. Ben says yes to No. 4, it's withdrawn, and then Ann says yes. The calligrapher is offered "Settle on No. 4", and it works. Neither that screen nor the clients' says that it's retired, and the notice and the book say how many couples keep it but not which.
3. **A withdrawal can give away a partner's no.** Ben says no to No. 4, and it's withdrawn. Ann hears of that and still holds it, so she knows that he marked it. She presses Yes, gets no match, and knows that he said no. NOTES.md says that she can tell that he marked it, "though not how", which is too strong. Pressing Yes also finds any of his yeses, as NOTES.md says.
4. **A stranger at a mistyped address can't be replaced once they've marked a sample.** The only way to put them out is to remove the couple, which erases the real partner's verdicts.
5. **A settled choice can be corrected into different lettering.** Settle on No. 1, and correct it to No. 3's name and features. The clients see "Settled on No. 1 Modern brush", in bold navy, with "You both said yes".
6. **A settled couple is stuck if their calligrapher is disabled.** An admin can't reopen the review, and the couple is still told to ask that calligrapher.
7. **Any calligrapher can put any account in a couple.** The review appears on that client's page, they can't leave it, and the calligrapher learns that the address has an account.

### What else I tried
- On the built server: odd addresses and ink names, repeated numbers in a hand-over, a client calling a calligrapher's routes and the reverse, and a withdrawal from 1,000 couples racing with 60 verdicts. The counts added up.
- In scenes: double clicks, two tabs changing one sample or couple, a sample replaced under an open form, going back with a dialog open, odd numbers, dates and page addresses, the last row of a table's second page, joining or resetting while invited, a restart, random steps from four screens, and a phone's width.
- In Chromium, with 999 samples in 206 inks and 500 handed over: the book, the couple's screen and the client's each opened in under 2 s, and a verdict showed in 0.2 s.

## 2027-01-09, at 1bf8c85
A second look at the same code, so the two bugs above still stand. I found two more, both in "Hand over several", and the second is minor. I found no wrong finding, lost data or panic, and no way into another couple's review.

### Bugs, worst first
**1. Typing a sample's whole name and pressing Enter can hand over a different sample.**
- Input: start with the classics, add No. 17 with the name Italic, and add a couple. In "Hand over several", type `Italic`, press Enter, and then "Hand them over".
- Right: they hold No. 17, the only sample with that name. The dialog says to pick each "by its number or its name".
- Seen: they hold No. 14 Gilded italic and not No. 17, and the notice is "They can now mark those samples." In the same way, `Brush` picked Velvet brush over a sample named Brush.
- The field shows what was picked, but gives no warning. If that's missed and a client marks No. 14, it can't be taken back.

**2. A number in full-width digits can hand over a sample with another number.**
- Input: a couple holds No. 1 of the classics. In "Hand over several", type `１` (U+FF11, as a Japanese keyboard can give), press Enter, and then "Hand them over".
- Right: nothing is picked, as for `1`. NOTES.md says that a number finds only the sample with that number, and the field does read these digits, since `４` picks No. 4 while that's on offer.
- Seen: No. 10 is handed over. Once they hold No. 3, `３` picks No. 13.

### For the owner to decide
I saw each of these. NOTES.md allows the first four, and doesn't mention the last.
1. **A couple who are added twice can both say yes and get no match.** Add Ann and Ben twice, which gives no warning, and hand over No. 1 in each. Their pages show two reviews under the same heading. Ann says yes in the first and Ben in the second, and both rows read "Still looking". Removing either erases one person's answers.
2. **A calligrapher can answer under a client's name.** Eve says yes to No. 1. Before Fay has marked anything, the calligrapher changes Fay's address to a second one of their own, and says yes from it. Eve sees "Lettering for you & fay" and "You both like this". Fay sees only "You aren't in a review yet."
3. **An invitation that's left over locks its address out.** Add Ann to a couple, remove the couple, and wait nine days. "Create an account" takes her code and then tells her to ask to be invited again, without saying whom to ask. "Forgot your password?" sends nothing. The same would go for a stranger whose address was typed by mistake.
4. **"Hand over several" can name one sample and hand over another.** Pick No. 2, and then delete it elsewhere and record Royal script as No. 2. The field still says "No. 2 Foundational", and the couple gets Royal script.
5. **A calligrapher isn't told when an invitation can't be delivered.** With a relay that refuses the address (550), the screen says that the invitation "went to" it, and "Invite again" says "A new link is on its way." Only the server's log says that both were given up.

### What else I tried
All of this was on the built server, and the page was in Chromium.
- 60 random reviews of a book of 56, some in the calligrapher's own inks. The dislikes, the number of unexplained rejections, "Still to show" and "Show next" on the screen all matched a model written apart from the code.
- A couple sharing a browser: signing out with a second tab open, going back afterwards, and signing out with a verdict still unsent.
- Accounts: a demotion or a disabling under an open page, a session ending under a dialog, two admins demoting each other at once 100 times, and an admin inviting an address that's taken or already invited.
- A save held up for 12 s while moving to another couple, a held Enter key, a reload with a form open, a half-deleted date, swapped addresses, emoji and control characters in names, sorting both tables, and time zones 25 hours apart.
- Mail through a relay: four forms of SITE_URL, and a relay that was down across a restart. A data file that was cut short or had a byte changed, and DATA_THERE with no data, each stopped the server with a clear message.
- `stet release` passed. I couldn't try `--verify`, `stet deploy docker` or a backup, since this copy of Stet lacks the tools for them.
