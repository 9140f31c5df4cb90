# Notes

## Rules that always hold
Who may see and do what:
- A **client** sees the samples that their couple was handed, their own verdicts and what those suggest, and the samples that they both like. They mark only those that were handed over, as yes or no, and can change their mind.
- A **calligrapher** keeps their own book of samples, list of inks and couples, hands samples over, and sees both clients' verdicts and findings. Nobody else changes any of those, and nor can they once demoted.
- An **admin** is a calligrapher who also gives out roles and disables accounts. That doesn't show them another calligrapher's book, inks, couples or verdicts.
- Anyone else who joins sees nothing until a calligrapher adds their address to a couple.
- A couple is two different people, and neither is their calligrapher.

Verdicts:
- Nobody gives, changes or takes back a verdict but the client whose verdict it is. Removing a whole couple erases theirs.
- Other couples never see a verdict, or anything that's worked out from one.
- The two halves of a couple don't see each other's verdicts, except that both are told of a sample that both have said yes to. README.md's limits say what a client can work out from that.
- A sample that has been marked isn't taken back, a client who has marked one isn't replaced, and a sample that a couple holds isn't deleted.
- A couple only settles on a sample that they both like. While they're settled, no verdict changes and nothing is handed over.

Findings, which are worked out for each person from their own verdicts alone:
- Every feature of a sample that a person liked is cleared, and a cleared feature is never blamed.
- A feature is blamed when, and only when, it's the sole uncleared one in a sample that they rejected. So a rejection with several uncleared features blames none of them, and one with none is shown as unexplained.
- The calligrapher is offered every unseen sample that avoids both people's likely dislikes, and no other.

Inks:
- Every sample has an ink from its own calligrapher's list, and at least one ink in each list is in use.
- No change to that list alters a verdict, a finding, or which samples are offered and in what order.
- Only its calligrapher sees the list or records a sample in one of its inks, and not once demoted. A client is sent an ink of the calligrapher's own only while their couple holds a sample in it, and is never told what's set aside. Nobody else is sent anything about it, even an admin.
- An ink of their own is cleared, blamed or in doubt by itself, however near another's colour it is.

Retired samples:
- A retired sample is never offered or handed over, and its style is never its calligrapher's style to letter. That lasts until it's brought back or deleted. Correcting it leaves it retired, and it's then the corrected style that's passed over.
- Retiring a sample or bringing it back changes nothing that a client is sent. So a couple who hold it keep it and can mark it, and bringing it back hands it to nobody.
- Only its own calligrapher withdraws a sample, and that touches no other sample and no other calligrapher's couples.
- A withdrawal is saved whole or not at all, and the number reported is the number of couples that it was taken back from.

Picking by name:
- Typing the whole name of a sample or an ink that's on offer lists it first, so that Enter picks it. Of several samples with that name, the lowest is first. Capitals and spaces at either end don't count, and accents do. A whole name comes first even if it's a number: if No. 3 is named "12", then "12" lists No. 3 above No. 12, and "No. 12" finds only No. 12.

## Other rules
Choosing the next sample:
- A sample is *unseen* if it's in the calligrapher's book, isn't retired, and hasn't been handed to this couple. One that has been handed over counts as seen, even before anyone marks it.
- A feature is *in doubt* if it's one of several uncleared ones in a rejection, none of which is blamed.
- A sample *repeats* a rejection if it has all of that rejection's uncleared features, or all four features of an unexplained one. It's still listed if it avoids the dislikes, but comes last and is never the next to show.
- The rest go by the fewest features in doubt, then the most cleared (a feature counts twice if both have cleared it), then the most that the couple hasn't been handed yet, then the lowest number. The first is the *next* sample.
- If there's no next sample, the calligrapher is offered the best *style to letter*, by the same order, even if the book is full. It's in an ink that's in use, and is never one that the couple holds or that repeats a rejection. A tie goes by slant, weight and flourishes in the form's order, and then by the order of the list of inks.
- If there's no such style, but bringing an ink back would give one, the screen says that. Otherwise it advises a talk with the couple. If they hold nothing yet, it sends the calligrapher to the book in place of any of these.

Samples:
- A sample has one of three slants, three weights and three degrees of flourish. "No flourishes" is a feature like any other, and can be blamed.
- Its number is used once in a book, and can't be changed.
- It may be corrected after it's been marked, since the clients judged the paper and not the record. Their verdicts stay, and the findings are worked out again. That goes for a settled choice too, which still reads "You both said yes".
- Marking, handing over, settling on or withdrawing a sample is refused if it has been corrected or deleted since the person saw it.
- The classics can only be added to an empty book.
- The calligrapher may hand over a sample that's ruled out.

"Hand over several":
- It offers the unseen samples that haven't been picked yet, by number.
- Apart from a whole name, a number finds only the sample with that number, in full-width digits too. Anything else finds samples by part of a name, ignoring capitals and accents.
- Nothing is handed over while something is typed but not picked.
- It goes by the numbers on the paper. So if No. 2 is corrected, or deleted and recorded afresh, while the dialog is open, the new No. 2 is handed over.

Retiring and withdrawing:
- The calligrapher's screen of a couple says "Retired" beside a retired sample: among those that both like, those handed over, and as the choice.
- Settling on a retired sample asks first, and settling on any other doesn't. A press from a screen that hadn't yet heard of the retirement is refused, and the next one asks.
- The book offers "Withdraw" whenever a couple holds the sample, and asks first. A sample that's already retired or withdrawn can be withdrawn too.
- A withdrawal retires the sample, and takes it back from each couple who hold it at that moment, settled or not, unless either of them has a verdict on it. No mail is sent.
- The calligrapher is told "No. 4 is retired, and was taken back from 2 couples.", or "1 couple" or "no couples". If any keep it, that goes on "It stays with 1 couple who have marked it.", and shows until it's dismissed.

The list of inks:
- It starts with six inks, which can't be renamed, recoloured or deleted. The calligrapher's own follow in the order added.
- Each has a colour, which others may share, and a name of 1 to 24 characters once spaces at either end are dropped. No two in a list share a name, ignoring capitals.
- An ink of their own reads as it was typed, as in "Dusty Blue ink", even at the start of a line. A pale one is drawn on dark paper.
- Renaming or recolouring shows everywhere, even in a settled review. It isn't a correction, so a verdict, hand-over or settling from a screen with the old name still counts.
- Deleting is refused while any sample has that ink, retired or not, and the refusal gives the lowest such number.
- Any ink but the last one in use can be set aside, and it's brought back to its old place.
- A client's findings list only the inks of the samples that their couple holds. The calligrapher's view of them lists those, and all that are in use.

Choosing a sample's ink:
- The form starts with the first ink in use. It doesn't offer one that's set aside, except for a sample that already has it, though a form that was already open may still save it.
- An ink can be added from the form, and is then the one chosen. It stays in the list if the sample isn't saved.
- With more than twelve inks on offer, the form finds one by name. After a whole name, the rest go from the shortest. The form isn't saved while a name is typed but not picked.
- A form whose ink has been deleted can't be saved until another is chosen, even if a new ink has its name.

Couples:
- Putting an address in a couple invites it, unless its owner has a password or an invitation that still works. They then get no mail, and find the review when they sign in.
- A couple's names are the ones that their calligrapher typed. A client who renames their account doesn't change those.
- A client doesn't have to agree to be in a couple, and can't leave one. The same two people can be added twice, and then have two reviews.
- A mistyped address can be corrected until its owner marks a sample. After that they stay in the review, unless they clear their answers or the couple is removed.
- An invitation lasts a week, and ends any earlier one. The calligrapher can send another. An admin can't delete one while its client is in a couple.
- An invitation doesn't end when its client leaves the couple. The link still makes an account, with no review. Once it has expired, that address can't join by itself until someone invites it again or an admin deletes it.
- Someone who was invited as a calligrapher or an admin is only invited again when an admin asks for that.
- Only the calligrapher settles a review or reopens it.
- The search on the Couples screen finds the rows that show every word typed, in any column and even as part of a word. So "No. 4" also finds No. 14, or another number in a row that has a 4 elsewhere. A date is also found as 2027-06-12.
- The wedding's date is optional, and closes nothing when it passes.
- A calligrapher who is demoted or disabled can't reach their book, inks or couples, and nobody can take their reviews over, reopen them or remove them. Their clients still see what they hold, and can mark it unless they're settled. A settled couple is still told to ask that calligrapher.
