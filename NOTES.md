# Notes

## Open questions
The brief leaves these open. Each has the answer that the app gives today.

- **May the two halves of a couple see each other's verdicts?** They mark "separately", so no. The one exception is that both are told of a sample that both have said yes to. So a client can find all of their partner's yeses, by pressing Yes on each sample and then clearing it, and nothing records that. Telling them only once the calligrapher settles would stop it.
- **What makes a sample "unseen"?** It's in the calligrapher's book, isn't retired, and hasn't been handed to this couple. One that has been handed over counts as seen, even before anyone marks it.
- **Which unseen sample is "next"?** The one that's likeliest to get two yeses, by the order under "Choosing the next sample".
- **May a sample be corrected after it's been marked?** Yes, since the clients judged the paper and not the record. Their verdicts stay, and the findings are worked out again. That goes for a settled choice too, so a couple can be shown "You both said yes" beside features that neither of them saw. The alternative is to refuse while anyone is settled on it.
- **What becomes of a review whose calligrapher is demoted or disabled?** Nobody can take it over, reopen it or remove it. If it was settled, the couple can't change their answers, and are still told to ask that calligrapher.
- **What if an address was mistyped?** It can be corrected until its owner marks a sample. After that they stay in the review, unless they clear their answers or the couple is removed, which erases the partner's verdicts too.
- **Should an invitation end when its client leaves the couple?** It doesn't. The link still makes an account, with no review. Once it has expired, that address can't join by itself until someone invites it again or an admin deletes it.
- **Does a client have to agree to be in a couple?** No, and they can't leave one. The same two people can be added twice, and then have two reviews. A calligrapher is also trusted not to enter a second address of their own, from which they could answer as a client.
- **Should "Hand over several" check each sample, as handing over one does?** It goes by the numbers on the paper. So if No. 2 is deleted and recorded afresh while the dialog is open, the new No. 2 is handed over, though the dialog shows the old name.

## Rules that always hold
Who may see and do what:
- A **client** sees the samples that their couple was handed, their own verdicts and what those suggest, and the samples that they both like. They mark a sample yes or no, and can change their mind.
- A **calligrapher** keeps their own book of samples and their own couples, hands samples over, and sees both clients' verdicts and findings.
- An **admin** is a calligrapher who also gives out roles and disables accounts. That doesn't show them another calligrapher's book, couples or verdicts.
- Anyone else who joins sees nothing until a calligrapher adds their address to a couple.

Verdicts:
- Nobody gives, changes or takes back a verdict but the client whose verdict it is. Removing a whole couple erases theirs.
- Other couples never see a verdict, or anything that's worked out from one.
- A client only marks samples that their own couple was handed.
- A couple is two different people, and neither is their calligrapher.
- A sample that has been marked isn't taken back, a client who has marked one isn't replaced, and a sample that a couple holds isn't deleted.
- A couple only settles on a sample that they both like, and no verdict changes while they're settled.
- Nothing is handed over while a couple is settled, and a retired sample is never handed over.

Findings, which are worked out for each person from their own verdicts alone:
- Every feature of a sample that a person liked is cleared, and a cleared feature is never blamed.
- A feature is blamed when, and only when, it's the sole uncleared one in a sample that they rejected.
- A rejection with every feature cleared is shown as unexplained.
- A rejection with several uncleared features blames none of them.
- The calligrapher is offered every unseen sample that avoids both people's likely dislikes, and no other.

## Other rules
Choosing the next sample:
- A feature is *in doubt* if it's one of several uncleared ones in a rejection, none of which is blamed.
- A sample *repeats* a rejection if it has all of that rejection's uncleared features, or all four features of an unexplained one. It's still listed if it avoids the dislikes, but comes last and is never the next to show.
- The rest go by the fewest features in doubt, then the most cleared (a feature counts twice if both have cleared it), then the most that the couple hasn't been handed yet, then the lowest number.
- If the book has nothing worth showing, the calligrapher is offered the best style to letter, by the same order, even if the book is full. It's never one that the couple holds, or one that repeats a rejection. If the couple holds nothing yet, the calligrapher is sent to the book instead.

Samples:
- A sample has one of three slants, three weights, three degrees of flourish and six inks. "No flourishes" is a feature like any other, and can be blamed.
- Its number is from 1 to 999, is used once in a book, and can't be changed.
- A retired sample isn't offered, but stays with the couples who hold it. Correcting it doesn't bring it back.
- The classics can only be added to an empty book.
- The calligrapher may still hand over a sample that's ruled out.
- In "Hand over several", a number finds only the sample with that number, and nothing is handed over while something is typed but not picked.

Couples:
- Putting an address in a couple invites it, unless its owner has a password or an invitation that still works. They then get no mail, and find the review when they sign in. So a calligrapher can tell whether an address has an account.
- A couple's names are the ones that their calligrapher typed. A client who renames their account doesn't change those.
- An invitation lasts a week, and ends any earlier one. The calligrapher can send another. An admin can't delete one while its client is in a couple.
- Someone who was invited as a calligrapher or an admin is only invited again when an admin asks for that.
- Only the calligrapher settles a review or reopens it.
- The wedding's date is optional, and closes nothing when it passes.
- A calligrapher who is demoted or disabled can't reach their book or couples. Their clients still see what they hold, and can mark it unless they're settled.
