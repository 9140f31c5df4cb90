# Lettering You Both Like

A sample review for a wedding calligrapher and their couples. The calligrapher records each numbered sample's slant, weight, flourishes and ink, and hands some to a couple. They can add inks of their own to the six that everyone has. The two clients mark them yes or no, separately. The app works out what each of them dislikes, lists the unseen samples that avoid it all, and picks the next one to show, until they settle on one that they both like. A sample that can no longer be lettered can be withdrawn at once from every couple who haven't marked it. NOTES.md has the rules.

## Trying it
It's written in Stet, and needs Node 22.15 or later.

    ADMIN_EMAIL=you@example.com ADMIN_PASSWORD=a-long-password stet run --watch

1. Sign in with those at http://127.0.0.1:8081. You're the first calligrapher, and can change your name by clicking on it.
2. In the sample book, add your samples, or start with the sixteen classics. "Your inks" there adds an ink, or sets one aside.
3. Add a couple, and hand them some samples. `stet run` prints their invitations in place of mailing them, so open each link in a browser profile of its own.

An admin makes other people calligraphers on the People screen, and can demote or disable any other admin.

## Limits
- A book's samples are numbered from 1 to 999. A calligrapher can add 200 inks to the six standard ones, counting any that are set aside.
- A calligrapher isn't told when the mail relay refuses an invitation. The screen says that it went, and only the server's log says otherwise.
- A client can work out some of their partner's answers, and nothing records that. Pressing Yes on a sample, and then clearing it, shows whether the partner said yes. If they hear that a sample was withdrawn, and still hold it without having marked it, then the partner has marked it, so the same press gives away a no.
- A calligrapher can tell whether an address has an account. They're trusted not to enter a second address of their own, from which they could answer as a client.
- In "Hand over several", a whole name only picks its sample while that's on offer. The name of one that's held, retired or already picked is taken as part of a name, so Enter can pick another: once a couple holds the only Italic, "Italic" picks Gilded italic. Check what was picked, or type the number. "Find another ink" has the same limit for an ink that's set aside.

## What's proved
`stet prove` shows these for every input. They're about the server, apart from picking by name, and the rest of the page is only tested. A *report* is what a calligrapher is sent about one couple, and a *review* is what a client is sent.

**The findings** (src/taste.stet, src/shortlist.stet):
- A feature is cleared just when it's in a sample that the person liked, and blamed just when it's the sole uncleared one in a sample that they rejected. "In doubt" and "repeats" mean just what NOTES.md says.
- Every rejection gets its true reason, which is "unexplained" just when all of its features are cleared.
- Nobody is said to dislike a feature of a sample that they liked. Someone who rejects just the samples with a feature that they dislike is never said to dislike anything else.
- Of the unseen samples, those that avoid both people's dislikes are offered, in the order that NOTES.md gives, and the rest are ruled out.
- There's a next sample just when one of those offered repeats no rejection, and it's the best of them. It's never retired, already held, or lettered just like one that either rejected.
- Failing that, the best style to letter is offered, if there is one. It's in an ink that's in use, avoids their dislikes, repeats no rejection and isn't one that they hold. It's never the style of a retired sample in that calligrapher's book, withdrawn or not.
- The report says that bringing an ink back would give a style to letter just when that's so.

**What the server sends** (src/overview.stet, src/review.stet, src/book.stet, src/inks.stet):
- A calligrapher gets all of their own samples, inks and couples, and no others. A client gets just the reviews that they're in.
- A report or a review has just the samples that the couple holds, with the verdicts as they were saved. "Both like" is said just when both have said yes.
- A report says that a sample is retired just when it is.
- A review has the name and colour of just the inks that the couple holds a sample in.
- No change to the list of inks alters a verdict, a finding, or which samples are offered and in what order (src/secrecy.stet).
- Each person's findings come from all of their own verdicts and nobody else's. The suggestions come from those findings, and from just the samples in the book that are neither retired nor held.

**What it accepts** (src/review.stet, src/handouts.stet, src/settling.stet, src/book.stet, src/inks.stet):
- Marking, handing over, settling and reopening succeed just when NOTES.md allows them. They then record the verdict, the samples or the choice that was asked for.
- Marking, settling and handing over one sample are refused if it has been corrected since the caller saw it. Reopening and "Hand over several" go by the numbers alone. An ink's name and colour don't come into it.
- Settling on a retired sample is refused unless the page says that it warned the calligrapher. That it did warn them is only tested.
- Retiring a sample or bringing it back changes nothing but whether that sample is retired.
- Adding an ink, setting one aside and bringing one back succeed just when NOTES.md allows them, and are saved as asked. Stet's `unicode` library decides what's a space, and which names differ only in capitals.
- None of the six is renamed, recoloured or deleted, and a renamed ink never takes another's name.
- Adding, changing, deleting or setting aside an ink changes nothing but the caller's own list.

**A withdrawal** (src/book.stet):
- It's accepted just when the sample is in the caller's own book, as they saw it. Otherwise nothing changes.
- It retires the sample, and takes it back from just those of the caller's couples who hold it and haven't marked it, settled or not.
- It changes no other sample, nothing that another calligrapher's couples hold, and no verdict, choice or ink.
- It reports the true number of couples that it was taken back from. The number who keep it is only tested.

**Picking by name** (site/src/hand_several.stet, site/src/ink_choices.stet):
- If a sample or an ink on offer has the whole name that's typed, one with that name is listed first, and for samples it's the lowest number. Nothing is listed that isn't on offer. Stet's `unicode` library decides which names are the same. Working out what's on offer, and that Enter picks the first, are only tested.

**Every change to the saved data** (src/rules.stet), which is also checked as it's made:
- Nobody else gives, changes or takes back a client's verdict, and a client only marks samples that their couple holds. Removing a whole couple erases theirs.
- Nobody else changes a calligrapher's book, inks or couples, or hands those couples samples. Nor can a calligrapher who has been demoted.
- Every sample has an ink from its own calligrapher's list, so an ink that a sample has isn't deleted.
- A retired sample isn't handed over, and nothing is handed over while a couple is settled.
- A held sample isn't deleted, a marked one isn't taken back, and a client who has marked one isn't replaced.
- For as long as a couple is settled, both have a yes on their choice, and no verdict changes. That sample's name and features can still be corrected.

**Secrecy** (src/access.stet, src/secrecy.stet):
- A client's reviews show no verdict but their own, apart from which samples they both like. On the samples that the couple holds, a partner's no looks the same as no answer.
- A calligrapher's reports and list of couples show nothing of the verdicts of another calligrapher's couples, and nor does a refused report. That goes for an admin too.
- A client's reviews show nothing of any list of inks but the names, colours and order of those that the couple holds. So they don't show what's set aside.
- A client's reviews are the same whichever samples are retired.
- A calligrapher's book, inks, reports and list of couples show nothing of anyone else's inks, even to an admin. The book and the inks show nothing of any verdict.
- The two functions that read whether a verdict is yes or no answer only a couple and their calligrapher. They tell a client nothing of their partner's verdict on a sample, unless the client has said yes to it.

These proofs don't cover what someone can learn from which samples a couple still holds, or by changing their own answers. A withdrawn sample stays if either client has marked it, and pressing Yes shows whether a partner said yes. So a client can find their partner's yeses, and their no on a sample that's known to be withdrawn.

They cover five replies: a client's reviews, and a calligrapher's book, inks, reports and list of couples. The others are only tested, so a new one could give away a verdict, an ink or what's retired, and still pass every proof.

**Where the proofs stop.** They take on trust Stet's store, and that sign-in says who is calling and in what role. They end at the server's reply, and say nothing of a call that panics or runs out of memory. Rows that another release saved are only checked against `State.invariants`, when this one starts.

## What's only tested
`stet test --thorough --scripts` covers these.
- That the other replies give away nothing of a verdict, including the replies to writes. Counts of verdicts aren't sealed as their contents are, so this rests on tests that play a scene with and without the secret. The outsiders in those are a partner, another couple, another calligrapher, an admin and a visitor. Another test finds that a verdict sends nothing to a partner's or another couple's open page, unless it makes a match. The limits above say what a client can still work out, as from a withdrawn sample that stays. Neither proofs nor tests look at how long a reply takes.
- That the other replies give away nothing of an ink, by the same kind of test, and that an ink's random id doesn't show how many came before it or go to a later ink.
- That a client's other replies don't show what's retired, and that retiring a sample or bringing it back sends nothing to their open page.
- That a typed number finds only its own sample, what part of a name finds, and that the search for couples finds the words that the table shows (src/searches.tests, site/src/hand_several.tests).
- That renaming, recolouring and deleting an ink are accepted when they should be, that a change is saved as typed, and which number a refusal gives. That adding, changing or deleting an ink leaves the others in use or set aside as they were.
- That adding, correcting and deleting a sample, changing a couple's details and taking a sample back are accepted and saved as asked. src/routes.tests compares the server with a plain model, for all but the couples' details.
- How many couples are said to keep a withdrawn sample. That a withdrawal sends no mail, is saved whole or not at all in a crash, and takes under a second for 2,000 couples (src/withdrawals.tests, test/many_couples.mjs).
- How a tie between styles to letter is broken, the inks that are sent with the list of couples, and those that the calligrapher's view of the findings lists.
- The order of the book and of a couple's samples, that no couple or unseen sample is listed twice, the dates, addresses and most of the names in a reply, how many couples hold a sample, and the number that's offered for a new one.
- That what's saved lasts through races, lost replies and restarts, and with a full book of 999 samples in 206 inks, when each screen's reply takes under a second.
- That data from the release before inks could be added opens with the same answers (test/old_data.mjs).
- Accounts and invitations, though the compiler checks that every invitation goes through the one function that tests the mail settings.
- Everything that the page shows and sends, including presses that are made faster than the server answers, pale inks, and long names on a phone.

That a couple is two different people, neither of them their calligrapher, is part of its type, and is checked whenever one is made or read. So is that a list has at most 200 inks of its own, and at least one ink in use.

## Finding your way
- share/lettering.stet has the features, and src/inks.stet changes a calligrapher's list of inks. src/state.stet has the saved data, and src/access.stet says who may see what.
- src/review.stet serves a client, and src/overview.stet a calligrapher. The other exports are listed in src/routes.stet.
- src/facts.stet says what the saved rows mean, for the claims. src/proofs/ has lemmas, and proofs/ has the searches that the prover saved.
- site/src/ is the page. Its searching.stet compares what's typed with a name, and its sketch.stet draws a sample from its features, as a reminder of the paper. There are no photos.
- After changing a saved type, run `stet accept`.

The page uses Stet's look, data tables, dialogs, menus, tabs, toasts, tooltips, combobox, avatars and icons. It leaves out uploads and zoomable, since a sketch has no detail to zoom in on and the couple holds the paper, and shortcuts, since a client marks only a few samples at a time. People and the inks are plain lists, and not data tables, since each row is just a name and its buttons, and the inks have to stay in their order.

## Putting it online
Stet's pages are experimental, and `stet doc KNOWN.pages` lists their known bugs.

An earlier release won't open the data once anyone has changed their list of inks, so back it up before you upgrade.

For a hosting service, run `stet release --verify --target x86_64-linux-gnu` and then `stet deploy docker`, which adds a Dockerfile and out/backup. Ship everything in out/, and give it these settings. `stet doc DEPLOY BACKUPS` has the rest.
- HOST=0.0.0.0 serves other machines, and PORT is 8080 by default. HOSTS lists the names that people call it by, separated by commas, such as notes.example.com or a router's nas.lan or nas.fritz.box. The server refuses any other, apart from an address or a local name such as localhost.
- STET_BEHIND_PROXY=https says that a proxy in front of it handles TLS. With no proxy, as on a local network, set it to `none`. Passwords and cookies then travel unencrypted.
- DATA is the folder that it saves in, which has to be on a disk that lasts. After the first start, set DATA_THERE=1, so that it won't start empty if that disk is missing. Back it up with `out/backup --from FOLDER --to NEW_FOLDER`, and never with cp.
- ADMIN_EMAIL and ADMIN_PASSWORD add an admin. Use an address that's yours, since its mail can reset the password. If no admin can sign in, a new address adds another.
- SMTP is the mail relay's HOST:PORT, and SMTP_LOGIN is user:password@HOST if it needs a login. MAIL_FROM is the sender's address, and SITE_URL is where a mail's links lead. Without mail, nobody can join or be invited. SMTP=log prints each mail instead.
