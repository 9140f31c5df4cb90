# Lettering You Both Like

This web app helps a wedding calligrapher find lettering that both halves of a couple like. The calligrapher records each numbered sample's slant, weight, flourishes and ink, and hands some to the couple. The two clients mark them yes or no, separately. The app works out what each of them dislikes and picks the next sample to show, until they settle on one that they both like.

## Trying it
It's written in Stet, and needs Node 22.15 or later. Start the server from this folder, where it keeps what it saves in data/:

    ADMIN_EMAIL=you@example.com ADMIN_PASSWORD=a-long-password stet run

1. Open http://127.0.0.1:8080, and sign in with that address and password. You're the first calligrapher.
2. Go to "Sample book", and press "Start with the classics".
3. Go to "Couples", and press "Add a couple". Enter Ann at ann@example.com and Ben at ben@example.com, and press "Add and invite".
4. Press "Hand over several". Type 1, 6 and 14, with Enter after each, and press "Hand them over".
5. The server has printed the two invitations in place of mailing them. Open Ann's link in a private window, choose a password, and sign in as her.
6. As Ann, say yes to Nos. 1 and 6, and no to No. 14.

Your screen of the couple now lists **Gold ink** under Ann's likely dislikes, since that's the only feature of No. 14 that isn't in a sample that she liked. The other gold samples, Nos. 4 and 11, are ruled out, and "Show next" offers **No. 5 Garden script**. Ben answers from his own link. Once they've both said yes to a sample, you can settle on it.

In the sample book you can also add samples and inks of your own. If you can no longer letter a sample, you can *retire* it, so that it isn't offered again, or *withdraw* it, which also takes it back from the couples who haven't marked it. An admin adds other calligraphers on the People screen, and can demote or disable any other admin. NOTES.md has all the rules.

## What's proved
`stet prove` shows that these hold for every input.

- **The dislikes follow the rule.** Every feature of a sample that a person liked is cleared. A feature is blamed exactly when it's the only uncleared one in a sample that they rejected, and a rejection with every feature cleared is reported as unexplained. Each person's findings come from all of their own verdicts, and from nobody else's.
- **The suggestions follow from the dislikes.** The calligrapher is offered exactly the unseen samples that avoid both people's dislikes, in the order that NOTES.md gives. The next sample is the best of those that repeat no rejection. If there's none, they're offered the best new style to letter, if there is one. That's in an ink that they're using, and is never a retired sample's style.
- **Verdicts are safe.** Only a client gives or changes their own verdict, and only on a sample that their couple holds. A marked sample isn't taken back, and a client who has marked one isn't replaced, though removing a whole couple erases their verdicts. A couple is only settled on a sample that both said yes to, and no verdict changes while they are.
- **The main steps do what was asked.** Marking, handing over, settling, reopening and withdrawing succeed exactly when the rules allow. A withdrawal takes the sample from just those of the calligrapher's couples who haven't marked it, and reports how many that was.
- **A calligrapher's work is their own.** Nobody else changes their book, inks or couples. Every sample has an ink from their list, and no change to that list alters a finding or which samples are offered.
- **The main replies keep secrets.** A client's review shows no verdict but their own, apart from which samples they both like. It doesn't show what's retired, or any ink that the couple holds no sample in. A calligrapher's book, inks, list of couples and report on a couple show nothing of another calligrapher's inks or of their couples' verdicts, even to an admin.
- **A whole name comes first.** If it's the name of one of the samples or inks that a picker is given to offer, one with that name is listed first.

Apart from that last one, the proofs end at the server's reply. They trust Stet's store, its sign-in and its comparison of names, and say nothing of a call that panics or runs out of memory. Nor do they cover what a client can work out by changing their own answers, which is among the limits below. Data that another release saved is checked when the server starts.

## What's only tested
`stet test --thorough --scripts` covers the rest.

- Everything that the page shows and sends is only tested. That includes what a picker offers, what Enter picks, and the warning before settling on a retired sample.
- So is the secrecy of every other reply, including those to writes. A new query could give away a verdict and still pass every proof. Nothing checks whether the time that a reply takes gives anything away.
- Tests cover accounts and invitations, and that the other edits to samples, inks and couples are accepted and saved as asked.
- They cover ties between styles to letter, the order of the other lists, and details such as dates, names and the number of couples who keep a withdrawn sample.
- They check that what's saved lasts through races, lost replies and crashes, and that an earlier release's data still opens. With a full book, or a withdrawal from 2,000 couples, the main replies take under a second.

## Limits
- A book's samples are numbered from 1 to 999. A calligrapher can add 200 inks to the six standard ones, counting any that are set aside.
- A calligrapher isn't told when the mail relay refuses an invitation. The screen says that it went, and only the server's log says otherwise.
- A client can work out some of their partner's answers, and nothing records that. Pressing Yes on a sample, and then clearing it, shows whether the partner said yes. If they hear that a sample was withdrawn, and still hold it without having marked it, then the partner has marked it, so the same press gives away a no.
- A calligrapher can tell whether an address has an account. They're trusted not to enter a second address of their own, from which they could answer as a client.
- In "Hand over several", a whole name only picks its sample while that's on offer. Once a couple holds the only sample named Italic, typing "Italic" and pressing Enter picks Gilded italic. So check what was picked, or type the number. "Find another ink" does the same for an ink that's set aside.
- There are no photos. The page sketches each sample from its features, as a reminder of the paper.

## Finding your way
The server is in src/, the page is in site/src/, and share/ has what both use. src/taste.stet works out the dislikes, src/shortlist.stet ranks the samples, and src/overview.stet makes the calligrapher's report. src/state.stet has the saved data, and src/access.stet says who may see it. Read AGENTS.md before you change anything.

The page uses Stet's own look and parts. It leaves out uploads and zoomable, since the couple holds the paper, and shortcuts, since a client marks only a few samples at a time. People and inks are plain lists, and not data tables, since each row is just a name and its buttons, and the inks have to stay in their order.

## Putting it online
Stet's pages are experimental, and `stet doc KNOWN.pages` lists their known bugs.

An earlier release won't open the data once anyone has changed their list of inks, so back it up before you upgrade.

For a hosting service, run `stet release --verify --target x86_64-linux-gnu` and then `stet deploy docker`, which adds a Dockerfile and out/backup. Ship everything in out/, and give it these settings. `stet doc DEPLOY BACKUPS` has the rest.
- HOST=0.0.0.0 serves other machines, and PORT is 8080 by default. HOSTS lists the names that people call it by, separated by commas, such as notes.example.com or a router's nas.lan or nas.fritz.box. The server refuses any other, apart from an address or a local name such as localhost.
- STET_BEHIND_PROXY=https says that a proxy in front of it handles TLS. With no proxy, as on a local network, set it to `none`. Passwords and cookies then travel unencrypted.
- DATA is the folder that it saves in, which has to be on a disk that lasts. After the first start, set DATA_THERE=1, so that it won't start empty if that disk is missing. Back it up with `out/backup --from FOLDER --to NEW_FOLDER`, and never with cp.
- ADMIN_EMAIL and ADMIN_PASSWORD add an admin. Use an address that's yours, since its mail can reset the password. If no admin can sign in, a new address adds another.
- SMTP is the mail relay's HOST:PORT, and SMTP_LOGIN is user:password@HOST if it needs a login. MAIL_FROM is the sender's address, and SITE_URL is where a mail's links lead. Without mail, nobody can join or be invited. SMTP=log prints each mail instead.
