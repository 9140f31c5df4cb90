// Proofs that verdicts, inks and retirements stay secret. Nothing calls these. access.tests
// compares the replies of the running server too, including those to writes.
part proofs/secrecy

import server/backend { Staff, User }
import server/private_rows { Private }
import ../share/lettering { SampleNumber, Verdict }
import ./access { Viewer }
import ./book
import ./facts { both_said_yes, held_swatches, is_calligrapher, is_client, said }
import ./inks
import ./overview
import ./review
import ./state { State, VerdictKey }

// ## Whole replies
// Each of these takes two states whose verdicts and inks differ in any way that the user mustn't
// know of, and says that a query gives the same reply in both.

// A client's reviews tell them only their own verdicts, and which samples they both like. So a
// partner's no can't be told from a sample that they haven't marked. Of the inks, they tell only
// the names and colors of those that the couple holds. They don't tell what's retired.
pub fn reviews_keep_secrets(a: State, b: State, user: User) -> ProofOnly<Bool> fails nothing {
  proved require a.is_valid() and b.is_valid() and look_alike_to_client(a, b, user.id)
  claim result

  proof same_reviews(a, b, user)
  (in_a, in_b) = (outcome(() => review.mine(user, a)), outcome(() => review.mine(user, b)))
  proof_only(identical(in_a, in_b))
}

// A report or its refusal tells nothing of another calligrapher's couples or inks, even to an
// admin.
pub fn report_keeps_secrets(a: State, b: State, staff: Staff, id: Text) -> ProofOnly<Bool>
    fails nothing {
  proved require look_alike_to_calligrapher(a, b, staff.id)
  claim result

  proof same_report_parts(a, b, staff, id)
  in_a = outcome(() => overview.report(staff, a, id))
  in_b = outcome(() => overview.report(staff, b, id))
  proof_only(identical(in_a, in_b))
}

// Nor does their list of couples.
pub fn list_keeps_secrets(a: State, b: State, staff: Staff) -> ProofOnly<Bool> fails nothing {
  proved require a.is_valid() and b.is_valid() and look_alike_to_calligrapher(a, b, staff.id)
  claim result

  proof same_summaries(a, b, staff)
  (in_a, in_b) = (outcome(() => overview.list(staff, a)), outcome(() => overview.list(staff, b)))
  proof_only(identical(in_a, in_b))
}

// Their list of inks and their book depend on no verdict at all, and on nobody else's inks.
pub fn inks_keep_secrets(a: State, b: State, staff: Staff) -> ProofOnly<Bool> fails nothing {
  proved require identical(a.inks.row(staff.id), b.inks.row(staff.id))
  claim result

  proof_only(identical(inks.list(staff, a), inks.list(staff, b)))
}

pub proof fn book_keeps_secrets(a: State, b: State, staff: Staff) {
  require differ_only_in_verdicts_and_inks(a, b),
    identical(a.inks.row(staff.id), b.inks.row(staff.id))

  claim if book.list(staff, a) returns x and book.list(staff, b) returns y { identical(x, y) }
}

// However the lists of inks differ, a report has the same verdicts and findings, and offers the
// same samples in the same order.
pub proof fn inks_alter_no_report(a: State, b: State, staff: Staff, id: Text) {
  require differ_only_in_verdicts_and_inks(a, b), identical(a.verdicts, b.verdicts)

  claim if overview.report(staff, a, id) returns x and overview.report(staff, b, id) returns y {
    x.handed == y.handed
      and x.first == y.first
      and x.second == y.second
      and x.shortlist == y.shortlist
      and x.chosen == y.chosen
  }

  same_report_parts(a, b, staff, id)
}

// The same goes for a client's review.
pub proof fn inks_alter_no_review(a: State, b: State, viewer: Viewer) {
  require differ_only_in_verdicts_and_inks(a, b),
    identical(a.verdicts, b.verdicts),
    viewer.is_current(a)

  claim if review.review_for(a, viewer) returns x and review.review_for(b, viewer) returns y {
    identical(x, review.Review { ..y, swatches: x.swatches })
  }

  same_review(a, b, viewer)
}

type Outcome<T, E> = replied(T) | refused(E)

fn outcome<T, E>(query: fn() -> T fails E) -> Outcome<T, E> {
  :replied(query() catch refusal { return :refused(refusal) })
}

// ## What it is for two states to be alike

// This lists the tables that aren't secret, so a new one belongs here unless it's a secret too.
spec fn differ_only_in_verdicts_inks_and_retirements(a: State, b: State) -> Bool {
  identical(a.names, b.names)
    and identical(a.invited_until, b.invited_until)
    and identical(a.couples, b.couples)
    and identical(a.handouts, b.handouts)
    and every key: (Text, SampleNumber) {
      a.samples.row(key)?.name == b.samples.row(key)?.name
        and a.samples.row(key)?.style == b.samples.row(key)?.style
    }
}

// The same samples are retired in both, too.
spec fn differ_only_in_verdicts_and_inks(a: State, b: State) -> Bool {
  differ_only_in_verdicts_inks_and_retirements(a, b) and identical(a.samples, b.samples)
}

// They have the same inks in what this client's couples hold, and the same verdicts of the client's
// own and samples that both like.
spec fn look_alike_to_client(a: State, b: State, user_id: Str) -> Bool {
  differ_only_in_verdicts_inks_and_retirements(a, b)
    and (every id: Text {
      if is_client(a, id, user_id) { held_swatches(a, id) == held_swatches(b, id) }
    })
    and every key: (Text, SampleNumber) {
      if is_client(a, key.0, user_id) {
        said(a, key.0, user_id, key.1) == said(b, key.0, user_id, key.1)
          and both_said_yes(a, key.0, key.1) == both_said_yes(b, key.0, key.1)
      }
    }
}

// They have the same list of inks for this calligrapher, and the same verdicts from their couples.
spec fn look_alike_to_calligrapher(a: State, b: State, user_id: Str) -> Bool {
  identical(a.inks.row(user_id), b.inks.row(user_id))
    and verdicts_look_alike_to_calligrapher(a, b, user_id)
}

// As above, but the calligrapher's own inks may differ.
spec fn verdicts_look_alike_to_calligrapher(a: State, b: State, user_id: Str) -> Bool {
  differ_only_in_verdicts_and_inks(a, b) and every key: VerdictKey {
    if is_calligrapher(a, key.0, user_id) { identical(a.verdicts.row(key), b.verdicts.row(key)) }
  }
}

// ## The functions that read verdicts
// These cover a later export only if it reads through them, in its caller's name. Each reads what a
// user can, changes one verdict in any way, and reads again.

// A verdict makes no difference to anyone but its couple and their calligrapher.
pub fn hidden_from_outsiders(
  edit db: State,
  user_id: Str,
  asked: VerdictKey,
  secret: VerdictKey,
  verdict: Verdict?,
) -> Bool fails nothing {
  claim result

  if db.couples.get(secret.0) is some(couple)
      and (user_id == couple.calligrapher_id
        or user_id == couple.first.id
        or user_id == couple.second.id) {
    return true
  }

  before = readable(db, user_id, asked)
  set_verdict(edit db, secret, verdict)
  before == readable(db, user_id, asked)
}

// It makes no difference to the client's partner either, unless they've said yes to that sample.
pub fn hidden_from_partner(
  edit db: State,
  user_id: Str,
  asked: VerdictKey,
  secret: VerdictKey,
  verdict: Verdict?,
) -> Bool fails nothing {
  claim result

  (couple_id, number, client_id) = secret
  if user_id == client_id or db.couples.get(couple_id)?.calligrapher_id == user_id { return true }
  viewer = access.viewer_for(db, user_id, couple_id) catch _ { return true }
  if access.verdict(db, viewer, user_id, number) == :yes { return true }
  before = readable(db, user_id, asked)
  set_verdict(edit db, secret, verdict)
  before == readable(db, user_id, asked)
}

// What the two functions that look inside verdicts tell this user, or none if they're refused.
fn readable(db: State, user_id: Str, asked: VerdictKey) -> (Verdict?, Bool)? {
  (couple_id, number, client_id) = asked
  viewer = access.viewer_for(db, user_id, couple_id) catch _ { return none }
  (access.verdict(db, viewer, client_id, number), access.both_like(db, viewer, number))
}

fn set_verdict(edit db: State, key: VerdictKey, verdict: Verdict?) {
  if verdict is some(given) {
    db.verdicts.put(key, Private(key.0, given))
  } else {
    db.verdicts.remove(key)
  }
}
