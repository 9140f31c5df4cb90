// Proofs that a verdict stays secret. Nothing calls these. Each reads what a user can, changes one
// verdict in any way, and reads again. access.tests compares whole replies in the same way.
import server/private_rows { Private }
import ../share/lettering { Verdict }
import ./access
import ./state { State, VerdictKey }

// A verdict makes no difference to anyone but its couple and their calligrapher.
pub fn hidden_from_outsiders(
  edit db: State,
  user_id: Str,
  asked: VerdictKey,
  secret: VerdictKey,
  verdict: Verdict?,
) -> Bool fails nothing {
  claim result

  if db.couples.get(secret.0) is some(couple)
      and (user_id == couple.calligrapher_id
        or user_id == couple.first.id
        or user_id == couple.second.id) {
    return true
  }

  before = readable(db, user_id, asked)
  set_verdict(edit db, secret, verdict)
  before == readable(db, user_id, asked)
}

// It makes no difference to the client's partner either, unless they've said yes to that sample.
pub fn hidden_from_partner(
  edit db: State,
  user_id: Str,
  asked: VerdictKey,
  secret: VerdictKey,
  verdict: Verdict?,
) -> Bool fails nothing {
  claim result

  (couple_id, number, client_id) = secret
  if user_id == client_id or db.couples.get(couple_id)?.calligrapher_id == user_id { return true }
  viewer = access.viewer_for(db, user_id, couple_id) catch _ { return true }
  if access.verdict(db, viewer, user_id, number) == :yes { return true }
  before = readable(db, user_id, asked)
  set_verdict(edit db, secret, verdict)
  before == readable(db, user_id, asked)
}

// What the two functions that look inside verdicts tell this user, or none if they're refused.
fn readable(db: State, user_id: Str, asked: VerdictKey) -> (Verdict?, Bool)? {
  (couple_id, number, client_id) = asked
  viewer = access.viewer_for(db, user_id, couple_id) catch _ { return none }
  (access.verdict(db, viewer, client_id, number), access.both_like(db, viewer, number))
}

fn set_verdict(edit db: State, key: VerdictKey, verdict: Verdict?) {
  if verdict is some(given) {
    db.verdicts.put(key, Private(key.0, given))
  } else {
    db.verdicts.remove(key)
  }
}
