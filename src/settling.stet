// Ending a review with the sample that a couple has chosen, and opening it again.
import calls { Seen }
import server/backend { Staff, Tx }
import ../share/lettering { Sample, SampleNumber }
import ./access
import ./facts { both_said_yes, is_calligrapher, is_held, is_open, is_retired }
import ./state { Couple, State }

// `is_warned` says that the calligrapher was told that the sample is retired, and went ahead.
export mutation settle(
  _: Staff,
  edit db: State,
  edit tx: Tx,
  id: Text,
  seen: Seen<Sample>,
  is_warned: Bool = false,
) {
  claim succeeds
    == (is_calligrapher(old db, id, tx.user_id)
      and is_open(old db, id)
      and is_held(old db, id, seen.value)
      and both_said_yes(old db, id, seen.value.number)
      and (is_warned or not is_retired(old db, tx.user_id, seen.value.number)))
  claim if succeeds { db.couples.row(id)?.chosen == seen.value.number }

  viewer = access.as_calligrapher(db, tx.user_id, id)
  check_is_open(viewer.couple)
  number = seen.value.number
  seen.check_unchanged(access.handed_sample(db, viewer, number))
  if not access.both_like(db, viewer, number) {
    fail calls.invalid("They can only settle on No. {number} while they both say yes to it.")
  }

  if access.sample(db, tx.user_id, number).is_retired and not is_warned {
    fail calls.invalid(
      "No. {number} has been retired. Press again if you still want to settle on it."
    )
  }

  db.couples.put(id, Couple { ..viewer.couple, chosen: number })
}

// `number` is the choice that the calligrapher saw, so that a late call can't undo a newer one.
export mutation reopen(_: Staff, edit db: State, edit tx: Tx, id: Text, number: SampleNumber) {
  claim succeeds
    == (is_calligrapher(old db, id, tx.user_id) and (old db).couples.row(id)?.chosen == number)
  claim if succeeds { is_open(db, id) }

  couple = access.as_calligrapher(db, tx.user_id, id).couple
  if couple.chosen != number {
    fail calls.invalid("They're no longer settled on No. {number}.")
  }

  db.couples.put(id, Couple { ..couple, chosen: none })
}

pub fn check_is_open(couple: Couple) {
  if couple.chosen is some(number) {
    fail calls.invalid(
      "This review is settled on No. {number}. The calligrapher has to reopen it first."
    )
  }
}
