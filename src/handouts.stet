// Handing a couple a sample, and taking one back.
import calls { Seen }
import server/backend { Staff, Tx }
import ../share/lettering { Sample, SampleNumber }
import ./access
import ./facts { is_calligrapher, is_held, is_in_book, is_marked, is_open, is_unseen }
import ./settling
import ./state { Handout, State }

// The calligrapher chose by the sample's features, so this is refused if those have been corrected.
export mutation hand_over(_: Staff, edit db: State, edit tx: Tx, id: Text, seen: Seen<Sample>) {
  claim succeeds
    == (may_hand_over(old db, tx.user_id, id, [seen.value.number])
      and is_in_book(old db, id, seen.value))
  claim if succeeds { gained_just(old db, db, id, [seen.value.number]) }

  number = seen.value.number
  seen.check_unchanged(access.sample(db, tx.user_id, number).numbered(number))
  add_handouts(edit db, tx.user_id, id, [number])
}

// These go by the numbers on the paper. If any is refused, none is handed over.
export mutation hand_over_several(
  _: Staff,
  edit db: State,
  edit tx: Tx,
  id: Text,
  numbers: List<SampleNumber>,
) {
  claim succeeds == (numbers.size > 0 and may_hand_over(old db, tx.user_id, id, numbers))
  claim if succeeds { gained_just(old db, db, id, numbers) }

  if numbers.is_empty() {
    fail calls.invalid("Pick at least one sample.", field: "numbers")
  }

  add_handouts(edit db, tx.user_id, id, numbers)
}

fn add_handouts(edit db: State, calligrapher_id: Str, couple_id: Str, numbers: [SampleNumber]) {
  claim succeeds == may_hand_over(old db, calligrapher_id, couple_id, numbers)
  claim if succeeds { gained_just(old db, db, couple_id, numbers) }

  settling.check_is_open(access.as_calligrapher(db, calligrapher_id, couple_id).couple)
  for done, number in numbers {
    // So far, this has only given this couple samples that are in the book and aren't retired.
    invariant every key: (Text, SampleNumber) {
      db.handouts.row(key) == (old db).handouts.row(key)
        or (key.0 == couple_id
          and db.handouts.row(key) == Handout { calligrapher_id }
          and db.samples.row((calligrapher_id, key.1))?.is_retired == false)
    }

    invariant may_hand_over(old db, calligrapher_id, couple_id, numbers[..done])
    invariant gained_just(old db, db, couple_id, numbers[..done])

    if db.handouts.has((couple_id, number)) {
      fail calls.invalid("They already have No. {number}.")
    }

    if access.sample(db, calligrapher_id, number).is_retired {
      fail calls.invalid("No. {number} has been retired.")
    }

    db.handouts.insert((couple_id, number), Handout { calligrapher_id })
  }
}

export mutation take_back(_: Staff, edit db: State, edit tx: Tx, id: Text, number: SampleNumber) {
  _ = access.as_calligrapher(db, tx.user_id, id)
  if has_verdict(db, id, number) {
    fail calls.invalid("No. {number} has been marked, so it stays in their review.")
  }

  db.handouts.remove((id, number))
}

// A sample that either of them has marked stays with the couple, even when it's withdrawn.
pub fn has_verdict(db: State, couple_id: Str, number: SampleNumber) -> Bool {
  claim result == is_marked(db, couple_id, number)

  db.verdicts.count_under((couple_id, number)) > 0
}

// What the findings say doesn't come into this, since a sample that's ruled out may still be shown.
spec fn may_hand_over(db: State, user_id: Str, couple_id: Str, numbers: [SampleNumber]) -> Bool {
  is_calligrapher(db, couple_id, user_id)
    and is_open(db, couple_id)
    and every i, number in numbers {
      is_unseen(db, couple_id, number) and every j in 0..i { numbers[j] != number }
    }
}

// Whether this couple now holds these samples too, and that's all that has changed hands.
spec fn gained_just(before: State, after: State, couple_id: Str, numbers: [SampleNumber]) -> Bool {
  every key: (Text, SampleNumber) {
    (after.handouts.row(key) is not none)
      == (before.handouts.row(key) is not none or (key.0 == couple_id and numbers.has(key.1)))
  }
}
