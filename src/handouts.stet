// Handing a couple a sample, and taking one back.
import calls { Seen }
import server/backend { Staff, Tx }
import ../share/lettering { Sample, SampleNumber }
import ./access
import ./settling
import ./state { Handout, State }

// The calligrapher chose by the sample's features, so this is refused if those have been corrected.
export mutation hand_over(_: Staff, edit db: State, edit tx: Tx, id: Text, seen: Seen<Sample>) {
  number = seen.value.number
  seen.check_unchanged(access.sample(db, tx.user_id, number).numbered(number))
  add_handouts(edit db, tx.user_id, id, [number])
}

// These go by the numbers on the paper. If any is refused, none is handed over.
export mutation hand_over_several(
  _: Staff,
  edit db: State,
  edit tx: Tx,
  id: Text,
  numbers: List<SampleNumber>,
) {
  if numbers.is_empty() {
    fail calls.invalid("Pick at least one sample.", field: "numbers")
  }

  add_handouts(edit db, tx.user_id, id, numbers)
}

fn add_handouts(edit db: State, calligrapher_id: Str, couple_id: Str, numbers: [SampleNumber]) {
  settling.check_is_open(access.as_calligrapher(db, calligrapher_id, couple_id).couple)
  for number in numbers {
    // So far, this has only given this couple samples that are in the book and aren't retired.
    invariant every key: (Text, SampleNumber) {
      db.handouts.row(key) == (old db).handouts.row(key)
        or (key.0 == couple_id
          and db.handouts.row(key) == Handout { calligrapher_id }
          and db.samples.row((calligrapher_id, key.1))?.is_retired == false)
    }

    if db.handouts.has((couple_id, number)) {
      fail calls.invalid("They already have No. {number}.")
    }

    if access.sample(db, calligrapher_id, number).is_retired {
      fail calls.invalid("No. {number} has been retired.")
    }

    db.handouts.insert((couple_id, number), Handout { calligrapher_id })
  }
}

export mutation take_back(_: Staff, edit db: State, edit tx: Tx, id: Text, number: SampleNumber) {
  _ = access.as_calligrapher(db, tx.user_id, id)
  if db.verdicts.count_under((id, number)) > 0 {
    fail calls.invalid("No. {number} has been marked, so it stays in their review.")
  }

  db.handouts.remove((id, number))
}
