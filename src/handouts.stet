// Handing a couple a sample, and taking one back.
import calls { Seen }
import server/backend { Staff }
import ../share/lettering { Sample, SampleNumber }
import ./access
import ./settling
import ./state { Handout, State }

// The calligrapher chose by the sample's features, so this is refused if those have been corrected.
export mutation hand_over(calligrapher: Staff, edit db: State, id: Text, seen: Seen<Sample>) {
  number = seen.value.number
  seen.check_unchanged(access.sample(db, calligrapher, number).numbered(number))
  add_handout(calligrapher, edit db, id, number)
}

// These go by the numbers on the paper. If any is refused, none is handed over.
export mutation hand_over_several(
  calligrapher: Staff,
  edit db: State,
  id: Text,
  numbers: List<SampleNumber>,
) {
  if numbers.is_empty() {
    fail calls.invalid("Pick at least one sample.", field: "numbers")
  }

  for number in numbers { add_handout(calligrapher, edit db, id, number) }
}

fn add_handout(calligrapher: Staff, edit db: State, couple_id: Str, number: SampleNumber) {
  settling.check_is_open(access.as_calligrapher(db, calligrapher, couple_id).couple)
  if db.handouts.has((couple_id, number)) { fail calls.invalid("They already have No. {number}.") }
  if access.sample(db, calligrapher, number).is_retired {
    fail calls.invalid("No. {number} has been retired.")
  }

  db.handouts.insert((couple_id, number), Handout { calligrapher_id: calligrapher.id })
}

export mutation take_back(calligrapher: Staff, edit db: State, id: Text, number: SampleNumber) {
  _ = access.as_calligrapher(db, calligrapher, id)
  if db.verdicts.count_under((id, number)) > 0 {
    fail calls.invalid("No. {number} has been marked, so it stays in their review.")
  }

  db.handouts.remove((id, number))
}
