// Handing a couple a sample, and taking one back.
import calls { Seen }
import server/backend { Staff }
import ../share/lettering { Sample, SampleNumber }
import ./access
import ./settling
import ./state { Handout, State }

// The calligrapher chose by the sample's features, so this is refused if those have been corrected.
export mutation hand_over(calligrapher: Staff, edit db: State, id: Text, seen: Seen<Sample>) {
  settling.check_is_open(access.as_calligrapher(db, calligrapher, id).couple)
  number = seen.value.number
  saved = access.sample(db, calligrapher, number)
  seen.check_unchanged(saved.numbered(number))
  if db.handouts.has((id, number)) { fail calls.invalid("They already have No. {number}.") }
  if saved.is_retired { fail calls.invalid("No. {number} has been retired.") }
  db.handouts.insert((id, number), Handout { calligrapher_id: calligrapher.id })
}

export mutation take_back(calligrapher: Staff, edit db: State, id: Text, number: SampleNumber) {
  _ = access.as_calligrapher(db, calligrapher, id)
  if db.verdicts.count_under((id, number)) > 0 {
    fail calls.invalid("No. {number} has been marked, so it stays in their review.")
  }

  db.handouts.remove((id, number))
}
