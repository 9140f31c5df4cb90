// A calligrapher's book of numbered samples, which all of their couples are shown from.
import calls
import server/backend { Staff }
import ../share/lettering { Sample }
import ./access
import ./state { SavedSample, State }

export query list(calligrapher: Staff, db: State) -> List<Sample> { access.book(db, calligrapher) }

export mutation add(calligrapher: Staff, edit db: State, sample: Sample) {
  Sample { number, name, style } = sample
  if db.samples.has((calligrapher.id, number)) {
    fail calls.invalid("You already have a No. {number}.", field: "number")
  }

  db.samples.insert((calligrapher.id, number), SavedSample { name, style })
}
