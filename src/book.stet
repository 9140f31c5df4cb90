// A calligrapher's book of numbered samples, which all of their couples are shown from.
import calls { Edit, Seen }
import server/backend { Staff }
import ../share/lettering { Sample, SampleNumber }
import ./access
import ./classics
import ./state { SavedSample, State }

pub data BookEntry { sample: Sample, is_retired: Bool, holder_count: Int }

export query list(calligrapher: Staff, db: State) -> List<BookEntry> {
  access.book(db, calligrapher).map(((number, saved)) => {
    BookEntry {
      sample: saved.numbered(number),
      is_retired: saved.is_retired,
      holder_count: db.holder_count(calligrapher.id, number),
    }
  })
}

export mutation add(calligrapher: Staff, edit db: State, sample: Sample) {
  Sample { number, name, style } = sample
  if db.samples.has((calligrapher.id, number)) {
    fail calls.invalid("You already have a No. {number}.", field: "number")
  }

  db.samples.insert((calligrapher.id, number), SavedSample { name, style })
}

export mutation add_classics(calligrapher: Staff, edit db: State) {
  if not access.book(db, calligrapher).is_empty() {
    fail calls.invalid("The classics can only be added to an empty book.")
  }

  for sample in classics.samples {
    db.samples.put((calligrapher.id, sample.number), SavedSample {
      name: sample.name,
      style: sample.style,
    })
  }
}

// A sample keeps its number, since that's written on the paper.
export mutation correct(
  calligrapher: Staff,
  edit db: State,
  number: SampleNumber,
  change: Edit<Sample>,
) -> Sample {
  saved = access.sample(db, calligrapher, number)
  Sample { name, style, .. } = change.over(saved.numbered(number))
  db.samples.put((calligrapher.id, number), SavedSample { ..saved, name, style })
  Sample { number, name, style }
}

export mutation set_retired(
  calligrapher: Staff,
  edit db: State,
  number: SampleNumber,
  is_retired: Bool,
) {
  saved = access.sample(db, calligrapher, number)
  db.samples.put((calligrapher.id, number), SavedSample { ..saved, is_retired })
}

export mutation delete(calligrapher: Staff, edit db: State, seen: Seen<Sample>) {
  number = seen.value.number
  seen.check_unchanged(access.sample(db, calligrapher, number).numbered(number))
  if db.holder_count(calligrapher.id, number) > 0 {
    fail calls.invalid("A couple has been handed No. {number}, so retire it instead.")
  }

  db.samples.remove((calligrapher.id, number))
}
