// A calligrapher's book of numbered samples, which all of their couples are shown from.
import calls { Edit, Seen }
import server/backend { Staff, Tx }
import ../share/lettering { Sample, SampleNumber, Swatch }
import ./access
import ./classics
import ./facts { is_calligrapher, is_marked, listed_swatches }
import ./handouts
import ./state { SavedSample, State }

pub data BookEntry { sample: Sample, swatch: Swatch, is_retired: Bool, holder_count: Int }

export query list(calligrapher: Staff, db: State) -> List<BookEntry> {
  // Whatever their role, they see their own samples as they were saved, and nobody else's.
  claim succeeds and every it in result {
    db.samples.row((calligrapher.id, it.sample.number))
      == SavedSample { name: it.sample.name, style: it.sample.style, is_retired: it.is_retired }
  }

  claim succeeds and every it in result {
    it.swatch.ink == it.sample.style.ink and listed_swatches(db, calligrapher.id).has(it.swatch)
  }

  claim succeeds and every number: SampleNumber {
    if db.samples.row((calligrapher.id, number)) is not none {
      any it in result { it.sample.number == number }
    }
  }

  swatches = access.palette(db, calligrapher.id).swatches
  access.book(db, calligrapher.id).map(row => BookEntry {
    sample: row.sample,
    swatch: lettering.swatch_of(swatches, row.sample.style.ink),
    is_retired: row.is_retired,
    holder_count: db.holder_count(calligrapher.id, row.sample.number),
  })
}

export mutation add(_: Staff, edit db: State, edit tx: Tx, sample: Sample) {
  Sample { number, name, style } = sample
  if db.samples.has((tx.user_id, number)) {
    fail calls.invalid("You already have a No. {number}.", field: "number")
  }

  access.check_has_ink(db, tx.user_id, style.ink)
  db.samples.insert((tx.user_id, number), SavedSample { name, style })
}

export mutation add_classics(_: Staff, edit db: State, edit tx: Tx) {
  if not access.book(db, tx.user_id).is_empty() {
    fail calls.invalid("The classics can only be added to an empty book.")
  }

  for sample in classics.samples {
    db.samples.put((tx.user_id, sample.number), SavedSample {
      name: sample.name,
      style: sample.style,
    })
  }
}

// A sample keeps its number, since that's written on the paper.
export mutation correct(
  _: Staff,
  edit db: State,
  edit tx: Tx,
  number: SampleNumber,
  change: Edit<Sample>,
) -> Sample {
  saved = access.sample(db, tx.user_id, number)
  Sample { name, style, .. } = change.over(saved.numbered(number))
  access.check_has_ink(db, tx.user_id, style.ink)
  db.samples.put((tx.user_id, number), SavedSample { ..saved, name, style })
  Sample { number, name, style }
}

export mutation set_retired(
  _: Staff,
  edit db: State,
  edit tx: Tx,
  number: SampleNumber,
  is_retired: Bool,
) {
  // Only that mark changes, which src/secrecy.stet shows that no review depends on.
  spec own = ((old tx).user_id, number)
  claim succeeds == ((old db).samples.row(own) is not none)
  claim if succeeds and (old db).samples.row(own) is some(was) {
    db.samples.row(own) == SavedSample { name: was.name, style: was.style, is_retired }
  }

  claim identical(db, State { ..old db, samples: db.samples })
    and db.samples.differs_only_at((old db).samples, own)

  saved = access.sample(db, tx.user_id, number)
  db.samples.put((tx.user_id, number), SavedSample { ..saved, is_retired })
}

// How many couples a sample was taken back from, and how many keep it.
pub data Withdrawal { taken_from: Int, kept_by: Int }

// Retires a sample and takes it back. A couple who have marked it keep it, since their verdicts,
// their findings and perhaps their choice rest on it.
export mutation withdraw(_: Staff, edit db: State, edit tx: Tx, seen: Seen<Sample>) -> Withdrawal {
  spec own = ((old tx).user_id, seen.value.number)
  claim succeeds
    == ((old db).samples.row(own) is some(was)
      and was.name == seen.value.name
      and was.style == seen.value.style)
  claim if fails { identical(db, old db) }
  claim if succeeds {
    db.samples.row(own)
        == SavedSample { name: seen.value.name, style: seen.value.style, is_retired: true }
      and db.samples.differs_only_at((old db).samples, own)
      and is_withdrawn(old db, db, tx.user_id, seen.value.number)
      and result.taken_from == (old db).handouts.size() - db.handouts.size()
  }

  // Nobody loses a verdict, a choice or an ink, or a sample that they've answered.
  claim identical(db, State { ..old db, samples: db.samples, handouts: db.handouts })
  claim every key: (Text, SampleNumber) {
    if is_marked(old db, key.0, key.1) { db.handouts.row(key) == (old db).handouts.row(key) }
  }

  number = seen.value.number
  saved = access.sample(db, tx.user_id, number)
  seen.check_unchanged(saved.numbered(number))
  db.samples.put((tx.user_id, number), SavedSample { ..saved, is_retired: true })

  holders = access.holders(db, tx.user_id, number)
  unmarked = holders.filter(id => not handouts.has_verdict(db, id, number))
  for done, id in unmarked {
    invariant db.handouts.size() == (old db).handouts.size() - done
    invariant every key: (Text, SampleNumber) {
      if key.1 == number and unmarked[..done].has(key.0) {
        db.handouts.row(key) is none
      } else {
        db.handouts.row(key) == (old db).handouts.row(key)
      }
    }

    db.handouts.remove((id, number))
  }

  Withdrawal { taken_from: unmarked.size, kept_by: holders.size - unmarked.size }
}

export mutation delete(_: Staff, edit db: State, edit tx: Tx, seen: Seen<Sample>) {
  number = seen.value.number
  seen.check_unchanged(access.sample(db, tx.user_id, number).numbered(number))
  if db.holder_count(tx.user_id, number) > 0 {
    fail calls.invalid("A couple has been handed No. {number}, so retire it instead.")
  }

  db.samples.remove((tx.user_id, number))
}

// Whether the calligrapher's couples who hadn't marked this sample are now without it, and that's
// all that has changed hands.
spec fn is_withdrawn(before: State, after: State, user_id: Str, number: SampleNumber) -> Bool {
  every key: (Text, SampleNumber) {
    if key.1 == number
        and is_calligrapher(before, key.0, user_id)
        and not is_marked(before, key.0, number) {
      after.handouts.row(key) is none
    } else {
      after.handouts.row(key) == before.handouts.row(key)
    }
  }
}
