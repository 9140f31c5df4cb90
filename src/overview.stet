// What a calligrapher sees of their couples. Findings are worked out afresh for each reply, so they
// always agree with the verdicts.
import server/backend { Staff }
import ../share/lettering { Sample, SampleNumber, Style, Verdict }
import ./access { Viewer }
import ./couples { Details }
import ./shortlist { Evidence, Shortlist }
import ./state { SavedSample, State }
import ./taste { Taste }

// A sample that the couple holds, with each one's verdict.
pub data Handed { sample: Sample, first: Verdict?, second: Verdict?, both_like: Bool }

pub data Summary {
  id: Text,
  details: Details,
  handed_count: Int,
  first_to_mark: Int,
  second_to_mark: Int,
  both_like: List<Sample>,
  chosen: Sample?,
}

// `to_letter` is for when the shortlist has no next one. `free_number` is none if the book is full.
pub data Report {
  id: Text,
  details: Details,
  handed: List<Handed>,
  first: Taste,
  second: Taste,
  shortlist: Shortlist,
  to_letter: Style?,
  free_number: SampleNumber?,
  chosen: Sample?,
}

export query list(calligrapher: Staff, db: State) -> List<Summary> {
  access.couples_of(db, calligrapher).map(viewer => summary_of(db, viewer))
}

fn summary_of(db: State, viewer: Viewer) -> Summary {
  proved require viewer.is_current(db)

  handed = with_verdicts(db, viewer)
  Summary {
    id: viewer.couple_id,
    details: Details.of(viewer.couple),
    handed_count: handed.size,
    first_to_mark: handed.count(it => it.first is none),
    second_to_mark: handed.count(it => it.second is none),
    both_like: handed.filter(it => it.both_like).map(it => it.sample),
    chosen: access.chosen(db, viewer),
  }
}

export query report(calligrapher: Staff, db: State, id: Text) -> Report {
  viewer = access.as_calligrapher(db, calligrapher.id, id)
  handed = with_verdicts(db, viewer)
  first = Taste.of(access.answers(db, viewer, viewer.couple.first.id))
  second = Taste.of(access.answers(db, viewer, viewer.couple.second.id))
  evidence = Evidence { handed: handed.map(it => it.sample.style), first, second }
  book = access.book(db, calligrapher.id)
  shortlist = Shortlist.of(unseen(book, handed), evidence)
  to_letter = if shortlist.next is none { evidence.style_to_letter() } else { none }
  Report {
    id,
    details: Details.of(viewer.couple),
    handed,
    first,
    second,
    shortlist,
    to_letter,
    free_number: lettering.next_number(book.map(entry => entry.0)),
    chosen: access.chosen(db, viewer),
  }
}

fn unseen(book: [(SampleNumber, SavedSample)], handed: [Handed]) -> List<Sample> {
  seen = Set.of(handed.map(it => it.sample.number))
  book
    .filter(((number, saved)) => not saved.is_retired and not seen.has(number))
    .map(((number, saved)) => saved.numbered(number))
}

fn with_verdicts(db: State, viewer: Viewer) -> List<Handed> {
  proved require viewer.is_current(db)

  access.handed(db, viewer).map(sample => Handed {
    sample,
    first: access.verdict(db, viewer, viewer.couple.first.id, sample.number),
    second: access.verdict(db, viewer, viewer.couple.second.id, sample.number),
    both_like: access.both_like(db, viewer, sample.number),
  })
}
