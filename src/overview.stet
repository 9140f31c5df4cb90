// What a calligrapher sees of their couples. Findings are worked out afresh for each reply, so they
// always agree with the verdicts.
import server/backend { Staff }
import ../share/lettering { Sample, Verdict }
import ./access { Viewer }
import ./couples { Details }
import ./state { State }
import ./taste { Taste }

// A sample that the couple holds, with each one's verdict.
pub data Handed { sample: Sample, first: Verdict?, second: Verdict? }

pub data Summary { key id: Text, details: Details }

pub data Report { id: Text, details: Details, handed: List<Handed>, first: Taste, second: Taste }

export query list(calligrapher: Staff, db: State) -> List<Summary> {
  access.couples_of(db, calligrapher).map(viewer => {
    Summary { id: viewer.couple_id, details: Details.of(viewer.couple) }
  })
}

export query report(calligrapher: Staff, db: State, id: Text) -> Report {
  viewer = access.as_calligrapher(db, calligrapher, id)
  first = Taste.of(access.answers(db, viewer, viewer.couple.first.id))
  second = Taste.of(access.answers(db, viewer, viewer.couple.second.id))
  Report {
    id,
    details: Details.of(viewer.couple),
    handed: with_verdicts(db, viewer),
    first,
    second,
  }
}

fn with_verdicts(db: State, viewer: Viewer) -> List<Handed> {
  access.handed(db, viewer).map(sample => Handed {
    sample,
    first: access.verdict(db, viewer, viewer.couple.first.id, sample.number),
    second: access.verdict(db, viewer, viewer.couple.second.id, sample.number),
  })
}
