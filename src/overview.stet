// What a calligrapher sees of their couples.
import server/backend { Staff }
import ./access
import ./couples { Details }
import ./state { State }

pub data Summary { key id: Text, details: Details }

export query list(calligrapher: Staff, db: State) -> List<Summary> {
  access.couples_of(db, calligrapher)
    .map(viewer => Summary { id: viewer.couple_id, details: Details.of(viewer.couple) })
}

pub data Report { details: Details }

export query report(calligrapher: Staff, db: State, id: Text) -> Report {
  Report { details: Details.of(access.as_calligrapher(db, calligrapher, id).couple) }
}
