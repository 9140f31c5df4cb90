// What a calligrapher sees of their couples.
import server/backend { Staff }
import ../share/lettering { Sample }
import ./access
import ./couples { Details }
import ./state { State }

pub data Summary { key id: Text, details: Details }

export query list(calligrapher: Staff, db: State) -> List<Summary> {
  access.couples_of(db, calligrapher)
    .map(viewer => Summary { id: viewer.couple_id, details: Details.of(viewer.couple) })
}

pub data Report { details: Details, handed: List<Sample> }

export query report(calligrapher: Staff, db: State, id: Text) -> Report {
  viewer = access.as_calligrapher(db, calligrapher, id)
  Report { details: Details.of(viewer.couple), handed: access.handed(db, viewer) }
}
