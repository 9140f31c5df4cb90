// Who may see and do what. Queries and mutations get their rows from these functions, and don't
// test the user themselves.
import calls
import server/backend { Staff }
import ../share/lettering { Sample }
import ./roles { Role }
import ./state { State }

pub fn check_is_admin(staff: Staff) {
  if staff.role < Role.admin.rank() { fail calls.forbidden("Only an admin can manage accounts.") }
}

// A calligrapher's own samples, in the order of their numbers.
pub fn book(db: State, calligrapher: Staff) -> List<Sample> {
  db.samples.all().under(calligrapher.id).map(row => {
    Sample { number: row.key().1, name: row.value().name, style: row.value().style }
  })
}
