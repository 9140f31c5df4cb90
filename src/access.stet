// Who may see and do what. Queries and mutations get their rows from these functions, and don't
// test the user themselves.
import calls
import server/backend { Staff }
import ../share/lettering { SampleNumber }
import ./roles { Role }
import ./state { SavedSample, State }

pub fn check_is_admin(staff: Staff) {
  if staff.role < Role.admin.rank() { fail calls.forbidden("Only an admin can manage accounts.") }
}

// A calligrapher's own samples, in the order of their numbers.
pub fn book(db: State, calligrapher: Staff) -> List<(SampleNumber, SavedSample)> {
  db.samples.all().under(calligrapher.id).map(row => (row.key().1, row.value()))
}

pub fn sample(db: State, calligrapher: Staff, number: SampleNumber) -> SavedSample {
  db.samples.get((calligrapher.id, number))
    else fail calls.not_found("Your book has no No. {number}.")
}
