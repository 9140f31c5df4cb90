// Who may see and do what. Queries and mutations get their rows from these functions, and don't
// test the user themselves.
import calls
import server/backend { Staff }
import ../share/lettering { Sample, SampleNumber }
import ./roles { Role }
import ./state { Couple, SavedSample, State }

pub fn check_is_admin(staff: Staff) {
  if staff.role < Role.admin.rank() { fail calls.forbidden("Only an admin can manage accounts.") }
}

// ## Samples

// A calligrapher's own samples, in the order of their numbers.
pub fn book(db: State, calligrapher: Staff) -> List<(SampleNumber, SavedSample)> {
  db.samples.all().under(calligrapher.id).map(row => (row.key().1, row.value()))
}

pub fn sample(db: State, calligrapher: Staff, number: SampleNumber) -> SavedSample {
  db.samples.get((calligrapher.id, number))
    else fail calls.not_found("Your book has no No. {number}.")
}

// ## Couples

// Someone who may look at one couple's review. Only this module can make one.
pub check Viewer { pub readonly couple_id: Text, pub readonly couple: Couple }

// A stranger can't tell another's couple from one that doesn't exist.
const no_such_couple = "That review doesn't exist, or isn't yours."

pub fn as_calligrapher(db: State, calligrapher: Staff, couple_id: Str) -> Viewer {
  couple = db.couples.get(couple_id) else fail calls.not_found(no_such_couple)
  if couple.calligrapher_id != calligrapher.id { fail calls.not_found(no_such_couple) }
  Viewer { couple_id, couple }
}

pub fn couples_of(db: State, calligrapher: Staff) -> List<Viewer> {
  ids = db.couples.all_with_key(it => it.calligrapher, calligrapher.id).keys()
  ids.map(id => as_calligrapher(db, calligrapher, id))
}

// The samples that the couple holds, in the order of their numbers.
pub fn handed(db: State, viewer: Viewer) -> List<Sample> {
  db.handouts.all().under(viewer.couple_id).keys().map(((_, number)) => {
    saved =
      db.samples.get((viewer.couple.calligrapher_id, number)) else panic("a held sample stays")
    saved.numbered(number)
  })
}
