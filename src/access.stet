// Who may see and do what. Queries and mutations get their rows from these functions, and don't
// test the user themselves. An export that takes `Staff` is only for calligraphers. If it's a
// mutation, it passes `tx.user_id` here, since that's who the proofs of the rules know it's for.
import calls
import server/backend { Staff, User }
import server/private_rows { Reader }
import ../share/lettering { Ink, Palette, Sample, SampleNumber, Swatch, Verdict }
import ./facts {
  held_swatches, listed_swatches, are_answers, are_held, both_said_yes, is_calligrapher, is_choice,
  is_client, is_palette_of, said,
}
import ./roles { Role }
import ./state { Couple, SavedSample, State }
import ./taste { Answer }

pub fn check_is_admin(staff: Staff) {
  if staff.role < Role.admin.rank() { fail calls.forbidden("Only an admin can manage accounts.") }
}

// ## Inks

pub fn palette(db: State, calligrapher_id: Str) -> Palette {
  claim is_palette_of(db, calligrapher_id, result)

  list = db.ink_list(calligrapher_id)
  Palette { swatches: list.swatches(), in_use: list.in_use() }
}

// Another calligrapher's ink can't be told from one that has been deleted. One that's set aside
// passes, since a form may have been open before that.
pub fn check_has_ink(db: State, calligrapher_id: Str, ink: Ink) {
  if not db.ink_list(calligrapher_id).has(ink) {
    fail calls.invalid("That ink is no longer in your list, so choose another.", field: "style.ink")
  }
}

// The inks of these samples, in the list's order. That's all that a client is told of the list.
pub fn swatches_for(db: State, viewer: Viewer, samples: [Sample]) -> List<Swatch> {
  claim result
    == listed_swatches(db, viewer.couple.calligrapher_id)
      .filter(it => any sample in samples { sample.style.ink == it.ink })
  claim if viewer.is_current(db) and are_held(db, viewer.couple_id, samples) {
    result == held_swatches(db, viewer.couple_id)
  }

  swatches = db.ink_list(viewer.couple.calligrapher_id).swatches()
  prove if viewer.is_current(db) and are_held(db, viewer.couple_id, samples) {
    every ink: Ink {
      facts.holds_ink(db, viewer.couple_id, ink) == samples.any(it => it.style.ink == ink)
    }
  }

  swatches.filter(it => samples.any(sample => sample.style.ink == it.ink))
}

// ## Samples

pub data BookRow { sample: Sample, is_retired: Bool }

// A calligrapher's own samples, in the order of their numbers.
pub fn book(db: State, calligrapher_id: Str) -> List<BookRow> {
  claim every it in result {
    db.samples.row((calligrapher_id, it.sample.number))
      == SavedSample { name: it.sample.name, style: it.sample.style, is_retired: it.is_retired }
  }

  claim every number: SampleNumber {
    if db.samples.row((calligrapher_id, number)) is not none {
      any it in result { it.sample.number == number }
    }
  }

  rows = db.samples.all().under(calligrapher_id).to_list()
  rows.map((((_, number), saved)) => BookRow {
    sample: saved.numbered(number),
    is_retired: saved.is_retired,
  })
}

pub fn sample(db: State, calligrapher_id: Str, number: SampleNumber) -> SavedSample {
  db.samples.get((calligrapher_id, number))
    else fail calls.not_found("Your book has no No. {number}.")
}

// ## Couples

// Someone who may look at one couple's review. Only this module can make one, or use its reader.
pub check Viewer {
  pub readonly id: Text,
  pub readonly couple_id: Text,
  pub readonly couple: Couple,
  reader: Reader,
}

// A viewer has a copy of the couple, which a later edit would leave out of date.
pub spec fn Viewer.is_current(self, db: State) -> Bool {
  db.couples.row(@couple_id) == @couple and @reader.owner == @couple_id
}

// A stranger can't tell another's couple from one that doesn't exist.
const no_such_couple = "That review doesn't exist, or isn't yours."

pub fn viewer_for(db: State, user_id: Str, couple_id: Str) -> Viewer {
  // A couple's verdicts are opened for just three people.
  claim succeeds
    == (db.couples.row(couple_id) is some(saved)
      and (user_id == saved.calligrapher_id
        or user_id == saved.first.id
        or user_id == saved.second.id))
  claim if succeeds {
    result.id == user_id
      and result.couple_id == couple_id
      and result.reader.owner == couple_id
      and db.couples.row(couple_id) == result.couple
  }

  couple = db.couples.get(couple_id) else fail calls.not_found(no_such_couple)
  if user_id != couple.calligrapher_id and not couple.has_client(user_id) {
    fail calls.not_found(no_such_couple)
  }

  Viewer { id: user_id, couple_id, couple, reader: private_rows.read_as(couple_id) }
}

pub fn as_calligrapher(db: State, user_id: Str, couple_id: Str) -> Viewer {
  viewer = viewer_for(db, user_id, couple_id)
  if viewer.id != viewer.couple.calligrapher_id {
    fail calls.forbidden("Only your calligrapher can do that.")
  }

  viewer
}

pub fn as_client(db: State, user: User, couple_id: Str) -> Viewer {
  viewer = viewer_for(db, user.id, couple_id)
  if not viewer.couple.has_client(user.id) {
    fail calls.forbidden("Only the couple can give verdicts.")
  }

  viewer
}

pub fn couples_of(db: State, calligrapher: Staff) -> List<Viewer> {
  claim succeeds and every it in result {
    it.is_current(db) and it.id == calligrapher.id and is_calligrapher(db, it.couple_id, it.id)
  }

  claim succeeds and every id: Text {
    if is_calligrapher(db, id, calligrapher.id) {
      any it in result { it.couple_id == id }
    }
  }

  ids = db.couples.all_with_key(it => it.calligrapher, calligrapher.id).keys()
  ids.map(id => as_calligrapher(db, calligrapher.id, id))
}

pub fn reviews_of(db: State, user: User) -> List<Viewer> {
  claim succeeds and every it in result {
    it.is_current(db) and it.id == user.id and is_client(db, it.couple_id, it.id)
  }

  claim succeeds and every id: Text {
    if is_client(db, id, user.id) {
      any it in result { it.couple_id == id }
    }
  }

  ids = db.couples.all_with_key(it => it.client, user.id).keys()
  ids.map(id => as_client(db, user, id))
}

// The ids of the calligrapher's own couples who hold one of their samples.
pub fn holders(db: State, calligrapher_id: Str, number: SampleNumber) -> List<Text> {
  claim every id: Text {
    result.has(id)
      == (is_calligrapher(db, id, calligrapher_id) and db.handouts.row((id, number)) is not none)
  }

  claim every i, id in result {
    every j in 0..i { result[j] != id }
  }

  ids = db.couples.all_with_key(it => it.calligrapher, calligrapher_id).keys()
  ids.filter(id => db.handouts.has((id, number)))
}

// The samples that the couple holds, in the order of their numbers.
pub fn handed(db: State, viewer: Viewer) -> List<Sample> {
  proved require viewer.is_current(db)
  claim succeeds and are_held(db, viewer.couple_id, result)

  // This is for the proof of secrecy.
  claim if succeeds {
    held = db.handouts.all().under(viewer.couple_id).keys()
    result.size == held.size and every i, key in held { result[i].number == key.1 }
  }

  keys = db.handouts.all().under(viewer.couple_id).keys()
  keys.map(((_, number)) => handed_sample(db, viewer, number))
}

pub fn handed_sample(db: State, viewer: Viewer, number: SampleNumber) -> Sample {
  if not db.handouts.has((viewer.couple_id, number)) {
    fail calls.not_found("No. {number} has been taken back, or was never handed over.")
  }

  saved = db.samples.get((viewer.couple.calligrapher_id, number)) else panic("a held sample stays")
  saved.numbered(number)
}

pub fn chosen(db: State, viewer: Viewer) -> Sample? {
  proved require viewer.is_current(db)
  claim if succeeds { is_choice(db, viewer.couple_id, result) }
  claim if db.is_valid() { succeeds }

  handed_sample(db, viewer, try viewer.couple.chosen)
}

// ## Verdicts

// A client's verdict, if they've given one and the viewer may see it.
pub fn verdict(db: State, viewer: Viewer, client_id: Str, number: SampleNumber) -> Verdict? {
  proved require viewer.is_current(db)

  // Neither half of a couple is given the other's.
  claim if result is not none {
    viewer.id == client_id or viewer.id == viewer.couple.calligrapher_id
  }

  claim if viewer.id == client_id or viewer.id == viewer.couple.calligrapher_id {
    result == said(db, viewer.couple_id, client_id, number)
  }

  if viewer.id != client_id and viewer.id != viewer.couple.calligrapher_id { return none }
  saved_verdict(db, viewer, client_id, number)
}

pub fn answers(db: State, viewer: Viewer, client_id: Str) -> List<Answer> {
  proved require viewer.is_current(db)
  claim succeeds
  claim if viewer.id == client_id or viewer.id == viewer.couple.calligrapher_id {
    succeeds and are_answers(db, viewer.couple_id, client_id, result)
  }

  // This is for the proof of secrecy.
  claim succeeds
    and result
      == marked(handed(db, viewer).map(it => (it, verdict(db, viewer, client_id, it.number))))

  marked(handed(db, viewer).map(it => (copy it, verdict(db, viewer, client_id, it.number))))
}

fn marked(samples: [(Sample, Verdict?)]) -> List<Answer> {
  samples.filter_map(((sample, mark)) => Answer {
    number: sample.number,
    style: sample.style,
    verdict: try mark,
  })
}

// This is all that a client is told of their partner's verdicts.
pub fn both_like(db: State, viewer: Viewer, number: SampleNumber) -> Bool {
  proved require viewer.is_current(db)
  claim result == both_said_yes(db, viewer.couple_id, number)

  saved_verdict(db, viewer, viewer.couple.first.id, number) == :yes
    and saved_verdict(db, viewer, viewer.couple.second.id, number) == :yes
}

fn saved_verdict(db: State, viewer: Viewer, client_id: Str, number: SampleNumber) -> Verdict? {
  proved require viewer.is_current(db)
  claim result == said(db, viewer.couple_id, client_id, number)

  stored = try db.verdicts.get((viewer.couple_id, number, client_id))
  stored.read(viewer.reader)
}
