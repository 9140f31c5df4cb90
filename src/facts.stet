// What the saved rows say, for the claims on what's read from them. Nothing here is built, and none
// of it is shared with the code that it checks.
import server/private_rows { Private }
import ../share/lettering { Ink, Palette, Sample, SampleNumber, Style, Swatch, Verdict }
import ./state { OwnInk, State }
import ./taste { Answer, Taste }

pub spec fn is_client(db: State, couple_id: Str, user_id: Str) -> Bool {
  db.couples.row(couple_id) is some(couple)
    and (user_id == couple.first.id or user_id == couple.second.id)
}

pub spec fn is_calligrapher(db: State, couple_id: Str, user_id: Str) -> Bool {
  db.couples.row(couple_id) is some(couple) and user_id == couple.calligrapher_id
}

pub spec fn is_open(db: State, couple_id: Str) -> Bool {
  db.couples.row(couple_id) is some(couple) and couple.chosen is none
}

// The verdict that a client has saved on a sample.
pub spec fn said(db: State, couple_id: Str, client_id: Str, number: SampleNumber) -> Verdict? {
  stored = db.verdicts.row((couple_id, number, client_id))
  if stored == Private(couple_id, Verdict.yes) { return :yes }
  if stored == Private(couple_id, Verdict.no) { :no } else { none }
}

pub spec fn is_marked(db: State, couple_id: Str, number: SampleNumber) -> Bool {
  any client_id: Text { db.verdicts.row((couple_id, number, client_id)) is not none }
}

pub spec fn both_said_yes(db: State, couple_id: Str, number: SampleNumber) -> Bool {
  db.couples.row(couple_id) is some(couple)
    and said(db, couple_id, couple.first.id, number) == :yes
    and said(db, couple_id, couple.second.id, number) == :yes
}

// Whether this is a sample in the book of the couple's calligrapher, just as it's recorded there.
pub spec fn is_in_book(db: State, couple_id: Str, sample: Sample) -> Bool {
  db.couples.row(couple_id) is some(couple)
    and db.samples.row((couple.calligrapher_id, sample.number)) is some(saved)
    and saved.name == sample.name
    and saved.style == sample.style
}

pub spec fn is_held(db: State, couple_id: Str, sample: Sample) -> Bool {
  is_in_book(db, couple_id, sample) and db.handouts.row((couple_id, sample.number)) is not none
}

// Whether these are the samples that the couple holds, each listed once.
pub spec fn are_held(db: State, couple_id: Str, samples: [Sample]) -> Bool {
  (every sample in samples { is_held(db, couple_id, sample) })
    and (every number: SampleNumber {
      if db.handouts.row((couple_id, number)) is not none {
        any sample in samples { sample.number == number }
      }
    })
    and every i, a in samples {
      every j, b in samples { i == j or a.number != b.number }
    }
}

// Whether these are the samples in the book that are neither retired nor held by the couple.
pub spec fn are_unseen(db: State, couple_id: Str, samples: [Sample]) -> Bool {
  (every sample in samples {
    is_in_book(db, couple_id, sample) and is_unseen(db, couple_id, sample.number)
  })
    and every number: SampleNumber {
      if is_unseen(db, couple_id, number) {
        any sample in samples { sample.number == number }
      }
    }
}

pub spec fn is_unseen(db: State, couple_id: Str, number: SampleNumber) -> Bool {
  db.couples.row(couple_id) is some(couple)
    and db.samples.row((couple.calligrapher_id, number))?.is_retired == false
    and db.handouts.row((couple_id, number)) is none
}

pub spec fn is_retired(db: State, calligrapher_id: Str, number: SampleNumber) -> Bool {
  db.samples.row((calligrapher_id, number))?.is_retired == true
}

pub spec fn is_retired_style(db: State, calligrapher_id: Str, style: Style) -> Bool {
  any number: SampleNumber {
    is_retired(db, calligrapher_id, number)
      and db.samples.row((calligrapher_id, number))?.style == style
  }
}

pub spec fn are_retired_styles(db: State, calligrapher_id: Str, styles: [Style]) -> Bool {
  every style: Style {
    styles.has(style) == is_retired_style(db, calligrapher_id, style)
  }
}

// Whether this is the sample that the couple has settled on, or none if they haven't.
pub spec fn is_choice(db: State, couple_id: Str, chosen: Sample?) -> Bool {
  db.couples.row(couple_id) is some(couple)
    and chosen?.number == couple.chosen
    and if chosen is some(sample) { is_held(db, couple_id, sample) }
}

// Whether these are the findings from a client's saved verdicts.
pub spec fn is_taste_of(db: State, couple_id: Str, client_id: Str, taste: Taste) -> Bool {
  any answers: List<Answer> {
    are_answers(db, couple_id, client_id, answers) and taste == Taste.of(answers)
  }
}

// Whether these are all of a client's verdicts on what their couple holds, and nobody else's.
pub spec fn are_answers(db: State, couple_id: Str, client_id: Str, answers: [Answer]) -> Bool {
  (every answer in answers {
    said(db, couple_id, client_id, answer.number) == answer.verdict
      and db.handouts.row((couple_id, answer.number)) is not none
      and db.couples.row(couple_id) is some(couple)
      and db.samples.row((couple.calligrapher_id, answer.number))?.style == answer.style
  })
    and every number: SampleNumber {
      if db.handouts.row((couple_id, number)) is not none
          and said(db, couple_id, client_id, number) is not none {
        any answer in answers { answer.number == number }
      }
    }
}

// ## Inks

pub spec fn own_inks(db: State, calligrapher_id: Str) -> [OwnInk] {
  if db.inks.row(calligrapher_id) is some(list) { list.own[..] } else { [] }
}

pub spec fn is_listed(db: State, calligrapher_id: Str, ink: Ink) -> Bool {
  if ink is :own(id) {
    any it in own_inks(db, calligrapher_id) { it.id == id }
  } else {
    true
  }
}

pub spec fn is_in_use(db: State, calligrapher_id: Str, ink: Ink) -> Bool {
  is_listed(db, calligrapher_id, ink)
    and not (db.inks.row(calligrapher_id) is some(list) and list.set_aside.has(ink))
}

// The six, and then the calligrapher's own.
pub spec fn listed_swatches(db: State, calligrapher_id: Str) -> [Swatch] {
  lettering.standard_swatches + own_inks(db, calligrapher_id)
    .map(it => Swatch { ink: :own(it.id), name: it.name, color: it.color })
}

pub spec fn is_palette_of(db: State, calligrapher_id: Str, palette: Palette) -> Bool {
  palette.swatches == listed_swatches(db, calligrapher_id) and every ink: Ink {
    palette.in_use.has(ink) == is_in_use(db, calligrapher_id, ink)
  }
}

// The swatches of the inks that a couple holds a sample in.
pub spec fn held_swatches(db: State, couple_id: Str) -> [Swatch] {
  couple = db.couples.row(couple_id) else return []
  listed_swatches(db, couple.calligrapher_id).filter(it => holds_ink(db, couple_id, it.ink))
}

pub spec fn holds_ink(db: State, couple_id: Str, ink: Ink) -> Bool {
  db.couples.row(couple_id) is some(couple) and any number: SampleNumber {
    db.handouts.row((couple_id, number)) is not none
      and db.samples.row((couple.calligrapher_id, number))?.style.ink == ink
  }
}
