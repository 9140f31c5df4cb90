// What a calligrapher sees of their couples. Findings are worked out afresh for each reply, so they
// always agree with the verdicts.
import server/backend { Staff }
import ../share/lettering { Palette, Sample, SampleNumber, Style, Swatch, Verdict }
import ./access { BookRow, Viewer }
import ./couples { Details }
import ./facts {
  are_held, are_retired_styles, are_unseen, both_said_yes, is_calligrapher, is_choice,
  is_palette_of, is_retired, is_retired_style, is_taste_of, is_unseen, said,
}
import ./shortlist { Evidence, Shortlist }
import ./state { State }
import ./taste { Taste }

// A sample that the couple holds, with each one's verdict.
pub data Handed { sample: Sample, first: Verdict?, second: Verdict?, both_like: Bool }

// `swatches` has the inks of the samples that they both like, which include their choice.
pub data Summary {
  id: Text,
  details: Details,
  handed_count: Int,
  first_to_mark: Int,
  second_to_mark: Int,
  both_like: List<Sample>,
  swatches: List<Swatch>,
  chosen: Sample?,
}

// `retired` has all that are retired in the book. `to_letter` is for when the shortlist has no next
// one. `needs_ink_back` says that there's none only because an ink is set aside. `free_number` is
// none if the book is full.
pub data Report {
  id: Text,
  details: Details,
  palette: Palette,
  handed: List<Handed>,
  retired: List<SampleNumber>,
  first: Taste,
  second: Taste,
  shortlist: Shortlist,
  to_letter: Style?,
  needs_ink_back: Bool,
  free_number: SampleNumber?,
  chosen: Sample?,
}

export query list(calligrapher: Staff, db: State) -> List<Summary> {
  claim if db.is_valid() { succeeds }
  claim if succeeds {
    every it in result {
      is_calligrapher(db, it.id, calligrapher.id) and it.is_true(db)
    }
  }

  claim if succeeds {
    every id: Text {
      if is_calligrapher(db, id, calligrapher.id) {
        any it in result { it.id == id }
      }
    }
  }

  // This is for the proof of secrecy.
  claim if succeeds {
    viewers = access.couples_of(db, calligrapher)
    result.size == viewers.size and every i, viewer in viewers {
      summary_of(db, viewer) returns _ and result[i] == summary_of(db, viewer)
    }
  }

  access.couples_of(db, calligrapher).map(viewer => summary_of(db, viewer))
}

pub fn summary_of(db: State, viewer: Viewer) -> Summary {
  proved require viewer.is_current(db) and viewer.id == viewer.couple.calligrapher_id
  claim if db.is_valid() { succeeds }
  claim if succeeds { result.id == viewer.couple_id and result.is_true(db) }

  handed = with_verdicts(db, viewer)
  both_like = handed.filter(it => it.both_like).map(it => it.sample)
  Summary {
    id: viewer.couple_id,
    details: Details.of(viewer.couple),
    handed_count: handed.size,
    first_to_mark: handed.count(it => it.first is none),
    second_to_mark: handed.count(it => it.second is none),
    swatches: access.swatches_for(db, viewer, both_like),
    both_like,
    chosen: access.chosen(db, viewer),
  }
}

export query report(calligrapher: Staff, db: State, id: Text) -> Report {
  claim if succeeds { is_calligrapher(db, id, calligrapher.id) }
  claim if is_calligrapher(db, id, calligrapher.id) and db.is_valid() { succeeds }
  claim if succeeds {
    result.id == id and are_handed(db, id, result.handed) and is_choice(db, id, result.chosen)
  }

  claim if succeeds { is_palette_of(db, calligrapher.id, result.palette) }
  claim if succeeds {
    every number: SampleNumber {
      result.retired.has(number) == is_retired(db, calligrapher.id, number)
    }
  }

  // Each person's findings come from their own verdicts, and are shown under their own name.
  claim if succeeds and db.couples.row(id) is some(couple) {
    is_taste_of(db, id, couple.first.id, result.first)
      and is_taste_of(db, id, couple.second.id, result.second)
      and result.details.first.name == couple.first.name
      and result.details.second.name == couple.second.name
  }

  // The suggestions come from those findings, and from just the samples that are unseen. The style
  // to letter passes over just the styles that are retired.
  claim if succeeds {
    any samples: List<Sample> {
      are_unseen(db, id, samples) and any styles: List<Style> {
        are_retired_styles(db, calligrapher.id, styles) and result.suggests_from(samples, styles)
      }
    }
  }

  // The next sample is never one that's retired or held, or that's lettered like one with a no.
  claim if succeeds and result.shortlist.next is some(best) {
    is_unseen(db, id, best.sample.number) and every it in result.handed {
      if it.first == :no or it.second == :no { it.sample.style != best.sample.style }
    }
  }

  // The calligrapher is never told to letter the style of a sample that they've retired.
  claim if succeeds and result.to_letter is some(style) {
    not is_retired_style(db, calligrapher.id, style)
  }

  viewer = access.as_calligrapher(db, calligrapher.id, id)
  (book, palette) = (access.book(db, calligrapher.id), access.palette(db, calligrapher.id))
  handed = with_verdicts(db, viewer)
  evidence = evidence_of(db, viewer, handed)
  samples = unseen(book, handed)
  retired = book.filter(row => row.is_retired)
  retired_styles = retired.map(row => row.sample.style)
  prove are_unseen(db, id, samples) and are_retired_styles(db, calligrapher.id, retired_styles)

  shortlist = Shortlist.of(samples, evidence)
  prove if shortlist.next is some(best) { samples.has(best.sample) }
  advice = Advice.of(shortlist, evidence, palette, retired_styles)
  Report {
    id,
    details: Details.of(viewer.couple),
    palette,
    handed,
    retired: retired.map(row => row.sample.number),
    first: evidence.first,
    second: evidence.second,
    shortlist,
    to_letter: advice.to_letter(),
    needs_ink_back: advice is :bring_an_ink_back,
    free_number: lettering.next_number(book.map(row => row.sample.number)),
    chosen: access.chosen(db, viewer),
  }
}

// What the calligrapher should do next. It's the first of these that's possible.
type Advice = show_next_sample | letter(Style) | bring_an_ink_back | talk_it_over

fn Advice.of(
  shortlist: Shortlist,
  evidence: Evidence,
  palette: Palette,
  retired: [Style],
) -> Advice {
  if shortlist.next is not none { return :show_next_sample }
  if evidence.style_to_letter(palette.in_use, retired) is some(style) { return :letter(style) }
  every_ink = lettering.inks_of(palette.swatches)
  if evidence.style_to_letter(every_ink, retired) is not none { return :bring_an_ink_back }
  :talk_it_over
}

fn Advice.to_letter(self) -> Style? {
  if self is :letter(style) { style } else { none }
}

pub fn evidence_of(db: State, viewer: Viewer, handed: [Handed]) -> Evidence {
  proved require viewer.is_current(db) and viewer.id == viewer.couple.calligrapher_id
  proved require are_handed(db, viewer.couple_id, handed)

  // Each no is among its giver's rejections.
  claim succeeds and every it in handed {
    if it.first == :no {
      any rejection in result.first.rejections { rejection.style == it.sample.style }
    }
  }

  claim succeeds and every it in handed {
    if it.second == :no {
      any rejection in result.second.rejections { rejection.style == it.sample.style }
    }
  }

  Evidence {
    handed: handed.map(it => it.sample.style),
    first: Taste.of(access.answers(db, viewer, viewer.couple.first.id)),
    second: Taste.of(access.answers(db, viewer, viewer.couple.second.id)),
  }
}

fn unseen(book: [BookRow], handed: [Handed]) -> List<Sample> {
  claim every sample in result {
    book.has(BookRow { sample, is_retired: false })
      and every it in handed { it.sample.number != sample.number }
  }

  claim every row in book {
    row.is_retired
      or (any it in handed { it.sample.number == row.sample.number })
      or any sample in result { sample.number == row.sample.number }
  }

  seen = Set.of(handed.map(it => it.sample.number))
  book.filter(row => not row.is_retired and not seen.has(row.sample.number)).map(row => row.sample)
}

pub fn with_verdicts(db: State, viewer: Viewer) -> List<Handed> {
  proved require viewer.is_current(db) and viewer.id == viewer.couple.calligrapher_id
  claim succeeds and are_handed(db, viewer.couple_id, result)

  // This is for the proof of secrecy.
  claim succeeds and result.map(it => it.sample) == access.handed(db, viewer)

  access.handed(db, viewer).map(sample => Handed {
    sample,
    first: access.verdict(db, viewer, viewer.couple.first.id, sample.number),
    second: access.verdict(db, viewer, viewer.couple.second.id, sample.number),
    both_like: access.both_like(db, viewer, sample.number),
  })
}

// Whether these are the samples that the couple holds, each with the verdicts that are saved on it.
spec fn are_handed(db: State, couple_id: Str, handed: [Handed]) -> Bool {
  db.couples.row(couple_id) is some(couple)
    and are_held(db, couple_id, handed.map(it => it.sample))
    and every it in handed {
      it.first == said(db, couple_id, couple.first.id, it.sample.number)
        and it.second == said(db, couple_id, couple.second.id, it.sample.number)
        and it.both_like == both_said_yes(db, couple_id, it.sample.number)
    }
}

// Whether the suggestions are those for these samples and styles, going by the rest of the report.
spec fn Report.suggests_from(self, samples: [Sample], retired: [Style]) -> Bool {
  any evidence: Evidence {
    evidence.first == @first
      and evidence.second == @second
      and evidence.handed == @handed.map(it => it.sample.style)
      and @shortlist == Shortlist.of(samples, evidence)
      and @to_letter
        == if @shortlist.next is none {
          evidence.style_to_letter(@palette.in_use, retired)
        } else {
          none
        }
      and @needs_ink_back
        == (@shortlist.next is none
          and @to_letter is none
          and evidence.style_to_letter(@palette.swatches.map(it => it.ink), retired) is not none)
  }
}

spec fn Summary.is_true(self, db: State) -> Bool {
  is_choice(db, @id, @chosen) and any handed: List<Handed> {
    are_handed(db, @id, handed)
      and @handed_count == handed.size
      and @first_to_mark == handed.count(it => it.first is none)
      and @second_to_mark == handed.count(it => it.second is none)
      and @both_like == handed.filter(it => it.both_like).map(it => it.sample)
  }
}
