// Sorts the samples that a couple hasn't seen by how they're likely to go down.
import ../share/lettering { Feature, Sample, SampleNumber, Style }
import ./taste { has_feature, Taste }

// All that's known of a couple: the styles that they've been handed, and what each made of them.
pub data Evidence { handed: List<Style>, first: Taste, second: Taste }

// `clearances` counts a feature twice if both have cleared it. `novelties` counts those that are in
// no sample that they've been handed. `repeats` is a rejected sample whose fault this would share.
pub data Outlook {
  in_doubt: List<Feature>,
  is_cleared_by_both: Bool,
  clearances: Size,
  novelties: Size,
  repeats: SampleNumber?,
}

pub data Suggestion { sample: Sample, outlook: Outlook }

// `fitting` has the best first.
pub data Shortlist { fitting: List<Suggestion>, ruled_out: List<Sample>, next: Suggestion? }

pub fn Shortlist.of(unseen: [Sample], evidence: Evidence) -> Shortlist {
  claim every it in result.fitting {
    unseen.has(it.sample) and is_acceptable(evidence, it.sample.style)
  }

  claim every sample in result.ruled_out {
    unseen.has(sample) and not is_acceptable(evidence, sample.style)
  }

  claim every sample in unseen {
    result.ruled_out.has(sample) or any it in result.fitting { it.sample == sample }
  }

  claim if result.next is some(best) { result.fitting.has(best) }
  claim (result.next is none) == every it in result.fitting { it.outlook.repeats is not none }

  // Nobody is next shown the very lettering that they've turned down.
  claim if result.next is some(best) {
    every it in evidence.first.rejections { it.style != best.sample.style }
      and every it in evidence.second.rejections { it.style != best.sample.style }
  }

  fitting = unseen
    .filter(sample => evidence.allows(sample.style))
    .map(sample => Suggestion { sample, outlook: evidence.outlook(sample.style) })
    .sorted_by(it => (it.outlook.rank(), it.sample.number))
  ruled_out = unseen.filter(sample => not evidence.allows(sample.style))
  Shortlist { next: fitting.first_where(it => it.outlook.repeats is none), fitting, ruled_out }
}

// The best style that the couple hasn't been handed, for when the book has nothing worth showing.
pub fn Evidence.style_to_letter(self) -> Style? {
  claim if result is some(style) { is_acceptable(self, style) and not @handed.has(style) }

  lettering.all_styles()
    .filter(style => not @handed.has(style) and @allows(style) and @outlook(style).repeats is none)
    .min_by(style => @outlook(style).rank())
}

fn Evidence.allows(self, style: Style) -> Bool {
  claim result == is_acceptable(self, style)

  not style.features().any(feature => @first.dislikes.has(feature) or @second.dislikes.has(feature))
}

fn Evidence.outlook(self, style: Style) -> Outlook {
  features = style.features()
  Outlook {
    in_doubt: features.filter(it => @first.in_doubt.has(it) or @second.in_doubt.has(it)),
    is_cleared_by_both: features.all(it => @first.cleared.has(it) and @second.cleared.has(it)),
    clearances: features.count(it => @first.cleared.has(it))
      + features.count(it => @second.cleared.has(it)),
    novelties: features.count(it => not @handed.any(other => other.has(it))),
    repeats: repeated(@first, style) else repeated(@second, style),
  }
}

// The lowest is the best.
fn Outlook.rank(self) -> (Bool, Int, Int, Int) {
  (@repeats is not none, @in_doubt.size, -@clearances, -@novelties)
}

// Nothing may be blamed for a rejection yet, but a style that has all its suspects has the culprit.
fn repeated(person: Taste, style: Style) -> SampleNumber? {
  person.rejections.first_where(it => {
    it.style == style
      or (it.reason is :undecided(suspects) and suspects.all(feature => style.has(feature)))
  })?.number
}

spec fn is_acceptable(evidence: Evidence, style: Style) -> Bool {
  every feature: Feature {
    if has_feature(style, feature) {
      not evidence.first.dislikes.has(feature) and not evidence.second.dislikes.has(feature)
    }
  }
}
