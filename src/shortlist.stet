// Sorts the samples that a couple hasn't seen by how they're likely to go down.
import ../share/lettering { Feature, Ink, Sample, SampleNumber, Style }
import ./taste { has_feature, Taste }

// All that's known of a couple: the styles that they've been handed, and what each made of them.
pub data Evidence { handed: List<Style>, first: Taste, second: Taste }

// `clearances` counts a feature twice if both have cleared it. `novelties` counts those that are in
// no sample that they've been handed. `repeats` is a rejected sample whose fault this would share.
pub data Outlook {
  in_doubt: List<Feature>,
  is_cleared_by_both: Bool,
  clearances: Size,
  novelties: Size,
  repeats: SampleNumber?,
}

pub data Suggestion { sample: Sample, outlook: Outlook }

// `fitting` has the best first.
pub data Shortlist { fitting: List<Suggestion>, ruled_out: List<Sample>, next: Suggestion? }

pub fn Shortlist.of(unseen: [Sample], evidence: Evidence) -> Shortlist {
  claim every it in result.fitting {
    unseen.has(it.sample) and is_acceptable(evidence, it.sample.style)
  }

  claim every sample in result.ruled_out {
    unseen.has(sample) and not is_acceptable(evidence, sample.style)
  }

  claim every sample in unseen {
    result.ruled_out.has(sample) or any it in result.fitting { it.sample == sample }
  }

  claim result.fitting.size + result.ruled_out.size == unseen.size
  claim every it in result.fitting { is_true_outlook(evidence, it.sample.style, it.outlook) }

  // Nothing is listed below a sample that it should go before.
  claim every i, upper in result.fitting {
    every j, lower in result.fitting {
      if i < j { not goes_before(evidence, lower.sample, upper.sample) }
    }
  }

  // There's a next one just when something is worth showing, and it's the best of those.
  claim (result.next is none)
    == every sample in unseen { not is_worth_showing(evidence, sample.style) }
  claim if result.next is some(best) {
    is_worth_showing(evidence, best.sample.style) and every sample in unseen {
      if is_acceptable(evidence, sample.style) { not goes_before(evidence, sample, best.sample) }
    }
  }

  claim if result.next is some(best) { result.fitting.has(best) }
  claim (result.next is none) == every it in result.fitting { it.outlook.repeats is not none }

  // Nobody is next shown the very lettering that they've turned down.
  claim if result.next is some(best) {
    every it in evidence.first.rejections { it.style != best.sample.style }
      and every it in evidence.second.rejections { it.style != best.sample.style }
  }

  fitting = unseen
    .filter(sample => evidence.allows(sample.style))
    .map(sample => Suggestion { sample, outlook: evidence.outlook(sample.style) })
    .sorted_by(it => (it.outlook.rank(), it.sample.number))
  ruled_out = unseen.filter(sample => not evidence.allows(sample.style))
  Shortlist { next: fitting.first_where(it => it.outlook.repeats is none), fitting, ruled_out }
}

// The best style in one of these inks that isn't retired and that the couple hasn't been handed,
// for when the book has nothing worth showing.
pub fn Evidence.style_to_letter(self, inks: [Ink], retired: [Style]) -> Style? {
  claim (result is none) == every style: Style {
    not inks.has(style.ink)
      or @handed.has(style)
      or retired.has(style)
      or not is_worth_showing(self, style)
  }

  claim if result is some(best) {
    inks.has(best.ink)
      and is_worth_showing(self, best)
      and not @handed.has(best)
      and not retired.has(best)
  }

  claim if result is some(best) {
    every style: Style {
      if inks.has(style.ink)
          and is_acceptable(self, style)
          and not @handed.has(style)
          and not retired.has(style) {
        not is_better(self, style, best)
      }
    }
  }

  // Repeats rank last, so the first is only a repeat if they all are.
  styles = lettering.all_styles(inks)
    .filter(style => not @handed.has(style) and not retired.has(style) and @allows(style))
  first = try styles.min_by(style => @outlook(style).rank())
  if @outlook(first).repeats is none { first } else { none }
}

fn Evidence.allows(self, style: Style) -> Bool {
  claim result == is_acceptable(self, style)

  not style.features().any(feature => @first.dislikes.has(feature) or @second.dislikes.has(feature))
}

fn Evidence.outlook(self, style: Style) -> Outlook {
  claim is_true_outlook(self, style, result)
  claim (result.repeats is not none) == is_repeat(self, style)
  claim result.in_doubt.size == doubt_count(self, style)
  claim result.clearances == clearance_count(self, style)
  claim result.novelties == novelty_count(self, style)

  features = style.features()
  prove every feature: Feature {
    @handed.any(other => other.has(feature)) == any other in @handed { has_feature(other, feature) }
  }

  Outlook {
    in_doubt: features.filter(it => @first.in_doubt.has(it) or @second.in_doubt.has(it)),
    is_cleared_by_both: features.all(it => @first.cleared.has(it) and @second.cleared.has(it)),
    clearances: features.count(it => @first.cleared.has(it))
      + features.count(it => @second.cleared.has(it)),
    novelties: features.count(it => not @handed.any(other => other.has(it))),
    repeats: repeated(@first, style) else repeated(@second, style),
  }
}

// The lowest is the best.
fn Outlook.rank(self) -> (Bool, Int, Int, Int) {
  (@repeats is not none, @in_doubt.size, -@clearances, -@novelties)
}

fn repeated(person: Taste, style: Style) -> SampleNumber? {
  person.rejections.first_where(it => it.is_repeated_by(style))?.number
}

// ## The rules in NOTES.md
// The claims are stated in these. They share only `is_repeated_by` with the code above, and
// `taste.repeats_as_defined` says what that means.

spec fn is_acceptable(evidence: Evidence, style: Style) -> Bool {
  every feature: Feature {
    if has_feature(style, feature) {
      not evidence.first.dislikes.has(feature) and not evidence.second.dislikes.has(feature)
    }
  }
}

spec fn is_repeat(evidence: Evidence, style: Style) -> Bool {
  (any it in evidence.first.rejections { it.is_repeated_by(style) })
    or (any it in evidence.second.rejections { it.is_repeated_by(style) })
}

spec fn is_worth_showing(evidence: Evidence, style: Style) -> Bool {
  is_acceptable(evidence, style) and not is_repeat(evidence, style)
}

spec fn is_doubted(evidence: Evidence, feature: Feature) -> Bool {
  evidence.first.in_doubt.has(feature) or evidence.second.in_doubt.has(feature)
}

spec fn features_of(style: Style) -> [Feature] {
  [:slant(style.slant), :weight(style.weight), :flourishes(style.flourishes), :ink(style.ink)]
}

spec fn doubt_count(evidence: Evidence, style: Style) -> Int {
  features_of(style).count(feature => is_doubted(evidence, feature))
}

spec fn clearance_count(evidence: Evidence, style: Style) -> Int {
  features_of(style).count(feature => evidence.first.cleared.has(feature))
    + features_of(style).count(feature => evidence.second.cleared.has(feature))
}

spec fn novelty_count(evidence: Evidence, style: Style) -> Int {
  features_of(style)
    .count(feature => every other in evidence.handed { not has_feature(other, feature) })
}

// Repeats come last. The rest go by the fewest features in doubt, then the most cleared, and then
// the most that are new to the couple.
spec fn is_better(evidence: Evidence, a: Style, b: Style) -> Bool {
  if is_repeat(evidence, a) != is_repeat(evidence, b) { return is_repeat(evidence, b) }
  doubts = doubt_count(evidence, a) - doubt_count(evidence, b)
  if doubts != 0 { return doubts < 0 }
  clearances = clearance_count(evidence, a) - clearance_count(evidence, b)
  if clearances != 0 { return clearances > 0 }
  novelty_count(evidence, a) > novelty_count(evidence, b)
}

// The lowest number breaks a tie.
spec fn goes_before(evidence: Evidence, a: Sample, b: Sample) -> Bool {
  is_better(evidence, a.style, b.style)
    or (not is_better(evidence, b.style, a.style) and a.number < b.number)
}

spec fn is_true_outlook(evidence: Evidence, style: Style, outlook: Outlook) -> Bool {
  opaque

  outlook.in_doubt == features_of(style).filter(feature => is_doubted(evidence, feature))
    and outlook.clearances == clearance_count(evidence, style)
    and outlook.is_cleared_by_both == (clearance_count(evidence, style) == 8)
    and outlook.novelties == novelty_count(evidence, style)
    and match outlook.repeats {
      none => not is_repeat(evidence, style)
      some(number) => (any it in evidence.first.rejections {
        it.number == number and it.is_repeated_by(style)
      })
        or (any it in evidence.second.rejections {
          it.number == number and it.is_repeated_by(style)
        })
    }
}
