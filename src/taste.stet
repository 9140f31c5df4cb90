// Works out what one person dislikes, from their own verdicts alone.
part proofs/taste

import ../share/lettering { Feature, Ink, SampleNumber, Style, Verdict }

pub data Answer { number: SampleNumber, style: Style, verdict: Verdict }

// Why a sample was rejected, going by how many of its features are uncleared: one, several or none.
pub type Reason = blamed(Feature) | undecided(List<Feature>) | unexplained

pub data Rejection { key number: SampleNumber, style: Style, reason: Reason }

// `in_doubt` has the features that may be to blame for a rejection which no dislike accounts for.
pub data Taste {
  cleared: List<Feature>,
  dislikes: List<Feature>,
  in_doubt: List<Feature>,
  rejections: List<Rejection>,
}

pub fn Taste.of(answers: [Answer]) -> Taste {
  claim every feature: Feature { result.cleared.has(feature) == is_cleared(answers, feature) }
  claim every feature: Feature { result.dislikes.has(feature) == is_blamed(answers, feature) }
  claim every feature: Feature {
    result.in_doubt.has(feature) == is_in_doubt(answers, feature)
  }

  // Every rejection is listed with its true reason, and nothing else is.
  claim every answer in answers {
    if answer.verdict is :no {
      any it in result.rejections { it.number == answer.number and it.style == answer.style }
    }
  }

  claim every it in result.rejections {
    answers.has(Answer { number: it.number, style: it.style, verdict: :no })
      and is_true_reason(answers, it.style, it.reason)
  }

  claim result.rejections.size == answers.count(answer => answer.verdict is :no)

  // Nobody is said to dislike something about a sample that they liked.
  claim every answer in answers {
    if answer.verdict is :yes {
      every feature in result.dislikes { not has_feature(answer.style, feature) }
    }
  }

  // A feature is never shown as two of cleared, disliked and in doubt.
  claim every feature in result.in_doubt {
    not result.cleared.has(feature) and not result.dislikes.has(feature)
  }

  features = lettering.all_features(inks_to_judge(answers))
  cleared = features.filter(feature => was_liked(answers, feature))
  rejections = answers.filter(answer => answer.verdict is :no).map(answer => Rejection {
    number: answer.number,
    style: answer.style,
    reason: explain(answers, answer.style),
  })

  dislikes = features.filter(feature => rejections.any(it => it.reason == :blamed(feature)))
  in_doubt = features.filter(feature => rejections.any(it => it.doubts(feature, dislikes)))
  prove every feature: Feature { dislikes.has(feature) == is_blamed(answers, feature) }
  prove every it in rejections { is_true_reason(answers, it.style, it.reason) }
  prove every it in rejections {
    answers.has(Answer { number: it.number, style: it.style, verdict: :no })
  }

  prove every answer in answers {
    if answer.verdict is :no {
      any it in rejections { it.style == answer.style }
    }
  }

  prove every feature: Feature {
    rejections.any(it => it.doubts(feature, dislikes)) == is_in_doubt(answers, feature)
  } by {
    doubts_agree(answers, rejections, dislikes, feature)
  }

  Taste { cleared, dislikes, in_doubt, rejections }
}

// This doesn't read the calligrapher's list, so no change to that can alter a finding.
fn inks_to_judge(answers: [Answer]) -> List<Ink> {
  claim every answer in answers { result.has(answer.style.ink) }

  own_ids = Set.of(answers.filter_map(answer => answer.style.ink.own_id())).into_list()
  lettering.standard_inks + own_ids.sorted().map(id => Ink.own(id))
}

fn was_liked(answers: [Answer], feature: Feature) -> Bool {
  claim result == is_cleared(answers, feature)

  answers.any(answer => answer.verdict is :yes and answer.style.has(feature))
}

fn explain(answers: [Answer], rejected: Style) -> Reason {
  claim is_true_reason(answers, rejected, result)
  claim every feature: Feature {
    (result == :blamed(feature)) == is_sole_uncleared(answers, rejected, feature)
  }

  uncleared = rejected.features().filter(feature => not was_liked(answers, feature))
  match uncleared {
    [] => :unexplained
    [feature] => :blamed(feature)
    else => :undecided(uncleared)
  }
}

fn Rejection.doubts(self, feature: Feature, dislikes: [Feature]) -> Bool {
  @reason is :undecided(suspects)
    and suspects.has(feature)
    and not suspects.any(other => dislikes.has(other))
}

// Nothing may be blamed for a rejection yet, but a style that has all its suspects has the culprit.
pub fn Rejection.is_repeated_by(self, style: Style) -> Bool {
  has_culprit = match @reason {
    :blamed(feature) => style.has(feature)
    :undecided(suspects) => suspects.all(feature => style.has(feature))
    :unexplained => false
  }

  has_culprit or style == @style
}

// ## The brief's rules
// The claims are stated in these, which share nothing with the code above.

pub spec fn has_feature(style: Style, feature: Feature) -> Bool {
  match feature {
    :slant(slant) => style.slant == slant
    :weight(weight) => style.weight == weight
    :flourishes(flourishes) => style.flourishes == flourishes
    :ink(ink) => style.ink == ink
  }
}

spec fn is_cleared(answers: [Answer], feature: Feature) -> Bool {
  any answer in answers {
    answer.verdict is :yes and has_feature(answer.style, feature)
  }
}

spec fn is_uncleared_in(answers: [Answer], style: Style, feature: Feature) -> Bool {
  has_feature(style, feature) and not is_cleared(answers, feature)
}

spec fn is_sole_uncleared(answers: [Answer], style: Style, feature: Feature) -> Bool {
  every other: Feature { is_uncleared_in(answers, style, other) == (other == feature) }
}

pub spec fn is_blamed(answers: [Answer], feature: Feature) -> Bool {
  any answer in answers {
    answer.verdict is :no and is_sole_uncleared(answers, answer.style, feature)
  }
}

// It's one of several uncleared features in a style, none of which is blamed.
spec fn is_open_suspect(answers: [Answer], style: Style, feature: Feature) -> Bool {
  opaque

  is_uncleared_in(answers, style, feature)
    and not is_sole_uncleared(answers, style, feature)
    and every other: Feature {
      not (is_uncleared_in(answers, style, other) and is_blamed(answers, other))
    }
}

spec fn is_in_doubt(answers: [Answer], feature: Feature) -> Bool {
  any answer in answers {
    answer.verdict is :no and is_open_suspect(answers, answer.style, feature)
  }
}

spec fn is_true_reason(answers: [Answer], style: Style, reason: Reason) -> Bool {
  match reason {
    :blamed(feature) => is_sole_uncleared(answers, style, feature)
    :unexplained => every feature: Feature { not is_uncleared_in(answers, style, feature) }
    :undecided(suspects) => suspects.size >= 2
      and suspects[0] != suspects[1]
      and every feature: Feature {
        suspects.has(feature) == is_uncleared_in(answers, style, feature)
      }
  }
}

// A style repeats a rejection if it has all of that rejection's uncleared features, or all four
// features of an unexplained one. `Taste.of` claims the `require` of every rejection that it lists.
pub proof fn repeats_as_defined(answers: [Answer], rejection: Rejection, style: Style) {
  require is_true_reason(answers, rejection.style, rejection.reason)

  claim rejection.is_repeated_by(style) == every feature: Feature {
    if has_feature(rejection.style, feature)
        and (rejection.reason is :unexplained or not is_cleared(answers, feature)) {
      has_feature(style, feature)
    }
  }

  prove every feature in rejection.style.features() { has_feature(rejection.style, feature) }
}

// Suppose that someone says no to just those samples that have a feature which they really dislike.
// Then they're never said to dislike anything else.
pub proof fn blames_only_real_dislikes(answers: [Answer], real: [Feature], blamed: Feature) {
  require every answer in answers {
    (answer.verdict is :no) == (any feature in real { has_feature(answer.style, feature) })
  }

  claim if is_blamed(answers, blamed) { real.has(blamed) }
}
