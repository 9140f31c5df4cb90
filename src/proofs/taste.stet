// Lemmas for the claims in taste.stet.
part of taste

proof fn doubts_open_suspects(answers: [Answer], it: Rejection, dislikes: [Feature]) {
  require is_true_reason(answers, it.style, it.reason)
  require every feature: Feature { dislikes.has(feature) == is_blamed(answers, feature) }

  claim every feature: Feature {
    it.doubts(feature, dislikes) == is_open_suspect(answers, it.style, feature)
  }

  if it.reason is :undecided(suspects) {
    prove is_uncleared_in(answers, it.style, suspects[0])
    prove is_uncleared_in(answers, it.style, suspects[1])
    prove every feature: Feature { not is_sole_uncleared(answers, it.style, feature) }
    prove suspects.any(other => dislikes.has(other)) == any other: Feature {
      is_uncleared_in(answers, it.style, other) and is_blamed(answers, other)
    }
  }
}

proof fn doubts_agree(
  answers: [Answer],
  rejections: [Rejection],
  dislikes: [Feature],
  feature: Feature,
) {
  require every other: Feature { dislikes.has(other) == is_blamed(answers, other) }
  require every it in rejections { is_true_reason(answers, it.style, it.reason) }
  require every it in rejections {
    answers.has(Answer { number: it.number, style: it.style, verdict: :no })
  }

  require every answer in answers {
    if answer.verdict is :no {
      any it in rejections { it.style == answer.style }
    }
  }

  claim rejections.any(it => it.doubts(feature, dislikes)) == is_in_doubt(answers, feature)

  prove every it in rejections {
    it.doubts(feature, dislikes) == is_open_suspect(answers, it.style, feature)
  } by {
    doubts_open_suspects(answers, it, dislikes)
  }
}
