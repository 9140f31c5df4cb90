// Lemmas for the claims in taste.stet.
part of taste

proof fn doubts_agree(
  answers: [Answer],
  rejections: [Rejection],
  dislikes: [Feature],
  feature: Feature,
) {
  require every other: Feature { dislikes.has(other) == is_blamed(answers, other) }
  require every it in rejections { is_true_reason(answers, it.style, it.reason) }
  require every it in rejections {
    answers.has(Answer { number: it.number, style: it.style, verdict: :no })
  }

  require every answer in answers {
    if answer.verdict is :no {
      any it in rejections { it.style == answer.style }
    }
  }

  claim rejections.any(it => it.doubts(feature, dislikes)) == is_in_doubt(answers, feature)
}
