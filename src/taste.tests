import ./helpers { answers_of }

const base = Style { slant: :gentle, weight: :fine, flourishes: :modest, ink: :black }
const gold = Style { ..base, ink: :gold }
const bold = Style { ..base, weight: :bold }
const bold_gold = Style { ..base, weight: :bold, ink: :gold }

fn reasons(taste: Taste) -> List<Reason> { taste.rejections.map(it => it.reason) }

test "no verdicts say nothing" {
  expect Taste.of([]) == Taste { cleared: [], dislikes: [], in_doubt: [], rejections: [] }
}

test "the sole uncleared feature of a rejection is blamed" {
  taste = Taste.of(answers_of(liked: [base], rejected: [gold]))
  expect taste.cleared == [:slant(:gentle), :weight(:fine), :flourishes(:modest), :ink(:black)]
  expect taste.dislikes == [:ink(:gold)] and reasons(taste) == [:blamed(:ink(:gold))]
}

test "each of a calligrapher's own inks is cleared, blamed or in doubt by itself" {
  (copper, white) = (Style { ..base, ink: :own(7) }, Style { ..base, ink: :own(3) })
  taste = Taste.of(answers_of(liked: [white], rejected: [copper, Style { ..bold, ink: :own(5) }]))
  expect taste.cleared.last() == :ink(:own(3)) and taste.dislikes == [:ink(:own(7))]
  expect taste.in_doubt == [:weight(:bold), :ink(:own(5))]
}

test "two uncleared features are only in doubt, until a yes clears one" {
  taste = Taste.of(answers_of(liked: [base], rejected: [bold_gold]))
  expect taste.dislikes.is_empty() and taste.in_doubt == [:weight(:bold), :ink(:gold)]
  later = Taste.of(answers_of(liked: [base, gold], rejected: [bold_gold]))
  expect later.dislikes == [:weight(:bold)] and later.in_doubt.is_empty()
}

test "a dislike accounts for a rejection, but neither clears nor blames its other feature" {
  taste = Taste.of(answers_of(liked: [base], rejected: [gold, bold_gold]))
  expect taste.dislikes == [:ink(:gold)] and taste.in_doubt.is_empty()
  expect reasons(taste)[1] == :undecided([:weight(:bold), :ink(:gold)])
}

test "a rejection is unexplained if other samples have cleared all of it" {
  taste = Taste.of(answers_of(liked: [gold, bold], rejected: [bold_gold]))
  expect taste.dislikes.is_empty() and reasons(taste) == [:unexplained]
}

test "of two samples with the same features, a yes to one leaves a no to the other unexplained" {
  expect reasons(Taste.of(answers_of(liked: [base], rejected: [base]))) == [:unexplained]
}

test "someone who has liked nothing is never said to dislike anything" (rejected: List<Style>) {
  expect Taste.of(answers_of(rejected: rejected)).dislikes.is_empty()
}

test "the order of the verdicts makes no difference" (answers: List<Answer>) {
  (forward, backward) = (Taste.of(answers), Taste.of(answers.reversed()))
  expect forward.dislikes == backward.dislikes and forward.in_doubt == backward.in_doubt
}
