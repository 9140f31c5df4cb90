import ./helpers { answers_of }
import ./taste { Answer }

const six = lettering.standard_inks
const base = Style { slant: :gentle, weight: :fine, flourishes: :modest, ink: :black }
const gold = Style { ..base, ink: :gold }
const navy = Style { ..base, ink: :navy }
const bold = Style { ..base, weight: :bold }
const bold_gold = Style { ..base, weight: :bold, ink: :gold }

fn evidence_of(first: [Answer], second: [Answer]) -> Evidence {
  handed = (first + second).map(answer => answer.style)
  Evidence { handed, first: Taste.of(first), second: Taste.of(second) }
}

// The unseen samples are numbered from 11.
fn shortlist_of(unseen: [Style], evidence: Evidence) -> Shortlist {
  Shortlist.of(
    List.filled_by(unseen.size, i => Sample { number: 11 + i, name: "", style: unseen[i] }),
    evidence,
  )
}

fn order(list: Shortlist) -> List<Int> { list.fitting.map(it => it.sample.number) }

test "either person's dislike rules a sample out, even if the other has liked that feature" {
  evidence = evidence_of(answers_of([base, bold], [gold]), answers_of([base, gold], [bold]))
  list =
    shortlist_of([Style { ..gold, slant: :steep }, Style { ..bold, slant: :steep }, navy], evidence)
  expect order(list) == [13] and list.ruled_out.map(sample => sample.number) == [11, 12]
}

test "a sample with a feature in doubt comes after one that's merely untried" {
  untried = Style { slant: :steep, weight: :medium, flourishes: :plain, ink: :sage }
  doubter = answers_of([base], [bold_gold])
  expect order(shortlist_of([gold, untried], evidence_of(doubter, []))) == [12, 11]
  expect order(shortlist_of([gold, untried], evidence_of([], doubter))) == [12, 11]
}

test "a feature that both have cleared counts for more than one that either has" {
  evidence = evidence_of(answers_of([base, gold]), answers_of([base, navy]))
  sage = Style { ..base, ink: :sage }
  expect order(shortlist_of([sage, navy, gold, base], evidence)) == [14, 12, 13, 11]
}

test "before any verdict, the next sample is the least like those that were handed over" {
  evidence = Evidence { ..evidence_of([], []), handed: [base] }
  expect order(shortlist_of([gold, bold_gold, base], evidence)) == [12, 11, 13]
}

test "a sample with all of a rejection's suspects is listed last, and is never next" {
  doubter = answers_of([base], [bold_gold])
  evidence = if each(true, false) { evidence_of(doubter, []) } else { evidence_of([], doubter) }
  repeat = Style { ..bold_gold, slant: :steep }
  expect order(shortlist_of([repeat, gold], evidence)) == [12, 11]
  alone = shortlist_of([repeat], evidence)
  expect alone.fitting[0].outlook.repeats == 2 and alone.next is none
}

test "the twin of an unexplained rejection isn't next, though all of it is cleared" {
  list = shortlist_of([bold_gold, navy], evidence_of(answers_of([gold, bold], [bold_gold]), []))
  expect order(list) == [12, 11] and list.next?.sample.number == 12
}

test "an empty book has no next sample" {
  expect shortlist_of([], evidence_of([], []))
    == Shortlist { fitting: [], ruled_out: [], next: none }
}

test "the style to letter is a new mix of what both have cleared" {
  evidence = evidence_of(answers_of([gold, bold]), answers_of([gold, bold], [base]))
  expect evidence.style_to_letter(six, []) == bold_gold
}

test "the style to letter never repeats a rejection, though all of it may be cleared" {
  evidence = Evidence {
    ..evidence_of(answers_of([gold, bold], [bold_gold]), []),
    handed: [base, gold, bold],
  }

  style = evidence.style_to_letter(six, []) else panic("nothing was offered")
  expect style != bold_gold
}

test "there's no style to letter once every slant is disliked by one of them" {
  (upright, steep) = (Style { ..base, slant: :upright }, Style { ..base, slant: :steep })
  first = answers_of([base], [upright, steep])
  expect evidence_of(first, answers_of([steep], [base])).style_to_letter(six, []) is none
  expect evidence_of(first, answers_of([steep], [upright])).style_to_letter(six, []) is not none
}

test "the style to letter is in one of the inks given, and a tie goes to the first of those" {
  evidence = evidence_of(answers_of([base]), answers_of([base]))
  expect evidence.style_to_letter([:own(9), :gold, :own(2)], []) == Style { ..base, ink: :own(9) }
  expect evidence.style_to_letter([:own(2), :own(9)], []) == Style { ..base, ink: :own(2) }
  expect evidence.style_to_letter([], []) is none
}

test "retiring a style offers the next in the order, and isn't taken for handing it over" {
  evidence = evidence_of([], [])
  first = Style { slant: :upright, weight: :fine, flourishes: :plain, ink: :black }
  expect evidence.style_to_letter(six, []) == first
  expect evidence.style_to_letter(six, [first]) == Style { ..first, ink: :walnut }
  expect evidence.style_to_letter([:black], [first]) == Style { ..first, flourishes: :modest }
}

// Two of a calligrapher's own inks stand for all of them.
const features = lettering.all_features(six + [:own(7), :own(3)])
type FeatureIndex = Int where 0 <= it < 17

expect features.size == 17

// Each person says no to just those styles that have a feature from their list.
test "following the suggestions finds a style that both like, if there is one" (
  first_picks: [FeatureIndex; 3],
  second_picks: [FeatureIndex; 3],
) {
  (firsts, seconds) = (first_picks.map(i => features[i]), second_picks.map(i => features[i]))
  book = lettering.all_styles(six + [:own(7), :own(3)])
  var first = List<Answer>(), second = List<Answer>()
  loop {
    unseen = book.filter(style => not first.any(answer => answer.style == style))
    style = shortlist_of(unseen, evidence_of(first, second)).next?.sample.style else break
    if likes(firsts, style) and likes(seconds, style) { return }
    first.push(answer_by(firsts, style, first.size + 1))
    second.push(answer_by(seconds, style, second.size + 1))
  }

  expect not book.any(style => likes(firsts, style) and likes(seconds, style))
}

fn likes(dislikes: [Feature], style: Style) -> Bool { not dislikes.any(it => style.has(it)) }

fn answer_by(dislikes: [Feature], style: Style, number: SampleNumber) -> Answer {
  Answer { number, style, verdict: if likes(dislikes, style) { :yes } else { :no } }
}
