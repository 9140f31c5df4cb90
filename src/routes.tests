// Runs generated actions on the server and on a plain model of NOTES.md, and compares what everyone
// is shown after each. This covers the mutations that have no claims, and how they mix.
import calls { Edit, Seen }
import server/scenarios { kill, start }
import ../share/lettering { Sample, Verdict }
import ./handouts { classic, Wedding, wedding_of }
import ./account { signed_in }
import ./main { play }
import ./taste { Answer, Taste }

// With so few of each, the actions often meet.
type Number = Int where 1 <= it <= 3
type Pair = ours | theirs
type Half = first | second

type Action =
  | hand_over(Pair, Number)
  | take_back(Pair, Number)
  | mark(Pair, Half, Number, Verdict?)
  | settle(Pair, Number)
  | reopen(Pair, Number)
  | set_retired(Number, Bool)
  | correct(Number, Bool)
  | delete(Number)
  | add(Number)
  | restart

type Actions = List<Action> where it.size <= 24

data Model {
  book: Map<Number, Sample> = Map(),
  retired: Set<Number> = Set(),
  held: Set<(Pair, Number)> = Set(),
  verdicts: Map<(Pair, Half, Number), Verdict> = Map(),
  chosen: Map<Pair, Number> = Map(),
}

// Chancery in its own ink, or in gold, so that a correction can change what's blamed.
fn sample_of(number: Number, is_gold: Bool = false) -> Sample {
  Sample { ..classic(if is_gold { 14 } else { 6 }).value, number }
}

fn Model.said(self, pair: Pair, half: Half, number: Number) -> Verdict? {
  @verdicts.get((pair, half, number))
}

fn Model.both_like(self, pair: Pair, number: Number) -> Bool {
  Half.all.all(half => @said(pair, half, number) == :yes)
}

fn Model.is_unseen(self, pair: Pair, number: Number) -> Bool {
  @book.has(number) and not @retired.has(number) and not @held.has((pair, number))
}

fn Model.allows(self, action: Action) -> Bool {
  match action {
    :hand_over(pair, number) => not @chosen.has(pair) and @is_unseen(pair, number)
    :take_back(pair, number) => Half.all.all(half => @said(pair, half, number) is none)
    :mark(pair, _, number, _) => not @chosen.has(pair) and @held.has((pair, number))
    :settle(pair, number) => not @chosen.has(pair) and @both_like(pair, number)
    :reopen(pair, number) => @chosen.get(pair) == number
    :set_retired(number, _) | :correct(number, _) => @book.has(number)
    :delete(number) => @book.has(number) and not Pair.all.any(pair => @held.has((pair, number)))
    :add(number) => not @book.has(number)
    :restart => true
  }
}

fn Model.apply(edit self, action: Action) {
  match action {
    :hand_over(pair, number) => _ = @held.add((pair, number))
    :take_back(pair, number) => _ = @held.swap_remove((pair, number))
    :mark(pair, half, number, some(verdict)) => @verdicts[(pair, half, number)] = verdict
    :mark(pair, half, number, none) => _ = @verdicts.swap_remove((pair, half, number))
    :settle(pair, number) => @chosen[pair] = number
    :reopen(pair, _) => _ = @chosen.swap_remove(pair)
    :set_retired(number, true) => _ = @retired.add(number)
    :set_retired(number, false) => _ = @retired.swap_remove(number)
    :correct(number, is_gold) => @book[number] = sample_of(number, is_gold)
    :delete(number) => {
      _ = @book.swap_remove(number)
      _ = @retired.swap_remove(number)
    }
    :add(number) => @book[number] = sample_of(number)
    :restart => {}
  }
}

fn Model.shown(self, number: Number) -> Sample { @book.get(number) else sample_of(number) }

fn client_of(wedding: Wedding, half: Half) -> scenarios.TestClient {
  if half is :first { wedding.first } else { wedding.second }
}

fn send(weddings: [Wedding], model: Model, action: Action) {
  cleo = weddings[0].calligrapher
  match action {
    :hand_over(pair, number) =>
      cleo.send(Server.handouts.hand_over(weddings[Int(pair)].id, Seen.of(model.shown(number))))
    :take_back(pair, number) => cleo.send(Server.handouts.take_back(weddings[Int(pair)].id, number))
    :mark(pair, half, number, verdict) => {
      wedding = weddings[Int(pair)]
      client_of(wedding, half)
        .send(Server.review.mark(wedding.id, Seen.of(model.shown(number)), verdict))
    }
    :settle(pair, number) =>
      cleo.send(Server.settling.settle(weddings[Int(pair)].id, Seen.of(model.shown(number))))
    :reopen(pair, number) => cleo.send(Server.settling.reopen(weddings[Int(pair)].id, number))
    :set_retired(number, is_retired) => cleo.send(Server.book.set_retired(number, is_retired))
    :correct(number, is_gold) => _ = cleo.send(
      Server.book.correct(number, Edit.of(model.shown(number), sample_of(number, is_gold)))
    )
    :delete(number) => cleo.send(Server.book.delete(Seen.of(model.shown(number))))
    :add(number) => cleo.send(Server.book.add(sample_of(number)))
    :restart => {
      kill()
      start([])
    }
  }
}

const numbers: List<Number> = [1, 2, 3]

fn compare_book(cleo: scenarios.TestClient, model: Model) {
  expect cleo.send(Server.book.list())
    == numbers.filter(it => model.book.has(it)).map(it => book.BookEntry {
      sample: model.shown(it),
      swatch: lettering.swatch_of(lettering.standard_swatches, model.shown(it).style.ink),
      is_retired: model.retired.has(it),
      holder_count: Pair.all.count(pair => model.held.has((pair, it))),
    })
}

fn compare_review(wedding: Wedding, pair: Pair, model: Model) {
  held = numbers.filter(it => model.held.has((pair, it)))
  report = wedding.calligrapher.send(Server.overview.report(wedding.id))
  unseen = report.shortlist.fitting.map(it => it.sample.number)
    + report.shortlist.ruled_out.map(it => it.number)
  expect unseen.sorted() == numbers.filter(it => model.is_unseen(pair, it))
  expect report.chosen?.number == model.chosen.get(pair)

  for half in Half.all {
    mine = copy client_of(wedding, half).send(Server.review.mine())[0]
    expect mine.cards == held.map(it => review.Card {
      sample: model.shown(it),
      verdict: model.said(pair, half, it),
      both_like: model.both_like(pair, it),
    })

    // What Taste.of makes of these is proved.
    taste = Taste.of(held.filter_map(it => Answer {
      number: it,
      style: model.shown(it).style,
      verdict: try model.said(pair, half, it),
    }))

    expect mine.taste == taste
      and taste == if half is :first { report.first } else { report.second }
  }
}

// This gets far enough that a generated action can settle a review, or be refused by one.
const opening: List<Action> = [
  :add(1), :add(2), :correct(2, true), :hand_over(:ours, 1), :hand_over(:ours, 2),
  :hand_over(:theirs, 1), :mark(:ours, :first, 1, :yes), :mark(:ours, :second, 1, :yes),
  :mark(:ours, :first, 2, :no),
]

test "the server agrees with a plain model" (actions: Actions) with scenarios {
  set_time_limit(5m)
  play(() => {
    cleo = signed_in("admin")
    weddings = [wedding_of(cleo, "Ann", "Ben"), wedding_of(cleo, "Cy", "Di")]
    var model = Model {}
    for action in opening + actions {
      if model.allows(action) {
        send(weddings, model, action)
        model.apply(action)
      } else {
        // A change that only a rule had stopped would be a failure of the server's.
        expect send(weddings, model, action) fails e and e.kind is :invalid | :not_found
      }

      compare_book(cleo, model)
      for pair in Pair.all { compare_review(weddings[Int(pair)], pair, model) }
    }
  })
}
