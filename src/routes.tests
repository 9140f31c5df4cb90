// Runs generated actions on the server and on a plain model of NOTES.md, and compares what everyone
// is shown after each. This covers the mutations that have no claims, and how they mix.
import calls { Edit, Seen }
import server/scenarios { kill, start }
import ../share/lettering { Ink, Palette, Sample, Swatch, Verdict }
import ./helpers { add_ink, classic, set_aside, signed_in, Wedding, wedding_of }
import ./main { play }
import ./taste { Answer, Taste }

// With so few of each, the actions often meet.
type Number = Int where 1 <= it <= 3
type Pair = ours | theirs
type Half = first | second

// Walnut and gold are two of the six, whose other four are set aside at the start.
type Bottle = walnut | gold | own(Mix)
type Mix = copper | white

// Two names clash if they have the same `word`.
table Name   | typed: Str | kept: Str | word: Str {
  penny      | " Penny"   | "Penny"   | "penny"
  loud_penny | "PENNY"    | "PENNY"   | "penny"
  snow       | "Snow "    | "Snow"    | "snow"
  navy       | "navy"     | "navy"    | "navy"
}

type Action =
  | hand_over(Pair, Number)
  | take_back(Pair, Number)
  | mark(Pair, Half, Number, Verdict?)
  | settle(Pair, Number, is_warned: Bool)
  | reopen(Pair, Number)
  | set_retired(Number, Bool)
  | withdraw(Number)
  | correct(Number, Bottle)
  | delete(Number)
  | add(Number)
  | add_ink(Mix, Name)
  | rename_ink(Mix, Name)
  | delete_ink(Mix)
  | set_in_use(Bottle, Bool)
  | restart

type Actions = List<Action> where it.size <= 24

data Model {
  book: Map<Number, Sample> = Map(),
  retired: Set<Number> = Set(),
  held: Set<(Pair, Number)> = Set(),
  verdicts: Map<(Pair, Half, Number), Verdict> = Map(),
  chosen: Map<Pair, Number> = Map(),
  mixes: List<(Mix, Name)> = [],
  aside: Set<Bottle> = Set(),
  ids: Map<Mix, Ink> = Map(),  // The server's latest for each, which stays once that's deleted.
}

// These differ only in their ink, so that a correction can change what's blamed.
fn sample_of(number: Number, ink: Ink = :walnut) -> Sample {
  var sample = Sample { ..classic(6).value, number }
  sample.style.ink = ink
  sample
}

fn Model.ink(self, bottle: Bottle) -> Ink {
  match bottle {
    :walnut => :walnut
    :gold => :gold
    :own(mix) => @ids.get(mix) else :own(0)
  }
}

fn Model.bottles(self) -> List<Bottle> {
  [Bottle.walnut, Bottle.gold] + @mixes.map(it => Bottle.own(it.0))
}

fn Model.in_use(self) -> List<Bottle> { @bottles().filter(it => not @aside.has(it)) }

fn Model.swatch(self, mix: Mix) -> Swatch {
  name = @mixes.first_where(it => it.0 == mix)?.1.kept else "Gone"
  Swatch { ink: @ink(:own(mix)), name, color: "#b87333" }
}

fn Model.swatches(self) -> List<Swatch> {
  lettering.standard_swatches + @mixes.map(it => @swatch(it.0))
}

fn Model.is_free(self, name: Name, mix: Mix) -> Bool {
  name is not :navy and @mixes.all(it => it.0 == mix or it.1.word != name.word)
}

fn Model.said(self, pair: Pair, half: Half, number: Number) -> Verdict? {
  @verdicts.get((pair, half, number))
}

fn Model.both_like(self, pair: Pair, number: Number) -> Bool {
  Half.all.all(half => @said(pair, half, number) == :yes)
}

fn Model.is_unseen(self, pair: Pair, number: Number) -> Bool {
  @book.has(number) and not @retired.has(number) and not @held.has((pair, number))
}

fn Model.holders(self, number: Number, has_marked: Bool) -> List<Pair> {
  Pair.all.filter(pair => {
    @held.has((pair, number))
      and Half.all.any(half => @said(pair, half, number) is not none) == has_marked
  })
}

// A mix is one ink at a time, so adding one that's in the list renames it.
fn Model.as_meant(self, action: Action) -> Action {
  if action is :add_ink(mix, name) and @bottles().has(:own(mix)) {
    :rename_ink(mix, name)
  } else {
    action
  }
}

fn Model.allows(self, action: Action) -> Bool {
  match action {
    :hand_over(pair, number) => not @chosen.has(pair) and @is_unseen(pair, number)
    :take_back(pair, number) => Half.all.all(half => @said(pair, half, number) is none)
    :mark(pair, _, number, _) => not @chosen.has(pair) and @held.has((pair, number))
    :settle(pair, number, is_warned) =>
      not @chosen.has(pair) and @both_like(pair, number) and (is_warned or not @retired.has(number))
    :reopen(pair, number) => @chosen.get(pair) == number
    :set_retired(number, _) | :withdraw(number) => @book.has(number)
    :correct(number, bottle) => @book.has(number) and @bottles().has(bottle)
    :delete(number) => @book.has(number) and not Pair.all.any(pair => @held.has((pair, number)))
    :add(number) => not @book.has(number)
    :add_ink(mix, name) => @is_free(name, mix)
    :rename_ink(mix, name) => @bottles().has(:own(mix)) and @is_free(name, mix)
    :delete_ink(mix) => @bottles().has(:own(mix))
      and @in_use() != [:own(mix)]
      and @book.all((_, sample) => sample.style.ink != @ink(:own(mix)))
    :set_in_use(bottle, is_in_use) =>
      @bottles().has(bottle) and (is_in_use or @in_use() != [bottle])
    :restart => true
  }
}

fn Model.apply(edit self, action: Action) {
  match action {
    :hand_over(pair, number) => _ = @held.add((pair, number))
    :take_back(pair, number) => _ = @held.swap_remove((pair, number))
    :mark(pair, half, number, some(verdict)) => @verdicts[(pair, half, number)] = verdict
    :mark(pair, half, number, none) => _ = @verdicts.swap_remove((pair, half, number))
    :settle(pair, number, _) => @chosen[pair] = number
    :reopen(pair, _) => _ = @chosen.swap_remove(pair)
    :set_retired(number, true) => _ = @retired.add(number)
    :set_retired(number, false) => _ = @retired.swap_remove(number)
    :withdraw(number) => {
      _ = @retired.add(number)
      for pair in @holders(number, has_marked: false) { _ = @held.swap_remove((pair, number)) }
    }
    :correct(number, bottle) => @book[number] = sample_of(number, @ink(bottle))
    :delete(number) => {
      _ = @book.swap_remove(number)
      _ = @retired.swap_remove(number)
    }
    :add(number) => @book[number] = sample_of(number)
    :add_ink(mix, name) => @mixes.push((mix, name))
    :rename_ink(mix, name) => @mixes = @mixes.map(it => if it.0 == mix { (mix, name) } else { it })
    :delete_ink(mix) => {
      @mixes.retain(it => it.0 != mix)
      _ = @aside.swap_remove(:own(mix))
    }
    :set_in_use(bottle, true) => _ = @aside.swap_remove(bottle)
    :set_in_use(bottle, false) => _ = @aside.add(bottle)
    :restart => {}
  }
}

fn Model.shown(self, number: Number) -> Sample { @book.get(number) else sample_of(number) }

fn client_of(wedding: Wedding, half: Half) -> scenarios.TestClient {
  if half is :first { wedding.first } else { wedding.second }
}

fn send(weddings: [Wedding], edit model: Model, action: Action) {
  cleo = weddings[0].calligrapher
  match action {
    :hand_over(pair, number) =>
      cleo.send(Server.handouts.hand_over(weddings[Int(pair)].id, Seen.of(model.shown(number))))
    :take_back(pair, number) => cleo.send(Server.handouts.take_back(weddings[Int(pair)].id, number))
    :mark(pair, half, number, verdict) => {
      wedding = weddings[Int(pair)]
      client_of(wedding, half)
        .send(Server.review.mark(wedding.id, Seen.of(model.shown(number)), verdict))
    }
    :settle(pair, number, is_warned) => cleo.send(
      Server.settling.settle(
        weddings[Int(pair)].id,
        Seen.of(model.shown(number)),
        is_warned: is_warned,
      )
    )
    :reopen(pair, number) => cleo.send(Server.settling.reopen(weddings[Int(pair)].id, number))
    :set_retired(number, is_retired) => cleo.send(Server.book.set_retired(number, is_retired))
    :withdraw(number) => {
      done = cleo.send(Server.book.withdraw(Seen.of(model.shown(number))))
      expect done.taken_from == model.holders(number, has_marked: false).size
      expect done.kept_by == model.holders(number, has_marked: true).size
    }
    :correct(number, bottle) => _ = cleo.send(
      Server.book.correct(
        number,
        Edit.of(model.shown(number), sample_of(number, model.ink(bottle))),
      )
    )
    :delete(number) => cleo.send(Server.book.delete(Seen.of(model.shown(number))))
    :add(number) => cleo.send(Server.book.add(sample_of(number)))
    :add_ink(mix, name) => model.ids[mix] = add_ink(cleo, name.typed)
    :rename_ink(mix, name) => {
      shown = model.swatch(mix)
      was = inks.Details { name: shown.name, color: shown.color }
      _ = cleo.send(Server.inks.update(shown.ink, Edit.of(was, inks.Details {
        ..was,
        name: name.typed,
      })))
    }
    :delete_ink(mix) => cleo.send(Server.inks.delete(Seen.of(model.swatch(mix))))
    :set_in_use(bottle, is_in_use) =>
      cleo.send(Server.inks.set_in_use(model.ink(bottle), is_in_use))
    :restart => {
      kill()
      start([])
    }
  }
}

const numbers: List<Number> = [1, 2, 3]

fn compare_book(cleo: scenarios.TestClient, model: Model) {
  expect cleo.send(Server.inks.list())
    == Palette { swatches: model.swatches(), in_use: model.in_use().map(it => model.ink(it)) }
  expect cleo.send(Server.book.list())
    == numbers.filter(it => model.book.has(it)).map(it => book.BookEntry {
      sample: model.shown(it),
      swatch: lettering.swatch_of(model.swatches(), model.shown(it).style.ink),
      is_retired: model.retired.has(it),
      holder_count: Pair.all.count(pair => model.held.has((pair, it))),
    })
}

fn compare_review(wedding: Wedding, pair: Pair, model: Model) {
  held = numbers.filter(it => model.held.has((pair, it)))
  report = wedding.report()
  unseen = report.shortlist.fitting.map(it => it.sample.number)
    + report.shortlist.ruled_out.map(it => it.number)
  expect unseen.sorted() == numbers.filter(it => model.is_unseen(pair, it))
  expect report.chosen?.number == model.chosen.get(pair)
  expect report.retired == numbers.filter(it => model.retired.has(it))
  expect report.palette == wedding.calligrapher.send(Server.inks.list())
  if report.to_letter is some(style) {
    expect model.in_use().any(it => model.ink(it) == style.ink)
    expect not numbers.any(it => model.retired.has(it) and model.shown(it).style == style)
  }

  for half in Half.all {
    mine = copy client_of(wedding, half).send(Server.review.mine())[0]
    expect mine.cards == held.map(it => review.Card {
      sample: model.shown(it),
      verdict: model.said(pair, half, it),
      both_like: model.both_like(pair, it),
    })

    held_inks = held.map(it => model.shown(it).style.ink)
    expect mine.swatches == model.swatches().filter(it => held_inks.has(it.ink))

    // What Taste.of makes of these is proved.
    taste = Taste.of(held.filter_map(it => Answer {
      number: it,
      style: model.shown(it).style,
      verdict: try model.said(pair, half, it),
    }))

    expect mine.taste == taste
      and taste == if half is :first { report.first } else { report.second }
  }
}

// This gets far enough that a generated action can settle a review, or be refused by one.
const opening: List<Action> = [
  :add(1), :add(2), :add_ink(:copper, :penny), :add_ink(:white, :snow), :set_in_use(:walnut, false),
  :set_in_use(:gold, false), :correct(2, :own(:copper)), :hand_over(:ours, 1), :hand_over(:ours, 2),
  :hand_over(:theirs, 1), :mark(:ours, :first, 1, :yes), :mark(:ours, :second, 1, :yes),
  :mark(:ours, :first, 2, :no),
]

test "the server agrees with a plain model" (actions: Actions) with scenarios {
  set_time_limit(5m)
  play(() => {
    cleo = signed_in("admin")
    weddings = [wedding_of(cleo, "Ann", "Ben"), wedding_of(cleo, "Cy", "Di")]
    set_aside(cleo, [:black, :navy, :burgundy, :sage])
    var model = Model {}
    for step in opening + actions {
      action = model.as_meant(step)
      if model.allows(action) {
        send(weddings, edit model, action)
        model.apply(action)
      } else {
        // A change that only a rule had stopped would be a failure of the server's.
        expect send(weddings, edit model, action) fails e and e.kind is :invalid | :not_found
      }

      compare_book(cleo, model)
      for pair in Pair.all { compare_review(weddings[Int(pair)], pair, model) }
    }
  })
}
