// These tests break each rule in `State.rules` on purpose. The mutations never do, so nothing else
// would notice if a rule were weakened or removed.

const copperplate = SavedSample {
  name: "Copperplate",
  style: Style { slant: :steep, weight: :fine, flourishes: :modest, ink: :black },
}

fn client(id: Str) -> Client { Client { id, name: "Someone", email: "{id}@example.com" } }

const ann_and_ben = Couple {
  calligrapher_id: "cleo",
  first: client("ann"),
  second: client("ben"),
  wedding: none,
}

// Returns whether the rules let `user_id` make this edit, starting from a State in which Cleo has
// one sample and one couple.
fn is_allowed(user_id: Str, role: Int = 0, make_edit: fn(edit State)) -> Bool {
  var before = State {}
  before.samples.insert(("cleo", 1), copperplate)
  before.couples.insert("wedding", ann_and_ben)
  var after = copy before, tx = saved_state.fake_tx(user_id, Moment.epoch(), role)
  make_edit(edit after)
  saved_state.run_rules(before, after, edit tx)
  tx.broken_rule is none  // It's an Error, whose text() is the rule's message, or else its name.
}

test "only a calligrapher can set someone else's name" {
  expect is_allowed("ann", current => current.names.put("ann", "Ann"))
  expect not is_allowed("bo", current => current.names.put("ann", "Ann"))
  expect is_allowed("bo", Role.calligrapher.rank(), current => current.names.put("ann", "Ann"))
}

test "only a calligrapher has a book, and only they can change it" {
  staff = Role.calligrapher.rank()
  expect is_allowed("cleo", staff, current => current.samples.put(("cleo", 2), copperplate))
  expect not is_allowed("ann", current => current.samples.put(("ann", 2), copperplate))
  expect not is_allowed("dev", staff, current => current.samples.put(("cleo", 2), copperplate))
  expect not is_allowed("dev", staff, current => current.samples.remove(("cleo", 1)))
}

test "only their calligrapher can add, change or remove a couple" {
  staff = Role.calligrapher.rank()
  stolen = Couple { ..ann_and_ben, calligrapher_id: "dev" }
  expect is_allowed("cleo", staff, current => current.couples.put("other", ann_and_ben))
  expect is_allowed("cleo", staff, current => current.couples.remove("wedding"))
  expect not is_allowed("dev", current => current.couples.put("other", stolen))
  expect not is_allowed("dev", staff, current => current.couples.put("other", ann_and_ben))
  expect not is_allowed("dev", staff, current => current.couples.put("wedding", stolen))
  expect not is_allowed(each("ann", "dev"), staff, current => current.couples.remove("wedding"))
}
