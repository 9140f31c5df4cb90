// These tests break each rule in `State.rules` on purpose. The mutations never do, so nothing else
// would notice if a rule were weakened or removed.

const copperplate = SavedSample {
  name: "Copperplate",
  style: Style { slant: :steep, weight: :fine, flourishes: :modest, ink: :black },
}

fn client(id: Str) -> Client { Client { id, name: "Someone", email: "{id}@example.com" } }

const ann_and_ben = Couple {
  calligrapher_id: "cleo",
  first: client("ann"),
  second: client("ben"),
  wedding: none,
}

const from_cleo = Handout { calligrapher_id: "cleo" }

// Cleo has one couple, and has handed them samples 1 and 4, but not 2. Ann has said yes to 4.
fn usual_state() -> State {
  var usual = State {}
  usual.samples.insert(("cleo", 1), copperplate)
  usual.couples.insert("wedding", ann_and_ben)
  usual.samples.insert(("cleo", 2), copperplate)
  usual.handouts.insert(("wedding", 1), from_cleo)
  usual.samples.insert(("cleo", 4), copperplate)
  usual.handouts.insert(("wedding", 4), from_cleo)
  mark(edit usual, "ann", 4, :yes)
  usual
}

// Returns whether the rules let `user_id` make this edit.
fn is_allowed(
  user_id: Str,
  role: Int = 0,
  from: State = usual_state(),
  make_edit: fn(edit State),
) -> Bool {
  var after = copy from, tx = saved_state.fake_tx(user_id, Moment.epoch(), role)
  make_edit(edit after)
  saved_state.run_rules(from, after, edit tx)
  tx.broken_rule is none  // It's an Error, whose text() is the rule's message, or else its name.
}

fn erase_couple(edit current: State) {
  current.couples.remove("wedding")
  current.handouts.clear()
  current.verdicts.clear()
}

fn mark(edit current: State, client_id: Str, number: SampleNumber, verdict: Verdict) {
  current.verdicts.put(("wedding", number, client_id), Private("wedding", verdict))
}

test "only a calligrapher can set someone else's name" {
  expect is_allowed("ann", current => current.names.put("ann", "Ann"))
  expect not is_allowed("bo", current => current.names.put("ann", "Ann"))
  expect is_allowed("bo", Role.calligrapher.rank(), current => current.names.put("ann", "Ann"))
}

test "only a calligrapher invites people" {
  role = each(Role.all)
  expect is_allowed("bo", role.rank(), current => current.invited_until.put("ann", Moment.epoch()))
    == (role is not :client)
}

test "only a calligrapher has a book, and only they can change it" {
  staff = Role.calligrapher.rank()
  expect is_allowed("cleo", staff, current => current.samples.put(("cleo", 3), copperplate))
  expect not is_allowed("ann", current => current.samples.put(("ann", 2), copperplate))
  expect not is_allowed("dev", staff, current => current.samples.put(("cleo", 3), copperplate))
  expect not is_allowed("dev", staff, current => current.samples.remove(("cleo", 2)))
}

const with_copper = InkList { own: [OwnInk { id: 7, name: "Copper", color: "#b87333" }] }
const in_copper = SavedSample { ..copperplate, style: Style { ..copperplate.style, ink: :own(7) } }

test "only a calligrapher has inks, and only they can change them" {
  (user_id, role) = (each("cleo", "dev"), each(Role.all))
  expect is_allowed(user_id, role.rank(), current => current.inks.put("cleo", with_copper))
    == (user_id == "cleo" and role is not :client)
}

test "a sample's ink is in its own calligrapher's list" {
  (staff, owner, number) = (Role.calligrapher.rank(), each("cleo", "dev"), each(2, 3))
  var start = usual_state()
  start.inks.put(owner, with_copper)
  expect is_allowed("cleo", staff, from: start, it => it.samples.put(("cleo", number), in_copper))
    == (owner == "cleo")
}

test "an ink that a sample has isn't deleted" {
  (staff, is_used) = (Role.calligrapher.rank(), each(false, true))
  var start = usual_state()
  start.inks.put("cleo", with_copper)
  if is_used { start.samples.put(("cleo", 2), in_copper) }
  expect is_allowed("cleo", staff, from: start, it => it.inks.put("cleo", InkList {})) != is_used
  expect is_allowed("cleo", staff, from: start, it => it.inks.remove("cleo")) != is_used
}

test "only their calligrapher can add, change or remove a couple" {
  staff = Role.calligrapher.rank()
  stolen = Couple { ..ann_and_ben, calligrapher_id: "dev" }
  expect is_allowed("cleo", staff, current => current.couples.put("other", ann_and_ben))
  expect is_allowed("cleo", staff, current => erase_couple(edit current))
  expect not is_allowed("dev", current => current.couples.put("other", stolen))
  expect not is_allowed("dev", staff, current => current.couples.put("other", ann_and_ben))
  expect not is_allowed("dev", staff, current => current.couples.put("wedding", stolen))
  expect not is_allowed(each("ann", "dev"), staff, current => erase_couple(edit current))
}

test "only their calligrapher hands a couple samples, or takes them back" {
  (user_id, staff) = (each("cleo", "dev", "ann"), Role.calligrapher.rank())
  is_cleo = user_id == "cleo"
  expect is_allowed(user_id, staff, current => current.handouts.put(("wedding", 2), from_cleo))
    == is_cleo
  expect is_allowed(user_id, staff, current => current.handouts.remove(("wedding", 1))) == is_cleo
}

test "a calligrapher who has been demoted can't change their book, couples or handouts" {
  role = each(Role.client, Role.calligrapher)
  (rank, may) = (role.rank(), role is :calligrapher)
  replaced = Couple { ..ann_and_ben, second: client("cy") }
  expect is_allowed("cleo", rank, current => current.samples.remove(("cleo", 2))) == may
  expect is_allowed("cleo", rank, current => current.couples.put("wedding", replaced)) == may
  expect is_allowed("cleo", rank, current => current.handouts.put(("wedding", 2), from_cleo)) == may
  expect is_allowed("cleo", rank, current => current.handouts.remove(("wedding", 1))) == may
}

test "nothing refers to a sample or a couple that isn't there" {
  staff = Role.calligrapher.rank()
  expect is_allowed("cleo", staff, current => current.samples.remove(("cleo", 2)))
  expect not is_allowed("cleo", staff, current => current.samples.remove(("cleo", 1)))
  expect not is_allowed("cleo", staff, current => current.handouts.put(("wedding", 3), from_cleo))
  expect not is_allowed("cleo", staff, current => current.couples.remove("wedding"))
}

test "each client changes only their own verdicts" {
  (user_id, role) = (each("ann", "ben", "cleo", "cy", ""), Role.admin.rank())
  is_ann = user_id == "ann"
  expect is_allowed(user_id, role, current => mark(edit current, "ann", 1, :yes)) == is_ann
  expect is_allowed(user_id, role, current => mark(edit current, "ann", 4, :no)) == is_ann
  expect is_allowed(user_id, role, current => current.verdicts.clear()) == is_ann
}

test "a client only marks samples that their couple was handed" {
  expect not is_allowed("ann", current => mark(edit current, "ann", 2, :yes))
  expect not is_allowed("cy", current => mark(edit current, "cy", 1, :yes))
  expect not is_allowed("cleo", current => mark(edit current, "cleo", 1, :yes))
  misfiled = Private("other", Verdict.yes)
  expect not is_allowed("ann", current => current.verdicts.put(("wedding", 1, "ann"), misfiled))
}

test "a verdict keeps its sample and its client in the review" {
  staff = Role.calligrapher.rank()
  expect not is_allowed("cleo", staff, current => current.handouts.remove(("wedding", 4)))
  (without_ann, without_ben) =
    (Couple { ..ann_and_ben, first: client("cy") }, Couple { ..ann_and_ben, second: client("cy") })
  expect not is_allowed("cleo", staff, current => current.couples.put("wedding", without_ann))
  expect is_allowed("cleo", staff, current => current.couples.put("wedding", without_ben))
}

test "a couple only settles on a sample that they both like" {
  (staff, settled) = (Role.calligrapher.rank(), Couple { ..ann_and_ben, chosen: 4 })
  expect not is_allowed("cleo", staff, current => current.couples.put("wedding", settled))

  (anns, bens) = (each(Verdict.all), each(Verdict.all))
  var marked = usual_state()
  mark(edit marked, "ann", 4, anns)
  mark(edit marked, "ben", 4, bens)
  expect is_allowed("cleo", staff, from: marked, current => current.couples.put("wedding", settled))
    == (anns is :yes and bens is :yes)
}

// Ben has said yes to 4 as well, and they've settled on it.
fn settled_state() -> State {
  var settled = usual_state()
  mark(edit settled, "ben", 4, :yes)
  settled.couples.put("wedding", Couple { ..ann_and_ben, chosen: 4 })
  settled
}

test "no verdict changes while a couple is settled" {
  settled = settled_state()
  expect not is_allowed("ann", from: settled, current => mark(edit current, "ann", each(1, 4), :no))
}

test "nothing is handed over while a couple is settled" {
  (staff, settled, reopens) = (Role.calligrapher.rank(), settled_state(), each(false, true))
  expect not is_allowed("cleo", staff, from: settled, current => {
    if reopens { current.couples.put("wedding", ann_and_ben) }
    current.handouts.put(("wedding", 2), from_cleo)
  })

  expect is_allowed(
    "cleo",
    staff,
    from: settled,
    current => current.handouts.remove(("wedding", 1)),
  )
  expect is_allowed("cleo", staff, from: settled, current => erase_couple(edit current))
}

test "a retired sample isn't handed over, but stays with those who hold it" {
  (staff, retired) = (Role.calligrapher.rank(), SavedSample { ..copperplate, is_retired: true })
  expect is_allowed("cleo", staff, current => current.samples.put(("cleo", 1), retired))

  var book = usual_state()
  for number in [1, 2] { book.samples.put(("cleo", number), retired) }
  brings_back = each(false, true)
  expect not is_allowed("cleo", staff, from: book, current => {
    if brings_back { current.samples.put(("cleo", 2), copperplate) }
    current.handouts.put(("wedding", 2), from_cleo)
  })

  expect is_allowed("cleo", staff, from: book, current => current.handouts.remove(("wedding", 1)))
}
