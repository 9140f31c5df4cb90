// A calligrapher's list of inks: the six that everyone has, and then their own.
import calls { Edit, Seen }
import unicode
import server/backend { After, Staff, Tx }
import ../share/lettering { Color, Ink, InkId, InkName, Palette, Swatch, max_own_inks }
import ./access
import ./state { InkList, OwnInk, State }

// The name is as it was typed.
pub data Details { name: Text, color: Color }

export query list(calligrapher: Staff, db: State) -> Palette { access.palette(db, calligrapher.id) }

export mutation add(_: Staff, details: Details) -> After<Addition, Ink> {
  After(Addition { id: Random.below(lettering.ink_id_count), details })
}

data Addition { id: InkId, details: Details }

Addition is backend.Change {
  fn save(self, _: Staff, edit db: State, edit tx: Tx) -> Ink {
    saved = db.ink_list(tx.user_id)
    if saved.own.size >= max_own_inks {
      fail calls.invalid("You already have {max_own_inks} inks of your own, so delete one first.")
    }

    name = free_name(saved, @details.name, for_ink: :own(@id))
    if saved.has(:own(@id)) { panic("an id isn't drawn twice") }
    own = saved.own + [OwnInk { id: @id, name, color: @details.color }]
    db.inks.put(tx.user_id, InkList { ..saved, own })
    :own(@id)
  }
}

// The samples don't change, so a decision that was made under the old name still counts.
export mutation update(
  _: Staff,
  edit db: State,
  edit tx: Tx,
  ink: Ink,
  change: Edit<Details>,
) -> Details {
  saved = db.ink_list(tx.user_id)
  was = own_swatch(saved, ink)
  Details { name: typed, color } = change.over(Details { name: was.name, color: was.color })
  name = free_name(saved, typed, for_ink: ink)
  own = saved.own.map(it => if ink == :own(it.id) { OwnInk { ..it, name, color } } else { it })
  db.inks.put(tx.user_id, InkList { ..saved, own })
  Details { name, color }
}

export mutation delete(_: Staff, edit db: State, edit tx: Tx, seen: Seen<Swatch>) {
  (saved, ink) = (db.ink_list(tx.user_id), seen.value.ink)
  seen.check_unchanged(own_swatch(saved, ink))
  if access.book(db, tx.user_id).first_where(it => it.1.style.ink == ink) is some((number, _)) {
    fail calls.invalid("No. {number} is in {seen.value.name} ink, so that can't be deleted.")
  }

  check_is_not_last(saved, ink)
  db.inks.put(tx.user_id, InkList {
    own: saved.own.filter(it => ink != :own(it.id)),
    set_aside: saved.set_aside.filter(it => it != ink),
  })
}

// Sets an ink aside, or brings it back.
export mutation set_in_use(_: Staff, edit db: State, edit tx: Tx, ink: Ink, is_in_use: Bool) {
  saved = db.ink_list(tx.user_id)
  if not saved.has(ink) { fail calls.not_found(no_such_ink) }
  var set_aside = saved.set_aside.filter(it => it != ink)
  if not is_in_use {
    check_is_not_last(saved, ink)
    set_aside.push(ink)
  }

  db.inks.put(tx.user_id, InkList { ..saved, set_aside })
}

fn check_is_not_last(saved: InkList, ink: Ink) {
  if saved.in_use().all(it => it == ink) {
    fail calls.invalid("That's your last ink in use, so add one or bring one back first.")
  }
}

const no_such_ink = "That ink is no longer in your list."

fn own_swatch(saved: InkList, ink: Ink) -> Swatch {
  if ink is not :own(_) {
    fail calls.invalid("The six standard inks can't be renamed, recoloured or deleted.")
  }

  saved.swatches().first_where(it => it.ink == ink) else fail calls.not_found(no_such_ink)
}

fn free_name(saved: InkList, typed: Str, for_ink: Ink) -> InkName {
  name = InkName.of(unicode.trim(typed))
    else fail calls.invalid("Enter a name of 1 to 24 characters.", field: "name")
  key = unicode.name_key(name)
  others = saved.swatches().filter(it => it.ink != for_ink)
  if others.first_where(it => unicode.name_key(it.name) == key) is some(other) {
    fail calls.invalid("You already have an ink called {other.name}.", field: "name")
  }

  name
}
