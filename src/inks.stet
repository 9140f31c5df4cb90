// A calligrapher's list of inks: the six that everyone has, and then their own.
import calls { Edit, Seen }
import unicode
import server/backend { After, Staff, Tx }
import ../share/lettering {
  Color, Ink, InkId, InkName, Palette, SampleNumber, Swatch, max_own_inks,
}
import ./access
import ./facts { is_in_use, is_listed, is_palette_of, listed_swatches, own_inks }
import ./state { InkList, OwnInk, State }

// The name is as it was typed.
pub data Details { name: Text, color: Color }

export query list(calligrapher: Staff, db: State) -> Palette {
  claim succeeds and is_palette_of(db, calligrapher.id, result)

  access.palette(db, calligrapher.id)
}

export mutation add(_: Staff, details: Details) -> After<Addition, Ink> {
  After(Addition { id: Random.below(lettering.ink_id_count), details })
}

data Addition { id: InkId, details: Details }

Addition is backend.Change {
  fn save(self, _: Staff, edit db: State, edit tx: Tx) -> Ink {
    spec had = own_inks(old db, (old tx).user_id)
    claim succeeds == (had.size < 200 and may_name(old db, tx.user_id, :own(@id), @details.name))
    claim if succeeds {
      result == :own(@id)
        and not is_listed(old db, tx.user_id, result)
        and own_inks(db, tx.user_id).size == had.size + 1
        and own_inks(db, tx.user_id)[..had.size] == had
        and is_saved_as(own_inks(db, tx.user_id)[had.size], result, @details)
    }

    claim changed_only_list(old db, db, tx.user_id)

    saved = db.ink_list(tx.user_id)
    if saved.own.size >= max_own_inks {
      fail calls.invalid("You already have {max_own_inks} inks of your own, so delete one first.")
    }

    name = free_name(saved, @details.name, for_ink: :own(@id))
    if saved.has(:own(@id)) { panic("an id isn't drawn twice") }
    own = saved.own + [OwnInk { id: @id, name, color: @details.color }]
    db.inks.put(tx.user_id, InkList { ..saved, own })
    :own(@id)
  }
}

// The samples don't change, so a decision that was made under the old name still counts.
export mutation update(
  _: Staff,
  edit db: State,
  edit tx: Tx,
  ink: Ink,
  change: Edit<Details>,
) -> Details {
  claim if succeeds {
    ink is :own(_) and is_free(old db, tx.user_id, ink, result.name)
  }

  claim if succeeds {
    own_inks(db, tx.user_id).size == own_inks(old db, tx.user_id).size
      and every i, was in own_inks(old db, tx.user_id) {
        now = own_inks(db, tx.user_id)[i]
        if ink == :own(was.id) {
          now.id == was.id and now.name == result.name and now.color == result.color
        } else {
          now == was
        }
      }
  }

  claim changed_only_list(old db, db, tx.user_id)

  saved = db.ink_list(tx.user_id)
  was = own_swatch(saved, ink)
  Details { name: typed, color } = change.over(Details { name: was.name, color: was.color })
  name = free_name(saved, typed, for_ink: ink)
  own = saved.own.map(it => if ink == :own(it.id) { OwnInk { ..it, name, color } } else { it })
  db.inks.put(tx.user_id, InkList { ..saved, own })
  Details { name, color }
}

export mutation delete(_: Staff, edit db: State, edit tx: Tx, seen: Seen<Swatch>) {
  spec gone = seen.value.ink
  claim if succeeds {
    gone is :own(_) and every key: (Text, SampleNumber) {
      if key.0 == tx.user_id and db.samples.row(key) is some(sample) { sample.style.ink != gone }
    }
  }

  claim if succeeds {
    own_inks(db, tx.user_id) == own_inks(old db, tx.user_id).filter(it => gone != :own(it.id))
  }

  claim changed_only_list(old db, db, tx.user_id)

  (saved, ink) = (db.ink_list(tx.user_id), seen.value.ink)
  seen.check_unchanged(own_swatch(saved, ink))
  if access.book(db, tx.user_id).first_where(it => it.sample.style.ink == ink) is some(row) {
    fail calls.invalid(
      "No. {row.sample.number} is in {seen.value.name} ink, so that can't be deleted."
    )
  }

  check_is_not_last(saved, ink)
  db.inks.put(tx.user_id, InkList {
    own: saved.own.filter(it => ink != :own(it.id)),
    set_aside: saved.set_aside.filter(it => it != ink),
  })
}

// Sets an ink aside, or brings it back.
export mutation set_in_use(_: Staff, edit db: State, edit tx: Tx, ink: Ink, in_use: Bool) {
  claim succeeds
    == (is_listed(old db, tx.user_id, ink)
      and (in_use or any other: Ink { other != ink and is_in_use(old db, tx.user_id, other) }))
  claim if succeeds {
    every it: Ink {
      is_in_use(db, tx.user_id, it)
        == if it == ink { in_use } else { is_in_use(old db, tx.user_id, it) }
    }
  }

  claim own_inks(db, tx.user_id) == own_inks(old db, tx.user_id)
  claim changed_only_list(old db, db, tx.user_id)

  saved = db.ink_list(tx.user_id)
  if not saved.has(ink) { fail calls.not_found(no_such_ink) }
  var set_aside = saved.set_aside.filter(it => it != ink)
  if not in_use {
    check_is_not_last(saved, ink)
    set_aside.push(ink)
  }

  db.inks.put(tx.user_id, InkList { ..saved, set_aside })
}

fn check_is_not_last(saved: InkList, ink: Ink) {
  claim succeeds == any other: Ink { other != ink and saved.in_use().has(other) }

  if saved.in_use().all(it => it == ink) {
    fail calls.invalid("That's your last ink in use, so add one or bring one back first.")
  }
}

const no_such_ink = "That ink is no longer in your list."

fn own_swatch(saved: InkList, ink: Ink) -> Swatch {
  if ink is not :own(_) {
    fail calls.invalid("The six standard inks can't be renamed, recoloured or deleted.")
  }

  saved.swatches().first_where(it => it.ink == ink) else fail calls.not_found(no_such_ink)
}

fn free_name(saved: InkList, typed: Str, for_ink: Ink) -> InkName {
  name = InkName.of(unicode.trim(typed))
    else fail calls.invalid("Enter a name of 1 to 24 characters.", field: "name")
  key = unicode.name_key(name)
  others = saved.swatches().filter(it => it.ink != for_ink)
  if others.first_where(it => unicode.name_key(it.name) == key) is some(other) {
    fail calls.invalid("You already have an ink called {other.name}.", field: "name")
  }

  name
}

// ## The rules in NOTES.md

spec fn may_name(db: State, calligrapher_id: Str, ink: Ink, typed: Str) -> Bool {
  name = unicode.trim(typed)
  1 <= name.char_count() <= 24 and is_free(db, calligrapher_id, ink, name)
}

// Whether no other ink in the list has this name, ignoring capitals.
spec fn is_free(db: State, calligrapher_id: Str, ink: Ink, name: Str) -> Bool {
  every it in listed_swatches(db, calligrapher_id) {
    it.ink == ink or unicode.name_key(it.name) != unicode.name_key(name)
  }
}

spec fn is_saved_as(saved: OwnInk, ink: Ink, details: Details) -> Bool {
  ink == :own(saved.id)
    and saved.name == unicode.trim(details.name)
    and saved.color == details.color
}

// No sample, couple or verdict has changed, and nor has anyone else's list.
spec fn changed_only_list(before: State, after: State, calligrapher_id: Str) -> Bool {
  identical(after, State { ..before, inks: after.inks })
    and after.inks.differs_only_at(before.inks, calligrapher_id)
}
