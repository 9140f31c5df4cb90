// A calligrapher's list of inks: the six that everyone has, and then their own.
import calls
import unicode
import server/backend { After, Staff, Tx }
import ../share/lettering { Color, Ink, InkId, InkName, Palette, max_own_inks }
import ./access
import ./state { InkList, OwnInk, State }

// The name is as it was typed.
pub data Details { name: Text, color: Color }

export query list(calligrapher: Staff, db: State) -> Palette { access.palette(db, calligrapher.id) }

export mutation add(_: Staff, details: Details) -> After<Addition, Ink> {
  After(Addition { id: Random.below(lettering.ink_id_count), details })
}

data Addition { id: InkId, details: Details }

Addition is backend.Change {
  fn save(self, _: Staff, edit db: State, edit tx: Tx) -> Ink {
    saved = db.ink_list(tx.user_id)
    if saved.own.size >= max_own_inks {
      fail calls.invalid("You already have {max_own_inks} inks of your own, so delete one first.")
    }

    name = free_name(saved, @details.name, for_ink: :own(@id))
    if saved.has(:own(@id)) { panic("an id isn't drawn twice") }
    own = saved.own + [OwnInk { id: @id, name, color: @details.color }]
    db.inks.put(tx.user_id, InkList { ..saved, own })
    :own(@id)
  }
}

fn free_name(saved: InkList, typed: Str, for_ink: Ink) -> InkName {
  name = InkName.of(unicode.trim(typed))
    else fail calls.invalid("Enter a name of 1 to 24 characters.", field: "name")
  key = unicode.name_key(name)
  others = saved.swatches().filter(it => it.ink != for_ink)
  if others.first_where(it => unicode.name_key(it.name) == key) is some(other) {
    fail calls.invalid("You already have an ink called {other.name}.", field: "name")
  }

  name
}
