// Adding, changing and removing a calligrapher's couples.
import calls { Edit, Seen }
import time
import server/backend { Staff, Tx }
import ./access
import ./invitations { client_for, Contact }
import ./state { Client, Couple, State }

pub data Details { first: Contact, second: Contact, wedding: time.Date? }

pub fn Details.of(couple: Couple) -> Details {
  Details {
    first: Contact.of(couple.first),
    second: Contact.of(couple.second),
    wedding: couple.wedding,
  }
}

export mutation add(calligrapher: Staff, edit db: State, edit tx: Tx, details: Details) -> Text {
  first = client_for(calligrapher, edit db, edit tx, details.first, field: "first.email")
  second = client_for(calligrapher, edit db, edit tx, details.second, field: "second.email")
  check_people(calligrapher, first, second)
  id = tx.new_id()
  db.couples.insert(id, Couple {
    calligrapher_id: tx.user_id,
    first,
    second,
    wedding: details.wedding,
  })

  id
}

export mutation update(
  calligrapher: Staff,
  edit db: State,
  edit tx: Tx,
  id: Text,
  change: Edit<Details>,
) -> Details {
  saved = access.as_calligrapher(db, tx.user_id, id).couple
  details = change.over(Details.of(saved))
  first =
    changed_client(calligrapher, edit db, edit tx, saved.first, details.first, field: "first.email")
  second = changed_client(
    calligrapher,
    edit db,
    edit tx,
    saved.second,
    details.second,
    field: "second.email",
  )
  check_people(calligrapher, first, second)
  check_replacement(db, id, saved.first, first, field: "first.email")
  check_replacement(db, id, saved.second, second, field: "second.email")
  couple = Couple { ..saved, first, second, wedding: details.wedding }
  db.couples.put(id, couple)
  Details.of(couple)
}

export mutation remove(_: Staff, edit db: State, edit tx: Tx, id: Text, seen: Seen<Details>) {
  seen.check_unchanged(Details.of(access.as_calligrapher(db, tx.user_id, id).couple))
  _ = db.verdicts.remove_range(:under(id))
  _ = db.handouts.remove_range(:under(id))
  db.couples.remove(id)
}

fn check_people(calligrapher: Staff, first: Client, second: Client) {
  if first.id == second.id {
    fail calls.invalid(
      "They each need their own address, to answer separately.",
      field: "second.email",
    )
  }

  if first.id == calligrapher.id or second.id == calligrapher.id {
    fail calls.invalid("That's your own address, and you can't be your own client.")
  }
}

// Otherwise a calligrapher could erase one person's verdicts, or give them to someone else.
fn check_replacement(db: State, couple_id: Str, saved: Client, client: Client, field: Str) {
  if client.id != saved.id and db.verdict_count(couple_id, saved.id) > 0 {
    fail calls.invalid(
      "{saved.name} has marked samples from this address, so it has to stay.",
      field: field,
    )
  }
}

// A client keeps their account unless their address has changed.
fn changed_client(
  calligrapher: Staff,
  edit db: State,
  edit tx: Tx,
  saved: Client,
  contact: Contact,
  field: Str,
) -> Client {
  if contact.email == saved.email { return Client { ..saved, name: contact.name } }
  client_for(calligrapher, edit db, edit tx, contact, field)
}
