// How a couple's two clients get their accounts.
import calls
import email
import server/backend { Staff, Tx }
import ./access
import ./account { UserName }
import ./account_mail
import ./roles { Role }
import ./state { Client, database, State }

pub data Contact { name: UserName, email: Text }

pub fn Contact.of(client: Client) -> Contact { Contact { name: client.name, email: client.email } }

// Finds the account that has this address, or else adds one. Its owner is mailed an invitation if
// they have no other way in.
pub fn client_for(
  calligrapher: Staff,
  edit db: State,
  edit tx: Tx,
  contact: Contact,
  field: Str,
) -> Client {
  address = contact.email.trim()
  if tx.members.by_name(address) is some(member) {
    if member.disabled {
      fail calls.invalid("That address's account is disabled.", field: field)
    }

    // Only an admin decides to bring back an invitation that gives a role.
    if member.invited
        and member.role == Role.client.rank()
        and not has_link(db, member.id, tx.now) {
      _ = account_mail.invite(calligrapher, edit db, edit tx, address)
    }

    return Client { id: member.id, name: contact.name, email: member.name }
  }

  if email.Email.read(address) is none {
    fail calls.invalid("Enter an email address.", field: field)
  }

  invitee = account_mail.invite(calligrapher, edit db, edit tx, address)
  db.names.put(invitee.id, contact.name)
  Client { id: invitee.id, name: contact.name, email: invitee.name }
}

// An invitation from a release that didn't save its expiry is taken to have expired.
fn has_link(db: State, user_id: Str, now: Moment) -> Bool {
  db.invited_until.get(user_id) is some(expiry) and now < expiry
}

// The clients who haven't chosen a password yet.
export query waiting(calligrapher: Staff, id: Text) -> List<Contact> {
  couple = access.as_calligrapher(database.state(), calligrapher.id, id).couple
  couple.clients()
    .filter(client => database.members().get(client.id)?.invited == true)
    .map(Contact.of)
}

// This ends the link that they were sent before.
export mutation send_again(
  calligrapher: Staff,
  edit db: State,
  edit tx: Tx,
  id: Text,
  address: Text,
) {
  couple = access.as_calligrapher(db, tx.user_id, id).couple
  client = couple.clients().first_where(it => it.email == address)
    else fail calls.not_found("That's no longer the address of either of them.")
  member = tx.members.get(client.id)
  if member?.disabled == true { fail calls.invalid("{client.name}'s account is disabled.") }
  if member?.invited != true {
    fail calls.invalid("{client.name} has no invitation waiting.")
  }

  _ = account_mail.invite(calligrapher, edit db, edit tx, address)
}
