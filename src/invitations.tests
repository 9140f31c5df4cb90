import calls { Edit, Seen }
import test_tabs { css }
import server/scenarios { TestClient, anonymous, becomes_true, checkpoint, kill, start, wait }
import ./couples { Details }
import ./helpers { couples_listed, details_of, invited, joined, mailed_code, signed_in }
import ./main { play }
import ./people
import ./reset
import ./review
import ./roles { Role }

with scenarios

test "a new address is invited, and one that has an account keeps its name and password" {
  play(() => {
    (cleo, _, since) = (signed_in("admin"), joined("ben"), checkpoint())
    shouted = Contact { name: "Benjamin", email: " BEN@example.com " }
    _ = cleo.send(Server.couples.add(Details { ..details_of("Ann", "Ben"), second: shouted }))
    anonymous().send(Server.reset.set_password(mailed_code("ann", since), "a-password"))
    expect signed_in("ann").send(Server.account.me()).name == "Ann"
    expect signed_in("ben").send(Server.account.me()).name == "ben"
    expect couples_listed(cleo)[0].second == Contact { name: "Benjamin", email: "ben@example.com" }
  })
}

test "someone who has an account, or an invitation that's waiting, gets no mail" {
  play(() => {
    (cleo, _, at_first) = (signed_in("admin"), joined("ben"), checkpoint())
    _ = cleo.send(Server.couples.add(details_of("Ann", "Cy")))
    _ = mailed_code("ann", at_first)
    since = checkpoint()
    _ = cleo.send(Server.couples.add(details_of("Ann", "Ben")))
    wait(5m)
    for name in ["ann", "ben"] {
      expect since.outgoing_calls("MAIL {name}@example.com").is_empty()
    }
  })
}

test "an expired invitation isn't renewed if it was used, or gives a role" {
  play(() => {
    (cleo, _) = (signed_in("admin"), invited("ben"))
    cleo.send(Server.people.invite("Ann", "ann@example.com", each(Role.calligrapher, Role.admin)))
    wait(300h)
    since = checkpoint()
    _ = cleo.send(Server.couples.add(details_of("Ann", "Ben")))
    wait(5m)
    for name in ["ann", "ben"] {
      expect since.outgoing_calls("MAIL {name}@example.com").is_empty()
    }
  })
}

test "correcting a name doesn't end an invitation that's waiting" {
  play(() => {
    (cleo, since, was) = (signed_in("admin"), checkpoint(), details_of("Ann", "Ben"))
    id = cleo.send(Server.couples.add(was))
    code = mailed_code("ann", since)
    renamed = Details { ..was, first: Contact { ..was.first, name: "Annabel" } }
    _ = cleo.send(Server.couples.update(id, Edit.of(was, renamed)))
    expect anonymous().send(Server.reset.set_password(code, "a-password")) succeeds
  })
}

test "someone who let one calligrapher's invitation expire is invited by the next" {
  play(() => {
    _ = invited("dev", :calligrapher).0.send(Server.couples.add(details_of("Ann", "Ben")))
    wait(300h)
    (cleo, since) = (signed_in("admin"), checkpoint())
    _ = cleo.send(Server.couples.add(details_of("Ann", "Ben")))
    anonymous().send(Server.reset.set_password(mailed_code("ann", since), "a-password"))
    expect signed_in("ann").send(Server.review.mine()).size == 2
  })
}

test "an invitation lasts a week" {
  play(() => {
    since = checkpoint()
    _ = signed_in("admin").send(Server.couples.add(details_of("Ann", "Ben")))
    (anns, bens) = (mailed_code("ann", since), mailed_code("ben", since))
    wait(167h)
    anonymous().send(Server.reset.set_password(anns, "a-password"))
    wait(2h)
    expect anonymous().send(Server.reset.set_password(bens, "a-password")) fails _
  })
}

test "only an admin sends another invitation to someone who was invited as a calligrapher" {
  play(() => {
    ((dev, _), admin) = (invited("dev", :calligrapher), signed_in("admin"))
    admin.send(Server.people.invite("Ann", "ann@example.com", :calligrapher))
    id = dev.send(Server.couples.add(details_of("Ann", "Ben")))
    expect dev.send(Server.invitations.send_again(id, "ann@example.com")) fails e
      and e.kind is :forbidden
    admin.send(Server.people.invite("Ann", "ann@example.com", :calligrapher))
  })
}

test "an admin can't leave half a couple without an account by deleting their invitation" {
  play(() => {
    cleo = signed_in("admin")
    id = cleo.send(Server.couples.add(details_of("Ann", "Ben")))
    ben = cleo.send(Server.people.list()).first_where(it => it.name == "Ben") else never
    expect cleo.send(Server.people.withdraw(ben.id)) fails e and e.message.contains("in a couple")
    cleo.send(Server.couples.remove(id, Seen.of(details_of("Ann", "Ben"))))
    cleo.send(Server.people.withdraw(ben.id))
  })
}

test "an invitation that has expired can be sent again" with test_tabs {
  play(() => {
    (_, at_first) = (joined("ben"), checkpoint())
    id = signed_in("admin").send(Server.couples.add(details_of("Ann", "Ben")))
    old_code = mailed_code("ann", at_first)
    wait(200h)
    expect anonymous().send(Server.reset.set_password(old_code, "a-password")) fails _

    (cleo, since) = (signed_in("admin"), checkpoint())
    tab = cleo.open_tab("/couples/{id}")
    expect tab.count(css(".invitation")) == 1
    tab.click("Invite Ann again")
    anonymous().send(Server.reset.set_password(mailed_code("ann", since), "a-password"))
    expect becomes_true(10s, () => tab.count(css(".invitation")) == 0)
    expect cleo.send(Server.invitations.send_again(id, "ann@example.com")) fails e
      and e.message == "Ann has no invitation waiting."
  })
}

// How Ann may have been invited before.
type Past =
  | never_invited
  | by_an_admin
  | in_another_couple
  | in_a_removed_couple
  | since_replaced
  | since_disabled

fn live_through(past: Past, calligrapher: TestClient) {
  details = details_of("Ann", "Zed")
  match past {
    :never_invited => {}
    :by_an_admin => signed_in("admin").send(Server.people.invite("Ann", "ann@example.com", :client))
    :in_another_couple => _ = signed_in("admin").send(Server.couples.add(details))
    :in_a_removed_couple => {
      id = calligrapher.send(Server.couples.add(details))
      calligrapher.send(Server.couples.remove(id, Seen.of(details)))
    }
    :since_disabled => {
      admin = signed_in("admin")
      _ = admin.send(Server.couples.add(details))
      wait(1m)
      ann = admin.send(Server.people.list()).first_where(it => it.name == "Ann") else never
      for is_disabled in [true, false] {
        admin.send(Server.people.set_disabled(ann.id, is_disabled))
      }
    }
    :since_replaced => {
      id = calligrapher.send(Server.couples.add(details))
      _ = calligrapher.send(Server.couples.update(id, Edit.of(details, details_of("Yan", "Zed"))))
    }
  }
}

// Returns the couple's id.
fn put_ann_in_a_couple(calligrapher: TestClient) -> Text {
  details = each(details_of("Ann", "Ben"), details_of("Ben", "Ann"))
  if each(true, false) { return calligrapher.send(Server.couples.add(details)) }
  mistyped = if details.first.name == "Ann" {
    details_of("Nan", "Ben")
  } else {
    details_of("Ben", "Nan")
  }

  id = calligrapher.send(Server.couples.add(mistyped))
  _ = calligrapher.send(Server.couples.update(id, Edit.of(mistyped, details)))
  id
}

test "a client who's put in a couple with no password has a link that works" {
  set_time_limit(2m)
  play(() => {
    ((dev, _), at_first) = (invited("dev", :calligrapher), checkpoint())
    (past, age) = (each(Past.all), each(167h, 168h + 1m, 300h))
    live_through(past, dev)
    wait(age)
    since = checkpoint()
    id = put_ann_in_a_couple(dev)
    wait(1m)

    // One that still works isn't ended, and a new one lasts the whole week.
    is_new = past is :never_invited | :since_disabled or age > 168h
    expect since.outgoing_calls("MAIL ann@example.com").size == if is_new { 1 } else { 0 }
    code = mailed_code("ann", at_first)
    if is_new { wait(167h) }
    anonymous().send(Server.reset.set_password(code, "a-password"))
    expect signed_in("ann").send(Server.review.mine()).any(it => it.id == id)
  })
}

test "an invitation that was sent again has its week counted from then" {
  play(() => {
    cleo = signed_in("admin")
    id = cleo.send(Server.couples.add(details_of("Ann", "Ben")))
    wait(100h)
    since = checkpoint()
    cleo.send(Server.invitations.send_again(id, "ann@example.com"))
    code = mailed_code("ann", since)
    wait(100h)
    _ = cleo.send(Server.couples.add(details_of("Ann", "Cy")))
    expect anonymous().send(Server.reset.set_password(code, "a-password")) succeeds
  })
}

fn restart_without_mail() {
  kill()
  start(["MAIL_FROM="])
}

test "while mail can't be sent, inviting again is refused, and the old link still works" {
  play(() => {
    (cleo, since) = (signed_in("admin"), checkpoint())
    id = cleo.send(Server.couples.add(details_of("Ann", "Ben")))
    code = mailed_code("ann", since)
    wait(1m)
    restart_without_mail()
    expect cleo.send(Server.invitations.send_again(id, "ann@example.com")) fails e
      and e.message == "This site can't send email yet."
    expect anonymous().send(Server.reset.set_password(code, "a-password")) succeeds
  })
}

test "while mail can't be sent, a name can be corrected, but a new address isn't invited" {
  play(() => {
    (cleo, was) = (signed_in("admin"), details_of("Ann", "Ben"))
    id = cleo.send(Server.couples.add(was))
    restart_without_mail()
    expect cleo.send(Server.couples.update(id, Edit.of(was, details_of("Ann", "Cy")))) fails e
      and e.message == "This site can't send email yet."
    expect cleo.send(Server.couples.add(details_of("Cy", "Di"))) fails e
      and e.message == "This site can't send email yet."
    expect cleo.send(Server.people.invite("Cy", "cy@example.com", :client)) fails e
      and e.message == "This site can't send email yet."
    expect cleo.send(Server.couples.update(id, Edit.of(was, details_of("ANN", "Ben")))) succeeds
  })
}

test "however a calligrapher tries to invite someone who has been disabled, they're told so" {
  play(() => {
    (cleo, details, other) = (signed_in("admin"), details_of("Ann", "Ben"), details_of("Cy", "Di"))
    (id, other_id) = (cleo.send(Server.couples.add(details)), cleo.send(Server.couples.add(other)))
    ben = cleo.send(Server.people.list()).first_where(it => it.name == "Ben") else never
    cleo.send(Server.people.set_disabled(ben.id, true))
    wait(each(1m, 300h))
    for reply in [
      cleo.post_call(Server.couples.add(details)),
      cleo.post_call(Server.couples.update(other_id, Edit.of(other, details))),
      cleo.post_call(Server.invitations.send_again(id, "ben@example.com")),
    ] {
      expect reply.contains("account is disabled.")
    }
  })
}
