import test_tabs { css }
import server/scenarios { TestClient, anonymous, becomes_true, checkpoint, wait }
import ./account
import ./helpers { details_of, invited, joined, mailed_code, signed_in }
import ./invitations
import ./main { play }
import ./overview
import ./people
import ./reset
import ./review
import ./roles { Role }

with scenarios

fn listed(calligrapher: TestClient) -> List<Details> {
  calligrapher.send(Server.overview.list()).map(summary => summary.details)
}

test "a new address is invited, and one that has an account keeps its name and password" {
  play(() => {
    (cleo, _, since) = (signed_in("admin"), joined("ben"), checkpoint())
    shouted = Contact { name: "Benjamin", email: " BEN@example.com " }
    _ = cleo.send(Server.couples.add(Details { ..details_of("Ann", "Ben"), second: shouted }))
    anonymous().send(Server.reset.set_password(mailed_code("ann", since), "a-password"))
    expect signed_in("ann").send(Server.account.me()).name == "Ann"
    expect signed_in("ben").send(Server.account.me()).name == "ben"
    expect listed(cleo)[0].second == Contact { name: "Benjamin", email: "ben@example.com" }
  })
}

test "a couple is two different people, and neither is their calligrapher" {
  play(() => {
    cleo = signed_in("admin")
    twice = Details {
      ..details_of("Ann", "Ben"),
      second: Contact { name: "Ben", email: "ANN@example.com" },
    }

    expect cleo.send(Server.couples.add(twice)) fails e and e.message.contains("their own address")
    for details in [details_of("Ann", "Admin"), details_of("Admin", "Ann")] {
      expect cleo.send(Server.couples.add(details)) fails e
        and e.message.contains("your own client")
    }

    // The invitations went with the changes that were refused.
    expect listed(cleo).is_empty() and cleo.send(Server.people.list()).size == 1
  })
}

test "a change of details can't make them one person, or make their calligrapher one of them" {
  play(() => {
    (cleo, details) = (signed_in("admin"), details_of("Ann", "Ben"))
    id = cleo.send(Server.couples.add(details))
    for name in ["Ann", "Admin"] {
      expect cleo.send(Server.couples.update(id, Edit.of(details, details_of("Ann", name)))) fails e
        and e.kind is :invalid
    }

    expect listed(cleo) == [details]
  })
}

test "someone who has an account, or an invitation that's waiting, gets no mail" {
  play(() => {
    (cleo, _, at_first) = (signed_in("admin"), joined("ben"), checkpoint())
    _ = cleo.send(Server.couples.add(details_of("Ann", "Cy")))
    _ = mailed_code("ann", at_first)
    since = checkpoint()
    _ = cleo.send(Server.couples.add(details_of("Ann", "Ben")))
    wait(5m)
    for name in ["ann", "ben"] {
      expect since.outgoing_calls("MAIL {name}@example.com").is_empty()
    }
  })
}

test "an expired invitation isn't renewed if it was used, or gives a role" {
  play(() => {
    (cleo, _) = (signed_in("admin"), invited("ben"))
    cleo.send(Server.people.invite("Ann", "ann@example.com", each(Role.calligrapher, Role.admin)))
    wait(300h)
    since = checkpoint()
    _ = cleo.send(Server.couples.add(details_of("Ann", "Ben")))
    wait(5m)
    for name in ["ann", "ben"] {
      expect since.outgoing_calls("MAIL {name}@example.com").is_empty()
    }
  })
}

test "correcting a name doesn't end an invitation that's waiting" {
  play(() => {
    (cleo, since, was) = (signed_in("admin"), checkpoint(), details_of("Ann", "Ben"))
    id = cleo.send(Server.couples.add(was))
    code = mailed_code("ann", since)
    renamed = Details { ..was, first: Contact { ..was.first, name: "Annabel" } }
    _ = cleo.send(Server.couples.update(id, Edit.of(was, renamed)))
    expect anonymous().send(Server.reset.set_password(code, "a-password")) succeeds
  })
}

test "someone who let one calligrapher's invitation expire is invited by the next" {
  play(() => {
    _ = invited("dev", :calligrapher).0.send(Server.couples.add(details_of("Ann", "Ben")))
    wait(300h)
    (cleo, since) = (signed_in("admin"), checkpoint())
    _ = cleo.send(Server.couples.add(details_of("Ann", "Ben")))
    anonymous().send(Server.reset.set_password(mailed_code("ann", since), "a-password"))
    expect signed_in("ann").send(Server.review.mine()).size == 2
  })
}

test "an invitation lasts a week" {
  play(() => {
    since = checkpoint()
    _ = signed_in("admin").send(Server.couples.add(details_of("Ann", "Ben")))
    (anns, bens) = (mailed_code("ann", since), mailed_code("ben", since))
    wait(167h)
    anonymous().send(Server.reset.set_password(anns, "a-password"))
    wait(2h)
    expect anonymous().send(Server.reset.set_password(bens, "a-password")) fails _
  })
}

test "only an admin sends another invitation to someone who was invited as a calligrapher" {
  play(() => {
    ((dev, _), admin) = (invited("dev", :calligrapher), signed_in("admin"))
    admin.send(Server.people.invite("Ann", "ann@example.com", :calligrapher))
    id = dev.send(Server.couples.add(details_of("Ann", "Ben")))
    expect dev.send(Server.invitations.send_again(id, "ann@example.com")) fails e
      and e.kind is :forbidden
    admin.send(Server.people.invite("Ann", "ann@example.com", :calligrapher))
  })
}

test "an address that's malformed or disabled is refused at its field" {
  play(() => {
    (cleo, (_, gone_id)) = (signed_in("admin"), invited("gone"))
    cleo.send(Server.people.set_disabled(gone_id, true))
    expect cleo.send(Server.couples.add(details_of("Ann", each("Gone", "Not an address")))) fails e
      and e.kind is :invalid
      and e.field == "second.email"
  })
}

test "only their own calligrapher can list, change or remove a couple" {
  play(() => {
    ((dev, _), details) = (invited("dev", :calligrapher), details_of("Ann", "Ben"))
    id = dev.send(Server.couples.add(details))
    (change, admin) = (Edit.of(details, details_of("Ann", "Cy")), signed_in("admin"))
    expect listed(admin).is_empty()
    expect admin.send(Server.invitations.waiting(id)) fails e and e.kind is :not_found
    expect admin.send(Server.couples.update(id, change)) fails e and e.kind is :not_found
    expect admin.send(Server.couples.remove(id, Seen.of(details))) fails e and e.kind is :not_found

    _ = dev.send(Server.couples.update(id, change))
    expect listed(dev) == [details_of("Ann", "Cy")]
    expect dev.send(Server.couples.remove(id, Seen.of(details))) fails e
      and e.code == "changed_elsewhere"
    dev.send(Server.couples.remove(id, Seen.of(details_of("Ann", "Cy"))))
    expect listed(dev).is_empty()
  })
}

test "an admin can't leave half a couple without an account by deleting their invitation" {
  play(() => {
    cleo = signed_in("admin")
    id = cleo.send(Server.couples.add(details_of("Ann", "Ben")))
    ben = cleo.send(Server.people.list()).first_where(it => it.name == "Ben") else never
    expect cleo.send(Server.people.withdraw(ben.id)) fails e and e.message.contains("in a couple")
    cleo.send(Server.couples.remove(id, Seen.of(details_of("Ann", "Ben"))))
    cleo.send(Server.people.withdraw(ben.id))
  })
}

// ## Through the page

test "a calligrapher adds a couple, corrects an address and removes them" with test_tabs {
  play(() => {
    tab = signed_in("admin").open_tab("/couples")
    tab.click("Add a couple")
    tab.type("First client's name", "Ann")
    tab.type("First client's email", "ann@example.com")
    tab.type("Second client's name", "Ben")
    tab.type("Second client's email", "ann@example.com")
    tab.type("Wedding date, if it's set", "2027-06-12")
    tab.click("Add and invite")
    expect tab.is_visible("They each need their own address, to answer separately.")
    tab.type("Second client's email", "bne@example.com")
    tab.click("Add and invite")
    expect tab.texts(css("hgroup > *")) == ["Ann & Ben", "Wedding on June 12, 2027"]

    tab.click("Change this couple")
    tab.click("Edit their details")
    tab.type("Second client's email", "ben@example.com")
    tab.click("Save")
    expect tab.is_visible("Ben hasn't yet used the invitation that went to ben@example.com.")

    tab.click("Change this couple")
    tab.click("Remove this couple")
    tab.click("Remove")
    expect tab.address() == "/couples" and tab.is_visible("You have no couples yet.")
  })
}

test "an invitation that has expired can be sent again" with test_tabs {
  play(() => {
    (_, at_first) = (joined("ben"), checkpoint())
    id = signed_in("admin").send(Server.couples.add(details_of("Ann", "Ben")))
    old_code = mailed_code("ann", at_first)
    wait(200h)
    expect anonymous().send(Server.reset.set_password(old_code, "a-password")) fails _

    (cleo, since) = (signed_in("admin"), checkpoint())
    tab = cleo.open_tab("/couples/{id}")
    expect tab.count(css(".invitation")) == 1
    tab.click("Invite Ann again")
    anonymous().send(Server.reset.set_password(mailed_code("ann", since), "a-password"))
    expect becomes_true(10s, () => tab.count(css(".invitation")) == 0)
    expect cleo.send(Server.invitations.send_again(id, "ann@example.com")) fails e
      and e.message == "Ann has no invitation waiting."
  })
}

test "a couple is added once, even if the server crashes or its disk fails" {
  play(() => {
    cleo = signed_in("admin")
    same_call = cleo.with_header("idempotency-key", "first-couple")
    adding = Server.couples.add(details_of("Ann", "Ben"))
    _ = simulate(() => same_call.post_call(adding))
    _ = same_call.send(adding)
    expect listed(cleo) == [details_of("Ann", "Ben")]
  })
}
