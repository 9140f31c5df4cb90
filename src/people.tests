import test_tabs
import server/scenarios { anonymous, checkpoint }
import ./book
import ./handouts
import ./helpers { classic, id_of, invited, mailed_code, say, signed_in, verdicts_of, wedding_of }
import ./main { play }
import ./overview
import ./people
import ./reset
import ./review
import ./roles { Role }

test "an admin invites someone as a calligrapher, demotes them, and disables them"
    with scenarios, test_tabs {
  play(() => {
    (office, since) = (signed_in("admin").open_tab("/account"), checkpoint())
    office.click("People")
    office.type("Their name", "ann")
    office.type("Their email", "ann@example.com")
    office.type("Their role", "calligrapher")
    office.click("Invite")
    anonymous().send(Server.reset.set_password(mailed_code("ann", since), "a-password"))

    ann = signed_in("ann")
    expect ann.send(Server.book.list()).is_empty()
    office.click("Make ann@example.com client")
    expect ann.send(Server.book.list()) fails e and e.kind is :forbidden
    office.click("Disable ann@example.com")
    expect ann.send(Server.people.list()) fails e and e.kind is :signed_out
  })
}

test "a demoted or disabled calligrapher loses their couples, who can still mark" with scenarios {
  play(() => {
    ((dev, dev_id), admin) = (invited("dev", :calligrapher), signed_in("admin"))
    dev.send(Server.book.add_classics())
    wedding = wedding_of(dev, "Ann", "Ben")
    wedding.hand_over([1])
    is_disabled = each(false, true)
    if is_disabled {
      admin.send(Server.people.set_disabled(dev_id, true))
    } else {
      admin.send(Server.people.set_role(dev_id, :client))
      expect dev.send(Server.review.mine()).is_empty()
    }

    refusal: calls.CallErrorKind = if is_disabled { :signed_out } else { :forbidden }
    expect dev.send(Server.overview.report(wedding.id)) fails e and e.kind == refusal
    expect dev.send(Server.overview.list()) fails e and e.kind == refusal
    expect dev.send(Server.handouts.hand_over(wedding.id, classic(2))) fails e and e.kind == refusal
    say(wedding.first, wedding.id, yes: [1])
    expect verdicts_of(wedding.first) == [:yes]
  })
}

test "a calligrapher can't list, invite, promote or disable people" with scenarios {
  play(() => {
    (ann, _) = invited("ann", :calligrapher)
    expect ann.send(Server.people.list()) fails e and e.kind is :forbidden
    _ = invited("bo")
    for person in signed_in("admin").send(Server.people.list()) {
      expect ann.send(Server.people.set_disabled(person.id, true)) fails e and e.kind is :forbidden
      expect ann.send(Server.people.set_role(person.id, :admin)) fails e and e.kind is :forbidden
      expect ann.send(Server.people.withdraw(person.id)) fails e and e.kind is :forbidden
    }

    for role in Role.all {
      inviting = Server.people.invite("cy", "cy@example.com", role)
      expect ann.send(inviting) fails e and e.kind is :forbidden
    }
  })
}

test "an admin can disable another, even the first, but not themselves" with scenarios {
  play(() => {
    ((ann, ann_id), first) = (invited("ann", :admin), signed_in("admin"))
    ann.send(Server.people.set_disabled(id_of(ann, "admin"), true))
    expect first.send(Server.people.list()) fails e and e.kind is :signed_out
    expect ann.send(Server.people.set_disabled(ann_id, true)) fails e and e.kind is :forbidden
  })
}
