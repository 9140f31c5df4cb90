import test_tabs { css }
import server/scenarios
import ./helpers { couples_listed, details_of, invited, signed_in }
import ./invitations
import ./main { play }
import ./people

with scenarios

test "a couple is two different people, and neither is their calligrapher" {
  play(() => {
    cleo = signed_in("admin")
    twice = Details {
      ..details_of("Ann", "Ben"),
      second: Contact { name: "Ben", email: "ANN@example.com" },
    }

    expect cleo.send(Server.couples.add(twice)) fails e and e.message.contains("their own address")
    for details in [details_of("Ann", "Admin"), details_of("Admin", "Ann")] {
      expect cleo.send(Server.couples.add(details)) fails e
        and e.message.contains("your own client")
    }

    // The invitations went with the changes that were refused.
    expect couples_listed(cleo).is_empty() and cleo.send(Server.people.list()).size == 1
  })
}

test "a change of details can't make them one person, or make their calligrapher one of them" {
  play(() => {
    (cleo, details) = (signed_in("admin"), details_of("Ann", "Ben"))
    id = cleo.send(Server.couples.add(details))
    for name in ["Ann", "Admin"] {
      expect cleo.send(Server.couples.update(id, Edit.of(details, details_of("Ann", name)))) fails e
        and e.kind is :invalid
    }

    expect couples_listed(cleo) == [details]
  })
}

test "an address that's malformed or disabled is refused at its field" {
  play(() => {
    (cleo, (_, gone_id)) = (signed_in("admin"), invited("gone"))
    cleo.send(Server.people.set_disabled(gone_id, true))
    expect cleo.send(Server.couples.add(details_of("Ann", each("Gone", "Not an address")))) fails e
      and e.kind is :invalid
      and e.field == "second.email"
  })
}

test "only their own calligrapher can list, change or remove a couple" {
  play(() => {
    ((dev, _), details) = (invited("dev", :calligrapher), details_of("Ann", "Ben"))
    id = dev.send(Server.couples.add(details))
    (change, admin) = (Edit.of(details, details_of("Ann", "Cy")), signed_in("admin"))
    expect couples_listed(admin).is_empty()
    expect admin.send(Server.invitations.waiting(id)) fails e and e.kind is :not_found
    expect admin.send(Server.couples.update(id, change)) fails e and e.kind is :not_found
    expect admin.send(Server.couples.remove(id, Seen.of(details))) fails e and e.kind is :not_found

    _ = dev.send(Server.couples.update(id, change))
    expect couples_listed(dev) == [details_of("Ann", "Cy")]
    expect dev.send(Server.couples.remove(id, Seen.of(details))) fails e
      and e.code == "changed_elsewhere"
    dev.send(Server.couples.remove(id, Seen.of(details_of("Ann", "Cy"))))
    expect couples_listed(dev).is_empty()
  })
}

// ## Through the page

test "a calligrapher adds a couple, corrects an address and removes them" with test_tabs {
  play(() => {
    tab = signed_in("admin").open_tab("/couples")
    tab.click("Add a couple")
    tab.type("First client's name", "Ann")
    tab.type("First client's email", "ann@example.com")
    tab.type("Second client's name", "Ben")
    tab.type("Second client's email", "ann@example.com")
    tab.type("Wedding date, if it's set", "2027-06-12")
    tab.click("Add and invite")
    expect tab.is_visible("They each need their own address, to answer separately.")
    tab.type("Second client's email", "bne@example.com")
    tab.click("Add and invite")
    expect tab.texts(css("hgroup > *")) == ["Ann & Ben", "Wedding on June 12, 2027"]

    tab.click("Change this couple")
    tab.click("Edit their details")
    tab.type("Second client's email", "ben@example.com")
    tab.click("Save")
    expect tab.is_visible("Ben hasn't yet used the invitation that went to ben@example.com.")

    tab.click("Change this couple")
    tab.click("Remove this couple")
    tab.click("Remove")
    expect tab.address() == "/couples" and tab.is_visible("You have no couples yet.")
  })
}

test "a couple is added once, even if the server crashes or its disk fails" {
  play(() => {
    cleo = signed_in("admin")
    same_call = cleo.with_header("idempotency-key", "first-couple")
    adding = Server.couples.add(details_of("Ann", "Ben"))
    _ = simulate(() => same_call.post_call(adding))
    _ = same_call.send(adding)
    expect couples_listed(cleo) == [details_of("Ann", "Ben")]
  })
}
