import calls { Edit, Seen }
import server/access_test { Customer }
import server/scenarios { TestClient, anonymous }
import server/two_worlds
import ../share/lettering { Ink, Sample, Style, Swatch, Verdict }
import ./book
import ./classics
import ./couples
import ./handouts
import ./helpers {
  add_ink, add_samples, bring_back, change_ink, classic, delete_ink, details_of, in_book, invited,
  joined, say, set_aside, signed_in, stocked_calligrapher, upright_in, Wedding, wedding_of,
}
import ./inks
import ./invitations
import ./main { play }
import ./people
import ./review
import ./settling

with scenarios

// Anyone may use these without an account.
const open_to_all: List<access_test.Exception> = [
  :shared("/_calls/account/join"), :shared("/_calls/reset/*"),
]

const for_calligraphers: List<Text> = [
  "/_calls/book/*", "/_calls/couples/*", "/_calls/handouts/*", "/_calls/inks/*",
  "/_calls/invitations/*", "/_calls/overview/*", "/_calls/settling/*",
]

// This finds each export by itself, and fails if one couple can see or change what's another's, or
// use what's only for a calligrapher.
test "each route keeps couples apart" {
  set_time_limit(10m)
  access_test.run(play, set_up_couple, open_to_all)
}

fn set_up_couple(name: Str) -> Customer {
  (signed_out, admin) = (joined("old-{name}"), signed_in("admin"))
  expect signed_out.post("/_calls/sign_out", "").status() == 204
  ((clerk, _), (leaver, leaver_id)) =
    (invited("clerk-{name}", :calligrapher), invited("left-{name}", :calligrapher))
  wedding = begin_review(clerk, name)
  _ = begin_review(leaver, "former-{name}")
  Customer {
    people: [wedding.first, wedding.second],
    staff: [copy admin, copy clerk],
    staff_only: ["/_calls/people/*"] + for_calligraphers,
    refused: [(signed_out, "/_calls/account/me"), (clerk, "/_calls/people/*")],
    leavers: [(leaver, admin.new_call(Server.people.set_disabled(leaver_id, true)))],
  }
}

// The test above lets staff see everything, so this one makes each calligrapher a customer.
// Neither is an admin, so the routes for accounts are left to that test.
test "each route keeps calligraphers apart" {
  set_time_limit(10m)
  access_test.run(play, set_up_studio, open_to_all + [:untested("/_calls/people/*")])
}

fn set_up_studio(name: Str) -> Customer {
  (calligrapher, _) = invited("studio-{name}", :calligrapher)
  wedding = begin_review(calligrapher, name)
  id = calligrapher.send(Server.couples.add(details_of("waiting-{name}", "late-{name}")))
  calligrapher.send(Server.invitations.send_again(id, "late-{name}@example.com"))
  calligrapher.send(Server.settling.settle(wedding.id, in_book(calligrapher, 1)))
  calligrapher.send(Server.settling.reopen(wedding.id, 1))
  Customer { people: [wedding.first, calligrapher] }
}

// A review in which every export has something to do, and whose texts have `name` in them. The
// test learns its calls from these, and misses some routes if helpers look samples up in between.
fn begin_review(calligrapher: TestClient, name: Str) -> Wedding {
  wedding = wedding_of(calligrapher, name, "partner-{name}")
  calligrapher.send(Server.book.add_classics())
  ink = add_ink(calligrapher, "{name} ink")
  delete_ink(calligrapher, add_ink(calligrapher, "{name} gone"))
  _ = add_ink(calligrapher, "{name} spare")
  set_aside(calligrapher, [ink, :sage])
  bring_back(calligrapher, ink)

  // If two books had the very same sample, using one's own would look like using the other's.
  samples = classics.samples.map(was => {
    number = was.number
    calligrapher.send(Server.book.correct(number, Edit.of(was, Sample {
      ..was,
      name: "{name} {number}",
      style: if number <= 2 { Style { ..was.style, ink } } else { was.style },
    })))
  })

  calligrapher.send(Server.handouts.hand_over_several(wedding.id, [1, 2]))
  calligrapher.send(Server.handouts.hand_over(wedding.id, Seen.of(samples[2])))

  for client in [wedding.first, wedding.second] {
    client.send(Server.review.mark(wedding.id, Seen.of(samples[0]), :yes))
    client.send(Server.review.mark(wedding.id, Seen.of(samples[1]), :no))
  }

  wedding
}

// ## Secrets
// Each of these plays a scene twice, changing only a secret, and fails if any route then sends an
// outsider something different.

// The test can't make up these writes, whose arguments have to agree with a saved ink.
fn change_an_ink(outsider: TestClient) {
  details = inks.Details { name: "Slate", color: "#708090" }
  ink = outsider.send(Server.inks.add(details)) catch _ { Ink.own(0) }
  _ = outsider.post_call(Server.inks.update(ink, Edit.of(details, details)))
  seen = Seen.of(Swatch { ink, name: details.name, color: details.color })
  _ = outsider.post_call(Server.inks.delete(seen))
}

// Nor these, whose arguments have to agree with a saved sample.
fn withdraw_and_delete_a_sample(outsider: TestClient) {
  seen = Seen.of(upright_in(1, :gold))
  _ = outsider.post_call(Server.book.add(seen.value))
  _ = outsider.post_call(Server.book.withdraw(seen))
  _ = outsider.post_call(Server.book.delete(seen))
}

test "another couple, another calligrapher and a visitor can't tell that a verdict was given" {
  set_time_limit(10m)
  two_worlds.run(play, worlds => {
    cleo = stocked_calligrapher()
    (ours, theirs) = (wedding_of(cleo, "Ann", "Ben"), wedding_of(cleo, "Cy", "Di"))
    (dev, _) = invited("dev", :calligrapher)
    ours.hand_over([1])
    theirs.hand_over([1])
    _ = worlds.secretly(
      owner: ours.first,
      outsiders: [theirs.first, dev, anonymous()],
      () => ours.first.post_call(Server.review.mark(ours.id, classic(1), :yes)),
    )

    say(theirs.first, theirs.id, yes: [1])
    expect theirs.first.send(Server.review.mark(ours.id, classic(1), :yes)) fails _
    for outsider in [theirs.first, dev, anonymous()] {
      expect outsider.send(Server.invitations.send_again(ours.id, "ann@example.com")) fails _
      change_an_ink(outsider)
      withdraw_and_delete_a_sample(outsider)
    }
  })
}

test "an admin can't tell what another calligrapher's couple said, or that they said it" {
  set_time_limit(10m)
  two_worlds.run(play, worlds => {
    (admin, (dev, _)) = (stocked_calligrapher(), invited("dev", :calligrapher))
    dev.send(Server.book.add_classics())
    wedding = wedding_of(dev, "Ann", "Ben")
    wedding.hand_over([1])
    say(wedding.second, wedding.id, yes: [1])
    _ = worlds.secretly(
      owner: wedding.first,
      outsiders: [admin],
      () => wedding.first.post_call(Server.review.mark(wedding.id, classic(1), :yes)),
    )

    // Dev could now settle in one world only, and take the sample back in the other.
    expect admin.send(Server.settling.settle(wedding.id, classic(1))) fails _
    expect admin.send(Server.handouts.take_back(wedding.id, 1)) fails _
    expect admin.send(Server.review.mark(wedding.id, classic(1), :yes)) fails _
    expect admin.send(Server.invitations.send_again(wedding.id, "ann@example.com")) fails _
    change_an_ink(admin)
  })
}

test "a client can't tell their partner's no from a sample that their partner hasn't marked" {
  set_time_limit(10m)
  anns = each(none, some(Verdict.yes), some(Verdict.no))
  two_worlds.run(play, worlds => {
    wedding = wedding_of(stocked_calligrapher(), "Ann", "Ben")
    (id, ann, ben) = (wedding.id, wedding.first, wedding.second)
    wedding.hand_over([1])
    ann.send(Server.review.mark(id, classic(1), anns))
    _ = worlds.secretly(
      owner: ben,
      outsiders: [ann],
      () => ben.post_call(Server.review.mark(id, classic(1), :no)),
    )

    ann.send(Server.review.mark(id, classic(1), anns))
  })
}

test "a client can't tell what their partner said of a sample that they haven't said yes to" {
  set_time_limit(10m)
  bens = each(none, some(Verdict.no))
  two_worlds.run(
    play,
    worlds => {
      wedding = wedding_of(stocked_calligrapher(), "Ann", "Ben")
      (id, ann, ben) = (wedding.id, wedding.first, wedding.second)
      wedding.hand_over([1])
      ben.send(Server.review.mark(id, classic(1), bens))
      _ = worlds.secretly_either(
        owner: ann,
        outsiders: [ben],
        () => ann.post_call(Server.review.mark(id, classic(1), :yes)),
        () => ann.post_call(Server.review.mark(id, classic(1), :no)),
      )
    },
    except: ["POST /_calls/review/mark"],
  )  // If Ben changes to a yes, he's meant to be told.
}

test "a withdrawal doesn't tell one couple whether another had marked the sample" {
  set_time_limit(10m)
  two_worlds.run(play, worlds => {
    cleo = stocked_calligrapher()
    (ours, theirs) = (wedding_of(cleo, "Ann", "Ben"), wedding_of(cleo, "Cy", "Di"))
    ours.hand_over([4])
    theirs.hand_over([1, 4])
    _ = worlds.secretly(
      owner: ours.first,
      outsiders: [theirs.first],
      () => ours.first.post_call(Server.review.mark(ours.id, classic(4), :yes)),
    )

    _ = cleo.send(Server.book.withdraw(classic(4)))
    say(theirs.first, theirs.id, yes: [1])
    expect theirs.first.send(Server.review.mark(theirs.id, classic(4), :yes)) fails _
  })
}

test "a client can't tell that a sample was retired or brought back, whether or not they hold it" {
  set_time_limit(10m)
  two_worlds.run(play, worlds => {
    cleo = stocked_calligrapher()
    wedding = wedding_of(cleo, "Ann", "Ben")
    wedding.hand_over([1, 2, 4])
    say(wedding.second, wedding.id, yes: [4])
    cleo.send(Server.book.set_retired(2, true))
    _ = worlds.secretly(owner: cleo, outsiders: [wedding.first, wedding.second], () => {
      for number in [1, 3, 4] { cleo.send(Server.book.set_retired(number, true)) }
      cleo.post_call(Server.book.set_retired(2, false))
    })

    say(wedding.first, wedding.id, yes: [4], no: [1, 2])
    for client in [wedding.first, wedding.second] {
      expect client.send(Server.handouts.hand_over_several(wedding.id, [3])) fails _
      expect client.send(Server.invitations.send_again(wedding.id, "ann@example.com")) fails _
      change_an_ink(client)
    }

    cleo.send(Server.settling.settle(wedding.id, classic(4), is_warned: true))
  })
}

test "nobody else can tell that an ink was added, recorded in or set aside" {
  set_time_limit(10m)
  two_worlds.run(play, worlds => {
    (admin, (dev, _)) = (signed_in("admin"), invited("dev", :calligrapher))
    wedding = wedding_of(dev, "Ann", "Ben")
    _ = worlds.secretly(owner: dev, outsiders: [wedding.first, admin, anonymous()], () => {
      teal = add_ink(dev, "June wedding teal", "#12807e")
      dev.send(Server.book.add(upright_in(5, teal)))
      dev.post_call(Server.inks.set_in_use(:gold, false))
    })

    // An ink that's added later doesn't show how many came before it.
    add_samples(dev, [upright_in(1, :gold), upright_in(2, add_ink(dev, "Copper"))])
    wedding.hand_over([1, 2])
    say(wedding.first, wedding.id, no: [1, 2])

    _ = add_ink(admin, "June wedding teal")
    change_an_ink(admin)
    withdraw_and_delete_a_sample(admin)
    theirs = wedding_of(admin, "Cy", "Di")
    admin.send(Server.book.add(upright_in(5, :gold)))
    admin.send(Server.book.delete(Seen.of(upright_in(5, :gold))))
    for outsider in [wedding.first, admin, anonymous()] {
      expect outsider.send(Server.invitations.send_again(theirs.id, "ann@example.com")) fails _
    }
  })
}

test "a couple isn't told the name or colour of an ink that only another couple holds" {
  set_time_limit(10m)
  two_worlds.run(play, worlds => {
    cleo = stocked_calligrapher()
    (ours, theirs) = (wedding_of(cleo, "Ann", "Ben"), wedding_of(cleo, "Cy", "Di"))
    teal = add_ink(cleo, "Teal")
    cleo.send(Server.book.add(upright_in(17, teal)))
    cleo.send(Server.handouts.hand_over_several(ours.id, [1, 17]))
    theirs.hand_over([1])
    _ = worlds.secretly(owner: cleo, outsiders: [theirs.first], () => {
      change_ink(cleo, teal, "June wedding teal", "#12807e")
      cleo.post_call(Server.inks.set_in_use(teal, false))
    })

    say(theirs.first, theirs.id, yes: [1])
    change_an_ink(theirs.first)
    expect theirs.first.send(Server.settling.settle(ours.id, classic(1))) fails _
    expect theirs.first.send(Server.settling.reopen(ours.id, 1)) fails _
    expect theirs.first.send(Server.invitations.send_again(ours.id, "ann@example.com")) fails _
  })
}

test "only an admin can tell what the address of someone whom they invited is" {
  set_time_limit(5m)
  two_worlds.run(play, worlds => {
    (admin, (bo, _)) = (signed_in("admin"), invited("bo", :calligrapher))
    _ = worlds.secretly_either(
      owner: admin,
      outsiders: [bo, anonymous()],
      () => admin.post_call(Server.people.invite("Ann", "ann@example.com", :client)),
      () => admin.post_call(Server.people.invite("Ann", "amy@example.com", :client)),
    )

    expect bo.send(Server.invitations.send_again("", "ann@example.com")) fails _
    expect bo.send(Server.couples.remove("", Seen.of(details_of("Ann", "Ben")))) fails _
    change_an_ink(bo)
    withdraw_and_delete_a_sample(bo)
  })
}
