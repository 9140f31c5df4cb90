import calls { Edit }
import tasks
import test_tabs { css }
import time
import server/scenarios { anonymous, becomes_true, kill, start, wait }
import ./couples { Details }
import ./handouts
import ./helpers {
  classic, correct, details_of, invited, joined, say, signed_in, stocked_calligrapher, verdicts_of,
  wedding_of,
}
import ./main { play }
import ./overview

with scenarios

test "each half of a couple gives, changes and takes back their own verdicts" {
  play(() => {
    wedding = wedding_of(stocked_calligrapher(), "Ann", "Ben")
    (id, ann, ben) = (wedding.id, wedding.first, wedding.second)
    wedding.hand_over([1, 2, 3])
    say(ann, id, yes: [1, 2])
    say(ben, id, yes: [1], no: [2, 3])
    say(ann, id, no: [1])
    ben.send(Server.review.mark(id, classic(2), none))
    expect verdicts_of(ann) == [:no, :yes, none] and verdicts_of(ben) == [:yes, none, :no]
  })
}

test "nobody else can mark a couple's samples" {
  play(() => {
    cleo = stocked_calligrapher()
    (ours, theirs) = (wedding_of(cleo, "Ann", "Ben"), wedding_of(cleo, "Cy", "Di"))
    ours.hand_over([1])
    theirs.hand_over([1])
    yes = Server.review.mark(ours.id, classic(1), :yes)
    expect cleo.send(yes) fails e and e.message == "Only the couple can give verdicts."
    expect theirs.first.send(yes) fails e and e.kind is :not_found
    expect joined("mal").send(yes) fails e and e.kind is :not_found
    expect anonymous().send(yes) fails e and e.kind is :signed_out
  })
}

test "a sample can't be marked unless it's held, and is as the client saw it" {
  play(() => {
    cleo = stocked_calligrapher()
    wedding = wedding_of(cleo, "Ann", "Ben")
    wedding.hand_over([1, 2])
    cleo.send(Server.handouts.take_back(wedding.id, 1))
    correct(cleo, 2, it => { it = classic(4).value })
    for number in [1, 3] {
      expect wedding.first.send(Server.review.mark(wedding.id, classic(number), :no)) fails e
        and e.message == "No. {number} has been taken back, or was never handed over."
    }

    expect wedding.first.send(Server.review.mark(wedding.id, classic(2), :no)) fails e
      and e.code == "changed_elsewhere"
  })
}

test "a calligrapher can't undo a verdict by taking its sample back or replacing its client" {
  play(() => {
    cleo = stocked_calligrapher()
    (wedding, details) = (wedding_of(cleo, "Ann", "Ben"), details_of("Ann", "Ben"))
    wedding.hand_over([1])
    say(wedding.second, wedding.id, no: [1])
    expect cleo.send(Server.handouts.take_back(wedding.id, 1)) fails e
      and e.message.contains("has been marked")
    expect cleo.send(
      Server.couples.update(wedding.id, Edit.of(details, details_of("Ann", "Cy")))
    ) fails e and e.message == "Ben has marked samples from this address, so it has to stay."

    _ = cleo.send(Server.couples.update(wedding.id, Edit.of(details, details_of("Di", "Ben"))))
    expect wedding.first.send(Server.review.mine()).is_empty()
    expect wedding.first.send(Server.review.mark(wedding.id, classic(1), :no)) fails e
      and e.kind is :not_found
  })
}

test "whichever half has marked a sample, the two can't be swapped and that one can't be replaced" {
  play(() => {
    wedding = wedding_of(stocked_calligrapher(), "Ann", "Ben")
    wedding.hand_over([1])
    is_first = each(true, false)
    say(if is_first { wedding.first } else { wedding.second }, wedding.id, yes: [1])
    replaced = if is_first { details_of("Cy", "Ben") } else { details_of("Ann", "Cy") }
    for details in [replaced, details_of("Ben", "Ann")] {
      change = Edit.of(details_of("Ann", "Ben"), details)
      expect wedding.calligrapher.send(Server.couples.update(wedding.id, change)) fails e
        and e.message.contains("has to stay")
    }
  })
}

test "a client sees a corrected name and date, and can still mark once the date has passed" {
  play(() => {
    (wedding, was) = (wedding_of(stocked_calligrapher(), "Ann", "Ben"), details_of("Ann", "Ben"))
    var details = Details { ..was, wedding: time.Date.parse("2027-02-14") }
    details.first.name = "Annabel"
    _ = wedding.calligrapher.send(Server.couples.update(wedding.id, Edit.of(was, details)))
    wedding.hand_over([1])
    say(wedding.second, wedding.id, no: [1])
    bens = copy wedding.second.send(Server.review.mine())[0]
    expect bens.partner == "Annabel"
      and bens.wedding == details.wedding
      and bens.cards[0].verdict == :no
    expect wedding.first.send(Server.review.mine())[0].partner == "Ben"
  })
}

test "correcting a marked sample keeps its verdicts, and changes what's blamed" {
  play(() => {
    wedding = wedding_of(stocked_calligrapher(), "Ann", "Ben")
    ann = wedding.first
    wedding.hand_over([6, 14])
    say(ann, wedding.id, yes: [6], no: [14])
    expect ann.send(Server.review.mine())[0].taste.dislikes == [:ink(:gold)]

    correct(wedding.calligrapher, 14, it => { it.style.ink = :sage })
    expect ann.send(Server.review.mine())[0].taste.dislikes == [:ink(:sage)]
    expect verdicts_of(ann) == [:yes, :no]
  })
}

test "removing a couple erases their verdicts, and nobody else's" {
  play(() => {
    cleo = stocked_calligrapher()
    (ours, theirs) = (wedding_of(cleo, "Ann", "Ben"), wedding_of(cleo, "Cy", "Di"))
    for wedding in [copy ours, copy theirs] {
      wedding.hand_over([1])
      say(wedding.first, wedding.id, yes: [1])
    }

    cleo.send(Server.couples.remove(ours.id, Seen.of(details_of("Ann", "Ben"))))
    expect ours.first.send(Server.review.mine()).is_empty()
    expect verdicts_of(theirs.first) == [:yes]
  })
}

test "two people who mark the same samples at the same moment both keep their verdicts" {
  play(() => {
    wedding = wedding_of(stocked_calligrapher(), "Ann", "Ben")
    wedding.hand_over([1, 2])
    simulate(only: [], () => {
      _ = tasks.map_index(4, i => {
        if i < 2 {
          wedding.first.send(Server.review.mark(wedding.id, classic(i + 1), :yes))
        } else {
          wedding.second.send(Server.review.mark(wedding.id, classic(i - 1), :no))
        }
      })
    })

    expect verdicts_of(wedding.first) == [:yes, :yes] and verdicts_of(wedding.second) == [:no, :no]
  })
}

test "when a verdict races with taking its sample back, just one of them is saved" {
  play(() => {
    wedding = wedding_of(stocked_calligrapher(), "Ann", "Ben")
    wedding.hand_over([1])
    calls_at_once = [
      (wedding.first, Server.review.mark(wedding.id, classic(1), :yes)),
      (wedding.calligrapher, Server.handouts.take_back(wedding.id, 1)),
    ]
    simulate(only: [], () => {
      statuses = tasks.map_index(2, i => calls_at_once[i].0.post_call(calls_at_once[i].1).status())
      expect statuses == [200, 400] or statuses == [404, 200]
      expect verdicts_of(wedding.first) == if statuses[0] == 200 { [some(Verdict.yes)] } else { [] }
    })
  })
}

test "verdicts last through a restart, and an old one that's sent again doesn't undo a newer" {
  play(() => {
    wedding = wedding_of(stocked_calligrapher(), "Ann", "Ben")
    wedding.hand_over([1])
    same_call = wedding.first.with_header("idempotency-key", "first-thought")
    yes = Server.review.mark(wedding.id, classic(1), :yes)
    same_call.send(yes)
    say(wedding.first, wedding.id, no: [1])
    kill()
    start([])
    same_call.send(yes)
    expect verdicts_of(wedding.first) == [:no]
  })
}

// ## Through the page

test "a client marks samples, and sees what's left and what their answers say" with test_tabs {
  play(() => {
    wedding = wedding_of(stocked_calligrapher(), "Ann", "Ben")
    wedding.hand_over([14, 6, 3])
    tab = wedding.second.open_tab("/")
    expect tab.address() == "/review" and tab.is_visible("Lettering for you & Ann")
    expect tab.texts(css(".sample h3"))
      == ["No. 3 Modern brush", "No. 6 Chancery", "No. 14 Gilded italic"]

    tab.click("No to No. 14")
    expect tab.is_visible("2 of 3 still to mark:")
    expect tab.texts(css(".progress-note a")) == ["No. 3", "No. 6"]
    expect tab.is_visible("None so far.")
    tab.click(css(".progress-note a", text: "No. 6"))
    expect tab.address() == "/review#{tab.attribute(css(".sample:nth-child(2)"), "id") else ""}"

    // The two differ only in their ink.
    tab.click("Yes to No. 6")
    expect tab.texts(css(".dislikes strong")) == ["gold ink"]
    expect tab.attribute("Yes to No. 6", "aria-pressed") == "true"
    expect tab.attribute("No to No. 6", "aria-pressed") == "false"
    expect tab.attribute("No to No. 14", "aria-pressed") == "true"

    tab.click("No to No. 3")
    expect tab.is_visible("You've marked every sample.")
    tab.click("Clear your answer to No. 14")
    expect tab.count(css(".dislikes li")) == 0 and verdicts_of(wedding.second) == [:no, :yes, none]
  })
}

test "both are told when they like the same sample, and only then" with test_tabs {
  play(() => {
    wedding = wedding_of(stocked_calligrapher(), "Ann", "Ben")
    wedding.hand_over([1, 2, 3, 4])
    tab = wedding.first.open_tab("/")
    say(wedding.first, wedding.id, yes: [1, 2], no: [3, 4])
    say(wedding.second, wedding.id, yes: [2, 3], no: [1, 4])
    expect becomes_true(10s, () => tab.is_visible("You both like this"))
    expect tab.texts(css(".sample.match h3")) == ["No. 2 Foundational"]
  })
}

test "a verdict sends nothing to a partner's open page or another couple's, until it's a match"
    with test_tabs {
  play(() => {
    cleo = stocked_calligrapher()
    (ours, theirs) = (wedding_of(cleo, "Ann", "Ben"), wedding_of(cleo, "Cy", "Di"))
    ours.hand_over([1, 2])
    theirs.hand_over([1, 2])
    say(ours.first, ours.id, yes: [1])
    (anns, cys) = (ours.first.open_tab("/review"), theirs.first.open_tab("/review"))
    wait(2s)
    (anns_so_far, cys_so_far) = (anns.received_text(), cys.received_text())
    say(ours.second, ours.id, yes: [2], no: [1])
    wait(3s)
    expect anns.received_text() == anns_so_far

    say(ours.second, ours.id, yes: [1])
    wait(3s)
    expect anns.received_text() != anns_so_far and cys.received_text() == cys_so_far
  })
}

test "a client with nothing to mark is told what they're waiting for" with test_tabs {
  play(() => {
    tab = joined("ann").open_tab("/")
    expect tab.is_visible("You aren't in a review yet.")
    _ = stocked_calligrapher().send(Server.couples.add(details_of("Ann", "Ben")))
    expect becomes_true(
      10s,
      () => tab.has_text(css("main"), "Admin hasn't handed you any samples yet."),
    )
  })
}

test "clients see the name that their calligrapher has chosen" with test_tabs {
  play(() => {
    wedding = wedding_of(stocked_calligrapher(), "Ann", "Ben")
    office = wedding.calligrapher.open_tab("/account")
    office.type("Your name", "Cleo Quill")
    office.click("Change name")
    expect wedding.first.open_tab("/").is_visible("Samples by Cleo Quill")
  })
}

test "a calligrapher who is another's client gets only a client's view of that review"
    with test_tabs {
  play(() => {
    (dev, _) = invited("dev", :calligrapher)
    id = signed_in("admin").send(Server.couples.add(details_of("Dev", "Ben")))
    tab = dev.open_tab("/")
    tab.click("Your wedding")
    expect tab.is_visible("Lettering for you & Ben")
    expect dev.send(Server.overview.report(id)) fails e
      and e.message == "Only your calligrapher can do that."
  })
}

test "a verdict is saved though a message is lost, and isn't shown as saved when offline"
    with test_tabs {
  play(() => {
    wedding = wedding_of(stocked_calligrapher(), "Ann", "Ben")
    wedding.hand_over([1])
    tab = wedding.first.open_tab("/")
    tab.set_network(each(:lost_request(1), :lost_reply(1)))
    tab.click("Yes to No. 1")
    wait(45s)
    expect tab.attribute("Yes to No. 1", "aria-pressed") == "true"

    tab.set_network(:offline)
    tab.click("No to No. 1")
    wait(1m)
    expect tab.has_text(css("body"), "The server can't be reached")
    expect tab.attribute("No to No. 1", "aria-pressed") == "false"
      and verdicts_of(wedding.first) == [:yes]
  })
}

test "a client is told if a sample is taken back while their verdict is on its way" with test_tabs {
  play(() => {
    wedding = wedding_of(stocked_calligrapher(), "Ann", "Ben")
    wedding.hand_over([1, 2])
    tab = wedding.first.open_tab("/")
    tab.set_network(:late_request(2s))
    tab.click("Yes to No. 1")
    wedding.calligrapher.send(Server.handouts.take_back(wedding.id, 1))
    wait(5s)
    expect tab.has_text(css("body"), "No. 1 has been taken back")
    expect verdicts_of(wedding.first) == [none]
  })
}

test "a client's last answer stands, though their first is still being saved" with test_tabs {
  play(() => {
    wedding = wedding_of(stocked_calligrapher(), "Ann", "Ben")
    wedding.hand_over([1])
    tab = wedding.first.open_tab("/")
    tab.set_network(:late_reply(1900ms))
    for answer in ["Yes", "No", "Yes"] {
      tab.click("{answer} to No. 1")
      wait(600ms)
    }

    wait(10s)
    expect verdicts_of(wedding.first) == [:yes]
  })
}
