// A retired sample that a couple still holds: who is told of it, and settling on it.
import test_tabs { css, role }
import server/scenarios { becomes_true, wait }
import ./book
import ./helpers { classic, correct, open_report, say, stocked_calligrapher, Wedding, wedding_of }
import ./main { play }
import ./settling

with scenarios, test_tabs

// Both like Nos. 1 and 4, but No. 4 was withdrawn between Ben's yes and Ann's.
fn withdrawn_match() -> Wedding {
  wedding = wedding_of(stocked_calligrapher(), "Ann", "Ben")
  wedding.hand_over([1, 4])
  say(wedding.second, wedding.id, yes: [1, 4])
  _ = wedding.calligrapher.send(Server.book.withdraw(classic(4)))
  say(wedding.first, wedding.id, yes: [1, 4])
  wedding
}

test "a retired sample says so wherever the calligrapher sees it, until it's brought back" {
  play(() => {
    wedding = withdrawn_match()
    clients = [wedding.first.open_tab("/"), wedding.second.open_tab("/")]
    office = open_report(wedding)
    office.click("Handed over (2)")
    for place in [".matches", ".handed"] {
      expect office.texts(css("{place} .sample-title"))
        == ["No. 1 Copperplate", "No. 4 Spencerian Retired"]
    }

    expect clients.all(tab => not tab.screen().contains("Retired"))
    office.click("Settle on No. 4")
    office.click("Settle anyway")
    expect office.texts(css(".spotlight h2")) == ["No. 4 Spencerian Retired"]
    wait(3s)
    for tab in clients {
      expect tab.texts(css(".spotlight h2")) == ["No. 4 Spencerian"]
      expect not tab.screen().contains("Retired")
    }

    other = wedding.calligrapher.open_tab("/samples")
    for label in ["Change No. 4", "Bring back"] { other.click(label) }
    expect becomes_true(10s, () => not office.screen().contains("Retired"))
    expect office.texts(css(".spotlight h2")) == ["No. 4 Spencerian"]
  })
}

test "a choice that's retired says so at once, and settling on it again asks first" {
  play(() => {
    wedding = wedding_of(stocked_calligrapher(), "Ann", "Ben")
    wedding.hand_over([1, 4])
    wedding.settle_on(4)
    (office, other) = (open_report(wedding), wedding.calligrapher.open_tab("/samples"))
    for label in ["Change No. 4", "Retire"] { other.click(label) }
    expect becomes_true(
      10s,
      () => office.texts(css(".spotlight h2")) == ["No. 4 Spencerian Retired"],
    )

    for label in ["Handed over (2)", "Take back No. 1"] { office.click(label) }
    expect wedding.held() == [4] and wedding.report().chosen?.number == 4
    office.click("Reopen the review")
    expect office.texts(css(".matches :is(h2, .sample-title)"))
      == ["They both like", "No. 4 Spencerian Retired"]
    office.click("Settle on No. 4")
    expect wedding.report().chosen is none and office.has_text(css("dialog"), "No. 4 is retired")
  })
}

test "settling on a retired sample asks first, and settling on another doesn't" {
  play(() => {
    wedding = withdrawn_match()
    office = open_report(wedding)
    office.click("Settle on No. 4")
    expect wedding.report().chosen is none and office.has_text(css("dialog"), "No. 4 is retired")
    office.click("Cancel")
    wait(3s)
    expect wedding.report().chosen is none

    number = each(1, 4)
    office.click("Settle on No. {number}")
    if number == 4 { office.click("Settle anyway") }
    expect wedding.report().chosen?.number == number and office.count(css("dialog")) == 0
  })
}

test "a retirement that overtakes a slow Settle stops it, and the next press asks" {
  play(() => {
    wedding = withdrawn_match()
    office = open_report(wedding)
    office.set_network(:late_request(2s))
    office.click("Settle on No. 1")
    wedding.calligrapher.send(Server.book.set_retired(1, true))
    wait(10s)
    expect wedding.report().chosen is none
      and office.has_text(role(:alert), "No. 1 has been retired")

    office.set_network(:ok)
    office.click("Settle on No. 1")
    office.click("Settle anyway")
    expect wedding.report().chosen?.number == 1
  })
}

test "while the question is open, a correction stops the settling, and bringing back doesn't" {
  is_corrected = each(true, false)
  play(() => {
    wedding = withdrawn_match()
    (office, cleo) = (open_report(wedding), wedding.calligrapher)
    office.click("Settle on No. 4")
    if is_corrected {
      correct(cleo, 4, it => { it.name = "" })
    } else {
      cleo.send(Server.book.set_retired(4, false))
    }

    wait(each(0s, 3s))
    office.click("Settle anyway")
    if is_corrected {
      expect wedding.report().chosen is none and office.has_text(role(:alert), "changed")
    } else {
      expect wedding.report().chosen?.number == 4
    }
  })
}

test "the question goes if they no longer both like the sample" {
  play(() => {
    wedding = withdrawn_match()
    office = open_report(wedding)
    office.click("Settle on No. 4")
    say(wedding.first, wedding.id, no: [4])
    expect becomes_true(10s, () => office.count(css("dialog")) == 0)
    expect wedding.report().chosen is none
  })
}

test "retiring a sample or bringing it back sends nothing to a client's open page" {
  play(() => {
    wedding = withdrawn_match()
    cleo = wedding.calligrapher
    if each(false, true) {
      cleo.send(Server.settling.settle(wedding.id, classic(4), is_warned: true))
    }

    tabs = [wedding.first.open_tab("/review"), wedding.second.open_tab("/review")]
    wait(2s)
    so_far = tabs.map(tab => tab.received_text())
    for (number, is_retired) in [(4, false), (1, true), (2, true), (4, true)] {
      cleo.send(Server.book.set_retired(number, is_retired))
      wait(1s)
      expect tabs.map(tab => tab.received_text()) == so_far
    }
  })
}
