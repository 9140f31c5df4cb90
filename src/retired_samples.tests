// What a couple's screen makes of the retired samples in their calligrapher's book.
import calls { Seen }
import test_tabs { css, role }
import server/scenarios { TestClient, becomes_true, wait }
import ../share/lettering { Ink, Sample, Style }
import ./book
import ./helpers { add_samples, classic, correct, invited, open_report, say, set_aside, signed_in, stocked_calligrapher, style_to_letter, Wedding, wedding_of }
import ./main { play }
import ./settling

with scenarios, test_tabs

// ## Settling

// Both like Nos. 1 and 4, but No. 4 was withdrawn between Ben's yes and Ann's.
fn withdrawn_match() -> Wedding {
  wedding = wedding_of(stocked_calligrapher(), "Ann", "Ben")
  wedding.hand_over([1, 4])
  say(wedding.second, wedding.id, yes: [1, 4])
  _ = wedding.calligrapher.send(Server.book.withdraw(classic(4)))
  say(wedding.first, wedding.id, yes: [1, 4])
  wedding
}

test "a retired sample says so wherever the calligrapher sees it, until it's brought back" {
  play(() => {
    wedding = withdrawn_match()
    clients = [wedding.first.open_tab("/"), wedding.second.open_tab("/")]
    office = open_report(wedding)
    office.click("Handed over (2)")
    for place in [".matches", ".handed"] {
      expect office.texts(css("{place} .sample-title"))
        == ["No. 1 Copperplate", "No. 4 Spencerian Retired"]
    }

    expect clients.all(tab => not tab.screen().contains("Retired"))
    office.click("Settle on No. 4")
    office.click("Settle anyway")
    expect office.texts(css(".spotlight h2")) == ["No. 4 Spencerian Retired"]
    wait(3s)
    for tab in clients {
      expect tab.texts(css(".spotlight h2")) == ["No. 4 Spencerian"]
      expect not tab.screen().contains("Retired")
    }

    other = wedding.calligrapher.open_tab("/samples")
    for label in ["Change No. 4", "Bring back"] { other.click(label) }
    expect becomes_true(10s, () => not office.screen().contains("Retired"))
    expect office.texts(css(".spotlight h2")) == ["No. 4 Spencerian"]
  })
}

test "settling on a retired sample asks first, and settling on another doesn't" {
  play(() => {
    wedding = withdrawn_match()
    office = open_report(wedding)
    office.click("Settle on No. 4")
    expect wedding.report().chosen is none and office.has_text(css("dialog"), "No. 4 is retired")
    office.click("Cancel")
    wait(3s)
    expect wedding.report().chosen is none

    number = each(1, 4)
    office.click("Settle on No. {number}")
    if number == 4 { office.click("Settle anyway") }
    expect wedding.report().chosen?.number == number and office.count(css("dialog")) == 0
  })
}

test "a retirement that overtakes a slow Settle stops it, and the next press asks" {
  play(() => {
    wedding = withdrawn_match()
    office = open_report(wedding)
    office.set_network(:late_request(2s))
    office.click("Settle on No. 1")
    wedding.calligrapher.send(Server.book.set_retired(1, true))
    wait(10s)
    expect wedding.report().chosen is none
      and office.has_text(role(:alert), "No. 1 has been retired")

    office.set_network(:ok)
    office.click("Settle on No. 1")
    office.click("Settle anyway")
    expect wedding.report().chosen?.number == 1
  })
}

test "while the question is open, a correction stops the settling, and bringing back doesn't" {
  is_corrected = each(true, false)
  play(() => {
    wedding = withdrawn_match()
    (office, cleo) = (open_report(wedding), wedding.calligrapher)
    office.click("Settle on No. 4")
    if is_corrected {
      correct(cleo, 4, it => { it.name = "" })
    } else {
      cleo.send(Server.book.set_retired(4, false))
    }

    wait(each(0s, 3s))
    office.click("Settle anyway")
    if is_corrected {
      expect wedding.report().chosen is none and office.has_text(role(:alert), "changed")
    } else {
      expect wedding.report().chosen?.number == 4
    }
  })
}

test "the question goes if they no longer both like the sample" {
  play(() => {
    wedding = withdrawn_match()
    office = open_report(wedding)
    office.click("Settle on No. 4")
    say(wedding.first, wedding.id, no: [4])
    expect becomes_true(10s, () => office.count(css("dialog")) == 0)
    expect wedding.report().chosen is none
  })
}

test "retiring a sample or bringing it back sends nothing to a client's open page" {
  play(() => {
    wedding = withdrawn_match()
    cleo = wedding.calligrapher
    if each(false, true) {
      cleo.send(Server.settling.settle(wedding.id, classic(4), is_warned: true))
    }

    tabs = [wedding.first.open_tab("/review"), wedding.second.open_tab("/review")]
    wait(2s)
    so_far = tabs.map(tab => tab.received_text())
    for (number, is_retired) in [(4, false), (1, true), (2, true), (4, true)] {
      cleo.send(Server.book.set_retired(number, is_retired))
      wait(1s)
      expect tabs.map(tab => tab.received_text()) == so_far
    }
  })
}

// ## The style to letter

fn add_retired(calligrapher: TestClient, number: Int, style: Style) {
  calligrapher.send(Server.book.add(Sample { number, name: "", style }))
  calligrapher.send(Server.book.set_retired(number, true))
}

test "a retired sample's style isn't offered for lettering, until it's deleted or corrected" {
  play(() => {
    cleo = signed_in("admin")
    add_samples(cleo, [1, 3, 9].map(number => classic(number).value))
    wedding = wedding_of(cleo, "Ann", "Ben")
    wedding.hand_over([1, 3, 9])
    say(wedding.first, wedding.id, yes: [1], no: [3])
    say(wedding.second, wedding.id, yes: [3], no: [1])
    style = Style { slant: :upright, weight: :medium, flourishes: :lavish, ink: :walnut }
    add_retired(invited("dev", :calligrapher).0, 10, style)

    (tab, tenth) = (open_report(wedding), Sample { number: 10, name: "", style })
    walnut = "upright slant, medium weight, lavish flourishes, walnut ink"
    burgundy = "upright slant, medium weight, lavish flourishes, burgundy ink"
    expect style_to_letter(tab) == walnut
    for label in ["Record it as a sample", "Add to the book"] { tab.click(label) }
    wedding.hand_over([10])
    _ = cleo.send(Server.book.withdraw(Seen.of(tenth)))
    expect style_to_letter(tab) == burgundy and tab.is_visible("Worth lettering")

    cleo.send(Server.book.set_retired(10, false))
    wait(3s)
    expect tab.texts(css(".spotlight :is(.caption, h2)")) == ["Show next", "No. 10"]
    cleo.send(Server.book.set_retired(10, true))
    expect style_to_letter(tab) == burgundy

    if each(true, false) {
      cleo.send(Server.book.delete(Seen.of(tenth)))
    } else {
      correct(cleo, 10, it => { it.style.slant = :steep })
    }

    expect style_to_letter(tab) == walnut and tab.is_visible("Worth lettering")
  })
}

test "bringing an ink back is only advised if that gives a style which isn't retired" {
  play(() => {
    cleo = signed_in("admin")
    (wedding, liked) = (wedding_of(cleo, "Ann", "Ben"), classic(1).value.style)
    for i, style in [
      liked, Style { ..liked, slant: :upright }, Style { ..liked, slant: :gentle },
      Style { ..liked, weight: :medium }, Style { ..liked, weight: :bold },
      Style { ..liked, flourishes: :plain }, Style { ..liked, flourishes: :lavish },
    ] {
      cleo.send(Server.book.add(Sample { number: i + 1, name: "", style }))
    }

    wedding.hand_over([1, 2, 3, 4, 5, 6, 7])
    say(wedding.first, wedding.id, yes: [1], no: [2, 3, 4, 5, 6, 7])
    aside: List<Ink> = [:navy, :burgundy, :sage, :gold]
    set_aside(cleo, aside)
    tab = open_report(wedding)
    expect style_to_letter(tab) == "steep slant, fine weight, modest flourishes, walnut ink"
    for i, ink in [Ink.walnut] + aside {
      add_retired(cleo, 8 + i, Style { ..liked, ink })
      expect style_to_letter(tab) == ""
      expect tab.screen().contains("bringing an ink back would give one") == (ink != :gold)
      expect tab.screen().contains("talk it over") == (ink == :gold)
    }

    expect tab.is_visible(
      "Apart from any that you've retired, no new style avoids everything that they've turned down. It's time to talk it over with them."
    )
  })
}
