// What a couple's screen advises when the book has no next sample. shortlist.tests has the order in
// which styles are chosen.
import test_tabs { BrowserTab, css }
import server/scenarios { TestClient, wait }
import ../share/lettering { Ink, Sample, Style }
import ./book
import ./helpers {
  add_samples, bring_back, classic, correct, gold_or_copper, half_done, in_book, ink_called,
  invited, open_report, say, set_aside, signed_in, upright_in, Wedding, wedding_of,
}
import ./main { play }

with scenarios, test_tabs

fn style_to_letter(tab: BrowserTab) -> Text {
  wait(3s)
  tab.texts(css(".spotlight dd:nth-of-type(1) .tag-label")).join(", ")
}

test "when the book runs out, a style to letter is offered, which can then be shown" {
  play(() => {
    wedding = half_done()
    wedding.hand_over([5, 10, 12, 13, 15, 16])
    tab = open_report(wedding)
    expect tab.is_visible("Worth lettering")
    tab.click("Record it as a sample")
    tab.click("Add to the book")
    expect tab.texts(css(".spotlight h2")) == ["No. 17"]
    expect tab.texts(css(".fitting .feature-line"))
      == ["gentle slant, medium weight, modest flourishes, black ink"]
  })
}

test "the style that's recorded is the one that was offered, though a verdict has come in since" {
  play(() => {
    wedding = half_done()
    wedding.hand_over([5, 10, 12, 13, 15, 16])
    tab = open_report(wedding)
    tab.click("Record it as a sample")
    say(wedding.second, wedding.id, no: [2])  // Black ink is no longer the best.
    wait(3s)
    tab.click("Add to the book")
    expect wedding.calligrapher.send(Server.book.list())[16].sample.style
        .phrase(lettering.standard_swatches)
      == "gentle slant, medium weight, modest flourishes, black ink"
  })
}

test "a style to letter is still offered when every number in the book is taken" {
  set_time_limit(2m)
  play(() => {
    wedding = half_done()
    wedding.hand_over([5, 10, 12, 13, 15, 16])
    for number in 17..=999 {  // These are gold, which Ann dislikes.
      wedding.calligrapher.send(Server.book.add(Sample { ..classic(4).value, number }))
    }

    tab = open_report(wedding)
    expect tab.is_visible("Worth lettering") and not tab.is_visible("Record it as a sample")
    expect tab.is_visible("Your book is full, so delete a sample before you record this one.")
  })
}

test "a calligrapher with an empty book is sent to it" {
  play(() => {
    tab = open_report(wedding_of(signed_in("admin"), "Ann", "Ben"))
    tab.click("Go to your sample book")
    expect tab.address() == "/samples"
  })
}

// ## Inks that are set aside

test "the style to letter is in the first ink in use that will do" {
  play(() => {
    wedding = gold_or_copper()
    say(wedding.first, wedding.id, yes: [1], no: [2])
    say(wedding.second, wedding.id, yes: [2], no: [1])
    (cleo, tab) = (wedding.calligrapher, open_report(wedding))
    expect tab.is_visible("Ruled out (2)")
    expect style_to_letter(tab) == "upright slant, fine weight, no flourishes, black ink"
    set_aside(cleo, [:black, :walnut, :navy, :burgundy, :sage])
    expect style_to_letter(tab) == "upright slant, fine weight, no flourishes, White ink"

    set_aside(cleo, [ink_called(cleo, "White")])
    expect style_to_letter(tab) == ""
    expect tab.screen().contains("bringing an ink back would give one")
    expect not tab.screen().contains("talk it over")

    bring_back(cleo, ink_called(cleo, "White"))
    bring_back(cleo, :navy)
    expect style_to_letter(tab) == "upright slant, fine weight, no flourishes, navy ink"
  })
}

// Between them they dislike every slant.
test "a talk is advised if no ink that's set aside would give a style to letter" {
  play(() => {
    cleo = signed_in("admin")
    wedding = wedding_of(cleo, "Ann", "Ben")
    for i, slant in lettering.Slant.all {
      var sample = upright_in(i + 1, :gold)
      sample.style.slant = slant
      cleo.send(Server.book.add(sample))
    }

    wedding.hand_over([1, 2, 3])
    say(wedding.first, wedding.id, yes: [1], no: [2, 3])
    say(wedding.second, wedding.id, yes: [2], no: [1, 3])
    set_aside(cleo, [:black])
    screen = open_report(wedding).screen()
    expect screen.contains("talk it over") and not screen.contains("bringing an ink back")
  })
}

test "the style that's recorded keeps its ink, though that's set aside behind the dialog" {
  play(() => {
    wedding = gold_or_copper()
    cleo = wedding.calligrapher
    say(wedding.first, wedding.id, yes: [1], no: [2])
    say(wedding.second, wedding.id, yes: [2], no: [1])
    set_aside(cleo, [:black, :walnut, :navy, :burgundy, :sage])
    tab = open_report(wedding)
    tab.click("Record it as a sample")
    set_aside(cleo, [ink_called(cleo, "White")])
    wait(3s)
    tab.click("Add to the book")
    expect cleo.send(Server.book.list())[4].sample == upright_in(5, ink_called(cleo, "White"))
    expect tab.texts(css(".spotlight h2")) == ["No. 5"]
  })
}

// ## Retired styles

fn add_retired(calligrapher: TestClient, number: Int, style: Style) {
  calligrapher.send(Server.book.add(Sample { number, name: "", style }))
  calligrapher.send(Server.book.set_retired(number, true))
}

// The book has only Nos. 1, 3 and 9. They hold all three, and disagree on two.
fn at_odds() -> Wedding {
  cleo = signed_in("admin")
  add_samples(cleo, [1, 3, 9].map(number => classic(number).value))
  wedding = wedding_of(cleo, "Ann", "Ben")
  wedding.hand_over([1, 3, 9])
  say(wedding.first, wedding.id, yes: [1], no: [3])
  say(wedding.second, wedding.id, yes: [3], no: [1])
  wedding
}

// That couple's best style to letter, and how it and the second best read.
const best = Style { slant: :upright, weight: :medium, flourishes: :lavish, ink: :walnut }
const walnut = "upright slant, medium weight, lavish flourishes, walnut ink"
const burgundy = "upright slant, medium weight, lavish flourishes, burgundy ink"

test "a retired sample's style isn't offered for lettering, until it's deleted or corrected" {
  play(() => {
    wedding = at_odds()
    add_retired(invited("dev", :calligrapher).0, 10, best)
    (cleo, tab) = (wedding.calligrapher, open_report(wedding))
    expect style_to_letter(tab) == walnut
    for label in ["Record it as a sample", "Add to the book"] { tab.click(label) }
    wedding.hand_over([10])
    _ = cleo.send(Server.book.withdraw(in_book(cleo, 10)))
    expect style_to_letter(tab) == burgundy and tab.is_visible("Worth lettering")

    cleo.send(Server.book.set_retired(10, false))
    wait(3s)
    expect tab.texts(css(".spotlight :is(.caption, h2)")) == ["Show next", "No. 10"]
    cleo.send(Server.book.set_retired(10, true))
    expect style_to_letter(tab) == burgundy

    if each(true, false) {
      cleo.send(Server.book.delete(in_book(cleo, 10)))
    } else {
      correct(cleo, 10, it => { it.style.slant = :steep })
    }

    expect style_to_letter(tab) == walnut and tab.is_visible("Worth lettering")
  })
}

test "a style that two retired samples share is passed over until both are deleted" {
  play(() => {
    wedding = at_odds()
    (cleo, tab) = (wedding.calligrapher, open_report(wedding))
    for number in [10, 11] { add_retired(cleo, number, best) }
    expect style_to_letter(tab) == burgundy
    cleo.send(Server.book.delete(in_book(cleo, 10)))
    expect style_to_letter(tab) == burgundy
    correct(cleo, 11, it => { it.name = "Old" })
    expect style_to_letter(tab) == burgundy
    cleo.send(Server.book.delete(in_book(cleo, 11)))
    expect style_to_letter(tab) == walnut
  })
}

test "bringing an ink back is only advised if that gives a style which isn't retired" {
  play(() => {
    cleo = signed_in("admin")
    (wedding, liked) = (wedding_of(cleo, "Ann", "Ben"), classic(1).value.style)
    for i, style in [
      liked, Style { ..liked, slant: :upright }, Style { ..liked, slant: :gentle },
      Style { ..liked, weight: :medium }, Style { ..liked, weight: :bold },
      Style { ..liked, flourishes: :plain }, Style { ..liked, flourishes: :lavish },
    ] {
      cleo.send(Server.book.add(Sample { number: i + 1, name: "", style }))
    }

    wedding.hand_over([1, 2, 3, 4, 5, 6, 7])
    say(wedding.first, wedding.id, yes: [1], no: [2, 3, 4, 5, 6, 7])
    aside: List<Ink> = [:navy, :burgundy, :sage, :gold]
    set_aside(cleo, aside)
    tab = open_report(wedding)
    expect style_to_letter(tab) == "steep slant, fine weight, modest flourishes, walnut ink"
    for i, ink in [Ink.walnut] + aside {
      add_retired(cleo, 8 + i, Style { ..liked, ink })
      expect style_to_letter(tab) == ""
      expect tab.screen().contains("bringing an ink back would give one") == (ink != :gold)
      expect tab.screen().contains("talk it over") == (ink == :gold)
    }

    expect tab.is_visible(
      "Apart from any that you've retired, no new style avoids everything that they've turned down. It's time to talk it over with them."
    )
  })
}
