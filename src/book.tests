import test_tabs { css }
import server/scenarios { anonymous }
import ../share/lettering { Style }
import ./helpers { correct, invited, joined, signed_in }
import ./main { play }

with scenarios

const steep_gold = Style { slant: :steep, weight: :fine, flourishes: :lavish, ink: :gold }

fn numbered(number: Int) -> Sample { Sample { number, name: "", style: steep_gold } }

test "a book is in the order of its numbers, and each is used once" {
  play(() => {
    cleo = signed_in("admin")
    for number in [10, 2, 9] { cleo.send(Server.book.add(numbered(number))) }
    expect cleo.send(Server.book.add(numbered(9))) fails e
      and e.message == "You already have a No. 9."
    expect cleo.send(Server.book.list()).map(entry => entry.sample.number) == [2, 9, 10]
  })
}

test "each calligrapher has their own book, and nobody else has one" {
  play(() => {
    (cleo, (dev, _)) = (signed_in("admin"), invited("dev", :calligrapher))
    cleo.send(Server.book.add(numbered(1)))
    expect dev.send(Server.book.list()).is_empty()
    dev.send(Server.book.add(numbered(1)))
    expect joined("ann").send(Server.book.add(numbered(1))) fails e and e.kind is :forbidden
    expect anonymous().send(Server.book.list()) fails e and e.kind is :signed_out
  })
}

test "a sample is drawn with its own slant, weight, flourishes and ink" with test_tabs {
  play(() => {
    cleo = signed_in("admin")
    plain = Style { slant: :upright, weight: :bold, flourishes: :plain, ink: :navy }
    cleo.send(Server.book.add(numbered(1)))
    cleo.send(Server.book.add(Sample { number: 2, name: "Brush", style: plain }))
    tab = cleo.open_tab("/samples")
    expect tab.texts(css(".sample h3")) == ["No. 1", "No. 2 Brush"]
    expect tab.texts(css(".feature-line")) == [
      "steep slant, fine weight, lavish flourishes, gold ink",
      "upright slant, bold weight, no flourishes, navy ink",
    ]

    (first, second) = (".sample:nth-child(1) g", ".sample:nth-child(2) g")
    expect tab.attribute(css(first), "transform") == "translate(-14 0) skewX(-28)"
    expect tab.attribute(css(second), "transform") == "translate(0 0) skewX(0)"
    expect tab.attribute(css(first), "stroke") == "#b8860bff"
    expect tab.attribute(css(second), "stroke") == "#213f80ff"

    // The first has two hairlines for its word and two for its swashes.
    expect tab.count(css("{first} path")) == 4 and tab.count(css("{second} path")) == 10
  })
}

test "a calligrapher adds a sample, corrects it, retires it and deletes it" with test_tabs {
  play(() => {
    tab = signed_in("admin").open_tab("/samples")
    expect tab.is_visible("Your book has no samples yet.")
    tab.click("Add a sample")
    tab.type("Name, if it has one", "Copperplate")
    for choice in ["Steep", "Fine", "None", "Sage"] { tab.click(choice) }
    expect tab.attribute(css("dialog .sketch g"), "stroke") == "#5c7f5eff"
    tab.click("Add to the book")
    expect tab.texts(css(".sample h3")) == ["No. 1 Copperplate"]
    expect tab.is_visible("steep slant, fine weight, no flourishes, sage ink")

    tab.click("Change No. 1")
    tab.click("Correct")
    tab.click("Bold")
    tab.click("Save")
    expect tab.is_visible("steep slant, bold weight, no flourishes, sage ink")

    tab.click("Change No. 1")
    tab.click("Retire")
    expect tab.is_visible("Retired")
    tab.click("Change No. 1")
    tab.click("Bring back")
    expect not tab.is_visible("Retired")

    tab.click("Change No. 1")
    tab.click("Delete")
    tab.click(css("dialog .danger"))
    expect tab.is_visible("Your book has no samples yet.")
  })
}

test "the next number is offered, and a wrong one is explained" with test_tabs {
  play(() => {
    cleo = signed_in("admin")
    cleo.send(Server.book.add(numbered(7)))
    tab = cleo.open_tab("/samples")
    tab.click("Add a sample")
    expect tab.value("Number") == "8"
    tab.type("Number", "7")
    tab.click("Add to the book")
    expect tab.has_text(css("dialog"), "You already have a No. 7.")
    tab.type("Number", "1000")
    tab.click("Add to the book")
    expect tab.has_text(css("dialog"), "Choose a number from 1 to 999.")
  })
}

test "a screen that's out of date can't overwrite or delete a corrected sample" {
  play(() => {
    (cleo, first) = (signed_in("admin"), numbered(1))
    cleo.send(Server.book.add(first))
    correct(cleo, 1, it => { it.name = "Gilded" })
    late = Server.book.correct(1, Edit.of(first, Sample { ..first, name: "Golden" }))
    expect cleo.send(late) fails e and e.code == "changed_elsewhere"
    expect cleo.send(Server.book.delete(Seen.of(first))) fails e and e.code == "changed_elsewhere"
  })
}

test "a sample can't be recorded or corrected in an ink that isn't in the list" {
  play(() => {
    cleo = signed_in("admin")
    unlisted = Sample { ..numbered(1), style: Style { ..steep_gold, ink: :own(7) } }
    expect cleo.send(Server.book.add(unlisted)) fails e and e.field == "style.ink"
    cleo.send(Server.book.add(numbered(1)))
    expect correct(cleo, 1, it => { it = unlisted }) fails e and e.field == "style.ink"
  })
}

test "a correction can't renumber a sample" {
  play(() => {
    cleo = signed_in("admin")
    cleo.send(Server.book.add(numbered(1)))
    expect cleo.send(Server.book.correct(1, Edit.of(numbered(1), numbered(2)))).number == 1
    expect cleo.send(Server.book.list()).map(entry => entry.sample.number) == [1]
  })
}

test "a correction doesn't bring a retired sample back" {
  play(() => {
    (cleo, gilded) = (signed_in("admin"), Sample { ..numbered(1), name: "Gilded" })
    cleo.send(Server.book.add(numbered(1)))
    cleo.send(Server.book.set_retired(1, true))
    correct(cleo, 1, it => { it.name = "Gilded" })
    gold = Swatch { ink: :gold, name: "Gold", color: "#b8860b" }
    expect cleo.send(Server.book.list())
      == [BookEntry { sample: gilded, swatch: gold, is_retired: true, holder_count: 0 }]
  })
}

test "an empty book can start with the classics, which never replace a sample" with test_tabs {
  play(() => {
    cleo = signed_in("admin")
    tab = cleo.open_tab("/samples")
    tab.click("Start with the classics")
    expect tab.count(css(".sample")) == 16 and tab.is_visible("No. 16 Midnight italic")
    expect cleo.send(Server.book.add_classics()) fails e and e.message.contains("an empty book")
  })
}
