import test_tabs { css }
import server/scenarios { anonymous }
import ../share/lettering { Style }
import ./account { joined, signed_in }
import ./main { play }
import ./people { invited }

with scenarios

const steep_gold = Style { slant: :steep, weight: :fine, flourishes: :lavish, ink: :gold }

fn numbered(number: Int) -> Sample { Sample { number, name: "", style: steep_gold } }

test "a book is in the order of its numbers, and each is used once" {
  play(() => {
    cleo = signed_in("admin")
    for number in [10, 2, 9] { cleo.send(Server.book.add(numbered(number))) }
    expect cleo.send(Server.book.add(numbered(9))) fails e
      and e.message == "You already have a No. 9."
    expect cleo.send(Server.book.list()).map(sample => sample.number) == [2, 9, 10]
  })
}

test "each calligrapher has their own book, and nobody else has one" {
  play(() => {
    (cleo, (dev, _)) = (signed_in("admin"), invited("dev", :calligrapher))
    cleo.send(Server.book.add(numbered(1)))
    expect dev.send(Server.book.list()).is_empty()
    dev.send(Server.book.add(numbered(1)))
    expect joined("ann").send(Server.book.add(numbered(1))) fails e and e.kind is :forbidden
    expect anonymous().send(Server.book.list()) fails e and e.kind is :signed_out
  })
}

test "a sample is drawn with its own slant, weight, flourishes and ink" with test_tabs {
  play(() => {
    cleo = signed_in("admin")
    plain = Style { slant: :upright, weight: :bold, flourishes: :plain, ink: :navy }
    cleo.send(Server.book.add(numbered(1)))
    cleo.send(Server.book.add(Sample { number: 2, name: "Brush", style: plain }))
    tab = cleo.open_tab("/samples")
    expect tab.texts(css(".sample h3")) == ["No. 1", "No. 2 Brush"]
    expect tab.texts(css(".feature-line")) == [
      "steep slant, fine weight, lavish flourishes, gold ink",
      "upright slant, bold weight, no flourishes, navy ink",
    ]

    (first, second) = (".sample:nth-child(1) g", ".sample:nth-child(2) g")
    expect tab.attribute(css(first), "transform") == "translate(-14 0) skewX(-28)"
    expect tab.attribute(css(second), "transform") == "translate(0 0) skewX(0)"
    expect tab.attribute(css(first), "stroke") == "#b8860b"
    expect tab.attribute(css(second), "stroke") == "#213f80"

    // The first has two hairlines for its word and two for its swashes.
    expect tab.count(css("{first} path")) == 4 and tab.count(css("{second} path")) == 10
  })
}
