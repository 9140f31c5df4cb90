import test_tabs { css }
import server/scenarios { TestClient, anonymous }
import ../share/lettering { Sample, Style }
import ./account { joined, signed_in }
import ./book
import ./main { play }
import ./people { invited }

with scenarios

pub const six: List<Text> = ["Black", "Walnut", "Navy", "Burgundy", "Sage", "Gold"]

pub fn add_ink(calligrapher: TestClient, name: Str, color: Color = "#b87333") -> Ink {
  calligrapher.send(Server.inks.add(Details { name, color }))
}

pub fn ink_names(calligrapher: TestClient) -> List<Text> {
  calligrapher.send(Server.inks.list()).swatches.map(it => it.name)
}

pub fn upright_in(number: Int, ink: Ink) -> Sample {
  style = Style { slant: :upright, weight: :fine, flourishes: :plain, ink }
  Sample { number, name: "", style }
}

test "a name has 1 to 24 characters without its outer spaces, and no other ink has it" {
  play(() => {
    cleo = signed_in("admin")
    for name in [" White\u{a0}", "Écru", "  {"é".repeat(24)} ", "A"] { _ = add_ink(cleo, name) }
    for name in [" gold ", "WHITE", "   ", "", "x".repeat(25), "écru", "E\u{301}cru"] {
      expect add_ink(cleo, name) fails e and e.kind is :invalid and e.field == "name"
    }

    expect ink_names(cleo) == six + ["White", "Écru", "é".repeat(24), "A"]
  })
}

test "a calligrapher has up to 200 inks of their own, in the order that they were added" {
  play(() => {
    cleo = signed_in("admin")
    names = List.filled_by(200, i => "Mix {200 - i}")
    for name in names { _ = add_ink(cleo, name) }
    expect add_ink(cleo, "One more") fails e and e.message.contains("200 inks of your own")
    expect ink_names(cleo) == six + names
  })
}

test "each calligrapher has their own list, and nobody else has one" {
  play(() => {
    (admin, (dev, _)) = (signed_in("admin"), invited("dev", :calligrapher))
    devs = add_ink(dev, "Rose Copper")
    expect ink_names(admin) == six
    _ = add_ink(admin, "Rose Copper")
    expect admin.send(Server.book.add(upright_in(1, devs))) fails e and e.field == "style.ink"
    dev.send(Server.book.add(upright_in(1, devs)))
    expect add_ink(joined("ann"), "Teal") fails e and e.kind is :forbidden
    expect ink_names(anonymous()) fails e and e.kind is :signed_out
  })
}

test "an ink is added from the book, and a sample is recorded and drawn in it" with test_tabs {
  play(() => {
    tab = signed_in("admin").open_tab("/samples")
    tab.click("Your inks")
    tab.click("Add an ink")
    tab.type("Ink's name", "navy")
    tab.type("Colour", "#6b8cae")
    tab.click("Add to your inks")
    expect tab.texts(css("dialog .field-error")) == ["You already have an ink called Navy."]
    tab.type("Ink's name", "Dusty Blue")
    tab.click("Add to your inks")
    expect tab.texts(css(".ink-name")) == six + ["Dusty Blue"]

    tab.click("Back to the book")
    tab.click("Add a sample")
    tab.click("Dusty Blue")
    tab.click("Add to the book")
    expect tab.is_visible("gentle slant, medium weight, modest flourishes, Dusty Blue ink")
    expect tab.attribute(css(".sample g"), "stroke") == "#6b8caeff"
  })
}
