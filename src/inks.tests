// A calligrapher's list of inks. ink_choices.tests has the sample form's part.
import tasks
import test_tabs { BrowserTab, css }
import server/scenarios { TestClient, anonymous, becomes_true, wait }
import ./book
import ./handouts
import ./helpers {
  add_ink, bring_back, change_ink, correct, delete_ink, gold_or_copper, in_book, ink_called,
  ink_names, ink_tags, invited, joined, open_report, say, set_aside, signed_in, swatch_in,
  upright_in, verdicts_of, wedding_of,
}
import ./main { play }
import ./people

with scenarios

const six: List<Text> = ["Black", "Walnut", "Navy", "Burgundy", "Sage", "Gold"]

test "a name has 1 to 24 characters without its outer spaces, and no other ink has it" {
  play(() => {
    cleo = signed_in("admin")
    for name in [" White\u{a0}", "Écru", "  {"é".repeat(24)} ", "A"] { _ = add_ink(cleo, name) }
    for name in [" gold ", "WHITE", "   ", "", "x".repeat(25), "écru", "E\u{301}cru"] {
      expect add_ink(cleo, name) fails e and e.kind is :invalid and e.field == "name"
    }

    expect ink_names(cleo) == six + ["White", "Écru", "é".repeat(24), "A"]
  })
}

test "a calligrapher has up to 200 inks of their own, in the order that they were added" {
  play(() => {
    cleo = signed_in("admin")
    names = List.filled_by(200, i => "Mix {200 - i}")
    for name in names { _ = add_ink(cleo, name) }
    expect add_ink(cleo, "One more") fails e and e.message.contains("200 inks of your own")
    expect ink_names(cleo) == six + names
    delete_ink(cleo, cleo.send(Server.inks.list()).swatches[6].ink)
    _ = add_ink(cleo, "One more")
    expect ink_names(cleo) == six + names[1..] + ["One more"]
  })
}

test "each calligrapher has their own list, and nobody else has one" {
  play(() => {
    (admin, (dev, _)) = (signed_in("admin"), invited("dev", :calligrapher))
    devs = add_ink(dev, "Rose Copper")
    expect ink_names(admin) == six
    _ = add_ink(admin, "Rose Copper")
    expect admin.send(Server.book.add(upright_in(1, devs))) fails e and e.field == "style.ink"
    admin.send(Server.book.add(upright_in(1, :gold)))
    expect correct(admin, 1, it => { it.style.ink = devs }) fails e and e.field == "style.ink"
    theft = Edit.of(
      Details { name: "Rose Copper", color: "#b87333" },
      Details { name: "Mine", color: "#000000" },
    )
    expect admin.send(Server.inks.update(devs, theft)) fails e and e.kind is :not_found
    expect admin.send(Server.inks.delete(Seen.of(swatch_in(dev, devs)))) fails e
      and e.kind is :not_found
    expect set_aside(admin, [devs]) fails e and e.kind is :not_found
    set_aside(dev, [:gold])
    expect admin.send(Server.inks.list()).in_use.size == 7
    dev.send(Server.book.add(upright_in(1, devs)))
    expect add_ink(joined("ann"), "Teal") fails e and e.kind is :forbidden
    expect ink_names(anonymous()) fails e and e.kind is :signed_out
  })
}

test "an ink is added from the book, and a sample is recorded and drawn in it" with test_tabs {
  play(() => {
    tab = signed_in("admin").open_tab("/samples")
    tab.click("Your inks")
    tab.click("Add an ink")
    tab.type("Ink's name", "navy")
    tab.type("Colour", "#6b8cae")
    tab.click("Add to your inks")
    expect tab.texts(css("dialog .field-error")) == ["You already have an ink called Navy."]
    tab.type("Ink's name", "Dusty Blue")
    tab.click("Add to your inks")
    expect tab.texts(css(".ink-name")) == six + ["Dusty Blue"]

    tab.click("Back to the book")
    tab.click("Add a sample")
    tab.click("Dusty Blue")
    tab.click("Add to the book")
    expect tab.is_visible("gentle slant, medium weight, modest flourishes, Dusty Blue ink")
    expect tab.attribute(css(".sample g"), "stroke") == "#6b8caeff"
  })
}

test "a renamed ink keeps its place, and may take its own name but not another's" {
  play(() => {
    cleo = signed_in("admin")
    (white, _) = (add_ink(cleo, "White"), add_ink(cleo, "Écru"))
    for name in ["gold", "ÉCRU ", " ", "x".repeat(25)] {
      expect change_ink(cleo, white, name) fails e and e.field == "name"
    }

    change_ink(cleo, white, " white ")
    expect change_ink(cleo, :black, "Jet") fails e and e.message.contains("can't be renamed")
    expect delete_ink(cleo, :black) fails e and e.message.contains("or deleted")
    expect ink_names(cleo) == six + ["white", "Écru"]
  })
}

test "an ink isn't deleted while a sample has it, and the refusal gives the lowest number" {
  play(() => {
    cleo = signed_in("admin")
    copper = add_ink(cleo, "Copper")
    for number in [10, 9, 100] { cleo.send(Server.book.add(upright_in(number, copper))) }
    cleo.send(Server.book.set_retired(9, true))
    for number in [9, 10, 100] {
      expect delete_ink(cleo, copper) fails e
        and e.message == "No. {number} is in Copper ink, so that can't be deleted."
      cleo.send(Server.book.delete(Seen.of(upright_in(number, copper))))
    }

    delete_ink(cleo, copper)
    expect ink_names(cleo) == six
  })
}

test "a screen that's out of date can't overwrite or delete a changed ink" {
  play(() => {
    cleo = signed_in("admin")
    copper = add_ink(cleo, "Copper")
    (shown, was) = (swatch_in(cleo, copper), Details { name: "Copper", color: "#b87333" })
    change_ink(cleo, copper, "Penny")
    late = Server.inks.update(copper, Edit.of(was, Details { ..was, color: "#000000" }))
    expect cleo.send(late) fails e and e.code == "changed_elsewhere"
    expect cleo.send(Server.inks.delete(Seen.of(shown))) fails e and e.code == "changed_elsewhere"
  })
}

test "when deleting an ink races with recording a sample in it, just one of them is saved" {
  play(() => {
    cleo = signed_in("admin")
    copper = add_ink(cleo, "Copper")
    calls_at_once = [
      Server.inks.delete(Seen.of(swatch_in(cleo, copper))),
      Server.book.add(upright_in(1, copper)),
    ]
    simulate(only: [], () => {
      statuses = tasks.map_index(2, i => cleo.post_call(calls_at_once[i]).status())
      expect statuses.sorted() == [200, 400]
    })

    expect ink_names(cleo).size == 6 + cleo.send(Server.book.list()).size
  })
}

test "an ink is renamed, recoloured and deleted from the list" with test_tabs {
  play(() => {
    cleo = signed_in("admin")
    copper = add_ink(cleo, "Copper")
    tab = cleo.open_tab("/samples/inks")
    tab.click("Change Copper")
    tab.click("Rename or recolour")
    tab.type("Ink's name", " Penny ")
    tab.type("Colour", "#ad6f69")
    tab.click("Save")
    expect swatch_in(cleo, copper) == Swatch { ink: copper, name: "Penny", color: "#ad6f69" }
    tab.click("Change Penny")
    tab.click("Delete")
    tab.click(css("dialog .danger"))
    expect tab.texts(css(".ink-name")) == six
  })
}

test "the last ink in use can't be set aside or deleted, and the classics can still be added" {
  play(() => {
    cleo = signed_in("admin")
    set_aside(cleo, [:black, :walnut, :navy, :burgundy, :sage, :sage])
    expect set_aside(cleo, [:gold]) fails e and e.message.contains("last ink in use")
    (copper, white) = (add_ink(cleo, "Copper"), add_ink(cleo, "White"))
    set_aside(cleo, [:gold, white])
    expect set_aside(cleo, [copper]) fails e and e.message.contains("last ink in use")
    expect delete_ink(cleo, copper) fails e and e.message.contains("last ink in use")
    expect add_ink(cleo, "white") fails e and e.field == "name"
    delete_ink(cleo, white)
    cleo.send(Server.book.add_classics())
    bring_back(cleo, :navy)
    expect cleo.send(Server.inks.list()).in_use == [:navy, copper]
  })
}

test "of two calls that race to set aside the last two inks, just one is saved" {
  play(() => {
    (cleo, last) = (signed_in("admin"), [Ink.sage, Ink.gold])
    set_aside(cleo, [:black, :walnut, :navy, :burgundy])
    simulate(only: [], () => {
      replies = tasks.map_index(2, i => cleo.post_call(Server.inks.set_in_use(last[i], false)))
      expect replies.map(it => it.status()).sorted() == [200, 400]
    })
  })
}

// ## Inks in a review

// Each press is made just before the ink is renamed and arrives after it, or is made just after.
fn press_while_renaming(cleo: TestClient, tab: BrowserTab, label: Str, is_late: Bool, name: Str) {
  copper = in_book(cleo, 2).value.style.ink
  if is_late {
    tab.set_network(:late_request(2s))
    tab.click(label)
    change_ink(cleo, copper, name, "#c08081")
  } else {
    change_ink(cleo, copper, name, "#c08081")
    expect becomes_true(10s, () => tab.screen().contains(name))
    tab.click(label)
  }

  wait(10s)
  tab.set_network(:ok)
}

test "renaming an ink stops no verdict, hand-over or settling, and shows once settled"
    with test_tabs {
  play(() => {
    (wedding, is_late) = (gold_or_copper(), each(true, false))
    (cleo, ann, ben) = (wedding.calligrapher, wedding.first, wedding.second)
    (anns, office) = (ann.open_tab("/"), open_report(wedding))
    press_while_renaming(cleo, anns, "No to No. 2", is_late, "Rose Copper")
    expect verdicts_of(ann) == [none, :no]
    press_while_renaming(cleo, office, "Hand over: No. 3", is_late, "Old Copper")
    expect verdicts_of(ann).size == 3

    for client in [copy ann, copy ben] { say(client, wedding.id, yes: [2], no: [1]) }
    wait(3s)
    press_while_renaming(cleo, office, "Settle on No. 2", is_late, "Bright Copper")
    change_ink(cleo, ink_called(cleo, "Bright Copper"), "Penny", "#ad6f69")
    wait(3s)
    for tab in [anns, office] {
      expect tab.texts(css(".spotlight .feature-line"))
        == ["upright slant, fine weight, no flourishes, Penny ink"]
    }

    office.visit("/couples")
    expect office.attribute(css(".stage g"), "stroke") == "#ad6f69ff"
  })
}

test "a couple is sent an ink only while they hold a sample in it" with test_tabs {
  play(() => {
    wedding = gold_or_copper()
    (cleo, id) = (wedding.calligrapher, wedding.id)
    tabs = [wedding.first.open_tab("/"), wedding.second.open_tab("/")]
    office = cleo.open_tab("/samples")
    for label in ["Add a sample", "New ink"] { office.click(label) }
    office.type("Ink's name", "June wedding teal")
    office.type("Colour", "#12807e")
    for label in ["Add to your inks", "Add to the book"] { office.click(label) }
    wait(3s)
    usual: List<Text> = ["Gold (Not known)", "Copper (Not known)"]
    for tab in tabs {
      received = tab.received_text()
      expect received.contains("#b87333") and ink_tags(tab) == usual
      expect not received.contains("June wedding") and not received.contains("12807e")
    }

    wedding.hand_over([5])
    wait(3s)
    expect tabs.all(tab => ink_tags(tab) == usual + ["June wedding teal (Not known)"])
    cleo.send(Server.handouts.take_back(id, 5))
    wait(3s)
    expect tabs.all(tab => ink_tags(tab) == usual)
  })
}

test "a demoted calligrapher can't reach their inks, and their clients still see those they hold"
    with test_tabs {
  play(() => {
    (dev, dev_id) = invited("dev", :calligrapher)
    (wedding, teal) = (wedding_of(dev, "Ann", "Ben"), add_ink(dev, "Teal"))
    dev.send(Server.book.add(upright_in(1, teal)))
    wedding.hand_over([1])
    signed_in("admin").send(Server.people.set_role(dev_id, :client))
    demoted = signed_in("dev")
    expect ink_names(demoted) fails e and e.kind is :forbidden
    expect add_ink(demoted, "Slate") fails e and e.kind is :forbidden
    expect set_aside(demoted, [teal]) fails e and e.kind is :forbidden
    expect ink_tags(wedding.first.open_tab("/")) == ["Teal (Not known)"]
  })
}
