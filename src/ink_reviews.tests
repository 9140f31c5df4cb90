// Reviews of samples in a calligrapher's own inks. The numbered cases are the ticket's.
import test_tabs { BrowserTab, css }
import server/scenarios { TestClient, becomes_true, wait }
import ../share/lettering { Ink }
import ./book
import ./handouts
import ./helpers {
  add_ink, change_ink, gold_or_copper, in_book, ink_called, ink_names, invited, open_report, say,
  set_aside, signed_in, upright_in, verdicts_of, wedding_of,
}
import ./main { play }
import ./people

with scenarios, test_tabs

// The inks that the first findings on the screen list, with how each stands.
fn ink_tags(tab: BrowserTab) -> List<Text> {
  tab.texts(css(":is(.own-findings, .taste:first-child) .feature-map dd:last-child .tag"))
}

test "case 1: an ink of their own is blamed, and rules out its other samples, set aside or not" {
  play(() => {
    wedding = gold_or_copper()
    cleo = wedding.calligrapher
    say(wedding.first, wedding.id, yes: [1], no: [2])
    if each(false, true) { set_aside(cleo, [:gold, ink_called(cleo, "Copper")]) }
    anns = wedding.first.open_tab("/")
    expect anns.texts(css(".dislikes strong")) == ["Copper ink"]
    expect ink_tags(anns) == ["Gold (Cleared)", "Copper (Likely dislike)"]

    office = open_report(wedding)
    office.click("Ruled out (1)")
    expect office.texts(css(".spotlight h2")) == ["No. 4"]
    expect office.texts(css(".ruled-out .sample-number")) == ["No. 3"]
    expect office.texts(css(".ruled-out .outlook")) == ["Ann likely dislikes Copper ink"]
  })
}

test "the calligrapher's view of the findings lists the inks that are held or in use" {
  play(() => {
    wedding = gold_or_copper()
    cleo = wedding.calligrapher
    say(wedding.first, wedding.id, yes: [1], no: [2])
    set_aside(cleo, [:black, :walnut, :burgundy, :sage, ink_called(cleo, "Copper")])
    expect ink_tags(open_report(wedding))
      == ["Navy (Not known)", "Gold (Cleared)", "Copper (Likely dislike)", "White (Not known)"]
  })
}

test "disliked inks are shown in the list's order, and with the capitals that were typed" {
  play(() => {
    wedding = gold_or_copper()
    (cleo, ann) = (wedding.calligrapher, wedding.first)
    say(ann, wedding.id, yes: [1], no: [2])
    for i, name in ["teal", "Slate", "Ochre", "Moss"] {
      cleo.send(Server.book.add(upright_in(20 - i, add_ink(cleo, name))))
      wedding.hand_over([20 - i])
      say(ann, wedding.id, no: [20 - i])
    }

    expect ann.open_tab("/").texts(css(".dislikes .as-typed"))
      == ["Copper ink", "teal ink", "Slate ink", "Ochre ink", "Moss ink"]
  })
}

test "case 3: a renamed ink in gold's color is still judged by itself" {
  play(() => {
    wedding = gold_or_copper()
    cleo = wedding.calligrapher
    say(wedding.first, wedding.id, yes: [1], no: [2])
    anns = wedding.first.open_tab("/")
    change_ink(cleo, ink_called(cleo, "Copper"), "Rose Copper", "#b8860b")
    expect becomes_true(10s, () => anns.texts(css(".dislikes strong")) == ["Rose Copper ink"])
    expect ink_tags(anns) == ["Gold (Cleared)", "Rose Copper (Likely dislike)"]
    expect anns.attribute(css(".sample:nth-child(2) g"), "stroke") == "#b8860bff"
  })
}

// Each press is made just before the ink is renamed and arrives after it, or is made just after.
fn press_while_renaming(cleo: TestClient, tab: BrowserTab, label: Str, is_late: Bool, name: Str) {
  copper = in_book(cleo, 2).value.style.ink
  if is_late {
    tab.set_network(:late_request(2s))
    tab.click(label)
    change_ink(cleo, copper, name, "#c08081")
  } else {
    change_ink(cleo, copper, name, "#c08081")
    expect becomes_true(10s, () => tab.screen().contains(name))
    tab.click(label)
  }

  wait(10s)
  tab.set_network(:ok)
}

test "case 3: renaming an ink stops no verdict, hand-over or settling, and shows once settled" {
  play(() => {
    (wedding, is_late) = (gold_or_copper(), each(true, false))
    (cleo, ann, ben) = (wedding.calligrapher, wedding.first, wedding.second)
    (anns, office) = (ann.open_tab("/"), open_report(wedding))
    press_while_renaming(cleo, anns, "No to No. 2", is_late, "Rose Copper")
    expect verdicts_of(ann) == [none, :no]
    press_while_renaming(cleo, office, "Hand over: No. 3", is_late, "Old Copper")
    expect verdicts_of(ann).size == 3

    for client in [copy ann, copy ben] { say(client, wedding.id, yes: [2], no: [1]) }
    wait(3s)
    press_while_renaming(cleo, office, "Settle on No. 2", is_late, "Bright Copper")
    change_ink(cleo, ink_called(cleo, "Bright Copper"), "Penny", "#ad6f69")
    wait(3s)
    for tab in [anns, office] {
      expect tab.texts(css(".spotlight .feature-line"))
        == ["upright slant, fine weight, no flourishes, Penny ink"]
    }

    office.visit("/couples")
    expect office.attribute(css(".stage g"), "stroke") == "#ad6f69ff"
  })
}

test "case 6: a couple is sent an ink only while they hold a sample in it" {
  play(() => {
    wedding = gold_or_copper()
    (cleo, id) = (wedding.calligrapher, wedding.id)
    tabs = [wedding.first.open_tab("/"), wedding.second.open_tab("/")]
    office = cleo.open_tab("/samples")
    for label in ["Add a sample", "New ink"] { office.click(label) }
    office.type("Ink's name", "June wedding teal")
    office.type("Colour", "#12807e")
    for label in ["Add to your inks", "Add to the book"] { office.click(label) }
    wait(3s)
    usual: List<Text> = ["Gold (Not known)", "Copper (Not known)"]
    for tab in tabs {
      received = tab.received_text()
      expect received.contains("#b87333") and ink_tags(tab) == usual
      expect not received.contains("June wedding") and not received.contains("12807e")
    }

    wedding.hand_over([5])
    wait(3s)
    expect tabs.all(tab => ink_tags(tab) == usual + ["June wedding teal (Not known)"])
    cleo.send(Server.handouts.take_back(id, 5))
    wait(3s)
    expect tabs.all(tab => ink_tags(tab) == usual)
  })
}

test "a demoted calligrapher can't reach their inks, and their clients still see those they hold" {
  play(() => {
    (dev, dev_id) = invited("dev", :calligrapher)
    (wedding, teal) = (wedding_of(dev, "Ann", "Ben"), add_ink(dev, "Teal"))
    dev.send(Server.book.add(upright_in(1, teal)))
    wedding.hand_over([1])
    signed_in("admin").send(Server.people.set_role(dev_id, :client))
    demoted = signed_in("dev")
    expect ink_names(demoted) fails e and e.kind is :forbidden
    expect add_ink(demoted, "Slate") fails e and e.kind is :forbidden
    expect set_aside(demoted, [teal]) fails e and e.kind is :forbidden
    expect ink_tags(wedding.first.open_tab("/")) == ["Teal (Not known)"]
  })
}
