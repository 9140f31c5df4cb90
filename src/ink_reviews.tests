// Reviews of samples in a calligrapher's own inks. The numbered cases are the ticket's.
import calls { Edit, Seen }
import test_tabs { BrowserTab, css }
import server/scenarios { TestClient, becomes_true, wait }
import ../share/lettering { Ink, Sample, Style, Verdict }
import ./book
import ./handouts
import ./helpers {
  add_ink, bring_back, change_ink, delete_ink, ink_names, invited, open_report, set_aside,
  signed_in, style_to_letter, upright_in, verdicts_of, Wedding, wedding_of,
}
import ./main { play }
import ./people
import ./review

with scenarios, test_tabs

//   No.  Slant    Weight  Flourishes  Ink     Held
//    1   upright  fine    none        Gold    yes
//    2   upright  fine    none        Copper  yes
//    3   steep    bold    lavish      Copper
//    4   steep    bold    lavish      Gold
data Studio { wedding: Wedding, cleo: TestClient, copper: Ink, white: Ink }

fn steep_in(number: Int, ink: Ink) -> Sample {
  Sample {
    number,
    name: "",
    style: Style { slant: :steep, weight: :bold, flourishes: :lavish, ink },
  }
}

fn copper_studio() -> Studio {
  cleo = signed_in("admin")
  (copper, white) = (add_ink(cleo, "Copper"), add_ink(cleo, "White", "#ffffff"))
  book = [upright_in(1, :gold), upright_in(2, copper), steep_in(3, copper), steep_in(4, :gold)]
  for sample in book { cleo.send(Server.book.add(sample)) }
  wedding = wedding_of(cleo, "Ann", "Ben")
  cleo.send(Server.handouts.hand_over_several(wedding.id, [1, 2]))
  Studio { wedding, cleo, copper, white }
}

fn Studio.answer(self, client: TestClient, gold: Verdict, copper: Verdict) {
  client.send(Server.review.mark(@wedding.id, Seen.of(upright_in(1, :gold)), gold))
  client.send(Server.review.mark(@wedding.id, Seen.of(upright_in(2, @copper)), copper))
}

// The inks that the first findings on the screen list, with how each stands.
fn ink_tags(tab: BrowserTab) -> List<Text> {
  tab.texts(css(":is(.own-findings, .taste:first-child) .feature-map dd:last-child .tag"))
}

test "case 1: an ink of their own is blamed, and rules out its other samples, set aside or not" {
  play(() => {
    studio = copper_studio()
    studio.answer(studio.wedding.first, gold: :yes, copper: :no)
    if each(false, true) { set_aside(studio.cleo, [:gold, studio.copper]) }
    anns = studio.wedding.first.open_tab("/")
    expect anns.texts(css(".dislikes strong")) == ["Copper ink"]
    expect ink_tags(anns) == ["Gold (Cleared)", "Copper (Likely dislike)"]

    office = open_report(studio.wedding)
    office.click("Ruled out (1)")
    expect office.texts(css(".spotlight h2")) == ["No. 4"]
    expect office.texts(css(".ruled-out .sample-number")) == ["No. 3"]
    expect office.texts(css(".ruled-out .outlook")) == ["Ann likely dislikes Copper ink"]
  })
}

test "case 2: the style to letter is in the first ink in use that will do" {
  play(() => {
    studio = copper_studio()
    studio.answer(studio.wedding.first, gold: :yes, copper: :no)
    studio.answer(studio.wedding.second, gold: :no, copper: :yes)
    (cleo, tab) = (studio.cleo, open_report(studio.wedding))
    expect tab.is_visible("Ruled out (2)")
    expect style_to_letter(tab) == "upright slant, fine weight, no flourishes, black ink"
    set_aside(cleo, [:black, :walnut, :navy, :burgundy, :sage])
    expect style_to_letter(tab) == "upright slant, fine weight, no flourishes, White ink"

    set_aside(cleo, [studio.white])
    expect style_to_letter(tab) == ""
    expect tab.screen().contains("bringing an ink back would give one")
    expect not tab.screen().contains("talk it over")

    bring_back(cleo, studio.white)
    bring_back(cleo, :navy)
    expect style_to_letter(tab) == "upright slant, fine weight, no flourishes, navy ink"
  })
}

// Between them they dislike every slant.
test "a talk is advised if no ink that's set aside would give a style to letter" {
  play(() => {
    cleo = signed_in("admin")
    wedding = wedding_of(cleo, "Ann", "Ben")
    for i, slant in lettering.Slant.all {
      var sample = upright_in(i + 1, :gold)
      sample.style.slant = slant
      cleo.send(Server.book.add(sample))
      cleo.send(Server.handouts.hand_over(wedding.id, Seen.of(sample)))
      for liked, client in [copy wedding.first, copy wedding.second] {
        client.send(
          Server.review.mark(wedding.id, Seen.of(sample), if i == liked { :yes } else { :no })
        )
      }
    }

    set_aside(cleo, [:black])
    screen = open_report(wedding).screen()
    expect screen.contains("talk it over") and not screen.contains("bringing an ink back")
  })
}

test "the calligrapher's view of the findings lists the inks that are held or in use" {
  play(() => {
    studio = copper_studio()
    studio.answer(studio.wedding.first, gold: :yes, copper: :no)
    set_aside(studio.cleo, [:black, :walnut, :burgundy, :sage, studio.copper])
    expect ink_tags(open_report(studio.wedding))
      == ["Navy (Not known)", "Gold (Cleared)", "Copper (Likely dislike)", "White (Not known)"]
  })
}

test "disliked inks are shown in the list's order, and with the capitals that were typed" {
  play(() => {
    studio = copper_studio()
    (cleo, ann, id) = (studio.cleo, studio.wedding.first, studio.wedding.id)
    studio.answer(ann, gold: :yes, copper: :no)
    for i, name in ["teal", "Slate", "Ochre", "Moss"] {
      sample = upright_in(20 - i, add_ink(cleo, name))
      cleo.send(Server.book.add(sample))
      cleo.send(Server.handouts.hand_over(id, Seen.of(sample)))
      ann.send(Server.review.mark(id, Seen.of(sample), :no))
    }

    expect ann.open_tab("/").texts(css(".dislikes .as-typed"))
      == ["Copper ink", "teal ink", "Slate ink", "Ochre ink", "Moss ink"]
  })
}

test "case 3: a renamed ink in gold's color is still judged by itself" {
  play(() => {
    studio = copper_studio()
    studio.answer(studio.wedding.first, gold: :yes, copper: :no)
    anns = studio.wedding.first.open_tab("/")
    change_ink(studio.cleo, studio.copper, "Rose Copper", "#b8860b")
    expect becomes_true(10s, () => anns.texts(css(".dislikes strong")) == ["Rose Copper ink"])
    expect ink_tags(anns) == ["Gold (Cleared)", "Rose Copper (Likely dislike)"]
    expect anns.attribute(css(".sample:nth-child(2) g"), "stroke") == "#b8860bff"
  })
}

// Each press is made just before the ink is renamed and arrives after it, or is made just after.
fn press_while_renaming(studio: Studio, tab: BrowserTab, label: Str, is_late: Bool, name: Str) {
  if is_late {
    tab.set_network(:late_request(2s))
    tab.click(label)
    change_ink(studio.cleo, studio.copper, name, "#c08081")
  } else {
    change_ink(studio.cleo, studio.copper, name, "#c08081")
    expect becomes_true(10s, () => tab.screen().contains(name))
    tab.click(label)
  }

  wait(10s)
  tab.set_network(:ok)
}

test "case 3: renaming an ink stops no verdict, hand-over or settling, and shows once settled" {
  play(() => {
    (studio, is_late) = (copper_studio(), each(true, false))
    (ann, ben) = (studio.wedding.first, studio.wedding.second)
    (anns, office) = (ann.open_tab("/"), open_report(studio.wedding))
    press_while_renaming(studio, anns, "No to No. 2", is_late, "Rose Copper")
    expect verdicts_of(ann) == [none, :no]
    press_while_renaming(studio, office, "Hand over: No. 3", is_late, "Old Copper")
    expect verdicts_of(ann).size == 3

    for client in [copy ann, copy ben] { studio.answer(client, gold: :no, copper: :yes) }
    wait(3s)
    press_while_renaming(studio, office, "Settle on No. 2", is_late, "Bright Copper")
    change_ink(studio.cleo, studio.copper, "Penny", "#ad6f69")
    wait(3s)
    for tab in [anns, office] {
      expect tab.texts(css(".spotlight .feature-line"))
        == ["upright slant, fine weight, no flourishes, Penny ink"]
    }

    office.visit("/couples")
    expect office.attribute(css(".stage g"), "stroke") == "#ad6f69ff"
  })
}

test "case 5: a form whose ink is deleted keeps the rest, and isn't saved in a newer ink" {
  play(() => {
    studio = copper_studio()
    (cleo, newer) = (studio.cleo, each("Slate", "Écru"))
    expect delete_ink(cleo, studio.copper) fails e and e.message.contains("No. 2 ")
    ecru = add_ink(cleo, "Écru")
    tab = cleo.open_tab("/samples")
    tab.click("Add a sample")
    tab.type("Name, if it has one", "Linen")
    for choice in ["Steep", "Écru"] { tab.click(choice) }
    delete_ink(cleo, ecru)
    _ = add_ink(cleo, newer)
    wait(each(0s, 3s))
    tab.click("Add to the book")
    expect tab.texts(css("dialog .field-error"))
      == ["That ink is no longer in your list, so choose another."]
    expect tab.value("Number") == "5" and cleo.send(Server.book.list()).size == 4

    wait(3s)
    tab.click(newer)
    tab.click("Add to the book")
    expect tab.texts(css(".sample:last-child :is(h3, .feature-line)"))
      == ["No. 5 Linen", "steep slant, medium weight, modest flourishes, {newer} ink"]
  })
}

test "case 6: a couple is sent an ink only while they hold a sample in it" {
  play(() => {
    studio = copper_studio()
    (cleo, id) = (studio.cleo, studio.wedding.id)
    tabs = [studio.wedding.first.open_tab("/"), studio.wedding.second.open_tab("/")]
    office = cleo.open_tab("/samples")
    for label in ["Add a sample", "New ink"] { office.click(label) }
    office.type("Ink's name", "June wedding teal")
    office.type("Colour", "#12807e")
    for label in ["Add to your inks", "Add to the book"] { office.click(label) }
    wait(3s)
    usual: List<Text> = ["Gold (Not known)", "Copper (Not known)"]
    for tab in tabs {
      received = tab.received_text()
      expect received.contains("#b87333") and ink_tags(tab) == usual
      expect not received.contains("June wedding") and not received.contains("12807e")
    }

    cleo.send(Server.handouts.hand_over_several(id, [5]))
    wait(3s)
    expect tabs.all(tab => ink_tags(tab) == usual + ["June wedding teal (Not known)"])
    cleo.send(Server.handouts.take_back(id, 5))
    wait(3s)
    expect tabs.all(tab => ink_tags(tab) == usual)
  })
}

test "a demoted calligrapher can't reach their inks, and their clients still see those they hold" {
  play(() => {
    (dev, dev_id) = invited("dev", :calligrapher)
    (wedding, teal) = (wedding_of(dev, "Ann", "Ben"), add_ink(dev, "Teal"))
    dev.send(Server.book.add(upright_in(1, teal)))
    dev.send(Server.handouts.hand_over_several(wedding.id, [1]))
    signed_in("admin").send(Server.people.set_role(dev_id, :client))
    demoted = signed_in("dev")
    expect ink_names(demoted) fails e and e.kind is :forbidden
    expect add_ink(demoted, "Slate") fails e and e.kind is :forbidden
    expect set_aside(demoted, [teal]) fails e and e.kind is :forbidden
    expect ink_tags(wedding.first.open_tab("/")) == ["Teal (Not known)"]
  })
}

test "the style that's recorded keeps its ink, though that's set aside behind the dialog" {
  play(() => {
    studio = copper_studio()
    studio.answer(studio.wedding.first, gold: :yes, copper: :no)
    studio.answer(studio.wedding.second, gold: :no, copper: :yes)
    set_aside(studio.cleo, [:black, :walnut, :navy, :burgundy, :sage])
    tab = open_report(studio.wedding)
    tab.click("Record it as a sample")
    set_aside(studio.cleo, [studio.white])
    wait(3s)
    tab.click("Add to the book")
    expect studio.cleo.send(Server.book.list())[4].sample == upright_in(5, studio.white)
    expect tab.texts(css(".spotlight h2")) == ["No. 5"]
  })
}

test "if two tabs correct a sample to different inks, the second is asked which to keep" {
  play(() => {
    studio = copper_studio()
    (cleo, keeps_mine) = (studio.cleo, each(true, false))
    tab = cleo.open_tab("/samples")
    for label in ["Change No. 2", "Correct", "White"] { tab.click(label) }
    theirs = Edit.of(upright_in(2, studio.copper), upright_in(2, add_ink(cleo, "Slate")))
    _ = cleo.send(Server.book.correct(2, theirs))
    wait(3s)
    tab.click("Save")
    expect tab.has_text(css("dialog"), "This changed while you were editing.")
    tab.click(if keeps_mine { "Keep mine" } else { "Use theirs" })
    tab.click("Save")
    expect cleo.send(Server.book.list())[1].swatch.name
      == if keeps_mine { "White" } else { "Slate" }
  })
}
