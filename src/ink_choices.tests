// Choosing an ink in the dialog that adds a sample or corrects one.
import test_tabs { BrowserTab, css, role }
import server/scenarios { wait }
import ./book
import ./helpers {
  add_ink, correct, delete_ink, gold_or_copper, ink_called, pick, set_aside, signed_in, upright_in,
}
import ./inks
import ./main { play }

with scenarios, test_tabs

const offered = ".ink-choices label"

// Opens the dialog that corrects No. 1, or else the one that adds a sample.
fn open_form(tab: BrowserTab, is_correction: Bool) {
  tab.click(if is_correction { "Change No. 1" } else { "Add a sample" })
  if is_correction { tab.click("Correct") }
}

fn save_button(is_correction: Bool) -> Str {
  if is_correction { "Save" } else { "Add to the book" }
}

test "the form offers an ink that's set aside only for a sample that has it" {
  play(() => {
    cleo = signed_in("admin")
    cleo.send(Server.book.add(upright_in(1, :black)))
    tab = cleo.open_tab("/samples/inks")
    for name in ["Black", "Sage"] {
      tab.click("Change {name}")
      tab.click(role(:menuitem, "Set aside"))
    }

    expect tab.texts(css(".inks li:has(.badge) .ink-name")) == ["Black", "Sage"]
    tab.click("Back to the book")
    tab.click("Add a sample")
    expect tab.texts(css(offered)) == ["Walnut", "Navy", "Burgundy", "Gold"]
    expect tab.is_checked("Walnut")
    tab.click("Cancel")
    tab.click("Change No. 1")
    tab.click("Correct")
    tab.click("Gold")
    expect tab.texts(css(offered)) == ["Black", "Walnut", "Navy", "Burgundy", "Gold"]
    tab.click("Cancel")

    tab.click("Your inks")
    tab.click("Change Sage")
    tab.click("Bring back")
    expect cleo.send(Server.inks.list()).in_use == [:walnut, :navy, :burgundy, :sage, :gold]
  })
}

test "an ink that's added from the form is chosen, and nothing else is lost" {
  play(() => {
    (cleo, is_correction) = (signed_in("admin"), each(false, true))
    if is_correction { cleo.send(Server.book.add(upright_in(1, :gold))) }
    tab = cleo.open_tab("/samples")
    open_form(tab, is_correction)
    tab.type("Name, if it has one", "Lagoon")
    for choice in ["Steep", "Bold", "Lavish", "New ink"] { tab.click(choice) }
    tab.press("escape")
    tab.click("New ink")
    tab.type("Ink's name", "Teal")
    tab.click("Add to your inks")
    expect tab.is_checked("Teal") and tab.count(css("dialog")) == 1
    tab.click(save_button(is_correction))
    expect tab.texts(css(".sample :is(h3, .feature-line)"))
      == ["No. 1 Lagoon", "steep slant, bold weight, lavish flourishes, Teal ink"]
  })
}

// ## Changes behind an open form

test "a form that was already open saves an ink that has since been set aside" {
  play(() => {
    cleo = signed_in("admin")
    tab = cleo.open_tab("/samples")
    tab.click("Add a sample")
    if each(true, false) { tab.click("Steep") }
    set_aside(cleo, [:black])
    wait(3s)
    expect tab.is_checked("Black")
    tab.click("Add to the book")
    expect cleo.send(Server.book.list())[0].sample.style.ink == :black
  })
}

test "a form whose ink is deleted keeps the rest, and isn't saved in a newer ink" {
  play(() => {
    (cleo, newer) = (gold_or_copper().calligrapher, each("Slate", "Écru"))
    expect delete_ink(cleo, ink_called(cleo, "Copper")) fails e and e.message.contains("No. 2 ")
    ecru = add_ink(cleo, "Écru")
    tab = cleo.open_tab("/samples")
    tab.click("Add a sample")
    tab.type("Name, if it has one", "Linen")
    for choice in ["Steep", "Écru"] { tab.click(choice) }
    delete_ink(cleo, ecru)
    _ = add_ink(cleo, newer)
    wait(each(0s, 3s))
    tab.click("Add to the book")
    expect tab.texts(css("dialog .field-error"))
      == ["That ink is no longer in your list, so choose another."]
    expect tab.value("Number") == "5" and cleo.send(Server.book.list()).size == 4

    wait(3s)
    tab.click(newer)
    tab.click("Add to the book")
    expect tab.texts(css(".sample:last-child :is(h3, .feature-line)"))
      == ["No. 5 Linen", "steep slant, medium weight, modest flourishes, {newer} ink"]
  })
}

test "if two tabs correct a sample to different inks, the second is asked which to keep" {
  play(() => {
    (cleo, keeps_mine) = (gold_or_copper().calligrapher, each(true, false))
    tab = cleo.open_tab("/samples")
    for label in ["Change No. 2", "Correct", "White"] { tab.click(label) }
    slate = add_ink(cleo, "Slate")
    correct(cleo, 2, it => { it.style.ink = slate })
    wait(3s)
    tab.click("Save")
    expect tab.has_text(css("dialog"), "This changed while you were editing.")
    tab.click(if keeps_mine { "Keep mine" } else { "Use theirs" })
    tab.click("Save")
    expect cleo.send(Server.book.list())[1].swatch.name
      == if keeps_mine { "White" } else { "Slate" }
  })
}

// ## "Find another ink"

test "in a long list an ink is found by name, and one that's only typed stops the form" {
  set_time_limit(2m)
  play(() => {
    cleo = signed_in("admin")
    for i in 0..197 { _ = add_ink(cleo, "Mix {i}") }
    for name in ["Rose Copper", "Copper"] { _ = add_ink(cleo, name) }
    set_aside(cleo, [add_ink(cleo, "Old Copper")])
    tab = cleo.open_tab("/samples")
    tab.resize(390, 800)
    tab.click("Add a sample")
    expect tab.texts(css(offered)) == ["Black"]
    save = tab.bounding_box("Add to the book")
    expect save.y + save.height <= 800.0

    tab.type("Find another ink", "copper")
    expect tab.texts(role(:option)) == ["Copper", "Rose Copper"]
    tab.press_in("Add to the book", "enter")
    expect tab.has_text(css("dialog"), "hasn't been picked")
      and cleo.send(Server.book.list()).is_empty()
    tab.type("Find another ink", "Copper")
    tab.press("enter")
    expect tab.texts(css(offered)) == ["Copper"]
    tab.click("Add to the book")
    expect cleo.send(Server.book.list()).map(it => it.swatch.name) == ["Copper"]
  })
}

test "an ink's whole name picks it, when a sample is added or corrected" {
  set_time_limit(2m)
  is_correction = each(false, true)
  play(() => {
    cleo = signed_in("admin")
    for name in ["Rosé", "Rose", "Copper", "Copper Rose", "Teal", "Plum", "Slate"] {
      _ = add_ink(cleo, name)
    }

    cleo.send(Server.book.add(upright_in(1, :black)))
    tab = cleo.open_tab("/samples")
    for (typed, name) in [
      ("Copper ", "Copper"), ("Rose", "Rose"), ("rosé", "Rosé"), (" teal ", "Teal"),
      ("Copper Rose", "Copper Rose"),
    ] {
      open_form(tab, is_correction)
      pick(tab, "Find another ink", typed)
      tab.click(save_button(is_correction))
      expect cleo.send(Server.book.list()).last()?.swatch.name == name
      wait(2s)
    }
  })
}

test "an ink that's set aside is found only for a sample that has it, and typing isn't picking" {
  set_time_limit(2m)
  play(() => {
    cleo = signed_in("admin")
    for name in ["Rosé", "Rose", "Copper", "Teal", "Plum", "Slate", "Moss", "Rust"] {
      _ = add_ink(cleo, name)
    }

    rose = ink_called(cleo, "Rose")
    cleo.send(Server.book.add(upright_in(1, rose)))
    set_aside(cleo, [rose])
    tab = cleo.open_tab("/samples")
    for is_correction in [false, true] {
      open_form(tab, is_correction)
      tab.type("Find another ink", "Rose")
      expect tab.texts(role(:option)).join(", ")
        == if is_correction { "Rose, Rosé" } else { "Rosé" }
      tab.type("Find another ink", "Teal")
      tab.press_in(save_button(is_correction), "enter")
      expect tab.has_text(
        css("dialog"),
        "“Teal” hasn't been picked. Pick an ink, or delete what you typed.",
      )
      expect cleo.send(Server.book.list()).map(it => it.sample) == [upright_in(1, rose)]
      tab.press_in("Cancel", "enter")
    }
  })
}

test "in a long list, a deleted ink is refused at the field that finds another" {
  play(() => {
    cleo = signed_in("admin")
    mixes = List.filled_by(10, i => add_ink(cleo, "Mix {i}"))
    tab = cleo.open_tab("/samples")
    tab.click("Add a sample")
    tab.type("Find another ink", "Mix 3")
    tab.press("enter")
    delete_ink(cleo, mixes[3])
    wait(3s)
    expect tab.is_visible("The ink that you chose has been deleted.")
    tab.click("Add to the book")
    expect tab.texts(css(".ink-choices .field-error"))
      == ["That ink is no longer in your list, so choose another."]
    tab.type("Find another ink", "Mix 4")
    tab.press("enter")
    tab.click("Add to the book")
    expect cleo.send(Server.book.list()).map(it => it.swatch.name) == ["Mix 4"]
  })
}
