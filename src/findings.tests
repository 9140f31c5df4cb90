// How the screens show each person's findings. taste.tests has how they're worked out.
import test_tabs { css }
import server/scenarios { becomes_true }
import ./book
import ./helpers {
  add_ink, change_ink, gold_or_copper, half_done, ink_called, ink_tags, open_report, say, set_aside,
  stocked_calligrapher, upright_in, wedding_of,
}
import ./main { play }

with scenarios, test_tabs

fn of_ann(selector: Str) -> Text { css(".taste:nth-child(1) {selector}") }

fn of_ben(selector: Str) -> Text { css(".taste:nth-child(2) {selector}") }

test "the calligrapher sees each person's dislikes, doubts and unexplained rejections" {
  play(() => {
    tab = open_report(half_done())
    expect tab.texts(css(".taste h2")) == ["Ann", "Ben"]
    expect tab.texts(css(".tally")) == ["3 yes, 2 no, 3 to mark", "4 yes, 2 no, 2 to mark"]

    expect tab.texts(of_ann(".dislikes li > *"))
      == ["gold ink", "The only uncleared feature of No. 14"]
    expect tab.texts(of_ann(".open-rejections li"))
      == ["No. 3 could be down to bold weight or no flourishes."]
    expect tab.texts(of_ann(".tag-cleared .tag-label"))
      == ["Gentle", "Steep", "Fine", "Medium", "Modest", "Black", "Walnut", "Navy"]
    expect tab.texts(of_ann(".tag-disliked .tag-label")) == ["Gold"]
    expect tab.texts(of_ann(".tag-doubted .tag-label")) == ["Bold", "None"]
    expect tab.texts(of_ann(".tag-unknown .tag-label")) == ["Upright", "Lavish", "Burgundy", "Sage"]

    expect tab.count(of_ben(".dislikes li")) == 0
    expect tab.texts(of_ben(".open-rejections li")) == [
      "No. 1 could be down to steep slant or fine weight.",
      "No. 8 is unexplained: each of its features is in a sample that got a yes.",
    ]
  })
}

test "the findings follow the verdicts as they come in" {
  play(() => {
    wedding = half_done()
    tab = open_report(wedding)
    say(wedding.first, wedding.id, yes: [2, 14], no: [8])
    expect becomes_true(
      10s,
      () => tab.texts(of_ann(".dislikes li > *"))
        == ["bold weight", "The only uncleared feature of No. 3 and No. 8"],
    )
  })
}

// ## Inks

test "a client's findings list just the inks that their couple holds" {
  play(() => {
    wedding = wedding_of(stocked_calligrapher(), "Ann", "Ben")
    wedding.hand_over([4, 6, 14])
    tab = wedding.first.open_tab("/")
    expect tab.texts(css(".feature-map dd:last-child .tag-label")) == ["Walnut", "Gold"]
  })
}

test "the calligrapher's view of the findings lists the inks that are held or in use" {
  play(() => {
    wedding = gold_or_copper()
    cleo = wedding.calligrapher
    say(wedding.first, wedding.id, yes: [1], no: [2])
    set_aside(cleo, [:black, :walnut, :burgundy, :sage, ink_called(cleo, "Copper")])
    expect ink_tags(open_report(wedding))
      == ["Navy (Not known)", "Gold (Cleared)", "Copper (Likely dislike)", "White (Not known)"]
  })
}

test "an ink of their own is blamed, and rules out its other samples, set aside or not" {
  play(() => {
    wedding = gold_or_copper()
    cleo = wedding.calligrapher
    say(wedding.first, wedding.id, yes: [1], no: [2])
    if each(false, true) { set_aside(cleo, [:gold, ink_called(cleo, "Copper")]) }
    anns = wedding.first.open_tab("/")
    expect anns.texts(css(".dislikes strong")) == ["Copper ink"]
    expect ink_tags(anns) == ["Gold (Cleared)", "Copper (Likely dislike)"]

    office = open_report(wedding)
    office.click("Ruled out (1)")
    expect office.texts(css(".spotlight h2")) == ["No. 4"]
    expect office.texts(css(".ruled-out .sample-number")) == ["No. 3"]
    expect office.texts(css(".ruled-out .outlook")) == ["Ann likely dislikes Copper ink"]
  })
}

test "a renamed ink in gold's color is still judged by itself" {
  play(() => {
    wedding = gold_or_copper()
    cleo = wedding.calligrapher
    say(wedding.first, wedding.id, yes: [1], no: [2])
    anns = wedding.first.open_tab("/")
    change_ink(cleo, ink_called(cleo, "Copper"), "Rose Copper", "#b8860b")
    expect becomes_true(10s, () => anns.texts(css(".dislikes strong")) == ["Rose Copper ink"])
    expect ink_tags(anns) == ["Gold (Cleared)", "Rose Copper (Likely dislike)"]
    expect anns.attribute(css(".sample:nth-child(2) g"), "stroke") == "#b8860bff"
  })
}

test "disliked inks are shown in the list's order, and with the capitals that were typed" {
  play(() => {
    wedding = gold_or_copper()
    (cleo, ann) = (wedding.calligrapher, wedding.first)
    say(ann, wedding.id, yes: [1], no: [2])
    for i, name in ["teal", "Slate", "Ochre", "Moss"] {
      cleo.send(Server.book.add(upright_in(20 - i, add_ink(cleo, name))))
      wedding.hand_over([20 - i])
      say(ann, wedding.id, no: [20 - i])
    }

    expect ann.open_tab("/").texts(css(".dislikes .as-typed"))
      == ["Copper ink", "teal ink", "Slate ink", "Ochre ink", "Moss ink"]
  })
}
