// The samples on a couple's screen: those handed over, those still to show and those ruled out.
import test_tabs { css, role }
import server/scenarios
import ../share/lettering { Style }
import ./book
import ./helpers { half_done, open_report, say, stocked_calligrapher, wedding_of }
import ./main { play }

with scenarios, test_tabs

test "the table gives each verdict its reason, and only an unmarked sample can be taken back" {
  play(() => {
    tab = open_report(half_done())
    tab.click("Handed over (8)")
    expect tab.texts(css(".handed .sample-number"))
      == ["No. 1", "No. 2", "No. 3", "No. 6", "No. 7", "No. 8", "No. 9", "No. 14"]
    expect tab.texts(css(".handed thead th"))[..3] == ["Sample", "Ann", "Ben"]
    waiting = "Not marked yet"
    expect tab.texts(css(".handed td:nth-child(2) .verdict-cell > *")) == [
      "Yes", waiting, "No", "Could be bold weight or no flourishes", "Yes", waiting, waiting, "Yes",
      "No", "Down to gold ink",
    ]
    expect tab.texts(css(".handed td:nth-child(3) .verdict-cell > *")) == [
      "No",
      "Could be steep slant or fine weight",
      "Yes",
      "Yes",
      "Yes",
      waiting,
      "No",
      "Unexplained",
      waiting,
      "Yes",
    ]

    expect tab.count(css(".handed td button")) == 1
    tab.click("Take back No. 7")
    expect tab.count(css(".handed .sample-number")) == 7
  })
}

test "the table is sorted by the verdicts of whoever's name is pressed" {
  (name, order) = each(("Ann", [1, 6, 9, 3, 14, 2, 7, 8]), ("Ben", [2, 3, 6, 14, 1, 8, 7, 9]))
  play(() => {
    tab = open_report(half_done())
    tab.click("Handed over (8)")
    tab.click(css(".handed th button", text: name))
    expect tab.texts(css(".handed .sample-number")) == order.map(number => "No. {number}")
  })
}

// Nos. 4 and 11 are gold. The rest go by their doubts, and then by their clearances: 12 and 5 have
// five each, and 5 comes first since they haven't seen its sage ink.
test "the unseen samples that avoid every dislike are listed, with the best one next" {
  play(() => {
    tab = open_report(half_done())
    expect tab.texts(role(:tab)) == ["Still to show (6)", "Ruled out (2)", "Handed over (8)"]
    expect tab.texts(css(".spotlight h2")) == ["No. 16 Midnight italic"]
    expect tab.texts(css(".fitting .sample-number"))
      == ["No. 16", "No. 5", "No. 12", "No. 10", "No. 15", "No. 13"]
    expect tab.texts(css(".fitting .outlook")) == [
      "Both have cleared every feature",
      "In doubt: fine weight",
      "In doubt: bold weight",
      "In doubt: steep slant and no flourishes",
      "In doubt: steep slant and bold weight",
      "In doubt: fine weight and no flourishes",
    ]

    tab.click("Ruled out (2)")
    expect tab.texts(css(".ruled-out .sample-number")) == ["No. 4", "No. 11"]
    expect tab.texts(css(".ruled-out .outlook"))
      == ["Ann likely dislikes gold ink", "Ann likely dislikes gold ink"]
  })
}

// Ben's no to No. 5 can only be down to sage ink. Ann's to No. 11 could be its upright slant, its
// lavish flourishes or its gold ink, and No. 17 has all three.
test "a sample that repeats a rejection is flagged, and each dislike is put down to its owner" {
  play(() => {
    wedding = wedding_of(stocked_calligrapher(), "Ann", "Ben")
    wedding.hand_over([1, 5, 6, 9, 11])
    say(wedding.first, wedding.id, yes: [1, 6], no: [11])
    say(wedding.second, wedding.id, yes: [6, 9], no: [5])
    upright_gold = Style { slant: :upright, weight: :fine, flourishes: :lavish, ink: :gold }
    wedding.calligrapher.send(Server.book.add(Sample { number: 17, name: "", style: upright_gold }))

    tab = open_report(wedding)
    expect tab.texts(css(".fitting .sample-number")).last() == "No. 17"
    expect tab.texts(css(".fitting .outlook")).last() == "Likely to get the same no as No. 11"

    // Ben has cleared the navy ink of No. 16, but Ann hasn't.
    expect tab.texts(css(".spotlight h2")) == ["No. 16 Midnight italic"]
    expect tab.texts(css(".spotlight .outlook")) == ["Nothing counts against it"]

    tab.click("Ruled out (1)")
    expect tab.texts(css(".ruled-out .outlook")) == ["Ben likely dislikes sage ink"]
    tab.click("Hand over anyway: No. 13")
    expect tab.is_visible("Nothing has been ruled out.")
  })
}

test "handing over the next sample brings up the one after, and a retired one is passed over" {
  play(() => {
    wedding = half_done()
    wedding.calligrapher.send(Server.book.set_retired(5, true))
    tab = open_report(wedding)
    tab.click("Hand this one over: No. 16")
    expect tab.is_visible("They can now mark No. 16.")
    expect tab.texts(css(".spotlight h2")) == ["No. 12 Velvet brush"]
    expect tab.texts(css(".spotlight dt")) == ["Ann", "Ben"]
    expect tab.texts(css(".spotlight dd:nth-of-type(1) .tag")) == [
      "gentle slant (Cleared)",
      "bold weight (In doubt)",
      "modest flourishes (Cleared)",
      "burgundy ink (Not known)",
    ]
    expect tab.texts(css(".spotlight dd:nth-of-type(2) .tag-cleared .tag-label"))
      == ["gentle slant", "bold weight", "modest flourishes"]
    expect tab.texts(role(:tab)) == ["Still to show (4)", "Ruled out (2)", "Handed over (9)"]
  })
}
