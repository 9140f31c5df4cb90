// Checks that pale inks can be seen, and that long names fit on a phone.
import calls { Edit }
import test_tabs { BrowserTab, css }
import server/scenarios { wait }
import ../share/lettering { Sample }
import ./account
import ./book
import ./couples
import ./helpers {
  add_ink, add_samples, details_of, say, set_aside, signed_in, upright_in, Wedding, wedding_of,
}
import ./main { play }

with scenarios, test_tabs

const long_ink = "W".repeat(24)

// Every sample is pure white, and every name is one word that's as long as it can be. Both like
// No. 1, Ann dislikes the ink of Nos. 2 and 4, Ben doubts that of No. 3, and No. 5 is next.
fn white_wedding() -> Wedding {
  cleo = signed_in("admin")
  inks = ["W", "M", "O"].map(letter => add_ink(cleo, letter.repeat(24), "#ffffff"))
  set_aside(cleo, lettering.standard_inks)
  var book = List.filled_by(5, i => upright_in(i + 1, inks[[0, 1, 2, 1, 0][i]]))
  book[2].style.slant = :steep
  add_samples(cleo, book.map(sample => Sample { ..sample, name: "N".repeat(40) }))

  wedding = wedding_of(cleo, "Ann", "Ben")
  var details = details_of("Ann", "Ben")
  details.first.name = "A".repeat(100)
  details.second.name = "B".repeat(100)
  _ = cleo.send(Server.couples.update(wedding.id, Edit.of(details_of("Ann", "Ben"), details)))
  _ = cleo.send(Server.account.rename(Edit.of("Admin", "C".repeat(100))))
  wedding.hand_over([1, 2, 3])
  say(wedding.first, wedding.id, yes: [1], no: [2])
  say(wedding.second, wedding.id, yes: [1], no: [3])
  wedding
}

// Calls `look` on each screen and dialog that shows an ink or a person.
fn tour(wedding: Wedding, look: fn(BrowserTab, Str)) {
  (office, anns) = (wedding.calligrapher.open_tab("/couples"), wedding.first.open_tab("/review"))
  for tab in [copy office, copy anns] { tab.resize(360, 740) }
  look(anns, "review")
  look(office, "couples")
  office.visit("/couples/{wedding.id}")
  look(office, "report")
  for pile in ["Ruled out (1)", "Handed over (3)"] {
    office.click(pile)
    look(office, pile)
  }

  office.click("Change this couple")
  office.click("Remove this couple")
  look(office, "remove")
  office.press("escape")
  wedding.calligrapher.send(Server.book.set_retired(1, true))
  wait(3s)
  office.click("Settle on No. 1")
  look(office, "retired")
  office.click("Settle anyway")
  wait(3s)
  look(office, "settled")
  look(anns, "review-settled")
  for address in ["/people", "/account", "/samples/inks", "/samples"] {
    office.visit(address)
    look(office, address)
  }

  office.click("Add a sample")
  look(office, "form")
  office.press("escape")
  office.visit("/samples/inks")
  office.click("Change {long_ink}")
  office.click("Rename or recolour")
  look(office, "ink-form")
}

test "a white sample is drawn on dark paper, on every screen" {
  set_time_limit(2m)
  play(() => {
    var drawn = 0
    tour(white_wedding(), (tab, screen) => {
      drawn += tab.count(css(".sketch"))
      expect (screen, tab.count(css(".sketch:not(.pale)"))) == (screen, 0)
    })

    expect drawn >= 20
  })
}

test "long names of inks and people wrap on a phone" {
  set_time_limit(5m)
  play(() => {
    tour(white_wedding(), (tab, screen) => {
      parts = css(":is(main, dialog) :is(h1, h2, h3, p, dt, li, td, small, .tag, label, button)")
      expect (screen, tab.bounding_boxes(parts).count(it => it.x + it.width > 360.0)) == (screen, 0)
      expect (screen, tab.overflows_horizontally(css("html"))) == (screen, false)
    })
  })
}
