// The table on the Couples screen, and its search.
import calls { Edit }
import test_tabs { BrowserTab, css }
import text_search
import time
import server/scenarios { TestClient, wait }
import ./couples { Details }
import ./helpers { details_of, half_done, say, stocked_calligrapher, wedding_of }
import ./main { play }

with scenarios, test_tabs

fn column(tab: BrowserTab, position: Int) -> List<Text> {
  tab.texts(css("tbody tr > :nth-child({position})"))
}

test "the list says where each couple has got to, with those who need attention first" {
  play(() => {
    wedding = half_done()
    cleo = wedding.calligrapher
    (done, looking) = (wedding_of(cleo, "Cy", "Di"), wedding_of(cleo, "Ed", "Flo"))
    done.hand_over([4, 5])
    done.both_say_yes([4])
    done.settle_on(5)
    looking.hand_over([1])
    say(looking.first, looking.id, yes: [1])
    past = Details { ..details_of("Cy", "Di"), wedding: time.Date.parse("2027-02-14") }
    _ = cleo.send(Server.couples.update(done.id, Edit.of(details_of("Cy", "Di"), past)))
    _ = cleo.send(Server.couples.add(Details {
      ..details_of("Gus", "Hal"),
      wedding: time.Date.parse("2027-03-01"),
    }))

    tab = cleo.open_tab("/")
    expect column(tab, 1) == ["Ann & Ben", "Gus & Hal", "Ed & Flo", "Cy & Di"]
    expect column(tab, 2) == ["Not set", "Mar 1, 2027", "Not set", "Feb 14, 2027 (past)"]
    expect column(tab, 3)
      == ["Both like No. 6", "Nothing handed over", "Still looking", "Settled on No. 5"]
    expect column(tab, 4) == ["Ann (3), Ben (2)", "Nobody", "Flo (1)", "Nobody"]
    expect column(tab, 5) == ["8", "0", "1", "2"]
    tab.click("Ed & Flo")
    expect tab.address() == "/couples/{looking.id}"
  })
}

test "a row lists its matches by number, and waits for nobody once they're settled" {
  play(() => {
    wedding = wedding_of(stocked_calligrapher(), "Ann", "Ben")
    wedding.hand_over([6, 1, 2])
    wedding.both_say_yes([6, 1])
    say(wedding.first, wedding.id, no: [2])
    tab = wedding.calligrapher.open_tab("/couples")
    expect [3, 4, 5].flat_map(it => column(tab, it))
      == ["Both like No. 1 and No. 6", "Ben (1)", "3"]
    wedding.settle_on(6)
    wait(3s)
    expect [3, 4, 5].flat_map(it => column(tab, it)) == ["Settled on No. 6", "Nobody", "3"]
  })
}

// ## The search

// A calligrapher with a couple at each stage, who weren't added in the stages' order.
fn four_stages() -> TestClient {
  cleo = stocked_calligrapher()
  wedding_of(cleo, "Eve", "Fay").hand_over([1])
  settled = wedding_of(cleo, "Gus", "Hal")
  settled.hand_over([4])
  settled.settle_on(4)
  _ = wedding_of(cleo, "Cy", "Di")
  matched = wedding_of(cleo, "Ann", "Ben")
  matched.hand_over([6])
  matched.both_say_yes([6])
  cleo
}

fn couples_found(tab: BrowserTab, typed: Str) -> List<Text> {
  tab.type("Search", typed)
  wait(1s)
  tab.texts(css(".couple-link"))
}

test "a stage is found by the words that are shown, and by no others" {
  play(() => {
    tab = four_stages().open_tab("/couples")
    expect couples_found(tab, "Both like") == ["Ann & Ben"]
    expect couples_found(tab, "Nothing handed over") == ["Cy & Di"]
    for typed in ["Still looking", "Eve"] { expect couples_found(tab, typed) == ["Eve & Fay"] }
    for typed in ["Settled on", "No. 4"] { expect couples_found(tab, typed) == ["Gus & Hal"] }
    for typed in ["matched", "new"] { expect couples_found(tab, typed).is_empty() }
    expect couples_found(tab, "") == ["Ann & Ben", "Cy & Di", "Eve & Fay", "Gus & Hal"]
  })
}

fn rows_of(tab: BrowserTab) -> List<Text> {
  List.filled_by(
    tab.count(css(".couple-link")),
    i => tab.texts(css("tbody tr:nth-child({i + 1}) > *")).join(" "),
  )
}

// The words come from the screen, so this covers any column that's added or reworded.
test "each word in the table finds just the couples whose rows show it" {
  set_time_limit(2m)
  play(() => {
    cleo = four_stages()
    dated = [("Ivy", "Jo", "2027-02-14"), ("Kit", "Lou", "2027-06-12")]
    for (first, second, day) in dated {
      details = Details { ..details_of(first, second), wedding: time.Date.parse(day) }
      _ = cleo.send(Server.couples.add(details))
    }

    tab = cleo.open_tab("/couples")
    rows = rows_of(tab)
    expect rows.size == 6
    for word in Set.of(rows.join(" ").words().list()) {
      // The table also finds a date in figures, so "6" finds a wedding in June.
      showing = rows.filter(
        row => text_search.contains(row, word)
          or dated.any(((first, _, day)) => row.starts_with(first) and day.contains(word))
      )
      _ = couples_found(tab, word)
      expect (word, rows_of(tab)) == (word, showing)
    }
  })
}
