// The field that finds a couple by what's typed.
import test_tabs { BrowserTab, css }
import text_search
import time
import server/scenarios { TestClient, wait }
import ./couples { Details }
import ./helpers { details_of, stocked_calligrapher, wedding_of }
import ./main { play }

with scenarios, test_tabs

// A calligrapher with a couple at each stage, who weren't added in the stages' order.
fn four_stages() -> TestClient {
  cleo = stocked_calligrapher()
  wedding_of(cleo, "Eve", "Fay").hand_over([1])
  settled = wedding_of(cleo, "Gus", "Hal")
  settled.hand_over([4])
  settled.settle_on(4)
  _ = wedding_of(cleo, "Cy", "Di")
  matched = wedding_of(cleo, "Ann", "Ben")
  matched.hand_over([6])
  matched.both_say_yes([6])
  cleo
}

fn couples_found(tab: BrowserTab, typed: Str) -> List<Text> {
  tab.type("Search", typed)
  wait(1s)
  tab.texts(css(".couple-link"))
}

test "a stage is found by the words that are shown, and by no others" {
  play(() => {
    tab = four_stages().open_tab("/couples")
    expect couples_found(tab, "Both like") == ["Ann & Ben"]
    expect couples_found(tab, "Nothing handed over") == ["Cy & Di"]
    for typed in ["Still looking", "Eve"] { expect couples_found(tab, typed) == ["Eve & Fay"] }
    for typed in ["Settled on", "No. 4"] { expect couples_found(tab, typed) == ["Gus & Hal"] }
    for typed in ["matched", "new"] { expect couples_found(tab, typed).is_empty() }
    expect couples_found(tab, "") == ["Ann & Ben", "Cy & Di", "Eve & Fay", "Gus & Hal"]
  })
}

fn rows_of(tab: BrowserTab) -> List<Text> {
  List.filled_by(
    tab.count(css(".couple-link")),
    i => tab.texts(css("tbody tr:nth-child({i + 1}) > *")).join(" "),
  )
}

// The words come from the screen, so this covers any column that's added or reworded.
test "each word in the table finds just the couples whose rows show it" {
  set_time_limit(2m)
  play(() => {
    cleo = four_stages()
    dated = [("Ivy", "Jo", "2027-02-14"), ("Kit", "Lou", "2027-06-12")]
    for (first, second, day) in dated {
      details = Details { ..details_of(first, second), wedding: time.Date.parse(day) }
      _ = cleo.send(Server.couples.add(details))
    }

    tab = cleo.open_tab("/couples")
    rows = rows_of(tab)
    expect rows.size == 6
    for word in Set.of(rows.join(" ").words().list()) {
      // The table also finds a date in figures, so "6" finds a wedding in June.
      showing = rows.filter(
        row => text_search.contains(row, word)
          or dated.any(((first, _, day)) => row.starts_with(first) and day.contains(word))
      )
      _ = couples_found(tab, word)
      expect (word, rows_of(tab)) == (word, showing)
    }
  })
}
