// The fields that find a sample, an ink or a couple by what's typed.
import test_tabs { BrowserTab, css, role }
import text_search
import time
import server/scenarios { TestClient, wait }
import ../share/lettering { Sample }
import ./book
import ./couples { Details }
import ./helpers { add_ink, classic, details_of, open_report, signed_in, stocked_calligrapher, upright_in, Wedding, wedding_of }
import ./main { play }

with scenarios, test_tabs

// This goes a letter at a time, since another option may be first until the name is whole.
fn pick(tab: BrowserTab, field: Str, typed: Str) {
  var so_far = ""
  for letter in typed.chars {
    so_far.push_char(letter)
    tab.type(field, so_far)
  }

  tab.press("enter")
}

// ## Samples

// Ann and Ben, whose calligrapher has the classics and then samples with these names, from No. 17.
fn wedding_with(names: [Text]) -> Wedding {
  cleo = stocked_calligrapher()
  for i, name in names {
    cleo.send(Server.book.add(Sample { ..classic(1).value, number: 17 + i, name }))
  }

  wedding_of(cleo, "Ann", "Ben")
}

fn open_picker(wedding: Wedding) -> BrowserTab {
  tab = open_report(wedding)
  tab.click("Hand over several")
  tab
}

fn listed_for(tab: BrowserTab, typed: Str) -> List<Text> {
  tab.type("Samples to hand over", typed)
  tab.texts(role(:option))
}

// Types each of these and presses Enter, and then sends the form.
fn hand_over_typed(wedding: Wedding, entries: [Text]) -> BrowserTab {
  tab = open_picker(wedding)
  for typed in entries { pick(tab, "Samples to hand over", typed) }

  tab.press_in("Hand them over", "enter")
  tab
}

const italics: List<Text> = ["Italic", "Brush", "Italic"]

test "a sample's whole name picks it, whatever the capitals and outer spaces" {
  (typed, number) =
    each(("Italic", 17), (" iTALIC ", 17), ("Brush", 18), ("Chancery ", 6), ("garden", 5))
  play(() => {
    wedding = wedding_with(italics)
    _ = hand_over_typed(wedding, [typed])
    expect wedding.held() == [number]
  })
}

test "the lowest sample with a whole name is listed first, and the rest follow by number" {
  play(() => {
    expect listed_for(open_picker(wedding_with(italics)), each("Italic", " iTALIC "))
      == ["No. 17 Italic", "No. 14 Gilded italic", "No. 16 Midnight italic", "No. 19 Italic"]
  })
}

test "once a sample is held or picked, its name picks the next that has it" {
  play(() => {
    wedding = wedding_with(italics)
    if each(true, false) {
      wedding.hand_over([17])
      _ = hand_over_typed(wedding, ["Italic"])
    } else {
      _ = hand_over_typed(wedding, ["Italic", "Italic"])
    }

    expect wedding.held() == [17, 19]
  })
}

test "a number in full-width digits finds only its own sample" {
  set_time_limit(2m)
  play(() => {
    wedding = wedding_with([])
    wedding.hand_over([1])
    tab = open_picker(wedding)
    expect listed_for(tab, "４") == ["No. 4 Spencerian"]
    expect listed_for(tab, "１４") == ["No. 14 Gilded italic"]
    for typed in ["1", "１", "No. １"] {
      expect listed_for(tab, typed).is_empty()
      tab.press("enter")
      tab.press_in("Hand them over", "enter")
      expect tab.has_text(css("dialog"), "“{typed}” hasn't been picked. No sample that's left")
      expect wedding.held() == [1]
    }
  })
}

// ## Inks

test "an ink's whole name picks it, when a sample is added or corrected" {
  set_time_limit(2m)
  is_correction = each(false, true)
  play(() => {
    cleo = signed_in("admin")
    for name in ["Rosé", "Rose", "Copper", "Copper Rose", "Teal", "Plum", "Slate"] {
      _ = add_ink(cleo, name)
    }

    cleo.send(Server.book.add(upright_in(1, :black)))
    tab = cleo.open_tab("/samples")
    for (typed, name) in [
      ("Copper ", "Copper"), ("Rose", "Rose"), ("rosé", "Rosé"), (" teal ", "Teal"),
      ("Copper Rose", "Copper Rose"),
    ] {
      tab.click(if is_correction { "Change No. 1" } else { "Add a sample" })
      if is_correction { tab.click("Correct") }
      pick(tab, "Find another ink", typed)
      tab.click(if is_correction { "Save" } else { "Add to the book" })
      expect cleo.send(Server.book.list()).last()?.swatch.name == name
      wait(2s)
    }
  })
}

// ## Couples

// A calligrapher with a couple at each stage, who weren't added in the stages' order.
fn four_stages() -> TestClient {
  cleo = stocked_calligrapher()
  wedding_of(cleo, "Eve", "Fay").hand_over([1])
  settled = wedding_of(cleo, "Gus", "Hal")
  settled.hand_over([4])
  settled.settle_on(4)
  _ = wedding_of(cleo, "Cy", "Di")
  matched = wedding_of(cleo, "Ann", "Ben")
  matched.hand_over([6])
  matched.both_say_yes([6])
  cleo
}

fn couples_found(tab: BrowserTab, typed: Str) -> List<Text> {
  tab.type("Search", typed)
  wait(1s)
  tab.texts(css(".couple-link"))
}

test "a stage is found by the words that are shown, and by no others" {
  play(() => {
    tab = four_stages().open_tab("/couples")
    expect couples_found(tab, "Both like") == ["Ann & Ben"]
    expect couples_found(tab, "Nothing handed over") == ["Cy & Di"]
    for typed in ["Still looking", "Eve"] { expect couples_found(tab, typed) == ["Eve & Fay"] }
    for typed in ["Settled on", "No. 4"] { expect couples_found(tab, typed) == ["Gus & Hal"] }
    for typed in ["matched", "new"] { expect couples_found(tab, typed).is_empty() }
    expect couples_found(tab, "") == ["Ann & Ben", "Cy & Di", "Eve & Fay", "Gus & Hal"]
  })
}

fn rows_of(tab: BrowserTab) -> List<Text> {
  List.filled_by(
    tab.count(css(".couple-link")),
    i => tab.texts(css("tbody tr:nth-child({i + 1}) > *")).join(" "),
  )
}

// The words come from the screen, so this covers any column that's added or reworded.
test "each word in the table finds just the couples whose rows show it" {
  set_time_limit(2m)
  play(() => {
    cleo = four_stages()
    dated = [("Ivy", "Jo", "2027-02-14"), ("Kit", "Lou", "2027-06-12")]
    for (first, second, day) in dated {
      details = Details { ..details_of(first, second), wedding: time.Date.parse(day) }
      _ = cleo.send(Server.couples.add(details))
    }

    tab = cleo.open_tab("/couples")
    rows = rows_of(tab)
    expect rows.size == 6
    for word in Set.of(rows.join(" ").words().list()) {
      // The table also finds a date in figures, so "6" finds a wedding in June.
      showing = rows.filter(
        row => text_search.contains(row, word)
          or dated.any(((first, _, day)) => row.starts_with(first) and day.contains(word))
      )
      _ = couples_found(tab, word)
      expect (word, rows_of(tab)) == (word, showing)
    }
  })
}
