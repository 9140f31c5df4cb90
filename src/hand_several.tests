// The "Hand over several" dialog, and what's typed in it. site/src/hand_several.tests tries its
// search on generated books.
import test_tabs { BrowserTab, css, role }
import server/scenarios { wait }
import ../share/lettering { Sample }
import ./book
import ./handouts
import ./helpers { classic, correct, open_report, pick, stocked_calligrapher, Wedding, wedding_of }
import ./main { play }

with scenarios, test_tabs

// Ann and Ben, whose calligrapher has the classics and then samples with these names, from No. 17.
fn wedding_with(names: [Text]) -> Wedding {
  cleo = stocked_calligrapher()
  for i, name in names {
    cleo.send(Server.book.add(Sample { ..classic(1).value, number: 17 + i, name }))
  }

  wedding_of(cleo, "Ann", "Ben")
}

fn open_picker(wedding: Wedding) -> BrowserTab {
  tab = open_report(wedding)
  tab.click("Hand over several")
  tab
}

fn listed_for(tab: BrowserTab, typed: Str) -> List<Text> {
  tab.type("Samples to hand over", typed)
  tab.texts(role(:option))
}

// Types each of these and presses Enter, and then sends the form.
fn hand_over_typed(wedding: Wedding, entries: [Text]) -> BrowserTab {
  tab = open_picker(wedding)
  for typed in entries { pick(tab, "Samples to hand over", typed) }

  tab.press_in("Hand them over", "enter")
  tab
}

test "several samples are handed over together, or not at all" {
  play(() => {
    cleo = stocked_calligrapher()
    wedding = wedding_of(cleo, "Ann", "Ben")
    tab = open_picker(wedding)
    tab.click("Hand them over")
    expect tab.has_text(css("dialog"), "Pick at least one sample.")
    for typed in ["2", "garden"] {
      tab.type("Samples to hand over", typed)
      tab.press("enter")
    }

    tab.click("Hand them over")
    expect wedding.held() == [2, 5] and tab.count(role(:dialog)) == 0
    expect cleo.send(Server.handouts.hand_over_several(wedding.id, [1, 5])) fails e
      and e.message == "They already have No. 5."
    expect wedding.held() == [2, 5]
  })
}

test "a number that's typed but not yet picked isn't silently left out" {
  play(() => {
    wedding = wedding_of(stocked_calligrapher(), "Ann", "Ben")
    tab = open_picker(wedding)
    tab.type("Samples to hand over", "2")
    tab.press("enter")
    tab.type("Samples to hand over", "5")
    tab.press_in("Hand them over", "enter")
    expect wedding.held().is_empty()
    expect tab.has_text(css("dialog"), "“5” hasn't been picked.")
    tab.type("Samples to hand over", "")
    tab.press_in("Hand them over", "enter")
    expect wedding.held() == [2]
  })
}

// ## Numbers

test "the number of a sample that they already have doesn't pick another" {
  play(() => {
    wedding = wedding_of(stocked_calligrapher(), "Ann", "Ben")
    wedding.hand_over([6])
    tab = open_picker(wedding)
    tab.type("Samples to hand over", "6")
    tab.press("enter")
    tab.press_in("Hand them over", "enter")
    expect wedding.held() == [6]
    expect tab.has_text(css("dialog"), "picked. No sample that's left to hand over matches.")
  })
}

// They hold No. 6, No. 1 is retired, No. 2 is picked first, and No. 3 has numbers in its name.
test "just the numbers that were typed are handed over, or else none are" {
  set_time_limit(5m)
  (prefix, is_entered) = (each("", "No. "), each(true, false))
  play(() => {
    cleo = stocked_calligrapher()
    wedding = wedding_of(cleo, "Ann", "Ben")
    wedding.hand_over([6])
    cleo.send(Server.book.set_retired(1, true))
    correct(cleo, 3, it => { it.name = "12 by 17" })

    tab = open_report(wedding)
    for number in 0..=17 {
      tab.click("Hand over several")
      tab.type("Samples to hand over", "2")
      tab.press("enter")
      tab.type("Samples to hand over", "{prefix}{number}")
      if is_entered { tab.press("enter") }
      tab.press_in("Hand them over", "enter")
      if is_entered and number is 3..=5 | 7..=16 {
        expect wedding.held() == [2, 6, number].sorted()
        for handed in [2, number] { cleo.send(Server.handouts.take_back(wedding.id, handed)) }
      } else {
        expect wedding.held() == [6] and tab.has_text(css("dialog"), "hasn't been picked")
        tab.press_in("Cancel", "enter")
      }

      wait(2s)
    }
  })
}

test "a number in full-width digits finds only its own sample" {
  set_time_limit(2m)
  play(() => {
    wedding = wedding_with([])
    wedding.hand_over([1])
    tab = open_picker(wedding)
    expect listed_for(tab, "４") == ["No. 4 Spencerian"]
    expect listed_for(tab, "１４") == ["No. 14 Gilded italic"]
    for typed in ["1", "１", "No. １"] {
      expect listed_for(tab, typed).is_empty()
      tab.press("enter")
      tab.press_in("Hand them over", "enter")
      expect tab.has_text(css("dialog"), "“{typed}” hasn't been picked. No sample that's left")
      expect wedding.held() == [1]
    }
  })
}

// ## Names

const italics: List<Text> = ["Italic", "Brush", "Italic"]

test "a sample's whole name picks it, whatever the capitals and outer spaces" {
  (typed, number) =
    each(("Italic", 17), (" iTALIC ", 17), ("Brush", 18), ("Chancery ", 6), ("garden", 5))
  play(() => {
    wedding = wedding_with(italics)
    _ = hand_over_typed(wedding, [typed])
    expect wedding.held() == [number]
  })
}

test "the lowest sample with a whole name is listed first, and the rest follow by number" {
  play(() => {
    expect listed_for(open_picker(wedding_with(italics)), each("Italic", " iTALIC "))
      == ["No. 17 Italic", "No. 14 Gilded italic", "No. 16 Midnight italic", "No. 19 Italic"]
  })
}

test "once a sample is held or picked, its name picks the next that has it" {
  play(() => {
    wedding = wedding_with(italics)
    if each(true, false) {
      wedding.hand_over([17])
      _ = hand_over_typed(wedding, ["Italic"])
    } else {
      _ = hand_over_typed(wedding, ["Italic", "Italic"])
    }

    expect wedding.held() == [17, 19]
  })
}

test "a whole name that's a number comes before the sample with that number" {
  play(() => {
    wedding = wedding_with([])
    correct(wedding.calligrapher, 3, it => { it.name = "12" })
    tab = open_picker(wedding)
    expect listed_for(tab, "No. 12") == ["No. 12 Velvet brush"]
    expect listed_for(tab, "3") == ["No. 3 12"]
    expect listed_for(tab, "12") == ["No. 3 12", "No. 12 Velvet brush"]
    tab.press("enter")
    tab.press_in("Hand them over", "enter")
    expect wedding.held() == [3]
  })
}
