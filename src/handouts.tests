import test_tabs { css, role }
import server/scenarios { wait }
import ./book
import ./couples
import ./helpers { classic, correct, details_of, invited, open_report, stocked_calligrapher, wedding_of }
import ./main { play }

with scenarios

test "each couple holds their own samples, and each of those once" {
  play(() => {
    cleo = stocked_calligrapher()
    (ours, theirs) = (wedding_of(cleo, "Ann", "Ben"), wedding_of(cleo, "Cy", "Di"))
    ours.hand_over([10, 2, 3])
    theirs.hand_over([3])
    expect ours.hand_over([2]) fails e and e.message == "They already have No. 2."
    cleo.send(Server.handouts.take_back(ours.id, 3))
    expect ours.held() == [2, 10] and theirs.held() == [3]
  })
}

test "a sample that has been retired, deleted or corrected since it was shown isn't handed over" {
  play(() => {
    cleo = stocked_calligrapher()
    wedding = wedding_of(cleo, "Ann", "Ben")
    cleo.send(Server.book.set_retired(1, true))
    cleo.send(Server.book.delete(classic(2)))
    correct(cleo, 3, it => { it = classic(4).value })
    stale = [1, 2, 3].map(number => Server.handouts.hand_over(wedding.id, classic(number)))
    expect cleo.send(stale[0]) fails e and e.message == "No. 1 has been retired."
    expect cleo.send(stale[1]) fails e and e.message == "Your book has no No. 2."
    expect cleo.send(stale[2]) fails e and e.code == "changed_elsewhere"
  })
}

test "neither a client nor another calligrapher can hand a sample over or take one back" {
  play(() => {
    wedding = wedding_of(stocked_calligrapher(), "Ann", "Ben")
    wedding.hand_over([1])
    (dev, _) = invited("dev", :calligrapher)
    dev.send(Server.book.add_classics())
    for call in [
      Server.handouts.hand_over(wedding.id, classic(2)),
      Server.handouts.take_back(wedding.id, 1),
    ] {
      expect dev.send(call) fails e and e.kind is :not_found
      expect wedding.first.send(call) fails e and e.kind is :forbidden
    }
  })
}

test "a sample can't be deleted until no couple holds it" with test_tabs {
  play(() => {
    cleo = stocked_calligrapher()
    (ours, theirs) = (wedding_of(cleo, "Ann", "Ben"), wedding_of(cleo, "Cy", "Di"))
    ours.hand_over([1, 2])
    theirs.hand_over([1])
    tab = cleo.open_tab("/samples")
    expect tab.texts(css(".sample small")) == ["Handed to 2 couples", "Handed to 1 couple"]
    tab.click("Change No. 2")
    expect tab.is_visible("Retire") and not tab.is_visible("Delete")
    expect cleo.send(Server.book.delete(classic(2))) fails e and e.message.contains("retire it")

    cleo.send(Server.couples.remove(ours.id, Seen.of(details_of("Ann", "Ben"))))
    cleo.send(Server.book.delete(classic(2)))
  })
}

test "several samples are handed over together, or not at all" with test_tabs {
  play(() => {
    cleo = stocked_calligrapher()
    wedding = wedding_of(cleo, "Ann", "Ben")
    tab = open_report(wedding)
    tab.click("Hand over several")
    tab.click("Hand them over")
    expect tab.has_text(css("dialog"), "Pick at least one sample.")
    for typed in ["2", "garden"] {
      tab.type("Samples to hand over", typed)
      tab.press("enter")
    }

    tab.click("Hand them over")
    expect wedding.held() == [2, 5] and tab.count(role(:dialog)) == 0
    expect cleo.send(Server.handouts.hand_over_several(wedding.id, [1, 5])) fails e
      and e.message == "They already have No. 5."
    expect wedding.held() == [2, 5]
  })
}

test "a sample is handed over though the one before it is still being saved" with test_tabs {
  play(() => {
    wedding = wedding_of(stocked_calligrapher(), "Ann", "Ben")
    tab = open_report(wedding)
    tab.set_network(:late_reply(1500ms))
    tab.click("Hand over: No. 3")
    wait(700ms)
    tab.click("Hand over: No. 5")
    wait(10s)
    expect wedding.held() == [3, 5]
  })
}

test "a number that's typed but not yet picked isn't silently left out" with test_tabs {
  play(() => {
    wedding = wedding_of(stocked_calligrapher(), "Ann", "Ben")
    tab = open_report(wedding)
    tab.click("Hand over several")
    tab.type("Samples to hand over", "2")
    tab.press("enter")
    tab.type("Samples to hand over", "5")
    tab.press_in("Hand them over", "enter")
    expect wedding.held().is_empty()
    expect tab.has_text(css("dialog"), "“5” hasn't been picked.")
    tab.type("Samples to hand over", "")
    tab.press_in("Hand them over", "enter")
    expect wedding.held() == [2]
  })
}

test "the number of a sample that they already have doesn't pick another" with test_tabs {
  play(() => {
    wedding = wedding_of(stocked_calligrapher(), "Ann", "Ben")
    wedding.hand_over([6])
    tab = open_report(wedding)
    tab.click("Hand over several")
    tab.type("Samples to hand over", "6")
    tab.press("enter")
    tab.press_in("Hand them over", "enter")
    expect wedding.held() == [6]
    expect tab.has_text(css("dialog"), "picked. No sample that's left to hand over matches.")
  })
}

// They hold No. 6, No. 1 is retired, No. 2 is picked first, and No. 3 has numbers in its name.
test "just the numbers that were typed are handed over, or else none are" with test_tabs {
  set_time_limit(5m)
  (prefix, is_entered) = (each("", "No. "), each(true, false))
  play(() => {
    cleo = stocked_calligrapher()
    wedding = wedding_of(cleo, "Ann", "Ben")
    wedding.hand_over([6])
    cleo.send(Server.book.set_retired(1, true))
    correct(cleo, 3, it => { it.name = "12 by 17" })

    tab = open_report(wedding)
    for number in 0..=17 {
      tab.click("Hand over several")
      tab.type("Samples to hand over", "2")
      tab.press("enter")
      tab.type("Samples to hand over", "{prefix}{number}")
      if is_entered { tab.press("enter") }
      tab.press_in("Hand them over", "enter")
      if is_entered and number is 3..=5 | 7..=16 {
        expect wedding.held() == [2, 6, number].sorted()
        for handed in [2, number] { cleo.send(Server.handouts.take_back(wedding.id, handed)) }
      } else {
        expect wedding.held() == [6] and tab.has_text(css("dialog"), "hasn't been picked")
        tab.press_in("Cancel", "enter")
      }

      wait(2s)
    }
  })
}
