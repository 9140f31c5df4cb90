import test_tabs { css }
import server/scenarios { wait }
import ./book
import ./couples
import ./helpers {
  classic, correct, details_of, invited, open_report, stocked_calligrapher, wedding_of,
}
import ./main { play }

with scenarios

test "each couple holds their own samples, and each of those once" {
  play(() => {
    cleo = stocked_calligrapher()
    (ours, theirs) = (wedding_of(cleo, "Ann", "Ben"), wedding_of(cleo, "Cy", "Di"))
    ours.hand_over([10, 2, 3])
    theirs.hand_over([3])
    expect ours.hand_over([2]) fails e and e.message == "They already have No. 2."
    cleo.send(Server.handouts.take_back(ours.id, 3))
    expect ours.held() == [2, 10] and theirs.held() == [3]
  })
}

test "a sample that has been retired, deleted or corrected since it was shown isn't handed over" {
  play(() => {
    cleo = stocked_calligrapher()
    wedding = wedding_of(cleo, "Ann", "Ben")
    cleo.send(Server.book.set_retired(1, true))
    cleo.send(Server.book.delete(classic(2)))
    correct(cleo, 3, it => { it = classic(4).value })
    stale = [1, 2, 3].map(number => Server.handouts.hand_over(wedding.id, classic(number)))
    expect cleo.send(stale[0]) fails e and e.message == "No. 1 has been retired."
    expect cleo.send(stale[1]) fails e and e.message == "Your book has no No. 2."
    expect cleo.send(stale[2]) fails e and e.code == "changed_elsewhere"
  })
}

test "neither a client nor another calligrapher can hand a sample over or take one back" {
  play(() => {
    wedding = wedding_of(stocked_calligrapher(), "Ann", "Ben")
    wedding.hand_over([1])
    (dev, _) = invited("dev", :calligrapher)
    dev.send(Server.book.add_classics())
    for call in [
      Server.handouts.hand_over(wedding.id, classic(2)),
      Server.handouts.take_back(wedding.id, 1),
    ] {
      expect dev.send(call) fails e and e.kind is :not_found
      expect wedding.first.send(call) fails e and e.kind is :forbidden
    }
  })
}

test "a sample can't be deleted until no couple holds it" with test_tabs {
  play(() => {
    cleo = stocked_calligrapher()
    (ours, theirs) = (wedding_of(cleo, "Ann", "Ben"), wedding_of(cleo, "Cy", "Di"))
    ours.hand_over([1, 2])
    theirs.hand_over([1])
    tab = cleo.open_tab("/samples")
    expect tab.texts(css(".sample small")) == ["Handed to 2 couples", "Handed to 1 couple"]
    tab.click("Change No. 2")
    expect tab.is_visible("Retire") and not tab.is_visible("Delete")
    expect cleo.send(Server.book.delete(classic(2))) fails e and e.message.contains("retire it")

    cleo.send(Server.couples.remove(ours.id, Seen.of(details_of("Ann", "Ben"))))
    cleo.send(Server.book.delete(classic(2)))
  })
}

test "a sample is handed over though the one before it is still being saved" with test_tabs {
  play(() => {
    wedding = wedding_of(stocked_calligrapher(), "Ann", "Ben")
    tab = open_report(wedding)
    tab.set_network(:late_reply(1500ms))
    tab.click("Hand over: No. 3")
    wait(700ms)
    tab.click("Hand over: No. 5")
    wait(10s)
    expect wedding.held() == [3, 5]
  })
}
