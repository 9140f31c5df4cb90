// Withdrawing a sample from every couple at once.
import calls { Seen }
import tasks
import test_tabs { BrowserTab, css, role }
import server/scenarios { TestClient, anonymous, checkpoint, kill, start, wait }
import ../share/lettering { Verdict }
import ./book { Withdrawal }
import ./handouts
import ./helpers {
  add_ink, classic, correct, delete_ink, invited, open_report, say, signed_in, stocked_calligrapher,
  upright_in, verdicts_of, Wedding, wedding_of,
}
import ./inks
import ./main { play }
import ./overview { Report }
import ./people
import ./review

with scenarios

data Couples { cleo: TestClient, cleo_id: Text, a: Wedding, b: Wedding, c: Wedding }

// Cleo has the classics. Couple A holds Nos. 1 and 4, B holds No. 4, and C holds No. 1.
fn three_couples() -> Couples {
  (cleo, cleo_id) = invited("cleo", :calligrapher)
  cleo.send(Server.book.add_classics())
  a = wedding_of(cleo, "Ann", "Ben")
  b = wedding_of(cleo, "Cy", "Di")
  c = wedding_of(cleo, "Eve", "Flo")
  a.hand_over([1, 4])
  b.hand_over([4])
  c.hand_over([1])
  Couples { cleo, cleo_id, a, b, c }
}

fn Couples.withdraw(self, number: Int) -> Withdrawal {
  @cleo.send(Server.book.withdraw(classic(number)))
}

fn Couples.reports(self) -> List<Report> { [@a.report(), @b.report(), @c.report()] }

fn Couples.held(self) -> List<List<Int>> { [@a.held(), @b.held(), @c.held()] }

fn Couples.retired(self) -> List<Int> {
  @cleo.send(Server.book.list()).filter(it => it.is_retired).map(it => it.sample.number)
}

test "a withdrawal retires a sample and takes it back, sends no mail, and lasts" {
  play(() => {
    (couples, since) = (three_couples(), checkpoint())
    expect couples.withdraw(4) == Withdrawal { taken_from: 2, kept_by: 0 }
    wait(1m)
    expect since.outgoing_calls("MAIL").is_empty()
    kill()
    start([])
    expect couples.held() == [[1], [], [1]] and couples.retired() == [4]
  })
}

test "a withdrawn sample is offered to nobody, and bringing it back hands it to nobody" {
  play(() => {
    couples = three_couples()
    _ = couples.withdraw(4)
    for report in couples.reports() {
      expect not report.shortlist.fitting.any(it => it.sample.number == 4)
      expect report.shortlist.ruled_out.is_empty()
    }

    couples.cleo.send(Server.book.set_retired(4, false))
    expect couples.held() == [[1], [], [1]]
    for report in couples.reports() {
      expect report.shortlist.fitting.any(it => it.sample.number == 4)
    }
  })
}

test "a settled couple loses a sample that they haven't marked, and stays as it was" {
  play(() => {
    couples = three_couples()
    couples.a.settle_on(1)
    before = couples.reports()[0]
    expect couples.withdraw(4) == Withdrawal { taken_from: 2, kept_by: 0 }
    after = couples.reports()[0]
    expect couples.held() == [[1], [], [1]] and after.chosen?.number == 1
    expect after.first == before.first and after.second == before.second
  })
}

test "a couple keeps a sample for as long as either of them has a verdict on it" {
  play(() => {
    couples = three_couples()
    client = if each(true, false) { couples.a.first } else { couples.a.second }
    client.send(Server.review.mark(couples.a.id, classic(4), each(Verdict.all)))
    before = couples.reports()[0]
    expect couples.withdraw(4) == Withdrawal { taken_from: 1, kept_by: 1 }
    expect couples.held() == [[1, 4], [], [1]] and couples.retired() == [4]
    expect couples.reports()[0] == Report { ..before, retired: [4] }

    client.send(Server.review.mark(couples.a.id, classic(4), none))
    expect couples.withdraw(4) == Withdrawal { taken_from: 1, kept_by: 0 }
    expect couples.held() == [[1], [], [1]]
  })
}

test "a couple keeps the sample that they're settled on" {
  play(() => {
    couples = three_couples()
    couples.b.settle_on(4)
    expect couples.withdraw(4) == Withdrawal { taken_from: 1, kept_by: 1 }
    expect couples.held() == [[1], [4], [1]] and couples.reports()[1].chosen?.number == 4
  })
}

test "a sample that has been corrected or deleted since it was shown isn't withdrawn" {
  play(() => {
    couples = three_couples()
    correct(couples.cleo, 4, it => { it.style.ink = :navy })
    couples.cleo.send(Server.book.delete(classic(2)))
    expect couples.withdraw(4) fails e and e.code == "changed_elsewhere"
    expect couples.withdraw(2) fails e and e.message == "Your book has no No. 2."
    expect couples.held() == [[1, 4], [4], [1]] and couples.retired().is_empty()
  })
}

test "a withdrawn sample's ink is no longer sent to the couple, and stays in the list" {
  play(() => {
    Couples { cleo, a, .. } = three_couples()
    copper = add_ink(cleo, "Copper")
    seen = Seen.of(upright_in(17, copper))
    replies_before = [a.first, a.second].map(it => it.send(Server.review.mine()))
    cleo.send(Server.book.add(seen.value))
    a.hand_over([17])
    traces: List<Text> = [`"Copper"`, "#b87333"]  // The quotes leave out No. 1, Copperplate.
    expect traces.all(it => a.first.post_call(Server.review.mine()).body.contains(it))

    expect cleo.send(Server.book.withdraw(seen)).taken_from == 1
    expect [a.first, a.second].map(it => it.send(Server.review.mine())) == replies_before
    expect not traces.any(it => a.first.post_call(Server.review.mine()).body.contains(it))
    expect cleo.send(Server.inks.list()).in_use.has(copper)
    expect delete_ink(cleo, copper) fails e and e.message.contains("No. 17")
  })
}

test "an admin withdraws their own No. 4, and not another calligrapher's" {
  play(() => {
    (couples, admin) = (three_couples(), stocked_calligrapher())
    theirs = wedding_of(admin, "Gus", "Hal")
    theirs.hand_over([4])
    before = (couples.cleo.send(Server.book.list()), couples.reports())
    expect admin.send(Server.book.withdraw(classic(4))) == Withdrawal { taken_from: 1, kept_by: 0 }
    expect theirs.held().is_empty()
    expect (couples.cleo.send(Server.book.list()), couples.reports()) == before
  })
}

test "a client, a visitor and a demoted calligrapher can't withdraw a sample" {
  play(() => {
    (couples, admin, call) = (three_couples(), signed_in("admin"), Server.book.withdraw(classic(4)))
    expect couples.a.first.send(call) fails e and e.kind is :forbidden
    expect anonymous().send(call) fails e and e.kind is :signed_out
    admin.send(Server.people.set_role(couples.cleo_id, :client))
    expect couples.cleo.send(call) fails e and e.kind is :forbidden
    admin.send(Server.people.set_role(couples.cleo_id, :calligrapher))
    expect couples.held() == [[1, 4], [4], [1]] and couples.retired().is_empty()
  })
}

// ## Races and failures

test "when a verdict races with a withdrawal, the couple keeps both it and the sample, or neither" {
  play(() => {
    couples = three_couples()
    mark = Server.review.mark(couples.b.id, classic(4), :yes)
    simulate(only: [], () => {
      (reply, done) = tasks.all(() => couples.b.first.post_call(mark), () => couples.withdraw(4))
      if reply.status() == 200 {
        expect done == Withdrawal { taken_from: 1, kept_by: 1 }
        expect verdicts_of(couples.b.first) == [:yes]
      } else {
        expect reply.status() == 404 and done == Withdrawal { taken_from: 2, kept_by: 0 }
        expect couples.b.held().is_empty()
      }
    })
  })
}

test "when two withdrawals race with a hand-over, nobody holds the sample, and each counts once" {
  play(() => {
    couples = three_couples()
    hand_over = Server.handouts.hand_over(couples.c.id, classic(4))
    simulate(only: [], () => {
      (reply, both) = tasks.all(
        () => couples.cleo.post_call(hand_over),
        () => tasks.map_index(2, _ => couples.withdraw(4).taken_from).sorted(),
      )
      expect (reply.status() == 200 and both == [0, 3])
        or (reply.status() == 400 and both == [0, 2])
    })

    expect couples.held() == [[1], [], [1]]
  })
}

test "whatever fails, a withdrawal is saved whole or not at all" {
  set_time_limit(5m)
  play(() => {
    couples = three_couples()
    same_call = couples.cleo.with_header("idempotency-key", "withdraw-4")
    wait(1m)  // The invitations are all sent by now.
    simulate(() => { _ = same_call.post_call(Server.book.withdraw(classic(4))) })
    expect (couples.retired() == [4] and couples.held() == [[1], [], [1]])
      or (couples.retired().is_empty() and couples.held() == [[1, 4], [4], [1]])
    expect same_call.send(Server.book.withdraw(classic(4))).taken_from == 2
  })
}

// ## Through the page

fn menu_of(tab: BrowserTab, number: Int) -> List<Text> {
  tab.click("Change No. {number}")
  items = tab.texts(role(:menuitem))
  tab.press("escape")
  items
}

fn ask(tab: BrowserTab, number: Int) {
  tab.click("Change No. {number}")
  tab.click(role(:menuitem, "Withdraw"))
  expect tab.has_text(css("dialog"), "Withdraw No. {number}?")
}

fn accept(tab: BrowserTab) { tab.click(css("dialog .danger")) }

// The toasts, without their buttons.
fn notices(tab: BrowserTab) -> List<Text> {
  tab.texts(css("[data-kind]")).map(it => it.replace(" ×", ""))
}

test "the book offers to withdraw a sample that's held, and cancelling changes nothing"
    with test_tabs {
  play(() => {
    couples = three_couples()
    tab = couples.cleo.open_tab("/samples")
    for number in [1, 4] {
      expect menu_of(tab, number) == ["Correct", "Retire", "Withdraw"]
    }

    expect menu_of(tab, 2) == ["Correct", "Retire", "Delete"]
    ask(tab, 4)
    tab.click("Cancel")
    expect notices(tab).is_empty()
    expect couples.held() == [[1, 4], [4], [1]] and couples.retired().is_empty()
  })
}

test "the calligrapher is told what was withdrawn, and every open page follows" with test_tabs {
  play(() => {
    couples = three_couples()
    (office, cys) = (open_report(couples.a), couples.b.first.open_tab("/review"))
    tab = couples.cleo.open_tab("/samples")
    expect office.is_visible("Handed over (2)") and cys.count(css(".sample")) == 1
    ask(tab, 4)
    accept(tab)
    expect notices(tab) == ["No. 4 is retired, and was taken back from 2 couples."]

    wait(3s)
    if each(false, true) {
      kill()
      start([])
      for page in [copy tab, copy office, copy cys] { page.reload() }
    }

    expect couples.held() == [[1], [], [1]] and office.is_visible("Handed over (1)")
    expect cys.is_visible("cleo hasn't handed you any samples yet. They'll appear here.")
    expect tab.texts(css(".sample:nth-child(4) :is(.badge, small)")) == ["Retired"]
    expect menu_of(tab, 4) == ["Correct", "Bring back", "Delete"]
  })
}

test "a sample that's already retired is withdrawn from those who still hold it" with test_tabs {
  play(() => {
    couples = three_couples()
    couples.cleo.send(Server.book.set_retired(4, true))
    expect couples.held() == [[1, 4], [4], [1]]
    couples.cleo.send(Server.handouts.take_back(couples.a.id, 4))
    tab = couples.cleo.open_tab("/samples")
    ask(tab, 4)
    accept(tab)
    expect notices(tab) == ["No. 4 is retired, and was taken back from 1 couple."]
  })
}

test "a couple who are handed the sample while the question is open lose it too" with test_tabs {
  play(() => {
    couples = three_couples()
    tab = couples.cleo.open_tab("/samples")
    ask(tab, 4)
    couples.c.hand_over([4])
    wait(each(0s, 3s))
    accept(tab)
    expect notices(tab) == ["No. 4 is retired, and was taken back from 3 couples."]
    expect couples.held() == [[1], [], [1]]
  })
}

test "a sample that's withdrawn while the question is open is taken from no couples"
    with test_tabs {
  play(() => {
    couples = three_couples()
    tab = couples.cleo.open_tab("/samples")
    ask(tab, 4)
    _ = couples.withdraw(4)
    wait(each(0s, 3s))
    accept(tab)
    expect notices(tab) == ["No. 4 is retired, and was taken back from no couples."]
  })
}

test "a sample that's corrected while the question is open isn't withdrawn" with test_tabs {
  play(() => {
    couples = three_couples()
    tab = couples.cleo.open_tab("/samples")
    ask(tab, 4)
    correct(couples.cleo, 4, it => { it.style.ink = :navy })
    wait(each(0s, 3s))
    accept(tab)
    expect tab.has_text(role(:alert), "changed") and notices(tab).is_empty()
    expect couples.held() == [[1, 4], [4], [1]] and couples.retired().is_empty()

    wait(3s)
    ask(tab, 4)
    accept(tab)
    expect couples.held() == [[1], [], [1]]
  })
}

test "a sample that's deleted while the question is open is refused, as is a new one in its place"
    with test_tabs {
  play(() => {
    (couples, is_replaced) = (three_couples(), each(false, true))
    tab = couples.cleo.open_tab("/samples")
    ask(tab, 4)
    _ = couples.withdraw(4)
    couples.cleo.send(Server.book.delete(classic(4)))
    wait(each(0s, 3s))
    if is_replaced { couples.cleo.send(Server.book.add(upright_in(4, :gold))) }
    wait(each(0s, 3s))
    accept(tab)
    expect tab.has_text(
      role(:alert),
      if is_replaced { "changed" } else { "Your book has no No. 4." },
    )
    expect notices(tab).is_empty() and couples.retired().is_empty()
  })
}

test "the calligrapher is told of a couple who keep the sample, in a notice that stays"
    with test_tabs {
  play(() => {
    couples = three_couples()
    tab = couples.cleo.open_tab("/samples")
    ask(tab, 4)
    say(couples.b.second, couples.b.id, no: [4])
    accept(tab)
    wait(1m)
    expect notices(tab) == [
      "No. 4 is retired, and was taken back from 1 couple. It stays with 1 couple who have marked it.",
    ]
    expect tab.texts(css(".sample:nth-child(4) :is(.badge, small)"))
      == ["Retired", "Handed to 1 couple"]
    expect menu_of(tab, 4) == ["Correct", "Bring back", "Withdraw"]
  })
}

test "the true number is told though the reply is lost, and the calligrapher has moved on"
    with test_tabs {
  play(() => {
    tab = three_couples().cleo.open_tab("/samples")
    ask(tab, 4)
    tab.set_network(each(:lost_reply(1), :late_reply(2s)))
    accept(tab)
    tab.click("Couples")
    expect scenarios.becomes_true(20s, () => {
      notices(tab) == ["No. 4 is retired, and was taken back from 2 couples."]
    })
  })
}
