import tasks
import test_tabs { css }
import server/scenarios { becomes_true, wait }
import ../share/lettering { Verdict }
import ./helpers { classic, half_done, open_report, say, verdicts_of }
import ./main { play }
import ./review

with scenarios

test "settling closes the review for everyone, until it's reopened" with test_tabs {
  play(() => {
    wedding = half_done()
    (office, anns) = (open_report(wedding), wedding.first.open_tab("/"))
    expect office.texts(css(".matches .sample-title")) == ["No. 6 Chancery"]
    office.click("Settle on No. 6")
    expect office.texts(css(".spotlight h2")) == ["No. 6 Chancery"]
    expect office.count(css(".fitting button")) == 0
    expect wedding.hand_over([16]) fails e and e.message.contains("settled on No. 6")

    expect becomes_true(10s, () => anns.is_disabled("No to No. 6"))
    expect anns.texts(css(".spotlight h2")) == ["No. 6 Chancery"]
    expect say(wedding.first, wedding.id, no: [6]) fails e and e.message.contains("reopen it")

    office.click("Reopen the review")
    expect becomes_true(10s, () => anns.is_enabled("No to No. 6"))
    anns.click("No to No. 6")
    expect becomes_true(10s, () => office.count(css(".matches")) == 0)
  })
}

test "a sample that either hasn't said yes to can't be settled on, and a client can't settle" {
  play(() => {
    wedding = half_done()
    for number in [1, 2, 3, 7, 9] {
      expect wedding.calligrapher.send(Server.settling.settle(wedding.id, classic(number))) fails e
        and e.message.contains("while they both say yes")
    }

    expect wedding.first.send(Server.settling.settle(wedding.id, classic(6))) fails e
      and e.kind is :forbidden
  })
}

test "a screen that's out of date can't replace a choice, or reopen a newer one" {
  play(() => {
    wedding = half_done()
    (id, cleo) = (wedding.id, wedding.calligrapher)
    say(wedding.first, id, yes: [2])
    cleo.send(Server.settling.settle(id, classic(2)))
    expect cleo.send(Server.settling.settle(id, classic(6))) fails e
      and e.message.contains("settled on No. 2")
    expect cleo.send(Server.settling.reopen(id, 6)) fails e
      and e.message.contains("no longer settled on No. 6")
  })
}

test "a change of mind that overtakes a slow Settle is explained" with test_tabs {
  play(() => {
    wedding = half_done()
    office = open_report(wedding)
    office.set_network(:late_request(2s))
    office.click("Settle on No. 6")
    say(wedding.second, wedding.id, no: [6])
    wait(5s)
    expect office.has_text(
      css("body"),
      "They can only settle on No. 6 while they both say yes to it.",
    )
  })
}

test "when settling races with a change of mind, just one of them is saved" {
  play(() => {
    wedding = half_done()
    (id, cleo, ben) = (wedding.id, wedding.calligrapher, wedding.second)
    simulate(only: [], () => {
      replies = tasks.map_index(2, i => {
        if i == 0 {
          cleo.post_call(Server.settling.settle(id, classic(6)))
        } else {
          ben.post_call(Server.review.mark(id, classic(6), :no))
        }
      })

      expect replies.count(reply => reply.status() == 200) == 1
    })

    is_settled = wedding.report().chosen is not none
    expect verdicts_of(ben)[3] == if is_settled { Verdict.yes } else { Verdict.no }
  })
}
