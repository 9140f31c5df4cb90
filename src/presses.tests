// Presses buttons faster than the server answers. The outcome has to be the same as if the person
// had waited for each reply.
import test_tabs { BrowserTab }
import server/scenarios { wait }
import ../share/lettering { Verdict }
import ./account
import ./helpers {
  invited, open_report, say, signed_in, stocked_calligrapher, verdicts_of, wedding_of,
}
import ./main { play }
import ./roles { Role }

with scenarios, test_tabs

// No reply comes until the last press has been made.
fn press_all(tab: BrowserTab, labels: [Text]) {
  pause = each(0ms, 700ms)
  tab.set_network(:offline)
  for label in labels {
    tab.click(label)
    wait(pause)
  }

  tab.set_network(:ok)
  wait(40s)
}

table button_for(verdict: Verdict?) -> Str {
  some(:yes) => "Yes"
  some(:no)  => "No"
  none       => "Clear your answer"
}

const answers: List<Verdict?> = [:yes, :no, none]

test "each sample is left with the answer that its client pressed last" {
  set_time_limit(2m)
  given = [each(answers), each(answers), each(answers)]
  play(() => {
    wedding = wedding_of(stocked_calligrapher(), "Ann", "Ben")
    wedding.hand_over([1, 2])
    say(wedding.first, wedding.id, yes: [1], no: [2])
    press_all(
      wedding.first.open_tab("/"),
      given.flat_map(it => [1, 2].map(number => "{button_for(it)} to No. {number}")),
    )
    expect verdicts_of(wedding.first) == [given[2], given[2]]
  })
}

test "every sample that's pressed is handed over or taken back, once" {
  play(() => {
    wedding = wedding_of(stocked_calligrapher(), "Ann", "Ben")
    wedding.hand_over([6, 7, 8, 14])
    say(wedding.first, wedding.id, yes: [6], no: [14])
    tab = open_report(wedding)
    press_all(tab, [
      "Hand this one over: No. 16", "Hand over: No. 16", "Hand over: No. 3", "Hand over: No. 5",
      "Ruled out (2)", "Hand over anyway: No. 4", "Hand over anyway: No. 11", "Handed over (4)",
      "Take back No. 7", "Take back No. 8",
    ])

    expect wedding.held() == [3, 4, 5, 6, 11, 14, 16]
    expect not tab.screen().contains("They already have")
  })
}

test "a double click hands over one sample, and not the next as well" {
  play(() => {
    wedding = wedding_of(stocked_calligrapher(), "Ann", "Ben")
    tab = open_report(wedding)
    tab.double_click("Hand this one over: No. 1")
    wait(5s)
    expect wedding.held().size == 1
  })
}

const promotions: List<Role> = [:calligrapher, :admin]

test "a person is left with the role that was pressed last" {
  given = [each(promotions), each(promotions), each(promotions)]
  play(() => {
    (bo, _) = invited("bo")
    press_all(
      signed_in("admin").open_tab("/people"),
      given.map(role => "Make bo@example.com {role.name}"),
    )
    expect bo.send(Server.account.me()).role == given[2]
  })
}
