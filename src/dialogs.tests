// A couple's screen follows other people's changes, which mustn't reach into a dialog that's open.
import test_tabs { BrowserTab, css }
import server/scenarios { wait }
import ../share/lettering { Sample }
import ./book
import ./helpers { classic, half_done, open_report, say, Wedding }
import ./main { play }
import ./settling

with scenarios, test_tabs

type Dialog = record_sample | record_altered_sample | hand_over_several | edit_details

fn begin(tab: BrowserTab, dialog: Dialog) {
  match dialog {
    :record_sample => tab.click("Record it as a sample")
    :record_altered_sample => {
      tab.click("Record it as a sample")
      tab.type("Name, if it has one", "Midnight")
      tab.click("Steep")
    }
    :hand_over_several => {
      tab.click("Hand over several")
      tab.type("Samples to hand over", "4")
      tab.press("enter")
    }
    :edit_details => {
      tab.click("Change this couple")
      tab.click("Edit their details")
      tab.type("First client's name", "Annabel")
    }
  }
}

// Each of these changes the style to letter, or what's shown in its place.
type News = another_style | a_next_sample | a_new_sample | settled

fn bring(wedding: Wedding, news: News) {
  cleo = wedding.calligrapher
  match news {
    :another_style => say(wedding.second, wedding.id, no: [2])
    :a_next_sample => say(wedding.first, wedding.id, yes: [14])
    :a_new_sample => cleo.send(Server.book.add(Sample { ..classic(6).value, number: 40 }))
    :settled => cleo.send(Server.settling.settle(wedding.id, classic(6)))
  }
}

// Its words, what's in each of its fields, and the style that's chosen.
fn contents(tab: BrowserTab) -> List<Text> {
  fields = ["Number", "Name, if it has one", "First client's name"].filter(it => tab.is_visible(it))
  sketch = css("dialog .sketch")
  style = if tab.is_visible(sketch) { tab.name_of(sketch) } else { "" }
  tab.texts(css("dialog")) + fields.map(it => tab.value(it)) + [style]
}

test "a dialog stays as its calligrapher left it, whatever changes behind it" {
  set_time_limit(2m)
  play(() => {
    wedding = half_done()
    wedding.hand_over([5, 10, 12, 13, 15, 16])
    tab = open_report(wedding)
    begin(tab, each(Dialog.all))
    wait(10s)
    (before, behind) = (contents(tab), tab.texts(css(".spotlight")))
    bring(wedding, each(News.all))
    wait(3s)
    expect tab.texts(css(".spotlight")) != behind
    expect tab.count(css("dialog")) == 1 and contents(tab) == before
  })
}
