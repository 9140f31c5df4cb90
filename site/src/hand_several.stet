// Records a pile of samples that the calligrapher has picked out by hand.
import calls
import text_search
import unicode
import widgets/combobox { MultiSelect, Option }
import widgets/dialog
import widgets/toasts
import ../../share/lettering { Sample }
import ../../src/handouts
import ../../src/overview { Report }
import ./searching { is_part_of, is_whole_name }

const nothing_matches = "No sample that's left to hand over matches."

pub view HandSeveralDialog(report: Report, on.close) {
  var search = ""
  var chosen = List<Option>()
  live unseen = report.shortlist.fitting.map(it => it.sample) + report.shortlist.ruled_out
  live picked = Set.of(@chosen.map(it => it.value))
  live offered = @unseen.filter(sample => not @picked.has("{sample.number}"))
  live options = matching(@offered, @search).map(option_for)

  <dialog.Dialog class="couple-dialog" aria-label="Hand over several" on.close={on.close()}>
    // allow(unchecked-edit): The form starts empty, and only adds.
    <form
      on.submit={
        if not @search.is_blank() {
          hint = if @options.is_empty() { nothing_matches } else { "Pick it, or delete it." }
          fail calls.invalid("“{@search}” hasn't been picked. {hint}")
        }

        await Server.handouts.hand_over_several(report.id, form)
        toasts.show("They can now mark those samples.", kind: :success)
        on.close()
      }
    >
      <h2>"Hand over several"</h2>
      <p class="muted">"Pick each sample that you're giving them, by its number or its name."</p>
      <MultiSelect
        aria-label="Samples to hand over"
        name="numbers"
        options={@options}
        chosen={@chosen}
        no_options={nothing_matches}
        on.search={@search = value}
        on.change={@chosen = value}
        autofocus
      />
      <footer>
        <button class="primary">"Hand them over"</button>
        <button type="button" on.click={on.close()}>"Cancel"</button>
      </footer>
    </form>
  </dialog.Dialog>
}

// Enter picks the first.
fn matching(offered: [Sample], search: Str) -> List<Sample> {
  // If any has the whole name that was typed, the first is the lowest of those.
  claim every sample in offered {
    if unicode.name_key(search) != ""
        and unicode.name_key(sample.name) == unicode.name_key(search) {
      result.size > 0
        and unicode.name_key(result[0].name) == unicode.name_key(search)
        and result[0].number <= sample.number
    }
  }

  claim every sample in result { offered.has(sample) }

  found = offered.filter(it => is_found_by(it, search)).sorted_by(it => it.number)
  named =
    offered.filter(it => is_whole_name(search, it.name)).min_by(it => it.number) else return found
  [named] + found.filter(it => it.number != named.number)
}

// A number finds only its own sample, or else Enter would pick No. 16 when No. 6 isn't on offer.
fn is_found_by(sample: Sample, search: Str) -> Bool {
  typed = text_search.fold(unicode.trim(search))  // This makes "１" a 1, as the search below does.
  if (typed.strip_prefix("no.") else typed).trim().to_int() is some(number) {
    return sample.number == number
  }

  is_part_of(search, option_for(sample).label)
}

fn option_for(sample: Sample) -> Option {
  Option { value: "{sample.number}", label: "No. {sample.number} {sample.name}".trim() }
}
