// Records a pile of samples that the calligrapher has picked out by hand.
import text_search
import widgets/combobox { MultiSelect, Option }
import widgets/dialog
import widgets/toasts
import ../../share/lettering { Sample }
import ../../src/handouts
import ../../src/overview { Report }

pub view HandSeveralDialog(report: Report, on.close) {
  var search = ""
  var chosen = List<Option>()
  live unseen = report.shortlist.fitting.map(it => it.sample) + report.shortlist.ruled_out
  live options = @unseen
    .sorted_by(sample => sample.number)
    .map(option_for)
    .filter(option => text_search.contains(option.label, @search))

  <dialog.Dialog class="couple-dialog" aria-label="Hand over several" on.close={on.close()}>
    // allow(unchecked-edit): The form starts empty, and only adds.
    <form
      on.submit={
        await Server.handouts.hand_over_several(report.id, form)
        toasts.show("They can now mark those samples.", kind: :success)
        on.close()
      }
    >
      <h2>"Hand over several"</h2>
      <p class="muted">"Pick each sample that you're giving them, by its number or its name."</p>
      <MultiSelect
        aria-label="Samples to hand over"
        name="numbers"
        options={@options}
        chosen={@chosen}
        on.search={@search = value}
        on.change={@chosen = value}
        autofocus
      />
      <footer>
        <button class="primary">"Hand them over"</button>
        <button type="button" on.click={on.close()}>"Cancel"</button>
      </footer>
    </form>
  </dialog.Dialog>
}

fn option_for(sample: Sample) -> Option {
  Option { value: "{sample.number}", label: "No. {sample.number} {sample.name}".trim() }
}
