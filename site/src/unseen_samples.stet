// The samples that a couple hasn't seen: those that avoid their dislikes, and those that don't.
import calls
import locale
import widgets/toasts
import ../../share/lettering { Sample, SampleNumber, Swatch }
import ../../src/handouts
import ../../src/overview { Report }
import ../../src/shortlist { Outlook }
import ./couple_report { Client, clients_of }
import ./sample_card { SampleCard }

pub view FittingSamples(report: Report) {
  live swatches = report.palette.swatches

  if report.shortlist.fitting.is_empty() {
    <p class="empty">"No unseen sample in your book avoids their dislikes."</p>
  }
  <ul class="samples fitting" tabindex="-1">
    for it in report.shortlist.fitting key it.sample.number {
      <SampleCard sample={it.sample} swatches={@swatches}>
        <OutlookNote outlook={it.outlook} swatches={@swatches}/>
        if report.chosen is none {
          <footer><HandOver id={report.id} sample={it.sample} label="Hand over"/></footer>
        }
      </SampleCard>
    }
  </ul>
}

pub view OutlookNote(outlook: Outlook, swatches: [Swatch]) {
  if outlook.repeats is some(number) {
    <p class="outlook said-no">"Likely to get the same no as No. {number}"</p>
  } else if not outlook.in_doubt.is_empty() {
    <p class="outlook doubtful">
      "In doubt: {locale.list(outlook.in_doubt.map(it => it.phrase(swatches)))}"
    </p>
  } else if outlook.is_cleared_by_both {
    <p class="outlook said-yes">"Both have cleared every feature"</p>
  } else {
    <p class="outlook">"Nothing counts against it"</p>
  }
}

pub view RuledOutSamples(report: Report) {
  live swatches = report.palette.swatches
  live clients = clients_of(report)

  if report.shortlist.ruled_out.is_empty() { <p class="empty">"Nothing has been ruled out."</p> }
  <ul class="samples ruled-out" tabindex="-1">
    for sample in report.shortlist.ruled_out {
      <SampleCard sample={sample} swatches={@swatches}>
        for client in @clients {
          <Objection client={client} sample={sample} swatches={@swatches}/>
        }
        if report.chosen is none {
          <footer><HandOver id={report.id} sample={sample} label="Hand over anyway"/></footer>
        }
      </SampleCard>
    }
  </ul>
}

view Objection(client: Client, sample: Sample, swatches: [Swatch]) {
  live disliked =
    client.taste.dislikes.filter(it => sample.style.has(it)).map(it => it.phrase(swatches))

  if not @disliked.is_empty() {
    <p class="outlook said-no">"{client.name} likely dislikes {locale.list(@disliked)}"</p>
  }
}

// This outlives the card whose button called it, which goes once its sample is handed over.
action hand_over(id: Text, seen: calls.Seen<Sample>, number: SampleNumber) {
  skip if running for number

  await Server.handouts.hand_over(id, seen)
  toasts.show("They can now mark No. {number}.", kind: :success)
}

pub view HandOver(id: Str, sample: Sample, label: Str, ...button) {
  live decision = calls.deciding_on(sample)

  <button
    aria-label="{label}: No. {sample.number}"
    on.click={hand_over(id, @decision.seen, sample.number)}
    ...
  >
    {label}
  </button>
}
