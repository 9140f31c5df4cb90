// The samples that both halves of a couple like, and the one that they settle on.
import calls
import icons { Icon }
import widgets/dialog
import ../../share/lettering { Sample, Swatch }
import ../../src/overview { Report }
import ../../src/settling
import ./sample_card { FeatureLine, SampleLine, SampleTitle, Spotlight }

pub view Matches(report: Report) {
  live liked = report.handed.filter(it => it.both_like).map(it => it.sample)

  if not @liked.is_empty() {
    <article class="matches">
      <h2 class="ribbon"><Icon name={icons.heart}/>"They both like"</h2>
      <ul>
        for sample in @liked {
          <Match
            id={report.id}
            sample={sample}
            swatches={report.palette.swatches}
            is_retired={report.retired.has(sample.number)}
          />
        }
      </ul>
    </article>
  }
}

view Match(id: Str, sample: Sample, swatches: [Swatch], is_retired: Bool) {
  live decision = calls.deciding_on(sample)

  fn settle() {
    if not is_retired {
      await Server.settling.settle(id, @decision.seen)
    } else if await dialog.confirm(
      "Settle on No. {sample.number}?",
      detail: "No. {sample.number} is retired, so make sure that you can still letter it.",
      accept: "Settle anyway",
    ) {
      await Server.settling.settle(id, @decision.seen, is_warned: true)
    }
  }

  <li>
    <SampleLine sample={sample} swatches={swatches} is_retired={is_retired}/>
    <button on.click={await settle()}>"Settle on No. {sample.number}"</button>
  </li>
}

// A client's screen leaves out `is_retired`, which they aren't told.
pub view Chosen(sample: Sample, swatches: [Swatch], is_retired: Bool = false, children: view()) {
  <Spotlight style={sample.style} swatches={swatches} caption="Settled on">
    <h2><SampleTitle sample={sample} is_retired={is_retired}/></h2>
    <FeatureLine style={sample.style} swatches={swatches}/>
    children()
  </Spotlight>
}
