// The samples that both halves of a couple like, and the one that they settle on.
import calls
import icons { Icon }
import ../../share/lettering { Sample, Swatch }
import ../../src/overview { Report }
import ../../src/settling
import ./sample_card { FeatureLine, SampleLine, SampleTitle, Spotlight }

pub view Matches(report: Report) {
  live liked = report.handed.filter(it => it.both_like).map(it => it.sample)

  if not @liked.is_empty() {
    <article class="matches">
      <h2 class="ribbon"><Icon name={icons.heart}/>"They both like"</h2>
      <ul>
        for sample in @liked {
          <Match id={report.id} sample={sample} swatches={report.palette.swatches}/>
        }
      </ul>
    </article>
  }
}

view Match(id: Str, sample: Sample, swatches: [Swatch]) {
  live decision = calls.deciding_on(sample)

  <li>
    <SampleLine sample={sample} swatches={swatches}/>
    <button on.click={await Server.settling.settle(id, @decision.seen)}>
      "Settle on No. {sample.number}"
    </button>
  </li>
}

pub view Chosen(sample: Sample, swatches: [Swatch], children: view()) {
  <Spotlight style={sample.style} swatches={swatches} caption="Settled on">
    <h2><SampleTitle sample={sample}/></h2>
    <FeatureLine style={sample.style} swatches={swatches}/>
    children()
  </Spotlight>
}
