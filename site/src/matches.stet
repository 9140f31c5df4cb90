// The samples that both halves of a couple like, and the one that they settle on.
import calls
import icons { Icon }
import widgets/dialog
import ../../src/overview { Report }
import ../../src/settling
import ./couple_report { as_held }
import ./sample_card { FeatureLine, HeldSample, HeldTitle, SampleLine, Spotlight }

pub view Matches(report: Report) {
  live liked = report.handed.filter(it => it.both_like).map(it => it.sample)

  if not @liked.is_empty() {
    <article class="matches">
      <h2 class="ribbon"><Icon name={icons.heart}/>"They both like"</h2>
      <ul>
        for sample in @liked { <Match id={report.id} held={as_held(report, sample)}/> }
      </ul>
    </article>
  }
}

view Match(id: Str, held: HeldSample) {
  live number = held.sample.number
  live decision = calls.deciding_on(held.sample)

  fn settle() {
    if not held.is_retired {
      await Server.settling.settle(id, @decision.seen)
    } else if await dialog.confirm(
      "Settle on No. {@number}?",
      detail: "No. {@number} is retired, so make sure that you can still letter it.",
      accept: "Settle anyway",
    ) {
      await Server.settling.settle(id, @decision.seen, is_warned: true)
    }
  }

  <li>
    <SampleLine held={held}/>
    <button on.click={await settle()}>"Settle on No. {@number}"</button>
  </li>
}

pub view Chosen(held: HeldSample, children: view()) {
  <Spotlight style={held.sample.style} swatches={held.swatches} caption="Settled on">
    <h2><HeldTitle held={held}/></h2>
    <FeatureLine style={held.sample.style} swatches={held.swatches}/>
    children()
  </Spotlight>
}
