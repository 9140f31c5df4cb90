// The one sample that's most worth showing a couple next.
import ../../share/lettering { Sample, Style }
import ../../src/overview { Report }
import ./couple_report { clients_of }
import ./sample_card { SampleTitle, Spotlight }
import ./taste_view { Tag }
import ./unseen_samples { HandOver, OutlookNote }

// `on.record` asks for a style that has been lettered to be added to the book.
pub view NextSample(report: Report, on.record: Sample) {
  if report.shortlist.next is some(next) {
    <Proposal
      report={report}
      style={next.sample.style}
      caption="Show next"
      key={next.sample.number}
    >
      view heading() { <SampleTitle sample={next.sample}/> }
      <HandOver class="primary" id={report.id} sample={next.sample} label="Hand this one over"/>
      <OutlookNote outlook={next.outlook} swatches={report.palette.swatches}/>
    </Proposal>
  } else if report.handed.is_empty() {
    <div class="empty">
      <p>"There's nothing to hand them yet."</p>
      <a class="button" href="/samples">"Go to your sample book"</a>
    </div>
  } else if report.to_letter is some(style) {
    <WorthLettering report={report} style={style} on.record={on.record(value)}/>
  } else if report.needs_ink_back {
    <p class="alert warning">
      "There's no style to letter in the inks that you're using, but bringing an ink back would give one. "
      <a href="/samples/inks">"Go to your inks"</a>
    </p>
  } else {
    <p class="alert warning">
      "Apart from any that you've retired, no new style avoids everything that they've turned down. It's time to talk it over with them."
    </p>
  }
}

view WorthLettering(report: Report, style: Style, on.record: Sample) {
  <Proposal report={report} style={style} caption="Worth lettering">
    view heading() { "Your book has nothing more for them, but this might do" }
    if report.free_number is some(number) {
      <button class="primary" on.click={on.record(Sample { number, name: "", style })}>
        "Record it as a sample"
      </button>
    } else {
      <p class="muted">"Your book is full, so delete a sample before you record this one."</p>
    }
  </Proposal>
}

// A style to try, with how each of its features stands with each of them. Its children go below.
view Proposal(report: Report, style: Style, caption: Str, heading: view(), children: view()) {
  live swatches = report.palette.swatches

  <Spotlight style={style} swatches={@swatches} caption={caption}>
    <h2>heading()</h2>
    <dl class="feature-map">
      for client in clients_of(report) {
        <dt>{client.name}</dt>
        <dd>
          for feature in style.features() key feature {
            <Tag
              standing={taste_view.standing(client.taste, feature)}
              label={feature.phrase(@swatches)}
            />
          }
        </dd>
      }
    </dl>
    <div class="row">children()</div>
  </Spotlight>
}
