// The one sample that's most worth showing a couple next.
import ../../share/lettering { Sample, Style, Swatch }
import ../../src/overview { Report }
import ../../src/taste { Taste }
import ./sample_card { SampleTitle, Spotlight }
import ./taste_view { Tag }
import ./unseen_samples { HandOver, OutlookNote }

// `on.record` asks for a style that has been lettered to be added to the book.
pub view NextSample(report: Report, on.record: Sample) {
  if report.shortlist.next is some(next) {
    <Spotlight
      style={next.sample.style}
      swatches={report.palette.swatches}
      caption="Show next"
      key={next.sample.number}
    >
      <h2><SampleTitle sample={next.sample}/></h2>
      <Standings report={report} style={next.sample.style}/>
      <div class="row">
        <HandOver class="primary" id={report.id} sample={next.sample} label="Hand this one over"/>
        <OutlookNote outlook={next.outlook} swatches={report.palette.swatches}/>
      </div>
    </Spotlight>
  } else if report.handed.is_empty() {
    <div class="empty">
      <p>"There's nothing to hand them yet."</p>
      <a class="button" href="/samples">"Go to your sample book"</a>
    </div>
  } else if report.to_letter is some(style) {
    <WorthLettering report={report} style={style} on.record={on.record(value)}/>
  } else if report.needs_ink_back {
    <p class="alert warning">
      "There's no style to letter in the inks that you're using, but bringing an ink back would give one. "
      <a href="/samples/inks">"Go to your inks"</a>
    </p>
  } else {
    <p class="alert warning">
      "Apart from any that you've retired, no new style avoids everything that they've turned down. It's time to talk it over with them."
    </p>
  }
}

view WorthLettering(report: Report, style: Style, on.record: Sample) {
  <Spotlight style={style} swatches={report.palette.swatches} caption="Worth lettering">
    <h2>"Your book has nothing more for them, but this might do"</h2>
    <Standings report={report} style={style}/>
    <div class="row">
      if report.free_number is some(number) {
        <button class="primary" on.click={on.record(Sample { number, name: "", style })}>
          "Record it as a sample"
        </button>
      } else {
        <p class="muted">"Your book is full, so delete a sample before you record this one."</p>
      }
    </div>
  </Spotlight>
}

// How each of a style's features stands with each of them.
view Standings(report: Report, style: Style) {
  <dl class="feature-map">
    <PersonStanding
      name={report.details.first.name}
      person={report.first}
      style={style}
      swatches={report.palette.swatches}
    />
    <PersonStanding
      name={report.details.second.name}
      person={report.second}
      style={style}
      swatches={report.palette.swatches}
    />
  </dl>
}

view PersonStanding(name: Str, person: Taste, style: Style, swatches: [Swatch]) {
  <dt>{name}</dt>
  <dd>
    for feature in style.features() key feature {
      <Tag standing={taste_view.standing(person, feature)} label={feature.phrase(swatches)}/>
    }
  </dd>
}
