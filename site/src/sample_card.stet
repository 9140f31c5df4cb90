// How a sample looks wherever it's shown.
import ../../share/lettering { Sample, Style, Swatch }
import ./sketch { Sketch }

// A sample in a list of cards. Its children are the notes and buttons that go under it.
pub view SampleCard(sample: Sample, swatches: [Swatch], children: view(), ...li) {
  <li class="sample" ...>
    <Sketch style={sample.style} swatches={swatches}/>
    <div class="sample-body">
      <h3><SampleTitle sample={sample}/></h3>
      <FeatureLine style={sample.style} swatches={swatches}/>
      children()
    </div>
  </li>
}

pub view SampleTitle(sample: Sample) {
  <span class="sample-number">"No. {sample.number}"</span>
  if not sample.name.is_blank() { " {sample.name}" }
}

pub view FeatureLine(style: Style, swatches: [Swatch]) {
  <p class="feature-line">{style.phrase(swatches)}</p>
}

// One style, drawn large, with what's to be said of it alongside.
pub view Spotlight(style: Style, swatches: [Swatch], caption: Str, children: view()) {
  <article class="spotlight" aria-label={caption}>
    <Sketch style={style} swatches={swatches}/>
    <div class="spotlight-body"><p class="caption">{caption}</p>children()</div>
  </article>
}

// A sample that a couple holds, with all that it takes to draw it. A client's screen leaves out
// `is_retired`, which they aren't told.
pub data HeldSample { sample: Sample, swatches: List<Swatch>, is_retired: Bool = false }

pub view HeldTitle(held: HeldSample) {
  <SampleTitle sample={held.sample}/>
  if held.is_retired { " " <span class="badge warning">"Retired"</span> }
}

// A sample in a row of a list or a table.
pub view SampleLine(held: HeldSample) {
  <div class="sample-line">
    <Sketch style={held.sample.style} swatches={held.swatches}/>
    <div>
      <p class="sample-title"><HeldTitle held={held}/></p>
      <FeatureLine style={held.sample.style} swatches={held.swatches}/>
    </div>
  </div>
}
