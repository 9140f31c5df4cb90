// How a sample looks wherever it's shown.
import ../../share/lettering { Sample, Style }
import ./sketch { Sketch }

// A sample in a list of cards. Its children are the notes and buttons that go under it.
pub view SampleCard(sample: Sample, children: view(), ...li) {
  <li class="sample" ...>
    <Sketch style={sample.style}/>
    <div class="sample-body">
      <h3><SampleTitle sample={sample}/></h3>
      <FeatureLine style={sample.style}/>
      children()
    </div>
  </li>
}

pub view SampleTitle(sample: Sample) {
  <span class="sample-number">"No. {sample.number}"</span>
  if not sample.name.is_blank() { " {sample.name}" }
}

pub view FeatureLine(style: Style) { <p class="feature-line">{style.phrase()}</p> }

// One style, drawn large, with what's to be said of it alongside.
pub view Spotlight(style: Style, caption: Str, children: view()) {
  <article class="spotlight" aria-label={caption}>
    <Sketch style={style}/>
    <div class="spotlight-body"><p class="caption">{caption}</p>children()</div>
  </article>
}

// A sample in a row of a list or a table.
pub view SampleLine(sample: Sample) {
  <div class="sample-line">
    <Sketch style={sample.style}/>
    <div>
      <p class="sample-title"><SampleTitle sample={sample}/></p><FeatureLine style={sample.style}/>
    </div>
  </div>
}
