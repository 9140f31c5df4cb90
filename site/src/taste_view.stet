// What one person's verdicts say about them. The client and their calligrapher read the same words.
import icons { Icon }
import locale
import ../../share/lettering { Aspect, Feature, SampleNumber, Swatch }
import ../../src/taste { Taste }

pub table Standing | label: Str {
  cleared          | "Cleared"
  disliked         | "Likely dislike"
  doubted          | "In doubt"
  unknown          | "Not known"
}

pub fn standing(person: Taste, feature: Feature) -> Standing {
  if person.cleared.has(feature) { return :cleared }
  if person.dislikes.has(feature) { return :disliked }
  if person.in_doubt.has(feature) { :doubted } else { :unknown }
}

pub fn numbers_phrase(numbers: [SampleNumber]) -> Text {
  locale.list(numbers.map(number => "No. {number}"))
}

pub fn either_phrase(features: [Feature], swatches: [Swatch]) -> Text {
  locale.list(features.map(feature => feature.phrase(swatches)), :disjunction)
}

// `swatches` has the inks to list, which include all that the couple holds.
pub view Findings(person: Taste, swatches: [Swatch]) {
  <div class="findings">
    <Dislikes person={person} swatches={swatches}/>
    <OpenRejections person={person} swatches={swatches}/>
    <FeatureMap person={person} swatches={swatches}/>
  </div>
}

view Dislikes(person: Taste, swatches: [Swatch]) {
  // The findings know nothing of the list of inks, so they're put in its order here.
  live dislikes =
    lettering.all_features(lettering.inks_of(swatches)).filter(it => person.dislikes.has(it))

  <div>
    <h3>"Likely dislikes"</h3>
    if person.dislikes.is_empty() { <p class="muted">"None so far."</p> }
    <ul class="dislikes">
      for feature in @dislikes key feature {
        evidence =
          person.rejections.filter(it => it.reason == :blamed(feature)).map(it => it.number)
        <li>
          <strong class.as-typed={feature is :ink(:own(_))}>{feature.phrase(swatches)}</strong>
          <span>"The only uncleared feature of {numbers_phrase(evidence)}"</span>
        </li>
      }
    </ul>
  </div>
}

// The rejections for which no feature is blamed.
view OpenRejections(person: Taste, swatches: [Swatch]) {
  live rejections = person.rejections.filter(it => it.reason is not :blamed(_))

  if not @rejections.is_empty() {
    <div>
      <h3>"Other rejections"</h3>
      <ul class="open-rejections">
        for rejection in @rejections {
          <li>
            <b>"No. {rejection.number}"</b>
            if rejection.reason is :undecided(suspects) {
              " could be down to {either_phrase(suspects, swatches)}."
            } else {
              " is "
              <mark>"unexplained"</mark>
              ": each of its features is in a sample that got a yes."
            }
          </li>
        }
      </ul>
    </div>
  }
}

view FeatureMap(person: Taste, swatches: [Swatch]) {
  live features = lettering.all_features(lettering.inks_of(swatches))

  <dl class="feature-map">
    for aspect in Aspect.all {
      <dt>{aspect.label}</dt>
      <dd>
        for feature in @features if feature.aspect() == aspect key feature {
          <Tag standing={standing(person, feature)} label={feature.label(swatches)}/>
        }
      </dd>
    }
  </dl>
}

// A mark goes with each color, for those who can't tell the colors apart.
pub view Tag(standing: Standing, label: Str) {
  <span class="tag tag-{standing.name}" data-tip={standing.label}>
    match standing {
      :cleared => <Icon name={icons.check}/>
      :disliked => <Icon name={icons.x}/>
      :doubted => <Icon name={icons.circle_help}/>
      :unknown => {}
    }
    <span class="tag-label">{label}</span>
    if label != standing.label { <span class="sr-only">" ({standing.label})"</span> }
  </span>
}

pub view Legend() {
  <div class="legend">
    <p><Tag standing={:cleared} label="Cleared"/>" It's in a sample that got a yes."</p>
    <p><Tag standing={:disliked} label="Likely dislike"/>" Nothing else explains a no."</p>
    <p><Tag standing={:doubted} label="In doubt"/>" It's one of several that might."</p>
  </div>
}
