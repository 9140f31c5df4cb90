// The words in which lettering is described, for both the server and the page.

pub table Slant | label: Str {
  upright       | "Upright"
  gentle        | "Gentle"
  steep         | "Steep"
}

pub table Weight | label: Str {
  fine           | "Fine"
  medium         | "Medium"
  bold           | "Bold"
}

pub table Flourishes | label: Str {
  plain              | "None"
  modest             | "Modest"
  lavish             | "Lavish"
}

// It's drawn at random, so a client can't count their calligrapher's inks by it, and a deleted
// ink's doesn't go to the next one.
pub const ink_id_count = 1 << 53
pub type InkId = Int where 0 <= it < ink_id_count

// Which ink it is. A name or a color can change, so a style has neither.
pub type Ink = black | walnut | navy | burgundy | sage | gold | own(InkId)

pub fn Ink.own_id(self) -> InkId? {
  if self is :own(id) { id } else { none }
}

pub const max_own_inks = 200

pub type InkName = Text where 1 <= it.char_count() <= 24

// This is how a browser's color picker writes one, as in "#b8860b".
pub type Color = Text
  where it.size == 7 and it[0] == '#' and it.bytes[1..].all(c => c is '0'..='9' | 'a'..='f'),
    "Choose a colour."

// What an ink is called and how it looks. Each reply has the swatches that its screen needs.
pub data Swatch { key ink: Ink, name: InkName, color: Color }

pub const standard_inks: List<Ink> = [:black, :walnut, :navy, :burgundy, :sage, :gold]

pub const standard_swatches: List<Swatch> = [
  Swatch { ink: :black, name: "Black", color: "#1c1a19" },
  Swatch { ink: :walnut, name: "Walnut", color: "#7a4a24" },
  Swatch { ink: :navy, name: "Navy", color: "#213f80" },
  Swatch { ink: :burgundy, name: "Burgundy", color: "#8c1c3a" },
  Swatch { ink: :sage, name: "Sage", color: "#5c7f5e" },
  Swatch { ink: :gold, name: "Gold", color: "#b8860b" },
]

expect inks_of(standard_swatches) == standard_inks

pub fn swatch_of(swatches: [Swatch], ink: Ink) -> Swatch {
  swatches.first_where(it => it.ink == ink) else panic("an ink comes with its swatch")
}

// A calligrapher's list of inks, as only they see it. Those that aren't in use are set aside.
pub data Palette { swatches: List<Swatch>, in_use: List<Ink> }

// The swatches of the inks in use and of these others, in the list's order.
pub fn Palette.in_use_and(self, others: [Ink]) -> List<Swatch> {
  @swatches.filter(it => @in_use.has(it.ink) or others.has(it.ink))
}

pub fn inks_of(swatches: [Swatch]) -> List<Ink> { swatches.map(it => it.ink) }

// What a calligrapher records about a sample.
pub data Style { slant: Slant, weight: Weight, flourishes: Flourishes, ink: Ink }

pub fn all_styles(inks: [Ink]) -> List<Style> {
  claim every style: Style { result.has(style) == inks.has(style.ink) }

  Slant.all.flat_map(slant => Weight.all.flat_map(weight => {
    Flourishes.all.flat_map(flourishes => inks.map(ink => Style { slant, weight, flourishes, ink }))
  }))
}

// One thing that a person may dislike.
pub type Feature = slant(Slant) | weight(Weight) | flourishes(Flourishes) | ink(Ink)

// Every feature that a style in one of these inks can have.
pub fn all_features(inks: [Ink]) -> List<Feature> {
  claim every feature: Feature {
    result.has(feature) == if feature is :ink(ink) { inks.has(ink) } else { true }
  }

  Slant.all.map(slant => Feature.slant(slant))
    + Weight.all.map(weight => Feature.weight(weight))
    + Flourishes.all.map(flourishes => Feature.flourishes(flourishes))
    + inks.map(ink => Feature.ink(ink))
}

pub fn Style.features(self) -> List<Feature> {
  [:slant(@slant), :weight(@weight), :flourishes(@flourishes), :ink(@ink)]
}

pub fn Style.has(self, feature: Feature) -> Bool { @features().has(feature) }

pub table Aspect | label: Str {
  slant          | "Slant"
  weight         | "Weight"
  flourishes     | "Flourishes"
  ink            | "Ink"
}

pub table Feature.aspect(self) -> Aspect {
  :slant(_)      => :slant
  :weight(_)     => :weight
  :flourishes(_) => :flourishes
  :ink(_)        => :ink
}

// The feature as it reads under its aspect's label.
pub fn Feature.label(self, swatches: [Swatch]) -> Text {
  match self {
    :slant(slant) => slant.label
    :weight(weight) => weight.label
    :flourishes(flourishes) => flourishes.label
    :ink(ink) => swatch_of(swatches, ink).name
  }
}

// The feature as it reads in the middle of a sentence.
pub fn Feature.phrase(self, swatches: [Swatch]) -> Text {
  match self {
    :slant(slant) => "{slant.name} slant"
    :weight(weight) => "{weight.name} weight"
    :flourishes(:plain) => "no flourishes"
    :flourishes(flourishes) => "{flourishes.name} flourishes"
    :ink(:own(_)) => "{@label(swatches)} ink"
    :ink(_) => "{@label(swatches).lower_ascii()} ink"
  }
}

pub fn Style.phrase(self, swatches: [Swatch]) -> Text {
  @features().map(feature => feature.phrase(swatches)).join(", ")
}

expect Style { slant: :steep, weight: :fine, flourishes: :plain, ink: :gold }.phrase(
  standard_swatches
) == "steep slant, fine weight, no flourishes, gold ink"

// The number that's written on a sample. A form shows the message that follows each `where`.
pub type SampleNumber = Int where 1 <= it <= 999, "Choose a number from 1 to 999."

// The number to offer for a new sample: one more than the highest, or else the lowest that's free.
pub fn next_number(taken: [SampleNumber]) -> SampleNumber? {
  claim if result is some(free) { not taken.has(free) }
  claim (result is none) == every number: SampleNumber { taken.has(number) }

  if SampleNumber.of((taken.max() else 0) + 1) is some(number) { return number }
  for number in 1..=999 {
    if not taken.has(number) { return number }
  }

  none
}

expect next_number([]) == 1 and next_number([2, 7]) == 8 and next_number([1, 999]) == 2

pub type SampleName = Text where it.char_count() <= 40, "Keep the name to 40 characters."

// A sample as it's shown. Its name may be blank.
pub data Sample { key number: SampleNumber, name: SampleName, style: Style }

pub type Verdict = yes | no
