// Draws the word "love" in any style, so that a sample can be recognized without its paper.
import colors
import ../../share/lettering { Color, Flourishes, Slant, Style, Swatch, Weight }

// The letters stand on y = 0, and a small one is 42 high.
const word: Literal = """
  M0,-12 C18,-26 40,-62 40,-86 C40,-104 22,-104 22,-80 L22,-20 C22,2 42,7 55,-15
  M74,-42 C50,-42 50,1 71,1 C93,1 93,-42 74,-42 C63,-42 70,-26 88,-28 C96,-29 102,-34 106,-40
  C110,-46 114,-42 115,-34 C117,-18 118,1 126,1 C136,1 146,-24 145,-38 C144,-46 136,-44 138,-35
  C140,-26 150,-20 162,-20 C176,-20 190,-26 190,-35 C190,-48 164,-44 164,-19 C164,6 192,6 204,-14
  """

const curls: Literal = """
  M0,-12 C-14,-1 -34,-4 -34,-18 C-34,-29 -19,-30 -18,-20
  M204,-14 C212,-28 228,-36 237,-27 C244,-19 233,-10 227,-17
  """

const swashes: Literal = """
  M0,-12 C-22,6 -58,0 -58,-26 C-58,-48 -26,-50 -26,-30 C-26,-18 -42,-17 -43,-28
  M204,-14 C216,-34 250,-44 256,-20 C262,8 206,30 150,24 C110,20 84,10 66,18 C52,25 62,38 84,34
  C106,30 110,14 94,13 C70,12 40,40 6,32 C-8,28 -6,16 4,18
  M74,-88 C64,-96 54,-74 78,-68 C106,-61 142,-84 130,-95 C118,-103 104,-84 124,-73
  C148,-60 190,-62 208,-76 C220,-86 208,-98 198,-90
  """

table ornament(flourishes: Flourishes) -> Literal? {
  :plain  => none
  :modest => curls
  :lavish => swashes
}

table degrees(slant: Slant) -> Int {
  :upright => 0
  :gentle  => 14
  :steep   => 28
}

// The nib's width, in hairlines.
table nib_width(weight: Weight) -> Int {
  :fine   => 2
  :medium => 5
  :bold   => 10
}

fn parsed(color: Color) -> colors.Color {
  colors.parse(color) else panic("a Color is six hex digits")
}

// Whether it's lighter than gold, which is the palest that shows well on cream paper.
fn is_pale(color: Color) -> Bool {
  rgb = parsed(color)
  0.2126 * light(rgb.red()) + 0.7152 * light(rgb.green()) + 0.0722 * light(rgb.blue()) > 0.28
}

fn light(channel: u8) -> F64 { colors.srgb_to_linear(F64(channel) / 255.0) }

expect not lettering.standard_swatches.any(it => is_pale(it.color)) and not is_pale("#ff0000")
expect ["#ffffff", "#fbf5e6", "#ffff00", "#00ff00", "#c0c0c0", "#ffb6c1"].all(it => is_pale(it))

pub view InkDot(swatch: Swatch) {
  <span
    class="swatch"
    class.pale={is_pale(swatch.color)}
    style.background-color="{parsed(swatch.color)}"
  ></span>
}

pub view Sketch(style: Style, swatches: [Swatch]) {
  <Drawing
    style={style}
    color={lettering.swatch_of(swatches, style.ink).color}
    label="Lettering with {style.phrase(swatches)}"
  />
}

pub const middling = Style { slant: :gentle, weight: :medium, flourishes: :modest, ink: :black }

// Tries out a color that no ink may have yet.
pub view InkSketch(color: Color) {
  <Drawing style={middling} color={color} label="Lettering in this colour"/>
}

view Drawing(style: Style, color: Color, label: Str) {
  live lean = degrees(style.slant)
  live width = nib_width(style.weight)

  <svg
    class="sketch"
    class.pale={is_pale(color)}
    viewBox="-90 -120 380 174"
    role="img"
    aria-label={label}
  >
    // Leaning moves the letters to the right, so they're brought back to the middle.
    <g transform="translate({-@lean / 2} 0) skewX({-@lean})" stroke="{parsed(color)}">
      <Stroke path={word} width={@width}/>
      if ornament(style.flourishes) is some(path) { <Stroke path={path} width={@width / 2 + 1}/> }
    </g>
  </svg>
}

// Hairlines that lie side by side on a slope make the thick and thin strokes of a broad nib.
view Stroke(path: Literal, width: Int) {
  for line in 0..width {
    offset = F64(line) - F64(width - 1) / 2.0
    <path d={path} transform="translate({offset * 0.8} {offset * -0.4})"/>
  }
}
