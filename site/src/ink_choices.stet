// Where the sample form picks an ink.
import calls
import editing { Draft }
import icons { Icon }
import unicode
import widgets/combobox { Combobox }
import ../../share/lettering { Ink, Palette, Swatch }
import ./searching { is_part_of, is_whole_name }
import ./sketch { InkDot }

// More than these would crowd a phone, so they're found by name instead.
const most_buttons = 12

// `saved` is the ink of the sample that's being corrected. `on.add` asks for a new one.
pub view InkChoices(
  edit ink: Draft<Ink>,
  edit search: Text,
  palette: Palette,
  saved: Ink?,
  on.add,
) {
  live chosen = @ink.value()

  // The one that's chosen stays on offer, though it's set aside while the form is open.
  live offered = palette.in_use_and([saved, @chosen].filter_map(it => it))
  live is_long = @offered.size > most_buttons

  for swatch in @offered if not @is_long or swatch.ink == @chosen {
    <label>
      <input
        type="radio"
        name="ink"
        form-part={edit @ink}
        checked={swatch.ink == @chosen}
        on.change={@ink.set(swatch.ink)}
      />
      <InkDot swatch={swatch}/>
      {swatch.name}
    </label>
  }
  <button
    type="button"
    class="ghost"
    on.click={
      @search = ""
      on.add()
    }
  >
    <Icon name={icons.plus}/>"New ink"
  </button>
  if @is_long or not @search.is_empty() {
    <Combobox
      aria-label="Find another ink"
      placeholder="Find another ink"
      form-part={edit @ink}
      mode={:auto_highlight}
      text={@search}
      options={matching(@offered, @search)}
      option_class="ink-option"
      on.input={@search = value}
      on.pick={
        @ink.set(value.ink)
        @search = ""
      }
    >
      view row(swatch) { <InkDot swatch={swatch}/>{swatch.name} }
    </Combobox>
  }
}

// Otherwise typing "Copper" and pressing Save would record the ink that was chosen before.
pub fn check_is_picked(search: Str) {
  if not search.is_blank() {
    fail calls.invalid("“{search}” hasn't been picked. Pick an ink, or delete what you typed.")
  }
}

// Enter picks the first. A whole name comes before the rest, which go from the shortest.
fn matching(swatches: [Swatch], search: Str) -> List<Swatch> {
  // If any has the whole name that was typed, so has the first.
  spec typed = unicode.name_key(search)
  claim if typed != "" and any it in swatches { unicode.name_key(it.name) == typed } {
    result.size > 0 and unicode.name_key(result[0].name) == typed
  }

  claim every it in result { swatches.has(it) }

  named = swatches.filter(it => is_whole_name(search, it.name))
  rest = swatches.filter(it => is_part_of(search, it.name) and not named.has(it))
  named + if search.is_blank() { rest } else { rest.sorted_by(it => it.name.char_count()) }
}
