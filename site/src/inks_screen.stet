// A calligrapher's list of inks.
import icons { Icon }
import widgets/toasts
import ../../share/lettering { Swatch }
import ../../src/inks
import ./ink_forms { NewInkDialog }
import ./layout { Shell }
import ./sketch { InkDot }

view InksScreen() at "/samples/inks" in Shell {
  live palette = await Server.inks.list()
  var is_adding = false

  <title>"Your inks"</title>
  <header>
    <hgroup>
      <h1>"Your inks"</h1>
      <p>"A couple sees only the inks of the samples that they hold."</p>
    </hgroup>
    <a class="button" href="/samples">"Back to the book"</a>
    <button class="primary" on.click={@is_adding = true}>
      <Icon name={icons.plus}/>"Add an ink"
    </button>
  </header>
  <ul class="list inks" tabindex="-1">
    for swatch in @palette.swatches { <InkRow swatch={swatch}/> }
  </ul>
  if @is_adding {
    <NewInkDialog
      on.add={toasts.show("The ink is at the end of your list.", kind: :success)}
      on.close={@is_adding = false}
    />
  }
}

view InkRow(swatch: Swatch) {
  <li>
    <InkDot swatch={swatch}/>
    <div class="ink-name">{swatch.name}</div>
  </li>
}
