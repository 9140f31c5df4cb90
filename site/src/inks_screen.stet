// A calligrapher's list of inks.
import calls
import icons { Icon }
import widgets/dialog
import widgets/menus
import widgets/toasts
import ../../share/lettering { Swatch }
import ../../src/inks
import ./ink_forms { EditInkDialog, NewInkDialog }
import ./layout { Shell }
import ./sketch { InkDot }

view InksScreen() at "/samples/inks" in Shell {
  live palette = await Server.inks.list()
  var is_adding = false

  <title>"Your inks"</title>
  <header>
    <hgroup>
      <h1>"Your inks"</h1>
      <p>
        "Set an ink aside when it runs out. A couple sees only the inks of the samples that they hold."
      </p>
    </hgroup>
    <a class="button" href="/samples">"Back to the book"</a>
    <button class="primary" on.click={@is_adding = true}>
      <Icon name={icons.plus}/>"Add an ink"
    </button>
  </header>
  <ul class="list inks" tabindex="-1">
    for swatch in @palette.swatches {
      <InkRow swatch={swatch} is_in_use={@palette.in_use.has(swatch.ink)}/>
    }
  </ul>
  if @is_adding {
    <NewInkDialog
      on.add={toasts.show("The ink is at the end of your list.", kind: :success)}
      on.close={@is_adding = false}
    />
  }
}

view InkRow(swatch: Swatch, is_in_use: Bool) {
  live decision = calls.deciding_on(swatch)
  var is_editing = false

  action delete() {
    skip if running

    if await dialog.confirm("Delete {swatch.name}?", accept: "Delete", is_destructive: true) {
      await Server.inks.delete(@decision.seen)
    }
  }

  <li>
    <InkDot swatch={swatch}/>
    <div class="ink-name">{swatch.name}</div>
    if not is_in_use { <span class="badge">"Set aside"</span> }
    <menus.Menu class="ghost icon small" aria-label="Change {swatch.name}">
      view label() { <Icon name={icons.ellipsis}/> }
      <menus.MenuItem on.click={await Server.inks.set_in_use(swatch.ink, not is_in_use)}>
        if is_in_use { "Set aside" } else { "Bring back" }
      </menus.MenuItem>
      if swatch.ink is :own(_) {
        <menus.MenuItem on.click={@is_editing = true}>"Rename or recolour"</menus.MenuItem>
        <menus.MenuItem on.click={delete()}>"Delete"</menus.MenuItem>
      }
    </menus.Menu>
    if @is_editing {
      <EditInkDialog swatch={swatch} on.close={@is_editing = false}/>
    }
  </li>
}
