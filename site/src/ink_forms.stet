// The dialog that adds an ink.
import editing { Draft }
import widgets/dialog
import ../../share/lettering { Ink }
import ../../src/inks { Details }
import ./layout { Field }
import ./sketch { InkSketch }

pub view NewInkDialog(on.add: Ink, on.close) {
  var draft = Draft<Details>.blank().preset((edit new) => new.color.set("#b87333"))

  <dialog.Dialog class="ink-dialog" aria-label="Add an ink" on.close={on.close()}>
    <form
      edits={edit @draft}
      key={1}
      on.submit={
        ink = await Server.inks.add(form)
        await on.add(ink)
        on.close()
      }
    >
      <h2>"Add an ink"</h2>
      <InkFields details={edit @draft}/>
      <footer>
        <button class="primary">"Add to your inks"</button>
        <button type="button" on.click={on.close()}>"Cancel"</button>
      </footer>
    </form>
  </dialog.Dialog>
}

view InkFields(edit details: Draft<Details>) {
  if @details.color.value() is some(color) { <InkSketch color={color}/> }
  <div class="name-and-color">
    <Field label="Ink's name" value={edit @details.name} required autofocus autocomplete="off"/>
    <Field label="Colour" type="color" value={edit @details.color}/>
  </div>
}
