// The dialogs that add an ink and change one.
import editing { Draft }
import widgets/dialog
import ../../share/lettering { Ink, Swatch }
import ../../src/inks { Details }
import ./layout { Field }
import ./sketch { InkSketch }

pub view NewInkDialog(on.add: Ink, on.close) {
  var draft = Draft<Details>.blank().preset((edit new) => new.color.set("#b87333"))

  <dialog.Dialog class="ink-dialog" aria-label="Add an ink" on.close={on.close()}>
    <form
      edits={edit @draft}
      key={1}
      on.submit={
        ink = await Server.inks.add(form)
        await on.add(ink)
        on.close()
      }
    >
      <h2>"Add an ink"</h2>
      <InkFields details={edit @draft}/>
      <footer>
        <button class="primary">"Add to your inks"</button>
        <button type="button" on.click={on.close()}>"Cancel"</button>
      </footer>
    </form>
  </dialog.Dialog>
}

pub view EditInkDialog(swatch: Swatch, on.close) {
  var draft = Draft.of(Details { name: swatch.name, color: swatch.color })

  <dialog.Dialog class="ink-dialog" aria-label="Rename or recolour" on.close={on.close()}>
    <form
      edits={edit @draft}
      key={swatch.ink}
      on.submit={
        await Server.inks.update(swatch.ink, form)
        on.close()
      }
    >
      <h2>"Rename or recolour"</h2>
      <p class="muted">"Every couple who holds a sample in this ink will see the change."</p>
      <InkFields details={edit @draft}/>
      <footer>
        <button class="primary">"Save"</button>
        <button type="button" on.click={on.close()}>"Cancel"</button>
      </footer>
    </form>
  </dialog.Dialog>
}

view InkFields(edit details: Draft<Details>) {
  if @details.color.value() is some(color) { <InkSketch color={color}/> }
  <div class="name-and-color">
    <Field label="Ink's name" value={edit @details.name} required autofocus autocomplete="off"/>
    <Field label="Colour" type="color" value={edit @details.color}/>
  </div>
}
