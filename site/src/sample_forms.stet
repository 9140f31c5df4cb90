// The dialogs that add a sample and correct one.
import editing { Draft }
import widgets/dialog
import widgets/toasts
import ../../share/lettering { Flourishes, Ink, Palette, Sample, Slant, Style, Weight }
import ../../src/book { BookEntry }
import ./layout { Field }
import ./sketch { InkDot, Sketch }

pub view NewSampleDialog(start: Sample, palette: Palette, on.close) {
  var draft = Draft<Sample>.blank().preset((edit new) => new.set(start))

  <dialog.Dialog class="sample-dialog" aria-label="Add a sample" on.close={on.close()}>
    <form
      edits={edit @draft}
      key={1}
      on.submit={
        await Server.book.add(form)
        toasts.show("The sample is in your book.", kind: :success)
        on.close()
      }
    >
      <h2>"Add a sample"</h2>
      <div class="number-and-name">
        <Field label="Number" inputmode="numeric" value={edit @draft.number} required/>
        <Field label="Name, if it has one" value={edit @draft.name} autofocus/>
      </div>
      <StyleFields style={edit @draft.style} palette={palette}/>
      <footer>
        <button class="primary">"Add to the book"</button>
        <button type="button" on.click={on.close()}>"Cancel"</button>
      </footer>
    </form>
  </dialog.Dialog>
}

pub view CorrectSampleDialog(entry: BookEntry, palette: Palette, on.close) {
  live number = entry.sample.number
  var draft = Draft.of(entry.sample)

  <dialog.Dialog class="sample-dialog" aria-label="Correct a sample" on.close={on.close()}>
    <form
      edits={edit @draft}
      key={@number}
      on.submit={
        await Server.book.correct(@number, form)
        on.close()
      }
    >
      <h2>"Correct No. {@number}"</h2>
      if entry.holder_count > 0 {
        <p class="alert warning">
          "This has been handed over, and any verdicts on it will stay. If you've lettered something different, add it as a new sample."
        </p>
      }
      <Field label="Name, if it has one" value={edit @draft.name} autofocus/>
      <StyleFields style={edit @draft.style} palette={palette} saved_ink={entry.sample.style.ink}/>
      <footer>
        <button class="primary">"Save"</button>
        <button type="button" on.click={on.close()}>"Cancel"</button>
      </footer>
    </form>
  </dialog.Dialog>
}

view StyleFields(edit style: Draft<Style>, palette: Palette, saved_ink: Ink? = none) {
  // The one that's chosen stays on offer, though it's set aside while the form is open.
  live offered = palette.in_use_and([saved_ink, @style.ink.value()].filter_map(it => it))

  if @style.value() is some(chosen) {
    if palette.swatches.any(it => it.ink == chosen.ink) {
      <Sketch style={chosen} swatches={palette.swatches}/>
    } else {
      <p class="alert warning">"The ink that you chose has been deleted."</p>
    }
  }
  <Choices legend="Slant">
    for slant in Slant.all {
      <label>
        <input type="radio" name="slant" value={slant} checked={edit @style.slant}/>{slant.label}
      </label>
    }
  </Choices>
  <Choices legend="Weight">
    for weight in Weight.all {
      <label>
        <input type="radio" name="weight" value={weight} checked={edit @style.weight}/>
        {weight.label}
      </label>
    }
  </Choices>
  <Choices legend="Flourishes">
    for flourishes in Flourishes.all {
      <label>
        <input type="radio" name="flourishes" value={flourishes} checked={edit @style.flourishes}/>
        {flourishes.label}
      </label>
    }
  </Choices>
  <Choices legend="Ink">
    for swatch in @offered {
      <label>
        <input
          type="radio"
          name="ink"
          form-part={edit @style.ink}
          checked={@style.ink.value() == swatch.ink}
          on.change={@style.ink.set(swatch.ink)}
        />
        <InkDot swatch={swatch}/>
        {swatch.name}
      </label>
    }
  </Choices>
}

view Choices(legend: Str, children: view()) {
  <fieldset class="choices"><legend>{legend}</legend><div>children()</div></fieldset>
}
