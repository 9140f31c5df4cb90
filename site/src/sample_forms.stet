// The dialogs that add a sample and correct one.
import editing { Draft }
import widgets/dialog
import widgets/toasts
import ../../share/lettering { Flourishes, Ink, Palette, Sample, Slant, Style, Weight }
import ../../src/book { BookEntry }
import ./ink_choices { InkChoices }
import ./ink_forms { NewInkDialog }
import ./layout { Field }
import ./sketch { Sketch }

pub view NewSampleDialog(start: Sample, palette: Palette, on.close) {
  var draft = Draft<Sample>.blank().preset((edit new) => new.set(start))
  var ink_search = ""
  var is_adding_ink = false

  <dialog.Dialog class="sample-dialog" aria-label="Add a sample" on.close={on.close()}>
    <form
      edits={edit @draft}
      key={1}
      on.submit={
        ink_choices.check_is_picked(@ink_search)
        await Server.book.add(form)
        toasts.show("The sample is in your book.", kind: :success)
        on.close()
      }
    >
      <h2>"Add a sample"</h2>
      <div class="number-and-name">
        <Field label="Number" inputmode="numeric" value={edit @draft.number} required/>
        <Field label="Name, if it has one" value={edit @draft.name} autofocus/>
      </div>
      <StyleFields
        style={edit @draft.style}
        ink_search={edit @ink_search}
        palette={palette}
        on.add_ink={@is_adding_ink = true}
      />
      <footer>
        <button class="primary">"Add to the book"</button>
        <button type="button" on.click={on.close()}>"Cancel"</button>
      </footer>
    </form>
  </dialog.Dialog>
  if @is_adding_ink {
    <NewInkDialog on.add={@draft.style.ink.set(value)} on.close={@is_adding_ink = false}/>
  }
}

pub view CorrectSampleDialog(entry: BookEntry, palette: Palette, on.close) {
  live number = entry.sample.number
  var draft = Draft.of(entry.sample)
  var ink_search = ""
  var is_adding_ink = false

  <dialog.Dialog class="sample-dialog" aria-label="Correct a sample" on.close={on.close()}>
    <form
      edits={edit @draft}
      key={@number}
      on.submit={
        ink_choices.check_is_picked(@ink_search)
        await Server.book.correct(@number, form)
        on.close()
      }
    >
      <h2>"Correct No. {@number}"</h2>
      if entry.holder_count > 0 {
        <p class="alert warning">
          "This has been handed over, and any verdicts on it will stay. If you've lettered something different, add it as a new sample."
        </p>
      }
      <Field label="Name, if it has one" value={edit @draft.name} autofocus/>
      <StyleFields
        style={edit @draft.style}
        ink_search={edit @ink_search}
        palette={palette}
        on.add_ink={@is_adding_ink = true}
        saved_ink={entry.sample.style.ink}
      />
      <footer>
        <button class="primary">"Save"</button>
        <button type="button" on.click={on.close()}>"Cancel"</button>
      </footer>
    </form>
  </dialog.Dialog>
  if @is_adding_ink {
    <NewInkDialog on.add={@draft.style.ink.set(value)} on.close={@is_adding_ink = false}/>
  }
}

view StyleFields(
  edit style: Draft<Style>,
  edit ink_search: Text,
  palette: Palette,
  saved_ink: Ink? = none,
  on.add_ink,
) {
  if @style.value() is some(chosen) {
    if palette.swatches.any(it => it.ink == chosen.ink) {
      <Sketch style={chosen} swatches={palette.swatches}/>
    } else {
      <p class="alert warning">"The ink that you chose has been deleted."</p>
    }
  }
  <Choices legend="Slant">
    for slant in Slant.all {
      <label>
        <input type="radio" name="slant" value={slant} checked={edit @style.slant}/>{slant.label}
      </label>
    }
  </Choices>
  <Choices legend="Weight">
    for weight in Weight.all {
      <label>
        <input type="radio" name="weight" value={weight} checked={edit @style.weight}/>
        {weight.label}
      </label>
    }
  </Choices>
  <Choices legend="Flourishes">
    for flourishes in Flourishes.all {
      <label>
        <input type="radio" name="flourishes" value={flourishes} checked={edit @style.flourishes}/>
        {flourishes.label}
      </label>
    }
  </Choices>
  <Choices legend="Ink" class="ink-choices">
    <InkChoices
      ink={edit @style.ink}
      search={edit @ink_search}
      palette={palette}
      saved={saved_ink}
      on.add={on.add_ink()}
    />
  </Choices>
}

view Choices(legend: Str, children: view(), ...fieldset) {
  <fieldset class="choices" ...><legend>{legend}</legend><div>children()</div></fieldset>
}
