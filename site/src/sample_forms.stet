// The dialog that adds a sample or corrects one.
import editing { Draft }
import widgets/dialog
import widgets/toasts
import ../../share/lettering { Flourishes, Palette, Sample, Slant, Style, Weight }
import ../../src/book { BookEntry }
import ./ink_choices { InkChoices }
import ./ink_forms { NewInkDialog }
import ./layout { Field }
import ./sketch { Sketch }

// A new sample starts as the one that's given.
pub type Purpose = add(Sample) | correct(BookEntry)

pub view SampleDialog(purpose: Purpose, palette: Palette, on.close) {
  live saved: Sample? = if purpose is :correct(entry) { entry.sample } else { none }
  var draft = Draft.of(@saved).preset((edit new) => if purpose is :add(start) { new.set(start) })
  var ink_search = ""
  var is_adding_ink = false

  <dialog.Dialog
    class="sample-dialog"
    aria-label={if purpose is :add(_) { "Add a sample" } else { "Correct a sample" }}
    on.close={on.close()}
  >
    <form
      edits={edit @draft}
      key={@saved?.number}
      on.submit={
        ink_choices.check_is_picked(@ink_search)
        if purpose is :correct(entry) {
          await Server.book.correct(entry.sample.number, form)
        } else {
          await Server.book.add(form)
          toasts.show("The sample is in your book.", kind: :success)
        }
        on.close()
      }
    >
      if purpose is :correct(entry) {
        <h2>"Correct No. {entry.sample.number}"</h2>
        if entry.holder_count > 0 {
          <p class="alert warning">
            "This has been handed over, and any verdicts on it will stay. If you've lettered something different, add it as a new sample."
          </p>
        }
        <Field label="Name, if it has one" value={edit @draft.name} autofocus/>
      } else {
        <h2>"Add a sample"</h2>
        <div class="number-and-name">
          <Field label="Number" inputmode="numeric" value={edit @draft.number} required/>
          <Field label="Name, if it has one" value={edit @draft.name} autofocus/>
        </div>
      }
      <StyleFields style={edit @draft.style} palette={palette}/>
      <Choices legend="Ink" class="ink-choices">
        <InkChoices
          ink={edit @draft.style.ink}
          search={edit @ink_search}
          palette={palette}
          saved={@saved?.style.ink}
          on.add={@is_adding_ink = true}
        />
      </Choices>
      <footer>
        <button class="primary">
          if purpose is :add(_) { "Add to the book" } else { "Save" }
        </button>
        <button type="button" on.click={on.close()}>"Cancel"</button>
      </footer>
    </form>
  </dialog.Dialog>
  if @is_adding_ink {
    <NewInkDialog on.add={@draft.style.ink.set(value)} on.close={@is_adding_ink = false}/>
  }
}

// A sketch of the style, and its choices apart from the ink.
view StyleFields(edit style: Draft<Style>, palette: Palette) {
  if @style.value() is some(chosen) {
    if palette.swatches.any(it => it.ink == chosen.ink) {
      <Sketch style={chosen} swatches={palette.swatches}/>
    } else {
      <p class="alert warning">"The ink that you chose has been deleted."</p>
    }
  }
  <Choices legend="Slant">
    for slant in Slant.all {
      <label>
        <input type="radio" name="slant" value={slant} checked={edit @style.slant}/>{slant.label}
      </label>
    }
  </Choices>
  <Choices legend="Weight">
    for weight in Weight.all {
      <label>
        <input type="radio" name="weight" value={weight} checked={edit @style.weight}/>
        {weight.label}
      </label>
    }
  </Choices>
  <Choices legend="Flourishes">
    for flourishes in Flourishes.all {
      <label>
        <input type="radio" name="flourishes" value={flourishes} checked={edit @style.flourishes}/>
        {flourishes.label}
      </label>
    }
  </Choices>
}

view Choices(legend: Str, children: view(), ...fieldset) {
  <fieldset class="choices" ...><legend>{legend}</legend><div>children()</div></fieldset>
}
