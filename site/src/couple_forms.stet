// The dialogs that add a couple and change their details.
import editing { Draft }
import router
import widgets/dialog
import ../../src/couples { Details }
import ../../src/invitations { Contact }
import ./layout { Field }

pub view NewCoupleDialog(on.close) {
  var draft = Draft<Details>.blank()

  <dialog.Dialog class="couple-dialog" aria-label="Add a couple" on.close={on.close()}>
    <form
      edits={edit @draft}
      key={1}
      on.submit={
        id = await Server.couples.add(form)
        router.push("/couples/{id}")
      }
    >
      <h2>"Add a couple"</h2>
      <CoupleFields details={edit @draft}/>
      <footer>
        <button class="primary">"Add and invite"</button>
        <button type="button" on.click={on.close()}>"Cancel"</button>
      </footer>
    </form>
  </dialog.Dialog>
}

pub view EditCoupleDialog(id: Str, details: Details, on.close) {
  var draft = Draft.of(details)

  <dialog.Dialog class="couple-dialog" aria-label="Edit their details" on.close={on.close()}>
    <form
      edits={edit @draft}
      key={id}
      on.submit={
        await Server.couples.update(id, form)
        on.close()
      }
    >
      <h2>"Edit their details"</h2>
      <CoupleFields details={edit @draft}/>
      <footer>
        <button class="primary">"Save"</button>
        <button type="button" on.click={on.close()}>"Cancel"</button>
      </footer>
    </form>
  </dialog.Dialog>
}

view CoupleFields(edit details: Draft<Details>) {
  <p class="muted">
    "Each of them signs in with their own address. We email a link to anyone who has no account."
  </p>
  <ContactFields whose="First client's" contact={edit @details.first}/>
  <ContactFields whose="Second client's" contact={edit @details.second}/>
  <Field label="Wedding date, if it's set" type="date" value={edit @details.wedding}/>
}

view ContactFields(whose: Str, edit contact: Draft<Contact>) {
  <div class="contact-fields">
    <Field label="{whose} name" value={edit @contact.name} required autocomplete="off"/>
    <Field
      label="{whose} email"
      type="email"
      value={edit @contact.email}
      required
      autocomplete="off"
    />
  </div>
}
