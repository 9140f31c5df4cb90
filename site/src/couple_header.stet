// The top of a couple's screen: who they are, and any invitation that's still waiting.
import calls
import icons { Icon }
import locale
import router
import widgets/dialog
import widgets/menus
import widgets/toasts
import ../../src/couples { Details }
import ../../src/invitations { Contact }
import ./couple_forms { EditCoupleDialog }

pub view CoupleHeader(id: Str, details: Details, children: view()) {
  live names = "{details.first.name} & {details.second.name}"
  live decision = calls.deciding_on(details)
  var is_editing = false

  action remove() {
    skip if running

    detail = "All of their verdicts will be erased, and that can't be undone."
    if await dialog.confirm(
      "Remove {@names}?",
      detail: detail,
      accept: "Remove",
      is_destructive: true,
    ) {
      await Server.couples.remove(id, @decision.seen)
      router.replace("/couples")
    }
  }

  <title>{@names}</title>
  <header>
    <hgroup>
      <h1>{@names}</h1>
      if details.wedding is some(day) { <p>"Wedding on {locale.date(day, :long)}"</p> }
    </hgroup>
    children()
    <menus.Menu class="ghost icon" aria-label="Change this couple">
      view label() { <Icon name={icons.ellipsis}/> }
      <menus.MenuItem on.click={@is_editing = true}>"Edit their details"</menus.MenuItem>
      <menus.MenuItem on.click={remove()}>"Remove this couple"</menus.MenuItem>
    </menus.Menu>
  </header>
  if @is_editing {
    <EditCoupleDialog id={id} details={details} on.close={@is_editing = false}/>
  }
}

pub view Invitation(id: Str, invitee: Contact) {
  <div class="alert invitation">
    <p>"{invitee.name} hasn't yet used the invitation that went to {invitee.email}."</p>
    <button
      class="small"
      aria-label="Invite {invitee.name} again"
      on.click={
        await Server.invitations.send_again(id, invitee.email)
        toasts.show("A new link is on its way.", kind: :success)
      }
    >
      "Invite again"
    </button>
  </div>
}
