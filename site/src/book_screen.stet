// A calligrapher's book of samples.
import calls
import icons { Icon }
import widgets/dialog
import widgets/menus
import widgets/toasts
import ../../share/lettering { Palette, Sample, Style }
import ../../src/book { BookEntry, Withdrawal }
import ../../src/inks
import ./layout { Shell }
import ./sample_card { SampleCard }
import ./sample_forms { SampleDialog }
import ./sketch

view BookScreen() at "/samples" in Shell {
  live entries = await Server.book.list()
  live palette = await Server.inks.list()
  var new_sample: Sample? = none

  fn begin_sample() {
    number = lettering.next_number(@entries.map(entry => entry.sample.number))
      else fail calls.invalid("Every number is taken, so your book is full.")
    style = Style { ..sketch.middling, ink: @palette.in_use[0] }
    @new_sample = Sample { number, name: "", style }
  }

  <title>"Sample book"</title>
  <header>
    <hgroup>
      <h1>"Sample book"</h1>
      <p>
        "Number each sample on its paper, and record it here. Every couple is shown from this book."
      </p>
    </hgroup>
    <a class="button" href="/samples/inks"><Icon name={icons.palette}/>"Your inks"</a>
    <button class="primary" on.click={begin_sample()}>
      <Icon name={icons.plus}/>"Add a sample"
    </button>
  </header>
  if @entries.is_empty() {
    <div class="empty">
      <p>"Your book has no samples yet."</p>
      <button on.click={await Server.book.add_classics()}>"Start with the classics"</button>
    </div>
  }
  <ul class="samples" tabindex="-1">
    for entry in @entries key entry.sample.number { <BookCard entry={entry} palette={@palette}/> }
  </ul>
  if @new_sample is some(start) {
    <SampleDialog purpose={:add(start)} palette={@palette} on.close={@new_sample = none}/>
  }
}

view BookCard(entry: BookEntry, palette: Palette) {
  live number = entry.sample.number
  live decision = calls.deciding_on(entry.sample)
  var is_correcting = false

  action delete() {
    skip if running

    if await dialog.confirm("Delete No. {@number}?", accept: "Delete", is_destructive: true) {
      await Server.book.delete(@decision.seen)
    }
  }

  action withdraw() {
    skip if running

    if await dialog.confirm(
      "Withdraw No. {@number}?",
      detail: "It will be retired, and taken back from every couple who haven't marked it.",
      accept: "Withdraw",
      is_destructive: true,
    ) {
      done = await Server.book.withdraw(@decision.seen)
      announce(@number, done)
    }
  }

  <SampleCard sample={entry.sample} swatches={[entry.swatch]} class.retired={entry.is_retired}>
    <footer class="row">
      if entry.is_retired { <span class="badge">"Retired"</span> }
      if entry.holder_count > 0 {
        <small class="muted">"Handed to {entry.holder_count.with_noun("couple", "couples")}"</small>
      }
      <menus.Menu class="ghost icon small end" aria-label="Change No. {@number}">
        view label() { <Icon name={icons.ellipsis}/> }
        <menus.MenuItem on.click={@is_correcting = true}>"Correct"</menus.MenuItem>
        <menus.MenuItem on.click={await Server.book.set_retired(@number, not entry.is_retired)}>
          if entry.is_retired { "Bring back" } else { "Retire" }
        </menus.MenuItem>
        if entry.holder_count == 0 {
          <menus.MenuItem on.click={delete()}>"Delete"</menus.MenuItem>
        } else {
          <menus.MenuItem on.click={withdraw()}>"Withdraw"</menus.MenuItem>
        }
      </menus.Menu>
    </footer>
    if @is_correcting {
      <SampleDialog purpose={:correct(entry)} palette={palette} on.close={@is_correcting = false}/>
    }
  </SampleCard>
}

fn announce(number: Int, done: Withdrawal) {
  news = "No. {number} is retired, and was taken back from {couples(done.taken_from)}."
  if done.kept_by == 0 {
    toasts.show(news, kind: :success)
  } else {
    // They'll need to talk to those couples, so this stays until it's dismissed.
    warning = "{news} It stays with {couples(done.kept_by)} who have marked it."
    toasts.show(warning, kind: :warning, duration: 0s)
  }
}

fn couples(count: Int) -> Text {
  if count == 0 { "no couples" } else { count.with_noun("couple", "couples") }
}
