// A calligrapher's list of couples.
import icons { Icon }
import ../../src/overview
import ./couple_forms { NewCoupleDialog }
import ./couple_table { CoupleTable }
import ./layout { Shell }

view CouplesScreen() at "/couples" in Shell {
  live summaries = await Server.overview.list()
  var is_adding = false

  <title>"Couples"</title>
  <header>
    <h1>"Couples"</h1>
    <button class="primary" on.click={@is_adding = true}>
      <Icon name={icons.plus}/>"Add a couple"
    </button>
  </header>
  if @summaries.is_empty() {
    <div class="empty">
      <p>"You have no couples yet."</p>
      <p>
        "Record your samples in the "
        <a href="/samples">"sample book"</a>
        ", and then add a couple to show them to."
      </p>
    </div>
  } else {
    <CoupleTable summaries={@summaries}/>
  }
  if @is_adding { <NewCoupleDialog on.close={@is_adding = false}/> }
}
