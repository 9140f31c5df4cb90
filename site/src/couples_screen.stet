// A calligrapher's list of couples.
import fields
import icons { Icon }
import time
import extra/data_table { DataTable }
import ../../src/overview { Summary }
import ./couple_forms { NewCoupleDialog }
import ./layout { Shell }

data Row { id: Text, names: Text, wedding: time.Date? }

Row is fields.Fields

fn Row.of(summary: Summary) -> Row {
  details = summary.details
  Row {
    id: summary.id,
    names: "{details.first.name} & {details.second.name}",
    wedding: details.wedding,
  }
}

view CouplesScreen() at "/couples" in Shell {
  live summaries = await Server.overview.list()
  var is_adding = false

  <title>"Couples"</title>
  <header>
    <h1>"Couples"</h1>
    <button class="primary" on.click={@is_adding = true}>
      <Icon name={icons.plus}/>"Add a couple"
    </button>
  </header>
  if @summaries.is_empty() {
    <div class="empty">
      <p>"You have no couples yet."</p>
      <p>
        "Record your samples in the "
        <a href="/samples">"sample book"</a>
        ", and then add a couple to show them to."
      </p>
    </div>
  } else {
    <CoupleTable rows={@summaries.map(Row.of)}/>
  }
  if @is_adding { <NewCoupleDialog on.close={@is_adding = false}/> }
}

view CoupleTable(rows: List<Row>) {
  live columns = [data_table.column("names", "Couple"), data_table.column("wedding", "Wedding")]
  live table = data_table.table(rows, row => row.id, @columns, default_sort: "wedding")

  <DataTable table={@table} label="Couples">
    view cell(row, field) {
      match field {
        "names" => <a class="row-link couple-link" href="/couples/{row.id}">{row.names}</a>
        else => "{@table.cell_text(row, field)}"
      }
    }
  </DataTable>
}
