// The samples that a couple holds, with what each of them said and why.
import fields
import icons { Icon }
import extra/data_table
import ../../share/lettering { SampleNumber, Swatch, Verdict }
import ../../src/handouts
import ../../src/overview { Handed, Report }
import ./couple_report { as_held, Client, clients_of }
import ./sample_card { SampleLine }
import ./taste_view

// The table sorts by fields, so each client's column is named after their half. It would set a
// column of numbers to the right, so the samples sort by `order`, which is text.
data Row { order: Text, first: Verdict?, second: Verdict?, handed: Handed }

Row is fields.Fields

pub view HandedTable(report: Report) {
  live clients = clients_of(report)
  live rows = report.handed.map(it => Row {
    order: it.sample.number.zero_pad(3),
    first: it.first,
    second: it.second,
    handed: it,
  })

  live columns = [data_table.column("order", "Sample", cell_class: "wrap")]
    + @clients.map(it => data_table.column(it.half.name, it.name, cell_class: "wrap"))
    + [data_table.actions_column("Take back")]
  live table = data_table.table(@rows, row => row.order, @columns)

  <data_table.Table
    table={@table}
    class="handed"
    label="Samples handed over"
    empty="You haven't handed them any samples yet."
  >
    view cell(row, field) {
      if @clients.first_where(it => it.half.name == field) is some(client) {
        <VerdictCell client={client} handed={row.handed} swatches={report.palette.swatches}/>
      } else if field == "order" {
        <SampleLine held={as_held(report, row.handed.sample)}/>
      } else if row.first is none and row.second is none {
        <TakeBack id={report.id} number={row.handed.sample.number}/>
      }
    }
  </data_table.Table>
  if @table.page_count > 1 { <data_table.Footer table={@table}/> }
}

view VerdictCell(client: Client, handed: Handed, swatches: [Swatch]) {
  <div class="verdict-cell">
    match client.verdict_on(handed) {
      none => <span class="muted">"Not marked yet"</span>
      some(:yes) => <b class="said-yes"><Icon name={icons.check}/>"Yes"</b>
      some(:no) => <b class="said-no"><Icon name={icons.x}/>"No"</b>
    }
    if client.taste.rejections.first_where(it => it.number == handed.sample.number)
        is some(rejection) {
      <small>
        match rejection.reason {
          :blamed(feature) => "Down to {feature.phrase(swatches)}"
          :undecided(suspects) => "Could be {taste_view.either_phrase(suspects, swatches)}"
          :unexplained => <mark>"Unexplained"</mark>
        }
      </small>
    }
  </div>
}

view TakeBack(id: Str, number: SampleNumber) {
  <button
    class="ghost icon small"
    aria-label="Take back No. {number}"
    data-tip="Take it back"
    on.click={await Server.handouts.take_back(id, number)}
  >
    <Icon name={icons.undo_2}/>
  </button>
}
