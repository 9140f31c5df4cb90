// The samples that a couple holds, with what each of them said and why.
import fields
import icons { Icon }
import extra/data_table
import ../../share/lettering { Sample, SampleNumber, Swatch, Verdict }
import ../../src/handouts
import ../../src/overview { Report }
import ../../src/taste { Taste }
import ./sample_card { SampleLine }
import ./taste_view

// The table would set a column of numbers to the right, so it sorts by `order`, which is text.
data Row { order: Text, sample: Sample, first: Verdict?, second: Verdict? }

Row is fields.Fields

pub view HandedTable(report: Report) {
  live rows = report.handed.map(it => Row {
    order: it.sample.number.zero_pad(3),
    sample: it.sample,
    first: it.first,
    second: it.second,
  })

  live columns = [
    data_table.column("order", "Sample", cell_class: "wrap"),
    data_table.column("first", report.details.first.name, cell_class: "wrap"),
    data_table.column("second", report.details.second.name, cell_class: "wrap"),
    data_table.actions_column("Take back"),
  ]
  live table = data_table.table(@rows, row => row.order, @columns)

  <data_table.Table
    table={@table}
    class="handed"
    label="Samples handed over"
    empty="You haven't handed them any samples yet."
  >
    view cell(row, field) {
      (number, swatches) = (row.sample.number, report.palette.swatches)
      match field {
        "first" => <VerdictCell
          verdict={row.first}
          person={report.first}
          number={number}
          swatches={swatches}
        />
        "second" => <VerdictCell
          verdict={row.second}
          person={report.second}
          number={number}
          swatches={swatches}
        />
        "actions" => if row.first is none and row.second is none {
          <TakeBack id={report.id} number={number}/>
        }
        else => <SampleLine
          sample={row.sample}
          swatches={swatches}
          is_retired={report.retired.has(number)}
        />
      }
    }
  </data_table.Table>
  if @table.page_count > 1 { <data_table.Footer table={@table}/> }
}

view VerdictCell(verdict: Verdict?, person: Taste, number: SampleNumber, swatches: [Swatch]) {
  <div class="verdict-cell">
    match verdict {
      none => <span class="muted">"Not marked yet"</span>
      some(:yes) => <b class="said-yes"><Icon name={icons.check}/>"Yes"</b>
      some(:no) => <b class="said-no"><Icon name={icons.x}/>"No"</b>
    }
    if person.rejections.first_where(it => it.number == number) is some(rejection) {
      <small>
        match rejection.reason {
          :blamed(feature) => "Down to {feature.phrase(swatches)}"
          :undecided(suspects) => "Could be {taste_view.either_phrase(suspects, swatches)}"
          :unexplained => <mark>"Unexplained"</mark>
        }
      </small>
    }
  </div>
}

view TakeBack(id: Str, number: SampleNumber) {
  <button
    class="ghost icon small"
    aria-label="Take back No. {number}"
    data-tip="Take it back"
    on.click={await Server.handouts.take_back(id, number)}
  >
    <Icon name={icons.undo_2}/>
  </button>
}
