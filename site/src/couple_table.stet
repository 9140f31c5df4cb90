// Where each of a calligrapher's couples has got to.
import fields
import locale
import time
import extra/data_table { DataTable }
import ../../share/lettering { Sample, Swatch }
import ../../src/overview { Summary }
import ./sketch { Sketch }
import ./taste_view

// Those who are waiting for the calligrapher come first.
table Stage | tone: Literal {
  matched   | "success"
  new       | "warning"
  looking   | "muted"
  settled   | "primary"
}

// `samples` has the one that they've settled on, or else those that they both like.
data Row {
  id: Text,
  names: Text,
  wedding: time.Date?,
  stage: Stage,
  samples: List<Sample>,
  swatches: List<Swatch>,
  waiting_for: Text,
  handed_count: Int,
}

Row is fields.Fields

fn Row.of(summary: Summary) -> Row {
  Row {
    id: summary.id,
    names: "{summary.details.first.name} & {summary.details.second.name}",
    wedding: summary.details.wedding,
    stage: stage_of(summary),
    samples: if summary.chosen is some(sample) { [sample] } else { summary.both_like },
    swatches: summary.swatches,
    waiting_for: waiting_for(summary),
    handed_count: summary.handed_count,
  }
}

fn stage_of(summary: Summary) -> Stage {
  if summary.chosen is not none { return :settled }
  if not summary.both_like.is_empty() { return :matched }
  if summary.handed_count == 0 { :new } else { :looking }
}

fn waiting_for(summary: Summary) -> Text {
  (first, second) = (summary.details.first.name, summary.details.second.name)
  behind = [(first, summary.first_to_mark), (second, summary.second_to_mark)].filter(it => it.1 > 0)
  if behind.is_empty() or summary.chosen is not none { return "Nobody" }
  behind.map(((name, count)) => "{name} ({count})").join(", ")
}

fn Row.stage_label(self) -> Text {
  numbers = taste_view.numbers_phrase(@samples.map(sample => sample.number))
  match @stage {
    :matched => "Both like {numbers}"
    :new => "Nothing handed over"
    :looking => "Still looking"
    :settled => "Settled on {numbers}"
  }
}

pub view CoupleTable(summaries: List<Summary>) {
  live columns = [
    data_table.column("names", "Couple"),
    data_table.column("wedding", "Wedding"),
    data_table.column("stage", "Stage", cell_class: "wrap"),
    data_table.column("waiting_for", "Waiting for"),
    data_table.column("handed_count", "Samples"),
  ]
  live rows = summaries.map(Row.of)
  live table = data_table.table(@rows, row => row.id, @columns, default_sort: "stage,wedding")

  <DataTable table={@table} label="Couples" class="couples">
    view cell(row, field) {
      match field {
        "names" => <a class="row-link couple-link" href="/couples/{row.id}">{row.names}</a>
        "wedding" => <WeddingDate day={row.wedding}/>
        "stage" => <StageCell row={row}/>
        else => "{@table.cell_text(row, field)}"
      }
    }
  </DataTable>
}

view WeddingDate(day: time.Date?) {
  var today = locale.local_date(Clock.now())

  if day is some(date) {
    {locale.date(date)}
    if @today is some(now) and date < now { <span class="muted">" (past)"</span> }
  } else {
    <span class="muted">"Not set"</span>
  }
}

view StageCell(row: Row) {
  <div class="stage">
    <span class="status {row.stage.tone}">{row.stage_label()}</span>
    if row.samples.first() is some(sample) {
      <Sketch style={sample.style} swatches={row.swatches}/>
    }
  </div>
}
