// Where each of a calligrapher's couples has got to.
import fields
import locale
import time
import extra/data_table { DataTable }
import ../../share/lettering { Sample, Swatch }
import ../../src/overview { Summary }
import ./sketch { Sketch }
import ./taste_view

// Those who are waiting for the calligrapher come first.
table Stage | tone: Literal {
  matched   | "success"
  new       | "warning"
  looking   | "muted"
  settled   | "primary"
}

// The search only reads fields, so all the words that a row shows are in these. `samples` has the
// one that they've settled on, or else those that they both like.
data Row {
  id: Text,
  names: Text,
  wedding: time.Date?,
  wedding_note: Text,
  stage: Stage,
  stage_label: Text,
  samples: List<Sample>,
  swatches: List<Swatch>,
  waiting_for: Text,
  handed_count: Int,
}

Row is fields.Fields

fn Row.of(summary: Summary, today: time.Date?) -> Row {
  stage = stage_of(summary)
  samples: List<Sample> = if summary.chosen is some(sample) { [sample] } else { summary.both_like }
  Row {
    id: summary.id,
    names: "{summary.details.first.name} & {summary.details.second.name}",
    wedding: summary.details.wedding,
    wedding_note: wedding_note(summary.details.wedding, today),
    stage,
    stage_label: stage_label(stage, samples),
    samples,
    swatches: summary.swatches,
    waiting_for: waiting_for(summary),
    handed_count: summary.handed_count,
  }
}

fn wedding_note(wedding: time.Date?, today: time.Date?) -> Text {
  day = wedding else return "Not set"
  if today is some(now) and day < now { " (past)" } else { "" }
}

fn stage_of(summary: Summary) -> Stage {
  if summary.chosen is not none { return :settled }
  if not summary.both_like.is_empty() { return :matched }
  if summary.handed_count == 0 { :new } else { :looking }
}

fn waiting_for(summary: Summary) -> Text {
  (first, second) = (summary.details.first.name, summary.details.second.name)
  behind = [(first, summary.first_to_mark), (second, summary.second_to_mark)].filter(it => it.1 > 0)
  if behind.is_empty() or summary.chosen is not none { return "Nobody" }
  behind.map(((name, count)) => "{name} ({count})").join(", ")
}

fn stage_label(stage: Stage, samples: [Sample]) -> Text {
  numbers = taste_view.numbers_phrase(samples.map(sample => sample.number))
  match stage {
    :matched => "Both like {numbers}"
    :new => "Nothing handed over"
    :looking => "Still looking"
    :settled => "Settled on {numbers}"
  }
}

pub view CoupleTable(summaries: List<Summary>) {
  var today = locale.local_date(Clock.now())
  live columns = [
    data_table.column("names", "Couple"),
    data_table.column("wedding", "Wedding", also_shows: ["wedding_note"]),
    data_table.column("stage", "Stage", cell_class: "wrap", searchable: false, also_shows: [
      "stage_label",
    ]),
    data_table.column("waiting_for", "Waiting for"),
    data_table.column("handed_count", "Samples"),
  ]
  live rows = summaries.map(summary => Row.of(summary, @today))
  live table = data_table.table(@rows, row => row.id, @columns, default_sort: "stage,wedding")

  <DataTable table={@table} label="Couples" class="couples">
    view cell(row, field) {
      match field {
        "names" => <a class="row-link couple-link" href="/couples/{row.id}">{row.names}</a>
        "wedding" => <WeddingCell row={row}/>
        "stage" => <StageCell row={row}/>
        else => "{@table.cell_text(row, field)}"
      }
    }
  </DataTable>
}

view WeddingCell(row: Row) {
  if row.wedding is some(day) { {locale.date(day)} }
  <span class="muted">{row.wedding_note}</span>
}

view StageCell(row: Row) {
  <div class="stage">
    <span class="status {row.stage.tone}">{row.stage_label}</span>
    if row.samples.first() is some(sample) {
      <Sketch style={sample.style} swatches={row.swatches}/>
    }
  </div>
}
