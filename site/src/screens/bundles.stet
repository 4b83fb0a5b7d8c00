// Every bundle, with how far it has got.
import fields
import icons { Icon }
import time { Date }
import extra/data_table { DataTable, column }
import ../book
import ../frame { Frame }
import ../parts/strip { Legend, Strip }
import ../rules/progress { Step }
import ../rules/register { Register }
import ../words
import ./bundle_forms { CutBundles }

data Row { number: Int, style: Text, cut: Text, pieces: Int, cut_on: Date, stage: Text }
Row is fields.Fields

fn stage(steps: [Step]) -> Str {
  if steps.any(it => it.state is :overclaimed | :disputed | :unclaimed) { return "Needs a look" }
  if steps.all(it => it.state == :open) { return "Not started" }
  if steps.all(it => it.state == :done) { "Finished" } else { "On the line" }
}

fn steps_of(register: Register, number: Int) -> List<Step> {
  bundle = register.bundles.get(number) else return []
  progress.steps(bundle, register.styles[bundle.style])
}

fn rows(register: Register) -> List<Row> {
  register.bundles.map((number, bundle) => Row {
    number,
    style: words.style(register.styles[bundle.style]),
    cut: words.size_and_color(bundle.label),
    pieces: bundle.label.pieces,
    cut_on: bundle.label.cut_on,
    stage: stage(steps_of(register, number)),
  })
}

pub view Bundles() at "/bundles" in Frame {
  var is_cutting = false
  live columns = [
    column("number", "Bundle", cell_class: "card-top"),
    column("style", "Style", filter: true),
    column("cut", "Size and color"),
    column("pieces", "Pieces"),
    column("cut_on", "Cut"),
    column("steps", "Operations", has_data: false),
    column("stage", "Stage", filter: true),
  ]
  live all = rows(book.current)
  live table = data_table.table(
    @all,
    row => "{row.number}",
    @columns,
    default_sort: "-number",
    selectable: true,
  )

  <title>"Bundles · Piecework"</title>
  <header>
    <hgroup>
      <h1>"Bundles"</h1><p>"Each square is one operation's ticket, in sewing order."</p>
    </hgroup>
    <button class="primary" disabled={book.current.styles.is_empty()} on.click={@is_cutting = true}>
      <Icon name={icons.scissors}/>"Add bundles"
    </button>
  </header>
  if book.current.styles.is_empty() {
    <p class="alert">"Add a style first, since a bundle gets its tickets from that."</p>
  }
  <Legend/>
  <DataTable table={@table} label="Bundles" empty="No bundles have been cut yet.">
    view cell(row, field) {
      match field {
        "number" => <a class="row-link code" href="/bundles/{row.number}">"{row.number}"</a>
        "cut_on" => "{words.full_day(row.cut_on)}"
        "steps" => <Strip steps={steps_of(book.current, row.number)}/>
        "stage" => <span
          class="badge"
          class.warning={row.stage == "Needs a look"}
          class.success={row.stage == "Finished"}
        >
          {row.stage}
        </span>
        else => "{@table.cell_text(row, field)}"
      }
    }
    view buttons() {
      numbers = @table.selected_rows().map(it => it.number).sorted().map(it => "{it}").join(",")
      if not numbers.is_empty() {
        <a class="button" href="/print?bundles={numbers}">
          <Icon name={icons.printer}/>"Print tickets"
        </a>
      }
    }
  </DataTable>
  if @is_cutting { <CutBundles on.close={@is_cutting = false}/> }
}
