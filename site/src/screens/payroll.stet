// The totals of a pay run, a row for each worker, and the slips behind them.
import browser
import csv
import fields
import icons { Icon }
import router
import extra/data_table { DataTable, column }
import ../book
import ../rules/slips { Slip }
import ../rules/units { Taka }
import ../words
import ./slip { PaySlip }

// These names are the CSV's headings, and this is its order. A new one goes last, so that the
// others stay where people's spreadsheets look for them.
data Row {
  card: Int,
  name: Text,
  sewing: Taka,
  repairs: Taka,
  top_up: Taka,
  total: Taka,
  held: Taka,
  corrections: Taka,
  recovered: Taka,
  still_owed: Taka,
  added_to_debt: Taka,
  repaid: Taka,
  let_off: Taka,
}

Row is fields.Fields
Row is csv.Csv

fn row_of(slip: Slip) -> Row {
  Row {
    card: slip.worker,
    name: words.worker(book.current, slip.worker),
    sewing: slip.pay_for(:sewing),
    repairs: slip.pay_for(:repair),
    top_up: slip.top_up(),
    total: slip.total(),
    held: slip.held_amount(),
    corrections: slip.corrections(),
    recovered: slip.debt.recovered,
    still_owed: slip.debt.still_owed(),
    added_to_debt: slip.debt.added,
    repaid: slip.debt.reduced_by(:repaid),
    let_off: slip.debt.reduced_by(:let_off),
  }
}

// How a row's amounts are shown, in the table's order. Each has the name of its field in Row, by
// which the table sorts and searches.
table Figure    | label: Str      | is_usual: Bool {
  sewing        | "Sewing"        | true
  repairs       | "Repairs"       | true
  top_up        | "Top-ups"       | true
  corrections   | "Corrections"   | false
  added_to_debt | "Added to debt" | false
  recovered     | "Recovered"     | false
  total         | "Total"         | true
  repaid        | "Repaid"        | false
  let_off       | "Let off"       | false
  still_owed    | "Still owed"    | false
  held          | "Held back"     | true
}

fn Row.amount(self, figure: Figure) -> Taka {
  match figure {
    :sewing => @sewing
    :repairs => @repairs
    :top_up => @top_up
    :corrections => @corrections
    :added_to_debt => @added_to_debt
    :recovered => @recovered
    :total => @total
    :repaid => @repaid
    :let_off => @let_off
    :still_owed => @still_owed
    :held => @held
  }
}

fn download(rows: [Row], name: Str) {
  var out = csv.Writer.for_people(',')
  out.write_header<Row>()
  for row in rows { out.write_record(row) }

  // Excel needs the byte-order mark to read names in Bengali.
  Files.download(File(["\u{feff}{out.take_text()}"], "{name}.csv"))
}

// `showing` is "all" or a card number while slips take the table's place. It's in the address, so
// that Back returns to the table.
pub view Payroll(slips: [Slip], heading: Str, file_name: Str, showing: Str) {
  live chosen = slips.filter(it => showing == "all" or showing == "{it.worker}")

  if @chosen.is_empty() {
    <Summary rows={slips.map(row_of)} file_name={file_name}/>
  } else {
    <div class="row screen-only">
      <a class="button ghost" href={link_to("")}><Icon name={icons.arrow_left}/>"All workers"</a>
      <button on.click={Window.print()}><Icon name={icons.printer}/>"Print"</button>
    </div>
    for slip in @chosen { <PaySlip slip={slip} heading={heading}/> }
  }
}

fn link_to(showing: Str) -> Href { router.with_current_query("?show={showing}") }

view Summary(rows: List<Row>, file_name: Str) {
  live columns = [column("card", "Card"), column("name", "Worker", cell_class: "card-top")]
    + Figure.all.map(it => column(it.name, it.label))
  live table = data_table.table(rows, row => "{row.card}", @columns, default_sort: "card")

  <Totals rows={rows}/>
  <DataTable
    table={@table}
    label="Wages"
    class="wages"
    empty="Nothing is owed for work up to this day."
  >
    view cell(row, field) {
      if Figure.from_name(field) is some(figure) {
        <Cell figure={figure} money={row.amount(figure)}/>
      } else if field == "name" {
        <a class="row-link" href={link_to("{row.card}")}>{row.name}</a>
      } else if field == "card" {
        "{row.card}"
      }
    }
    view buttons() {
      if rows.is_empty() { return }
      <a class="button" href={link_to("all")}><Icon name={icons.receipt_text}/>"All slips"</a>
      <button on.click={download(rows, file_name)}>
        <Icon name={icons.download}/>"Download CSV"
      </button>
    }
  </DataTable>
}

// The figures that aren't usual are left out, unless some row has one of them.
view Totals(rows: [Row]) {
  usual = Figure.all.filter(it => it.is_usual and it != :total)
  unusual = Figure.all.filter(it => not it.is_usual)
  has_unusual = rows.any(row => unusual.any(it => row.amount(it) != 0))

  <dl class="stats">
    <div><dt>{Figure.total.label}</dt><dd>{words.taka(rows.sum(it => it.total))}</dd></div>
    for figure in if has_unusual { usual + unusual } else { usual } {
      <div><dt>{figure.label}</dt><dd>{words.amount(rows.sum(it => it.amount(figure)))}</dd></div>
    }
  </dl>
}

view Cell(figure: Figure, money: Taka) {
  match figure {
    :total => <strong>{words.amount(money)}</strong>
    :held => <span class.danger={money > 0}><Amount money={money}/></span>
    else => <Amount money={money}/>
  }
}

view Amount(money: Taka) {
  if money == 0 { <span class="muted">"–"</span> } else { {words.amount(money)} }
}
