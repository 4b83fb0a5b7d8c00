// The totals of a pay run, a row for each worker, and the slips behind them.
import browser
import csv
import fields
import icons { Icon }
import router
import extra/data_table { DataTable, column }
import ../book
import ../rules/slips { Slip }
import ../rules/units { Taka }
import ../words
import ./slip { PaySlip }

data Row {
  card: Int,
  name: Text,
  sewing: Taka,
  repairs: Taka,
  top_up: Taka,
  total: Taka,
  held: Taka,
  corrections: Taka,
  recovered: Taka,
  still_owed: Taka,
  added_to_debt: Taka,
  repaid: Taka,
  let_off: Taka,
}

Row is fields.Fields
Row is csv.Csv

fn row_of(slip: Slip) -> Row {
  Row {
    card: slip.worker,
    name: words.worker(book.current, slip.worker),
    sewing: slip.pay_for(:sewing),
    repairs: slip.pay_for(:repair),
    top_up: slip.top_up(),
    total: slip.total(),
    held: slip.held_amount(),
    corrections: slip.corrections(),
    recovered: slip.debt.recovered,
    still_owed: slip.debt.still_owed(),
    added_to_debt: slip.debt.added,
    repaid: slip.debt.reduced_by(:repaid),
    let_off: slip.debt.reduced_by(:let_off),
  }
}

fn Row.has_corrections_or_debt(self) -> Bool {
  [@corrections, @added_to_debt, @recovered, @repaid, @let_off, @still_owed].any(it => it != 0)
}

fn download(rows: [Row], name: Str) {
  var out = csv.Writer.for_people(',')
  out.write_header<Row>()
  for row in rows { out.write_record(row) }

  // Excel needs the byte-order mark to read names in Bengali.
  Files.download(File(["\u{feff}{out.take_text()}"], "{name}.csv"))
}

// `showing` is "all" or a card number while slips take the table's place. It's in the address, so
// that Back returns to the table.
pub view Payroll(slips: [Slip], heading: Str, file_name: Str, showing: Str) {
  live chosen = slips.filter(it => showing == "all" or showing == "{it.worker}")

  if @chosen.is_empty() {
    <Summary rows={slips.map(row_of)} file_name={file_name}/>
  } else {
    <div class="row screen-only">
      <a class="button ghost" href={link_to("")}><Icon name={icons.arrow_left}/>"All workers"</a>
      <button on.click={Window.print()}><Icon name={icons.printer}/>"Print"</button>
    </div>
    for slip in @chosen { <PaySlip slip={slip} heading={heading}/> }
  }
}

fn link_to(showing: Str) -> Href { router.with_current_query("?show={showing}") }

view Summary(rows: List<Row>, file_name: Str) {
  live columns = [
    column("card", "Card"),
    column("name", "Worker", cell_class: "card-top"),
    column("sewing", "Sewing"),
    column("repairs", "Repairs"),
    column("top_up", "Top-ups"),
    column("corrections", "Corrections"),
    column("added_to_debt", "Added to debt"),
    column("recovered", "Recovered"),
    column("total", "Total"),
    column("repaid", "Repaid"),
    column("let_off", "Let off"),
    column("still_owed", "Still owed"),
    column("held", "Held back"),
  ]
  live table = data_table.table(rows, row => "{row.card}", @columns, default_sort: "card")

  <dl class="stats">
    <div><dt>"Total"</dt><dd>{words.taka(rows.sum(it => it.total))}</dd></div>
    <div><dt>"Sewing"</dt><dd>{words.amount(rows.sum(it => it.sewing))}</dd></div>
    <div><dt>"Repairs"</dt><dd>{words.amount(rows.sum(it => it.repairs))}</dd></div>
    <div><dt>"Top-ups"</dt><dd>{words.amount(rows.sum(it => it.top_up))}</dd></div>
    <div><dt>"Held back"</dt><dd>{words.amount(rows.sum(it => it.held))}</dd></div>
    if rows.any(it => it.has_corrections_or_debt()) {
      <div><dt>"Corrections"</dt><dd>{words.amount(rows.sum(it => it.corrections))}</dd></div>
      <div><dt>"Added to debt"</dt><dd>{words.amount(rows.sum(it => it.added_to_debt))}</dd></div>
      <div><dt>"Recovered"</dt><dd>{words.amount(rows.sum(it => it.recovered))}</dd></div>
      <div><dt>"Repaid"</dt><dd>{words.amount(rows.sum(it => it.repaid))}</dd></div>
      <div><dt>"Let off"</dt><dd>{words.amount(rows.sum(it => it.let_off))}</dd></div>
      <div><dt>"Still owed"</dt><dd>{words.amount(rows.sum(it => it.still_owed))}</dd></div>
    }
  </dl>
  <DataTable
    table={@table}
    label="Wages"
    class="wages"
    empty="Nothing is owed for work up to this day."
  >
    view cell(row, field) {
      match field {
        "card" => "{row.card}"
        "name" => <a class="row-link" href={link_to("{row.card}")}>{row.name}</a>
        "sewing" => <Amount money={row.sewing}/>
        "repairs" => <Amount money={row.repairs}/>
        "top_up" => <Amount money={row.top_up}/>
        "corrections" => <Amount money={row.corrections}/>
        "added_to_debt" => <Amount money={row.added_to_debt}/>
        "recovered" => <Amount money={row.recovered}/>
        "repaid" => <Amount money={row.repaid}/>
        "let_off" => <Amount money={row.let_off}/>
        "still_owed" => <Amount money={row.still_owed}/>
        "total" => <strong>{words.amount(row.total)}</strong>
        else => <span class.danger={row.held > 0}><Amount money={row.held}/></span>
      }
    }
    view buttons() {
      if rows.is_empty() { return }
      <a class="button" href={link_to("all")}><Icon name={icons.receipt_text}/>"All slips"</a>
      <button on.click={download(rows, file_name)}>
        <Icon name={icons.download}/>"Download CSV"
      </button>
    }
  </DataTable>
}

view Amount(money: Taka) {
  if money == 0 { <span class="muted">"–"</span> } else { {words.amount(money)} }
}
