// The workers, and a muster of what each of them earned in the last seven days.
import fields
import icons { Icon }
import time { Date }
import extra/data_table { DataTable, column }
import ../book
import ../frame { Frame }
import ../rules/lines { Line }
import ../rules/units { Number, Taka }
import ../rules/wages { Shift }
import ../words
import ./debt_form { DebtForm }
import ./desk
import ./worker_forms { AddWorker, EditWorker }

data Row { card: Number, name: Text, line: Text, owes: Taka, has_debt_to_show: Bool }
Row is fields.Fields

fn days_after(day: Date, count: Int) -> Date { day.plus_days(count) else day }

pub view Workers() at "/workers" in Frame {
  var weeks_back = 0
  var is_adding = false
  var editing: Number? = none
  var debtor: Number? = none

  live last_day = days_after(book.today, -7 * @weeks_back)
  live days = days_after(@last_day, -6).through(@last_day)
  live by_day = book.lines.group_by(it => it.entry.shift())

  live columns = [
    column("card", "Card"),
    column("name", "Worker", cell_class: "card-top"),
    column("line", "Line", filter: true),
  ]
    + [column("owes", "Owes")].filter(_ => @has_debts)
    + @days.map(
      day => column("{day}", "{words.weekday(day)} {day.day}", numeric: true, has_data: false)
    )
  live rows = book.current.workers.map((card, it) => Row {
    card,
    name: it.name,
    line: it.line,
    owes: book.current.owed_by(card),
    has_debt_to_show: book.current.owed_by(card) > 0 or book.current.has_reductions(card),
  })

  live has_debts = @rows.any(it => it.has_debt_to_show)

  live table = data_table.table(@rows, row => "{row.card}", @columns, default_sort: "card")

  <title>"Workers · Piecework"</title>
  <header>
    <hgroup>
      <h1>"Workers"</h1>
      <p>
        "Each day's earnings in taka, "
        <span class="short">"shaded"</span>
        " if under the minimum. Tick a day with no tickets, or only rejected ones, if the worker came in, and it's paid at the minimum."
        if @has_debts { " Choose what she owes to enter a repayment, or let it off." }
      </p>
    </hgroup>
    <button class="primary" on.click={@is_adding = true}>
      <Icon name={icons.user_plus}/>"New worker"
    </button>
  </header>
  <DataTable table={@table} label="Workers" empty="There are no workers yet.">
    view cell(row, field) {
      if Date.parse(field) is some(day) {
        shift = Shift { worker: row.card, day }
        <Day shift={shift} own={@by_day.get(shift) else []}/>
      } else if field == "name" {
        <button class="link" on.click={@editing = row.card}>{row.name}</button>
      } else if field == "card" {
        "{row.card}"
      } else if field == "owes" {
        if not row.has_debt_to_show { return }
        <button
          class="link"
          aria-label="{row.name} owes {words.taka(row.owes)}"
          on.click={@debtor = row.card}
        >
          if row.owes > 0 {
            <span class="danger owes">{words.amount(row.owes)}</span>
          } else {
            "0.00"
          }
        </button>
      } else {
        {row.line}
      }
    }
    view buttons() {
      <button class="ghost icon" aria-label="Earlier week" on.click={@weeks_back += 1}>
        <Icon name={icons.chevron_left}/>
      </button>
      <span class="week">"{words.day(@days[0])} to {words.full_day(@last_day)}"</span>
      <button
        class="ghost icon"
        aria-label="Later week"
        disabled={@weeks_back == 0}
        on.click={@weeks_back -= 1}
      >
        <Icon name={icons.chevron_right}/>
      </button>
    }
  </DataTable>
  if @is_adding { <AddWorker on.close={@is_adding = false}/> }
  if @editing is some(card) and book.current.workers.get(card) is some(worker) {
    <EditWorker card={card} worker={worker} on.close={@editing = none}/>
  }
  if @debtor is some(card) { <DebtForm card={card} on.close={@debtor = none}/> }
}

view Day(shift: Shift, own: [Line]) {
  amount = book.current.earned_on(shift, own)
  when = "{words.worker(book.current, shift.worker)} on {words.day(shift.day)}"

  if amount > 0 or own.any(it => not it.entry.is_rejected()) {
    is_short = amount < (book.current.minimums.on(shift.day) else 0)
    <button
      class="plain earned"
      class.short={is_short}
      aria-label="{words.taka(amount)}, {when}"
      on.click={desk.show(shift)}
    >
      {words.amount(amount)}
    </button>
  } else {
    <input
      type="checkbox"
      aria-label="Present: {when}"
      checked={book.current.present.has(shift)}
      on.change={mark(shift, checked)}
    />
  }
}

fn mark(shift: Shift, is_present: Bool) {
  today = book.today
  book.change("marking attendance", it => if is_present {
    it.mark_present(shift, today)
  } else {
    it.mark_absent(shift)
  })
}
