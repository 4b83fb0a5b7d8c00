// A worker's pay slip, as it's printed and handed to her.
import ../book
import ../rules/amendment { Amendment }
import ../rules/debts { Debt }
import ../rules/lines { Line }
import ../rules/reduction { Kind }
import ../rules/slips { Slip, SlipDay }
import ../words

// `heading` says which pay run this is.
pub view PaySlip(slip: Slip, heading: Str) {
  name = words.worker(book.current, slip.worker)

  <article class="slip" aria-label="Pay slip for {name}">
    <header>
      <hgroup><h2>{name}</h2><p>"Card {slip.worker}"</p></hgroup>
      <p class="heading">{heading}</p>
    </header>
    if not slip.days.is_empty() {
      <table>
        <thead>
          <tr>
            <th>"Ticket"</th>
            <th>"Work"</th>
            <th class="number">"Pieces"</th>
            <th class="number">"Rate"</th>
            <th class="number">"Taka"</th>
          </tr>
        </thead>
        for day in slip.days { <Day day={day}/> }
      </table>
    }
    <dl class="totals">
      <div><dt>"Sewing"</dt><dd>{words.amount(slip.pay_for(:sewing))}</dd></div>
      <div><dt>"Repairs"</dt><dd>{words.amount(slip.pay_for(:repair))}</dd></div>
      <div><dt>"Top-ups"</dt><dd>{words.amount(slip.top_up())}</dd></div>
      if slip.days.any(day => day.lines.any(it => it.amendment is not none)) {
        <div><dt>"Corrections"</dt><dd>{words.amount(slip.corrections())}</dd></div>
      }
      if slip.debt.added > 0 {
        <div><dt>"Added to debt"</dt><dd>{words.amount(slip.debt.added)}</dd></div>
      }
      if slip.debt.recovered > 0 {
        <div><dt>"Recovered"</dt><dd>{words.amount(-slip.debt.recovered)}</dd></div>
      }
      <div class="total"><dt>"Total"</dt><dd>{words.taka(slip.total())}</dd></div>
    </dl>
    if slip.debt.before + slip.debt.added > 0 { <Owing debt={slip.debt}/> }
    if not slip.held.is_empty() {
      <div class="held">
        <h3>"Held back until settled, and not in the total"</h3>
        <ul>
          for line in slip.held key line.entry.id { <li>{describe_held(line)}</li> }
        </ul>
      </div>
    }
    <footer><span>"Wage clerk"</span><span>"Received by"</span></footer>
  </article>
}

view Owing(debt: Debt) {
  <div class="debt">
    <h3>"Debt, which is recovered only from pay above the daily minimum"</h3>
    <dl>
      <div><dt>"Owed before"</dt><dd>{words.amount(debt.before)}</dd></div>
      for kind in Kind.all {
        amount = debt.reduced_by(kind)
        if amount > 0 {
          <div><dt>{kind.label}</dt><dd>{words.amount(amount)}</dd></div>
        }
      }
      <div><dt>"Added"</dt><dd>{words.amount(debt.added)}</dd></div>
      <div><dt>"Recovered"</dt><dd>{words.amount(debt.recovered)}</dd></div>
      <div><dt>"Still owed"</dt><dd>{words.amount(debt.still_owed())}</dd></div>
    </dl>
    if not debt.reductions.is_empty() {
      <ul>
        for at, made in debt.reductions key at { <li>{words.reduction(made)}</li> }
      </ul>
    }
  </div>
}

view Day(day: SlipDay) {
  <tbody>
    <tr class="day">
      <th colspan="4">"{words.weekday(day.day)} {words.full_day(day.day)}"</th>
      <th class="number">{words.amount(day.total())}</th>
    </tr>
    for line in day.lines key line.entry.id {
      if line.amendment is some(amendment) {
        <Amended line={line} amendment={amendment}/>
        continue
      }
      <tr>
        <td class="code">{words.ticket(line.ticket())}</td>
        <td>
          {words.work(book.current, line)}
          if line.entry.allowed < line.entry.claimed { ", {line.entry.claimed} claimed" }
        </td>
        <td class="number">"{line.entry.allowed}"</td>
        <td class="number">{words.amount(line.rate else 0)}</td>
        <td class="number">{words.amount(line.amount())}</td>
      </tr>
    }
    if day.top_up != 0 {
      <tr class="top-up">
        <td colspan="4">
          if day.top_up > 0 and day.total() > 0 {
            "Top-up to the daily minimum of {words.taka(day.minimum)}"
          } else if day.top_up > 0 {
            "Not taken back, since the day keeps its minimum"
          } else {
            "Less what this day was already paid as a top-up"
          }
        </td>
        <td class="number">{words.amount(day.top_up)}</td>
      </tr>
    }
  </tbody>
}

view Amended(line: Line, amendment: Amendment) {
  paid = line.entry.payment else return
  (was, now) = (amendment.was, amendment.now)

  <tr>
    <td class="code">{words.ticket(line.ticket())}</td>
    <td>
      "{words.work(book.current, line)}, paid in run {paid.run}"
      for at, correction in amendment.corrections key at { <q>{correction.reason}</q> }
    </td>
    <td class="number"><FromTo was="{was.pieces}" now="{now.pieces}"/></td>
    <td class="number"><FromTo was={words.amount(was.rate)} now={words.amount(now.rate)}/></td>
    <td class="number">{words.amount(line.amount())}</td>
  </tr>
}

view FromTo(was: Str, now: Str) {
  if was == now { {was} } else { <span class="from-to">"{was} → {now}"</span> }
}

fn describe_held(line: Line) -> Text {
  work = "{words.ticket(line.ticket())} {words.work(book.current, line)}"
  "{work}, {words.pieces(line.entry.allowed)} on {words.day(line.entry.day)}: {words.why_held(line)}"
}
