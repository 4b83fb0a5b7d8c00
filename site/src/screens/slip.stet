// A worker's pay slip, as it's printed and handed to her.
import ../book
import ../rules/lines { Line }
import ../rules/slips { Slip, SlipDay }
import ../words

// `heading` says which pay run this is.
pub view PaySlip(slip: Slip, heading: Str) {
  name = words.worker(book.current, slip.worker)

  <article class="slip" aria-label="Pay slip for {name}">
    <header>
      <hgroup><h2>{name}</h2><p>"Card {slip.worker}"</p></hgroup>
      <p class="heading">{heading}</p>
    </header>
    if not slip.days.is_empty() {
      <table>
        <thead>
          <tr>
            <th>"Ticket"</th>
            <th>"Work"</th>
            <th class="number">"Pieces"</th>
            <th class="number">"Rate"</th>
            <th class="number">"Taka"</th>
          </tr>
        </thead>
        for day in slip.days { <Day day={day}/> }
      </table>
    }
    <dl class="totals">
      <div><dt>"Sewing"</dt><dd>{words.amount(slip.pay_for(:sewing))}</dd></div>
      <div><dt>"Repairs"</dt><dd>{words.amount(slip.pay_for(:repair))}</dd></div>
      <div><dt>"Top-ups"</dt><dd>{words.amount(slip.top_up())}</dd></div>
      <div class="total"><dt>"Total"</dt><dd>{words.taka(slip.total())}</dd></div>
    </dl>
    if not slip.held.is_empty() {
      <div class="held">
        <h3>"Held back until settled, and not in the total"</h3>
        <ul>
          for line in slip.held key line.entry.id { <li>{describe_held(line)}</li> }
        </ul>
      </div>
    }
    <footer><span>"Wage clerk"</span><span>"Received by"</span></footer>
  </article>
}

view Day(day: SlipDay) {
  <tbody>
    <tr class="day">
      <th colspan="4">"{words.weekday(day.day)} {words.full_day(day.day)}"</th>
      <th class="number">{words.amount(day.total())}</th>
    </tr>
    for line in day.lines key line.entry.id {
      <tr>
        <td class="code">{words.ticket(line.ticket())}</td>
        <td>
          {words.work(book.current, line)}
          if line.entry.allowed < line.entry.claimed { ", {line.entry.claimed} claimed" }
        </td>
        <td class="number">"{line.entry.allowed}"</td>
        <td class="number">{words.amount(line.rate else 0)}</td>
        <td class="number">{words.amount(line.amount())}</td>
      </tr>
    }
    if day.top_up != 0 {
      <tr class="top-up">
        <td colspan="4">
          if day.top_up > 0 {
            "Top-up to the daily minimum of {words.taka(day.minimum)}"
          } else {
            "Less what this day was already paid as a top-up"
          }
        </td>
        <td class="number">{words.amount(day.top_up)}</td>
      </tr>
    }
  </tbody>
}

fn describe_held(line: Line) -> Text {
  work = "{words.ticket(line.ticket())} {words.work(book.current, line)}"
  "{work}, {words.pieces(line.entry.allowed)} on {words.day(line.entry.day)}: {words.why_held(line)}"
}
