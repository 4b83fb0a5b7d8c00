// The side of the desk that shows what has been entered.
import avatar { Avatar }
import ../book
import ../parts/ticket_dialog { TicketLink }
import ../rules/lines { Line }
import ../rules/units { Taka }
import ../rules/wages { Shift }
import ../words

pub view WorkersDay(shift: Shift) {
  live handed_in = book.lines.filter(it => it.entry.shift() == shift).sorted_by(it => -it.entry.id)
  live earned = book.current.earned_on(shift, @handed_in)
  live cleared = @earned - @handed_in.filter(it => not it.is_held()).sum(it => it.amount())
  live held = @handed_in.filter(it => it.is_held()).sum(it => it.amount())

  name = words.worker(book.current, shift.worker)

  <section aria-label="The worker's day">
    <header class="who">
      <Avatar name={name}/>
      <hgroup>
        <h2>{name}</h2><p>"{words.weekday(shift.day)} {words.full_day(shift.day)}"</p>
      </hgroup>
      <strong class="earned">{words.taka(@earned)}</strong>
    </header>
    if book.current.minimums.on(shift.day) is some(minimum) and minimum > 0 {
      <Tape earned={@earned} held={@held} minimum={minimum}/>
    }
    if @cleared > 0 {
      <p class="muted">"{words.taka(@cleared)} was paid for bundles that have been cleared out."</p>
    } else if @handed_in.is_empty() {
      <p class="muted">"No tickets yet for this day."</p>
    }
    <ul class="list claims">
      for line in @handed_in key line.entry.id { <Claim line={line} shows_worker={false}/> }
    </ul>
  </section>
}

// A tape measure, which is filled as far as the day's earnings and marked at the minimum.
view Tape(earned: Taka, held: Taka, minimum: Taka) {
  length = max(minimum.units * 5 / 4, (earned + held).units)

  <div class="tape" aria-hidden="true">
    <span class="filled" style.width="{earned.units * 100 / length}%"></span>
    <span class="held" style.width="{held.units * 100 / length}%"></span>
    <span class="mark" style.left="{minimum.units * 100 / length}%"></span>
  </div>
  <p class="muted shortfall">
    if earned < minimum {
      "{words.taka(minimum - earned)} short of the {words.taka(minimum)} minimum."
    } else {
      "The {words.taka(minimum)} minimum is met."
    }
    if held > 0 { " {words.taka(held)} is held." }
  </p>
}

pub view LatestClaims() {
  live latest = book.lines.sorted_by(it => -it.entry.id)[..min(7, book.lines.size)]

  <section aria-label="Latest tickets">
    <h2>"Latest tickets"</h2>
    if @latest.is_empty() { <p class="muted">"None has been handed in yet."</p> }
    <ul class="list claims">
      for line in @latest key line.entry.id { <Claim line={line} shows_worker={true}/> }
    </ul>
  </section>
}

view Claim(line: Line, shows_worker: Bool) {
  <li>
    <TicketLink id={line.ticket()}/>
    <div>
      {words.work(book.current, line)}
      <small>
        if shows_worker {
          "{words.worker(book.current, line.entry.worker)} · {words.day(line.entry.day)} · "
        }
        {words.pieces(line.entry.allowed)}
      </small>
    </div>
    if line.status != :due {
      <span class="stamp" data-state={line.status}>{line.status.label}</span>
    }
    <span class="number" class.muted={line.is_held()}>{words.amount(line.amount())}</span>
  </li>
}
