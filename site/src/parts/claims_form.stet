// The claims on one ticket, where the clerk disputes them or says how many pieces each is allowed.
import calls
import icons { Icon }
import widgets/menus { Menu, MenuItem }
import widgets/toasts
import ../book
import ../rules/amendment { Correction }
import ../rules/bundle { Ruling }
import ../rules/lines { Line }
import ../rules/ticket { TicketId }
import ../words
import ./modal { FormButtons }
import ./shares { Shares }

pub view ClaimsForm(id: TicketId, size: Int, written_off: Int, on.correct: Int, on.close) {
  // What has been typed for each claim that the clerk has touched, by its id.
  var typed = Map<Int, Text>()

  live claims = book.lines.filter(it => it.ticket() == id)
  live sewing = @claims.filter(it => it.entry.work == :sewing)
  live is_overclaimed = @claims.any(it => it.status == :overclaimed)

  fn allowed(line: Line) -> Int? {
    text = @typed.get(line.entry.id) else return line.entry.allowed
    text.trim().parse_digits(10)
  }

  // The chosen claim gets all that it can, and the other unpaid ones get nothing.
  fn favor(chosen: Line) {
    paid = @sewing.filter(it => it.status == :paid).sum(it => it.entry.allowed)
    room = max(0, size - written_off - paid)
    for line in @sewing {
      if line.status == :paid { continue }
      @typed[line.entry.id] = "{if line == chosen { min(room, line.entry.claimed) } else { 0 }}"
    }
  }

  fn save() {
    rulings = @claims.filter(it => it.status != :paid).map(line => Ruling {
      id: line.entry.id,
      allowed: allowed(line)
        else fail calls.invalid("Enter a whole number of pieces for each claim."),
    })

    ticket = id
    book.change("settling ticket {words.ticket(id)}", it => it.settle(ticket, rulings))
    toasts.show("Saved ticket {words.ticket(id)}.", kind: :success)
    on.close()
  }

  <form on.submit={save()}>
    <Shares
      size={size}
      shares={@sewing.map(it => min(allowed(it) else 0, it.entry.claimed))}
      written_off={written_off}
    />
    if @claims.is_empty() {
      <p>"Nobody has claimed this ticket."</p>
    } else {
      <p class="heading">"Pieces allowed"</p>
    }
    <ul class="list">
      for line in @claims key line.entry.id {
        <Claim
          line={line}
          text={@typed.get(line.entry.id) else "{line.entry.allowed}"}
          can_favor={line.status == :overclaimed}
          on.input={@typed[line.entry.id] = value}
          on.favor={favor(line)}
          on.correct={on.correct(line.entry.id)}
        />
      }
    </ul>
    if @is_overclaimed or not @typed.is_empty() {
      <FormButtons accept="Settle" on.cancel={on.close()}/>
    } else {
      <footer><button type="button" on.click={on.close()}>"Close"</button></footer>
    }
  </form>
}

view Claim(line: Line, text: Str, can_favor: Bool, on.input: Text, on.favor, on.correct) {
  var reason: Text? = none

  fn dispute(why: Text?) {
    (ticket, id) = (line.ticket(), line.entry.id)
    book.change(
      if why is none { "releasing a claim" } else { "disputing a claim" },
      it => it.dispute(ticket, id, why),
    )
    @reason = none
  }

  fn hold() {
    why = (@reason else "").trim()
    dispute(if why.is_empty() { "No reason was given" } else { why })
  }

  fn remove() {
    (ticket, id) = (line.ticket(), line.entry.id)
    book.change("removing a claim", it => it.remove_entry(ticket, id))
  }

  name = words.worker(book.current, line.entry.worker)

  <li>
    <div class="who">
      <strong>{name}</strong>
      <small>
        if line.entry.work == :repair { "Repaired " } else { "Sewed " }
        "{line.entry.claimed} on {words.day(line.entry.day)}"
        if line.rate is some(rate) { ", at {words.taka(rate)}" }
      </small>
    </div>
    <span class="stamp" data-state={line.status}>{line.status.label}</span>
    if line.status == :paid {
      <span class="fixed">"{line.entry.allowed}"</span>
      <button
        type="button"
        class="ghost icon"
        aria-label="Correct {name}'s {if line.entry.work == :repair { "repair" } else { "claim" }}"
        data-tip="Correct"
        disabled={line.entry.is_rejected()}
        on.click={on.correct()}
      >
        <Icon name={icons.pencil}/>
      </button>
      <Corrections line={line}/>
    } else {
      <input
        aria-label="Pieces allowed to {name}"
        inputmode="numeric"
        value={text}
        on.input={on.input(value)}
      />
      <Menu aria-label="More for {name}" class="ghost icon">
        view label() { <Icon name={icons.ellipsis}/> }
        if can_favor {
          <MenuItem on.click={on.favor()}>"Allow only this claim"</MenuItem>
        }
        if line.entry.dispute is none { <MenuItem on.click={@reason = ""}>"Dispute…"</MenuItem> }
        <MenuItem on.click={remove()}>"Remove as a mistake"</MenuItem>
      </Menu>
    }
    if line.entry.dispute is some(why) {
      <p class="aside">
        <span>"In dispute: {why}"</span>
        <button
          type="button"
          class="small"
          aria-label="Release {name}'s claim"
          on.click={dispute(none)}
        >
          "Release"
        </button>
      </p>
    } else if @reason is some(why) {
      <p class="aside">
        <input
          aria-label="Reason"
          placeholder="Why is it disputed?"
          autofocus
          value={why}
          on.input={@reason = value}
          on.keydown.enter.prevent={hold()}
        />
        <button type="button" class="small" on.click={hold()}>"Hold it"</button>
      </p>
    }
  </li>
}

view Corrections(line: Line) {
  fn withdraw(correction: Correction) {
    (ticket, id) = (line.ticket(), line.entry.id)
    book.change("withdrawing a correction", it => it.withdraw_correction(ticket, id, correction))
  }

  paid = line.entry.payment else return

  for amendment in paid.amendments key amendment.run {
    for at, correction in amendment.corrections key at {
      <p class="aside history">"{describe(correction)} (run {amendment.run})"</p>
    }
    if amendment.now.rate != amendment.was.rate {
      <p class="aside history">
        "Raised from {words.taka(amendment.was.rate)} to {words.amount(amendment.now.rate)} (run {amendment.run})"
      </p>
    }
  }
  for at, correction in paid.waiting key at {
    <p class="aside history">
      <span>"{describe(correction)} (waiting for the next run)"</span>
      if at == paid.waiting.size - 1 {
        <button type="button" class="small" on.click={withdraw(correction)}>"Withdraw"</button>
      }
    </p>
  }
  if line.rate is some(rate) and rate != paid.last_rate() and not line.entry.is_rejected() {
    <p class="aside history">
      "Raised from {words.taka(paid.last_rate())} to {words.amount(rate)} (waiting for the next run)"
    </p>
  }
}

fn describe(correction: Correction) -> Text {
  "Corrected from {correction.was} to {correction.now}: {correction.reason}"
}
