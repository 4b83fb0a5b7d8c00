// Work that was claimed twice or never, and whatever else is holding pay back.
import icons { Icon }
import widgets/toasts
import ../book
import ../frame { Frame }
import ../parts/shares { Shares }
import ../parts/stub { Claimants, Stub }
import ../parts/ticket_dialog
import ../rules/findings { Gap, Hold }
import ../rules/ticket { TicketId }
import ../words
import ./credit_form { CreditForm }

pub view Checks() at "/checks" in Frame {
  <title>"Checks · Piecework"</title>
  <header>
    <hgroup>
      <h1>"Checks"</h1>
      <p>"Only the tickets that are held here wait. Everything else is paid as usual."</p>
    </hgroup>
  </header>
  if book.found.count() == 0 {
    <div class="empty">
      <Icon name={icons.badge_check}/>
      <h2>"Every ticket adds up"</h2>
      <p>"Nothing is claimed twice, disputed or missing."</p>
    </div>
  }
  <Holds
    title="Claimed twice"
    about="More pieces are claimed or written off than the bundle has, so the unpaid sewing is held."
    holds={book.found.overclaimed}
  />
  if not book.found.gaps.is_empty() {
    <section aria-label="Never claimed">
      <hgroup>
        <h2>"Never claimed"</h2>
        <p>"A later step was sewn, so these were too. Somebody may be owed for them."</p>
      </hgroup>
      <div class="cards">
        for gap in book.found.gaps { <GapCard gap={gap}/> }
      </div>
    </section>
  }
  <Holds
    title="In dispute"
    about="These claims are held until you release or settle them."
    holds={book.found.disputed}
  />
  <Holds
    title="No rate"
    about="No rate was in force on the day of the work. Give the operation one that starts earlier."
    holds={book.found.without_rate}
  />
}

view Holds(title: Str, about: Str, holds: [Hold]) {
  if holds.is_empty() { return }
  <section aria-label={title}>
    <hgroup><h2>{title}</h2><p>{about}</p></hgroup>
    <div class="cards">
      for hold in holds { <HoldCard hold={hold}/> }
    </div>
  </section>
}

view HoldCard(hold: Hold) {
  bundle = book.current.bundles.get(hold.ticket.bundle) else return
  status = hold.status

  <Stub id={hold.ticket}>
    <div class="notes">
      if status == :overclaimed {
        <Shares
          size={bundle.label.pieces}
          shares={bundle.ticket(hold.ticket.operation).entries.map(it => it.sewn())}
          written_off={written_off(hold.ticket)}
        />
      }
      <Claimants id={hold.ticket}/>
      for line in hold.lines key line.entry.id {
        if status == :disputed and line.entry.dispute is some(why) { <q>{why}</q> }
      }
      <footer>
        <span class="stamp" data-state={status}>
          if status == :no_rate {
            "Held"
          } else {
            "{words.taka(hold.lines.sum(it => it.amount()))} held"
          }
        </span>
        <button
          class="small"
          aria-label="Settle {words.ticket(hold.ticket)}"
          on.click={ticket_dialog.open(hold.ticket)}
        >
          "Settle…"
        </button>
      </footer>
    </div>
  </Stub>
}

view GapCard(gap: Gap) {
  var is_crediting = false

  fn write_off() {
    (ticket, before) = (gap.ticket, written_off(gap.ticket))
    pieces = before + gap.pieces
    book.change("a write-off", it => it.write_off(ticket, pieces))
    toasts.show(
      "Wrote off {words.pieces(gap.pieces)} of {words.ticket(ticket)}. Nobody is paid for them."
    )
  }

  number = words.ticket(gap.ticket)

  <Stub id={gap.ticket}>
    <div class="notes">
      <p class="reason">
        "“{words.operation(book.current, gap.shown_by)}” is claimed for {words.pieces(gap.shown_pieces)}, and needs this step first."
        if findings.usual_worker(book.current, gap.ticket) is some(card) {
          " Ask {words.worker(book.current, card)}, who usually sews it."
        }
      </p>
      <Claimants id={gap.ticket}/>
      <footer>
        <span class="stamp" data-state="unclaimed">"{gap.pieces} missing"</span>
        <button class="small ghost" aria-label="Write off {number}" on.click={write_off()}>
          "Write off"
        </button>
        <button class="small" aria-label="Credit {number}" on.click={@is_crediting = true}>
          "Credit…"
        </button>
      </footer>
    </div>
  </Stub>
  if @is_crediting { <CreditForm gap={gap} on.close={@is_crediting = false}/> }
}

fn written_off(id: TicketId) -> Int {
  book.current.bundles.get(id.bundle)?.ticket(id.operation).written_off else 0
}
