// One bundle's tickets, and sheets of tickets to print.
import icons { Icon }
import ../book
import ../frame { Frame, Missing }
import ../parts/stub { Claimants, Stub }
import ../parts/ticket_dialog
import ../rules/progress { Step }
import ../rules/ticket { TicketId }
import ../rules/units { Number }
import ../words
import ./bundle_forms { EditBundle }

pub view BundleSheet(number: Number) at "/bundles/{number}" in Frame {
  var is_editing = false

  if book.current.bundles.get(number) is some(bundle) {
    style = book.current.styles[bundle.style]
    <title>"Bundle {number} · Piecework"</title>
    <header>
      <hgroup>
        <h1>"Bundle {number}"</h1>
        <p>
          "{words.style(style)} · {words.pieces(bundle.label.pieces)} · cut on {words.full_day(bundle.label.cut_on)}"
        </p>
      </hgroup>
      <button on.click={@is_editing = true}><Icon name={icons.pencil}/>"Edit"</button>
      <a class="button" href="/print?bundles={number}">
        <Icon name={icons.printer}/>"Print tickets"
      </a>
    </header>
    if style.operations.is_empty() {
      <p class="empty">"This style has no operations yet, so there are no tickets."</p>
    }
    <div class="cards">
      for step in progress.steps(bundle, style) {
        <TicketCard
          id={TicketId { bundle: number, operation: step.operation }}
          step={step}
          size={bundle.label.pieces}
        />
      }
    </div>
    if @is_editing {
      <EditBundle number={number} label={bundle.label} on.close={@is_editing = false}/>
    }
  } else {
    <Missing what="bundle"/>
  }
}

view TicketCard(id: TicketId, step: Step, size: Int) {
  <Stub id={id}>
    <div class="notes">
      <Claimants id={id}/>
      <footer>
        <span class="stamp" data-state={step.state}>{step.state.label}</span>
        <span class="tally">"{step.sewn} of {size}"</span>
        <button
          class="small"
          aria-label="Open {words.ticket(id)}"
          on.click={ticket_dialog.open(id)}
        >
          "Open"
        </button>
      </footer>
    </div>
  </Stub>
}

// `bundles` is their numbers, with commas between them.
pub view PrintTickets(bundles: Text = "") at "/print" in Frame {
  live numbers =
    Set.of(bundles.split(',').list().filter_map(it => Number.of(try it.to_int()))).keys()

  <title>"Tickets to print · Piecework"</title>
  <header class="screen-only">
    <hgroup>
      <h1>"Tickets to print"</h1>
      <p>"Tie each sheet to its bundle. Workers cut off the tickets for what they sew."</p>
    </hgroup>
    <button class="primary" on.click={Window.print()}><Icon name={icons.printer}/>"Print"</button>
  </header>
  for number in @numbers {
    bundle = book.current.bundles.get(number) else continue
    style = book.current.styles[bundle.style]
    <section class="to-print">
      <h2>"Bundle {number} · {words.style(style)}"</h2>
      <div class="cards">
        for operation in style.operations {
          <Stub id={TicketId { bundle: number, operation: operation.number }}/>
        }
      </div>
    </section>
  }
}
