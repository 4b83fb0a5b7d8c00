// Everything about one ticket, which any screen can open.
import ../book
import ../rules/register { TicketId }
import ../words
import ./claims_form { ClaimsForm }
import ./modal { Modal }

var shown: TicketId? = none

pub fn open(id: TicketId) { @shown = id }

// A ticket's number, as a button that opens it.
pub view TicketLink(id: TicketId) {
  <button type="button" class="link code" on.click={open(id)}>{words.ticket(id)}</button>
}

pub view TicketDialog() {
  if @shown is some(id) and book.current.bundles.get(id.bundle) is some(bundle) {
    <Modal title="Ticket {words.ticket(id)}" is_wide={true} on.close={@shown = none}>
      <p class="muted">
        "{words.operation(book.current, id)}, on "
        <a href="/bundles/{id.bundle}" on.click={@shown = none}>"bundle {id.bundle}"</a>
        " of {words.pieces(bundle.label.pieces)}"
      </p>
      <ClaimsForm key={id} id={id} size={bundle.label.pieces} on.close={@shown = none}/>
    </Modal>
  }
}
