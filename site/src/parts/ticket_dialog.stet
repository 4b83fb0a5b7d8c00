// Everything about one ticket, which any screen can open.
import ../book
import ../rules/ticket { TicketId }
import ../words
import ./claims_form { ClaimsForm }
import ./correction_form { CorrectionForm }
import ./modal { Modal }

var shown: TicketId? = none

// The id of the claim whose correction is being entered.
var correcting: Int? = none

pub fn open(id: TicketId) { (@shown, @correcting) = (id, none) }

fn restore(id: TicketId) {
  book.change("taking back a write-off", it => it.write_off(id, 0))
}

// A ticket's number, as a button that opens it.
pub view TicketLink(id: TicketId) {
  <button type="button" class="link code" on.click={open(id)}>{words.ticket(id)}</button>
}

pub view TicketDialog() {
  if @shown is some(id) and book.current.bundles.get(id.bundle) is some(bundle) {
    written_off = bundle.ticket(id.operation).written_off
    <Modal
      title="Ticket {words.ticket(id)}"
      is_wide={true}
      refuses_scans={true}
      on.close={@shown = none}
    >
      <p class="muted">
        "{words.operation(book.current, id)}, on "
        <a href="/bundles/{id.bundle}" on.click={@shown = none}>"bundle {id.bundle}"</a>
        " of {words.pieces(bundle.label.pieces)}"
      </p>
      if written_off > 0 {
        <p class="row">
          "Written off, and paid to nobody: {words.pieces(written_off)}."
          <button class="small" on.click={restore(id)}>"Take back the write-off"</button>
        </p>
      }
      if @correcting is some(chosen)
          and book.lines.first_where(it => it.entry.id == chosen and it.ticket() == id)
            is some(line) {
        <CorrectionForm key={chosen} line={line} on.close={@correcting = none}/>
      } else {
        <ClaimsForm
          key={id}
          id={id}
          size={bundle.label.pieces}
          written_off={written_off}
          on.correct={@correcting = value}
          on.close={@shown = none}
        />
      }
    </Modal>
  }
}
