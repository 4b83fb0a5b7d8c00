// A ticket, drawn as the piece of card that it is.
import ../book
import ../rules/ticket { TicketId }
import ../words
import ./barcode { Barcode }

// The children go under the perforation, where the register's own notes belong.
pub view Stub(id: TicketId, children: view()) {
  bundle = book.current.bundles.get(id.bundle) else return

  <div class="stub">
    <div class="face">
      <div class="about">
        <strong>{words.operation(book.current, id)}</strong>
        <small>{book.current.styles[bundle.style].code}</small>
        <small>{words.size_and_color(bundle.label)}</small>
      </div>
      <div class="scan">
        <span class="count"><b>"{bundle.label.pieces}"</b>" pcs"</span>
        <Barcode text={words.ticket(id)}/>
        <span class="code">{words.ticket(id)}</span>
      </div>
    </div>
    children()
  </div>
}

// Who has claimed a ticket, and what has been written off, in brief.
pub view Claimants(id: TicketId) {
  ticket = book.current.bundles.get(id.bundle)?.ticket(id.operation) else return

  <ul class="claimants">
    for entry in ticket.entries {
      <li>
        <span>
          {words.worker(book.current, entry.worker)} if entry.work == :repair { " (repair)" }
        </span>
        <span>
          "{entry.allowed} on {words.day(entry.day)}" if entry.payment is not none { ", paid" }
          if entry.allowed != entry.first_pieces() { ", corrected from {entry.first_pieces()}" }
        </span>
      </li>
    }
    if ticket.written_off > 0 {
      <li><span>"Written off"</span><span>"{ticket.written_off}"</span></li>
    }
  </ul>
}
