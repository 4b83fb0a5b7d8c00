// Entering a claim, and what the clerk can do with one until it's paid.
part of register

// What a worker says that she did.
pub data HandIn { ticket: TicketId, worker: Number, work: Work, day: Date, pieces: Pieces }
pub HandIn is Json { is_saved = true }

pub const repeat_reason = "Same worker, day and pieces as an earlier claim"

// A part of a ticket or a repair can be entered twice without overclaiming it, so an exact repeat
// starts out in dispute.
pub fn Register.hand_in(edit self, handed: HandIn, today: Date) {
  claim succeeds == is_acceptable(old self, handed, today)
  claim (fails :cleared_out(_)) == @cleared_bundles.has(handed.ticket.bundle)
  claim identical(self, Register { ..old self, bundles: @bundles, last_id: @last_id })
  claim if fails {
    @bundles == old @bundles
  } else {
    has_same_other_tickets(old self, self, handed.ticket)
      and is_entered(
        ticket_in(old self, handed.ticket),
        ticket_in(self, handed.ticket),
        handed,
        @last_id,
      )
  }

  HandIn { ticket, worker, work, day, pieces } = handed
  if @was_cleared_out(ticket.bundle) { fail Refusal.cleared_out(ticket.bundle) }
  if day > today { fail Refusal.in_future }
  if not @workers.has(worker) or not @has_ticket(ticket) { fail Refusal.gone }

  dispute: Text? = if @is_repeat(handed) { repeat_reason } else { none }
  entry = Entry { id: @new_id(), worker, work, day, claimed: pieces, allowed: pieces, dispute }
  edit bundle = @bundles.get(ticket.bundle) else fail Refusal.gone
  bundle.hand_in(ticket.operation, entry)
}

pub fn Register.has_ticket(self, ticket: TicketId) -> Bool {
  bundle = @bundles.get(ticket.bundle) else return false
  @styles[bundle.style].operation(ticket.operation) is not none
}

pub fn Register.is_repeat(self, handed: HandIn) -> Bool {
  bundle = @bundles.get(handed.ticket.bundle) else return false
  bundle.ticket(handed.ticket.operation).entries.any(it => {
    (it.worker, it.work, it.day, it.claimed)
      == (handed.worker, handed.work, handed.day, handed.pieces)
  })
}

pub fn Register.remove_entry(edit self, ticket: TicketId, id: Int) {
  claim succeeds == ticket_in(old self, ticket).has_unpaid(id)
  claim if fails {
    self == old self
  } else {
    changes_only_ticket(old self, self, ticket)
      and is_removed_from(ticket_in(old self, ticket), ticket_in(self, ticket), id)
  }

  edit bundle = @bundles.get(ticket.bundle) else fail Refusal.gone
  bundle.remove_entry(ticket.operation, id)
}

pub fn Register.dispute(edit self, ticket: TicketId, id: Int, reason: Text?) {
  claim succeeds == ticket_in(old self, ticket).has_unpaid(id)
  claim if fails {
    self == old self
  } else {
    changes_only_ticket(old self, self, ticket)
      and is_disputed_from(ticket_in(old self, ticket), ticket_in(self, ticket), id, reason)
  }

  edit bundle = @bundles.get(ticket.bundle) else fail Refusal.gone
  bundle.dispute(ticket.operation, id, reason)
}

pub fn Register.settle(edit self, ticket: TicketId, rulings: [Ruling]) {
  claim if fails {
    self == old self
  } else {
    changes_only_ticket(old self, self, ticket)
      and is_settled_from(ticket_in(old self, ticket), ticket_in(self, ticket), rulings)
      and obeys(ticket_in(self, ticket), rulings)
  }

  edit bundle = @bundles.get(ticket.bundle) else fail Refusal.gone
  bundle.settle(ticket.operation, rulings)
}

pub fn Register.write_off(edit self, ticket: TicketId, pieces: Size) {
  claim succeeds == (old @bundles).has(ticket.bundle)
  claim if fails {
    self == old self
  } else {
    changes_only_ticket(old self, self, ticket)
      and ticket_in(self, ticket) == Ticket { ..ticket_in(old self, ticket), written_off: pieces }
  }

  edit bundle = @bundles.get(ticket.bundle) else fail Refusal.gone
  bundle.write_off(ticket.operation, pieces)
}
