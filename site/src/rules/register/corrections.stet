// Lowering a claim that has been paid.
part of register

pub fn Register.correct(edit self, ticket: TicketId, id: Int, pieces: Int, reason: Str) {
  claim succeeds == can_correct(ticket_in(old self, ticket), id, pieces, reason)
  claim if fails {
    self == old self
  } else {
    changes_only_ticket(old self, self, ticket)
      and is_corrected_from(
        ticket_in(old self, ticket),
        ticket_in(self, ticket),
        id,
        pieces,
        reason,
      )
  }

  edit bundle = @bundles.get(ticket.bundle) else fail Refusal.gone
  bundle.correct(ticket.operation, id, pieces, reason)
  proof correcting_keeps_known(
    (old @bundles)[ticket.bundle],
    bundle,
    ticket.operation,
    id,
    pieces,
    reason,
    @runs.size,
    @workers,
    @last_id,
  )
}

// Corrects a claim, and enters the pieces that it loses for the worker who really did them. It
// only calls two methods, which each keep the claims about every method. If it were one itself,
// those would have to be proved again of both steps together.
pub fn correct_in_favor_of(
  edit register: Register,
  worker: Number,
  ticket: TicketId,
  id: Int,
  pieces: Int,
  reason: Str,
  today: Date,
) {
  claim if fails { identical(register, old register) }

  bundle = register.bundles.get(ticket.bundle) else fail Refusal.gone
  entry =
    bundle.ticket(ticket.operation).entries.first_where(it => it.id == id) else fail Refusal.gone
  if worker == entry.worker { fail Refusal.same_worker }

  var corrected = copy register
  corrected.correct(ticket, id, pieces, reason)
  corrected.hand_in(
    HandIn { ticket, worker, work: entry.work, day: entry.day, pieces: entry.allowed - pieces },
    today,
  )
  register = corrected
}

pub fn Register.withdraw_correction(edit self, ticket: TicketId, id: Int, correction: Correction) {
  claim succeeds
    == ((old @bundles).get(ticket.bundle) is some(bundle)
      and can_withdraw(bundle.ticket(ticket.operation), id, correction, bundle.label.pieces))
  claim if fails {
    self == old self
  } else {
    changes_only_ticket(old self, self, ticket)
      and is_corrected_from(
        ticket_in(self, ticket),
        ticket_in(old self, ticket),
        id,
        correction.now,
        correction.reason,
      )
  }

  edit bundle = @bundles.get(ticket.bundle) else fail Refusal.gone
  bundle.withdraw_correction(ticket.operation, id, correction)
  proof correcting_keeps_known(
    (old @bundles)[ticket.bundle],
    bundle,
    ticket.operation,
    id,
    correction.now,
    correction.reason,
    @runs.size,
    @workers,
    @last_id,
  )
}
