// Shorthand that the tests of the rules share.
import time { Date }
import ./bundle { Label }
import ./register { HandIn, Register, Worker }
import ./style { Rate, Style, Work }
import ./ticket { Entry, TicketId }
import ./units { Number, Pieces, Taka }

pub fn march(day: Int) -> Date { Date.of(2027, 3, day) else panic("March has no such day") }

// The collar (1) and the body (2) are made apart, joined (3), and then hemmed (4).
pub fn shirt() -> Style {
  var style = Style("SH-1", "Shirt")
  style.add_operation("Make collar", march(1), Rate { sewing: 2.00, repair: 0.50 })
  style.add_operation("Join shoulders", march(1), Rate { sewing: 1.50, repair: 0.75 })
  style.add_operation("Attach collar", march(1), Rate { sewing: 3.00, repair: 1.00 })
  style.add_operation("Hem", march(1), Rate { sewing: 1.25, repair: 0.25 })
  style.describe_operation(1, "Make collar", 3)
  style
}

pub const shirt_id = 1
pub const amena: Number = 101
pub const bilkis: Number = 102

// Two workers, the shirt, and bundles 1 to 3 of 24 pieces each, which were cut on March 1.
pub fn workshop() -> Register {
  var register = Register()
  register.add_worker(amena, Worker { name: "Amena" })
  register.add_worker(bilkis, Worker { name: "Bilkis" })
  register.add_style(shirt())
  register.cut_bundles(1, 3, shirt_id, Label { pieces: 24, cut_on: march(1) })
  register
}

pub fn ticket(bundle: Number, operation: Number) -> TicketId { TicketId { bundle, operation } }

pub fn hand_in(
  edit register: Register,
  worker: Number,
  ticket: TicketId,
  pieces: Pieces = 24,
  day: Int = 5,
  work: Work = :sewing,
) {
  register.hand_in(HandIn { ticket, worker, work, day: march(day), pieces }, march(20))
}

// The first claim on the ticket by that worker, for that kind of work.
pub fn claim_of(register: Register, worker: Number, on: TicketId, work: Work = :sewing) -> Entry {
  entries = register.bundles[on.bundle].ticket(on.operation).entries
  entries.first_where(it => it.worker == worker and it.work == work)
    else panic("she has no such claim")
}

// Corrects one of Amena's claims.
pub fn correct(
  edit register: Register,
  on: TicketId,
  pieces: Int,
  work: Work = :sewing,
  reason: Str = "Miscounted",
) {
  register.correct(on, claim_of(register, amena, on, work: work).id, pieces, reason)
}

// Returns the cash that the run hands over, and what Amena owes after it.
pub fn pay(edit register: Register, through: Int = 20) -> ignorable (Taka, Taka) {
  register.pay(march(through), march(20))
  (register.runs[register.runs.size - 1].total(), register.owed_by(amena))
}

// Amena claimed 1-01, run 1 paid it, it was corrected to 0, and run 2 took that in.
pub fn owing_48() -> Register {
  var register = workshop()
  hand_in(edit register, amena, ticket(1, 1), day: 10)
  register.pay(march(20), march(20))
  correct(edit register, ticket(1, 1), 0)
  register.pay(march(20), march(20))
  register
}

pub fn repay(edit register: Register, amount: Taka, worker: Number = amena) {
  register.reduce_debt(worker, :repaid, amount, "", march(20))
}

pub fn let_off(edit register: Register, amount: Taka, reason: Str = "Illness") {
  register.reduce_debt(amena, :let_off, amount, reason, march(20))
}

// It has one of everything that the page can remove, withdraw or release.
pub fn crowded(repaid: Taka) -> Register {
  var register = owing_48(), style = shirt()
  style.set_rate(1, march(15), Rate { sewing: 2.50, repair: 0.50 })
  register.revise_style(shirt_id, style)
  for operation in 1..=4 { hand_in(edit register, bilkis, ticket(3, operation)) }
  register.pay(march(20), march(20))
  hand_in(edit register, amena, ticket(1, 2), day: 6)
  register.set_minimum(march(6), 100)
  register.pay(march(20), march(20))
  correct(edit register, ticket(1, 2), 20)
  repay(edit register, repaid)
  hand_in(edit register, bilkis, ticket(1, 3))
  register.dispute(ticket(1, 3), claim_of(register, bilkis, ticket(1, 3)).id, "Short")
  register.write_off(ticket(1, 2), 4)
  register
}
