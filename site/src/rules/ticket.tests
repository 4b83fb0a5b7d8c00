import ./helpers { march, shirt }
import ./style { Rate }

fn entry(pieces: Pieces, day: Int, work: Work = :sewing) -> Entry {
  Entry { id: day, worker: 1, work, day: march(day), claimed: pieces, allowed: pieces }
}

// A rate of 0 stands for an entry that hasn't been paid.
fn rates_paid(ticket: Ticket) -> List<Price> { ticket.entries.map(it => it.payment?.rate else 0) }

test "a shared ticket pays each worker at the rate of her own day" {
  var style = shirt()
  style.set_rate(1, march(6), Rate { sewing: 2.40, repair: 0.60 })
  var ticket = Ticket { entries: [entry(10, 5), entry(14, 6)] }
  ticket.pay(24, style, 1, march(31), 1)
  expect rates_paid(ticket) == [2.00, 2.40] and ticket.paid() == 24
}

test "one piece too many holds the sewing, but not a repair" {
  var ticket = Ticket { entries: [entry(10, 5), entry(15, 6), entry(4, 7, work: :repair)] }
  ticket.pay(24, shirt(), 1, march(31), 1)
  expect rates_paid(ticket) == [0, 0, 0.50] and ticket.paid() == 0
}

test "a disputed claim waits, and the other claim on its ticket doesn't" {
  var ticket = Ticket { entries: [entry(10, 5), Entry { ..entry(14, 6), dispute: "Torn" }] }
  ticket.pay(24, shirt(), 1, march(31), 1)
  expect rates_paid(ticket) == [2.00, 0]
}

test "a ticket that was paid in full pays nothing when it turns up again" {
  var ticket = Ticket { entries: [entry(24, 5)] }
  ticket.pay(24, shirt(), 1, march(5), 1)
  ticket.entries.push(entry(24, 9))
  ticket.pay(24, shirt(), 1, march(31), 2)
  expect rates_paid(ticket) == [2.00, 0]
}

test "later work waits for a later run, which can be taken back alone" {
  var ticket = Ticket { entries: [entry(10, 5), entry(14, 6)] }
  ticket.pay(24, shirt(), 1, march(5), 1)
  expect ticket.paid() == 10
  ticket.pay(24, shirt(), 1, march(6), 2)
  ticket.unpay(2)
  expect rates_paid(ticket) == [2.00, 0]
}
