// A ticket stands for one operation on one bundle. It collects the claims that workers make on it,
// which are called entries here because `claim` is a word of the language. In this file, `size` is
// the number of pieces in the ticket's bundle.
import time { Date }
import ./style { Style, Work }
import ./units { Number, Pieces, Price, Taka }
import ./wages { Shift }

pub data Payment { run: Int, rate: Price }

pub data Entry {
  key id: Int,
  worker: Number,
  work: Work,
  day: Date,
  claimed: Pieces,
  // The clerk lowers this to settle a dispute, and the slip then shows both figures.
  allowed: Int,
  // Why the clerk has put it in dispute.
  dispute: Text? = none,
  payment: Payment? = none,
} where 0 <= allowed <= claimed

pub data Ticket {
  entries: List<Entry> = [],
  // Pieces that were sewn by nobody who's paid by the piece, such as a supervisor.
  written_off: Size = 0,
}

// A repair is more work on pieces that were already sewn, so it uses up none of the bundle.
pub fn Entry.sewn(self) -> Int {
  if @work == :sewing { @allowed } else { 0 }
}

pub fn Entry.sewn_and_paid(self) -> Int {
  if @payment is none { 0 } else { @sewn() }
}

// A rejected claim stays on the slip, but it doesn't show that its worker came in that day.
pub fn Entry.is_rejected(self) -> Bool { @allowed == 0 }

pub fn Entry.shift(self) -> Shift { Shift { worker: @worker, day: @day } }

// What the entry earned toward this shift in this run, in poisha: its pieces times their rate.
pub spec fn Entry.earned(self, run: Int, shift: Shift) -> Int {
  claim result >= 0

  paid = @payment else return 0
  if paid.run == run and @worker == shift.worker and @day == shift.day {
    @allowed * paid.rate.units
  } else {
    0
  }
}

pub spec fn Ticket.earned(self, run: Int, shift: Shift) -> Int {
  claim result >= 0

  @entries.sum(entry => entry.earned(run, shift))
}

pub fn Entry.pay_in(self, run: Int) -> Taka {
  if @payment is some(paid) and paid.run == run { Taka(paid.rate) * @allowed } else { 0 }
}

pub fn Ticket.sewn(self) -> Int {
  // Many claims rest on this, so it has one of its own: all allowed sewing counts, held or not.
  claim result == @entries.filter(it => it.work != :repair).sum(it => it.allowed)

  @entries.sum(entry => entry.sewn())
}

pub fn Ticket.paid(self) -> Int { @entries.sum(entry => entry.sewn_and_paid()) }

pub fn Ticket.has_distinct_ids(self) -> Bool {
  every later in 0..@entries.size {
    every earlier in 0..later { @entries[earlier].id != @entries[later].id }
  }
}

pub spec fn Ticket.has_unpaid(self, id: Int) -> Bool {
  any entry in @entries { entry.id == id and entry.payment is none }
}

// How much of the bundle is used up.
pub fn Ticket.taken(self) -> Int { @sewn() + @written_off }

pub fn Ticket.is_overclaimed(self, size: Pieces) -> Bool { @taken() > size }

// Nobody can tell which claim on an overclaimed ticket is the false one, so they all wait.
pub fn Ticket.holds(self, entry: Entry, size: Pieces) -> Bool {
  entry.payment is none
    and (entry.dispute is not none or (entry.work == :sewing and @is_overclaimed(size)))
}

// Pays each entry that's due, for work that was done up to the day `through`.
pub fn Ticket.pay(edit self, size: Pieces, style: Style, operation: Int, through: Date, run: Int) {
  claim if old @paid() <= size { @paid() <= size }
  claim (old self).pays_into(self, size, style, operation, through, run)
  claim every other: Int, shift: Shift {
    other == run or @earned(other, shift) == (old self).earned(other, shift)
  }

  // No piece is paid that's also been written off.
  claim @paid() == old @paid() or @paid() + @written_off <= size

  @entries = @entries.map(entry => {
    if entry.payment is not none or entry.day > through or @holds(entry, size) { return entry }
    rate = style.rate(operation, entry.work, entry.day) else return entry
    Entry { ..entry, payment: Payment { run, rate } }
  })
}

// What paying has to do. An entry is paid, at the rate of its own day, unless it has been already,
// is in dispute, is from a later day or has no rate. Nothing else changes.
pub spec fn Ticket.pays_into(
  self,
  now: Ticket,
  size: Pieces,
  style: Style,
  operation: Int,
  through: Date,
  run: Int,
) -> Bool {
  now.written_off == @written_off
    and now.entries.size == @entries.size
    and every at, was in @entries {
      is_in_dispute =
        was.dispute is not none or (was.work == :sewing and @sewn() + @written_off > size)
      if was.payment is none
          and not is_in_dispute
          and was.day <= through
          and style.rate(operation, was.work, was.day) is some(rate) {
        now.entries[at] == Entry { ..was, payment: Payment { run, rate } }
      } else {
        now.entries[at] == was
      }
    }
}

// Takes back the payments of one pay run.
pub fn Ticket.unpay(edit self, run: Int) {
  claim @paid() <= old @paid()
  claim (old self).unpays_into(self, run)
  claim every other: Int, shift: Shift {
    other == run or @earned(other, shift) == (old self).earned(other, shift)
  }

  for edit entry in @entries {
    if entry.payment?.run == run { entry.payment = none }
  }
}

// What taking back a run has to do. Its entries are unpaid again, and nothing else changes.
pub spec fn Ticket.unpays_into(self, now: Ticket, run: Int) -> Bool {
  now.written_off == @written_off
    and now.entries.size == @entries.size
    and every at, was in @entries {
      now.entries[at] == if was.payment?.run == run { Entry { ..was, payment: none } } else { was }
    }
}

// Whether all that has been paid got the rate that the style gives for the day of the work.
pub fn Ticket.was_paid_by(self, style: Style, operation: Int) -> Bool {
  @entries.all(entry => {
    paid = entry.payment else return true
    style.rate(operation, entry.work, entry.day) == paid.rate
  })
}
