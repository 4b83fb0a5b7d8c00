// A ticket stands for one operation on one bundle. It collects the claims that workers make on it,
// which are called entries here because `claim` is a word of the language. In this file, `size` is
// the number of pieces in the ticket's bundle.
import json { Json }
import time { Date }
import ./amendment { Amendment, Correction, Terms, lead_down_to, pieces_before }
import ./style { Style, Work }
import ./units { Count, Number, Pieces, Price, Taka }
import ./wages { Shift }

pub data TicketId { bundle: Number, operation: Number }

// `run` and `rate` are those of the first payment, and stay as they are.
pub data Payment {
  run: Int,
  rate: Price,
  amendments: List<Amendment> = [],
  // The corrections that no run has taken in yet, oldest first.
  waiting: List<Correction> = [],
}

// Few claims are ever amended, and a large register mustn't grow for the rest.
pub Payment is Json { omits_defaults = true }

pub data Entry {
  key id: Int,
  worker: Number,
  work: Work,
  day: Date,
  claimed: Pieces,
  // The clerk lowers this to settle a dispute, and the slip then shows both figures. Once the claim
  // has been paid, only a correction lowers it.
  allowed: Int,
  // Why the clerk has put it in dispute.
  dispute: Text? = none,
  payment: Payment? = none,
} where 0 <= allowed <= claimed

pub data Ticket {
  entries: List<Entry> = [],
  // Pieces that were sewn by nobody who's paid by the piece, such as a supervisor.
  written_off: Size = 0,
}

// A repair is more work on pieces that were already sewn, so it uses up none of the bundle.
pub fn Entry.sewn(self) -> Int {
  if @work == :sewing { @allowed } else { 0 }
}

pub fn Entry.sewn_and_paid(self) -> Int {
  if @payment is none { 0 } else { @sewn() }
}

// A rejected claim stays on the slip, but it doesn't show that its worker came in that day.
pub fn Entry.is_rejected(self) -> Bool { @allowed == 0 }

pub fn Entry.shift(self) -> Shift { Shift { worker: @worker, day: @day } }

pub fn Payment.last_rate(self) -> Price { @amendments.last()?.now.rate else @rate }

// The pieces that its own run paid for, whatever has been corrected since.
pub fn Entry.first_pieces(self) -> Count {
  paid = @payment else return @allowed
  paid.amendments.first()?.was.pieces else pieces_before(paid.waiting, @allowed)
}

// Each amendment starts from what the claim stood paid at, and its corrections explain its pieces.
pub fn Entry.has_sound_history(self) -> Bool {
  paid = @payment else return true
  lead_down_to(paid.waiting, @allowed, @claimed)
    and (if paid.amendments.last() is some(last) {
      last.now.pieces == pieces_before(paid.waiting, @allowed)
    } else {
      true
    })
    and every at, it in paid.amendments {
      (if at == 0 { it.was.rate == paid.rate } else { it.was == paid.amendments[at - 1].now })
        and it.was.pieces <= @claimed
        and it.was.pieces == pieces_before(it.corrections, it.now.pieces)
        and lead_down_to(it.corrections, it.now.pieces, @claimed)
    }
}

// The runs that paid and amended it come in order, and none is after `latest`.
pub fn Entry.has_runs_up_to(self, latest: Int) -> Bool {
  paid = @payment else return true
  1 <= paid.run <= latest and every at, it in paid.amendments {
    paid.run < it.run <= latest and every earlier in 0..at { paid.amendments[earlier].run < it.run }
  }
}

// The last run that paid or amended it, or 0 if there's none.
pub fn Entry.last_run(self) -> Int {
  claim every latest: Int, run: Int {
    if @has_runs_up_to(latest) and run > result { @payment?.run != run and not @is_amended_in(run) }
  }

  paid = @payment else return 0
  paid.amendments.last()?.run else paid.run
}

pub fn Entry.is_amended(self) -> Bool { @payment is some(paid) and not paid.amendments.is_empty() }

pub fn Entry.is_amended_in(self, run: Int) -> Bool {
  @payment is some(paid) and paid.amendments.any(it => it.run == run)
}

pub fn Entry.amendment_in(self, run: Int) -> Amendment? {
  (try @payment).amendments.first_where(it => it.run == run)
}

pub fn Entry.runs(self) -> List<Int> {
  claim every run: Int {
    result.has(run) == (@payment?.run == run or @is_amended_in(run))
  }

  paid = @payment else return []
  [paid.run] + paid.amendments.map(it => it.run)
}

// What the run numbered `run` would take in, if it were the next. `rate` is the one in force on the
// claim's day. A claim with no pieces has no arrears.
pub fn Entry.waiting_for(self, run: Int, rate: Price?) -> Amendment? {
  claim (result is not none)
    == (@payment is some(paid)
      and rate is some(now)
      and (paid.waiting.size > 0 or @allowed * now.units != @allowed * paid.last_rate().units))
  claim if result is some(it) and @payment is some(paid) {
    it.run == run
      and it.corrections == paid.waiting
      and it.was.pieces == pieces_before(paid.waiting, @allowed)
      and it.was.rate == paid.last_rate()
      and it.now.pieces == @allowed
      and it.now.rate == rate
  }

  (paid, in_force) = (try @payment, try rate)
  if paid.waiting.is_empty() and (@allowed == 0 or in_force == paid.last_rate()) { return none }
  Amendment {
    run,
    was: Terms { pieces: pieces_before(paid.waiting, @allowed), rate: paid.last_rate() },
    now: Terms { pieces: @allowed, rate: in_force },
    corrections: paid.waiting,
  }
}

// Nothing is waiting: the pieces that it has now were last paid at this rate.
pub fn Entry.stands_paid_at(self, rate: Price?) -> Bool {
  paid = @payment else return false
  paid.waiting.is_empty() and (@allowed == 0 or rate == paid.last_rate())
}

// So all that the runs have paid for it comes to just those pieces, at that rate.
pub proof fn payments_add_up(entry: Entry, rate: Price) {
  require entry.has_sound_history() and entry.stands_paid_at(rate)

  claim entry.payment is some(paid)
    and entry.first_pieces() * paid.rate.units + paid.amendments.sum(it => it.difference().units)
      == entry.allowed * rate.units

  if entry.payment is some(paid) and paid.amendments.size > 0 {
    amendment.differences_add_up(paid.amendments)
  }
}

// What the entry earned toward this shift in this run, in poisha: its pieces times their rate, or
// the difference that the run made to that.
pub spec fn Entry.earned(self, run: Int, shift: Shift) -> Int {
  paid = @payment else return 0
  if @worker != shift.worker or @day != shift.day { return 0 }
  (if paid.run == run { @first_pieces() * paid.rate.units } else { 0 })
    + amended_by(paid.amendments, run)
}

pub spec fn amended_by(amendments: [Amendment], run: Int) -> Int {
  amendments.sum(it => if it.run == run { it.difference().units } else { 0 })
}

pub spec fn Ticket.earned(self, run: Int, shift: Shift) -> Int {
  @entries.sum(entry => entry.earned(run, shift))
}

pub fn Entry.pay_in(self, run: Int) -> Taka {
  claim result.units == @earned(run, @shift())

  paid = @payment else return 0
  first: Taka = if paid.run == run { Taka(paid.rate) * @first_pieces() } else { 0 }
  first + paid.amendments.sum(it => if it.run == run { it.difference() } else { 0 })
}

// Whether `now` is the same claim, paid just as this one was, though it may have been corrected or
// amended since.
pub spec fn Entry.lives_on_as(self, now: Entry) -> Bool {
  (some(paid), some(kept)) = (@payment, now.payment) else return false
  @was_first_paid_like(now)
    and paid.amendments.size <= kept.amendments.size
    and every at, it in paid.amendments { kept.amendments[at] == it }
}

pub fn Entry.was_first_paid_like(self, other: Entry) -> Bool {
  (@id, @worker, @work, @day, @claimed)
      == (other.id, other.worker, other.work, other.day, other.claimed)
    and @dispute == other.dispute
    and @first_pieces() == other.first_pieces()
    and @payment?.run == other.payment?.run
    and @payment?.rate == other.payment?.rate
}

pub fn Ticket.sewn(self) -> Int {
  // Many claims rest on this, so it has one of its own: all allowed sewing counts, held or not.
  claim result == @entries.filter(it => it.work != :repair).sum(it => it.allowed)

  @entries.sum(entry => entry.sewn())
}

pub fn Ticket.paid(self) -> Int { @entries.sum(entry => entry.sewn_and_paid()) }

pub fn Ticket.has_distinct_ids(self) -> Bool {
  every later in 0..@entries.size {
    every earlier in 0..later { @entries[earlier].id != @entries[later].id }
  }
}

pub spec fn Ticket.has_unpaid(self, id: Int) -> Bool {
  any entry in @entries { entry.id == id and entry.payment is none }
}

// How much of the bundle is used up.
pub fn Ticket.taken(self) -> Int { @sewn() + @written_off }

pub fn Ticket.is_overclaimed(self, size: Pieces) -> Bool { @taken() > size }

// Nobody can tell which claim on an overclaimed ticket is the false one, so they all wait.
pub fn Ticket.holds(self, entry: Entry, size: Pieces) -> Bool {
  entry.payment is none
    and (entry.dispute is not none or (entry.work == :sewing and @is_overclaimed(size)))
}

// Pays each entry that's due, for work that was done up to the day `through`, and amends those
// that were paid before, whatever their days.
pub fn Ticket.pay(edit self, size: Pieces, style: Style, operation: Int, through: Date, run: Int) {
  claim if old @paid() <= size { @paid() <= size }
  claim (old self).pays_into(self, size, style, operation, through, run)
  claim every other: Int, shift: Shift {
    other == run or @earned(other, shift) == (old self).earned(other, shift)
  }

  claim if (old self).has_sound_histories() { @has_sound_histories() }

  // No piece is paid that's also been written off.
  claim @paid() == old @paid() or @paid() + @written_off <= size

  @entries = @entries.map(entry => {
    if entry.payment is not none {
      return entry.amended(run, style.rate(operation, entry.work, entry.day))
    }

    if entry.day > through or @holds(entry, size) { return entry }
    rate = style.rate(operation, entry.work, entry.day) else return entry
    Entry { ..entry, payment: Payment { run, rate } }
  })
}

fn Entry.amended(self, run: Int, rate: Price?) -> Entry {
  claim @amends_into(result, run, rate)
  claim if @has_sound_history() { result.has_sound_history() }
  claim every other: Int, shift: Shift {
    other == run or result.earned(other, shift) == @earned(other, shift)
  }

  (some(paid), some(waiting)) = (@payment, @waiting_for(run, rate)) else return self
  Entry {
    ..self,
    payment: Payment { ..paid, amendments: paid.amendments + [waiting], waiting: [] },
  }
}

// What paying has to do. An entry is paid, at the rate of its own day, unless it has been already,
// is in dispute, is from a later day or has no rate. One that has been paid is amended, if anything
// is waiting. Nothing else changes.
pub spec fn Ticket.pays_into(
  self,
  now: Ticket,
  size: Pieces,
  style: Style,
  operation: Int,
  through: Date,
  run: Int,
) -> Bool {
  now.written_off == @written_off
    and now.entries.size == @entries.size
    and every at, was in @entries {
      is_in_dispute =
        was.dispute is not none or (was.work == :sewing and @sewn() + @written_off > size)
      in_force = style.rate(operation, was.work, was.day)
      if was.payment is not none {
        was.amends_into(now.entries[at], run, in_force)
      } else if not is_in_dispute and was.day <= through and in_force is some(rate) {
        now.entries[at] == Entry { ..was, payment: Payment { run, rate } }
      } else {
        now.entries[at] == was
      }
    }
}

pub spec fn Entry.amends_into(self, now: Entry, run: Int, rate: Price?) -> Bool {
  (some(paid), some(waiting)) = (@payment, @waiting_for(run, rate)) else return now == self
  kept = now.payment else return false
  now == Entry { ..self, payment: Payment { ..paid, amendments: kept.amendments, waiting: [] } }
    and kept.amendments == paid.amendments + [waiting]
}

// Takes back the payments and amendments of the latest run.
pub fn Ticket.unpay(edit self, run: Int) {
  claim @paid() <= old @paid()
  claim (old self).unpays_into(self, run)
  claim if (old self).has_sound_histories() { @has_sound_histories() }
  claim if (old self).has_sound_histories() and (old self).has_runs_up_to(run) {
    every other: Int, shift: Shift {
      other == run or @earned(other, shift) == (old self).earned(other, shift)
    }
  }

  @entries = @entries.map(entry => entry.unpaid(run))
}

fn Entry.unpaid(self, run: Int) -> Entry {
  claim @unpays_into(result, run)
  claim if @has_sound_history() { result.has_sound_history() }
  claim if @has_sound_history() and @has_runs_up_to(run) {
    every other: Int, shift: Shift {
      other == run or result.earned(other, shift) == @earned(other, shift)
    }
  }

  paid = @payment else return self
  if paid.run == run { return Entry { ..self, payment: none } }
  last = paid.amendments.last() else return self
  if last.run != run { return self }
  (amendments, waiting) =
    (paid.amendments[..paid.amendments.size - 1], last.corrections + paid.waiting)
  Entry { ..self, payment: Payment { ..paid, amendments, waiting } }
}

// What taking back a run has to do. Its entries are unpaid again, with the pieces that they have
// now, and the corrections that it took in wait again. Nothing else changes.
pub spec fn Ticket.unpays_into(self, now: Ticket, run: Int) -> Bool {
  now.written_off == @written_off
    and now.entries.size == @entries.size
    and every at, was in @entries { was.unpays_into(now.entries[at], run) }
}

pub spec fn Entry.unpays_into(self, now: Entry, run: Int) -> Bool {
  if @payment?.run == run { return now == Entry { ..self, payment: none } }
  if @payment is some(paid) and paid.amendments.last() is some(last) and last.run == run {
    kept = now.payment else return false
    now == Entry { ..self, payment: Payment { ..kept, run: paid.run, rate: paid.rate } }
      and kept.amendments == paid.amendments[..paid.amendments.size - 1]
      and kept.waiting == last.corrections + paid.waiting
  } else {
    now == self
  }
}

pub fn Ticket.has_sound_histories(self) -> Bool { @entries.all(it => it.has_sound_history()) }

pub spec fn Ticket.has_runs_up_to(self, latest: Int) -> Bool {
  every entry in @entries { entry.has_runs_up_to(latest) }
}

// Whether the style gives each paid claim, for the day of its work, at least every rate that it has
// been paid.
pub fn Ticket.is_covered_by(self, style: Style, operation: Int) -> Bool {
  @entries.all(entry => entry.is_covered_by(style.rate(operation, entry.work, entry.day)))
}

pub fn Entry.is_covered_by(self, rate: Price?) -> Bool {
  paid = @payment else return true
  in_force = rate else return false
  paid.rate <= in_force and paid.amendments.all(it => it.now.rate <= in_force)
}
