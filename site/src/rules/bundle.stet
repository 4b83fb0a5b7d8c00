// A bundle of cut pieces, and the claims on its tickets.
import json { Json }
import time { Date }
import unicode
import ./amendment { Correction }
import ./refusal { Refusal }
import ./style { Style, Work }
import ./ticket { Entry, Payment, Ticket }
import ./units { Number, Pieces }
import ./wages { Shift }

// What the cutting room writes on a bundle.
pub data Label { pieces: Pieces, cut_on: Date, size: Text = "", color: Text = "" }

pub type Bundle {
  pub readonly style: Int,
  pub readonly label: Label,
  // These are kept by their operations' numbers. A ticket that's untouched may be missing.
  pub readonly tickets: Map<Number, Ticket> = Map(),
}
  // The pieces paid for an operation, less those corrected away, never exceed the pieces in the
  // bundle.
  claim every _, ticket in @tickets { ticket.paid() <= @label.pieces }
  // A ticket and an id name just one claim.
  claim every _, ticket in @tickets { ticket.has_distinct_ids() }
  claim every _, ticket in @tickets { ticket.has_sound_histories() }
  // What each run paid stays as it is, unless a run is paid or canceled.
  claim every method except [pay, unpay] {
    (old self).keeps_payments(self)
      and every run: Int, shift: Shift { @earned(run, shift) == (old self).earned(run, shift) }
  }

pub Bundle is Json

// How many of an entry's pieces the clerk allows.
pub data Ruling { id: Int, allowed: Int }

pub fn Bundle.new(style: Int, label: Label) -> Bundle { Bundle { style, label } }

// This adds up the paid claims without the helpers, so that a slip in those would be noticed.
pub proof fn never_overpays(bundle: Bundle, operation: Number) {
  claim bundle.ticket(operation).entries
      .sum(it => if it.work == :sewing and it.payment is not none { it.allowed } else { 0 })
    <= bundle.label.pieces
}

pub fn Bundle.ticket(self, operation: Number) -> Ticket { @tickets.get(operation) else Ticket {} }

pub fn Bundle.entries(self) -> List<Entry> {
  claim result == @all_entries()
  claim every entry: Entry { result.has(entry) == @has_entry(entry) }

  @tickets.values().flat_map(ticket => ticket.entries)
}

pub spec fn Bundle.has_entry(self, entry: Entry) -> Bool {
  any _, ticket in @tickets { ticket.entries.has(entry) }
}

pub spec fn Bundle.all_entries(self) -> [Entry] { @tickets.values().flat_map(it => it.entries) }

pub spec fn Bundle.earned(self, run: Int, shift: Shift) -> Int {
  @tickets.values().sum(ticket => ticket.earned(run, shift))
}

pub spec fn Bundle.earns_same_but_in(self, now: Bundle, run: Int) -> Bool {
  every other: Int, shift: Shift {
    other == run or now.earned(other, shift) == @earned(other, shift)
  }
}

pub spec fn Bundle.keeps_payments(self, now: Bundle) -> Bool {
  every operation, ticket in @tickets {
    every entry in ticket.entries {
      entry.payment is none or any it in now.ticket(operation).entries { entry.lives_on_as(it) }
    }
  }
}

pub fn Bundle.has_entries(self) -> Bool { @tickets.any((_, it) => not it.entries.is_empty()) }

pub fn Bundle.has_entries_by(self, worker: Number) -> Bool {
  @tickets.any((_, ticket) => ticket.entries.any(it => it.worker == worker))
}

pub fn Bundle.relabel(edit self, label: Label) {
  if @tickets.any((_, it) => it.paid() > label.pieces) { fail Refusal.below_paid }
  for _, ticket in @tickets {
    for entry in ticket.entries { label.check_fit(entry.work, entry.day, entry.allowed) }
  }

  @label = label
}

// Too many pieces sewn are accepted, since that's just what the register is there to show.
pub fn Label.check_fit(self, work: Work, day: Date, pieces: Int) {
  if day < @cut_on { fail Refusal.before_cutting }
  if work == :repair and pieces > @pieces { fail Refusal.repair_too_large }
}

pub fn Bundle.hand_in(edit self, operation: Number, entry: Entry) {
  proved require entry.payment is none
  proved require every other in @ticket(operation).entries { other.id != entry.id }
  claim succeeds
    == (entry.day >= @label.cut_on and (entry.work == :sewing or entry.allowed <= @label.pieces))
  claim if fails { identical(self, old self) }
  claim (old self).differs_only_in(self, operation)
  claim if succeeds {
    was = (old self).ticket(operation)
    @ticket(operation).entries == was.entries + [entry]
      and @ticket(operation).written_off == was.written_off
  }

  @label.check_fit(entry.work, entry.day, entry.allowed)
  @tickets.get_or_insert(operation, Ticket {}).entries.push(entry)
}

pub fn Bundle.remove_entry(edit self, operation: Number, id: Int) {
  claim succeeds == (old self).ticket(operation).has_unpaid(id)
  claim if fails { identical(self, old self) }
  claim (old self).differs_only_in(self, operation)
  claim if succeeds {
    is_removed_from((old self).ticket(operation), @ticket(operation), id)
  }

  edit ticket = @tickets.get(operation) else fail Refusal.gone
  at = position_of_unpaid(ticket, id)
  _ = ticket.entries.remove(at)
}

pub spec fn is_removed_from(was: Ticket, now: Ticket, id: Int) -> Bool {
  now.written_off == was.written_off
    and any at, entry in was.entries { entry.id == id and now.entries == was.entries.without(at) }
}

// With no reason, the entry is released.
pub fn Bundle.dispute(edit self, operation: Number, id: Int, reason: Text?) {
  claim succeeds == (old self).ticket(operation).has_unpaid(id)
  claim if fails { identical(self, old self) }
  claim (old self).differs_only_in(self, operation)
  claim if succeeds {
    is_disputed_from((old self).ticket(operation), @ticket(operation), id, reason)
  }

  edit ticket = @tickets.get(operation) else fail Refusal.gone
  at = position_of_unpaid(ticket, id)
  ticket.entries[at].dispute = reason
}

pub spec fn is_disputed_from(was: Ticket, now: Ticket, id: Int, reason: Text?) -> Bool {
  now.written_off == was.written_off
    and now.entries.size == was.entries.size
    and every at, entry in was.entries {
      now.entries[at] == if entry.id == id { Entry { ..entry, dispute: reason } } else { entry }
    }
}

// Changing what an entry is allowed ends any dispute about it.
pub fn Bundle.settle(edit self, operation: Number, rulings: [Ruling]) {
  claim if succeeds {
    now = @ticket(operation)
    now.sewn() + now.written_off <= @label.pieces or now.sewn() == now.paid()
  }

  claim if fails { identical(self, old self) }
  claim (old self).differs_only_in(self, operation)
  claim is_settled_from((old self).ticket(operation), @ticket(operation), rulings)
  claim if succeeds { obeys(@ticket(operation), rulings) }

  var ticket = copy (@tickets.get(operation) else fail Refusal.gone)
  for done, ruling in rulings {
    invariant is_settled_from(@ticket(operation), ticket, rulings)
    invariant obeys(ticket, rulings[..done])

    at = position_of_unpaid(ticket, ruling.id)
    entry = copy ticket.entries[at]
    if not 0 <= ruling.allowed <= entry.claimed { fail Refusal.more_than_claimed }
    if ruling.allowed == entry.allowed { continue }
    @label.check_fit(entry.work, entry.day, ruling.allowed)
    ticket.entries[at] = Entry { ..entry, allowed: ruling.allowed, dispute: none }
  }

  // If paid and written-off pieces alone are too many, no ruling can end that, and it mustn't keep
  // the clerk from ruling on a repair.
  has_unpaid_sewing = ticket.sewn() > ticket.paid()
  if ticket.is_overclaimed(@label.pieces) and has_unpaid_sewing { fail Refusal.still_overclaimed }
  @tickets[operation] = ticket
}

// Only an unpaid entry that has a ruling can change, and only as that says.
pub spec fn is_settled_from(was: Ticket, now: Ticket, rulings: [Ruling]) -> Bool {
  now.written_off == was.written_off
    and now.entries.size == was.entries.size
    and every at, before in was.entries {
      entry = now.entries[at]
      entry == before
        or (before.payment is none
          and rulings.has(Ruling { id: before.id, allowed: entry.allowed })
          and entry == Entry { ..before, allowed: entry.allowed, dispute: none })
    }
}

// Each entry that has a ruling is allowed what that says. If it has several, the last one counts.
pub spec fn obeys(ticket: Ticket, rulings: [Ruling]) -> Bool {
  every entry in ticket.entries {
    if rulings.last_where(it => it.id == entry.id) is some(ruling) {
      entry.allowed == ruling.allowed
    }
  }
}

pub spec fn Bundle.differs_only_in(self, now: Bundle, operation: Number) -> Bool {
  now.style == @style and now.label == @label and every other: Number {
    other == operation or now.tickets.get(other) == @tickets.get(other)
  }
}

fn position_of_unpaid(ticket: Ticket, id: Int) -> Size {
  at = ticket.entries.find_where(it => it.id == id) else fail Refusal.gone
  if ticket.entries[at].payment is not none { fail Refusal.already_paid }
  at
}

// Lowers a paid claim to `pieces`.
pub fn Bundle.correct(edit self, operation: Number, id: Int, pieces: Int, reason: Str) {
  claim every style: Style {
    if (old self).is_covered_by(style) { @is_covered_by(style) }
  }

  claim succeeds == can_correct((old self).ticket(operation), id, pieces, reason)
  claim if fails { identical(self, old self) }
  claim (old self).differs_only_in(self, operation)
  claim if succeeds {
    is_corrected_from((old self).ticket(operation), @ticket(operation), id, pieces, reason)
  }

  edit ticket = @tickets.get(operation) else fail Refusal.gone
  at = ticket.entries.find_where(it => it.id == id) else fail Refusal.gone
  entry = copy ticket.entries[at]
  paid = entry.payment else fail Refusal.not_paid
  if not 0 <= pieces < entry.allowed { fail Refusal.not_fewer }
  if unicode.trim(reason).is_empty() { fail Refusal.no_reason }
  waiting = paid.waiting + [Correction { was: entry.allowed, now: pieces, reason }]
  ticket.entries[at] = Entry { ..entry, allowed: pieces, payment: Payment { ..paid, waiting } }
}

pub spec fn can_correct(ticket: Ticket, id: Int, pieces: Int, reason: Str) -> Bool {
  not unicode.trim(reason).is_empty() and any entry in ticket.entries {
    entry.id == id and entry.payment is not none and 0 <= pieces < entry.allowed
  }
}

pub spec fn is_corrected_from(was: Ticket, now: Ticket, id: Int, pieces: Int, reason: Str) -> Bool {
  now.written_off == was.written_off
    and now.entries.size == was.entries.size
    and every at, before in was.entries {
      entry = now.entries[at]
      if before.id == id {
        entry.payment?.waiting.last() is some(made)
          and made.now == pieces
          and made.reason == reason
          and differs_by(before, entry, made)
      } else {
        entry == before
      }
    }
}

// `lower` is just `higher` with one more correction waiting.
spec fn differs_by(higher: Entry, lower: Entry, correction: Correction) -> Bool {
  (some(paid), some(corrected)) = (higher.payment, lower.payment) else return false
  (higher.allowed, lower.allowed) == (Int(correction.was), Int(correction.now))
    and corrected.waiting == paid.waiting + [correction]
    and corrected == Payment { ..paid, waiting: corrected.waiting }
    and lower.allowed <= higher.claimed
    and lower == Entry { ..higher, allowed: lower.allowed, payment: corrected }
}

// Only a claim's latest correction can be withdrawn, since each starts from the one before.
pub fn Bundle.withdraw_correction(edit self, operation: Number, id: Int, correction: Correction) {
  claim every style: Style {
    if (old self).is_covered_by(style) { @is_covered_by(style) }
  }

  claim succeeds == can_withdraw((old self).ticket(operation), id, correction, @label.pieces)
  claim if fails { identical(self, old self) }
  claim (old self).differs_only_in(self, operation)
  claim if succeeds {
    is_corrected_from(
      @ticket(operation),
      (old self).ticket(operation),
      id,
      correction.now,
      correction.reason,
    )
  }

  edit ticket = @tickets.get(operation) else fail Refusal.gone
  at = ticket.entries.find_where(it => it.id == id) else fail Refusal.gone
  entry = copy ticket.entries[at]
  paid = entry.payment else fail Refusal.not_waiting
  if paid.waiting.last() != correction { fail Refusal.not_waiting }
  others = if entry.work == :sewing { ticket.paid() - entry.allowed } else { 0 }
  if others + correction.was > @label.pieces { fail Refusal.would_overpay }
  waiting = paid.waiting[..paid.waiting.size - 1]
  ticket.entries[at] = Entry {
    ..entry,
    allowed: correction.was,
    payment: Payment { ..paid, waiting },
  }
}

pub spec fn can_withdraw(ticket: Ticket, id: Int, correction: Correction, size: Pieces) -> Bool {
  any entry in ticket.entries {
    entry.id == id
      and entry.payment?.waiting.last() == correction
      and size
        >= if entry.work == :sewing {
          ticket.paid() + correction.was - correction.now
        } else {
          correction.was
        }
  }
}

pub fn Bundle.write_off(edit self, operation: Number, pieces: Size) {
  @tickets.get_or_insert(operation, Ticket {}).written_off = pieces
}

pub fn Bundle.pay(edit self, style: Style, through: Date, run: Int) {
  claim (old self).pays_into(self, style, through, run)
  claim if (old self).is_covered_by(style) { @is_covered_by(style) }
  claim if (old self).fits(style) { @fits(style) }
  claim (old self).keeps_payments(self)
  claim (old self).earns_same_but_in(self, run)

  for operation, edit ticket in @tickets {
    ticket.pay(@label.pieces, style, operation, through, run)
  }
}

pub spec fn Bundle.pays_into(self, now: Bundle, style: Style, through: Date, run: Int) -> Bool {
  now.style == @style
    and now.label == @label
    and (every operation, _ in now.tickets { @tickets.has(operation) })
    and every operation, ticket in @tickets {
      now.tickets.has(operation)
        and ticket.pays_into(now.tickets[operation], @label.pieces, style, operation, through, run)
    }
}

pub fn Bundle.unpay(edit self, run: Int) {
  claim (old self).unpays_into(self, run)
  claim if every _, ticket in old @tickets { ticket.has_runs_up_to(run) } {
    (old self).earns_same_but_in(self, run)
  }

  claim every style: Style {
    if (old self).is_covered_by(style) { @is_covered_by(style) }
  }

  for _, edit ticket in @tickets { ticket.unpay(run) }
}

pub spec fn Bundle.unpays_into(self, now: Bundle, run: Int) -> Bool {
  now.style == @style
    and now.label == @label
    and (every operation, _ in now.tickets { @tickets.has(operation) })
    and every operation, ticket in @tickets {
      now.tickets.has(operation) and ticket.unpays_into(now.tickets[operation], run)
    }
}

pub fn Bundle.is_covered_by(self, style: Style) -> Bool {
  @tickets.all((operation, ticket) => ticket.is_covered_by(style, operation))
}

// Whether the style has every operation that has been claimed.
pub fn Bundle.fits(self, style: Style) -> Bool {
  @tickets.all((number, it) => it.entries.is_empty() or style.operation(number) is not none)
}
