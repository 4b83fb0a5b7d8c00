// Everything that the clerk keeps. Other files can read it, but only these methods can change it.
import json { Json }
import time { Date }
import unicode
import ./amendment { Correction }
import ./audit
import ./bundle {
  Bundle, Label, Ruling, can_correct, can_withdraw, is_corrected_from, is_disputed_from,
  is_settled_from, is_removed_from, obeys,
}
import ./cleared { ClearedWork }
import ./debts
import ./earnings
import ./lines { Line }
import ./pay_run { Run }
import ./progress
import ./reduction { Kind, Reduction, Waiting }
import ./refusal { Refusal }
import ./schedule { Schedule }
import ./style { Style, Work }
import ./ticket { Entry, Ticket, TicketId }
import ./units { Number, Pieces, Price, Taka }
import ./wages { Shift }

part proofs/register

pub data Worker { name: Text, line: Text = "" }

// What a worker says that she did.
pub data HandIn { ticket: TicketId, worker: Number, work: Work, day: Date, pieces: Pieces }
pub HandIn is Json { is_saved = true }

pub const repeat_reason = "Same worker, day and pieces as an earlier claim"

pub type Register {
  // Workers are kept by their card numbers.
  pub readonly workers: Map<Number, Worker> = Map(),
  pub readonly styles: Map<Int, Style> = Map(),
  pub readonly bundles: Map<Number, Bundle> = Map(),
  pub readonly minimums: Schedule<Price> = Schedule(),
  // Days on which someone came to work, which matters when she had no ticket to hand in.
  pub readonly present: Set<Shift> = Set(),
  pub readonly runs: List<Run> = [],
  // What has been repaid or let off since the latest run. The next one takes these into its debts.
  pub readonly reductions: Waiting = Map(),
  // Bundles that were cleared out to make room, and how many of the runs lost their slips by that.
  cleared_bundles: Set<Number> = Set(),
  pub readonly cleared_runs: Int = 0,
  cleared_work: ClearedWork = Map(),
  // The days whose cleared claims had been amended, so that a run may have paid less for them.
  cleared_amended: Set<Shift> = Set(),
  last_id: Int = 0,
  highest_removed: Number? = none,
}
  // Nothing has been paid more than the rate that's in force on the day when it was done.
  claim every _, bundle in @bundles {
    @styles.has(bundle.style) and bundle.is_covered_by(@styles[bundle.style])
  }

  // Every claim is for an operation of its bundle's style, by a worker who's in the register. Its
  // id has been given out, and the runs that paid and amended it exist.
  claim every _, bundle in @bundles { bundle.fits(@styles[bundle.style]) }
  // allow(slow-guard): It looks at each claim once.
  claim every _, bundle in @bundles { is_known(bundle, @workers, @last_id, @runs.size) }

  // Nor does anything else refer to what isn't there.
  claim every shift in @present { @workers.has(shift.worker) }
  claim every run in @runs {
    every shift, _ in run.days { @workers.has(shift.worker) }
  }
  claim every id, _ in @styles { id <= @last_id }
  claim 0 <= @cleared_runs <= @runs.size

  // What each run recorded as a day's earnings is the pieces that it paid for, times their rates,
  // and the differences that its amendments made.
  claim audit.earnings_match(@bundles, @runs, @cleared_runs, @cleared_amended)
  // Its top-ups are what the minimum called for.
  claim audit.top_ups_match(@runs.map(it => it.days))
  // Its debts follow from its days, and from the debts of the run before.
  claim audit.debts_match(@runs)
  // No more has been repaid or let off since than the latest run left owed.
  claim debts.can_bear(audit.debts_after(@runs), @reductions)
  // A reader can't run those four, so it runs this, which is proved to say the same.
  claim audit.find_fault(@bundles, @runs, @cleared_runs, @cleared_amended, @reductions) is none

  // The number of a bundle that was cleared out never comes back, so its tickets can't be paid
  // again.
  claim every number, _ in @bundles { not @cleared_bundles.has(number) }
  claim every method {
    every number in (old self).cleared_bundles { @cleared_bundles.has(number) }
  }
  // However a bundle goes, its number is never suggested again, since its tickets may be about.
  claim every method {
    every number: Int {
      if has_reached(old self, number) { has_reached(self, number) }
    }
  }
  // The work on a bundle that was cleared out is remembered, and no rate changes under that.
  claim every method { remembers_cleared_work(old self, self) }
  claim every method {
    every id, now in @styles {
      if (old @styles).get(id) is some(was) { cleared.keeps_rates(@cleared_work, id, was, now) }
    }
  }
  // What a run paid for a claim stays just as it is, unless that run is canceled or the bundle
  // cleared out.
  claim every method except [cancel_run] { keeps_payments(old self, self) }
  // The methods that do change tickets each claim just how, and no other touches one.
  claim every method except [
    hand_in,
    remove_entry,
    dispute,
    settle,
    write_off,
    correct,
    withdraw_correction,
    pay,
    cancel_run,
  ] {
    every number, bundle in @bundles {
      bundle.tickets == ((old @bundles).get(number)?.tickets else Map<Number, Ticket>())
    }
  }
  // A run's record never changes, and nothing else counts a bundle as cleared out.
  claim every method except [pay, cancel_run] { identical(@runs, old @runs) }
  // Nothing else touches what has been repaid or let off.
  claim every method except [reduce_debt, remove_reduction, pay, cancel_run] {
    identical(@reductions, old @reductions)
  }
  claim every method except [clear_out, clear_out_bundle] {
    identical(@cleared_bundles, old @cleared_bundles) and @cleared_runs == old @cleared_runs
  }
  // Nobody is removed while a slip lists a claim of hers as held.
  claim every method {
    every run in old @runs {
      every line in run.held {
        if (old @workers).has(line.entry.worker) { @workers.has(line.entry.worker) }
      }
    }
  }
  // Only the clerk can take a tick off.
  claim every method except [mark_absent] {
    every shift in old @present { @present.has(shift) }
  }
  // Only the clerk can mark a day present that wasn't already a day worked.
  claim every method except [mark_present] {
    every shift in @present { is_day_worked(old self, shift) }
  }

pub Register is Json { cleared_bundles as "retired" }

fn is_known(bundle: Bundle, workers: Map<Number, Worker>, last_id: Int, runs: Int) -> Bool {
  bundle.tickets.all((_, ticket) => ticket.entries.all(entry => {
    workers.has(entry.worker) and entry.id <= last_id and entry.has_runs_up_to(runs)
  }))
}

spec fn keeps_payments(was: Register, now: Register) -> Bool {
  every number, bundle in was.bundles {
    now.cleared_bundles.has(number)
      or if now.bundles.get(number) is some(kept) {
        bundle.keeps_payments(kept)
      } else {
        not bundle.has_entries()
      }
  }
}

spec fn remembers_cleared_work(was: Register, now: Register) -> Bool {
  cleared.forgets_nothing(was.cleared_work, now.cleared_work)
    and every number, bundle in was.bundles {
      if now.cleared_bundles.has(number) { cleared.has_work_of(now.cleared_work, bundle) }
    }
}

spec fn is_day_worked(register: Register, shift: Shift) -> Bool {
  earnings.is_worked(register.bundles, register.present, shift)
}

spec fn has_entry(register: Register, entry: Entry) -> Bool {
  any _, bundle in register.bundles { bundle.has_entry(entry) }
}

spec fn ticket_in(register: Register, id: TicketId) -> Ticket {
  register.bundles.get(id.bundle)?.ticket(id.operation) else Ticket {}
}

spec fn has_same_other_tickets(was: Register, now: Register, id: TicketId) -> Bool {
  was.bundles.has(id.bundle)
    and now.bundles.has(id.bundle)
    and was.bundles[id.bundle].differs_only_in(now.bundles[id.bundle], id.operation)
    and every other: Number {
      other == id.bundle or now.bundles.get(other) == was.bundles.get(other)
    }
}

spec fn changes_only_ticket(was: Register, now: Register, id: TicketId) -> Bool {
  identical(now, Register { ..was, bundles: now.bundles }) and has_same_other_tickets(was, now, id)
}

// These say what's at stake without the rules, so that a slip in those would be noticed.

// The cash handed to a worker, less what she has repaid, has been let off and still owes, is what
// her paid days come to.
pub proof fn cash_adds_up(register: Register, worker: Number) {
  claim register.runs.sum(run => debts.cash_for(worker, run.days, run.debts))
      - reduction.poisha(all_reductions(register, worker))
      - owed_now(register, worker)
    == register.runs.sum(run => debts.paid_to(run.days, worker))

  debts_add_up(register.runs, worker)
}

// A paid day comes to its earnings, or to the highest minimum that it was paid under.
pub proof fn day_adds_up(register: Register, shift: Shift) {
  spec days = register.runs.map(it => it.days)
  claim wages.all_paid(days, shift)
    == max(wages.all_earned(days, shift), wages.kept_minimum(days, shift))

  audit.day_comes_to(days, shift)
}

// Nothing is taken back from a day unless its earnings have fallen.
pub proof fn only_lost_earnings_are_taken_back(register: Register, at: Size, shift: Shift) {
  require at < register.runs.size

  claim if register.runs[at].days.get(shift) is some(pay) {
    pay.poisha() >= min(0, pay.earned.units)
  }

  audit.day_comes_to(register.runs.map(it => it.days)[..at], shift)
}

// No debt or slip is negative, and she's handed all that brings her days up to their minimums.
pub proof fn minimums_are_handed_over(register: Register, at: Size, worker: Number) {
  require at < register.runs.size

  spec run = register.runs[at]
  spec earlier = register.runs.map(it => it.days)[..at]
  claim debts.owed_in(run.debts, worker) >= 0 and debts.debt_in(run.debts, worker).recovered >= 0
  claim debts.cash_for(worker, run.days, run.debts)
    >= debts.up_to_minimums(run.days, earlier, worker)
    >= 0

  debts.pay_splits(run.days, earlier, worker)
}

pub fn Register.new() -> Register { Register {} }

fn Register.new_id(edit self) -> Int {
  @last_id += 1
  @last_id
}

pub fn Register.entries(self) -> List<Entry> {
  claim every entry: Entry { result.has(entry) == has_entry(self, entry) }

  earnings.entries_of(@bundles)
}

// Workers

pub fn Register.add_worker(edit self, card: Number, worker: Worker) {
  if @workers.has(card) { fail Refusal.card_taken }
  @workers[card] = worker
}

pub fn Register.change_worker(edit self, card: Number, worker: Worker) {
  if not @workers.has(card) { fail Refusal.gone }
  @workers[card] = worker
}

pub fn Register.remove_worker(edit self, card: Number) {
  has_claims = @bundles.any((_, bundle) => bundle.has_entries_by(card))
  has_worked = has_claims or @present.any(it => it.worker == card)
  was_paid = @runs.any(run => run.days.any((shift, _) => shift.worker == card))
  was_held = @runs.any(run => run.held.any(it => it.entry.worker == card))
  if has_worked or was_paid or was_held { fail Refusal.in_use }
  @workers.swap_remove(card)
}

pub fn Register.mark_present(edit self, shift: Shift, today: Date) {
  claim succeeds == (shift.day <= today and @workers.has(shift.worker))
  claim every other: Shift {
    @present.has(other) == ((old @present).has(other) or (succeeds and other == shift))
  }

  if shift.day > today { fail Refusal.in_future }
  if not @workers.has(shift.worker) { fail Refusal.gone }
  @present.add(shift)
}

pub fn Register.mark_absent(edit self, shift: Shift) {
  claim fails == any run in @runs { run.days.has(shift) }
  claim every other: Shift {
    @present.has(other) == ((old @present).has(other) and (fails or other != shift))
  }

  if @runs.any(run => run.days.has(shift)) { fail Refusal.already_paid }
  @present.swap_remove(shift)
}

// Styles

pub fn Register.add_style(edit self, style: Style) -> ignorable Int {
  id = @new_id()
  if @styles.has(id) { fail Refusal.code_taken }
  @check_code(id, style.code)
  @styles[id] = style
  id
}

// Every change to a style comes through here, so none can lower what has been paid or lose a claim.
pub fn Register.revise_style(edit self, id: Int, style: Style) {
  claim if succeeds { identical(@styles[id], style) } else { identical(self, old self) }

  if not @styles.has(id) { fail Refusal.gone }
  @check_code(id, style.code)
  bundles = @bundles.values().filter(it => it.style == id)
  if not bundles.all(it => it.fits(style)) { fail Refusal.in_use }
  if not bundles.all(it => it.is_covered_by(style)) { fail Refusal.changes_paid_rate }
  if not cleared.keeps_rates(@cleared_work, id, @styles[id], style) {
    fail Refusal.changes_paid_rate
  }

  @styles[id] = style
}

// The paid claims that a change to a style would raise, and by how much before top-ups.
pub data Raise { claims: Int = 0, difference: Taka = 0 }

pub fn Register.raise_by(self, id: Int, style: Style) -> Raise {
  var raise = Raise {}
  present = @styles.get(id) else return raise
  for operation in present.operations {
    if style.operation(operation.number)?.rates == operation.rates { continue }
    for _, bundle in @bundles {
      if bundle.style != id { continue }
      for entry in bundle.ticket(operation.number).entries {
        if entry.payment is none or entry.is_rejected() { continue }
        was = present.rate(operation.number, entry.work, entry.day) else continue
        now = style.rate(operation.number, entry.work, entry.day) else continue
        if now <= was { continue }
        raise.claims += 1
        raise.difference += (Taka(now) - was) * entry.allowed
      }
    }
  }

  raise
}

fn Register.check_code(self, id: Int, code: Str) {
  key = unicode.name_key(code)
  if @styles.any((other, it) => other != id and unicode.name_key(it.code) == key) {
    fail Refusal.code_taken
  }
}

pub fn Register.remove_style(edit self, id: Int) {
  if @bundles.any((_, it) => it.style == id) { fail Refusal.in_use }
  _ = @styles.swap_remove(id)
}

// Bundles

// Whether the bundles' numbers are known to have got as far as this.
spec fn has_reached(register: Register, number: Int) -> Bool {
  (any other, _ in register.bundles { other >= number })
    or (any other in register.cleared_bundles { other >= number })
    or (register.highest_removed is some(other) and other >= number)
}

pub fn Register.next_bundle_number(self) -> Int {
  claim not has_reached(self, result) and (result == 1 or has_reached(self, result - 1))

  max((@bundles.keys() + @cleared_bundles.keys()).max() else 0, @highest_removed else 0) + 1
}

// Going back from the register `later` removes the bundles that only that has.
pub fn Register.skip_numbers_of(edit self, later: Register) {
  claim every number: Int {
    if has_reached(later, number) { has_reached(self, number) }
  }

  claim identical(self, Register { ..old self, highest_removed: @highest_removed })

  highest = later.next_bundle_number() - 1
  if highest >= @next_bundle_number() { @highest_removed = highest }
}

// Adds `count` bundles that are alike, numbered from `first`, or else adds none.
pub fn Register.cut_bundles(edit self, first: Number, count: Pieces, style: Int, label: Label) {
  if not @styles.has(style) { fail Refusal.gone }
  last = Number.of(first + count - 1) else fail Refusal.out_of_bundle_numbers
  if @bundles.any((number, _) => first <= number <= last) { fail Refusal.bundle_number_taken }
  if @cleared_bundles.any(number => first <= number <= last) { fail Refusal.bundle_number_taken }

  for number in first..=last {
    invariant every other, _ in @bundles { other < number or other > last }
    invariant every run: Int, shift: Shift {
      earnings.earned(@bundles, run, shift) == earnings.earned(old @bundles, run, shift)
    }

    @bundles[number] = Bundle(style, label)
  }
}

pub fn Register.relabel(edit self, number: Number, label: Label) {
  edit bundle = @bundles.get(number) else fail Refusal.gone
  bundle.relabel(label)
}

pub fn Register.remove_bundle(edit self, number: Number) {
  if @bundles.get(number)?.has_entries() == true { fail Refusal.in_use }
  bundle = @bundles.swap_remove(number) else return
  prove every run: Int, shift: Shift { bundle.earned(run, shift) == 0 } by {
    earns_nothing_in(bundle, run, shift)
  }

  @highest_removed = max(number, @highest_removed else number)
}

// Claims

// A part of a ticket or a repair can be entered twice without overclaiming it, so an exact repeat
// starts out in dispute.
pub fn Register.hand_in(edit self, handed: HandIn, today: Date) {
  claim succeeds == is_acceptable(old self, handed, today)
  claim (fails :cleared_out(_)) == @cleared_bundles.has(handed.ticket.bundle)
  claim identical(self, Register { ..old self, bundles: @bundles, last_id: @last_id })
  claim if fails {
    @bundles == old @bundles
  } else {
    has_same_other_tickets(old self, self, handed.ticket)
      and is_entered(
        ticket_in(old self, handed.ticket),
        ticket_in(self, handed.ticket),
        handed,
        @last_id,
      )
  }

  HandIn { ticket, worker, work, day, pieces } = handed
  if @was_cleared_out(ticket.bundle) { fail Refusal.cleared_out(ticket.bundle) }
  if day > today { fail Refusal.in_future }
  if not @workers.has(worker) or not @has_ticket(ticket) { fail Refusal.gone }

  dispute: Text? = if @is_repeat(handed) { repeat_reason } else { none }
  entry = Entry { id: @new_id(), worker, work, day, claimed: pieces, allowed: pieces, dispute }
  edit bundle = @bundles.get(ticket.bundle) else fail Refusal.gone
  bundle.hand_in(ticket.operation, entry)
}

spec fn is_acceptable(register: Register, handed: HandIn, today: Date) -> Bool {
  bundle = register.bundles.get(handed.ticket.bundle) else return false
  register.workers.has(handed.worker)
    and register.styles[bundle.style].operations.any(it => it.number == handed.ticket.operation)
    and bundle.label.cut_on <= handed.day
    and handed.day <= today
    and (handed.work == :sewing or handed.pieces <= bundle.label.pieces)
}

spec fn is_entered(was: Ticket, now: Ticket, handed: HandIn, id: Int) -> Bool {
  HandIn { worker, work, day, pieces, .. } = handed
  entry = now.entries.last() else return false
  is_repeat = any it in was.entries {
    it.worker == worker and it.work == work and it.day == day and it.claimed == pieces
  }

  now.entries == was.entries + [entry]
    and now.written_off == was.written_off
    and entry
      == Entry { id, worker, work, day, claimed: pieces, allowed: pieces, dispute: entry.dispute }
    and (entry.dispute is not none) == is_repeat
}

pub fn Register.was_cleared_out(self, bundle: Number) -> Bool { @cleared_bundles.has(bundle) }

pub fn Register.has_ticket(self, ticket: TicketId) -> Bool {
  bundle = @bundles.get(ticket.bundle) else return false
  @styles[bundle.style].operation(ticket.operation) is not none
}

pub fn Register.is_repeat(self, handed: HandIn) -> Bool {
  bundle = @bundles.get(handed.ticket.bundle) else return false
  bundle.ticket(handed.ticket.operation).entries.any(it => {
    (it.worker, it.work, it.day, it.claimed)
      == (handed.worker, handed.work, handed.day, handed.pieces)
  })
}

pub fn Register.remove_entry(edit self, ticket: TicketId, id: Int) {
  claim succeeds == ticket_in(old self, ticket).has_unpaid(id)
  claim if fails {
    self == old self
  } else {
    changes_only_ticket(old self, self, ticket)
      and is_removed_from(ticket_in(old self, ticket), ticket_in(self, ticket), id)
  }

  edit bundle = @bundles.get(ticket.bundle) else fail Refusal.gone
  bundle.remove_entry(ticket.operation, id)
}

pub fn Register.dispute(edit self, ticket: TicketId, id: Int, reason: Text?) {
  claim succeeds == ticket_in(old self, ticket).has_unpaid(id)
  claim if fails {
    self == old self
  } else {
    changes_only_ticket(old self, self, ticket)
      and is_disputed_from(ticket_in(old self, ticket), ticket_in(self, ticket), id, reason)
  }

  edit bundle = @bundles.get(ticket.bundle) else fail Refusal.gone
  bundle.dispute(ticket.operation, id, reason)
}

pub fn Register.settle(edit self, ticket: TicketId, rulings: [Ruling]) {
  claim if fails {
    self == old self
  } else {
    changes_only_ticket(old self, self, ticket)
      and is_settled_from(ticket_in(old self, ticket), ticket_in(self, ticket), rulings)
      and obeys(ticket_in(self, ticket), rulings)
  }

  edit bundle = @bundles.get(ticket.bundle) else fail Refusal.gone
  bundle.settle(ticket.operation, rulings)
}

pub fn Register.write_off(edit self, ticket: TicketId, pieces: Size) {
  claim succeeds == (old @bundles).has(ticket.bundle)
  claim if fails {
    self == old self
  } else {
    changes_only_ticket(old self, self, ticket)
      and ticket_in(self, ticket) == Ticket { ..ticket_in(old self, ticket), written_off: pieces }
  }

  edit bundle = @bundles.get(ticket.bundle) else fail Refusal.gone
  bundle.write_off(ticket.operation, pieces)
}

// Corrections

pub fn Register.correct(edit self, ticket: TicketId, id: Int, pieces: Int, reason: Str) {
  claim succeeds == can_correct(ticket_in(old self, ticket), id, pieces, reason)
  claim if fails {
    self == old self
  } else {
    changes_only_ticket(old self, self, ticket)
      and is_corrected_from(
        ticket_in(old self, ticket),
        ticket_in(self, ticket),
        id,
        pieces,
        reason,
      )
  }

  edit bundle = @bundles.get(ticket.bundle) else fail Refusal.gone
  bundle.correct(ticket.operation, id, pieces, reason)
  proof correcting_keeps_known(
    (old @bundles)[ticket.bundle],
    bundle,
    ticket.operation,
    id,
    pieces,
    reason,
    @runs.size,
    @workers,
    @last_id,
  )
}

// Corrects a claim, and enters the pieces that it loses for the worker who really did them.
pub fn correct_in_favor_of(
  edit register: Register,
  worker: Number,
  ticket: TicketId,
  id: Int,
  pieces: Int,
  reason: Str,
  today: Date,
) {
  claim if fails { identical(register, old register) }

  bundle = register.bundles.get(ticket.bundle) else fail Refusal.gone
  entry =
    bundle.ticket(ticket.operation).entries.first_where(it => it.id == id) else fail Refusal.gone
  if worker == entry.worker { fail Refusal.same_worker }

  var corrected = copy register
  corrected.correct(ticket, id, pieces, reason)
  corrected.hand_in(
    HandIn { ticket, worker, work: entry.work, day: entry.day, pieces: entry.allowed - pieces },
    today,
  )
  register = corrected
}

pub fn Register.withdraw_correction(edit self, ticket: TicketId, id: Int, correction: Correction) {
  claim succeeds
    == ((old @bundles).get(ticket.bundle) is some(bundle)
      and can_withdraw(bundle.ticket(ticket.operation), id, correction, bundle.label.pieces))
  claim if fails {
    self == old self
  } else {
    changes_only_ticket(old self, self, ticket)
      and is_corrected_from(
        ticket_in(self, ticket),
        ticket_in(old self, ticket),
        id,
        correction.now,
        correction.reason,
      )
  }

  edit bundle = @bundles.get(ticket.bundle) else fail Refusal.gone
  bundle.withdraw_correction(ticket.operation, id, correction)
  proof correcting_keeps_known(
    (old @bundles)[ticket.bundle],
    bundle,
    ticket.operation,
    id,
    correction.now,
    correction.reason,
    @runs.size,
    @workers,
    @last_id,
  )
}

// Debts

spec fn owed_now(register: Register, worker: Number) -> Int {
  debts.owed_in(audit.debts_after(register.runs), worker)
    - reduction.poisha(reduction.of_worker(register.reductions, worker))
}

pub fn Register.owed_by(self, worker: Number) -> Taka {
  claim result.units == owed_now(self, worker) and result >= 0

  debts.debt_in(audit.debts_after(@runs), worker).still_owed()
    - reduction.total(reduction.of_worker(@reductions, worker))
}

spec fn all_reductions(register: Register, worker: Number) -> [Reduction] {
  register.runs.flat_map(run => debts.debt_in(run.debts, worker).reductions)
    + reduction.of_worker(register.reductions, worker)
}

pub fn Register.has_reductions(self, worker: Number) -> Bool {
  @reductions.has(worker) or @runs.any(run => run.debts.get(worker)?.reductions.is_empty() == false)
}

pub spec fn changes_only_reductions(was: Register, now: Register, worker: Number) -> Bool {
  identical(now, Register { ..was, reductions: now.reductions }) and every other: Number {
    other == worker or now.reductions.get(other) == was.reductions.get(other)
  }
}

pub fn Register.reduce_debt(
  edit self,
  worker: Number,
  kind: Kind,
  amount: Taka,
  reason: Str,
  today: Date,
) {
  claim succeeds
    == (1 <= amount.units <= owed_now(old self, worker)
      and (kind == :repaid or not unicode.trim(reason).is_empty()))
  claim if fails {
    identical(self, old self)
  } else {
    changes_only_reductions(old self, self, worker)
      and @reductions[worker]
        == reduction.of_worker(old @reductions, worker)
          + [Reduction { kind, day: today, amount, reason }]
      and owed_now(self, worker) == owed_now(old self, worker) - amount.units
  }

  made = Reduction { kind, day: today, amount, reason }
  if not 0 < amount <= @owed_by(worker) { fail Refusal.not_owed }
  if made.lacks_reason() { fail Refusal.no_reason_to_let_off }
  @reductions.get_or_insert(worker, []).push(made)
}

// `at` is its place among those of hers that are waiting.
pub fn Register.remove_reduction(edit self, worker: Number, at: Int, seen: Reduction) {
  spec was = reduction.of_worker(old @reductions, worker)
  claim succeeds == (was.get(at) == seen)
  claim if fails {
    identical(self, old self)
  } else {
    changes_only_reductions(old self, self, worker)
      and reduction.of_worker(@reductions, worker) == was[..at] + was[at + 1..]
      and owed_now(self, worker) == owed_now(old self, worker) + seen.amount.units
  }

  var own = reduction.of_worker(@reductions, worker)
  if own.get(at) != seen { fail Refusal.already_on_slip }
  _ = own.remove(at)
  if own.is_empty() { @reductions.swap_remove(worker) } else { @reductions[worker] = own }
}

// Pay runs

pub fn Register.set_minimum(edit self, from: Date, minimum: Price) { @minimums.set(from, minimum) }

pub fn Register.remove_minimum(edit self, from: Date) { @minimums.remove(from) }

// Pays all that's due for work up to the day `through`, however long ago it was done, and takes in
// every correction, all arrears, and all that has been repaid or let off.
pub fn Register.pay(edit self, through: Date, today: Date) {
  claim succeeds == (through <= today)
  claim if fails { identical(self, old self) }

  // It adds one run, and changes nothing but that, the claims' payments and the waiting reductions.
  claim identical(self, Register {
    ..old self,
    bundles: @bundles,
    runs: @runs,
    reductions: @reductions,
  })

  claim if succeeds {
    identical(@runs, old @runs + [@runs[@runs.size - 1]])
      and @runs[@runs.size - 1].through == through
  }

  claim every number, _ in @bundles { (old @bundles).has(number) }

  // Each claim is paid or left as its own ticket decides, whatever is wrong with any other.
  claim if succeeds {
    every number, was in old @bundles {
      @bundles.has(number)
        and was.pays_into(@bundles[number], @styles[was.style], through, @runs.size)
    }
  }

  // No correction or arrears are left waiting.
  claim if succeeds {
    every _, bundle in @bundles { stands_paid(bundle, @styles[bundle.style]) }
  }

  // Each worker's reductions go into its record just as they were entered.
  claim if succeeds {
    @reductions.is_empty() and every worker: Number {
      debts.debt_in(@runs[@runs.size - 1].debts, worker).reductions
        == reduction.of_worker(old @reductions, worker)
    }
  }

  // What it records as a day's earnings is what it paid and amended on that day's claims.
  claim if succeeds {
    every shift: Shift {
      wages.earned_in(@runs[@runs.size - 1].days, shift).units
        == earnings.earned(@bundles, @runs.size, shift)
    }
  }

  // Each top-up is to the minimum of its own day.
  claim if succeeds {
    every shift, pay in @runs[@runs.size - 1].days {
      pay.minimum.units == wages.minimum_for(
        shift,
        (old @runs).map(it => it.days),
        @minimums,
        not is_day_worked(self, shift),
      )
    }
  }

  // Whoever is allowed any pieces, even disputed ones, or was marked present, has had the minimum.
  claim if succeeds {
    (every entry in @entries() {
      entry.day > through or entry.allowed == 0 or has_minimum(self, entry.shift())
    }) and (every shift in @present { shift.day > through or has_minimum(self, shift) })
  }

  // Nothing is paid for any other day, and only a correction takes anything back from one.
  claim if succeeds {
    every shift, pay in @runs[@runs.size - 1].days {
      is_day_worked(self, shift)
        or (earnings.is_amended(@bundles, @runs.size, shift) and pay.poisha() <= 0)
    }
  }

  if through > today { fail Refusal.in_future }
  run = @runs.size + 1

  // Until the run is recorded the register isn't whole, so these helpers get just its fields.
  pay_bundles(edit @bundles, @styles, through, run)
  prove every number, bundle in @bundles {
    is_known(bundle, @workers, @last_id, run) and earnings.is_paid_up_to(bundle, run, through)
  } by {
    paying_keeps_known(
      (old @bundles)[number],
      bundle,
      @styles[bundle.style],
      through,
      @runs.size,
      @workers,
      @last_id,
    )
  }

  prove every number, bundle in @bundles { stands_paid(bundle, @styles[bundle.style]) } by {
    paying_leaves_nothing_waiting(
      (old @bundles)[number],
      bundle,
      @styles[bundle.style],
      through,
      run,
    )
  }

  earlier = @runs.map(it => it.days)
  days = earnings.days_to_pay(@bundles, @present, earlier, @minimums, through, run)
  prove every shift, _ in days { @workers.has(shift.worker) } by {
    worker_is_known(@bundles, @present, @workers, @last_id, run, shift)
  }

  prove every shift, pay in days {
    pay.earned > 0 or earnings.is_worked(@bundles, @present, shift) or pay.poisha() <= 0
  } by {
    audit.day_comes_to(earlier, shift)
  }

  held =
    lines.of_bundles(@bundles, @styles).filter(it => it.status != :paid and it.entry.day <= through)
  owed = debts.work_out(audit.debts_after(@runs), @reductions, days, earlier)
  @reductions = Map()
  @runs.push(Run { paid_on: today, through, days, held, debts: owed })
  prove identical(@runs.map(it => it.days), earlier + [@runs[run - 1].days])
  prove every shift: Shift {
    shift.day > through or not is_day_worked(self, shift) or has_minimum(self, shift)
  }
}

fn pay_bundles(
  edit bundles: Map<Number, Bundle>,
  styles: Map<Int, Style>,
  through: Date,
  run: Int,
) {
  proved require every _, bundle in bundles {
    styles.has(bundle.style)
      and bundle.is_covered_by(styles[bundle.style])
      and bundle.fits(styles[bundle.style])
  }

  claim every number, was in old bundles {
    bundles.has(number)
      and was.pays_into(bundles[number], styles[was.style], through, run)
      and was.keeps_payments(bundles[number])
  }

  claim every number, bundle in bundles {
    (old bundles).has(number)
      and styles.has(bundle.style)
      and bundle.is_covered_by(styles[bundle.style])
      and bundle.fits(styles[bundle.style])
  }

  claim every other: Int, shift: Shift {
    other == run
      or earnings.earned(bundles, other, shift) == earnings.earned(old bundles, other, shift)
  }

  for _, edit bundle in bundles { bundle.pay(styles[bundle.style], through, run) }
}

spec fn stands_paid(bundle: Bundle, style: Style) -> Bool {
  every operation, ticket in bundle.tickets {
    every entry in ticket.entries {
      entry.payment is none or entry.stands_paid_at(style.rate(operation, entry.work, entry.day))
    }
  }
}

spec fn has_minimum(register: Register, shift: Shift) -> Bool {
  wages.all_paid(register.runs.map(it => it.days), shift)
    >= (register.minimums.on(shift.day) else 0).units
}

// Only the latest run can be canceled, since each one counts on those before it. Nor can it be
// while a debt that it added has been repaid or let off, which would leave less than nothing owed.
pub fn Register.cancel_run(edit self, run: Int) {
  claim succeeds
    == (run == (old @runs).size and run > old @cleared_runs and every worker: Number {
      debts.reduced_in((old @runs)[run - 1].debts, worker)
          + reduction.poisha(reduction.of_worker(old @reductions, worker))
        <= debts.debt_in((old @runs)[run - 1].debts, worker).before.units
    })

  claim if fails { identical(self, old self) }

  // It takes back that run and its payments, its reductions wait again, and nothing else changes.
  claim identical(self, Register {
    ..old self,
    bundles: @bundles,
    runs: @runs,
    reductions: @reductions,
  })

  claim if succeeds {
    every worker: Number {
      reduction.of_worker(@reductions, worker)
        == debts.debt_in((old @runs)[run - 1].debts, worker).reductions
          + reduction.of_worker(old @reductions, worker)
    }
  }

  claim if succeeds { identical(@runs, (old @runs)[..run - 1]) }
  claim every number, _ in @bundles { (old @bundles).has(number) }
  claim if succeeds {
    every number, was in old @bundles {
      @bundles.has(number) and was.unpays_into(@bundles[number], run)
    }
  }

  if run <= @cleared_runs or run != @runs.size { fail Refusal.gone }
  owed = @runs[run - 1].debts
  waiting = debts.put_back(owed, @reductions)
  for worker, own in waiting {
    if reduction.total(own) > debts.debt_in(owed, worker).before {
      fail Refusal.debt_reduced(worker)
    }
  }

  @reductions = waiting
  @runs.truncate(run - 1)
  for _, edit bundle in @bundles { bundle.unpay(run) }
  prove every number, bundle in @bundles { is_known(bundle, @workers, @last_id, @runs.size) } by {
    unpaying_keeps_known((old @bundles)[number], bundle, @runs.size, @workers, @last_id)
  }
}

// A run that's canceled at once leaves no trace.
pub fn canceling_undoes_paying(register: Register, through: Date) -> Bool {
  claim succeeds and result

  var trial = copy register
  trial.pay(through, through)
  spec paid = trial
  trial.cancel_run(trial.runs.size)
  prove every number, bundle in register.bundles { trial.bundles.get(number) == bundle } by {
    unpaying_restores(
      bundle,
      paid.bundles[number],
      trial.bundles[number],
      register.styles[bundle.style],
      through,
      register.runs.size,
      register.workers,
      register.last_id,
    )
  }

  prove every worker: Number {
    trial.reductions.get(worker) == register.reductions.get(worker)
  }

  trial == register
}

pub fn Register.lines(self) -> List<Line> {
  claim lines.are_lines_of(@bundles, @styles, result)
  claim result.map(it => it.entry) == earnings.all_entries(@bundles.values())
  claim every line in result {
    line.entry.has_sound_history() and line.entry.has_runs_up_to(@runs.size)
  }

  lines.of_bundles(@bundles, @styles)
}

// What a day has earned, leaving out what's held. `own` is that day's lines. What has been paid is
// taken from the runs, since its claims may have been cleared out. Corrections and arrears count
// while they wait.
pub fn Register.earned_on(self, shift: Shift, own: [Line]) -> Taka {
  @runs.sum(run => wages.earned_in(run.days, shift))
    + own.filter(it => it.status == :due).sum(it => it.amount())
    + own.sum(it => it.entry.waiting_for(@runs.size + 1, it.rate)?.difference() else 0)
}

// Making room

// The bundles that are finished, and were paid in full before the latest run, with every correction
// and all arrears.
pub fn Register.old_bundles(self) -> List<Number> {
  claim every number: Number { result.has(number) == is_old(self, number) }

  @bundles.keys().filter(number => {
    bundle = @bundles[number]
    can_be_cleared(bundle, @styles[bundle.style], @runs.size)
  })
}

fn can_be_cleared(bundle: Bundle, style: Style, latest_run: Int) -> Bool {
  claim result == is_finished_before(bundle, style, latest_run)

  bundle.has_entries()
    and progress.steps(bundle, style).all(it => it.state == :done)
    and bundle.tickets.all((operation, ticket) => ticket.entries.all(it => {
      it.stands_paid_at(style.rate(operation, it.work, it.day)) and it.last_run() < latest_run
    }))
}

spec fn is_old(register: Register, number: Number) -> Bool {
  bundle = register.bundles.get(number) else return false
  is_finished_before(bundle, register.styles[bundle.style], register.runs.size)
}

spec fn is_finished_before(bundle: Bundle, style: Style, run: Int) -> Bool {
  bundle.has_entries()
    and (every at in 0..style.operations.size { progress.is_done(bundle, style, at) })
    and every operation, ticket in bundle.tickets {
      every entry in ticket.entries {
        entry.payment is not none
          and entry.last_run() < run
          and entry.stands_paid_at(style.rate(operation, entry.work, entry.day))
      }
    }
}

// What each day has paid is kept, so a ticket that turns up late is still set against its top-up.
pub fn Register.clear_out(edit self) {
  // Just the old bundles go, and the others are left as they were.
  claim every number: Number {
    if is_old(old self, number) {
      @cleared_bundles.has(number)
    } else {
      identical(@bundles.get(number), (old @bundles).get(number))
    }
  }

  // The same days count as worked, and the latest run keeps its slips.
  claim every shift: Shift { is_day_worked(self, shift) == is_day_worked(old self, shift) }
  claim @cleared_runs == old @cleared_runs or old @cleared_runs < @cleared_runs < @runs.size
  claim keeps_settings(old self, self)

  numbers = @old_bundles()
  for at, number in numbers {
    invariant every other: Number {
      if numbers[..at].has(other) {
        @cleared_bundles.has(other)
      } else {
        identical(@bundles.get(other), (old @bundles).get(other))
      }
    }

    invariant every shift: Shift { is_day_worked(self, shift) == is_day_worked(old self, shift) }
    invariant @cleared_runs == old @cleared_runs or old @cleared_runs < @cleared_runs < @runs.size
    invariant keeps_settings(old self, self)

    prove is_old(old self, number)
    @clear_out_bundle(number)
  }
}

spec fn keeps_settings(was: Register, now: Register) -> Bool {
  identical(
    (now.workers, now.styles, now.minimums, now.runs),
    (was.workers, was.styles, was.minimums, was.runs),
  )
}

fn Register.clear_out_bundle(edit self, number: Number) {
  proved require is_old(self, number) or not @bundles.has(number)
  claim every shift: Shift { is_day_worked(self, shift) == is_day_worked(old self, shift) }
  claim every other: Number {
    other == number or identical(@bundles.get(other), (old @bundles).get(other))
  }

  claim if (old @bundles).has(number) { @cleared_bundles.has(number) }
  claim @cleared_runs == old @cleared_runs or old @cleared_runs < @cleared_runs < @runs.size
  claim keeps_settings(old self, self)

  bundle = @bundles.swap_remove(number) else return
  @cleared_bundles.add(number)
  cleared.remember(edit @cleared_work, bundle)
  entries = bundle.entries()
  prove every entry: Entry {
    has_entry(old self, entry) == (has_entry(self, entry) or entries.has(entry))
  }

  prove is_known(bundle, @workers, @last_id, @runs.size)
  prove every entry in entries {
    @workers.has(entry.worker) and entry.has_runs_up_to(@runs.size)
  }

  for at, entry in entries {
    invariant every shift: Shift {
      @present.has(shift)
        == ((old @present).has(shift)
          or entries[..at].any(it => it.shift() == shift and it.allowed > 0))
    }

    invariant every done in entries[..at] { done.last_run() <= @cleared_runs }
    invariant every shift: Shift {
      @cleared_amended.has(shift)
        == ((old @cleared_amended).has(shift)
          or entries[..at].any(it => it.shift() == shift and it.is_amended()))
    }

    if not entry.is_rejected() { @present.add(entry.shift()) }
    if entry.is_amended() { @cleared_amended.add(entry.shift()) }
    @cleared_runs = max(@cleared_runs, entry.last_run())
  }

  prove every shift: Shift {
    earnings.is_worked(@bundles, @present, shift)
      == earnings.is_worked(old @bundles, old @present, shift)
  } by {
    ticks_stand_for_claims(old @bundles, old @present, @bundles, @present, entries, shift)
  }

  prove every run: Int, shift: Shift {
    if run > @cleared_runs { bundle.earned(run, shift) == 0 }
  } by {
    earns_nothing_in(bundle, run, shift)
  }

  prove every run: Int, shift: Shift {
    if not @cleared_amended.has(shift) { bundle.earned(run, shift) >= 0 }
  } by {
    earns_no_less_than_nothing(bundle, run, shift)
  }

  prove every run: Int, shift: Shift {
    earnings.earned(old @bundles, run, shift)
      == earnings.earned(@bundles, run, shift) + bundle.earned(run, shift)
  }

  prove audit.earnings_match(@bundles, @runs, @cleared_runs, @cleared_amended)
}
