// Everything that the clerk keeps, and what always holds of it. Other modules can read it, but only
// its methods can change it. Those are in register/, by subject.
import json { Json }
import time { Date }
import unicode
import ./amendment { Correction }
import ./audit
import ./bundle {
  Bundle, Label, Ruling, can_correct, can_withdraw, is_corrected_from, is_disputed_from,
  is_removed_from, is_settled_from, obeys,
}
import ./cleared { ClearedWork }
import ./debts
import ./earnings
import ./lines { Line }
import ./pay_run { Run }
import ./progress
import ./reduction { Kind, Reduction, Waiting }
import ./refusal { Refusal }
import ./schedule { Schedule }
import ./style { Style, Work }
import ./ticket { Entry, Ticket, TicketId }
import ./units { Number, Pieces, Price, Taka }
import ./wages { DayPays, Shift }

part register/workers, register/styles, register/bundles, register/claims, register/corrections
part register/debts, register/runs, register/clearing

// These are only for the prover.
part register/specs, register/theorems, proofs/register

pub type Register {
  // Workers are kept by their card numbers.
  pub readonly workers: Map<Number, Worker> = Map(),
  pub readonly styles: Map<Int, Style> = Map(),
  pub readonly bundles: Map<Number, Bundle> = Map(),
  pub readonly minimums: Schedule<Price> = Schedule(),
  // Days on which someone came to work, which matters when she had no ticket to hand in.
  pub readonly present: Set<Shift> = Set(),
  pub readonly runs: List<Run> = [],
  // What has been repaid or let off since the latest run. The next one takes these into its debts.
  pub readonly reductions: Waiting = Map(),
  // Bundles that were cleared out to make room, and how many of the runs lost their slips by that.
  cleared_bundles: Set<Number> = Set(),
  pub readonly cleared_runs: Int = 0,
  cleared_work: ClearedWork = Map(),
  // The days whose cleared claims had been amended, so that a run may have paid less for them.
  cleared_amended: Set<Shift> = Set(),
  last_id: Int = 0,
  highest_removed: Number? = none,
}
  // Nothing has been paid more than the rate that's in force on the day when it was done.
  claim every _, bundle in @bundles {
    @styles.has(bundle.style) and bundle.is_covered_by(@styles[bundle.style])
  }

  // Every claim is for an operation of its bundle's style, by a worker who's in the register. Its
  // id has been given out, and the runs that paid and amended it exist.
  claim every _, bundle in @bundles { bundle.fits(@styles[bundle.style]) }
  // allow(slow-guard): It looks at each claim once.
  claim every _, bundle in @bundles { is_known(bundle, @workers, @last_id, @runs.size) }

  // Nor does anything else refer to what isn't there.
  claim every shift in @present { @workers.has(shift.worker) }
  claim every run in @runs {
    every shift, _ in run.days { @workers.has(shift.worker) }
  }
  claim every id, _ in @styles { id <= @last_id }
  claim 0 <= @cleared_runs <= @runs.size

  // What each run recorded as a day's earnings is the pieces that it paid for, times their rates,
  // and the differences that its amendments made.
  claim audit.earnings_match(@bundles, @runs, @cleared_runs, @cleared_amended)
  // Its top-ups are what the minimum called for.
  claim audit.top_ups_match(@runs.map(it => it.days))
  // Its debts follow from its days, and from the debts of the run before.
  claim audit.debts_match(@runs)
  // No more has been repaid or let off since than the latest run left owed.
  claim debts.can_bear(audit.debts_after(@runs), @reductions)
  // A reader can't run those four, so it runs this, which is proved to say the same.
  claim audit.find_fault(@bundles, @runs, @cleared_runs, @cleared_amended, @reductions) is none

  // The number of a bundle that was cleared out never comes back, so its tickets can't be paid
  // again.
  claim every number, _ in @bundles { not @cleared_bundles.has(number) }
  claim every method {
    every number in (old self).cleared_bundles { @cleared_bundles.has(number) }
  }
  // However a bundle goes, its number is never suggested again, since its tickets may be about.
  claim every method {
    every number: Int {
      if has_reached(old self, number) { has_reached(self, number) }
    }
  }
  // The work on a bundle that was cleared out is remembered, and no rate changes under that.
  claim every method { remembers_cleared_work(old self, self) }
  claim every method {
    every id, now in @styles {
      if (old @styles).get(id) is some(was) { cleared.keeps_rates(@cleared_work, id, was, now) }
    }
  }
  // What a run paid for a claim stays just as it is, unless that run is canceled or the bundle
  // cleared out.
  claim every method except [cancel_run] { keeps_payments(old self, self) }
  // The methods that do change tickets each claim just how, and no other touches one.
  claim every method except [
    hand_in,
    remove_entry,
    dispute,
    settle,
    write_off,
    correct,
    withdraw_correction,
    pay,
    cancel_run,
  ] {
    every number, bundle in @bundles {
      bundle.tickets == ((old @bundles).get(number)?.tickets else Map<Number, Ticket>())
    }
  }
  // A run's record never changes, and nothing else counts a bundle as cleared out.
  claim every method except [pay, cancel_run] { identical(@runs, old @runs) }
  // Nothing else touches what has been repaid or let off.
  claim every method except [reduce_debt, remove_reduction, pay, cancel_run] {
    identical(@reductions, old @reductions)
  }
  claim every method except [clear_out, clear_out_bundle] {
    identical(@cleared_bundles, old @cleared_bundles) and @cleared_runs == old @cleared_runs
  }
  // Nobody is removed while a slip lists a claim of hers as held.
  claim every method {
    every run in old @runs {
      every line in run.held {
        if (old @workers).has(line.entry.worker) { @workers.has(line.entry.worker) }
      }
    }
  }
  // Only the clerk can take a tick off.
  claim every method except [mark_absent] {
    every shift in old @present { @present.has(shift) }
  }
  // Only the clerk can mark a day present that wasn't already a day worked.
  claim every method except [mark_present] {
    every shift in @present { is_day_worked(old self, shift) }
  }

pub Register is Json { cleared_bundles as "retired" }

fn is_known(bundle: Bundle, workers: Map<Number, Worker>, last_id: Int, runs: Int) -> Bool {
  bundle.tickets.all((_, ticket) => ticket.entries.all(entry => {
    workers.has(entry.worker) and entry.id <= last_id and entry.has_runs_up_to(runs)
  }))
}

pub fn Register.new() -> Register { Register {} }

fn Register.new_id(edit self) -> Int {
  @last_id += 1
  @last_id
}

pub fn Register.entries(self) -> List<Entry> {
  claim every entry: Entry { result.has(entry) == has_entry(self, entry) }

  earnings.entries_of(@bundles)
}

pub fn Register.lines(self) -> List<Line> {
  claim lines.are_lines_of(@bundles, @styles, result)
  claim result.map(it => it.entry) == earnings.all_entries(@bundles.values())
  claim every line in result {
    line.entry.has_sound_history() and line.entry.has_runs_up_to(@runs.size)
  }

  lines.of_bundles(@bundles, @styles)
}
