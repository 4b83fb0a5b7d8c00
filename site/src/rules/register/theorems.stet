// These say what's at stake without the rules, so that a slip in those would be noticed.
part of register

// The cash handed to a worker, less what she has repaid, has been let off and still owes, is what
// her paid days come to.
pub proof fn cash_adds_up(register: Register, worker: Number) {
  claim register.runs.sum(run => debts.cash_for(worker, run.days, run.debts))
      - reduction.poisha(all_reductions(register, worker))
      - owed_now(register, worker)
    == register.runs.sum(run => debts.paid_to(run.days, worker))

  debts_add_up(register.runs, worker)
}

// A paid day comes to its earnings, or to the highest minimum that it was paid under.
pub proof fn day_adds_up(register: Register, shift: Shift) {
  spec days = register.runs.map(it => it.days)
  claim wages.all_paid(days, shift)
    == max(wages.all_earned(days, shift), wages.kept_minimum(days, shift))

  audit.day_comes_to(days, shift)
}

// Nothing is taken back from a day unless its earnings have fallen.
pub proof fn only_lost_earnings_are_taken_back(register: Register, at: Size, shift: Shift) {
  require at < register.runs.size

  claim if register.runs[at].days.get(shift) is some(pay) {
    pay.poisha() >= min(0, pay.earned.units)
  }

  audit.day_comes_to(register.runs.map(it => it.days)[..at], shift)
}

// No debt or slip is negative, and she's handed all that brings her days up to their minimums.
pub proof fn minimums_are_handed_over(register: Register, at: Size, worker: Number) {
  require at < register.runs.size

  spec run = register.runs[at]
  spec earlier = register.runs.map(it => it.days)[..at]
  claim debts.owed_in(run.debts, worker) >= 0 and debts.debt_in(run.debts, worker).recovered >= 0
  claim debts.cash_for(worker, run.days, run.debts)
    >= debts.up_to_minimums(run.days, earlier, worker)
    >= 0

  debts.pay_splits(run.days, earlier, worker)
}

// A run that's canceled at once leaves no trace. Nothing calls this, since it's only here for its
// claim. It's an ordinary function because a `proof fn` can't have a var to pay and cancel.
pub fn canceling_undoes_paying(register: Register, through: Date) -> Bool {
  claim succeeds and result

  var trial = copy register
  trial.pay(through, through)
  spec paid = trial
  trial.cancel_run(trial.runs.size)
  prove every number, bundle in register.bundles { trial.bundles.get(number) == bundle } by {
    unpaying_restores(
      bundle,
      paid.bundles[number],
      trial.bundles[number],
      register.styles[bundle.style],
      through,
      register.runs.size,
      register.workers,
      register.last_id,
    )
  }

  prove every worker: Number {
    trial.reductions.get(worker) == register.reductions.get(worker)
  }

  trial == register
}
