// The daily minimum, and recording or canceling a pay run.
part of register

pub fn Register.set_minimum(edit self, from: Date, minimum: Price) { @minimums.set(from, minimum) }

pub fn Register.remove_minimum(edit self, from: Date) { @minimums.remove(from) }

// Pays all that's due for work up to the day `through`, however long ago it was done, and takes in
// every correction, all arrears, and all that has been repaid or let off.
pub fn Register.pay(edit self, through: Date, today: Date) {
  claim succeeds == (through <= today)
  claim if fails { identical(self, old self) }

  // It adds one run, and changes nothing but that, the claims' payments and the waiting reductions.
  claim identical(self, Register {
    ..old self,
    bundles: @bundles,
    runs: @runs,
    reductions: @reductions,
  })

  claim if succeeds {
    identical(@runs, old @runs + [@runs[@runs.size - 1]])
      and @runs[@runs.size - 1].through == through
  }

  claim every number, _ in @bundles { (old @bundles).has(number) }

  // Each claim is paid or left as its own ticket decides, whatever is wrong with any other.
  claim if succeeds {
    every number, was in old @bundles {
      @bundles.has(number)
        and was.pays_into(@bundles[number], @styles[was.style], through, @runs.size)
    }
  }

  // No correction or arrears are left waiting.
  claim if succeeds {
    every _, bundle in @bundles { stands_paid(bundle, @styles[bundle.style]) }
  }

  // Each worker's reductions go into its record just as they were entered.
  claim if succeeds {
    @reductions.is_empty() and every worker: Number {
      debts.debt_in(@runs[@runs.size - 1].debts, worker).reductions
        == reduction.of_worker(old @reductions, worker)
    }
  }

  // What it records as a day's earnings is what it paid and amended on that day's claims.
  claim if succeeds {
    every shift: Shift {
      wages.earned_in(@runs[@runs.size - 1].days, shift).units
        == earnings.earned(@bundles, @runs.size, shift)
    }
  }

  // Each top-up is to the minimum of its own day.
  claim if succeeds {
    every shift, pay in @runs[@runs.size - 1].days {
      pay.minimum.units == wages.minimum_for(
        shift,
        (old @runs).map(it => it.days),
        @minimums,
        not is_day_worked(self, shift),
      )
    }
  }

  // Whoever is allowed any pieces, even disputed ones, or was marked present, has had the minimum.
  claim if succeeds {
    (every entry in @entries() {
      entry.day > through or entry.allowed == 0 or has_minimum(self, entry.shift())
    }) and (every shift in @present { shift.day > through or has_minimum(self, shift) })
  }

  // Nothing is paid for any other day, and only a correction takes anything back from one.
  claim if succeeds {
    every shift, pay in @runs[@runs.size - 1].days {
      is_day_worked(self, shift)
        or (earnings.is_amended(@bundles, @runs.size, shift) and pay.poisha() <= 0)
    }
  }

  if through > today { fail Refusal.in_future }
  run = @runs.size + 1

  // Until the run is recorded the register isn't whole, so these helpers get just its fields.
  pay_bundles(edit @bundles, @styles, through, run)
  proof paid_bundles_are_sound(old self, @bundles, through)

  earlier = @runs.map(it => it.days)
  days = earnings.days_to_pay(@bundles, @present, earlier, @minimums, through, run)
  proof paid_days_are_sound(old self, @bundles, days)

  held =
    lines.of_bundles(@bundles, @styles).filter(it => it.status != :paid and it.entry.day <= through)
  owed = debts.work_out(audit.debts_after(@runs), @reductions, days, earlier)
  @reductions = Map()
  @runs.push(Run { paid_on: today, through, days, held, debts: owed })

  prove identical(@runs.map(it => it.days), earlier + [@runs[run - 1].days])
  prove every shift: Shift {
    shift.day > through or not is_day_worked(self, shift) or has_minimum(self, shift)
  }
}

fn pay_bundles(
  edit bundles: Map<Number, Bundle>,
  styles: Map<Int, Style>,
  through: Date,
  run: Int,
) {
  proved require every _, bundle in bundles {
    styles.has(bundle.style)
      and bundle.is_covered_by(styles[bundle.style])
      and bundle.fits(styles[bundle.style])
  }

  claim every number, was in old bundles {
    bundles.has(number)
      and was.pays_into(bundles[number], styles[was.style], through, run)
      and was.keeps_payments(bundles[number])
  }

  claim every number, bundle in bundles {
    (old bundles).has(number)
      and styles.has(bundle.style)
      and bundle.is_covered_by(styles[bundle.style])
      and bundle.fits(styles[bundle.style])
  }

  claim every other: Int, shift: Shift {
    other == run
      or earnings.earned(bundles, other, shift) == earnings.earned(old bundles, other, shift)
  }

  for _, edit bundle in bundles { bundle.pay(styles[bundle.style], through, run) }
}

// Only the latest run can be canceled, since each one counts on those before it. Nor can it be
// while a debt that it added has been repaid or let off, which would leave less than nothing owed.
pub fn Register.cancel_run(edit self, run: Int) {
  claim succeeds
    == (run == (old @runs).size and run > old @cleared_runs and every worker: Number {
      debts.reduced_in((old @runs)[run - 1].debts, worker)
          + reduction.poisha(reduction.of_worker(old @reductions, worker))
        <= debts.debt_in((old @runs)[run - 1].debts, worker).before.units
    })

  claim if fails { identical(self, old self) }

  // It takes back that run and its payments, its reductions wait again, and nothing else changes.
  claim identical(self, Register {
    ..old self,
    bundles: @bundles,
    runs: @runs,
    reductions: @reductions,
  })

  claim if succeeds {
    every worker: Number {
      reduction.of_worker(@reductions, worker)
        == debts.debt_in((old @runs)[run - 1].debts, worker).reductions
          + reduction.of_worker(old @reductions, worker)
    }
  }

  claim if succeeds { identical(@runs, (old @runs)[..run - 1]) }
  claim every number, _ in @bundles { (old @bundles).has(number) }
  claim if succeeds {
    every number, was in old @bundles {
      @bundles.has(number) and was.unpays_into(@bundles[number], run)
    }
  }

  if run <= @cleared_runs or run != @runs.size { fail Refusal.gone }
  owed = @runs[run - 1].debts
  waiting = debts.put_back(owed, @reductions)
  for worker, own in waiting {
    if reduction.total(own) > debts.debt_in(owed, worker).before {
      fail Refusal.debt_reduced(worker)
    }
  }

  @reductions = waiting
  @runs.truncate(run - 1)
  for _, edit bundle in @bundles { bundle.unpay(run) }
  prove every number, bundle in @bundles { is_known(bundle, @workers, @last_id, @runs.size) } by {
    unpaying_keeps_known((old @bundles)[number], bundle, @runs.size, @workers, @last_id)
  }
}

// What a day has earned, leaving out what's held. `own` is that day's lines. What has been paid is
// taken from the runs, since its claims may have been cleared out. Corrections and arrears count
// while they wait.
pub fn Register.earned_on(self, shift: Shift, own: [Line]) -> Taka {
  @runs.sum(run => wages.earned_in(run.days, shift))
    + own.filter(it => it.status == :due).sum(it => it.amount())
    + own.sum(it => it.entry.waiting_for(@runs.size + 1, it.rate)?.difference() else 0)
}
