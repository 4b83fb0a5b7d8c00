// The lemmas behind the register's claims.
part of register

// `bundles` is those of `was`, once the next run has paid them.
proof fn paid_bundles_are_sound(was: Register, bundles: Map<Number, Bundle>, through: Date) {
  spec run = was.runs.size + 1

  require every number, bundle in bundles {
    was.bundles.get(number) is some(unpaid)
      and unpaid.pays_into(bundle, was.styles[unpaid.style], through, run)
  }

  claim every number, bundle in bundles {
    is_known(bundle, was.workers, was.last_id, run) and earnings.is_paid_up_to(bundle, run, through)
  } by {
    paying_keeps_known(
      was.bundles[number],
      bundle,
      was.styles[bundle.style],
      through,
      was.runs.size,
      was.workers,
      was.last_id,
    )
  }

  claim every number, bundle in bundles { stands_paid(bundle, was.styles[bundle.style]) } by {
    paying_leaves_nothing_waiting(
      was.bundles[number],
      bundle,
      was.styles[bundle.style],
      through,
      run,
    )
  }
}

// And `days` is what that run pays.
proof fn paid_days_are_sound(was: Register, bundles: Map<Number, Bundle>, days: DayPays) {
  spec run = was.runs.size + 1
  spec earlier = was.runs.map(it => it.days)

  require every _, bundle in bundles { is_known(bundle, was.workers, was.last_id, run) }
  require every shift, _ in days {
    earnings.is_worked(bundles, was.present, shift) or earnings.is_amended(bundles, run, shift)
  }

  require every shift, pay in days {
    is_emptied = not earnings.is_worked(bundles, was.present, shift)
    pay.minimum.units == wages.minimum_for(shift, earlier, was.minimums, is_emptied)
      and wages.is_topped_up(shift, earlier, pay)
  }

  claim every shift, _ in days { was.workers.has(shift.worker) } by {
    worker_is_known(bundles, was.present, was.workers, was.last_id, run, shift)
  }

  claim every shift, pay in days {
    pay.earned > 0 or earnings.is_worked(bundles, was.present, shift) or pay.poisha() <= 0
  } by {
    audit.day_comes_to(earlier, shift)
  }
}

proof fn paying_keeps_known(
  was: Bundle,
  now: Bundle,
  style: Style,
  through: Date,
  runs: Size,
  workers: Map<Number, Worker>,
  last_id: Int,
) {
  require was.pays_into(now, style, through, runs + 1)
  require is_known(was, workers, last_id, runs)

  claim is_known(now, workers, last_id, runs + 1)
  claim earnings.is_paid_up_to(now, runs + 1, through)
}

proof fn paying_leaves_nothing_waiting(
  was: Bundle,
  now: Bundle,
  style: Style,
  through: Date,
  run: Int,
) {
  require was.pays_into(now, style, through, run) and was.is_covered_by(style)

  claim stands_paid(now, style)
}

proof fn unpaying_keeps_known(
  was: Bundle,
  now: Bundle,
  runs: Size,
  workers: Map<Number, Worker>,
  last_id: Int,
) {
  require was.unpays_into(now, runs + 1) and is_known(was, workers, last_id, runs + 1)

  claim is_known(now, workers, last_id, runs)
}

proof fn unpaying_restores(
  was: Bundle,
  paid: Bundle,
  now: Bundle,
  style: Style,
  through: Date,
  runs: Size,
  workers: Map<Number, Worker>,
  last_id: Int,
) {
  require was.pays_into(paid, style, through, runs + 1) and paid.unpays_into(now, runs + 1)
  require is_known(was, workers, last_id, runs)

  claim now == was

  prove every operation, ticket in was.tickets { now.tickets.get(operation) == ticket }
}

proof fn worker_is_known(
  bundles: Map<Number, Bundle>,
  present: Set<Shift>,
  workers: Map<Number, Worker>,
  last_id: Int,
  runs: Int,
  shift: Shift,
) {
  require every _, bundle in bundles { is_known(bundle, workers, last_id, runs) }
  require every it in present { workers.has(it.worker) }
  require earnings.is_worked(bundles, present, shift) or earnings.is_amended(bundles, runs, shift)

  claim workers.has(shift.worker)
}

proof fn earns_nothing_in(bundle: Bundle, run: Int, shift: Shift) {
  require every _, ticket in bundle.tickets {
    every entry in ticket.entries { entry.payment?.run != run and not entry.is_amended_in(run) }
  }

  claim bundle.earned(run, shift) == 0
}

proof fn earns_no_less_than_nothing(bundle: Bundle, run: Int, shift: Shift) {
  require every _, ticket in bundle.tickets {
    every entry in ticket.entries { entry.shift() != shift or not entry.is_amended() }
  }

  claim bundle.earned(run, shift) >= 0
}

proof fn debts_add_up(runs: [Run], worker: Number) {
  require audit.debts_match(runs)

  claim runs.sum(run => debts.cash_for(worker, run.days, run.debts))
      - reduction.poisha(runs.flat_map(run => debts.debt_in(run.debts, worker).reductions))
      - debts.owed_in(audit.debts_after(runs), worker)
    == runs.sum(run => debts.paid_to(run.days, worker))

  if runs.size > 0 { debts_add_up(runs[..runs.size - 1], worker) }
}

// This covers withdrawing a correction too.
proof fn correcting_keeps_known(
  was: Bundle,
  now: Bundle,
  operation: Number,
  id: Int,
  pieces: Int,
  reason: Str,
  runs: Int,
  workers: Map<Number, Worker>,
  last_id: Int,
) {
  require is_known(was, workers, last_id, runs) and was.differs_only_in(now, operation)
  require is_corrected_from(was.ticket(operation), now.ticket(operation), id, pieces, reason)
    or is_corrected_from(now.ticket(operation), was.ticket(operation), id, pieces, reason)

  claim is_known(now, workers, last_id, runs)

  prove every at, entry in now.ticket(operation).entries {
    before = was.ticket(operation).entries[at]
    entry.worker == before.worker
      and entry.id == before.id
      and before.has_runs_up_to(runs)
      and entry.has_runs_up_to(runs)
  }
}

proof fn old_entries_are_known(was: Register, number: Number, entries: [Entry]) {
  require is_old(was, number)
  require every entry in entries { was.bundles[number].has_entry(entry) }

  claim every entry in entries {
    was.workers.has(entry.worker) and entry.last_run() < was.runs.size
  }

  prove is_known(was.bundles[number], was.workers, was.last_id, was.runs.size)
}

// In these two, `bundles` is those of `was` without the one that has that number.
proof fn same_days_are_worked(
  was: Register,
  number: Number,
  bundles: Map<Number, Bundle>,
  present: Set<Shift>,
  gone: [Entry],
) {
  require was.bundles.has(number) and not bundles.has(number)
  require every other: Number {
    other == number or identical(bundles.get(other), was.bundles.get(other))
  }

  require every entry: Entry { gone.has(entry) == was.bundles[number].has_entry(entry) }

  require every shift: Shift {
    present.has(shift)
      == (was.present.has(shift) or gone.any(it => it.shift() == shift and it.allowed > 0))
  }

  claim every shift: Shift {
    earnings.is_worked(bundles, present, shift) == is_day_worked(was, shift)
  }

  prove every entry: Entry {
    has_entry(was, entry)
      == ((any _, bundle in bundles { bundle.has_entry(entry) }) or gone.has(entry))
  }
}

proof fn earnings_still_match(
  was: Register,
  number: Number,
  bundles: Map<Number, Bundle>,
  cleared_runs: Int,
  amended: Set<Shift>,
) {
  require was.bundles.has(number)

  spec bundle = was.bundles[number]

  require every run: Int, shift: Shift {
    earnings.earned(was.bundles, run, shift)
      == earnings.earned(bundles, run, shift) + bundle.earned(run, shift)
  }

  require cleared_runs >= was.cleared_runs
    and every shift in was.cleared_amended { amended.has(shift) }
  require every _, ticket in bundle.tickets {
    every entry in ticket.entries {
      entry.last_run() <= cleared_runs and (not entry.is_amended() or amended.has(entry.shift()))
    }
  }

  claim audit.earnings_match(bundles, was.runs, cleared_runs, amended)

  prove is_known(bundle, was.workers, was.last_id, was.runs.size)
  prove every _, ticket in bundle.tickets {
    every entry in ticket.entries { entry.has_runs_up_to(was.runs.size) }
  }

  prove every run: Int, shift: Shift {
    if run > cleared_runs { bundle.earned(run, shift) == 0 }
  } by {
    earns_nothing_in(bundle, run, shift)
  }

  prove every run: Int, shift: Shift {
    if not amended.has(shift) { bundle.earned(run, shift) >= 0 }
  } by {
    earns_no_less_than_nothing(bundle, run, shift)
  }
}
