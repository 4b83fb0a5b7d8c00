// The lemmas behind the register's claims.
part of register

proof fn paying_keeps_known(
  was: Bundle,
  now: Bundle,
  style: Style,
  through: Date,
  runs: Size,
  workers: Map<Number, Worker>,
  last_id: Int,
) {
  require was.pays_into(now, style, through, runs + 1)
  require is_known(was, workers, last_id, runs)

  claim is_known(now, workers, last_id, runs + 1)
  claim earnings.is_paid_up_to(now, runs + 1, through)
}

proof fn paying_leaves_nothing_waiting(
  was: Bundle,
  now: Bundle,
  style: Style,
  through: Date,
  run: Int,
) {
  require was.pays_into(now, style, through, run) and was.is_covered_by(style)

  claim stands_paid(now, style)
}

proof fn unpaying_keeps_known(
  was: Bundle,
  now: Bundle,
  runs: Size,
  workers: Map<Number, Worker>,
  last_id: Int,
) {
  require was.unpays_into(now, runs + 1) and is_known(was, workers, last_id, runs + 1)

  claim is_known(now, workers, last_id, runs)
}

proof fn unpaying_restores(
  was: Bundle,
  paid: Bundle,
  now: Bundle,
  style: Style,
  through: Date,
  runs: Size,
  workers: Map<Number, Worker>,
  last_id: Int,
) {
  require was.pays_into(paid, style, through, runs + 1) and paid.unpays_into(now, runs + 1)
  require is_known(was, workers, last_id, runs)

  claim now == was

  prove every operation, ticket in was.tickets { now.tickets.get(operation) == ticket }
}

proof fn worker_is_known(
  bundles: Map<Number, Bundle>,
  present: Set<Shift>,
  workers: Map<Number, Worker>,
  last_id: Int,
  runs: Int,
  shift: Shift,
) {
  require every _, bundle in bundles { is_known(bundle, workers, last_id, runs) }
  require every it in present { workers.has(it.worker) }
  require earnings.is_worked(bundles, present, shift) or earnings.is_amended(bundles, runs, shift)

  claim workers.has(shift.worker)
}

proof fn earns_nothing_in(bundle: Bundle, run: Int, shift: Shift) {
  require every _, ticket in bundle.tickets {
    every entry in ticket.entries { entry.payment?.run != run and not entry.is_amended_in(run) }
  }

  claim bundle.earned(run, shift) == 0
}

proof fn earns_no_less_than_nothing(bundle: Bundle, run: Int, shift: Shift) {
  require every _, ticket in bundle.tickets {
    every entry in ticket.entries { entry.shift() != shift or not entry.is_amended() }
  }

  claim bundle.earned(run, shift) >= 0
}

proof fn debts_add_up(runs: [Run], worker: Number) {
  require audit.debts_match(runs)

  claim runs.sum(run => debts.cash_for(worker, run.days, run.debts))
      - reduction.poisha(runs.flat_map(run => debts.debt_in(run.debts, worker).reductions))
      - debts.owed_in(audit.debts_after(runs), worker)
    == runs.sum(run => debts.paid_to(run.days, worker))

  if runs.size > 0 { debts_add_up(runs[..runs.size - 1], worker) }
}

// This covers withdrawing a correction too.
proof fn correcting_keeps_known(
  was: Bundle,
  now: Bundle,
  operation: Number,
  id: Int,
  pieces: Int,
  reason: Str,
  runs: Int,
  workers: Map<Number, Worker>,
  last_id: Int,
) {
  require is_known(was, workers, last_id, runs) and was.differs_only_in(now, operation)
  require is_corrected_from(was.ticket(operation), now.ticket(operation), id, pieces, reason)
    or is_corrected_from(now.ticket(operation), was.ticket(operation), id, pieces, reason)

  claim is_known(now, workers, last_id, runs)

  prove every at, entry in now.ticket(operation).entries {
    before = was.ticket(operation).entries[at]
    entry.worker == before.worker
      and entry.id == before.id
      and before.has_runs_up_to(runs)
      and entry.has_runs_up_to(runs)
  }
}

proof fn ticks_stand_for_claims(
  was: Map<Number, Bundle>,
  was_present: Set<Shift>,
  now: Map<Number, Bundle>,
  present: Set<Shift>,
  gone: [Entry],
  shift: Shift,
) {
  require every entry: Entry {
    (any _, bundle in was { bundle.has_entry(entry) })
      == ((any _, bundle in now { bundle.has_entry(entry) }) or gone.has(entry))
  }

  require present.has(shift)
    == (was_present.has(shift) or gone.any(it => it.shift() == shift and it.allowed > 0))

  claim earnings.is_worked(now, present, shift) == earnings.is_worked(was, was_present, shift)
}
