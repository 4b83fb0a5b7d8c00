// The lemmas behind the register's claims.
part of register

proof fn paying_keeps_known(
  was: Bundle,
  now: Bundle,
  style: Style,
  through: Date,
  runs: Size,
  workers: Map<Number, Worker>,
  last_id: Int,
) {
  require was.pays_into(now, style, through, runs + 1)
  require is_known(was, workers, last_id, runs)

  claim is_known(now, workers, last_id, runs + 1)
  claim earnings.is_paid_up_to(now, runs + 1, through)
}

proof fn unpaying_restores(
  was: Bundle,
  paid: Bundle,
  now: Bundle,
  style: Style,
  through: Date,
  runs: Size,
  workers: Map<Number, Worker>,
  last_id: Int,
) {
  require was.pays_into(paid, style, through, runs + 1) and paid.unpays_into(now, runs + 1)
  require is_known(was, workers, last_id, runs)

  claim now == was

  prove every operation, ticket in was.tickets { now.tickets.get(operation) == ticket }
}

proof fn worker_is_known(
  bundles: Map<Number, Bundle>,
  present: Set<Shift>,
  workers: Map<Number, Worker>,
  last_id: Int,
  runs: Int,
  shift: Shift,
) {
  require every _, bundle in bundles { is_known(bundle, workers, last_id, runs) }
  require every it in present { workers.has(it.worker) }
  require earnings.is_worked(bundles, present, shift)

  claim workers.has(shift.worker)
}

proof fn earns_nothing_in(bundle: Bundle, run: Int, shift: Shift) {
  require every _, ticket in bundle.tickets {
    every entry in ticket.entries { entry.payment?.run != run and not entry.is_amended_in(run) }
  }

  claim bundle.earned(run, shift) == 0
}

proof fn earns_no_less_than_nothing(bundle: Bundle, run: Int, shift: Shift) {
  require every _, ticket in bundle.tickets {
    every entry in ticket.entries { entry.shift() != shift or not entry.is_amended() }
  }

  claim bundle.earned(run, shift) >= 0
}
