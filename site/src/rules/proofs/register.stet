// The lemmas behind the register's claims.
part of register

proof fn paying_keeps_known(
  was: Bundle,
  now: Bundle,
  style: Style,
  through: Date,
  run: Int,
  workers: Map<Number, Worker>,
  last_id: Int,
) {
  require was.pays_into(now, style, through, run)
  require run >= 1 and is_known(was, workers, last_id, run - 1)

  claim is_known(now, workers, last_id, run)
}

proof fn workers_are_known(
  bundles: Map<Number, Bundle>,
  workers: Map<Number, Worker>,
  last_id: Int,
  runs: Int,
  entry: Entry,
) {
  require every _, bundle in bundles { is_known(bundle, workers, last_id, runs) }
  require any _, bundle in bundles { bundle.has_entry(entry) }

  claim workers.has(entry.worker)
}
