// What a worker owes, and the reductions that the clerk enters against that.
part of register

pub fn Register.owed_by(self, worker: Number) -> Taka {
  claim result.units == owed_now(self, worker) and result >= 0

  debts.debt_in(audit.debts_after(@runs), worker).still_owed()
    - reduction.total(reduction.of_worker(@reductions, worker))
}

pub fn Register.has_reductions(self, worker: Number) -> Bool {
  @reductions.has(worker) or @runs.any(run => run.debts.get(worker)?.reductions.is_empty() == false)
}

pub fn Register.reduce_debt(
  edit self,
  worker: Number,
  kind: Kind,
  amount: Taka,
  reason: Str,
  today: Date,
) {
  claim succeeds
    == (1 <= amount.units <= owed_now(old self, worker)
      and (kind == :repaid or not unicode.trim(reason).is_empty()))
  claim if fails {
    identical(self, old self)
  } else {
    changes_only_reductions(old self, self, worker)
      and @reductions[worker]
        == reduction.of_worker(old @reductions, worker)
          + [Reduction { kind, day: today, amount, reason }]
      and owed_now(self, worker) == owed_now(old self, worker) - amount.units
  }

  made = Reduction { kind, day: today, amount, reason }
  if not 0 < amount <= @owed_by(worker) { fail Refusal.not_owed }
  if made.lacks_reason() { fail Refusal.no_reason_to_let_off }
  @reductions.get_or_insert(worker, []).push(made)
}

// `at` is its place among those of hers that are waiting.
pub fn Register.remove_reduction(edit self, worker: Number, at: Int, seen: Reduction) {
  spec was = reduction.of_worker(old @reductions, worker)
  claim succeeds == (was.get(at) == seen)
  claim if fails {
    identical(self, old self)
  } else {
    changes_only_reductions(old self, self, worker)
      and reduction.of_worker(@reductions, worker) == was[..at] + was[at + 1..]
      and owed_now(self, worker) == owed_now(old self, worker) + seen.amount.units
  }

  var own = reduction.of_worker(@reductions, worker)
  if own.get(at) != seen { fail Refusal.already_on_slip }
  _ = own.remove(at)
  if own.is_empty() { @reductions.swap_remove(worker) } else { @reductions[worker] = own }
}
