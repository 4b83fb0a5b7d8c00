// The lemmas behind the slips' claims.
part of slips

proof fn sum_for_worker(days: [SlipDay], recorded: [MapEntry<Shift, DayPay>], worker: Number) {
  require days.size == recorded.size
  require every at, day in days {
    day.worker == recorded[at].key.worker
      and day.poisha() == recorded[at].value.earned.units + recorded[at].value.top_up.units
  }

  claim days.filter(it => it.worker == worker).sum(it => it.poisha())
    == recorded.sum(it => if it.key.worker == worker {
      it.value.earned.units + it.value.top_up.units
    } else {
      0
    })

  if days.size > 0 {
    sum_for_worker(days[..days.size - 1], recorded[..days.size - 1], worker)
  }
}

proof fn lines_come_to_earned(all: [Line], run: Int, shift: Shift, latest: Int) {
  require every line in all {
    line.entry.has_sound_history() and line.entry.has_runs_up_to(latest)
  }

  claim lines_for(all.filter_map(it => it.on_slip_of(run)), shift).sum(it => it.poisha())
    == all.map(it => it.entry).sum(it => it.earned(run, shift))

  if all.last() is some(last) {
    lines_come_to_earned(all[..all.size - 1], run, shift, latest)
    line_comes_to_earned(last, run, shift, latest)
  }
}

proof fn line_comes_to_earned(line: Line, run: Int, shift: Shift, latest: Int) {
  require line.entry.has_sound_history() and line.entry.has_runs_up_to(latest)

  claim line.entry.earned(run, shift)
    == if line.on_slip_of(run) is some(it) and it.entry.shift() == shift { it.poisha() } else { 0 }

  if line.entry.payment is some(paid) { one_amendment_a_run(paid.amendments, run) }
}

proof fn one_amendment_a_run(amendments: [Amendment], run: Int) {
  require every at, it in amendments {
    every earlier in 0..at { amendments[earlier].run < it.run }
  }

  claim ticket.amended_by(amendments, run)
    == if amendments.first_where(it => it.run == run) is some(it) {
      it.difference().units
    } else {
      0
    }

  if amendments.size > 0 { one_amendment_a_run(amendments[..amendments.size - 1], run) }
}

// Each debt is on just one slip.
proof fn sum_of_debts(slips: [Slip], owed: [MapEntry<Number, Debt>]) {
  require every later in 0..slips.size {
    every earlier in 0..later { slips[earlier].worker != slips[later].worker }
  }

  require every later in 0..owed.size {
    every earlier in 0..later { owed[earlier].key != owed[later].key }
  }

  require every entry in owed {
    slips.any(it => it.worker == entry.key and it.debt == entry.value)
  }

  claim slips.sum(slip => debt_if_listed(slip, owed)) == owed.sum(it => it.value.poisha())

  if owed.last() is some(last) and slips.find_where(it => it.worker == last.key) is some(at) {
    sum_of_debts(slips, owed[..owed.size - 1])

    // Listing the last debt adds it to its own slip, and to no other.
    sum_differs_at(
      slips,
      at,
      slip => debt_if_listed(slip, owed),
      slip => debt_if_listed(slip, owed[..owed.size - 1]),
    )
  }
}

spec fn debt_if_listed(slip: Slip, owed: [MapEntry<Number, Debt>]) -> Int {
  if owed.any(it => it.key == slip.worker) { slip.debt.poisha() } else { 0 }
}
