// The lemmas behind the slips' claims.
part of slips

proof fn sum_for_worker(days: [SlipDay], recorded: [MapEntry<Shift, DayPay>], worker: Number) {
  require days.size == recorded.size
  require every at, day in days {
    day.worker == recorded[at].key.worker
      and day.poisha() == recorded[at].value.earned.units + recorded[at].value.top_up.units
  }

  claim days.filter(it => it.worker == worker).sum(it => it.poisha())
    == recorded.sum(it => if it.key.worker == worker {
      it.value.earned.units + it.value.top_up.units
    } else {
      0
    })

  if days.size > 0 {
    sum_for_worker(days[..days.size - 1], recorded[..days.size - 1], worker)
  }
}

proof fn lines_come_to_earned(all: [Line], run: Int, shift: Shift, latest: Int) {
  require every line in all { line.entry.has_runs_up_to(latest) }

  claim lines_for(all.filter_map(it => it.on_slip_of(run)), shift).sum(it => it.poisha())
    == all.map(it => it.entry).sum(it => it.earned(run, shift))

  if all.size > 0 {
    lines_come_to_earned(all[..all.size - 1], run, shift, latest)
  }
}
