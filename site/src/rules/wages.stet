// Tops each day's earnings up to the daily minimum.
//
// A day can be paid in more than one run, as when a ticket comes in late or a dispute ends. The
// later run counts what the day has already paid, so the worker ends up with just what she would
// have had if it had all been paid at once. A correction can make that less than she has had.
import time { Date }
import ./schedule { Schedule }
import ./units { Number, Price, Taka }

// One worker's day at work.
pub data Shift { worker: Number, day: Date }

// What one pay run pays for a shift. The top-up is negative if part of these earnings has already
// been paid, as an earlier run's top-up. The earnings are negative if a correction lowered them.
pub data DayPay { minimum: Price, earned: Taka, top_up: Taka }

pub type DayPays = Map<Shift, DayPay>

// A shift in which nothing was earned has an amount of 0, so that it's topped up too.
pub data Earning { shift: Shift, amount: Taka }

pub fn DayPay.total(self) -> Taka { @earned + @top_up }

// The same total in poisha, where it can't overflow.
pub spec fn DayPay.poisha(self) -> Int { @earned.units + @top_up.units }

// All that a run paid for its days, in poisha.
pub spec fn paid_out(days: DayPays) -> Int {
  days.entry_list().sum(it => it.value.earned.units + it.value.top_up.units)
}

pub fn earned_in(run: DayPays, shift: Shift) -> Taka { run.get(shift)?.earned else 0 }

// Works out the next run. It leaves out the shifts for which there's nothing to say. `emptied` is
// those that corrections have left with no pieces, and that aren't ticked.
pub fn pay_days(
  earnings: [Earning],
  earlier: [DayPays],
  minimums: Schedule<Price>,
  emptied: Set<Shift> = Set(),
) -> DayPays {
  claim every earning in earnings {
    shift = earning.shift
    is_paid_in_full(
      shift,
      earlier,
      result,
      minimum_for(shift, earlier, minimums, emptied.has(shift)),
    )
  }

  claim every shift: Shift { earned_in(result, shift).units == total_for(earnings, shift) }

  claim every shift, pay in result {
    pay.minimum.units == minimum_for(shift, earlier, minimums, emptied.has(shift))
      and is_topped_up(shift, earlier, pay)
  }

  // Nobody is paid for a day that she didn't work.
  claim every shift, _ in result { earnings.any(it => it.shift == shift) }

  totals = add_up(earnings)
  var days = DayPays()
  for shift, earned in totals {
    invariant every done, _ in days { totals.has(done) and not _rest.has(done) }
    invariant every done, pay in days {
      pay.minimum.units == minimum_for(done, earlier, minimums, emptied.has(done))
        and is_topped_up(done, earlier, pay)
    }

    invariant every done, total in totals {
      _rest.has(done)
        or (earned_in(days, done) == total
          and is_paid_in_full(
            done,
            earlier,
            days,
            minimum_for(done, earlier, minimums, emptied.has(done)),
          ))
    }

    pay = pay_day(shift, earned, earlier, minimums, emptied.has(shift))
    if pay.earned != 0 or pay.top_up != 0 { days[shift] = pay }
  }

  days
}

// A day with no pieces left keeps its minimum out of what it was paid, but isn't topped up further.
pub spec fn minimum_for(
  shift: Shift,
  earlier: [DayPays],
  minimums: Schedule<Price>,
  is_emptied: Bool,
) -> Int {
  in_force = (minimums.on(shift.day) else 0).units
  if is_emptied { min(in_force, all_paid(earlier, shift)) } else { in_force }
}

// Over all the runs, the shift has paid its earnings or the minimum, whichever is more. It can only
// have paid more than that if the minimum was lowered after it had been paid.
pub spec fn is_paid_in_full(shift: Shift, earlier: [DayPays], now: DayPays, minimum: Int) -> Bool {
  all_paid(earlier, shift) + poisha_in(now, shift) == max(
    all_earned(earlier, shift) + earned_in(now, shift).units,
    max(kept_minimum(earlier, shift), minimum),
  )
}

// The same rule for a day as it was recorded.
pub spec fn is_topped_up(shift: Shift, earlier: [DayPays], pay: DayPay) -> Bool {
  all_paid(earlier, shift) + pay.poisha() == max(
    all_earned(earlier, shift) + pay.earned.units,
    max(kept_minimum(earlier, shift), pay.minimum.units),
  )
}

pub spec fn poisha_in(run: DayPays, shift: Shift) -> Int {
  if run.get(shift) is some(pay) { pay.poisha() } else { 0 }
}

pub spec fn all_earned(runs: [DayPays], shift: Shift) -> Int {
  runs.sum(run => earned_in(run, shift).units)
}

pub spec fn all_paid(runs: [DayPays], shift: Shift) -> Int {
  runs.sum(run => poisha_in(run, shift))
}

// The highest minimum that the shift has been paid under, which is never taken back.
pub spec fn kept_minimum(runs: [DayPays], shift: Shift) -> Int {
  claim result >= 0
  claim every run in runs {
    if run.get(shift) is some(pay) { pay.minimum.units <= result }
  }

  last = runs.last() else return 0
  max(kept_minimum(runs[..runs.size - 1], shift), (last.get(shift)?.minimum else 0).units)
}

fn pay_day(
  shift: Shift,
  earned: Taka,
  earlier: [DayPays],
  minimums: Schedule<Price>,
  is_emptied: Bool,
) -> DayPay {
  claim result.minimum.units == minimum_for(shift, earlier, minimums, is_emptied)
    and result.earned == earned
    and is_topped_up(shift, earlier, result)

  var earned_before: Taka = 0, paid: Taka = 0, kept: Taka = 0
  for at, run in earlier {
    invariant earned_before.units == all_earned(earlier[..at], shift)
      and paid.units == all_paid(earlier[..at], shift)
      and kept.units == kept_minimum(earlier[..at], shift)

    pay = run.get(shift) else continue
    earned_before += pay.earned
    paid += pay.total()
    kept = max(kept, pay.minimum)
  }

  in_force: Taka = minimums.on(shift.day) else 0
  minimum = if is_emptied { min(in_force, paid) } else { in_force }
  due = max(earned_before + earned, max(kept, minimum)) - paid
  DayPay { minimum, earned, top_up: due - earned }
}

pub spec fn total_for(earnings: [Earning], shift: Shift) -> Int {
  earnings.sum(it => if it.shift == shift { it.amount.units } else { 0 })
}

fn add_up(earnings: [Earning]) -> Map<Shift, Taka> {
  claim every shift: Shift {
    result.has(shift) == earnings.any(it => it.shift == shift)
      and (result.get(shift) else 0).units == total_for(earnings, shift)
  }

  var totals = Map<Shift, Taka>()
  for at, earning in earnings {
    invariant every shift: Shift {
      totals.has(shift) == earnings[..at].any(it => it.shift == shift)
        and (totals.get(shift) else 0).units == total_for(earnings[..at], shift)
    }

    totals.get_or_insert(earning.shift, 0) += earning.amount
  }

  totals
}
