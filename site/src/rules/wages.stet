// Tops each day's earnings up to the daily minimum.
//
// A day can be paid in more than one run, as when a ticket comes in late or a dispute ends. The
// later run counts what the day has already paid, so the worker ends up with just what she would
// have had if it had all been paid at once.
import time { Date }
import ./schedule { Schedule }
import ./units { Number, Price, Taka }

// One worker's day at work.
pub data Shift { worker: Number, day: Date }

// What one pay run pays for a shift. The top-up is negative if part of these earnings has already
// been paid, as an earlier run's top-up.
pub data DayPay { minimum: Price, earned: Taka, top_up: Taka }

pub type DayPays = Map<Shift, DayPay>

// A shift in which nothing was earned has an amount of 0, so that it's topped up too.
pub data Earning { shift: Shift, amount: Taka }

pub fn DayPay.total(self) -> Taka { @earned + @top_up }

pub fn paid_in(run: DayPays, shift: Shift) -> Taka { run.get(shift)?.total() else 0 }

pub fn earned_in(run: DayPays, shift: Shift) -> Taka { run.get(shift)?.earned else 0 }

// Works out the next run. It leaves out the shifts for which there's nothing to say.
pub fn pay_days(earnings: [Earning], earlier: [DayPays], minimums: Schedule<Price>) -> DayPays {
  claim every earning in earnings {
    shift = earning.shift
    earned_in(result, shift).units == total_for(earnings, shift)
      and is_paid_in_full(shift, earlier, result, minimums.on(shift.day) else 0)
  }

  claim every shift: Shift { earned_in(result, shift).units == total_for(earnings, shift) }

  claim every shift, pay in result {
    pay.minimum == (minimums.on(shift.day) else 0) and is_topped_up(shift, earlier, pay)
  }

  // Nobody is asked to give money back, or paid for a day that she didn't work.
  claim every shift, pay in result { pay.total() >= 0 and earnings.any(it => it.shift == shift) }

  totals = add_up(earnings)
  var days = DayPays()
  for shift, earned in totals {
    invariant every done, pay in days {
      totals.has(done) and not _rest.has(done) and pay.total() >= 0
    }

    invariant every done, pay in days {
      pay.minimum == (minimums.on(done.day) else 0) and is_topped_up(done, earlier, pay)
    }

    invariant every done, total in totals {
      _rest.has(done)
        or (earned_in(days, done) == total
          and is_paid_in_full(done, earlier, days, minimums.on(done.day) else 0))
    }

    pay = pay_day(shift, earned, earlier, minimums.on(shift.day) else 0)
    if pay.earned != 0 or pay.top_up != 0 { days[shift] = pay }
  }

  days
}

// Over all the runs, the shift has paid its earnings or the minimum, whichever is more. It can only
// have paid more than that if the minimum was lowered after it had been paid.
pub spec fn is_paid_in_full(
  shift: Shift,
  earlier: [DayPays],
  now: DayPays,
  minimum: Price,
) -> Bool {
  paid_before = earlier.sum(run => paid_in(run, shift))
  earned = earlier.sum(run => earned_in(run, shift)) + earned_in(now, shift)
  paid_before + paid_in(now, shift) == max(paid_before, max(earned, minimum))
}

// The same rule for a day as it was recorded, where any amount may be out of all proportion.
pub spec fn is_topped_up(shift: Shift, earlier: [DayPays], pay: DayPay) -> Bool {
  (earned, paid) = (all_earned(earlier, shift), all_paid(earlier, shift))
  paid + pay.earned.units + pay.top_up.units
    == max(paid, max(earned + pay.earned.units, pay.minimum.units))
}

pub spec fn all_earned(runs: [DayPays], shift: Shift) -> Int {
  runs.sum(run => earned_in(run, shift).units)
}

pub spec fn all_paid(runs: [DayPays], shift: Shift) -> Int {
  runs.sum(run => if run.get(shift) is some(pay) { pay.earned.units + pay.top_up.units } else { 0 })
}

fn pay_day(shift: Shift, earned: Taka, earlier: [DayPays], minimum: Price) -> DayPay {
  claim result.minimum == minimum
    and result.earned == earned
    and is_topped_up(shift, earlier, result)

  owed = max(minimum, earlier.sum(run => earned_in(run, shift)) + earned)
  due = max(0, owed - earlier.sum(run => paid_in(run, shift)))
  DayPay { minimum, earned, top_up: due - earned }
}

pub spec fn total_for(earnings: [Earning], shift: Shift) -> Int {
  earnings.sum(it => if it.shift == shift { it.amount.units } else { 0 })
}

fn add_up(earnings: [Earning]) -> Map<Shift, Taka> {
  claim every shift: Shift {
    result.has(shift) == earnings.any(it => it.shift == shift)
      and (result.get(shift) else 0).units == total_for(earnings, shift)
  }

  var totals = Map<Shift, Taka>()
  for at, earning in earnings {
    invariant every shift: Shift {
      totals.has(shift) == earnings[..at].any(it => it.shift == shift)
        and (totals.get(shift) else 0).units == total_for(earnings[..at], shift)
    }

    totals.get_or_insert(earning.shift, 0) += earning.amount
  }

  totals
}
