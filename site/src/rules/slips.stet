// Sets a pay run out as one itemized slip for each worker.
import time { Date }
import ./amendment { Amendment }
import ./debts { Debt, Debts, paid_to }
import ./earnings
import ./groups
import ./lines { Line }
import ./pay_run { Run }
import ./register { Register, changes_only_reductions }
import ./style { Work }
import ./ticket
import ./units { Number, Price, Taka }
import ./wages { DayPay, DayPays, Shift, paid_out }

part proofs/slips

pub data SlipDay { key day: Date, worker: Number, lines: List<Line>, minimum: Price, top_up: Taka }

pub data Slip { key worker: Number, days: List<SlipDay>, held: List<Line>, debt: Debt }

pub fn SlipDay.total(self) -> Taka {
  claim result.units == @poisha()

  @lines.sum(line => line.amount()) + @top_up
}

pub fn Slip.pay_for(self, work: Work) -> Taka {
  claim result.units == @days.sum(day => day.poisha_for(work))

  @days.sum(day => day.lines.filter(it => it.is_pay_for(work)).sum(it => it.amount()))
}

// Arrears count here too.
pub fn Slip.corrections(self) -> Taka {
  claim result.units == @days.sum(day => day.poisha_amended())

  @days.sum(day => day.lines.filter(it => it.amendment is not none).sum(it => it.amount()))
}

pub fn Slip.top_up(self) -> Taka {
  claim result.units == @days.sum(day => day.top_up.units)

  @days.sum(day => day.top_up)
}

// The cash that's handed over.
pub fn Slip.total(self) -> Taka {
  claim result.units == @poisha() + @debt.poisha()
  claim result.units
    == @days.sum(day => day.poisha_for(:sewing))
      + @days.sum(day => day.poisha_for(:repair))
      + @days.sum(day => day.poisha_amended())
      + @days.sum(day => day.top_up.units)
      + @debt.poisha()

  @days.sum(day => day.total()) + @debt.growth()
}

// These are the same totals in poisha, where they can't overflow.
pub spec fn SlipDay.poisha(self) -> Int { @lines.sum(line => line.poisha()) + @top_up.units }

pub spec fn SlipDay.poisha_for(self, work: Work) -> Int {
  @lines.sum(line => if line.is_pay_for(work) { line.poisha() } else { 0 })
}

pub spec fn SlipDay.poisha_amended(self) -> Int {
  @lines.sum(line => if line.amendment is not none { line.poisha() } else { 0 })
}

pub spec fn Slip.poisha(self) -> Int { @days.sum(day => day.poisha()) }

// What's held is valued as it was claimed, so two claims on one ticket both count.
pub fn Slip.held_amount(self) -> Taka { @held.sum(line => line.amount()) }

// The slips of a run that has been paid, in order of card number.
pub fn of_run(register: Register, number: Int) -> List<Slip> {
  claim every at in 1..result.size { result[at - 1].worker < result[at].worker }
  claim if register.runs.get(number - 1) is some(run) {
    are_itemized(result, register.lines().filter_map(it => it.on_slip_of(number)), run)
      and (number <= register.cleared_runs or come_to(result, run))
  } else {
    result.is_empty()
  }

  run = register.runs.get(number - 1) else return []
  all = register.lines()
  paid = all.filter_map(it => it.on_slip_of(number))
  prove every shift: Shift {
    lines_for(paid, shift).sum(it => it.poisha())
      == earnings.earned(register.bundles, number, shift)
  } by {
    lines_come_to_earned(all, number, shift, register.runs.size)
    earnings.sum_by_bundles(register.bundles.values(), number, shift)
  }

  set_out(paid, run)
}

// Entering or removing a worker's repayment changes no recorded slip, and nobody else's debt.
pub proof fn reducing_changes_no_slip(was: Register, now: Register, worker: Number, number: Int) {
  require changes_only_reductions(was, now, worker)

  claim of_run(now, number) == of_run(was, number)
  claim every other: Number { other == worker or now.owed_by(other) == was.owed_by(other) }
}

// Each day on a slip has just the claims that the run paid or amended for its worker on that day,
// and the top-up that it recorded. No such day is left out, and nor is anything that was held, or
// any debt.
spec fn are_itemized(slips: [Slip], paid: [Line], run: Run) -> Bool {
  (every slip in slips {
    is_permutation(slip.held, run.held.filter(it => it.entry.worker == slip.worker))
      and slip.debt == debts.debt_in(run.debts, slip.worker)
      and every day in slip.days { day.worker == slip.worker and is_day_of(day, paid, run.days) }
  })
    and (every line in paid { has_day(slips, line.entry.shift()) })
    and (every shift, _ in run.days { has_day(slips, shift) })
    and (every worker, _ in run.debts { slips.any(it => it.worker == worker) })
    and every line in run.held { slips.any(it => it.worker == line.entry.worker) }
}

spec fn has_day(slips: [Slip], shift: Shift) -> Bool {
  any slip in slips {
    slip.worker == shift.worker and slip.days.any(it => it.day == shift.day)
  }
}

// Each day's lines come to the earnings that the run recorded, each slip to what it recorded for
// that worker, and the slips together to all that it paid.
spec fn come_to(slips: [Slip], run: Run) -> Bool {
  recorded = run.days
  slips.sum(it => it.poisha()) == paid_out(recorded)
    and slips.sum(it => it.debt.poisha()) == run.debts.values().sum(it => it.poisha())
    and every slip in slips {
      slip.poisha() == paid_to(recorded, slip.worker)
        and slip.poisha() + slip.debt.poisha() == debts.cash_for(slip.worker, recorded, run.debts)
        and every day in slip.days {
          day.lines.sum(it => it.poisha())
            == wages.earned_in(recorded, Shift { worker: slip.worker, day: day.day }).units
        }
    }
}

fn set_out(paid: [Line], run: Run) -> List<Slip> {
  claim every at in 1..result.size { result[at - 1].worker < result[at].worker }
  claim are_itemized(result, paid, run)
  claim if adds_up(paid, run.days) { come_to(result, run) }

  days = days_of(paid, run.days)
  found = by_worker(days, run.held, run.debts)
  prove every slip in found {
    every day in slip.days { day.worker == slip.worker and days.has(day) }
  }

  prove every day in days { has_day(found, Shift { worker: day.worker, day: day.day }) }
  found
}

spec fn lines_for(paid: [Line], shift: Shift) -> [Line] {
  paid.filter(it => it.entry.shift() == shift)
}

spec fn is_day_of(day: SlipDay, paid: [Line], recorded: DayPays) -> Bool {
  shift = Shift { worker: day.worker, day: day.day }
  pay = recorded.get(shift) else nothing
  is_permutation(day.lines, lines_for(paid, shift))
    and day.top_up == pay.top_up
    and day.minimum == pay.minimum
}

const nothing = DayPay { minimum: 0, earned: 0, top_up: 0 }

// A run doesn't record a day for which it paid nothing, but that day's claims still go on the slip.
fn with_days_of(paid: [Line], recorded: DayPays) -> DayPays {
  claim every shift: Shift {
    result.has(shift) == (recorded.has(shift) or paid.any(it => it.entry.shift() == shift))
      and (result.get(shift) else nothing) == (recorded.get(shift) else nothing)
  }

  claim every worker: Number { paid_to(result, worker) == paid_to(recorded, worker) }
  claim paid_out(result) == paid_out(recorded)

  var days = copy recorded
  for line in paid {
    if not days.has(line.entry.shift()) { days[line.entry.shift()] = nothing }
  }

  days
}

spec fn adds_up(paid: [Line], recorded: DayPays) -> Bool {
  every shift: Shift {
    lines_for(paid, shift).sum(it => it.poisha()) == wages.earned_in(recorded, shift).units
  }
}

fn days_of(paid: [Line], recorded: DayPays) -> List<SlipDay> {
  claim every day in result { is_day_of(day, paid, recorded) }
  claim every day in result {
    day.lines.sum(it => it.poisha())
      == lines_for(paid, Shift { worker: day.worker, day: day.day }).sum(it => it.poisha())
  }

  claim every shift: Shift {
    result.any(it => it.worker == shift.worker and it.day == shift.day)
      == (recorded.has(shift) or paid.any(it => it.entry.shift() == shift))
  }

  claim if adds_up(paid, recorded) {
    result.sum(it => it.poisha()) == paid_out(recorded) and every worker: Number {
      result.filter(it => it.worker == worker).sum(it => it.poisha()) == paid_to(recorded, worker)
    }
  }

  by_shift = paid.group_by(it => it.entry.shift())
  days = with_days_of(paid, recorded)
  found = days.map((shift, pay) => day_of(shift, by_shift.get(shift) else [], pay))
  prove every at, day in found {
    it = days.entry_list()[at]
    day.worker == it.key.worker
      and day.day == it.key.day
      and day.top_up == it.value.top_up
      and day.minimum == it.value.minimum
      and is_permutation(day.lines, lines_for(paid, it.key))
  }

  prove every at, day in found {
    it = days.entry_list()[at]
    day.worker == it.key.worker
      and day.poisha() == lines_for(paid, it.key).sum(line => line.poisha()) + it.value.top_up.units
  }

  prove if adds_up(paid, recorded) {
    every at, day in found {
      it = days.entry_list()[at]
      day.poisha() == it.value.earned.units + it.value.top_up.units
    }
  }

  prove every worker: Number {
    if adds_up(paid, recorded) {
      found.filter(it => it.worker == worker).sum(it => it.poisha()) == paid_to(days, worker)
    }
  } by {
    sum_for_worker(found, days.entry_list(), worker)
  }

  found
}

fn day_of(shift: Shift, own: [Line], pay: DayPay) -> SlipDay {
  claim result.worker == shift.worker and result.day == shift.day
  claim result.minimum == pay.minimum and result.top_up == pay.top_up
  claim is_permutation(result.lines, own)
  claim result.poisha() == own.sum(it => it.poisha()) + pay.top_up.units

  SlipDay {
    day: shift.day,
    worker: shift.worker,
    lines: own.sorted_by(it => (it.bundle, it.operation, it.entry.id)),
    minimum: pay.minimum,
    top_up: pay.top_up,
  }
}

fn by_worker(days: [SlipDay], held: [Line], owed: Debts) -> List<Slip> {
  claim every slip in result {
    is_permutation(slip.days, days.filter(it => it.worker == slip.worker))
      and is_permutation(slip.held, held.filter(it => it.entry.worker == slip.worker))
      and slip.debt == debts.debt_in(owed, slip.worker)
  }

  claim every worker: Number {
    result.any(it => it.worker == worker)
      == (days.any(it => it.worker == worker)
        or held.any(it => it.entry.worker == worker)
        or owed.has(worker))
  }

  claim every at in 1..result.size { result[at - 1].worker < result[at].worker }
  claim every slip in result {
    slip.poisha() == days.filter(it => it.worker == slip.worker).sum(it => it.poisha())
  }

  claim result.sum(it => it.poisha()) == days.sum(it => it.poisha())
  claim result.sum(it => it.debt.poisha()) == owed.values().sum(it => it.poisha())

  held_from = held.group_by(it => it.entry.worker)
  worked = groups.of(days, held_from.keys() + owed.keys(), it => it.worker)
  prove every worker, _ in worked {
    days.any(it => it.worker == worker) or held_from.has(worker) or owed.has(worker)
  }

  found = worked.map(
    (worker, own) => slip_of(
      worker,
      own,
      held_from.get(worker) else [],
      debts.debt_in(owed, worker),
    )
  )
  prove every slip in found {
    worked.has(slip.worker)
      and is_permutation(slip.days, days.filter(it => it.worker == slip.worker))
      and is_permutation(slip.held, held.filter(it => it.entry.worker == slip.worker))
      and slip.debt == debts.debt_in(owed, slip.worker)
  }

  prove every worker, _ in worked { found.any(it => it.worker == worker) }
  prove every later in 0..found.size {
    every earlier in 0..later { found[earlier].worker != found[later].worker }
  }

  proof sum_by_groups(days, it => it.worker, worked, it => it.poisha())
  prove found.sum(it => it.poisha())
    == worked.entry_list().sum(group => group.value.sum(it => it.poisha()))
  prove found.sum(it => it.debt.poisha()) == owed.values().sum(it => it.poisha()) by {
    sum_of_debts(found, owed.entry_list())
    sum_same(found, slip => debt_if_listed(slip, owed.entry_list()), it => it.debt.poisha())
  }

  found.sorted_by(it => it.worker)
}

fn slip_of(worker: Number, days: [SlipDay], held: [Line], debt: Debt) -> Slip {
  claim result.worker == worker
    and result.debt == debt
    and is_permutation(result.days, days)
    and is_permutation(result.held, held)
  claim result.poisha() == days.sum(it => it.poisha())

  Slip {
    worker,
    days: days.sorted_by(it => it.day),
    held: held.sorted_by(it => (it.entry.day, it.entry.id)),
    debt,
  }
}

// The slips that paying now would give. They come from paying a copy, so they can't differ.
pub fn draft(register: Register, through: Date, today: Date) -> List<Slip> {
  var trial = copy register
  trial.pay(through, today)
  of_run(trial, trial.runs.size)
}
