// What's taken back from a paid day becomes the worker's debt, and is recovered from her later pay.
import ./reduction { Kind, Reduction, Waiting }
import ./units { Number, Taka }
import ./wages { DayPay, DayPays, Shift }

// What one pay run does to a worker's debt. `before` is what the previous run left, and
// `reductions` is what she has repaid or been let off since.
pub data Debt {
  before: Taka = 0,
  reductions: List<Reduction> = [],
  added: Taka = 0,
  recovered: Taka = 0,
}

// A run lists everyone who owed anything before it, or has anything taken back.
pub type Debts = Map<Number, Debt>

pub fn Debt.still_owed(self) -> Taka {
  @before - reduction.total(@reductions) + @added - @recovered
}

pub fn Debt.reduced_by(self, kind: Kind) -> Taka {
  reduction.total(@reductions.filter(it => it.kind == kind))
}

// How much more is handed over than the run's days come to. What's added isn't taken in cash.
pub fn Debt.growth(self) -> Taka { @added - @recovered }

pub spec fn Debt.poisha(self) -> Int { @added.units - @recovered.units }

pub fn debt_in(debts: Debts, worker: Number) -> Debt { debts.get(worker) else Debt {} }

pub spec fn owed_in(debts: Debts, worker: Number) -> Int {
  debt_in(debts, worker).before.units - reduced_in(debts, worker) + debt_in(debts, worker).poisha()
}

pub spec fn reduced_in(debts: Debts, worker: Number) -> Int {
  reduction.poisha(debt_in(debts, worker).reductions)
}

// Nobody has repaid or been let off more than she owed. Someone who has nothing waiting isn't
// listed.
pub spec fn can_bear(debts: Debts, waiting: Waiting) -> Bool {
  every worker: Number {
    if waiting.get(worker) is some(own) {
      own.size > 0 and reduction.are_sound(own) and reduction.poisha(own) <= owed_in(debts, worker)
    }
  }
}

pub fn check_waiting(debts: Debts, waiting: Waiting) -> Bool {
  claim result == can_bear(debts, waiting)

  waiting.all((worker, own) => own.size > 0 and reduction.fit(own, wide_owed(debts, worker)))
}

// What waits once the run that has these debts is canceled.
pub fn put_back(debts: Debts, waiting: Waiting) -> Waiting {
  claim every worker: Number {
    reduction.of_worker(result, worker)
      == debt_in(debts, worker).reductions + reduction.of_worker(waiting, worker)
  }

  claim every worker: Number {
    result.has(worker) == (waiting.has(worker) or debt_in(debts, worker).reductions.size > 0)
  }

  var all = copy waiting
  for worker, debt in debts {
    if debt.reductions.is_empty() { continue }
    all[worker] = debt.reductions + reduction.of_worker(waiting, worker)
  }

  all
}

// What the run's days come to for one worker, in poisha.
pub spec fn paid_to(days: DayPays, worker: Number) -> Int {
  days.entry_list().sum(it => if it.key.worker == worker { it.value.poisha() } else { 0 })
}

// This is her slip's total.
pub spec fn cash_for(worker: Number, days: DayPays, debts: Debts) -> Int {
  paid_to(days, worker) + debt_in(debts, worker).poisha()
}

pub spec fn taken_back(days: DayPays, worker: Number) -> Int {
  days.entry_list().sum(it => if it.key.worker == worker { max(0, -it.value.poisha()) } else { 0 })
}

// The part of the run's pay that takes a day above its minimum.
pub spec fn above_minimums(days: DayPays, earlier: [DayPays], worker: Number) -> Int {
  days.entry_list()
    .sum(it => if it.key.worker == worker { above_minimum(it.key, it.value, earlier) } else { 0 })
}

pub spec fn above_minimum(shift: Shift, pay: DayPay, earlier: [DayPays]) -> Int {
  before = wages.all_paid(earlier, shift)
  max(0, before + pay.poisha() - max(before, pay.minimum.units))
}

// And the part that brings a day up to it.
pub spec fn up_to_minimums(days: DayPays, earlier: [DayPays], worker: Number) -> Int {
  days.entry_list()
    .sum(it => if it.key.worker == worker { up_to_minimum(it.key, it.value, earlier) } else { 0 })
}

pub spec fn up_to_minimum(shift: Shift, pay: DayPay, earlier: [DayPays]) -> Int {
  max(0, min(pay.poisha(), pay.minimum.units - wages.all_paid(earlier, shift)))
}

pub proof fn pay_splits(days: DayPays, earlier: [DayPays], worker: Number) {
  claim paid_to(days, worker) + taken_back(days, worker)
    == up_to_minimums(days, earlier, worker) + above_minimums(days, earlier, worker)
}

// The rule for one run, where `previous` is the debts of the run before it.
pub spec fn are_due(debts: Debts, previous: Debts, days: DayPays, earlier: [DayPays]) -> Bool {
  every worker: Number {
    (before, added) = (owed_in(previous, worker), taken_back(days, worker))
    debts.has(worker) == (before != 0 or added != 0)
      and is_due(debt_in(debts, worker), worker, previous, days, earlier)
  }
}

spec fn is_due(
  debt: Debt,
  worker: Number,
  previous: Debts,
  days: DayPays,
  earlier: [DayPays],
) -> Bool {
  (before, added) = (owed_in(previous, worker), taken_back(days, worker))
  left = before - reduction.poisha(debt.reductions)
  debt.before.units == before
    and reduction.are_sound(debt.reductions)
    and left >= 0
    and debt.added.units == added
    and debt.recovered.units == min(left + added, above_minimums(days, earlier, worker))
}

spec fn none_is_negative(debts: Debts) -> Bool {
  every worker, _ in debts { owed_in(debts, worker) >= 0 }
}

// What a run does to one worker's debt doesn't depend on anyone else's reductions.
pub proof fn others_make_no_difference(
  previous: Debts,
  one: Waiting,
  another: Waiting,
  days: DayPays,
  earlier: [DayPays],
  worker: Number,
) {
  require can_bear(previous, one) and can_bear(previous, another) and none_is_negative(previous)
  require one.get(worker) == another.get(worker)

  claim work_out(previous, one, days, earlier).get(worker)
    == work_out(previous, another, days, earlier).get(worker)
}

pub fn work_out(previous: Debts, waiting: Waiting, days: DayPays, earlier: [DayPays]) -> Debts {
  proved require can_bear(previous, waiting) and none_is_negative(previous)

  claim are_due(result, previous, days, earlier)
  claim every worker: Number {
    debt_in(result, worker).reductions == reduction.of_worker(waiting, worker)
  }

  var debts = Debts()
  owing = debtors(previous, days)
  for worker in owing {
    invariant every other: Number {
      debts.has(other) == (owing.has(other) and not _rest.has(other))
    }

    invariant every other, debt in debts { is_due(debt, other, previous, days, earlier) }

    reductions = reduction.of_worker(waiting, worker)
    (before, added, recovered) = figures(worker, previous, reductions, days, earlier)
    debts[worker] = Debt {
      before: Taka.units(Int(before)),
      reductions,
      added: Taka.units(Int(added)),
      recovered: Taka.units(Int(recovered)),
    }
  }

  debts
}

// This is for a run as it was read, where any amount may be out of all proportion.
pub fn check(debts: Debts, previous: Debts, days: DayPays, earlier: [DayPays]) -> Bool {
  claim result == are_due(debts, previous, days, earlier)

  owing = debtors(previous, days)
  owing.all(worker => debts.has(worker)) and debts.all((worker, debt) => {
    (before, added, recovered) = figures(worker, previous, debt.reductions, days, earlier)
    owing.has(worker)
      and debt.before.units == before
      and reduction.fit(debt.reductions, before)
      and debt.added.units == added
      and debt.recovered.units == recovered
  })
}

fn debtors(previous: Debts, days: DayPays) -> Set<Number> {
  claim every worker: Number {
    result.has(worker) == (owed_in(previous, worker) != 0 or taken_back(days, worker) != 0)
  }

  var found = Set<Number>()
  for worker, _ in previous {
    if wide_owed(previous, worker) != 0 { found.add(worker) }
  }

  for shift, pay in days {
    if wide_total(pay) < 0 { found.add(shift.worker) }
  }

  found
}

// What she owed before, and what's added and recovered. They're wide, so that none can overflow.
fn figures(
  worker: Number,
  previous: Debts,
  reductions: [Reduction],
  days: DayPays,
  earlier: [DayPays],
) -> (i128, i128, i128) {
  claim result.0 == owed_in(previous, worker) and result.1 == taken_back(days, worker)
  claim result.2 == min(
    result.0 - reduction.poisha(reductions) + result.1,
    above_minimums(days, earlier, worker),
  )

  var added: i128 = 0, spare: i128 = 0
  for shift, pay in days {
    invariant 0 <= spare <= (days.size - _rest.size()) * (1 << 64)

    if shift.worker != worker { continue }
    added += max(0, -wide_total(pay))
    spare += wide_above_minimum(shift, pay, earlier)
  }

  before = wide_owed(previous, worker)
  (before, added, min(before - reduction.wide_total(reductions) + added, spare))
}

fn wide_above_minimum(shift: Shift, pay: DayPay, earlier: [DayPays]) -> i128 {
  claim result == above_minimum(shift, pay, earlier) and 0 <= result <= 1 << 64

  var before: i128 = 0
  for run in earlier {
    if run.get(shift) is some(paid) { before += wide_total(paid) }
  }

  max(0, before + wide_total(pay) - max(before, pay.minimum.units))
}

fn wide_total(pay: DayPay) -> i128 { i128(pay.earned.units) + pay.top_up.units }

fn wide_owed(debts: Debts, worker: Number) -> i128 {
  debt = debt_in(debts, worker)
  i128(debt.before.units)
    - reduction.wide_total(debt.reductions)
    + debt.added.units
    - debt.recovered.units
}
