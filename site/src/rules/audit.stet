// What has to add up between the claims and the runs that paid them. A register is checked against
// this whenever it's read, so each rule has a check that takes one pass, and is proved to agree.
// The rules themselves range over every possible shift, which keeps a reader from running them.
import ./bundle { Bundle }
import ./debts { Debts }
import ./earnings
import ./pay_run { Run }
import ./reduction { Waiting }
import ./ticket { Entry }
import ./units { Number, Taka }
import ./wages { DayPays, Shift }

pub type Fault = earnings | top_up | debt

pub fn find_fault(
  bundles: Map<Number, Bundle>,
  runs: [Run],
  cleared: Int,
  amended: Set<Shift>,
  waiting: Waiting,
) -> Fault? {
  claim (result is none)
    == (earnings_match(bundles, runs, cleared, amended)
      and top_ups_match(runs.map(it => it.days))
      and debts_match(runs)
      and debts.can_bear(debts_after(runs), waiting))

  if not check_earnings(bundles, runs, cleared, amended) { return :earnings }
  if not check_top_ups(runs.map(it => it.days)) { return :top_up }
  if not check_debts(runs) or not debts.check_waiting(debts_after(runs), waiting) { return :debt }
  none
}

// What a run recorded for a day is what the claims that it paid come to. The first `cleared` runs
// may have paid claims that are no longer there, and on the `amended` days may have lowered some.
pub spec fn earnings_match(
  bundles: Map<Number, Bundle>,
  runs: [Run],
  cleared: Int,
  amended: Set<Shift>,
) -> Bool {
  every at, run in runs {
    every shift: Shift {
      claimed = earnings.earned(bundles, at + 1, shift)
      recorded = wages.earned_in(run.days, shift).units
      claimed == recorded or (at < cleared and (claimed < recorded or amended.has(shift)))
    }
  }
}

fn check_earnings(
  bundles: Map<Number, Bundle>,
  runs: [Run],
  cleared: Int,
  amended: Set<Shift>,
) -> Bool {
  claim result == earnings_match(bundles, runs, cleared, amended)

  entries = earnings.entries_of(bundles)
  prove every run: Int, shift: Shift {
    entries.sum(it => it.earned(run, shift)) == earnings.earned(bundles, run, shift)
  } by {
    earnings.sum_by_bundles(bundles.values(), run, shift)
  }

  totals = add_up(postings_of(entries), runs.size)
  every at, run in runs { check_run(totals[at], run.days, at < cleared, amended) }
}

fn check_run(
  claimed: Map<Shift, i128>,
  days: DayPays,
  is_cleared: Bool,
  amended: Set<Shift>,
) -> Bool {
  claim result == every shift: Shift { agrees(claimed, days, shift, is_cleared, amended) }

  claimed.all((shift, _) => agrees(claimed, days, shift, is_cleared, amended))
    and days.all((shift, _) => agrees(claimed, days, shift, is_cleared, amended))
}

fn agrees(
  claimed: Map<Shift, i128>,
  days: DayPays,
  shift: Shift,
  is_cleared: Bool,
  amended: Set<Shift>,
) -> Bool {
  (total, recorded) = (claimed.get(shift) else 0, wages.earned_in(days, shift).units)
  total == recorded or (is_cleared and (total < recorded or amended.has(shift)))
}

// One payment or amendment of a claim.
data Posting { run: Int, shift: Shift, amount: Taka }

spec fn posted(postings: [Posting], run: Int, shift: Shift) -> Int {
  postings.sum(it => if it.run == run and it.shift == shift { it.amount.units } else { 0 })
}

fn postings_of(entries: [Entry]) -> List<Posting> {
  claim every run: Int, shift: Shift {
    posted(result, run, shift) == entries.sum(it => it.earned(run, shift))
  }

  entries.flat_map(entry_postings)
}

fn entry_postings(entry: Entry) -> List<Posting> {
  claim every run: Int, shift: Shift { posted(result, run, shift) == entry.earned(run, shift) }

  paid = entry.payment else return []
  shift = entry.shift()
  [Posting { run: paid.run, shift, amount: Taka(paid.rate) * entry.first_pieces() }]
    + paid.amendments.map(it => Posting { run: it.run, shift, amount: it.difference() })
}

// Each run's totals in poisha. The register has its own claim against a run that doesn't exist.
fn add_up(postings: [Posting], runs: Size) -> List<Map<Shift, i128>> {
  claim result.size == runs
  claim every at in 0..runs {
    every shift: Shift {
      (result[at].get(shift) else 0) == posted(postings, at + 1, shift)
    }
  }

  var totals = List.filled(runs, Map<Shift, i128>())
  for done, posting in postings {
    invariant every at in 0..runs {
      every shift: Shift {
        total = totals[at].get(shift) else 0
        total == posted(postings[..done], at + 1, shift)
          and -done * (1 << 64) <= total <= done * (1 << 64)
      }
    }

    if not 1 <= posting.run <= runs { continue }
    totals[posting.run - 1].get_or_insert(posting.shift, 0) += posting.amount.units
  }

  totals
}

// Each run brought each of its days to the earnings so far, or to the highest minimum recorded.
pub spec fn top_ups_match(runs: [DayPays]) -> Bool {
  every at, run in runs {
    every shift: Shift {
      if run.get(shift) is some(pay) { wages.is_topped_up(shift, runs[..at], pay) }
    }
  }
}

// So a day has always been paid just its earnings or that minimum, whichever is more.
pub proof fn day_comes_to(runs: [DayPays], shift: Shift) {
  require top_ups_match(runs)

  claim wages.all_paid(runs, shift)
    == max(wages.all_earned(runs, shift), wages.kept_minimum(runs, shift))

  if runs.size > 0 { day_comes_to(runs[..runs.size - 1], shift) }
}

// A shift's totals in poisha. They're wide, so that no damaged amount can overflow them.
data Totals { earned: i128 = 0, paid: i128 = 0, minimum: Int = 0 }

fn check_top_ups(runs: [DayPays]) -> Bool {
  claim result == top_ups_match(runs)

  var totals = Map<Shift, Totals>()
  for at, run in runs {
    invariant top_ups_match(runs[..at])
    invariant every shift: Shift {
      are_totals(totals.get(shift) else Totals {}, runs[..at], shift)
    }

    for shift, pay in run {
      invariant every done, it in run {
        _rest.has(done) or wages.is_topped_up(done, runs[..at], it)
      }

      invariant every it: Shift {
        are_totals(
          totals.get(it) else Totals {},
          runs[..if _rest.has(it) { at } else { at + 1 }],
          it,
        )
      }

      was = totals.get(shift) else Totals {}
      earned = was.earned + pay.earned.units
      paid = was.paid + pay.earned.units + pay.top_up.units
      minimum = max(was.minimum, pay.minimum.units)
      if paid != max(earned, minimum) { return false }
      totals[shift] = Totals { earned, paid, minimum }
    }
  }

  true
}

spec fn are_totals(totals: Totals, runs: [DayPays], shift: Shift) -> Bool {
  limit = runs.size * (1 << 64)
  totals.earned == wages.all_earned(runs, shift)
    and totals.paid == wages.all_paid(runs, shift)
    and totals.minimum == wages.kept_minimum(runs, shift)
    and -limit <= totals.earned <= limit
    and -limit <= totals.paid <= limit
}

// Each run carries every debt forward, so the latest has them all.
pub fn debts_after(runs: [Run]) -> Debts { runs.last()?.debts else Debts() }

pub spec fn debts_match(runs: [Run]) -> Bool {
  every at, run in runs {
    debts.are_due(run.debts, debts_after(runs[..at]), run.days, runs.map(it => it.days)[..at])
  }
}

fn check_debts(runs: [Run]) -> Bool {
  claim result == debts_match(runs)

  days = runs.map(it => it.days)
  every at, run in runs {
    debts.check(run.debts, debts_after(runs[..at]), run.days, days[..at])
  }
}
