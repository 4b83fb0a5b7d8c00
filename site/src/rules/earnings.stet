// What each day earns from its claims, and so what a run pays for it.
import time { Date }
import ./bundle { Bundle }
import ./schedule { Schedule }
import ./ticket { Entry, Ticket }
import ./units { Number, Price }
import ./wages { DayPays, Earning, Shift }

// In poisha, for all of a shift's claims that one run paid or amended.
pub spec fn earned(bundles: Map<Number, Bundle>, run: Int, shift: Shift) -> Int {
  bundles.values().sum(bundle => bundle.earned(run, shift))
}

pub spec fn all_entries(bundles: [Bundle]) -> [Entry] {
  bundles.flat_map(bundle => bundle.all_entries())
}

pub fn entries_of(bundles: Map<Number, Bundle>) -> List<Entry> {
  claim result == all_entries(bundles.values())
  claim every entry: Entry {
    result.has(entry) == any _, bundle in bundles { bundle.has_entry(entry) }
  }

  bundles.values().flat_map(bundle => bundle.entries())
}

// Adding up one long list of claims is the same as adding them up a bundle at a time.
pub proof fn sum_by_bundles(bundles: [Bundle], run: Int, shift: Shift) {
  claim all_entries(bundles).sum(it => it.earned(run, shift))
    == bundles.sum(it => it.earned(run, shift))

  if bundles.last() is some(last) {
    sum_by_bundles(bundles[..bundles.size - 1], run, shift)
    sum_by_tickets(last.tickets.values(), run, shift)
  }
}

proof fn sum_by_tickets(tickets: [Ticket], run: Int, shift: Shift) {
  claim tickets.flat_map(it => it.entries).sum(it => it.earned(run, shift))
    == tickets.sum(it => it.earned(run, shift))

  if tickets.size > 0 { sum_by_tickets(tickets[..tickets.size - 1], run, shift) }
}

// What the run numbered `run` pays for each day, once it has been marked on the claims.
pub fn days_to_pay(
  bundles: Map<Number, Bundle>,
  present: Set<Shift>,
  earlier: [DayPays],
  minimums: Schedule<Price>,
  through: Date,
  run: Int,
) -> DayPays {
  proved require every _, bundle in bundles { is_paid_up_to(bundle, run, through) }
  claim every shift: Shift {
    wages.earned_in(result, shift).units == earned(bundles, run, shift)
  }

  claim every shift, _ in result {
    is_worked(bundles, present, shift) or is_amended(bundles, run, shift)
  }

  claim every shift, pay in result {
    is_emptied = not is_worked(bundles, present, shift)
    pay.minimum.units == wages.minimum_for(shift, earlier, minimums, is_emptied)
      and wages.is_topped_up(shift, earlier, pay)
      and (not is_emptied or pay.earned <= 0)
  }

  claim every shift: Shift {
    is_emptied = not is_worked(bundles, present, shift)
    if (shift.day <= through and not is_emptied) or is_amended(bundles, run, shift) {
      wages.is_paid_in_full(
        shift,
        earlier,
        result,
        wages.minimum_for(shift, earlier, minimums, is_emptied),
      )
    }
  }

  entries = entries_of(bundles)
  prove every shift: Shift {
    entries.sum(it => it.earned(run, shift)) == earned(bundles, run, shift)
  } by {
    sum_by_bundles(bundles.values(), run, shift)
  }

  prove every shift: Shift {
    if not is_worked(bundles, present, shift) { entries.sum(it => it.earned(run, shift)) <= 0 }
  } by {
    sum_le(entries, it => it.earned(run, shift), _ => 0)
  }

  emptied = emptied_days(entries, present, run)
  wages.pay_days(up_to(entries, present, through, run), earlier, minimums, emptied: emptied)
}

// A day is worked if it's ticked, or has a claim that's allowed any pieces, even one that's held.
pub spec fn is_worked(bundles: Map<Number, Bundle>, present: Set<Shift>, shift: Shift) -> Bool {
  present.has(shift) or any entry: Entry {
    (any _, bundle in bundles { bundle.has_entry(entry) })
      and entry.shift() == shift
      and entry.allowed > 0
  }
}

pub spec fn is_amended(bundles: Map<Number, Bundle>, run: Int, shift: Shift) -> Bool {
  any entry: Entry {
    (any _, bundle in bundles { bundle.has_entry(entry) })
      and entry.shift() == shift
      and entry.is_amended_in(run)
  }
}

pub spec fn is_paid_up_to(bundle: Bundle, run: Int, through: Date) -> Bool {
  every _, ticket in bundle.tickets {
    every entry in ticket.entries { is_paid_in_time(entry, run, through) }
  }
}

// The run paid it only up to the day `through`, and nothing if it has no pieces.
pub spec fn is_paid_in_time(entry: Entry, run: Int, through: Date) -> Bool {
  (entry.payment?.run != run or (entry.day <= through and entry.first_pieces() == entry.allowed))
    and (entry.allowed > 0 or entry.earned(run, entry.shift()) <= 0)
}

// The days that this run's corrections have left with no pieces, unless they're ticked.
fn emptied_days(entries: [Entry], present: Set<Shift>, run: Int) -> Set<Shift> {
  claim every shift: Shift {
    result.has(shift)
      == (entries.any(it => it.shift() == shift and it.is_amended_in(run))
        and not present.has(shift)
        and not entries.any(it => it.shift() == shift and it.allowed > 0))
  }

  var found = Set<Shift>()
  for entry in entries {
    if entry.is_amended_in(run) and not present.has(entry.shift()) { found.add(entry.shift()) }
  }

  for entry in entries {
    if not entry.is_rejected() { found.swap_remove(entry.shift()) }
  }

  found
}

// An earning for each claim that isn't rejected, and for each tick, up to the day `through`, and
// for each claim that the run amends.
fn up_to(entries: [Entry], present: Set<Shift>, through: Date, run: Int) -> List<Earning> {
  proved require every entry in entries { is_paid_in_time(entry, run, through) }
  claim every shift: Shift {
    result.any(it => it.shift == shift)
      == (entries.any(it => it.shift() == shift and it.is_amended_in(run))
        or (shift.day <= through
          and (present.has(shift) or entries.any(it => it.shift() == shift and it.allowed > 0))))
  }

  claim every shift: Shift {
    wages.total_for(result, shift) == entries.sum(it => it.earned(run, shift))
  }

  var found = List<Earning>()
  for entry in entries {
    if (entry.day > through or entry.is_rejected()) and not entry.is_amended_in(run) { continue }
    found.push(Earning { shift: entry.shift(), amount: entry.pay_in(run) })
  }

  for shift in present {
    if shift.day <= through { found.push(Earning { shift, amount: 0 }) }
  }

  found
}
