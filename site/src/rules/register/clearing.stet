// Clearing out old bundles, to make room.
part of register

pub fn Register.was_cleared_out(self, bundle: Number) -> Bool { @cleared_bundles.has(bundle) }

// The bundles that are finished, and were paid in full before the latest run, with every correction
// and all arrears.
pub fn Register.old_bundles(self) -> List<Number> {
  claim every number: Number { result.has(number) == is_old(self, number) }

  @bundles.keys().filter(number => {
    bundle = @bundles[number]
    can_be_cleared(bundle, @styles[bundle.style], @runs.size)
  })
}

fn can_be_cleared(bundle: Bundle, style: Style, latest_run: Int) -> Bool {
  claim result == is_finished_before(bundle, style, latest_run)

  bundle.has_entries()
    and progress.steps(bundle, style).all(it => it.state == :done)
    and bundle.tickets.all((operation, ticket) => ticket.entries.all(it => {
      it.stands_paid_at(style.rate(operation, it.work, it.day)) and it.last_run() < latest_run
    }))
}

// What each day has paid is kept, so a ticket that turns up late is still set against its top-up.
pub fn Register.clear_out(edit self) {
  // Just the old bundles go, and the others are left as they were.
  claim every number: Number {
    if is_old(old self, number) {
      @cleared_bundles.has(number)
    } else {
      identical(@bundles.get(number), (old @bundles).get(number))
    }
  }

  // The same days count as worked, and the latest run keeps its slips.
  claim every shift: Shift { is_day_worked(self, shift) == is_day_worked(old self, shift) }
  claim @cleared_runs == old @cleared_runs or old @cleared_runs < @cleared_runs < @runs.size
  claim keeps_settings(old self, self)

  numbers = @old_bundles()
  for at, number in numbers {
    invariant every other: Number {
      if numbers[..at].has(other) {
        @cleared_bundles.has(other)
      } else {
        identical(@bundles.get(other), (old @bundles).get(other))
      }
    }

    invariant every shift: Shift { is_day_worked(self, shift) == is_day_worked(old self, shift) }
    invariant @cleared_runs == old @cleared_runs or old @cleared_runs < @cleared_runs < @runs.size
    invariant keeps_settings(old self, self)

    prove is_old(old self, number)
    @clear_out_bundle(number)
  }
}

fn Register.clear_out_bundle(edit self, number: Number) {
  proved require is_old(self, number) or not @bundles.has(number)
  claim every shift: Shift { is_day_worked(self, shift) == is_day_worked(old self, shift) }
  claim every other: Number {
    other == number or identical(@bundles.get(other), (old @bundles).get(other))
  }

  claim if (old @bundles).has(number) { @cleared_bundles.has(number) }
  claim @cleared_runs == old @cleared_runs or old @cleared_runs < @cleared_runs < @runs.size
  claim keeps_settings(old self, self)

  bundle = @bundles.swap_remove(number) else return
  @cleared_bundles.add(number)
  cleared.remember(edit @cleared_work, bundle)
  entries = bundle.entries()
  note_days(entries, edit @present, edit @cleared_amended, edit @cleared_runs)

  proof old_entries_are_known(old self, number, entries)
  proof same_days_are_worked(old self, number, @bundles, @present, entries)
  proof earnings_still_match(old self, number, @bundles, @cleared_runs, @cleared_amended)
}

// A day that those claims show as worked becomes a tick. The days on which they were amended are
// noted too, and so is the last run that had any of them on a slip.
fn note_days(
  entries: [Entry],
  edit present: Set<Shift>,
  edit amended: Set<Shift>,
  edit last_run: Int,
) {
  claim every shift: Shift {
    present.has(shift)
      == ((old present).has(shift) or entries.any(it => it.shift() == shift and it.allowed > 0))
  }

  claim every shift: Shift {
    amended.has(shift)
      == ((old amended).has(shift) or entries.any(it => it.shift() == shift and it.is_amended()))
  }

  claim last_run >= old last_run and entries.all(it => it.last_run() <= last_run)
  claim last_run == old last_run or entries.any(it => it.last_run() == last_run)

  for entry in entries {
    if not entry.is_rejected() { present.add(entry.shift()) }
    if entry.is_amended() { amended.add(entry.shift()) }
    last_run = max(last_run, entry.last_run())
  }
}
