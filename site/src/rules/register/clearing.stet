// Clearing out old bundles, to make room.
part of register

pub fn Register.was_cleared_out(self, bundle: Number) -> Bool { @cleared_bundles.has(bundle) }

// The bundles that are finished, and were paid in full before the latest run, with every correction
// and all arrears.
pub fn Register.old_bundles(self) -> List<Number> {
  claim every number: Number { result.has(number) == is_old(self, number) }

  @bundles.keys().filter(number => {
    bundle = @bundles[number]
    can_be_cleared(bundle, @styles[bundle.style], @runs.size)
  })
}

fn can_be_cleared(bundle: Bundle, style: Style, latest_run: Int) -> Bool {
  claim result == is_finished_before(bundle, style, latest_run)

  bundle.has_entries()
    and progress.steps(bundle, style).all(it => it.state == :done)
    and bundle.tickets.all((operation, ticket) => ticket.entries.all(it => {
      it.stands_paid_at(style.rate(operation, it.work, it.day)) and it.last_run() < latest_run
    }))
}

// What each day has paid is kept, so a ticket that turns up late is still set against its top-up.
pub fn Register.clear_out(edit self) {
  // Just the old bundles go, and the others are left as they were.
  claim every number: Number {
    if is_old(old self, number) {
      @cleared_bundles.has(number)
    } else {
      identical(@bundles.get(number), (old @bundles).get(number))
    }
  }

  // The same days count as worked, and the latest run keeps its slips.
  claim every shift: Shift { is_day_worked(self, shift) == is_day_worked(old self, shift) }
  claim @cleared_runs == old @cleared_runs or old @cleared_runs < @cleared_runs < @runs.size
  claim keeps_settings(old self, self)

  numbers = @old_bundles()
  for at, number in numbers {
    invariant every other: Number {
      if numbers[..at].has(other) {
        @cleared_bundles.has(other)
      } else {
        identical(@bundles.get(other), (old @bundles).get(other))
      }
    }

    invariant every shift: Shift { is_day_worked(self, shift) == is_day_worked(old self, shift) }
    invariant @cleared_runs == old @cleared_runs or old @cleared_runs < @cleared_runs < @runs.size
    invariant keeps_settings(old self, self)

    prove is_old(old self, number)
    @clear_out_bundle(number)
  }
}

fn Register.clear_out_bundle(edit self, number: Number) {
  proved require is_old(self, number) or not @bundles.has(number)
  claim every shift: Shift { is_day_worked(self, shift) == is_day_worked(old self, shift) }
  claim every other: Number {
    other == number or identical(@bundles.get(other), (old @bundles).get(other))
  }

  claim if (old @bundles).has(number) { @cleared_bundles.has(number) }
  claim @cleared_runs == old @cleared_runs or old @cleared_runs < @cleared_runs < @runs.size
  claim keeps_settings(old self, self)

  bundle = @bundles.swap_remove(number) else return
  @cleared_bundles.add(number)
  cleared.remember(edit @cleared_work, bundle)
  entries = bundle.entries()
  prove every entry: Entry {
    has_entry(old self, entry) == (has_entry(self, entry) or entries.has(entry))
  }

  prove is_known(bundle, @workers, @last_id, @runs.size)
  prove every entry in entries {
    @workers.has(entry.worker) and entry.has_runs_up_to(@runs.size)
  }

  for at, entry in entries {
    invariant every shift: Shift {
      @present.has(shift)
        == ((old @present).has(shift)
          or entries[..at].any(it => it.shift() == shift and it.allowed > 0))
    }

    invariant every done in entries[..at] { done.last_run() <= @cleared_runs }
    invariant every shift: Shift {
      @cleared_amended.has(shift)
        == ((old @cleared_amended).has(shift)
          or entries[..at].any(it => it.shift() == shift and it.is_amended()))
    }

    if not entry.is_rejected() { @present.add(entry.shift()) }
    if entry.is_amended() { @cleared_amended.add(entry.shift()) }
    @cleared_runs = max(@cleared_runs, entry.last_run())
  }

  prove every shift: Shift {
    earnings.is_worked(@bundles, @present, shift)
      == earnings.is_worked(old @bundles, old @present, shift)
  } by {
    ticks_stand_for_claims(old @bundles, old @present, @bundles, @present, entries, shift)
  }

  prove every run: Int, shift: Shift {
    if run > @cleared_runs { bundle.earned(run, shift) == 0 }
  } by {
    earns_nothing_in(bundle, run, shift)
  }

  prove every run: Int, shift: Shift {
    if not @cleared_amended.has(shift) { bundle.earned(run, shift) >= 0 }
  } by {
    earns_no_less_than_nothing(bundle, run, shift)
  }

  prove every run: Int, shift: Shift {
    earnings.earned(old @bundles, run, shift)
      == earnings.earned(@bundles, run, shift) + bundle.earned(run, shift)
  }

  prove audit.earnings_match(@bundles, @runs, @cleared_runs, @cleared_amended)
}
