// Which pay runs would be lost, if one register were put in the place of another.
import ./bundle { Bundle }
import ./register { Register }
import ./ticket { Entry }
import ./units { Number }

// The numbers of the runs that `now` doesn't have just as `was` recorded them.
pub fn lost_runs(was: Register, now: Register) -> List<Int> {
  claim every run: Int {
    result.has(run) == (1 <= run <= was.runs.size and not has_same_run(was, now, run))
  }

  // If none is lost, no claim that was paid can be paid again.
  claim if result.is_empty() {
    every number, bundle in was.bundles {
      every operation, ticket in bundle.tickets {
        every entry in ticket.entries {
          if entry.payment is some(paid) { keeps_claim(now, number, operation, entry, paid.run) }
        }
      }
    }
  }

  (missing, added) = (runs_with_claims_missing(was, now), runs_with_claims_missing(now, was))
  var lost = List<Int>()
  for at, run in was.runs {
    invariant every it: Int {
      lost.has(it) == (1 <= it <= at and not has_same_run(was, now, it))
    }

    if now.runs.get(at) != run or missing.has(at + 1) or added.has(at + 1) { lost.push(at + 1) }
  }

  prove every number, bundle in was.bundles {
    every operation, ticket in bundle.tickets {
      every entry in ticket.entries {
        if entry.payment is some(paid) {
          keeps_claim(now, number, operation, entry, paid.run) or lost.has(paid.run)
        }
      }
    }
  } by {
    unkept_claims_lose_runs(was, now, number, bundle)
  }

  lost
}

proof fn unkept_claims_lose_runs(was: Register, now: Register, number: Number, bundle: Bundle) {
  require was.bundles.has(number) and identical(was.bundles[number], bundle)

  claim every operation, ticket in bundle.tickets {
    every entry in ticket.entries {
      if entry.payment is some(paid) {
        1 <= paid.run <= was.runs.size
          and (keeps_claim(now, number, operation, entry, paid.run)
            or has_claim_missing(was, now, paid.run))
      }
    }
  }

  prove every _, ticket in bundle.tickets {
    every entry in ticket.entries { entry.has_runs_up_to(was.runs.size) }
  }
}

// Two runs can have the same record and yet have paid different tickets, so the claims count too.
spec fn has_same_run(was: Register, now: Register, run: Int) -> Bool {
  now.runs.get(run - 1) == was.runs.get(run - 1)
    and not has_claim_missing(was, now, run)
    and not has_claim_missing(now, was, run)
}

spec fn has_claim_missing(from: Register, other: Register, run: Int) -> Bool {
  any number, bundle in from.bundles { lacks_claim(other, number, bundle, run) }
}

spec fn lacks_claim(register: Register, number: Number, bundle: Bundle, run: Int) -> Bool {
  any operation, ticket in bundle.tickets {
    lacks_entry(register, number, operation, ticket.entries, run)
  }
}

spec fn lacks_entry(
  register: Register,
  number: Number,
  operation: Number,
  entries: [Entry],
  run: Int,
) -> Bool {
  any entry in entries {
    (entry.payment?.run == run or entry.is_amended_in(run))
      and not keeps_claim(register, number, operation, entry, run)
  }
}

// Clearing out loses no run, since its record stays and its tickets are refused.
fn keeps_claim(
  register: Register,
  number: Number,
  operation: Number,
  entry: Entry,
  run: Int,
) -> Bool {
  claim result
    == (register.was_cleared_out(number) or any other, it in register.bundles {
      other == number
        and it.tickets.get(operation) is some(ticket)
        and ticket.entries.any(kept => is_alike_in(kept, entry, run))
    })

  bundle = register.bundles.get(number) else return register.was_cleared_out(number)
  bundle.ticket(operation).entries.any(it => is_alike_in(it, entry, run))
}

// What's still waiting makes no difference to a run, and nor does what a later one took in.
fn is_alike_in(entry: Entry, other: Entry, run: Int) -> Bool {
  entry.was_first_paid_like(other) and entry.amendment_in(run) == other.amendment_in(run)
}

fn runs_with_claims_missing(from: Register, other: Register) -> Set<Int> {
  claim every run: Int { result.has(run) == has_claim_missing(from, other, run) }

  var runs = Set<Int>()
  for number, bundle in from.bundles {
    invariant every run: Int {
      runs.has(run) == any done, it in from.bundles {
        not _rest.has(done) and lacks_claim(other, done, it, run)
      }
    }

    note_missing(edit runs, other, number, bundle)
  }

  runs
}

fn note_missing(edit runs: Set<Int>, other: Register, number: Number, bundle: Bundle) {
  claim every run: Int {
    runs.has(run) == ((old runs).has(run) or lacks_claim(other, number, bundle, run))
  }

  // This is asked after every scan, which leaves all but one bundle alone.
  if other.bundles.get(number) == bundle { return }
  for operation, ticket in bundle.tickets {
    invariant every run: Int {
      runs.has(run)
        == ((old runs).has(run) or any done, it in bundle.tickets {
          not _rest.has(done) and lacks_entry(other, number, done, it.entries, run)
        })
    }

    spec earlier = runs
    for at, entry in ticket.entries {
      invariant every run: Int {
        runs.has(run)
          == (earlier.has(run) or lacks_entry(other, number, operation, ticket.entries[..at], run))
      }

      spec so_far = runs
      own = entry.runs()
      for next, run in own {
        invariant every it: Int {
          runs.has(it)
            == (so_far.has(it)
              or (own[..next].has(it) and not keeps_claim(other, number, operation, entry, it)))
        }

        if not keeps_claim(other, number, operation, entry, run) { runs.add(run) }
      }
    }
  }
}
