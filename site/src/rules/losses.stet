// Which pay runs would be lost, if one register were put in the place of another.
import ./register { Register }
import ./ticket { Entry }
import ./units { Number }

// The numbers of the runs that `now` doesn't have just as `was` recorded them.
pub fn lost_runs(was: Register, now: Register) -> List<Int> {
  claim every run: Int {
    result.has(run) == (1 <= run <= was.runs.size and not has_same_run(was, now, run))
  }

  // If none is lost, no claim that was paid can be paid again.
  claim if result.is_empty() {
    every number, bundle in was.bundles {
      every operation, ticket in bundle.tickets {
        every entry in ticket.entries {
          entry.payment is none or keeps_claim(now, number, operation, entry)
        }
      }
    }
  }

  (missing, added) = (runs_with_claims_missing(was, now), runs_with_claims_missing(now, was))
  var lost = List<Int>()
  for at, run in was.runs {
    if now.runs.get(at) != run or missing.has(at + 1) or added.has(at + 1) { lost.push(at + 1) }
  }

  lost
}

// Two runs can have the same record and yet have paid different tickets, so the claims count too.
spec fn has_same_run(was: Register, now: Register, run: Int) -> Bool {
  now.runs.get(run - 1) == was.runs.get(run - 1)
    and not has_claim_missing(was, now, run)
    and not has_claim_missing(now, was, run)
}

spec fn has_claim_missing(from: Register, other: Register, run: Int) -> Bool {
  any number, bundle in from.bundles {
    any operation, ticket in bundle.tickets {
      any entry in ticket.entries {
        entry.payment?.run == run and not keeps_claim(other, number, operation, entry)
      }
    }
  }
}

// Clearing out loses no run, since its record stays and its tickets are refused.
fn keeps_claim(register: Register, number: Number, operation: Number, entry: Entry) -> Bool {
  bundle = register.bundles.get(number) else return register.was_cleared_out(number)
  bundle.ticket(operation).entries.has(entry)
}

fn runs_with_claims_missing(from: Register, other: Register) -> Set<Int> {
  claim every run: Int { result.has(run) == has_claim_missing(from, other, run) }

  var runs = Set<Int>()
  for number, bundle in from.bundles {
    // This is asked after every scan, which leaves all but one bundle alone.
    if other.bundles.get(number) == bundle { continue }
    for operation, ticket in bundle.tickets {
      for entry in ticket.entries {
        paid = entry.payment else continue
        if not keeps_claim(other, number, operation, entry) { runs.add(paid.run) }
      }
    }
  }

  runs
}
