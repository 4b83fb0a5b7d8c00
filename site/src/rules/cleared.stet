// What's remembered of the claims on bundles that were cleared out, so that no rate can be
// backdated over them.
import time { Date }
import ./bundle { Bundle }
import ./style { Style, Work }
import ./units { Number }

pub data Job { style: Int, operation: Number, work: Work }

// The days on which each job was done.
pub type ClearedWork = Map<Job, Set<Date>>

pub spec fn has(cleared: ClearedWork, job: Job, day: Date) -> Bool {
  cleared.get(job) is some(days) and days.has(day)
}

pub spec fn has_work_of(cleared: ClearedWork, bundle: Bundle) -> Bool {
  every operation, ticket in bundle.tickets {
    every entry in ticket.entries {
      has(cleared, Job { style: bundle.style, operation, work: entry.work }, entry.day)
    }
  }
}

pub spec fn forgets_nothing(was: ClearedWork, now: ClearedWork) -> Bool {
  every job: Job, day: Date {
    if has(was, job, day) { has(now, job, day) }
  }
}

pub fn remember(edit cleared: ClearedWork, bundle: Bundle) {
  claim has_work_of(cleared, bundle) and forgets_nothing(old cleared, cleared)

  for operation, ticket in bundle.tickets {
    for entry in ticket.entries {
      job = Job { style: bundle.style, operation, work: entry.work }
      cleared.get_or_insert(job, Set()).add(entry.day)
    }
  }
}

// Whether the style `id` still gives that work the same rates. An operation that's removed takes
// its rates with it.
pub fn keeps_rates(cleared: ClearedWork, id: Int, was: Style, now: Style) -> Bool {
  claim result == every job: Job, day: Date {
    if job.style == id and has(cleared, job, day) and now.operation(job.operation) is not none {
      now.rate(job.operation, job.work, day) == was.rate(job.operation, job.work, day)
    }
  }

  cleared.all((job, days) => {
    if job.style != id or now.operation(job.operation) is none { return true }
    days.all(
      day => now.rate(job.operation, job.work, day) == was.rate(job.operation, job.work, day)
    )
  })
}
