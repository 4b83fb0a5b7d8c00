// The words in which the register's claims are written. None of them runs. Several say again what
// the code says, on purpose, so that a slip in one of the two is noticed.
part of register

// The register as a whole

spec fn keeps_payments(was: Register, now: Register) -> Bool {
  every number, bundle in was.bundles {
    now.cleared_bundles.has(number)
      or if now.bundles.get(number) is some(kept) {
        bundle.keeps_payments(kept)
      } else {
        not bundle.has_entries()
      }
  }
}

spec fn remembers_cleared_work(was: Register, now: Register) -> Bool {
  cleared.forgets_nothing(was.cleared_work, now.cleared_work)
    and every number, bundle in was.bundles {
      if now.cleared_bundles.has(number) { cleared.has_work_of(now.cleared_work, bundle) }
    }
}

spec fn is_day_worked(register: Register, shift: Shift) -> Bool {
  earnings.is_worked(register.bundles, register.present, shift)
}

spec fn has_entry(register: Register, entry: Entry) -> Bool {
  any _, bundle in register.bundles { bundle.has_entry(entry) }
}

// Whether the bundles' numbers are known to have got as far as this.
spec fn has_reached(register: Register, number: Int) -> Bool {
  (any other, _ in register.bundles { other >= number })
    or (any other in register.cleared_bundles { other >= number })
    or (register.highest_removed is some(other) and other >= number)
}

// Claims and corrections

spec fn ticket_in(register: Register, id: TicketId) -> Ticket {
  register.bundles.get(id.bundle)?.ticket(id.operation) else Ticket {}
}

spec fn has_same_other_tickets(was: Register, now: Register, id: TicketId) -> Bool {
  was.bundles.has(id.bundle)
    and now.bundles.has(id.bundle)
    and was.bundles[id.bundle].differs_only_in(now.bundles[id.bundle], id.operation)
    and every other: Number {
      other == id.bundle or now.bundles.get(other) == was.bundles.get(other)
    }
}

spec fn changes_only_ticket(was: Register, now: Register, id: TicketId) -> Bool {
  identical(now, Register { ..was, bundles: now.bundles }) and has_same_other_tickets(was, now, id)
}

spec fn is_acceptable(register: Register, handed: HandIn, today: Date) -> Bool {
  bundle = register.bundles.get(handed.ticket.bundle) else return false
  register.workers.has(handed.worker)
    and register.styles[bundle.style].operations.any(it => it.number == handed.ticket.operation)
    and bundle.label.cut_on <= handed.day
    and handed.day <= today
    and (handed.work == :sewing or handed.pieces <= bundle.label.pieces)
}

spec fn is_entered(was: Ticket, now: Ticket, handed: HandIn, id: Int) -> Bool {
  HandIn { worker, work, day, pieces, .. } = handed
  entry = now.entries.last() else return false
  is_repeat = any it in was.entries {
    it.worker == worker and it.work == work and it.day == day and it.claimed == pieces
  }

  now.entries == was.entries + [entry]
    and now.written_off == was.written_off
    and entry
      == Entry { id, worker, work, day, claimed: pieces, allowed: pieces, dispute: entry.dispute }
    and (entry.dispute is not none) == is_repeat
}

// Debts

spec fn owed_now(register: Register, worker: Number) -> Int {
  debts.owed_in(audit.debts_after(register.runs), worker)
    - reduction.poisha(reduction.of_worker(register.reductions, worker))
}

spec fn all_reductions(register: Register, worker: Number) -> [Reduction] {
  register.runs.flat_map(run => debts.debt_in(run.debts, worker).reductions)
    + reduction.of_worker(register.reductions, worker)
}

pub spec fn changes_only_reductions(was: Register, now: Register, worker: Number) -> Bool {
  identical(now, Register { ..was, reductions: now.reductions }) and every other: Number {
    other == worker or now.reductions.get(other) == was.reductions.get(other)
  }
}

// Pay runs

spec fn stands_paid(bundle: Bundle, style: Style) -> Bool {
  every operation, ticket in bundle.tickets {
    every entry in ticket.entries {
      entry.payment is none or entry.stands_paid_at(style.rate(operation, entry.work, entry.day))
    }
  }
}

spec fn has_minimum(register: Register, shift: Shift) -> Bool {
  wages.all_paid(register.runs.map(it => it.days), shift)
    >= (register.minimums.on(shift.day) else 0).units
}

// Clearing out

spec fn is_old(register: Register, number: Number) -> Bool {
  bundle = register.bundles.get(number) else return false
  is_finished_before(bundle, register.styles[bundle.style], register.runs.size)
}

spec fn is_finished_before(bundle: Bundle, style: Style, run: Int) -> Bool {
  bundle.has_entries()
    and (every at in 0..style.operations.size { progress.is_done(bundle, style, at) })
    and every operation, ticket in bundle.tickets {
      every entry in ticket.entries {
        entry.payment is not none
          and entry.last_run() < run
          and entry.stands_paid_at(style.rate(operation, entry.work, entry.day))
      }
    }
}

spec fn keeps_settings(was: Register, now: Register) -> Bool {
  identical(
    (now.workers, now.styles, now.minimums, now.runs),
    (was.workers, was.styles, was.minimums, was.runs),
  )
}
