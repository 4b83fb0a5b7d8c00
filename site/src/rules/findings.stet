// What the clerk should look into before she pays.
import time { Date }
import ./groups
import ./lines { Line, Status }
import ./progress
import ./register { Register }
import ./ticket { TicketId }
import ./units { Number }

// A ticket, and those of its claims that are held for one reason.
pub data Hold { key ticket: TicketId, status: Status, lines: List<Line> }

// Pieces that nobody has claimed, although the ticket `shown_by` couldn't have been sewn without
// them.
pub data Gap { key ticket: TicketId, pieces: Int, shown_by: TicketId, shown_pieces: Int }

pub data Findings {
  overclaimed: List<Hold>,
  disputed: List<Hold>,
  without_rate: List<Hold>,
  gaps: List<Gap>,
}

pub fn Findings.count(self) -> Int {
  @overclaimed.size + @disputed.size + @without_rate.size + @gaps.size
}

// `all_lines` is the register's own, which the caller already has.
pub fn find(register: Register, all_lines: [Line]) -> Findings {
  // Every overclaimed ticket is listed, and no other.
  claim every id: TicketId {
    if is_overclaimed(register, id) { result.overclaimed.any(it => it.ticket == id) }
  }

  claim if lines.are_lines_of(register.bundles, register.styles, all_lines) {
    every hold in result.overclaimed { is_overclaimed(register, hold.ticket) }
  }

  // Every claim that's held is listed under its ticket and its reason.
  claim lists(result.overclaimed, all_lines, :overclaimed)
  claim lists(result.disputed, all_lines, :disputed)
  claim lists(result.without_rate, all_lines, :no_rate)

  // Every step with missing pieces is listed with their count, and nothing else is.
  claim every gap in result.gaps { is_gap(register, gap) }
  claim every number, _ in register.bundles { has_gaps_of(register, number, result.gaps) }

  Findings {
    overclaimed: holds(all_lines, :overclaimed, listed: overclaimed_tickets(register)),
    disputed: holds(all_lines, :disputed),
    without_rate: holds(all_lines, :no_rate),
    gaps: all_gaps(register),
  }
}

// A write-off that's left on an operation which has since been removed doesn't count.
spec fn is_overclaimed(register: Register, id: TicketId) -> Bool {
  bundle = register.bundles.get(id.bundle) else return false
  ticket = bundle.tickets.get(id.operation) else return false
  ticket.sewn() + ticket.written_off > bundle.label.pieces
    and (ticket.entries.size > 0
      or register.styles[bundle.style].operations.any(it => it.number == id.operation))
}

spec fn lists(found: [Hold], all_lines: [Line], status: Status) -> Bool {
  (every line in all_lines {
    line.status != status or found.any(it => it.ticket == line.ticket())
  })
    and every hold in found {
      hold.status == status
        and hold.lines
          == all_lines.filter(it => it.status == status).filter(it => it.ticket() == hold.ticket)
    }
}

// A write-off can overclaim a ticket that has no unpaid sewing to hold.
fn overclaimed_tickets(register: Register) -> List<TicketId> {
  claim every id: TicketId { result.has(id) == is_overclaimed(register, id) }

  var found = List<TicketId>()
  for number, bundle in register.bundles {
    invariant every id: TicketId {
      found.has(id) == (is_overclaimed(register, id) and not _rest.has(id.bundle))
    }

    spec earlier = found
    for operation, ticket in bundle.tickets {
      invariant every it: TicketId {
        found.has(it)
          == (earlier.has(it)
            or (it.bundle == number
              and is_overclaimed(register, it)
              and not _rest.has(it.operation)))
      }

      id = TicketId { bundle: number, operation }
      if ticket.is_overclaimed(bundle.label.pieces) and register.has_ticket(id) { found.push(id) }
    }
  }

  found
}

fn holds(all_lines: [Line], status: Status, listed: [TicketId] = []) -> List<Hold> {
  claim lists(result, all_lines, status)
  claim every id: TicketId {
    result.any(it => it.ticket == id)
      == (listed.has(id) or all_lines.any(it => it.status == status and it.ticket() == id))
  }

  by_ticket = groups.of(all_lines.filter(it => it.status == status), listed, it => it.ticket())
  found = by_ticket.map((ticket, held) => Hold { ticket, status, lines: held })
  prove every hold in found {
    hold.status == status and by_ticket.get(hold.ticket) == hold.lines
  }

  prove every ticket, _ in by_ticket { found.any(it => it.ticket == ticket) }
  found.sorted_by(it => (it.ticket.bundle, it.ticket.operation))
}

spec fn is_gap(register: Register, gap: Gap) -> Bool {
  bundle = register.bundles.get(gap.ticket.bundle) else return false
  style = register.styles[bundle.style]
  gap.pieces > 0 and any at, operation in style.operations {
    operation.number == gap.ticket.operation and progress.is_missing(bundle, style, at, gap.pieces)
  }
}

spec fn has_gaps_of(register: Register, number: Number, gaps: [Gap]) -> Bool {
  bundle = register.bundles.get(number) else return true
  style = register.styles[bundle.style]
  every at, operation in style.operations {
    progress.is_missing(bundle, style, at, 0)
      or gaps.any(it => it.ticket == TicketId { bundle: number, operation: operation.number })
  }
}

fn all_gaps(register: Register) -> List<Gap> {
  claim every gap in result { is_gap(register, gap) }
  claim every number, _ in register.bundles { has_gaps_of(register, number, result) }

  numbers = register.bundles.keys().sorted()
  var found = List<Gap>()
  for at, number in numbers {
    invariant every done in numbers[..at] { has_gaps_of(register, done, found) }

    found.append(gaps_in(register, number))
  }

  found
}

fn gaps_in(register: Register, number: Number) -> List<Gap> {
  proved require register.bundles.has(number)
  claim every gap in result { is_gap(register, gap) }
  claim has_gaps_of(register, number, result)

  bundle = register.bundles[number]
  steps = progress.steps(bundle, register.styles[bundle.style])
  steps.filter(it => it.missing > 0).filter_map(step => {
    evidence = try step.evidence
    Gap {
      ticket: TicketId { bundle: number, operation: step.operation },
      pieces: step.missing,
      shown_by: TicketId { bundle: number, operation: steps[evidence.at].operation },
      shown_pieces: evidence.pieces,
    }
  })
}

// Who has sewn the most of this operation on the style's bundles, and so is the first to ask.
pub fn usual_worker(register: Register, ticket: TicketId) -> Number? {
  style = (try register.bundles.get(ticket.bundle)).style
  var sewn = Map<Number, Int>()
  for _, bundle in register.bundles {
    if bundle.style != style { continue }
    for entry in bundle.ticket(ticket.operation).entries {
      sewn.get_or_insert(entry.worker, 0) += entry.sewn()
    }
  }

  (try sewn.into_list().filter(it => it.1 > 0).max_by(it => it.1)).0
}

// The last day on which a gap can have been sewn, which is when the step that shows it was.
pub fn latest_day(register: Register, gap: Gap) -> Date? {
  entries = (try register.bundles.get(gap.shown_by.bundle)).ticket(gap.shown_by.operation).entries
  entries.filter(it => it.sewn() > 0).map(it => it.day).max()
}
