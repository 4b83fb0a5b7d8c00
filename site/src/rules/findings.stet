// What the clerk should look into before she pays.
import time { Date }
import ./lines { Line, Status }
import ./progress
import ./register { Register, TicketId }
import ./units { Number }

// A ticket, and those of its claims that are held for one reason.
pub data Hold { key ticket: TicketId, status: Status, lines: List<Line> }

// Pieces that nobody has claimed, although the ticket `shown_by` couldn't have been sewn without
// them.
pub data Gap { key ticket: TicketId, pieces: Int, shown_by: TicketId, shown_pieces: Int }

pub data Findings {
  overclaimed: List<Hold>,
  disputed: List<Hold>,
  without_rate: List<Hold>,
  gaps: List<Gap>,
}

pub fn Findings.count(self) -> Int {
  @overclaimed.size + @disputed.size + @without_rate.size + @gaps.size
}

// `all_lines` is the register's own, which the caller already has.
pub fn find(register: Register, all_lines: [Line]) -> Findings {
  Findings {
    overclaimed: holds(all_lines, :overclaimed, listed: overclaimed_tickets(register)),
    disputed: holds(all_lines, :disputed),
    without_rate: holds(all_lines, :no_rate),
    gaps: register.bundles.keys().sorted().flat_map(number => gaps_in(register, number)),
  }
}

// A write-off can overclaim a ticket that has no unpaid sewing to hold.
fn overclaimed_tickets(register: Register) -> List<TicketId> {
  var found = List<TicketId>()
  for number, bundle in register.bundles {
    for operation, ticket in bundle.tickets {
      id = TicketId { bundle: number, operation }
      if ticket.is_overclaimed(bundle.label.pieces) and register.has_ticket(id) { found.push(id) }
    }
  }

  found
}

fn holds(all_lines: [Line], status: Status, listed: [TicketId] = []) -> List<Hold> {
  var by_ticket = Map.of(listed, ticket => (ticket, List<Line>()))
  for line in all_lines {
    if line.status == status { by_ticket.get_or_insert(line.ticket(), []).push(line) }
  }

  by_ticket
    .map((ticket, held) => Hold { ticket, status, lines: held })
    .sorted_by(it => (it.ticket.bundle, it.ticket.operation))
}

fn gaps_in(register: Register, number: Number) -> List<Gap> {
  bundle = register.bundles[number]
  steps = progress.steps(bundle, register.styles[bundle.style])
  steps.filter(it => it.missing > 0).filter_map(step => {
    evidence = try step.evidence
    Gap {
      ticket: TicketId { bundle: number, operation: step.operation },
      pieces: step.missing,
      shown_by: TicketId { bundle: number, operation: steps[evidence.at].operation },
      shown_pieces: evidence.pieces,
    }
  })
}

// Who has sewn the most of this operation on the style's bundles, and so is the first to ask.
pub fn usual_worker(register: Register, ticket: TicketId) -> Number? {
  style = (try register.bundles.get(ticket.bundle)).style
  var sewn = Map<Number, Int>()
  for _, bundle in register.bundles {
    if bundle.style != style { continue }
    for entry in bundle.ticket(ticket.operation).entries {
      sewn.get_or_insert(entry.worker, 0) += entry.sewn()
    }
  }

  (try sewn.into_list().filter(it => it.1 > 0).max_by(it => it.1)).0
}

// The last day on which a gap can have been sewn, which is when the step that shows it was.
pub fn latest_day(register: Register, gap: Gap) -> Date? {
  entries = (try register.bundles.get(gap.shown_by.bundle)).ticket(gap.shown_by.operation).entries
  entries.filter(it => it.sewn() > 0).map(it => it.day).max()
}
