// How far a bundle has got, and which of its steps must have been sewn because a later one was.
import ./bundle { Bundle }
import ./style { Style }
import ./ticket { Ticket }
import ./units { Number, Pieces }

pub table State | label: Str {
  open          | "Not started"
  started       | "Partly claimed"
  done          | "Done"
  unclaimed     | "Sewn but unclaimed"
  disputed      | "Disputed"
  overclaimed   | "Overclaimed"
}

// The step at the position `at` has been claimed for this many pieces.
pub data Evidence { at: Size, pieces: Int }

pub data Step {
  key operation: Number,
  name: Text,
  sewn: Int,
  // Pieces that must have been sewn, but that nobody has claimed and the clerk hasn't written off.
  missing: Int,
  evidence: Evidence?,
  state: State,
}

pub fn steps(bundle: Bundle, style: Style) -> List<Step> {
  claim result.size == style.operations.size
  claim every at, step in result {
    step.operation == style.operations[at].number
      and step.sewn == ticket_at(bundle, style, at).sewn()
      and is_missing(bundle, style, at, step.missing)
  }

  // What's missing comes with the step that shows it.
  claim every at, step in result {
    step.missing == 0
      or (step.evidence is some(shown) and is_shown_by(bundle, style, at, step.missing, shown))
  }

  // Crediting or writing off what's missing never overclaims a ticket.
  claim every at, step in result {
    step.missing == 0 or taken_at(bundle, style, at) + step.missing <= bundle.label.pieces
  }

  claim every at, step in result {
    (step.state == :overclaimed) == (taken_at(bundle, style, at) > bundle.label.pieces)
      and (step.state == :done) == is_done(bundle, style, at)
  }

  size = bundle.label.pieces
  tickets = style.operations.map(it => bundle.ticket(it.number))

  // An overclaim can't show that more pieces were sewn than there are.
  evidence = find_evidence(style, tickets.map(it => min(it.sewn(), size)))
  List.filled_by(tickets.size, at => {
    (operation, ticket) = (style.operations[at], tickets[at])
    missing = max(0, (evidence[at]?.pieces else 0) - ticket.taken())
    Step {
      operation: operation.number,
      name: operation.name,
      sewn: ticket.sewn(),
      missing,
      evidence: evidence[at],
      state: state_of(ticket, size, missing),
    }
  })
}

spec fn ticket_at(bundle: Bundle, style: Style, at: Int) -> Ticket {
  if 0 <= at < style.operations.size {
    bundle.ticket(style.operations[at].number)
  } else {
    Ticket {}
  }
}

spec fn taken_at(bundle: Bundle, style: Style, at: Int) -> Int {
  ticket_at(bundle, style, at).sewn() + ticket_at(bundle, style, at).written_off
}

spec fn shown_at(bundle: Bundle, style: Style, at: Int) -> Int {
  min(ticket_at(bundle, style, at).sewn(), bundle.label.pieces)
}

// With this many pieces more, and no fewer, the step would keep up with every one that needs it.
pub spec fn is_missing(bundle: Bundle, style: Style, at: Int, pieces: Int) -> Bool {
  needed = taken_at(bundle, style, at) + pieces
  pieces >= 0
    and (every later in 0..style.operations.size {
      if leads_to(style, at, later) { shown_at(bundle, style, later) <= needed }
    })
    and (pieces == 0 or any later in 0..style.operations.size {
      leads_to(style, at, later) and shown_at(bundle, style, later) == needed
    })
}

pub spec fn is_shown_by(
  bundle: Bundle,
  style: Style,
  at: Int,
  missing: Int,
  shown: Evidence,
) -> Bool {
  shown.at < style.operations.size
    and leads_to(style, at, shown.at)
    and shown.pieces == shown_at(bundle, style, shown.at)
    and shown.pieces == taken_at(bundle, style, at) + missing
}

// Every piece is claimed or written off, just once, and nothing is in dispute.
pub spec fn is_done(bundle: Bundle, style: Style, at: Int) -> Bool {
  taken_at(bundle, style, at) == bundle.label.pieces
    and every entry in ticket_at(bundle, style, at).entries { entry.dispute is none }
}

fn state_of(ticket: Ticket, size: Pieces, missing: Int) -> State {
  if ticket.is_overclaimed(size) { return :overclaimed }
  if ticket.entries.any(it => it.dispute is not none) { return :disputed }
  if missing > 0 { return :unclaimed }
  if ticket.taken() >= size { return :done }
  if ticket.taken() > 0 { :started } else { :open }
}

// Whether the work of the step at `from` is needed for the one at `to`, directly or by way of
// others.
spec fn leads_to(style: Style, from: Int, to: Int) -> Bool {
  decreases max(0, style.operations.size - from)

  if not 0 <= from < style.operations.size { return false }
  next = style.step_after(from) else return false
  next == to or leads_to(style, next, to)
}

spec fn is_best_evidence(style: Style, sewn: [Int], at: Int, found: Evidence?) -> Bool {
  (if found is some(it) { leads_to(style, at, it.at) and sewn.get(it.at) == it.pieces })
    and every later in 0..sewn.size {
      if leads_to(style, at, later) { found is some(it) and sewn[later] <= it.pieces }
    }
}

// For each step, finds the one with the most pieces among all those that need it.
fn find_evidence(style: Style, sewn: [Int]) -> List<Evidence?> {
  require sewn.size == style.operations.size
  claim result.size == sewn.size
  claim every at, found in result { is_best_evidence(style, sewn, at, found) }

  var evidence = List<Evidence?>.filled(sewn.size, none)
  for at in reverse 0..sewn.size {
    // Going backward, the step that needs this one always has its answer already.
    invariant every done in at..sewn.size { is_best_evidence(style, sewn, done, evidence[done]) }

    next = style.step_after(at) else continue
    evidence[at] = if evidence[next] is some(further) and further.pieces > sewn[next] {
      further
    } else {
      Evidence { at: next, pieces: sewn[next] }
    }
  }

  evidence
}
