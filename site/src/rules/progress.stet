// How far a bundle has got, and which of its steps must have been sewn because a later one was.
import ./bundle { Bundle }
import ./style { Style }
import ./ticket { Ticket }
import ./units { Number, Pieces }

pub table State | label: Str {
  open          | "Not started"
  started       | "Partly claimed"
  done          | "Done"
  unclaimed     | "Sewn but unclaimed"
  disputed      | "Disputed"
  overclaimed   | "Overclaimed"
}

// The step at the position `at` has been claimed for this many pieces.
pub data Evidence { at: Size, pieces: Int }

pub data Step {
  key operation: Number,
  name: Text,
  sewn: Int,
  // Pieces that must have been sewn, but that nobody has claimed and the clerk hasn't written off.
  missing: Int,
  evidence: Evidence?,
  state: State,
}

pub fn steps(bundle: Bundle, style: Style) -> List<Step> {
  size = bundle.label.pieces
  tickets = style.operations.map(it => bundle.ticket(it.number))

  // An overclaim can't show that more pieces were sewn than there are.
  evidence = find_evidence(style, tickets.map(it => min(it.sewn(), size)))
  List.filled_by(tickets.size, at => {
    (operation, ticket) = (style.operations[at], tickets[at])
    missing = max(0, (evidence[at]?.pieces else 0) - ticket.taken())
    Step {
      operation: operation.number,
      name: operation.name,
      sewn: ticket.sewn(),
      missing,
      evidence: evidence[at],
      state: state_of(ticket, size, missing),
    }
  })
}

fn state_of(ticket: Ticket, size: Pieces, missing: Int) -> State {
  if ticket.is_overclaimed(size) { return :overclaimed }
  if ticket.entries.any(it => it.dispute is not none) { return :disputed }
  if missing > 0 { return :unclaimed }
  if ticket.taken() >= size { return :done }
  if ticket.taken() > 0 { :started } else { :open }
}

// Whether the work of the step at `from` is needed for the one at `to`, directly or by way of
// others.
spec fn leads_to(style: Style, from: Int, to: Int) -> Bool {
  decreases max(0, style.operations.size - from)

  if not 0 <= from < style.operations.size { return false }
  next = style.step_after(from) else return false
  next == to or leads_to(style, next, to)
}

spec fn is_best_evidence(style: Style, sewn: [Int], at: Int, found: Evidence?) -> Bool {
  (if found is some(it) { leads_to(style, at, it.at) and sewn.get(it.at) == it.pieces })
    and every later in 0..sewn.size {
      if leads_to(style, at, later) { found is some(it) and sewn[later] <= it.pieces }
    }
}

// For each step, finds the one with the most pieces among all those that need it.
fn find_evidence(style: Style, sewn: [Int]) -> List<Evidence?> {
  require sewn.size == style.operations.size
  claim result.size == sewn.size
  claim every at, found in result { is_best_evidence(style, sewn, at, found) }

  var evidence = List<Evidence?>.filled(sewn.size, none)
  for at in reverse 0..sewn.size {
    // Going backward, the step that needs this one always has its answer already.
    invariant every done in at..sewn.size { is_best_evidence(style, sewn, done, evidence[done]) }

    next = style.step_after(at) else continue
    evidence[at] = if evidence[next] is some(further) and further.pieces > sewn[next] {
      further
    } else {
      Evidence { at: next, pieces: sewn[next] }
    }
  }

  evidence
}
