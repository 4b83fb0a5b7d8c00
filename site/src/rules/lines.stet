// A line is a claim as it's listed or put on a slip: with its ticket, its rate and how it stands.
import ./amendment { Amendment }
import ./bundle { Bundle }
import ./earnings
import ./style { Style, Work }
import ./ticket { Entry, Payment, Ticket, TicketId }
import ./units { Number, Pieces, Price, Taka }

pub table Status | label: Str {
  due            | "To be paid"
  paid           | "Paid"
  overclaimed    | "Overclaimed"
  disputed       | "Disputed"
  no_rate        | "No rate"
}

pub data Line {
  bundle: Number,
  operation: Number,
  entry: Entry,
  rate: Price?,
  status: Status,
  // Only a slip's line has this, if its run amended a claim that an earlier one had paid.
  amendment: Amendment? = none,
}

pub fn Line.ticket(self) -> TicketId { TicketId { bundle: @bundle, operation: @operation } }

// What the claim comes to as it stands, or else the difference that the amendment made.
pub fn Line.amount(self) -> Taka {
  claim result.units == @poisha()

  @amendment?.difference() else (Taka(@rate else 0) * @entry.allowed)
}

pub spec fn Line.poisha(self) -> Int {
  if @amendment is some(it) { return it.difference().units }
  if @rate is some(rate) { @entry.allowed * rate.units } else { 0 }
}

pub fn Line.is_held(self) -> Bool { @status is :overclaimed | :disputed | :no_rate }

pub fn Line.is_pay_for(self, work: Work) -> Bool { @amendment is none and @entry.work == work }

// The line that this claim has on the run's slip, if any. Nothing that happens later changes it.
pub fn Line.on_slip_of(self, run: Int) -> Line? {
  claim (result is not none) == (@entry.payment?.run == run or @entry.is_amended_in(run))
  claim if result is some(line) and @entry.payment is some(paid) {
    line.ticket() == @ticket()
      and line.entry.was_first_paid_like(@entry)
      and line.entry.allowed == @entry.first_pieces()
      and line.rate == paid.rate
      and line.amendment == @entry.amendment_in(run)
  }

  paid = try @entry.payment
  if paid.run != run and not @entry.is_amended_in(run) { return none }
  payment = Payment { run: paid.run, rate: paid.rate }
  Line {
    ..self,
    entry: Entry { ..@entry, allowed: @entry.first_pieces(), payment },
    rate: paid.rate,
    amendment: @entry.amendment_in(run),
  }
}

// There's a line for every claim, and each line is a claim's own.
pub spec fn are_lines_of(
  bundles: Map<Number, Bundle>,
  styles: Map<Int, Style>,
  all: [Line],
) -> Bool {
  (every line in all { is_line_in(bundles, styles, line) })
    and every number, bundle in bundles { has_lines_of(number, bundle, all) }
}

spec fn is_line_in(bundles: Map<Number, Bundle>, styles: Map<Int, Style>, line: Line) -> Bool {
  bundles.get(line.bundle) is some(bundle)
    and styles.get(bundle.style) is some(style)
    and is_line_of(bundle, style, line)
}

spec fn is_line_of(bundle: Bundle, style: Style, line: Line) -> Bool {
  ticket = bundle.tickets.get(line.operation) else return false
  ticket.entries.has(line.entry)
    and line.rate == style.rate(line.operation, line.entry.work, line.entry.day)
    and line.status == status_of(line.entry, ticket, bundle.label.pieces, line.rate)
}

spec fn has_lines_of(number: Number, bundle: Bundle, all: [Line]) -> Bool {
  every operation, ticket in bundle.tickets {
    every entry in ticket.entries {
      any line in all {
        line.bundle == number and line.operation == operation and line.entry == entry
      }
    }
  }
}

pub fn of_bundles(bundles: Map<Number, Bundle>, styles: Map<Int, Style>) -> List<Line> {
  claim are_lines_of(bundles, styles, result)
  claim result.map(it => it.entry) == earnings.all_entries(bundles.values())

  var found = List<Line>()
  for number, bundle in bundles {
    // Without this, the proof takes a lucky search.
    invariant every line in found { is_line_in(bundles, styles, line) }

    found.append(of_bundle(number, bundle, styles[bundle.style]))
  }

  found
}

fn of_bundle(number: Number, bundle: Bundle, style: Style) -> List<Line> {
  claim every line in result { line.bundle == number and is_line_of(bundle, style, line) }
  claim has_lines_of(number, bundle, result)
  claim result.map(it => it.entry) == bundle.all_entries()

  var found = List<Line>()
  for operation, ticket in bundle.tickets {
    found.append(of_ticket(number, operation, ticket, bundle.label.pieces, style))
  }

  found
}

fn of_ticket(
  bundle: Number,
  operation: Number,
  ticket: Ticket,
  size: Pieces,
  style: Style,
) -> List<Line> {
  claim result.map(it => it.entry) == ticket.entries
  claim every line in result {
    line.bundle == bundle
      and line.operation == operation
      and line.rate == style.rate(operation, line.entry.work, line.entry.day)
      and line.status == status_of(line.entry, ticket, size, line.rate)
  }

  ticket.entries.map(entry => {
    rate = style.rate(operation, entry.work, entry.day)
    Line { bundle, operation, entry, rate, status: status_of(entry, ticket, size, rate) }
  })
}

fn status_of(entry: Entry, ticket: Ticket, size: Pieces, rate: Price?) -> Status {
  claim (result is :overclaimed | :disputed) == ticket.holds(entry, size)
  claim (result == :paid) == (entry.payment is not none)
  claim (result == :overclaimed)
    == (entry.payment is none
      and entry.work == :sewing
      and ticket.sewn() + ticket.written_off > size)
  claim (result == :due)
    == (entry.payment is none and not ticket.holds(entry, size) and rate is not none)

  if entry.payment is not none { return :paid }
  if entry.work == :sewing and ticket.is_overclaimed(size) { return :overclaimed }
  if entry.dispute is not none { return :disputed }
  if rate is none { :no_rate } else { :due }
}
