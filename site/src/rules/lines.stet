// A line is a claim as it's listed or put on a slip: with its ticket, its rate and how it stands.
import ./bundle { Bundle }
import ./register { TicketId }
import ./style { Style }
import ./ticket { Entry, Ticket }
import ./units { Number, Pieces, Price, Taka }

pub table Status | label: Str {
  due            | "To be paid"
  paid           | "Paid"
  overclaimed    | "Overclaimed"
  disputed       | "Disputed"
  no_rate        | "No rate"
}

pub data Line { bundle: Number, operation: Number, entry: Entry, rate: Price?, status: Status }

pub fn Line.ticket(self) -> TicketId { TicketId { bundle: @bundle, operation: @operation } }

// What the line has paid, or will pay as it stands.
pub fn Line.amount(self) -> Taka { Taka(@rate else 0) * @entry.allowed }

pub fn Line.is_held(self) -> Bool { @status is :overclaimed | :disputed | :no_rate }

pub fn of_bundles(bundles: Map<Number, Bundle>, styles: Map<Int, Style>) -> List<Line> {
  var found = List<Line>()
  for number, bundle in bundles {
    found.append(of_bundle(number, bundle, styles[bundle.style]))
  }

  found
}

fn of_bundle(number: Number, bundle: Bundle, style: Style) -> List<Line> {
  var found = List<Line>()
  for operation, ticket in bundle.tickets {
    for entry in ticket.entries {
      rate = style.rate(operation, entry.work, entry.day)
      status = status_of(entry, ticket, bundle.label.pieces, rate)
      found.push(Line { bundle: number, operation, entry, rate, status })
    }
  }

  found
}

fn status_of(entry: Entry, ticket: Ticket, size: Pieces, rate: Price?) -> Status {
  claim (result is :overclaimed | :disputed) == ticket.holds(entry, size)

  if entry.payment is not none { return :paid }
  if entry.work == :sewing and ticket.is_overclaimed(size) { return :overclaimed }
  if entry.dispute is not none { return :disputed }
  if rate is none { :no_rate } else { :due }
}
