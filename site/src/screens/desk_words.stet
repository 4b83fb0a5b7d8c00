// What the desk says of a ticket before it's entered.
import ../reading { read_ticket }
import ../rules/refusal
import ../rules/register { HandIn, Register }
import ../rules/units { Taka }
import ../words

pub fn why_no_ticket(register: Register, typed: Str) -> Text {
  if typed.is_blank() { return "Enter a ticket number." }
  if read_ticket(typed) is some(id) and register.was_cleared_out(id.bundle) {
    return refusal.explain(:cleared_out(id.bundle))
  }

  "There's no ticket “{typed.trim()}”."
}

pub data Forecast { text: Text, is_warning: Bool }

pub fn forecast(register: Register, handed: HandIn) -> Forecast? {
  bundle = try register.bundles.get(handed.ticket.bundle)
  bundle.label.check_fit(handed.work, handed.day, handed.pieces) catch why {
    return warning(refusal.explain(why))
  }

  left = bundle.label.pieces - bundle.ticket(handed.ticket.operation).taken()
  if handed.work == :sewing and handed.pieces > left {
    room = if left > 0 { "room for only {words.pieces(left)}" } else { "no pieces left" }
    return warning("This ticket has {room}. Entering it holds the ticket until you settle it.")
  }

  if register.is_repeat(handed) {
    return warning("The same claim has already been entered, so this one will be held.")
  }

  rate = register.styles[bundle.style].rate(handed.ticket.operation, handed.work, handed.day)
    else return warning("There's no rate for that day, so this will be held until there is.")
  pay = words.taka(Taka(rate) * handed.pieces)
  Forecast {
    text: "{words.pieces(handed.pieces)} at {words.taka(rate)} earns {pay}.",
    is_warning: false,
  }
}

fn warning(text: Str) -> Forecast { Forecast { text, is_warning: true } }
