// How the page writes money, days and ticket numbers.
import time { Date }
import ./rules/bundle { Label }
import ./rules/lines { Line }
import ./rules/reduction { Reduction }
import ./rules/register { Register }
import ./rules/style { Style }
import ./rules/ticket { TicketId }
import ./rules/units { Number, Taka }

// Digits are grouped in lakhs and crores, as in 12,34,567.00.
pub fn amount(money: Taka) -> Text {
  poisha = money.units.abs()
  var grouped = "{poisha / 100 % 1000}", width = 3, rest = poisha / 100_000
  while rest > 0 {
    grouped = "{rest % 100},{grouped.pad_start(width, fill: '0')}"
    width += 3
    rest /= 100
  }

  "{if money < 0 { "−" } else { "" }}{grouped}.{(poisha % 100).zero_pad(2)}"
}

pub fn taka(money: Taka) -> Text { "Tk {amount(money)}" }

pub fn weekday(date: Date) -> Str {
  ["Mon", "Tue", "Wed", "Thu", "Fri", "Sat", "Sun"][date.weekday() - 1]
}

pub fn day(date: Date) -> Text {
  "{date.day} {time.month_names[date.month - 1].first_bytes(3)}"
}

pub fn full_day(date: Date) -> Text { "{day(date)} {date.year}" }

pub fn pieces(count: Int) -> Text { count.with_noun("piece", "pieces") }

pub fn ticket(id: TicketId) -> Text { "{id.bundle}-{id.operation.zero_pad(2)}" }

pub fn style(of: Style) -> Text { "{of.code} {of.name}" }

pub fn worker(register: Register, card: Number) -> Text {
  register.workers.get(card)?.name else "Card {card}"
}

pub fn card_and_name(register: Register, card: Number) -> Text { "{card} {worker(register, card)}" }

pub fn operation(register: Register, id: TicketId) -> Text {
  bundle = register.bundles.get(id.bundle) else return ""
  register.styles[bundle.style].operation(id.operation)?.name else "Operation {id.operation}"
}

pub fn work(register: Register, line: Line) -> Text {
  name = operation(register, line.ticket())
  if line.entry.work == :repair { "{name} (repair)" } else { name }
}

pub fn why_held(line: Line) -> Text {
  match line.status {
    :overclaimed => "more is claimed than the bundle has"
    :no_rate => "there's no rate for that day"
    else => line.entry.dispute else ""
  }
}

pub fn reduction(made: Reduction) -> Text {
  what = "{made.kind.label} on {full_day(made.day)}: {taka(made.amount)}"
  if made.reason.is_empty() { what } else { "{what} ({made.reason})" }
}

pub fn size_and_color(label: Label) -> Text {
  [label.size, label.color].filter(it => not it.is_empty()).join(" · ")
}

expect amount(0.05) == "0.05" and amount(999.99) == "999.99" and amount(-30) == "−30.00"
expect amount(1005) == "1,005.00" and amount(10_203_004.50) == "1,02,03,004.50"
