// Reads what the clerk types at the desk, and says what entering it would do.
import text_search
import time { Date }
import unicode
import ../rules/refusal
import ../rules/register { HandIn, Register, TicketId }
import ../rules/units { Number, Pieces, Taka }
import ../words { with_plain_digits }

fn read_number(typed: Str) -> Number? { Number.of(try typed.parse_digits(10)) }

// The dash between them may be any sign that's on a number pad, or a space.
fn read_numbers(typed: Str) -> List<Number?> {
  spaced = with_plain_digits(typed).replace("-", " ").replace("/", " ").replace(".", " ")
  spaced.words().list().map(it => read_number(it))
}

pub fn read_ticket(typed: Str) -> TicketId? {
  [bundle, operation] = read_numbers(typed) else return none
  TicketId { bundle: try bundle, operation: try operation }
}

// Whether the keys are the day that the field made of them, and no more, in any browser's order. A
// short year could be the end of a scan.
pub fn is_just_the_day(keys: Str, shown: Date?) -> Bool {
  date = shown else return false
  [some(first), some(second), some(third)] = read_numbers(keys) else return false
  (year, month, day) = (date.year, date.month, date.day)
  year >= 1000
    and [(month, day, year), (day, month, year), (year, month, day)].has((first, second, third))
}

// Whether the keys have reached the last part of a date. Four digits are a year, or they fill the
// two parts that come before it.
pub fn ends_a_day(keys: Str, shown: Date?) -> Bool {
  plain = with_plain_digits(keys)
  is_just_the_day(keys, shown)
    or (plain.size >= 4 and plain.bytes[plain.size - 4..].all(it => it.is_digit()))
}

pub fn why_no_ticket(register: Register, typed: Str) -> Text {
  if typed.is_blank() { return "Enter a ticket number." }
  if read_ticket(typed) is some(id) and register.was_cleared_out(id.bundle) {
    return refusal.explain(:cleared_out(id.bundle))
  }

  "There's no ticket “{typed.trim()}”."
}

// A comma may only mark the thousands.
pub fn read_pieces(typed: Str) -> Pieces? {
  plain = with_plain_digits(typed.trim())
  count = try plain.replace(",", "").to_int()
  if plain.has(',') and plain != count.with_commas() { return none }
  Pieces.of(count)
}

pub fn card_and_name(register: Register, card: Number) -> Text {
  "{card} {words.worker(register, card)}"
}

fn name_key(name: Str) -> Text { unicode.name_key(with_plain_digits(name)) }

// Everyone whose whole card number or name that is, or both, as the list writes them. A number is
// only ever a card. This is none for anything else, which may be part of a name.
pub fn whole_matches(register: Register, typed: Str) -> List<Number>? {
  wanted = name_key(typed)
  (first, rest) = wanted.cut(' ')
  if read_number(first) is some(card) and register.workers.get(card) is some(worker) {
    if rest is none or rest == name_key(worker.name)[..] { return [card] }
  }

  if words.is_digits_and_dashes(wanted) { return [] }
  named = register.workers.keys().filter(card => name_key(register.workers[card].name) == wanted)
  if named.is_empty() { none } else { named.sorted() }
}

// Whole matches come before those that only contain what was typed.
pub fn matching_workers(register: Register, typed: Str) -> List<Number> {
  (whole, wanted) = (whole_matches(register, typed) else [], with_plain_digits(typed.trim()))
  partial = register.workers.keys().filter(
    card => not whole.has(card) and text_search.contains(card_and_name(register, card), wanted)
  )
  found = whole + partial.sorted()
  found[..min(found.size, 50)]
}

pub data Forecast { text: Text, is_warning: Bool }

pub fn forecast(register: Register, handed: HandIn) -> Forecast? {
  bundle = try register.bundles.get(handed.ticket.bundle)
  bundle.label.check_fit(handed.work, handed.day, handed.pieces) catch why {
    return warning(refusal.explain(why))
  }

  left = bundle.label.pieces - bundle.ticket(handed.ticket.operation).taken()
  if handed.work == :sewing and handed.pieces > left {
    room = if left > 0 { "room for only {words.pieces(left)}" } else { "no pieces left" }
    return warning("This ticket has {room}. Entering it holds the ticket until you settle it.")
  }

  if register.is_repeat(handed) {
    return warning("The same claim has already been entered, so this one will be held.")
  }

  rate = register.styles[bundle.style].rate(handed.ticket.operation, handed.work, handed.day)
    else return warning("There's no rate for that day, so this will be held until there is.")
  pay = words.taka(Taka(rate) * handed.pieces)
  Forecast {
    text: "{words.pieces(handed.pieces)} at {words.taka(rate)} earns {pay}.",
    is_warning: false,
  }
}

fn warning(text: Str) -> Forecast { Forecast { text, is_warning: true } }

test "a ticket number reads however it's typed, but two run together don't" {
  for typed in ["1014-06", " 1014 6", "1014/6", "1014.06", "১০১৪-০৬"] {
    expect read_ticket(typed) == TicketId { bundle: 1014, operation: 6 }
  }

  for typed in ["", "1014", "1014-", "1014-0", "1014-061015-02", "a-1"] {
    expect read_ticket(typed) is none
  }
}

test "a day may be typed in any order, but not in part or with a scan on its end" {
  shown = Date.of(2027, 3, 5)
  for keys in ["03-05-2027", "5-3-2027", "2027-03-05", "3/5-2027", "০৫-০৩-২০২৭"] {
    expect is_just_the_day(keys, shown) and ends_a_day(keys, shown)
  }

  for keys in ["", "03-05", "03-05-20271-01", "03-051-02", "2027-03"] {
    expect not is_just_the_day(keys, shown) and not ends_a_day(keys, shown)
  }

  expect not is_just_the_day("03-06-2027", shown)
  expect not is_just_the_day("03-5-02", Date.of(2, 3, 5))
  expect not is_just_the_day("02-30-2027", none)
}

test "a count of pieces is a whole number from 1 to 9,999" {
  expect [" 5 ", "০৫", "1,000", "9999"].map(it => read_pieces(it) else 0) == [5, 5, 1000, 9999]
  for typed in ["0", "-5", "10000", "1o", "1,5", "1.5", "51-01"] {
    expect read_pieces(typed) is none
  }
}
