// How the page reads the numbers that are typed or scanned at the desk, in plain or Bengali digits.
import ./rules/ticket { TicketId }
import ./rules/units { Number, Pieces }

const bengali_digits = ["০", "১", "২", "৩", "৪", "৫", "৬", "৭", "৮", "৯"]

pub fn with_plain_digits(typed: Str) -> Text {
  var plain: Text = typed
  for digit, bengali in bengali_digits { plain = plain.replace(bengali, "{digit}") }
  plain
}

pub fn is_digits_and_dashes(typed: Str) -> Bool {
  not typed.is_empty() and with_plain_digits(typed).bytes.all(it => it is '0'..='9' | '-')
}

pub fn read_number(typed: Str) -> Number? { Number.of(try typed.parse_digits(10)) }

// The dash between them may be any sign that's on a number pad, or a space.
pub fn read_numbers(typed: Str) -> List<Number?> {
  spaced = with_plain_digits(typed).replace("-", " ").replace("/", " ").replace(".", " ")
  spaced.words().list().map(it => read_number(it))
}

pub fn read_ticket(typed: Str) -> TicketId? {
  [bundle, operation] = read_numbers(typed) else return none
  TicketId { bundle: try bundle, operation: try operation }
}

// A comma may only mark the thousands.
pub fn read_pieces(typed: Str) -> Pieces? {
  plain = with_plain_digits(typed.trim())
  count = try plain.replace(",", "").to_int()
  if plain.has(',') and plain != count.with_commas() { return none }
  Pieces.of(count)
}

test "a ticket number reads however it's typed, but two run together don't" {
  for typed in ["1014-06", " 1014 6", "1014/6", "1014.06", "১০১৪-০৬"] {
    expect read_ticket(typed) == TicketId { bundle: 1014, operation: 6 }
  }

  for typed in ["", "1014", "1014-", "1014-0", "1014-061015-02", "a-1"] {
    expect read_ticket(typed) is none
  }
}

test "a count of pieces is a whole number from 1 to 9,999" {
  expect [" 5 ", "০৫", "1,000", "9999"].map(it => read_pieces(it) else 0) == [5, 5, 1000, 9999]
  for typed in ["0", "-5", "10000", "1o", "1,5", "1.5", "51-01"] {
    expect read_pieces(typed) is none
  }
}
