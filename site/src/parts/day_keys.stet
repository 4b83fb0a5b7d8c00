// Tells a day that was typed in a date's field from a scan that landed there, by the keys pressed.
import time { Date }
import ../reading { read_numbers, with_plain_digits }

// Whether the keys are the day that the field made of them, and no more, in any browser's order. A
// short year could be the end of a scan.
pub fn is_just_the_day(keys: Str, shown: Date?) -> Bool {
  date = shown else return false
  [some(first), some(second), some(third)] = read_numbers(keys) else return false
  (year, month, day) = (date.year, date.month, date.day)
  year >= 1000
    and [(month, day, year), (day, month, year), (year, month, day)].has((first, second, third))
}

// Whether the keys have reached the last part of a date. Four digits are a year, or they fill the
// two parts that come before it.
pub fn ends_a_day(keys: Str, shown: Date?) -> Bool {
  plain = with_plain_digits(keys)
  is_just_the_day(keys, shown)
    or (plain.size >= 4 and plain.bytes[plain.size - 4..].all(it => it.is_digit()))
}

test "a day may be typed in any order, but not in part or with a scan on its end" {
  shown = Date.of(2027, 3, 5)
  for keys in ["03-05-2027", "5-3-2027", "2027-03-05", "3/5-2027", "০৫-০৩-২০২৭"] {
    expect is_just_the_day(keys, shown) and ends_a_day(keys, shown)
  }

  for keys in ["", "03-05", "03-05-20271-01", "03-051-02", "2027-03"] {
    expect not is_just_the_day(keys, shown) and not ends_a_day(keys, shown)
  }

  expect not is_just_the_day("03-06-2027", shown)
  expect not is_just_the_day("03-5-02", Date.of(2, 3, 5))
  expect not is_just_the_day("02-30-2027", none)
}
