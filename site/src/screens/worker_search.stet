// Finds the workers who could be meant by what's typed in the desk's Worker field.
import text_search
import unicode
import ../reading { is_digits_and_dashes, read_number, with_plain_digits }
import ../rules/register { Register }
import ../rules/units { Number }
import ../words { card_and_name }

fn name_key(name: Str) -> Text { unicode.name_key(with_plain_digits(name)) }

// Everyone whose whole card number or name that is, or both, as the list writes them. A number is
// only ever a card. This is none for anything else, which may be part of a name.
pub fn whole_matches(register: Register, typed: Str) -> List<Number>? {
  wanted = name_key(typed)
  (first, rest) = wanted.cut(' ')
  if read_number(first) is some(card) and register.workers.get(card) is some(worker) {
    if rest is none or rest == name_key(worker.name)[..] { return [card] }
  }

  if is_digits_and_dashes(wanted) { return [] }
  named = register.workers.keys().filter(card => name_key(register.workers[card].name) == wanted)
  if named.is_empty() { none } else { named.sorted() }
}

// Whole matches come before those that only contain what was typed.
pub fn matching_workers(register: Register, typed: Str) -> List<Number> {
  (whole, wanted) = (whole_matches(register, typed) else [], with_plain_digits(typed.trim()))
  partial = register.workers.keys().filter(
    card => not whole.has(card) and text_search.contains(card_and_name(register, card), wanted)
  )
  found = whole + partial.sorted()
  found[..min(found.size, 50)]
}
