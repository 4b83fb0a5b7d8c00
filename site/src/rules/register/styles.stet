// The styles, and what a change to one may do to work that has been paid.
part of register

pub fn Register.add_style(edit self, style: Style) -> ignorable Int {
  id = @new_id()
  if @styles.has(id) { fail Refusal.code_taken }
  @check_code(id, style.code)
  @styles[id] = style
  id
}

// Every change to a style comes through here, so none can lower what has been paid or lose a claim.
pub fn Register.revise_style(edit self, id: Int, style: Style) {
  claim if succeeds { identical(@styles[id], style) } else { identical(self, old self) }

  if not @styles.has(id) { fail Refusal.gone }
  @check_code(id, style.code)
  bundles = @bundles.values().filter(it => it.style == id)
  if not bundles.all(it => it.fits(style)) { fail Refusal.in_use }
  if not bundles.all(it => it.is_covered_by(style)) { fail Refusal.changes_paid_rate }
  if not cleared.keeps_rates(@cleared_work, id, @styles[id], style) {
    fail Refusal.changes_paid_rate
  }

  @styles[id] = style
}

// The paid claims that a change to a style would raise, and by how much before top-ups.
pub data Raise { claims: Int = 0, difference: Taka = 0 }

pub fn Register.raise_by(self, id: Int, style: Style) -> Raise {
  var raise = Raise {}
  present = @styles.get(id) else return raise
  for operation in present.operations {
    if style.operation(operation.number)?.rates == operation.rates { continue }
    for _, bundle in @bundles {
      if bundle.style != id { continue }
      for entry in bundle.ticket(operation.number).entries {
        if entry.payment is none or entry.is_rejected() { continue }
        was = present.rate(operation.number, entry.work, entry.day) else continue
        now = style.rate(operation.number, entry.work, entry.day) else continue
        if now <= was { continue }
        raise.claims += 1
        raise.difference += (Taka(now) - was) * entry.allowed
      }
    }
  }

  raise
}

fn Register.check_code(self, id: Int, code: Str) {
  key = unicode.name_key(code)
  if @styles.any((other, it) => other != id and unicode.name_key(it.code) == key) {
    fail Refusal.code_taken
  }
}

pub fn Register.remove_style(edit self, id: Int) {
  if @bundles.any((_, it) => it.style == id) { fail Refusal.in_use }
  _ = @styles.swap_remove(id)
}
