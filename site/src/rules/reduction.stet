// What the clerk enters against a worker's debt: cash that she handed back, or an amount let off.
// The page's messages and a saved file call this an entry, but the code's Entry is a claim.
import time { Date }
import unicode
import ./units { Number, Taka }

pub table Kind | label: Str {
  repaid       | "Repaid in cash"
  let_off      | "Let off"
}

pub data Reduction { kind: Kind, day: Date, amount: Taka, reason: Text = "" }

// Each worker's that no run has shown yet, oldest first.
pub type Waiting = Map<Number, List<Reduction>>

pub fn of_worker(waiting: Waiting, worker: Number) -> List<Reduction> {
  waiting.get(worker) else []
}

pub fn total(reductions: [Reduction]) -> Taka {
  claim result.units == poisha(reductions)

  reductions.sum(it => it.amount)
}

// The same total in poisha, where it can't overflow.
pub spec fn poisha(reductions: [Reduction]) -> Int { reductions.sum(it => it.amount.units) }

// So is this, for a register as it was read.
pub fn wide_total(reductions: [Reduction]) -> i128 {
  claim result == poisha(reductions) and -(1 << 120) <= result <= 1 << 120

  reductions.sum(it => i128(it.amount.units))
}

pub fn Reduction.lacks_reason(self) -> Bool {
  @kind == :let_off and unicode.trim(@reason).is_empty()
}

pub fn are_sound(reductions: [Reduction]) -> Bool {
  reductions.all(it => it.amount > 0 and not it.lacks_reason())
}

// Whether they could all be entered against a debt of `owed` poisha.
pub fn fit(reductions: [Reduction], owed: i128) -> Bool {
  are_sound(reductions) and wide_total(reductions) <= owed
}
