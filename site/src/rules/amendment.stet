// What can happen to a claim after it has been paid: the clerk corrects its pieces, or raises its
// rate, and the next run takes that in as an amendment.
import ./units { Count, Pieces, Price, Taka }

pub data Terms { pieces: Count, rate: Price }

pub data Correction { was: Pieces, now: Count, reason: Text }

pub data Amendment { run: Int, was: Terms, now: Terms, corrections: List<Correction> }

pub fn Terms.amount(self) -> Taka {
  claim result.units == @pieces * @rate.units

  Taka(@rate) * @pieces
}

pub fn Amendment.difference(self) -> Taka {
  claim result.units == @now.pieces * @now.rate.units - @was.pieces * @was.rate.units

  @now.amount() - @was.amount()
}

// What a claim had before these corrections, which left it with `pieces`.
pub fn pieces_before(corrections: [Correction], pieces: Count) -> Count {
  if corrections.is_empty() { pieces } else { corrections[0].was }
}

// Each one lowers what the one before it left, and the last leaves `pieces`.
pub fn lead_down_to(corrections: [Correction], pieces: Count, claimed: Pieces) -> Bool {
  every at, it in corrections {
    it.now < it.was <= claimed
      and it.now == if at + 1 < corrections.size { corrections[at + 1].was } else { pieces }
  }
}

pub proof fn differences_add_up(amendments: [Amendment]) {
  require amendments.size > 0
  require every at in 1..amendments.size { amendments[at].was == amendments[at - 1].now }

  claim amendments.sum(it => it.difference().units)
    == amendments[amendments.size - 1].now.amount().units - amendments[0].was.amount().units

  if amendments.size > 1 { differences_add_up(amendments[..amendments.size - 1]) }
}
