// The record of a pay run, which never changes once it has been made.
import time { Date }
import ./debts { Debts }
import ./lines { Line }
import ./units { Taka }
import ./wages { DayPays }

// One payday. The claims that it paid carry its number, which is its place in the list, from 1.
// `held` is what it left out, as that stood then, so that its slips never change.
pub data Run { paid_on: Date, through: Date, days: DayPays, held: List<Line>, debts: Debts = Map() }

// The cash that was handed over.
pub fn Run.total(self) -> Taka {
  claim result.units == wages.paid_out(@days) + @debts.values().sum(it => it.poisha())

  @days.values().sum(it => it.total()) + @debts.values().sum(it => it.growth())
}
