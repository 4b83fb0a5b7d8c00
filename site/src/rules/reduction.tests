import ./helpers { amena, bilkis, correct, hand_in, let_off, march, owing_48, pay, repay, ticket }
import ./losses

fn repaid(amount: Taka) -> Reduction { Reduction { kind: :repaid, day: march(20), amount } }

test "the amount is from a poisha up to what's owed, and letting off needs a reason" {
  var register = owing_48()
  expect repay(edit register, each(0, -5, 48.01)) fails :not_owed
  expect repay(edit register, 0.01, worker: each(bilkis, 109)) fails :not_owed
  expect let_off(edit register, 10, reason: each("", " \u{a0}")) fails :no_reason_to_let_off
  repay(edit register, 0.01)
  expect let_off(edit register, 48) fails :not_owed
  let_off(edit register, 47.99)
  expect register.owed_by(amena) == 0
}

test "a correction that's still waiting can't be repaid yet" {
  var register = owing_48()
  hand_in(edit register, amena, ticket(1, 3))
  expect pay(edit register) == (24, 0)
  correct(edit register, ticket(1, 3), 0)
  expect repay(edit register, 1) fails :not_owed
}

test "the next run recovers only what's left, and canceling it puts its reductions back to wait" {
  var register = owing_48()
  repay(edit register, 20)
  hand_in(edit register, amena, ticket(1, 2))
  expect pay(edit register, through: 5) == (8, 0)
  expect register.remove_reduction(amena, 0, repaid(20)) fails :already_on_slip
  register.cancel_run(3)
  expect register.owed_by(amena) == 28
  register.remove_reduction(amena, 0, repaid(20))
  expect pay(edit register) == (0, 12)
}

test "only the reduction that was seen is removed, even among its like" {
  var register = owing_48()
  for amount in [Taka(5), 7, 5] { repay(edit register, amount) }
  expect register.remove_reduction(amena, each(-1, 1, 3), repaid(5)) fails :already_on_slip
  register.remove_reduction(amena, 0, repaid(5))
  expect register.reductions[amena] == [repaid(7), repaid(5)]
  register.remove_reduction(amena, 1, repaid(5))
  register.remove_reduction(amena, 0, repaid(7))
  expect register == owing_48()
}

test "a run isn't canceled while that would leave less than nothing owed" {
  var register = owing_48()
  repay(edit register, 20)
  expect register.cancel_run(2) fails :debt_reduced(101)

  // Run 3 pays for a repair and recovers it, and run 4 adds it back.
  hand_in(edit register, amena, ticket(1, 1), work: :repair)
  expect pay(edit register) == (0, 16)
  repay(edit register, 6)
  correct(edit register, ticket(1, 1), 0, work: :repair)
  expect pay(edit register) == (0, 22)
  repay(edit register, 10)
  repay(edit register, 0.01)
  expect register.cancel_run(4) fails :debt_reduced(101)
  register.remove_reduction(amena, 1, repaid(0.01))
  register.cancel_run(4)
  expect register.owed_by(amena) == 0 and register.reductions[amena] == [repaid(6), repaid(10)]
}

test "a waiting reduction loses no run, but the run that shows it can be lost" {
  var register = owing_48(), other = owing_48()
  let_off(edit register, 8)
  expect losses.lost_runs(register, other) == [] and losses.lost_runs(other, register) == []
  repay(edit other, 8)
  expect pay(edit register) == pay(edit other) and losses.lost_runs(register, other) == [3]
}
