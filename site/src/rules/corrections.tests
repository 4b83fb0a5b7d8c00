// Corrections after payday, as the register's runs record them.
import json
import ./amendment { Correction }
import ./bundle { Label }
import ./helpers {
  amena, bilkis, claim_of, correct, hand_in, march, pay, shirt, shirt_id, ticket, workshop,
}
import ./register { Raise, Register, correct_in_favor_of }
import ./style { Work }
import ./units { Pieces, Price, Taka }
import ./wages { Shift }

// Amena has been paid for all of ticket 1-01, on March 5.
fn paid_once(work: Work = :sewing) -> Register {
  var register = workshop()
  hand_in(edit register, amena, ticket(1, 1), work: work)
  pay(edit register)
  register
}

fn withdraw(edit register: Register, was: Pieces, now: Pieces, work: Work = :sewing) {
  id = claim_of(register, amena, ticket(1, 1), work: work).id
  register.withdraw_correction(ticket(1, 1), id, Correction { was, now, reason: "Miscounted" })
}

test "a correction needs a paid claim, fewer pieces and a reason" {
  var register = paid_once()
  hand_in(edit register, amena, ticket(1, 2))
  expect correct(edit register, ticket(1, 1), each(24, 25, -1)) fails :not_fewer
  expect correct(edit register, ticket(1, 1), 0, reason: each("", " \u{a0}")) fails :no_reason
  expect correct(edit register, ticket(1, 2), 0) fails :not_paid
}

test "the next run takes a correction in, whatever day it pays up to, and can be canceled" {
  var register = paid_once()
  correct(edit register, ticket(1, 1), 18)
  waiting = copy register
  expect pay(edit register, through: 1) == (0, 12)
  expect withdraw(edit register, 24, 18) fails :not_waiting
  register.cancel_run(2)
  expect register == waiting
  withdraw(edit register, 24, 18)
  expect register == paid_once()
}

test "corrections that wait together are withdrawn latest first" {
  var register = paid_once()
  correct(edit register, ticket(1, 1), 18)
  pay(edit register)
  correct(edit register, ticket(1, 1), 12)
  register.cancel_run(2)
  expect withdraw(edit register, 24, 18) fails :not_waiting
  withdraw(edit register, 18, 12)
  withdraw(edit register, 24, 18)
  expect register == paid_once()
}

test "a correction isn't withdrawn if its sewing or repair would no longer fit the bundle" {
  work = each(Work.sewing, Work.repair)
  var register = paid_once(work: work)
  correct(edit register, ticket(1, 1), 12, work: work)
  register.relabel(1, Label { pieces: 23, cut_on: march(1) })
  expect withdraw(edit register, 24, 12, work: work) fails :would_overpay
}

test "the named worker gets the same work on the same day, and keeps it after a withdrawal" {
  work = each(Work.sewing, Work.repair)
  var register = paid_once(work: work)
  (on, id) = (ticket(1, 1), register.entries()[0].id)
  expect correct_in_favor_of(
    edit register,
    amena,
    on,
    id,
    18,
    "Miscounted",
    march(20),
  ) fails :same_worker
  expect correct_in_favor_of(edit register, 999, on, id, 18, "Miscounted", march(20)) fails :gone
  expect register == paid_once(work: work)

  correct_in_favor_of(edit register, bilkis, on, id, 18, "Miscounted", march(20))
  withdraw(edit register, 24, 18, work: work)
  named = claim_of(register, bilkis, on, work: work)
  expect (named.day, named.allowed) == (march(5), 6) and named.dispute is none
  expect pay(edit register).0 == if work == :sewing { 0 } else { 3 }
}

test "a day with no pieces left is topped up to a new minimum only once it's ticked" {
  var register = paid_once()
  register.set_minimum(march(1), 100)
  correct(edit register, ticket(1, 1), 0)
  expect pay(edit register) == (0, 0) and pay(edit register) == (0, 0)
  register.mark_present(Shift { worker: amena, day: march(5) }, march(20))
  expect pay(edit register) == (52, 0)
}

test "a bundle is kept until a run after the one that takes its correction in, and the debt stays" {
  var register = workshop()
  for operation in 1..=4 { hand_in(edit register, amena, ticket(1, operation)) }
  hand_in(edit register, amena, ticket(1, 1), pieces: 10, work: :repair)
  for _ in 0..2 { pay(edit register) }
  expect register.old_bundles() == [1]
  correct(edit register, ticket(1, 1), 0, work: :repair)
  for _ in 0..2 {
    expect register.old_bundles().is_empty()
    pay(edit register)
  }

  register.clear_out()
  expect not register.bundles.has(1) and register.owed_by(amena) == 5
  expect json.try_decode<Register>(json.encode(register)) == register
  register.cancel_run(4)
  expect register.cancel_run(3) fails :gone
}

// Sets the rate of a collar from March 1, and returns what the clerk would be asked about.
fn set_rate(edit register: Register, rate: Price) -> ignorable Raise {
  var style = shirt()
  style.enter_rate(1, march(1), rate, none)
  raise = register.raise_by(shirt_id, style)
  register.revise_style(shirt_id, style)
  raise
}

test "arrears are paid though another claim holds the ticket, and wait again if that's canceled" {
  var register = paid_once()
  hand_in(edit register, bilkis, ticket(1, 1))
  expect set_rate(edit register, 2.50) == Raise { claims: 1, difference: 12 }
  expect pay(edit register, through: 1) == (12, 0) and pay(edit register) == (0, 0)
  expect set_rate(edit register, 2.25) fails :changes_paid_rate
  for run in [3, 2] { register.cancel_run(run) }
  expect set_rate(edit register, 2.25) == Raise {}
  expect set_rate(edit register, 2.30) == Raise { claims: 1, difference: 1.20 }
  expect pay(edit register) == (7.20, 0)
}

test "a claim with no pieces left has no arrears" {
  var register = paid_once()
  correct(edit register, ticket(1, 1), 0)
  pay(edit register)
  expect set_rate(edit register, 3) == Raise {}
  expect pay(edit register) == (0, 48) and not register.entries()[0].is_amended_in(3)
}
