// A backup and the browser's own copy are read in the same way, and refused if they're damaged.
import json
import ./helpers { amena, bilkis, hand_in, march, ticket, workshop }
import ./register { Register, Worker }
import ./wages { Shift }

// With a minimum of 100, the first run pays Amena 72 + 28, and tops up the idle Chaya. The second
// pays Amena's late ticket, as 48 - 28. Bilkis's two claims are unpaid.
fn two_runs() -> Register {
  var register = workshop()
  register.add_worker(103, Worker { name: "Chaya" })
  register.set_minimum(march(1), 100)
  hand_in(edit register, amena, ticket(1, 3))
  register.mark_present(Shift { worker: 103, day: march(4) }, march(20))
  register.pay(march(5), march(20))
  hand_in(edit register, amena, ticket(1, 1))
  register.pay(march(5), march(20))
  hand_in(edit register, bilkis, ticket(2, 4), pieces: 10, day: 7)
  hand_in(edit register, bilkis, ticket(2, 4), pieces: 14, day: 8)
  register
}

fn expect_refused(register: Register, sound: Str, damaged: Str) {
  saved = json.encode(register)
  expect json.try_decode<Register>(saved) == register
  expect saved.split_text(sound).list().size == 2
  expect json.try_decode<Register>(saved.replace(sound, damaged)) is none
}

test "a payment in a run that doesn't exist" {
  expect_refused(two_runs(), `"run":2`, each(`"run":3`, `"run":0`, `"run":-1`))
}

test "more runs cleared out than there are" {
  expect_refused(two_runs(), `"cleared_runs":0`, each(`"cleared_runs":3`, `"cleared_runs":-1`))
}

test "a claim, a tick or a day's pay for an unknown worker" {
  expect_refused(two_runs(), `"id":5,"worker":102`, `"id":5,"worker":109`)
  expect_refused(two_runs(), `"present":[{"worker":103`, `"present":[{"worker":109`)
  expect_refused(
    two_runs(),
    `[{"worker":103,"day":"2027-03-04"},`,
    `[{"worker":109,"day":"2027-03-04"},`,
  )
}

test "a claim for an operation that its style doesn't have" {
  expect_refused(two_runs(), `"tickets":[[4,`, `"tickets":[[5,`)
}

test "an id that would be given out again, or that two claims share" {
  expect_refused(two_runs(), `"last_id":5`, `"last_id":4`)
  expect_refused(workshop(), `"last_id":1`, `"last_id":0`)
  expect_refused(two_runs(), `"id":5`, `"id":4`)
}
