// A backup and the browser's own copy are read in the same way, and refused if they're damaged.
import json
import ./helpers {
  amena, bilkis, correct, hand_in, let_off, march, owing_48, repay, ticket, workshop,
}
import ./register { Register, Worker }
import ./wages { Shift }

// With a minimum of 100, the first run pays Amena 72 + 28, and tops up the idle Chaya. The second
// pays Amena's late ticket, as 48 - 28. Bilkis's two claims are unpaid.
fn two_runs() -> Register {
  var register = workshop()
  register.add_worker(103, Worker { name: "Chaya" })
  register.set_minimum(march(1), 100)
  hand_in(edit register, amena, ticket(1, 3))
  register.mark_present(Shift { worker: 103, day: march(4) }, march(20))
  register.pay(march(5), march(20))
  hand_in(edit register, amena, ticket(1, 1))
  register.pay(march(5), march(20))
  hand_in(edit register, bilkis, ticket(2, 4), pieces: 10, day: 7)
  hand_in(edit register, bilkis, ticket(2, 4), pieces: 14, day: 8)
  register
}

fn expect_refused(register: Register, sound: Str, damaged: Str) {
  saved = json.encode(register)
  expect json.try_decode<Register>(saved) == register
  expect saved.split_text(sound).list().size == 2
  expect json.try_decode<Register>(saved.replace(sound, damaged)) is none
}

test "a payment in a run that doesn't exist" {
  expect_refused(two_runs(), `"run":2`, each(`"run":3`, `"run":0`, `"run":-1`))
}

test "more runs cleared out than there are" {
  expect_refused(two_runs(), `"cleared_runs":0`, each(`"cleared_runs":3`, `"cleared_runs":-1`))
}

test "a claim, a tick or a day's pay for an unknown worker" {
  expect_refused(two_runs(), `"id":5,"worker":102`, `"id":5,"worker":109`)
  expect_refused(two_runs(), `"present":[{"worker":103`, `"present":[{"worker":109`)
  expect_refused(
    two_runs(),
    `[{"worker":103,"day":"2027-03-04"},`,
    `[{"worker":109,"day":"2027-03-04"},`,
  )
}

test "a claim for an operation that its style doesn't have" {
  expect_refused(two_runs(), `"tickets":[[4,`, `"tickets":[[5,`)
}

test "an id that would be given out again, or that two claims share" {
  expect_refused(two_runs(), `"last_id":5`, `"last_id":4`)
  expect_refused(workshop(), `"last_id":1`, `"last_id":0`)
  expect_refused(two_runs(), `"id":5`, `"id":4`)
}

test "a day's earnings that differ from its claims" {
  expect_refused(
    two_runs(),
    `"earned":72.00`,
    each(`"earned":72.01`, `"earned":71.99`, `"earned":-72.00`),
  )
  expect_refused(two_runs(), `"earned":0.00,"top_up":100.00`, `"earned":40.00,"top_up":60.00`)
}

test "a paid claim that has lost pieces or its payment, or moved to another worker, day or run" {
  paid = `"worker":101,"work":"sewing","day":"2027-03-05","claimed":24,"allowed":24,"payment":{"run":2,"rate":2.00}`
  expect_refused(
    two_runs(),
    paid,
    each(
      paid.replace(`"allowed":24`, `"allowed":23`),
      paid.replace(`,"payment":{"run":2,"rate":2.00}`, ""),
      paid.replace("101", "102"),
      paid.replace("03-05", "03-04"),
      paid.replace(`"run":2`, `"run":1`),
    ),
  )
}

test "a run whose bundles were cleared out may record more than its claims, but not less" {
  var register = workshop()
  for operation in 1..=4 { hand_in(edit register, amena, ticket(1, operation)) }
  hand_in(edit register, amena, ticket(2, 3))
  register.pay(march(5), march(20))
  hand_in(edit register, amena, ticket(2, 1))
  register.pay(march(5), march(20))
  register.clear_out()
  expect_refused(register, `"earned":258.00`, `"earned":71.00`)
  expect_refused(register, `"earned":48.00`, `"earned":49.00`)
  expect_refused(register, `"cleared_runs":1`, `"cleared_runs":0`)
}

test "a negative amount for a day, or any other top-up than the minimum called for" {
  huge = "92233720368547758.07"
  wrong = each("-73.00", "-28.00", "0.00", "28.01", huge, "-{huge}")
  expect_refused(two_runs(), `"top_up":28.00`, "\"top_up\":{wrong}")
}

test "a late ticket that isn't set against its day's top-up" {
  expect_refused(two_runs(), `"top_up":-28.00`, each(`"top_up":0.00`, `"top_up":-48.00`))
}

test "a debt that no correction explains" {
  debt = each(`"added":5.00`, `"before":5.00,"recovered":5.00`, `"recovered":-5.00`, "")
  expect_refused(two_runs(), `"debts":[]}]`, `"debts":[[101,{` + debt + "}]]}]")
}

test "a correction or a debt that doesn't add up" {
  var register = two_runs()
  correct(edit register, ticket(1, 3), 20)
  register.pay(march(5), march(20))
  correct(edit register, ticket(1, 3), 18)
  (sound, damaged) = each(
    (`"was":20,"now":18`, `"was":21,"now":18`),
    (`"was":24,"now":20`, `"was":23,"now":20`),
    (`"allowed":18`, `"allowed":19`),
    (`"run":3`, `"run":2`),
    (`"run":3`, `"run":4`),
    (`"now":{"pieces":20,"rate":3.00}`, `"now":{"pieces":20,"rate":2.00}`),
    (`"earned":-12.00`, `"earned":-11.00`),
    (`"added":12.00`, `"added":2.00`),
    (`"recovered":0.00`, `"recovered":12.00`),
    (`"before":0.00`, `"before":92233720368547758.07`),
    (`[[101,{"before":0.00,"reductions":[],"added":12.00,"recovered":0.00}]]`, "[]"),
  )
  expect_refused(register, sound, damaged)
}

test "more repaid or let off than was owed, a negative amount, or no reason for letting off" {
  var register = owing_48()
  repay(edit register, 10)
  let_off(edit register, 8.50)
  if each("waiting", "recorded") == "recorded" { register.pay(march(20), march(20)) }
  (sound, damaged) = each(
    (`"amount":10.00`, `"amount":39.51`),
    (`"amount":10.00`, `"amount":0.00`),
    (`"amount":10.00`, `"amount":-10.00`),
    (`"amount":10.00`, `"amount":92233720368547758.07`),
    (`"reason":"Illness"`, `"reason":" "`),
  )
  expect_refused(register, sound, damaged)
}

test "a repayment by someone who owed nothing, or that the next run's debt doesn't follow from" {
  var register = owing_48()
  repay(edit register, 10)
  expect_refused(
    register,
    `"reductions":[[101,`,
    each(`"reductions":[[102,`, `"reductions":[[109,`),
  )
  for _ in 0..2 { register.pay(march(20), march(20)) }
  expect_refused(register, `"amount":10.00`, `"amount":11.00`)
}
