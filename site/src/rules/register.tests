import ./helpers { amena, bilkis, hand_in, march, shirt, shirt_id, ticket, workshop }
import ./style { Rate }
import ./units { Taka }

test "cards, style codes and bundle numbers are each used once" {
  var register = workshop()
  label = Label { pieces: 10, cut_on: march(1) }
  expect register.add_worker(amena, Worker { name: "Other" }) fails :card_taken
  expect register.add_style(Style("sh-1", "Other")) fails :code_taken
  register.cut_bundles(6, 1, shirt_id, label)
  expect register.cut_bundles(4, 3, shirt_id, label) fails :bundle_number_taken
  expect register.cut_bundles(999_999, 2, shirt_id, label) fails :out_of_bundle_numbers
  expect register.bundles.keys() == [1, 2, 3, 6]
}

test "a claim needs a real worker, a real ticket and a day that has come" {
  var register = workshop()
  expect hand_in(edit register, 999, ticket(1, 1)) fails :gone
  expect hand_in(edit register, amena, ticket(4, 1)) fails :gone
  expect hand_in(edit register, amena, ticket(1, 5)) fails :gone
  expect hand_in(edit register, amena, ticket(1, 1), day: 21) fails :in_future
  expect register.entries().is_empty()
}

test "an exact repeat is put in dispute, even though it fits in the bundle" {
  var register = workshop()
  hand_in(edit register, amena, ticket(1, 1), pieces: 6)
  hand_in(edit register, bilkis, ticket(1, 1), pieces: 6)
  hand_in(edit register, amena, ticket(1, 1), pieces: 6, day: 6)
  hand_in(edit register, amena, ticket(1, 1), pieces: 6, work: :repair)
  hand_in(edit register, amena, ticket(1, 1), pieces: 6)
  expect register.entries().map(it => it.dispute is not none) == [false, false, false, false, true]
}

test "nothing that a claim refers to can be removed" {
  var register = workshop()
  hand_in(edit register, amena, ticket(1, 4))
  var shorter = shirt()
  shorter.remove_operation(4)
  expect register.remove_worker(amena) fails :in_use
  expect register.remove_bundle(1) fails :in_use
  expect register.remove_style(shirt_id) fails :in_use
  expect register.revise_style(shirt_id, shorter) fails :in_use

  register.remove_entry(ticket(1, 4), register.entries()[0].id)
  register.revise_style(shirt_id, shorter)
  register.remove_worker(amena)
  for number in 1..=3 { register.remove_bundle(number) }
  register.remove_style(shirt_id)
  expect register.styles.is_empty() and register.workers.keys() == [bilkis]
}

fn totals(register: Register) -> List<(Int, Int, Taka)> {
  run = register.runs.last() else panic("nothing has been paid")
  run.days.map((shift, pay) => (Int(shift.worker), Int(shift.day.day), pay.total())).sorted()
}

test "a run tops up a disputed day and an idle one, and the next pays only what's still owed" {
  var register = workshop()
  register.set_minimum(march(1), 50)
  hand_in(edit register, amena, ticket(1, 3))
  hand_in(edit register, bilkis, ticket(1, 3))
  register.mark_present(Shift { worker: bilkis, day: march(6) }, march(20))
  register.pay(march(6), march(20))
  expect totals(register) == [(101, 5, 50), (102, 5, 50), (102, 6, 50)]
  expect register.runs[0].held.map(it => it.status) == [:overclaimed, :overclaimed]
  expect register.mark_absent(Shift { worker: bilkis, day: march(6) }) fails :already_paid

  register.settle(ticket(1, 3), [Ruling { id: register.entries()[1].id, allowed: 0 }])
  register.pay(march(6), march(20))
  expect totals(register) == [(101, 5, 22)]
}

test "a rate can't be lowered under paid work until its run is canceled" {
  var register = workshop()
  hand_in(edit register, amena, ticket(1, 3), day: 5)
  before = copy register
  register.pay(march(5), march(20))
  var raised = shirt()
  raised.set_rate(3, march(6), Rate { sewing: 4, repair: 1 })
  register.revise_style(shirt_id, raised)
  var lowered = copy raised, unpriced = copy raised
  lowered.set_rate(3, march(5), Rate { sewing: 2.99, repair: 1 })
  unpriced.remove_rate(3, march(1))
  expect register.revise_style(shirt_id, each(lowered, unpriced)) fails :changes_paid_rate

  expect register.cancel_run(2) fails :gone
  register.cancel_run(1)
  expect register.bundles == before.bundles and register.runs.is_empty()
  register.revise_style(shirt_id, lowered)
  expect register.pay(march(21), march(20)) fails :in_future
  register.pay(march(5), march(20))
  expect totals(register) == [(101, 5, 71.76)]
}

test "clearing out takes only finished, paid bundles, and changes nothing that's paid afterward" {
  var register = workshop()
  register.set_minimum(march(1), 500)
  for operation in 1..=4 { hand_in(edit register, amena, ticket(3, operation)) }
  hand_in(edit register, bilkis, ticket(2, 1))
  register.pay(march(5), march(20))
  expect register.old_bundles().is_empty()
  for operation in 1..=4 { hand_in(edit register, bilkis, ticket(1, operation), day: 6) }
  register.pay(march(6), march(20))
  register.clear_out()
  expect register.bundles.keys().sorted() == [1, 2] and register.next_bundle_number() == 4
  expect register.cut_bundles(3, 1, shirt_id, Label {
    pieces: 24,
    cut_on: march(1),
  }) fails :bundle_number_taken

  register.set_minimum(march(1), 510)
  register.pay(march(6), march(20))
  expect totals(register) == [(101, 5, 10), (102, 5, 10), (102, 6, 10)]
  hand_in(edit register, amena, ticket(2, 2))
  register.pay(march(6), march(20))
  expect totals(register) == [(101, 5, 0)]

  for run in [4, 3, 2] { register.cancel_run(run) }
  expect register.cancel_run(1) fails :gone
}

test "clearing out a rejected claim doesn't make its day a day worked" {
  var register = workshop()
  for operation in 1..=4 { hand_in(edit register, amena, ticket(1, operation)) }
  hand_in(edit register, bilkis, ticket(1, 1), day: 6)
  register.settle(ticket(1, 1), [Ruling { id: register.entries()[1].id, allowed: 0 }])
  for _ in 0..2 { register.pay(march(6), march(20)) }
  register.clear_out()
  expect not register.bundles.has(1)

  register.set_minimum(march(1), 480)
  register.pay(march(6), march(20))
  expect totals(register) == [(101, 5, 294)]
}

test "a rate can't change under paid work after its bundle has been cleared out" {
  var register = workshop()
  for operation in 1..=4 { hand_in(edit register, amena, ticket(1, operation), day: 5) }
  for _ in 0..2 { register.pay(march(5), march(20)) }
  register.clear_out()
  register = json.decode<Register>(json.encode(register))
  expect not register.bundles.has(1)

  var raised = shirt(), unpriced = shirt()
  raised.set_rate(3, march(5), Rate { sewing: 4, repair: 1 })
  unpriced.remove_rate(3, march(1))
  expect register.revise_style(shirt_id, each(raised, unpriced)) fails :changes_paid_rate

  // No repair was paid, and nor was any later day.
  var allowed = shirt()
  allowed.set_rate(3, march(5), Rate { sewing: 3, repair: 2 })
  allowed.set_rate(3, march(6), Rate { sewing: 4, repair: 2 })
  allowed.remove_operation(4)
  register.revise_style(shirt_id, allowed)
}

test "a worker whose only slip lists a held claim can't be removed" {
  var register = workshop()
  hand_in(edit register, amena, ticket(1, 1))
  hand_in(edit register, bilkis, ticket(1, 1))
  register.pay(march(5), march(20))
  register.remove_entry(ticket(1, 1), register.entries()[1].id)
  expect register.remove_worker(bilkis) fails :in_use
}
