import ./helpers { amena, bilkis, hand_in, march, ticket, workshop }

test "a slip itemizes sewing, repairs and the top-up, and lists what's held apart" {
  var register = workshop()
  register.set_minimum(march(1), 100)
  hand_in(edit register, bilkis, ticket(2, 3), day: 6)
  hand_in(edit register, bilkis, ticket(1, 3), day: 6)
  hand_in(edit register, bilkis, ticket(1, 1), day: 5)
  hand_in(edit register, bilkis, ticket(1, 1), pieces: 3, day: 5, work: :repair)
  hand_in(edit register, bilkis, ticket(1, 2), day: 5)
  hand_in(edit register, amena, ticket(1, 2), pieces: 1, day: 7)

  [slip] = draft(register, march(6), march(20)) else panic("only Bilkis had worked by then")
  expect slip.days.map(it => (it.day, it.total())) == [(march(5), 100), (march(6), 144)]
  expect slip.days[1].lines.map(it => it.bundle) == [1, 2]
  expect slip.pay_for(:sewing) == 192 and slip.pay_for(:repair) == 1.50 and slip.top_up() == 50.50
  expect slip.total() == 244 and slip.held_amount() == 36
  expect register.runs.is_empty()
}
