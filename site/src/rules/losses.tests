import ./helpers { amena, correct, hand_in, march, ticket, workshop }

// Every collar pays the same, so whichever one the second run pays, its record is the same.
fn after_two_runs(collar: Number) -> Register {
  var register = workshop()
  for operation in 1..=4 { hand_in(edit register, amena, ticket(1, operation)) }
  register.pay(march(5), march(5))
  hand_in(edit register, amena, ticket(collar, 1))
  register.pay(march(5), march(5))
  register
}

test "a run is lost if the other register has none, or one that paid another ticket as much" {
  (register, other) = (after_two_runs(2), after_two_runs(3))
  expect lost_runs(register, workshop()) == [1, 2] and lost_runs(workshop(), register) == []
  expect register.runs == other.runs and lost_runs(register, other) == [2]
}

test "clearing out loses no run, and nor does taking that back" {
  register = after_two_runs(2)
  var cleared = copy register
  cleared.clear_out()
  expect not cleared.bundles.has(1)
  expect lost_runs(register, cleared) == [] and lost_runs(cleared, register) == []
  expect lost_runs(cleared, workshop()) == [1, 2]
}

test "a waiting correction loses no run, but the run that took it in can be lost" {
  register = after_two_runs(2)
  var corrected = copy register, other = copy register
  correct(edit corrected, ticket(1, 1), 12)
  expect lost_runs(register, corrected) == [] and lost_runs(corrected, register) == []

  correct(edit other, ticket(2, 1), 12)
  corrected.pay(march(5), march(5))
  other.pay(march(5), march(5))
  expect lost_runs(corrected, register) == [3] and lost_runs(register, corrected) == []
  expect corrected.runs == other.runs and lost_runs(corrected, other) == [3]
}
