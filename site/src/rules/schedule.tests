import ./helpers { march }

test "a value is in force from its own day to the day before the next, in any order of entry" {
  var rates = Schedule<Int>()
  rates.set(march(20), 300)
  rates.set(march(5), 100)
  rates.set(march(10), 200)
  expect [4, 5, 9, 10, 19, 20, 31].map(day => rates.on(march(day)) else 0)
    == [0, 100, 100, 200, 200, 300, 300]
  expect rates.newest_first() == [(march(20), 300), (march(10), 200), (march(5), 100)]
}

test "a second value for a day replaces the first, and removing it uncovers the one before" {
  var rates = Schedule<Int>()
  rates.set(march(1), 100)
  rates.set(march(10), 200)
  rates.set(march(10), 250)
  expect rates.on(march(10)) == 250
  rates.remove(march(10))
  expect rates.on(march(10)) == 100
}
