import ./helpers { march }

fn shift(day: Int, worker: Number = 1) -> Shift { Shift { worker, day: march(day) } }

fn earning(day: Int, amount: Taka, worker: Number = 1) -> Earning {
  Earning { shift: shift(day, worker: worker), amount }
}

fn minimum_of(amount: Price) -> Schedule<Price> {
  var minimums = Schedule<Price>()
  minimums.set(march(2), amount)
  minimums
}

fn paid_in(run: DayPays, shift: Shift) -> Taka { run.get(shift)?.total() else 0 }

test "each worker's day is topped up by itself, and a good day doesn't pay for a bad one" {
  earnings = [earning(5, 300), earning(6, 900), earning(5, 100), earning(5, 0, worker: 2)]
  days = pay_days(earnings, [], minimum_of(480))
  expect days.values().map(it => it.top_up) == [80, 0, 480]
}

test "a day gets the minimum of its own date, and none before the first" {
  var minimums = minimum_of(480)
  minimums.set(march(10), 500)
  days = pay_days([earning(1, 100), earning(9, 100), earning(10, 100)], [], minimums)
  expect days.values().map(it => it.total()) == [100, 480, 500]
}

test "a ticket that's paid late is set against its day's top-up" {
  first = pay_days([earning(5, 450), earning(6, 300)], [], minimum_of(480))
  second = pay_days([earning(5, 72), earning(6, 72)], [first], minimum_of(480))
  expect second.values().map(it => (it.top_up, it.total())) == [(-30, 42), (-72, 0)]
}

test "a minimum that's raised afterward is made up, and one that's lowered takes nothing back" {
  first = pay_days([earning(5, 450)], [], minimum_of(480))
  expect paid_in(pay_days([earning(5, 0)], [first], minimum_of(500)), shift(5)) == 20
  expect pay_days([earning(5, 0)], [first], minimum_of(400)).is_empty()
}

test "a day that's corrected gives back only what it was paid above its minimum" {
  first = pay_days([earning(5, 600), earning(6, 600), earning(7, 450)], [], minimum_of(480))
  lowered = [earning(5, -100), earning(6, -200), earning(7, -200)]
  second = pay_days(lowered, [first], minimum_of(each(480, 400, 0)))
  expect second.values().map(it => it.total()) == [-100, -120, 0]
}

test "a day with no pieces left keeps a minimum that has been raised, but isn't topped up to it" {
  first = pay_days([earning(5, 600)], [], minimum_of(480))
  for (minimum, total) in [(400, -120), (500, -100), (700, 0)] {
    now = minimum_of(Taka.units(minimum * 100))
    second = pay_days([earning(5, -600)], [first], now, emptied: Set.of([shift(5)]))
    expect paid_in(second, shift(5)).units == total * 100
  }
}
