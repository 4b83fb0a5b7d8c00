import ./helpers { march }

// Each row is a worker, a day, what it earned and its top-up. The minimum is 100.
fn days(rows: [(Number, Int, Taka, Taka)]) -> DayPays {
  Map.of(
    rows,
    ((worker, day, earned, top_up)) => (
      Shift { worker, day: march(day) },
      DayPay { minimum: 100, earned, top_up },
    ),
  )
}

test "a debt is recovered only from the worker's own pay above the minimum, and the rest waits" {
  first = days([(1, 5, 156, 0), (1, 6, 90, 10)])
  second = days([(1, 5, -72, 16), (1, 6, 15, -10), (1, 7, 120, 0), (1, 8, 30, 70), (2, 7, 300, 0)])
  debts = work_out(Debts(), Waiting(), second, [first])
  expect debts.into_list() == [(1, Debt { added: 56, recovered: 25 })]

  idle = work_out(debts, Waiting(), days([]), [first, second])
  expect idle.into_list() == [(1, Debt { before: 31 })]

  repaid = work_out(idle, Waiting(), days([(1, 7, 50, 0)]), [first, second])
  expect repaid.into_list() == [(1, Debt { before: 31, recovered: 31 })]
  expect work_out(repaid, Waiting(), days([(1, 9, 500, 0)]), [first, second]).is_empty()
}
