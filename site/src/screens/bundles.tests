import test_tabs { css }
import ../office { open_with, table_rows }
import ../rules/helpers { amena, bilkis, hand_in, ticket, workshop }

with test_tabs

test "each bundle shows how its operations stand, newest first" {
  var register = workshop()
  for operation in 1..=4 { hand_in(edit register, amena, ticket(1, operation)) }
  hand_in(edit register, amena, ticket(2, 1))
  hand_in(edit register, bilkis, ticket(2, 1))
  hand_in(edit register, bilkis, ticket(2, 3), pieces: 10)
  tab = open_with(register, "/bundles")
  expect table_rows(tab) == [
    "3 | SH-1 Shirt |  | 24 | 1 Mar 2027 |  | Not started",
    "2 | SH-1 Shirt |  | 24 | 1 Mar 2027 | + ? | Needs a look",
    "1 | SH-1 Shirt |  | 24 | 1 Mar 2027 |  | Finished",
  ]
  for label in [
    "Make collar: Overclaimed",
    "Join shoulders: Sewn but unclaimed",
    "Attach collar: Partly claimed",
  ] {
    expect tab.count(css(`.cell[aria-label="` + label + `"]`)) == 1
  }
}

test "a register with no bundles says so" {
  expect open_with(Register(), "/bundles").is_visible("No bundles have been cut yet.")
}
