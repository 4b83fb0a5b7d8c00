import test_tabs { BrowserTab, css }
import ../office { choose_at_desk, claim_whole, open_with, scan, table_rows }
import ../rules/helpers { amena, bilkis, hand_in, ticket, workshop }

with test_tabs

test "each bundle shows how its operations stand, newest first" {
  var register = workshop()
  for operation in 1..=4 { hand_in(edit register, amena, ticket(1, operation)) }
  hand_in(edit register, amena, ticket(2, 1))
  hand_in(edit register, bilkis, ticket(2, 1))
  hand_in(edit register, bilkis, ticket(2, 3), pieces: 10)
  tab = open_with(register, "/bundles")
  expect table_rows(tab) == [
    " | 3 | SH-1 Shirt |  | 24 | 1 Mar 2027 |  | Not started",
    " | 2 | SH-1 Shirt |  | 24 | 1 Mar 2027 | + ? | Needs a look",
    " | 1 | SH-1 Shirt |  | 24 | 1 Mar 2027 |  | Finished",
  ]
  for label in [
    "Make collar: Overclaimed",
    "Join shoulders: Sewn but unclaimed",
    "Attach collar: Partly claimed",
  ] {
    expect tab.count(css(`.cell[aria-label="` + label + `"]`)) == 1
  }
}

test "a register with no bundles says so" {
  expect open_with(Register(), "/bundles").is_visible("No bundles have been cut yet.")
}

test "bundles are added in a run of numbers, none of which may be taken" {
  tab = open_with(workshop(), "/bundles")
  tab.click("Add bundles")
  expect tab.value("First bundle number") == "4"
  tab.type("First bundle number", "3")
  tab.type("How many bundles", "2")
  tab.type("Pieces in a bundle", "0")
  tab.click("Add")
  expect tab.is_visible("Enter from 1 to 9,999 pieces.")
  tab.type("Pieces in a bundle", "30")
  tab.click("Add")
  expect tab.is_visible("One of those bundle numbers has already been used.")
  tab.type("First bundle number", "10")
  tab.type("Size", " XL ")
  tab.click("Add")
  tab.reload()
  expect tab.texts(css(".row-link")) == ["11", "10", "3", "2", "1"]
  expect table_rows(tab)[0] == " | 11 | SH-1 Shirt | XL | 30 | 20 Mar 2027 |  | Not started"
}

test "a removed bundle's number isn't suggested again, though it can be typed" {
  tab = open_with(workshop(), "/bundles/3")
  for button in ["Edit", "Remove"] { tab.click(button) }
  tab.reload()
  tab.click("Add bundles")
  expect tab.value("First bundle number") == "4"
  tab.type("Pieces in a bundle", "40")
  tab.click("Add")
  tab.click("Desk")
  choose_at_desk(tab, "101")
  scan(tab, "3-01")
  expect tab.texts(css(".refused li")) == ["3-01 There's no ticket “3-01”."]

  tab.click("Bundles")
  tab.click("Add bundles")
  tab.type("First bundle number", "3")
  tab.type("Pieces in a bundle", "24")
  tab.click("Add")
  expect tab.texts(css(".row-link")) == ["4", "3", "2", "1"]
}

test "the chosen bundles' tickets are printed, one for each operation" {
  tab = open_with(workshop(), "/bundles")
  tab.click("Select 3")
  tab.click("Select 1")
  tab.click("Print tickets")
  expect tab.texts(css(".stub .code"))
    == ["1-01", "1-02", "1-03", "1-04", "3-01", "3-02", "3-03", "3-04"]
}

fn add_bundles(tab: BrowserTab, first: Str, count: Str) {
  tab.type("First bundle number", first)
  tab.type("How many bundles", count)
  tab.type("Pieces in a bundle", "24")
  tab.click("Add")
}

test "at most 200 bundles are added at a time, and their numbers stop at 999,999" {
  tab = open_with(workshop(), "/bundles")
  tab.click("Add bundles")
  add_bundles(tab, "20", "201")
  expect tab.is_visible("Add from 1 to 200 bundles at a time.")
  add_bundles(tab, "999998", "3")
  expect tab.is_visible("Bundle numbers stop at 999,999.")
  add_bundles(tab, "999998", "2")
  expect tab.texts(css(".row-link")) == ["999999", "999998", "3", "2", "1"]
  claim_whole(tab, "101", "999999-01")
  expect tab.texts(css(".earned")) == ["Tk 48.00"]
}
