import test_tabs { BrowserTab, css }
import ../office { open_with, record_as_paid, slip_rows, table_rows }
import ../rules/helpers {
  amena, bilkis, correct, hand_in, march, shirt, shirt_id, ticket, workshop,
}
import ../rules/register { Register }
import ../rules/style { Work }
import ../rules/units { Number }

with test_tabs

test "the muster shows each day's earnings without what's held, and shades the short days" {
  var register = workshop()
  register.set_minimum(march(1), 72)
  register.set_minimum(march(15), 80)
  hand_in(edit register, amena, ticket(1, 3), day: 14)
  hand_in(edit register, amena, ticket(1, 1), day: 20)
  hand_in(edit register, amena, ticket(1, 2), day: 20)
  hand_in(edit register, bilkis, ticket(1, 2), day: 13)
  tab = open_with(register, "/workers")
  expect table_rows(tab)[0] == "101 | Amena |  | 72.00 |  |  |  |  |  | 48.00"
  expect tab.texts(css("td .short")) == ["48.00"]
  tab.click("Earlier week")
  expect tab.is_visible("7 Mar to 13 Mar 2027") and tab.texts(css("td .short")) == ["0.00"]
  tab.click("Tk 0.00, Bilkis on 13 Mar")
  expect tab.value("Worker") == "102 Bilkis" and tab.value("Day of the work") == "2027-03-13"
}

test "a day that's ticked is paid at the minimum, and can't be unticked once it has been" {
  var register = workshop()
  register.set_minimum(march(1), 100)
  tab = open_with(register, "/workers")
  tab.click("Present: Amena on 18 Mar")
  tab.click("Present: Bilkis on 18 Mar")
  tab.click("Present: Amena on 18 Mar")
  tab.click("Pay")
  expect table_rows(tab) == ["102 | Bilkis | – | – | 100.00 | – | – | – | 100.00 | – | – | – | –"]
  tab.click("Record as paid")
  tab.click(css("dialog button", text: "Pay"))
  tab.click("Workers")
  tab.click("Present: Bilkis on 18 Mar")
  expect tab.is_checked("Present: Bilkis on 18 Mar")
  expect tab.has_text(css("body"), "That has been paid, so it can't change.")
}

test "a worker is added and renamed, and only one who hasn't worked is removed" {
  var register = workshop()
  hand_in(edit register, amena, ticket(1, 1))
  tab = open_with(register, "/workers")
  tab.click("New worker")
  tab.click("Add")
  expect tab.is_visible("Fill this in.")
  tab.type("Name", "চম্পা")
  tab.click("Add")
  tab.click("Bilkis")
  tab.click("Remove")
  tab.click("Amena")
  tab.click("Remove")
  expect tab.has_text(css("body"), "That can't be removed, because other records refer to it.")
  tab.type("Name", "Amena Begum")
  tab.click("Save")
  expect tab.texts(css("tbody :is(td:first-child, .link)")) == ["101", "Amena Begum", "103", "চম্পা"]
}

// The minimum is 480. Amena claims ticket 1-01 on March 5, and Bilkis claims it on March 6.
fn claimed_twice() -> Register {
  var register = workshop()
  register.set_minimum(march(1), 480)
  hand_in(edit register, amena, ticket(1, 1), day: 5)
  hand_in(edit register, bilkis, ticket(1, 1), day: 6)
  register
}

fn reject_bilkis(tab: BrowserTab) {
  tab.visit("/checks")
  tab.click("Settle 1-01")
  tab.type("Pieces allowed to Bilkis", "0")
  tab.click("Settle")
  tab.click("Pay")
}

test "a day with only a rejected claim gets the minimum only once it's ticked" {
  tab = open_with(claimed_twice(), "/")
  reject_bilkis(tab)
  expect table_rows(tab) == [
    "101 | Amena | 48.00 | – | 432.00 | – | – | – | 480.00 | – | – | – | –",
    "102 | Bilkis | – | – | – | – | – | – | 0.00 | – | – | – | –",
  ]
  tab.click("Bilkis")
  expect slip_rows(tab) == ["Sat 6 Mar 2027 0.00", "1-01 Make collar, 24 claimed 0 2.00 0.00"]

  tab.click("Workers")
  for _ in 0..2 { tab.click("Earlier week") }
  tab.click("Present: Bilkis on 6 Mar")
  tab.click("Pay")
  expect table_rows(tab)[1] == "102 | Bilkis | – | – | 480.00 | – | – | – | 480.00 | – | – | – | –"
}

test "a day that was topped up before its claim was rejected keeps that, and gets no more" {
  tab = open_with(claimed_twice(), "/pay")
  record_as_paid(tab)
  expect table_rows(tab) == [
    "101 | Amena | – | – | 480.00 | – | – | – | 480.00 | – | – | – | 48.00",
    "102 | Bilkis | – | – | 480.00 | – | – | – | 480.00 | – | – | – | 48.00",
  ]
  tab.click("All slips")
  first_slips = tab.texts(css(".slip"))

  reject_bilkis(tab)
  tab.click("Set the minimum")
  tab.type("Taka a day", "500")
  tab.type("In force from", "2027-03-01")
  tab.click("Set minimum")
  record_as_paid(tab)
  expect table_rows(tab) == [
    "101 | Amena | 48.00 | – | −28.00 | – | – | – | 20.00 | – | – | – | –",
    "102 | Bilkis | – | – | – | – | – | – | 0.00 | – | – | – | –",
  ]
  tab.visit("/pay/1?show=all")
  expect tab.texts(css(".slip")) == first_slips and first_slips.size == 2
}

test "a day's earnings still count the bundles that were cleared out" {
  var register = workshop()
  register.set_minimum(march(1), 200)
  for operation in 1..=4 { hand_in(edit register, amena, ticket(1, operation), day: 18) }
  hand_in(edit register, amena, ticket(2, 1), day: 18)
  for _ in 0..2 { register.pay(march(18), march(20)) }
  register.clear_out()
  tab = open_with(register, "/workers")
  expect tab.texts(css("td .earned")) == ["234.00"] and tab.count(css("td .short")) == 0
  tab.click("Tk 234.00, Amena on 18 Mar")
  expect tab.texts(css(".earned, .shortfall")) == ["Tk 234.00", "The Tk 200.00 minimum is met."]
  expect tab.is_visible("Tk 186.00 was paid for bundles that have been cleared out.")
}

test "a day's earnings follow corrections and raises at once, and a debt shows after the run" {
  var register = workshop(), style = shirt()
  for (operation, day) in [(1, 18), (2, 18), (3, 19)] {
    hand_in(edit register, amena, ticket(1, operation), day: day)
  }

  register.pay(march(20), march(20))
  correct(edit register, ticket(1, 1), 10)
  correct(edit register, ticket(1, 3), 0)
  style.enter_rate(2, march(1), 1.75, none)
  register.revise_style(shirt_id, style)

  tab = open_with(register, "/workers")
  expect table_rows(tab)[0] == "101 | Amena |  |  |  |  |  | 62.00 |  | "
  tab.click("Tk 62.00, Amena on 18 Mar")
  expect tab.texts(css(".earned, .claims .number")) == ["Tk 62.00", "42.00", "20.00"]
  expect not tab.has_text(css("main"), "cleared out")

  tab.click("Pay")
  record_as_paid(tab)
  tab.click("Workers")
  expect table_rows(tab)[0] == "101 | Amena |  | 94.00 |  |  |  |  | 62.00 |  | "
  expect tab.texts(css(".owes")) == ["94.00"]
}

type Card = Number where 101 <= it <= 102
type Recent = Int where 18 <= it <= 20
type Sixes = Int where 1 <= it <= 4

data Made { card: Card, day: Recent, sixes: Sixes, work: Work }

// Each figure that's shown for work that was done or is still owed, on whichever screen.
fn figures(tab: BrowserTab) -> List<List<Text>> {
  tab.click("Workers")
  var shown: List<List<Text>> = [table_rows(tab), tab.texts(css("td .short"))]
  tab.click("Pay")
  shown.push(tab.texts(css(".stats dd, [aria-label='Earlier runs'] strong")))
  tab.click("Desk")
  tab.type("Worker", "101")
  for day in 18..=20 {
    tab.type("Day of the work", "{march(day)}")
    shown.push(tab.texts(css(".stats dd, .earned, .shortfall")))
  }

  shown
}

fn hand_in_all(edit register: Register, bundle: Number, claims: [Made]) {
  for at, made in claims {
    on = ticket(bundle, at % 4 + 1)
    hand_in(edit register, made.card, on, pieces: made.sixes * 6, day: made.day, work: made.work)
  }
}

test "clearing out changes none of the figures" (day: Recent, early: List<Made>, late: List<Made>) {
  set_time_limit(120s)
  var register = workshop()
  register.set_minimum(march(1), 100)
  for operation in 1..=4 {
    hand_in(edit register, amena, ticket(1, operation), day: day)
  }

  hand_in_all(edit register, 2, early)
  for _ in 0..2 { register.pay(march(20), march(20)) }
  hand_in_all(edit register, 3, late)

  tab = open_with(register, "/")
  before = figures(tab)
  for button in ["Backup", "clear out old bundles", "Back up and clear out", "Close"] {
    tab.click(button)
  }

  expect figures(tab) == before
}
