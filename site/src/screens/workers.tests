import test_tabs { css }
import ../office { open_with, table_rows }
import ../rules/helpers { amena, bilkis, hand_in, march, ticket, workshop }

with test_tabs

test "the muster shows each day's earnings without what's held, and shades the short days" {
  var register = workshop()
  register.set_minimum(march(1), 72)
  register.set_minimum(march(15), 80)
  hand_in(edit register, amena, ticket(1, 3), day: 14)
  hand_in(edit register, amena, ticket(1, 1), day: 20)
  hand_in(edit register, amena, ticket(1, 2), day: 20)
  hand_in(edit register, bilkis, ticket(1, 2), day: 13)
  tab = open_with(register, "/workers")
  expect table_rows(tab)[0] == "101 | Amena |  | 72.00 |  |  |  |  |  | 48.00"
  expect tab.texts(css("td .short")) == ["48.00"]
  tab.click("Earlier week")
  expect tab.is_visible("7 Mar to 13 Mar 2027") and tab.texts(css("td .short")) == ["0.00"]
  tab.click("Tk 0.00, Bilkis on 13 Mar")
  expect tab.value("Worker") == "102 Bilkis" and tab.value("Day of the work") == "2027-03-13"
}

test "a day that's ticked is paid at the minimum, and can't be unticked once it has been" {
  var register = workshop()
  register.set_minimum(march(1), 100)
  tab = open_with(register, "/workers")
  tab.click("Present: Amena on 18 Mar")
  tab.click("Present: Bilkis on 18 Mar")
  tab.click("Present: Amena on 18 Mar")
  tab.click("Pay")
  expect table_rows(tab) == ["102 | Bilkis | – | – | 100.00 | 100.00 | –"]
  tab.click("Record as paid")
  tab.click(css("dialog button", text: "Pay"))
  tab.click("Workers")
  tab.click("Present: Bilkis on 18 Mar")
  expect tab.is_checked("Present: Bilkis on 18 Mar")
  expect tab.has_text(css("body"), "That has been paid, so it can't change.")
}

test "a worker is added and renamed, and only one who hasn't worked is removed" {
  var register = workshop()
  hand_in(edit register, amena, ticket(1, 1))
  tab = open_with(register, "/workers")
  tab.click("New worker")
  tab.click("Add")
  expect tab.is_visible("Fill this in.")
  tab.type("Name", "চম্পা")
  tab.click("Add")
  tab.click("Bilkis")
  tab.click("Remove")
  tab.click("Amena")
  tab.click("Remove")
  expect tab.has_text(css("body"), "That can't be removed, because other records refer to it.")
  tab.type("Name", "Amena Begum")
  tab.click("Save")
  expect tab.texts(css("tbody :is(td:first-child, .link)")) == ["101", "Amena Begum", "103", "চম্পা"]
}
