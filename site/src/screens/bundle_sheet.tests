import test_tabs { css }
import ../office { open_with }
import ../rules/helpers { amena, bilkis, hand_in, march, ticket, workshop }

with test_tabs

test "each ticket shows who claimed it, and a paid bundle can't be counted down" {
  var register = workshop()
  hand_in(edit register, amena, ticket(1, 1), pieces: 10)
  hand_in(edit register, bilkis, ticket(1, 1), pieces: 14, day: 6)
  hand_in(edit register, bilkis, ticket(1, 2), pieces: 3, day: 6, work: :repair)
  register.pay(march(5), march(20))
  tab = open_with(register, "/bundles/1")
  expect tab.texts(css(".claimants span"))
    == ["Amena", "10 on 5 Mar, paid", "Bilkis", "14 on 6 Mar", "Bilkis (repair)", "3 on 6 Mar"]
  expect tab.texts(css(".tally")) == ["24 of 24", "0 of 24", "0 of 24", "0 of 24"]

  tab.click("Edit")
  expect not tab.is_visible("Remove")
  tab.type("Pieces in a bundle", "9")
  tab.click("Save")
  expect tab.is_visible("More pieces than that have already been paid for.")
  tab.type("Pieces in a bundle", "20")
  tab.click("Save")
  expect tab.texts(css(".stamp"))[0] == "Overclaimed"
}

test "a bundle with no claims can be removed" {
  tab = open_with(workshop(), "/bundles/2")
  tab.click("Edit")
  tab.click("Remove")
  expect tab.texts(css(".row-link")) == ["3", "1"]
  tab.visit("/bundles/2")
  expect tab.is_visible("There's no such bundle")
}
