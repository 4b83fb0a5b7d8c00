import test_tabs { BrowserTab, css }
import ../office { draft, open_rates, open_with, rates, scan, set_rate }
import ../rules/helpers { amena, hand_in, march, shirt, shirt_id, ticket, workshop }
import ../rules/style { Rate }

with test_tabs

fn operations(tab: BrowserTab) -> List<Text> { tab.texts(css(".operation")) }

fn add_operation(tab: BrowserTab, name: Str, rate: Str) {
  tab.type("Operation", name)
  tab.type("Taka a piece", rate)
  tab.press("enter")
}

test "a new style gets its operations one after another" {
  tab = open_with(workshop(), "/styles")
  expect tab.texts(css(".style")) == ["SH-1 Shirt 4 operations · 3 bundles Tk 7.75 a garment"]
  tab.click("New style")
  tab.type("Code", "sh-1")
  tab.type("Name", "Apron")
  tab.click("Add")
  expect tab.is_visible("Another style has that code.")
  tab.type("Code", "AP-2")
  tab.click("Add")
  add_operation(tab, "Hem", "1.5")
  add_operation(tab, "Ties", "-2")
  expect tab.is_visible("Enter an amount from 0 to 100,000.")
  tab.type("Taka a repair", "0.4")
  add_operation(tab, "Ties", "2")
  expect operations(tab) == ["01 Hem Tk 1.50 repair 1.50", "02 Ties Tk 2.00 repair 0.40"]
}

test "a copied style has the same operations, and can be renamed and removed" {
  tab = open_with(workshop(), "/styles")
  tab.click("New style")
  tab.type("Code", "SH-2")
  tab.type("Name", "Shirt")
  tab.type("Operations and rates", "Copy from SH-1 Shirt")
  tab.click("Add")
  tab.click("Edit style")
  tab.type("Name", "Short shirt")
  tab.click("Save")
  expect tab.texts(css("h1")) == ["SH-2 Short shirt"] and operations(tab).size == 4
  tab.click("Edit style")
  tab.click("Remove")
  expect tab.texts(css(".style h2")) == ["Shirt"]
}

test "a lower rate can't reach work that was paid, and one for next week isn't today's" {
  var register = workshop()
  hand_in(edit register, amena, ticket(1, 4), day: 5)
  register.pay(march(5), march(5))
  tab = open_with(register, "/styles/1")
  tab.click("Rates for Hem")
  set_rate(tab, "1.24", "2027-03-05")
  expect tab.has_text(css("dialog"), "That would change the rate of work that has been paid.")
  set_rate(tab, "2", "2027-03-06")
  tab.click("Rates for Hem")
  set_rate(tab, "9", "2027-03-27")
  expect operations(tab)[3] == "04 Hem Tk 2.00 repair 0.25"
  expect tab.has_text(css("hgroup"), "One garment costs Tk 8.50 to sew today.")
  tab.click("Rates for Hem")
  tab.click("Remove the rate from 6 Mar 2027")
  expect operations(tab)[3] == "04 Hem Tk 1.25 repair 0.25"
}

test "rates open ready for a new one, and Remove still works from the keyboard" {
  var register = workshop(), style = shirt()
  style.set_rate(1, march(4), Rate { sewing: 2.50, repair: 0.50 })
  register.revise_style(shirt_id, style)
  hand_in(edit register, amena, ticket(1, 1), day: 5)
  tab = open_with(register, "/styles/1")
  expect not tab.is_focused("Taka a piece")
  open_rates(tab, "Make collar")
  earlier = rates(tab)
  scan(tab, "3.00")
  open_rates(tab, "Make collar")
  expect rates(tab) == [
    "Tk 3.00 a piece, 0.50 a repair From 20 Mar 2027",
    "Tk 2.50 a piece, 0.50 a repair From 4 Mar 2027",
    "Tk 2.00 a piece, 0.50 a repair From 1 Mar 2027",
  ]

  for _ in 0..3 { tab.press("shift+tab") }
  expect tab.is_focused("Remove the rate from 20 Mar 2027")
  tab.press("enter")
  open_rates(tab, "Make collar")
  expect rates(tab) == earlier
  tab.press("escape")
  expect draft(tab) == "Tk 60.00"
}

test "the thread follows what each step goes into, as steps are changed, moved and removed" {
  tab = open_with(workshop(), "/styles/1")
  expect tab.attribute(css(".thread path:nth-of-type(1)"), "d") == "M 46 28 C 30 28 30 140 46 140"
  tab.click("Edit Make collar")
  tab.type("Goes into", "Hem")
  tab.click("Save")
  expect tab.attribute(css(".thread path:nth-of-type(1)"), "d") == "M 46 28 C 14 28 14 196 46 196"
  tab.drag(
    css(".operation strong", text: "Join shoulders"),
    css(".operation strong", text: "Make collar"),
  )
  tab.click("Edit Attach collar")
  tab.click("Remove")
  expect tab.texts(css(".operation .code")) == ["02", "01", "04"]
}

test "a collar isn't taken for sewn with the shoulders, once the step that attached it is removed" {
  var register = workshop()
  hand_in(edit register, amena, ticket(1, 2))
  tab = open_with(register, "/styles/1")
  tab.click("Edit Attach collar")
  tab.click("Remove")
  tab.visit("/checks")
  expect tab.is_visible("Every ticket adds up")
  tab.visit("/styles/1")
  expect tab.is_visible("Goes into Hem")
}

test "a blank repair rate keeps the one in force, and is the sewing rate only if there's none" {
  tab = open_with(workshop(), "/styles/1")
  for (rate, from) in [("2.20", "2027-03-20"), ("1.80", "2027-02-20")] {
    tab.click("Rates for Make collar")
    set_rate(tab, rate, from)
  }

  add_operation(tab, "Press", "1")
  expect operations(tab)[4] == "05 Press Tk 1.00 repair 1.00"
  expect tab.has_text(css("main"), "left blank, a repair pays the same as a piece.")
  tab.click("Rates for Make collar")
  expect tab.has_text(css("dialog"), "blank to keep the one that's in force on that day.")
  expect rates(tab) == [
    "Tk 2.20 a piece, 0.50 a repair From 20 Mar 2027",
    "Tk 2.00 a piece, 0.50 a repair From 1 Mar 2027",
    "Tk 1.80 a piece, 1.80 a repair From 20 Feb 2027",
  ]

  tab.visit("/")
  tab.type("Worker", "101")
  tab.click("Repair")
  tab.type("Pieces", "10")
  tab.type("Ticket", "1-01")
  tab.press("enter")
  expect tab.texts(css(".earned")) == ["Tk 5.00"]
}
