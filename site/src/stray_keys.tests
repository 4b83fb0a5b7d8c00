// The cases of the ticket "Keys that lose scans, remove records or choose the wrong worker, and an
// erased repayment", through the page.
import test_tabs { BrowserTab, css }
import ./office {
  choose_at_desk, click_month, debts, draft, go_to, listed, notices, open_rates, open_with,
  press_keys, rates, saved_register, scan,
}
import ./rules/helpers {
  amena, bilkis, hand_in, march, owing_48, repay, shirt, shirt_id, ticket, workshop,
}
import ./rules/register { Worker }
import ./rules/style { Rate }

with test_tabs

// The day of the month of each claim, oldest first.
fn days_entered(tab: BrowserTab) -> List<Int> {
  saved_register(tab).lines().sorted_by(it => it.entry.id).map(it => it.entry.day.day)
}

test "1: one Tab after the day reaches Ticket, and a whole day with dashes isn't a scan" {
  set_time_limit(2m)
  tab = open_with(workshop(), "/")
  choose_at_desk(tab, "101")
  click_month(tab)
  press_keys(tab, "03052027")
  tab.press("tab")
  for number in ["1-01", "1-02", "1-03", "1-04", "2-01", "2-02"] { scan(tab, number) }
  expect days_entered(tab) == [5, 5, 5, 5, 5, 5] and draft(tab) == "Tk 270.00"

  tab.click("Desk")
  click_month(tab)
  scan(tab, "03-06-2027")
  scan(tab, "2-03")
  expect listed(tab) == [] and days_entered(tab)[6..] == [6]
}

test "2: a scan straight after a day with dashes is listed, and so is part of a day" {
  set_time_limit(2m)
  tab = open_with(workshop(), "/")
  choose_at_desk(tab, "101")
  for (day, number) in [("03-05-2027", "1-01"), ("03-05", "1-02"), ("03-06", "")] {
    click_month(tab)
    press_keys(tab, day)
    scan(tab, number)
    expect listed(tab).first() == "{day}{number}" and tab.value("Day of the work") == ""
  }

  expect listed(tab).size == 3 and days_entered(tab) == []
}

test "3: rates open ready for a new one, and Remove still works from the keyboard" {
  var register = workshop(), style = shirt()
  style.set_rate(1, march(4), Rate { sewing: 2.50, repair: 0.50 })
  register.revise_style(shirt_id, style)
  hand_in(edit register, amena, ticket(1, 1), day: 5)
  tab = open_with(register, "/styles/1")
  expect not tab.is_focused("Taka a piece")
  open_rates(tab, "Make collar")
  earlier = rates(tab)
  scan(tab, "3.00")
  open_rates(tab, "Make collar")
  expect rates(tab) == [
    "Tk 3.00 a piece, 0.50 a repair From 20 Mar 2027",
    "Tk 2.50 a piece, 0.50 a repair From 4 Mar 2027",
    "Tk 2.00 a piece, 0.50 a repair From 1 Mar 2027",
  ]

  for _ in 0..3 { tab.press("shift+tab") }
  expect tab.is_focused("Remove the rate from 20 Mar 2027")
  tab.press("enter")
  open_rates(tab, "Make collar")
  expect rates(tab) == earlier
  tab.press("escape")
  expect draft(tab) == "Tk 60.00"
}

test "4: Enter in a debt that has been repaid removes nothing" {
  var register = owing_48()
  repay(edit register, 48)
  tab = open_with(register, "/workers")
  tab.click("Amena owes Tk 0.00")
  tab.press("enter")
  expect saved_register(tab) == register and debts(tab) == []
}

test "5: scans away from the desk press neither Undo nor a tick box, and are listed" {
  tab = open_with(workshop(), "/")
  choose_at_desk(tab, "101")
  for number in ["1-01", "1-02", "1-03", "1-04", "2-01"] { scan(tab, number) }
  go_to(tab, "Workers")
  tab.click("Undo")
  for number in ["3-01", "3-02", "3-03"] { scan(tab, number) }
  expect days_entered(tab).size == 4
  expect notices(tab) == ["3 scans were not entered. They're listed at the desk: 3-03, 3-02, 3-01."]
  go_to(tab, "Desk")
  expect listed(tab) == ["3-03", "3-02", "3-01"] and notices(tab) == []
  expect draft(tab) == "Tk 186.00"
  tab.click("Redo")
  expect draft(tab) == "Tk 234.00"

  go_to(tab, "Workers")
  tab.click("Present: Bilkis on 19 Mar")
  scan(tab, "2-02")
  expect tab.is_checked("Present: Bilkis on 19 Mar")
  expect notices(tab) == ["1 scan was not entered. It's listed at the desk: 2-02."]
  go_to(tab, "Desk")
  expect listed(tab) == ["2-02", "3-03", "3-02", "3-01"]
}

test "6: scans into a ticket's dialog in Checks are listed, and a size can still be 8-10" {
  var register = workshop()
  for worker in [amena, bilkis] { hand_in(edit register, worker, ticket(1, 1)) }
  tab = open_with(register, "/checks")
  tab.click("Settle 1-01")
  for number in ["2-01", "2-02"] { scan(tab, number) }
  expect tab.address() == "/checks" and saved_register(tab) == register
  expect ["Amena", "Bilkis"].all(name => tab.value("Pieces allowed to {name}") == "24")
  expect tab.has_text(css("dialog"), "2 scans were not entered.")
  tab.press("escape")

  go_to(tab, "Bundles")
  tab.click("Add bundles")
  tab.type("Pieces in a bundle", "24")
  tab.focus("Size")
  scan(tab, "8-10")
  expect saved_register(tab).bundles[4].label.size == "8-10"
  go_to(tab, "Desk")
  expect listed(tab) == ["2-02", "2-01"]
}

test "7: a whole card number or name chooses its own worker, or nobody" {
  var register = workshop()
  for card in [amena, bilkis] { register.remove_worker(card) }
  for (card, name) in [
    (1, "Rahima 2"), (2, "Salma"), (7, "Amena"), (106, "Sabina"), (107, "Bina"), (108, "Rina"),
    (109, "Rina"),
  ] {
    register.add_worker(card, Worker { name })
  }

  tab = open_with(register, "/")
  for (typed, chosen) in [
    ("2", "2 Salma"), ("07", "7 Amena"), ("bina", "107 Bina"), ("sab", "106 Sabina"),
  ] {
    choose_at_desk(tab, typed)
    expect tab.value("Worker") == chosen and tab.is_focused("Ticket")
  }

  for typed in ["10", "Rina"] {
    choose_at_desk(tab, typed)
    scan(tab, "1-01")
  }

  expect tab.texts(css(".refused li")) == List.filled(2, "1-01 Choose a worker first.")
  tab.type("Worker", "Rina")
  tab.click(css("[role=option]", text: "109 Rina"))
  scan(tab, "1-01")
  expect saved_register(tab).lines().map(it => it.entry.worker) == [109]
  expect tab.texts(css(".earned")) == ["Tk 48.00"]
}
