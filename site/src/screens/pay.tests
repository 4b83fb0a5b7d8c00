import test_tabs { BrowserTab, css, open_tab }
import ../office {
  draft, open_with, paid_runs, record_as_paid, saved_register, slip_rows, table_rows,
}
import ../rules/helpers {
  amena, bilkis, correct, hand_in, let_off, march, owing_48, repay, shirt, shirt_id, ticket,
  workshop,
}
import ../rules/register { Register, Worker }
import ../rules/style { Rate }

with test_tabs

// The minimum is 100, and attaching a collar goes up from 3.00 to 3.50 on March 6. Both workers
// claim ticket 3-01.
fn busy_week() -> Register {
  var register = workshop(), style = shirt()
  style.set_rate(3, march(6), Rate { sewing: 3.50, repair: 1.20 })
  register.revise_style(shirt_id, style)
  register.set_minimum(march(1), 100)
  hand_in(edit register, amena, ticket(1, 3), day: 5)
  hand_in(edit register, amena, ticket(3, 1), day: 5)
  hand_in(edit register, amena, ticket(2, 3), day: 6)
  hand_in(edit register, amena, ticket(1, 1), pieces: 10, day: 6)
  hand_in(edit register, amena, ticket(1, 3), pieces: 5, day: 6, work: :repair)
  hand_in(edit register, bilkis, ticket(1, 1), pieces: 14, day: 7)
  hand_in(edit register, bilkis, ticket(3, 1), pieces: 20, day: 7)
  register
}

test "the draft adds up each worker's sewing, repairs, top-ups and held tickets" {
  tab = open_with(busy_week(), "/pay")
  expect table_rows(tab) == [
    "101 | Amena | 176.00 | 6.00 | 28.00 | – | – | – | 210.00 | – | – | – | 48.00",
    "102 | Bilkis | 28.00 | – | 72.00 | – | – | – | 100.00 | – | – | – | 40.00",
  ]
  expect tab.texts(css(".stats dd")) == ["Tk 310.00", "204.00", "6.00", "100.00", "88.00"]
  tab.click("Download CSV")
  expect tab.downloads()[0].text().lines()[1]
    == "101,Amena,176.00,6.00,28.00,210.00,48.00,0.00,0.00,0.00,0.00,0.00,0.00"

  tab.type("Work up to", "2027-03-05")
  tab.press("enter")
  expect table_rows(tab)
    == ["101 | Amena | 72.00 | – | 28.00 | – | – | – | 100.00 | – | – | – | 48.00"]
  tab.click("Amena")
  expect tab.texts(css(".total dd")) == ["Tk 100.00"]
}

test "a run's table is sorted and searched by its amounts" {
  tab = open_with(busy_week(), "/pay")
  for (heading, order) in [("Sewing", "Bilkis, Amena"), ("Top-ups", "Amena, Bilkis")] {
    tab.click(css("th button", text: heading))
    expect tab.texts(css(".row-link")).join(", ") == order
  }

  tab.type(css("input[type=search]"), "176")
  expect tab.texts(css(".row-link")) == ["Amena"]
}

test "the CSV keeps a spreadsheet from running a name, or taking it for a number" {
  var register = busy_week()
  register.change_worker(amena, Worker { name: "=1+1" })
  register.change_worker(bilkis, Worker { name: "007" })
  tab = open_with(register, "/pay")
  tab.click("Download CSV")
  expect tab.downloads()[0].text().lines()[1..].map(it => Text(it.split(',').list()[1]))
    == [`"'=1+1"`, `"'007"`]
}

test "a slip has a line for each ticket, at the rate of its day" {
  tab = open_with(busy_week(), "/pay")
  tab.click("Amena")
  expect slip_rows(tab) == [
    "Fri 5 Mar 2027 100.00",
    "1-03 Attach collar 24 3.00 72.00",
    "Top-up to the daily minimum of Tk 100.00 28.00",
    "Sat 6 Mar 2027 110.00",
    "1-01 Make collar 10 2.00 20.00",
    "1-03 Attach collar (repair) 5 1.20 6.00",
    "2-03 Attach collar 24 3.50 84.00",
  ]
  expect tab.texts(css(".totals dd")) == ["176.00", "6.00", "28.00", "Tk 210.00"]
  expect tab.texts(css(".held li"))
    == ["3-01 Make collar, 24 pieces on 5 Mar: more is claimed than the bundle has"]
  tab.click("All workers")
  tab.click("All slips")
  expect tab.texts(css(".slip h2")) == ["Amena", "Bilkis"]
}

test "a settled ticket is paid in the next run, less its day's top-up, and old slips don't change" {
  tab = open_with(busy_week(), "/pay")
  record_as_paid(tab)
  expect tab.address() == "/pay/1" and tab.is_disabled("Undo")
  first_run = table_rows(tab)
  tab.visit("/pay")
  expect tab.is_disabled("Record as paid")
  expect tab.texts(css("[aria-label='Earlier runs'] strong")) == ["Tk 310.00"]

  tab.visit("/checks")
  tab.click("Settle 3-01")
  tab.type("Pieces allowed to Amena", "20")
  tab.type("Pieces allowed to Bilkis", "4")
  tab.click("Settle")
  tab.visit("/pay?show=all")
  expect slip_rows(tab) == [
    "Fri 5 Mar 2027 12.00",
    "3-01 Make collar, 24 claimed 20 2.00 40.00",
    "Less what this day was already paid as a top-up −28.00",
    "Sun 7 Mar 2027 0.00",
    "3-01 Make collar, 20 claimed 4 2.00 8.00",
    "Less what this day was already paid as a top-up −8.00",
  ]
  record_as_paid(tab)
  tab.visit("/pay/1")
  expect table_rows(tab) == first_run and not tab.is_visible("Cancel this run")
}

test "a run that the clerk says no to isn't recorded" {
  var register = workshop()
  hand_in(edit register, amena, ticket(1, 1))
  tab = open_with(register, "/pay")
  tab.click("Record as paid")
  expect tab.is_visible("Pay Tk 48.00 to 1 worker?")
  if each("button", "escape") == "button" { tab.click("Cancel") } else { tab.press("escape") }
  expect draft(tab) == "Tk 48.00" and paid_runs(tab) == [] and saved_register(tab) == register
}

test "the latest run can be canceled, after a question" {
  tab = open_with(busy_week(), "/pay")
  unpaid = table_rows(tab)
  record_as_paid(tab)
  tab.click("Cancel this run")
  tab.click("Keep it")
  expect tab.address() == "/pay/1"
  tab.click("Cancel this run")
  tab.click("Cancel the run")
  expect tab.address() == "/pay"
    and table_rows(tab) == unpaid
    and not tab.is_visible("Earlier runs")
  expect tab.is_disabled("Undo")
}

test "two tabs that are both about to pay only pay once" {
  (first, second) = (open_with(busy_week(), "/pay"), open_tab("/pay"))
  first.click("Record as paid")
  expect first.is_visible("Pay Tk 310.00 to 2 workers?")
  record_as_paid(second)
  first.click(css("dialog button", text: "Pay"))
  expect first.has_text(css("body"), "The figures have just changed in another tab.")
  expect first.texts(css("[aria-label='Earlier runs'] strong")) == ["Tk 310.00"]
}

test "the clerk enters the minimum, and a new one applies only from its own day" {
  var register = busy_week()
  register.remove_minimum(march(1))
  tab = open_with(register, "/pay")
  expect tab.is_visible("No daily minimum is in force, so nobody is topped up.")
  tab.click("Set the minimum")
  expect tab.value("In force from") == "2027-03-05"
  tab.type("Taka a day", "80")
  tab.click("Set minimum")
  expect tab.texts(css(".stats dd"))[3] == "60.00"
  tab.click("Set the minimum")
  tab.type("Taka a day", "120")
  tab.type("In force from", "2027-03-07")
  tab.click("Set minimum")
  expect tab.texts(css(".stats dd"))[3] == "100.00"
  tab.click("Set the minimum")
  tab.click("Remove the minimum from 5 Mar 2027")
  tab.click("Cancel")
  expect tab.texts(css(".stats dd"))[3] == "92.00"
}

test "a minimum that's raised for a day that was paid puts the difference on the next slip" {
  var register = busy_week()
  register.pay(march(7), march(7))
  register.set_minimum(march(7), 115)
  tab = open_with(register, "/pay?show=102")
  expect slip_rows(tab)
    == ["Sun 7 Mar 2027 15.00", "Top-up to the daily minimum of Tk 115.00 15.00"]
}

test "a correction has its line on the next slip, and the debt is in the table and the CSV" {
  var register = workshop()
  register.set_minimum(march(1), 100)
  for operation in 1..=3 { hand_in(edit register, amena, ticket(1, operation)) }
  register.pay(march(5), march(5))
  correct(edit register, ticket(1, 3), 12)
  correct(edit register, ticket(1, 3), 0, reason: "Wrong worker")
  for operation in [1, 3] { hand_in(edit register, amena, ticket(2, operation), day: 6) }

  tab = open_with(register, "/pay")
  record_as_paid(tab)
  expect table_rows(tab)
    == ["101 | Amena | 120.00 | – | 16.00 | −72.00 | 56.00 | 20.00 | 100.00 | – | – | 36.00 | –"]
  expect tab.texts(css(".stats dd")) == [
    "Tk 100.00", "120.00", "0.00", "16.00", "0.00", "−72.00", "56.00", "20.00", "0.00", "0.00",
    "36.00",
  ]
  tab.click("Download CSV")
  expect tab.downloads()[0].text().lines() == [
    "card,name,sewing,repairs,top_up,total,held,corrections,recovered,still_owed,added_to_debt,repaid,let_off",
    `"101","Amena","120.00","0.00","16.00","100.00","0.00","-72.00","20.00","36.00","56.00","0.00","0.00"`,
  ]

  tab.click("Amena")
  expect slip_rows(tab)[..3] == [
    "Fri 5 Mar 2027 −56.00",
    "1-03 Attach collar, paid in run 1 Miscounted Wrong worker 24 → 0 3.00 −72.00",
    "Not taken back, since the day keeps its minimum 16.00",
  ]
  expect tab.texts(css(".totals div"))[3..]
    == ["Corrections −72.00", "Added to debt 56.00", "Recovered −20.00", "Total Tk 100.00"]
  expect tab.texts(css(".debt dl div"))
    == ["Owed before 0.00", "Added 56.00", "Recovered 20.00", "Still owed 36.00"]
  expect paid_runs(tab) == ["Tk 156.00", "Tk 100.00"]
  expect table_rows(tab) == ["101 | Amena | – | – | – | – | – | – | 0.00 | – | – | 36.00 | –"]
  expect tab.is_disabled("Record as paid")
}

test "what was repaid and let off is in the table, the totals, the CSV and the slip, but no total" {
  var register = owing_48()
  register.reduce_debt(amena, :repaid, 10, "By her sister", march(19))
  let_off(edit register, 8.50)
  repay(edit register, 2)
  hand_in(edit register, amena, ticket(1, 2), pieces: 4)

  tab = open_with(register, "/pay")
  record_as_paid(tab)
  expect tab.texts(css("main thead th"))[2..].join(", ")
    == "Sewing, Repairs, Top-ups, Corrections, Added to debt, Recovered, Total, Repaid, Let off, Still owed, Held back"
  expect table_rows(tab)
    == ["101 | Amena | 6.00 | – | – | – | – | 6.00 | 0.00 | 12.00 | 8.50 | 21.50 | –"]
  expect tab.texts(css(".stats div"))[5..] == [
    "Corrections 0.00", "Added to debt 0.00", "Recovered 6.00", "Repaid 12.00", "Let off 8.50",
    "Still owed 21.50",
  ]
  tab.click("Download CSV")
  expect tab.downloads()[0].text().lines()[1]
    == "101,Amena,6.00,0.00,0.00,0.00,0.00,0.00,6.00,21.50,0.00,12.00,8.50"

  tab.click("Amena")
  expect tab.texts(css(".debt dl div")) == [
    "Owed before 48.00",
    "Repaid in cash 12.00",
    "Let off 8.50",
    "Added 0.00",
    "Recovered 6.00",
    "Still owed 21.50",
  ]
  expect tab.texts(css(".debt li")) == [
    "Repaid in cash on 19 Mar 2027: Tk 10.00 (By her sister)",
    "Let off on 20 Mar 2027: Tk 8.50 (Illness)",
    "Repaid in cash on 20 Mar 2027: Tk 2.00",
  ]
  expect tab.texts(css(".total dd")) == ["Tk 0.00"]
  expect paid_runs(tab) == ["Tk 48.00", "Tk 0.00", "Tk 0.00"]
}

test "the last column of a run's table is in sight on a laptop, and on paper" {
  tab = open_tab("/pay/1")
  (width, is_printing) = each((1280, false), (720, true))
  tab.resize(width, 800)
  tab.set_printing(is_printing)
  last = tab.bounding_box(css("main th", text: "Held back"))
  expect last.x + last.width <= F64(width)
}

test "a printed slip keeps the old and new pieces and rate on one line, beside a long reason" {
  var register = workshop(), style = shirt()
  hand_in(edit register, amena, ticket(1, 4))
  register.pay(march(5), march(5))
  correct(edit register, ticket(1, 4), 12, reason: "Another worker sewed half of them. ".repeat(5))
  style.set_rate(4, march(1), Rate { sewing: 1.50, repair: 0.25 })
  register.revise_style(shirt_id, style)

  tab = open_with(register, "/pay?show=101")
  tab.resize(each(500, 720), 900)
  tab.set_printing(true)
  expect tab.texts(css(".from-to")) == ["24 → 12", "1.25 → 1.50"]
  expect tab.bounding_boxes(css(".from-to")).all(it => it.height < 24)
  expect not tab.overflows_horizontally(css(".slip"))
}
