// Debts that are repaid in cash or let off, through the page.
import test_tabs { BrowserTab, css, open_tab }
import ../office {
  back_up, cancel, correct_and_close, debt_lines, debts, enter, enter_correction, enter_repayment,
  fill_in_debt, go_to, is_rate_refused, open_debt, open_rates, open_slip, open_with, paid_runs, pay,
  record_as_paid, reductions, restore, saved_register, set_rate, table_rows,
}
import ../rules/helpers { march, owing_48, repay, workshop }

with test_tabs

fn let_off(tab: BrowserTab, amount: Str, reason: Str) {
  fill_in_debt(tab, "Let off", amount, reason: reason)
  tab.click("Enter")
}

test "an amount that isn't owed is refused, and so is letting off with no reason" {
  set_time_limit(2m)
  tab = open_with(owing_48(), "/workers")
  expect tab.count(css("[aria-label*=' owes ']")) == 1
  range = "Enter an amount from Tk 0.01 up to what she owes."
  for (amount, why) in [
    ("0", range),
    ("-5", range),
    ("−5", range),
    ("48.01", range),
    ("", "This is required."),
    ("1.005", "at most 2 decimal places"),
  ] {
    enter_repayment(tab, amount)
    expect tab.has_text(css("dialog"), why)
    tab.click("Cancel")
  }

  let_off(tab, "10.00", " ")
  expect tab.has_text(css("dialog"), "Give a reason for letting her off.")
  tab.click("Cancel")
  expect debts(tab) == ["48.00"] and saved_register(tab) == owing_48()
}

test "a repayment lowers the debt at once, and the next run recovers what's left" {
  set_time_limit(2m)
  tab = open_with(owing_48(), "/")
  second_slip = open_slip(tab, 2, part: ".slip")
  enter_repayment(tab, "20.00")
  expect debts(tab) == ["28.00"]
  go_to(tab, "Pay")
  expect tab.is_disabled("Record as paid")
  expect open_slip(tab, 2, part: ".slip") == second_slip
    and open_slip(tab, 2, part: debt_lines)[3] == "Still owed 48.00"

  enter(tab, "101", ["1-02"], day: 11)
  expect pay(tab) == ["Amena | 28.00 | 8.00 | –"] and paid_runs(tab)[2] == "Tk 8.00"
  expect open_slip(tab, 3, part: debt_lines) == [
    "Owed before 48.00",
    "Repaid in cash 20.00",
    "Added 0.00",
    "Recovered 28.00",
    "Still owed 0.00",
    "Repaid in cash on 20 Mar 2027: Tk 20.00",
  ]
  expect reductions(tab) == (["Repaid in cash on 20 Mar 2027: Tk 20.00 In run 3"], 0)
  open_debt(tab)
  expect tab.is_visible("She owes nothing.") and tab.count(css("dialog form")) == 0
}

test "Enter in a debt that has been repaid removes nothing" {
  var register = owing_48()
  repay(edit register, 48)
  tab = open_with(register, "/workers")
  tab.click("Amena owes Tk 0.00")
  tab.press("enter")
  expect saved_register(tab) == register and debts(tab) == []
}

test "someone who's let off all of it has one last slip" {
  set_time_limit(2m)
  tab = open_with(owing_48(), "/")
  let_off(tab, "48", "Left the factory")
  enter(tab, "102", ["1-01"])
  go_to(tab, "Pay")
  tab.type("Work up to", "2027-03-10")
  tab.press("enter")
  record_as_paid(tab)
  expect tab.texts(css(".stats dd"))[0] == "Tk 48.00"
    and tab.texts(css(".stats div")).has("Let off 48.00")
  expect open_slip(tab, 3, part: ".total dd") == ["Tk 0.00"]
  expect open_slip(tab, 3, part: ".debt li")
    == ["Let off on 20 Mar 2027: Tk 48.00 (Left the factory)"]

  enter(tab, "102", ["1-02"])
  expect pay(tab) == ["Bilkis | – | 36.00 | –"]
  tab.click("All slips")
  expect tab.texts(css(".slip h2")) == ["Bilkis"]
}

test "reductions are undone, redone and removed, and outlast a reload and a backup" {
  set_time_limit(2m)
  tab = open_with(owing_48(), "/")
  enter_repayment(tab, "10.00")
  let_off(tab, "8.50", "Illness")
  expect debts(tab) == ["29.50"]
  tab.click("Undo")
  expect debts(tab) == ["38.00"]
  tab.click("Redo")
  expect debts(tab) == ["29.50"]
  open_debt(tab)
  for button in ["Remove: Repaid in cash on 20 Mar 2027: Tk 10.00", "Cancel"] { tab.click(button) }
  expect debts(tab) == ["39.50"]
  tab.reload()
  expect debts(tab) == ["39.50"]

  home = open_tab("/", browser: "home")
  home.click("Backup")
  restore(home, back_up(tab))
  home.click("Replace")
  expect debts(home) == ["39.50"]
  expect reductions(home)
    == (["Let off on 20 Mar 2027: Tk 8.50 (Illness) Waiting for the next run"], 1)
}

test "a row adds across, and the CSV ends with what's added, repaid and let off" {
  set_time_limit(2m)
  var register = workshop()
  register.set_minimum(march(1), 100)
  tab = open_with(register, "/")
  enter(tab, "101", ["1-01", "1-02", "1-03"])
  expect pay(tab) == ["Amena | – | 156.00 | –"]
  enter_correction(tab, "1-03", "0")
  tab.click("Close")
  pay(tab)
  expect table_rows(tab)
    == ["101 | Amena | – | – | 16.00 | −72.00 | 56.00 | – | 0.00 | – | – | 56.00 | –"]

  enter_repayment(tab, "40.00")
  enter(tab, "101", ["2-01", "2-03"], day: 11)
  expect pay(tab) == ["Amena | 16.00 | 104.00 | –"]
  tab.click("Download CSV")
  expect tab.downloads()[0].text().lines()[1].ends_with(",0.00,40.00,0.00")
}

fn can_clear_out(tab: BrowserTab) -> Bool {
  tab.click("Backup")
  is_offered = tab.is_visible("clear out old bundles")
  tab.click("Close")
  is_offered
}

test "a debt outlasts its bundle, a reload and a move to another browser" {
  set_time_limit(5m)
  tab = open_with(workshop(), "/")
  enter(tab, "101", ["1-01", "1-02", "1-03", "1-04"])
  enter(tab, "101", ["1-01"], pieces: "10", work: "Repair")
  expect pay(tab) == ["Amena | – | 191.00 | –"]
  enter(tab, "102", ["2-01"])
  expect pay(tab) == ["Bilkis | – | 48.00 | –"] and can_clear_out(tab)
  correct_and_close(tab, "1-01", "0", work: "repair")
  expect not can_clear_out(tab)
  expect pay(tab) == ["Amena | – | 0.00 | 5.00"] and not can_clear_out(tab)
  enter(tab, "102", ["2-02"])
  expect pay(tab) == ["Amena | – | 0.00 | 5.00", "Bilkis | – | 36.00 | –"]
  for button in ["Backup", "clear out old bundles", "Back up and clear out", "Close"] {
    tab.click(button)
  }

  expect saved_register(tab).was_cleared_out(1) and debts(tab) == ["5.00"]
  tab.reload()
  expect debts(tab) == ["5.00"]

  home = open_tab("/", browser: "home")
  home.click("Backup")
  restore(home, back_up(tab))
  home.click("Replace")
  expect debts(home) == ["5.00"]
  open_rates(home, "Hem")
  set_rate(home, "1.50", "2027-03-01")
  expect is_rate_refused(home)
  home.press("escape")
  enter(home, "101", ["3-01"], day: 11)
  expect pay(home) == ["Amena | 5.00 | 43.00 | –"]
  expect paid_runs(home) == ["Tk 191.00", "Tk 48.00", "Tk 0.00", "Tk 36.00", "Tk 43.00"]
}

test "a repayment outlasts clearing out" {
  set_time_limit(2m)
  tab = open_with(workshop(), "/")
  enter(tab, "101", ["1-01", "1-02", "1-03", "1-04"])
  enter(tab, "101", ["1-01"], pieces: "10", work: "Repair")
  expect pay(tab) == ["Amena | – | 191.00 | –"]
  enter_correction(tab, "1-01", "0", work: "repair")
  tab.click("Close")
  expect pay(tab) == ["Amena | – | 0.00 | 5.00"]
  enter_repayment(tab, "2.00")
  enter(tab, "102", ["2-01"])
  expect pay(tab) == ["Amena | – | 0.00 | 3.00", "Bilkis | – | 48.00 | –"]
  for button in ["Backup", "clear out old bundles", "Back up and clear out", "Close"] {
    tab.click(button)
  }

  expect saved_register(tab).was_cleared_out(1) and debts(tab) == ["3.00"]
  expect reductions(tab) == (["Repaid in cash on 20 Mar 2027: Tk 2.00 In run 3"], 0)
}

test "the run that made a debt is canceled only once the repayment has been removed" {
  set_time_limit(2m)
  tab = open_with(owing_48(), "/")
  enter_repayment(tab, "20")
  cancel(tab, 2)
  expect tab.has_text(css("body"), "Without this run, card 101 would have repaid")
  expect paid_runs(tab).size == 2 and debts(tab) == ["28.00"]
  open_debt(tab)
  for button in ["Remove: Repaid in cash on 20 Mar 2027: Tk 20.00", "Cancel"] { tab.click(button) }
  cancel(tab, 2)
  expect paid_runs(tab).size == 1 and debts(tab) == []
}

test "two tabs can't repay more than is owed, or record a run without the other's repayment" {
  set_time_limit(2m)
  (first, second) = (open_with(owing_48(), "/"), open_tab("/"))
  fill_in_debt(first, "Repaid in cash", "30")
  enter_repayment(second, "20")
  first.click("Enter")
  expect first.has_text(css("dialog"), "Enter an amount from Tk 0.01 up to what she owes.")
  first.click("Cancel")

  enter(first, "102", ["1-01"])
  go_to(first, "Pay")
  first.click("Record as paid")
  enter_repayment(second, "8")
  first.click(css("dialog button", text: "Pay"))
  expect first.has_text(css("body"), "The figures have just changed in another tab.")
  expect paid_runs(first).size == 2 and debts(first) == ["20.00"]
}
