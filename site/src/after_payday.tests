// The cases of the ticket "Corrections after payday", through the page. The eighth is in test/.
import test_tabs { BrowserTab, css, open_tab }
import ./office {
  back_up, cancel, cash, debts, draft, enter, enter_correction, go_to, open_rates, open_slip,
  open_ticket, open_with, paid_runs, pay, record_as_paid, restore, saved_register, set_rate,
  table_rows,
}
import ./rules/helpers { march, workshop }
import ./rules/units { Price }

with test_tabs

fn start(minimum: Price? = none) -> BrowserTab {
  var register = workshop()
  if minimum is some(amount) { register.set_minimum(march(1), amount) }
  open_with(register, "/")
}

fn correct(tab: BrowserTab, number: Str, pieces: Str, work: Str = "claim", naming: Str = "") {
  enter_correction(tab, number, pieces, reason: "Wrong worker", work: work, naming: naming)
  tab.click("Close")
}

fn agree_to(tab: BrowserTab, question: Str) {
  expect tab.is_visible(question)
  tab.click("Raise")
}

fn is_refused(tab: BrowserTab) -> Bool {
  tab.has_text(css("body"), "That would change the rate of work that has been paid.")
}

test "1 and 2: the wrong worker was paid, and then the runs that mend that are canceled" {
  set_time_limit(5m)
  tab = start()
  enter(tab, "101", ["1-01"])
  expect pay(tab) == ["Amena | – | 48.00 | –"]
  tab.click("All slips")
  first_slip = tab.texts(css(".slip"))
  enter(tab, "102", ["1-01"])
  expect tab.is_visible("Overclaimed")
  for (pieces, reason, why) in [
    ("24", "Wrong", "fewer pieces"), ("25", "Wrong", "fewer pieces"), ("0", "", "Give a reason"),
  ] {
    enter_correction(tab, "1-01", pieces, reason: reason)
    expect tab.has_text(css("dialog"), why)
    tab.press("escape")
  }

  correct(tab, "1-01", "0")
  go_to(tab, "Checks")
  expect tab.is_visible("Every ticket adds up")
  expect pay(tab) == ["Amena | – | 0.00 | 48.00", "Bilkis | – | 48.00 | –"]
  enter(tab, "101", ["1-02"], day: 11)
  expect pay(tab) == ["Amena | 36.00 | 0.00 | 12.00"]
  enter(tab, "101", ["1-03"], day: 12)
  expect pay(tab) == ["Amena | 12.00 | 60.00 | –"]
  expect paid_runs(tab) == ["Tk 48.00", "Tk 48.00", "Tk 0.00", "Tk 60.00"]
  expect open_slip(tab, 1)[1] == "1-01 Make collar 24 2.00 48.00"
  expect tab.texts(css(".slip")) == first_slip

  cancel(tab, 4)
  expect debts(tab) == ["12.00"]
  cancel(tab, 3)
  expect debts(tab) == ["48.00"]
  cancel(tab, 2)
  expect debts(tab) == []
  go_to(tab, "Pay")
  expect cash(tab) == ["Amena | 48.00 | 60.00 | –", "Bilkis | – | 48.00 | –"]
  tab.click("Amena")
  expect tab.texts(css(".debt dd")) == ["0.00", "48.00", "48.00", "0.00"]
}

fn paid_above_minimum() -> BrowserTab {
  tab = start(minimum: 100)
  enter(tab, "101", ["1-01", "1-02", "1-03"])
  expect pay(tab) == ["Amena | – | 156.00 | –"]
  tab
}

test "3: only pay above the minimum is taken back, or recovered" {
  set_time_limit(5m)
  tab = paid_above_minimum()
  correct(tab, "1-03", "0", naming: "102 Bilkis")
  enter(tab, "101", ["2-01", "2-03"], day: 11)
  enter(tab, "101", ["2-04"], day: 12)
  expect pay(tab)[0] == "Amena | 20.00 | 200.00 | 36.00"
  expect table_rows(tab)[1]
    == "102 | Bilkis | 72.00 | – | 28.00 | – | – | – | 100.00 | – | – | – | –"
  tab.click("Amena")
  expect tab.texts(css(".debt dd")) == ["0.00", "56.00", "20.00", "36.00"]
}

test "3: a day keeps its minimum, though that's lowered and no pieces are left" {
  set_time_limit(5m)
  tab = paid_above_minimum()
  go_to(tab, "Pay")
  tab.click("Set the minimum")
  tab.type("Taka a day", "50")
  tab.type("In force from", "2027-03-01")
  tab.click("Set minimum")
  for number in ["1-01", "1-02", "1-03"] { correct(tab, number, "0") }
  expect pay(tab) == ["Amena | – | 0.00 | 56.00"]
}

test "4: a raise is asked about, set against top-ups, and final once it's paid" {
  set_time_limit(5m)
  tab = start(minimum: 50)
  enter(tab, "101", ["1-01"])
  enter(tab, "101", ["2-01", "2-02"], day: 11)
  enter(tab, "102", ["3-01"], day: 5)
  expect pay(tab) == ["Amena | – | 134.00 | –", "Bilkis | – | 50.00 | –"]
  (paid, first_slip) = (saved_register(tab), open_slip(tab, 1))

  question = "Raise 2 paid claims by Tk 24.00?"
  open_rates(tab, "Make collar")
  set_rate(tab, "2.50", "2027-03-08")
  expect tab.is_visible(question)
  tab.press("escape")
  expect saved_register(tab) == paid
  tab.click("Set rate")
  agree_to(tab, question)
  open_rates(tab, "Make collar")
  tab.click("Remove the rate from 8 Mar 2027")
  expect saved_register(tab) == paid
  open_rates(tab, "Make collar")
  set_rate(tab, "2.50", "2027-03-08")
  agree_to(tab, question)

  expect pay(tab) == ["Amena | – | 22.00 | –"]
  expect open_slip(tab, 2) == [
    "Wed 10 Mar 2027 10.00",
    "1-01 Make collar, paid in run 1 24 2.00 → 2.50 12.00",
    "Less what this day was already paid as a top-up −2.00",
    "Thu 11 Mar 2027 12.00",
    "2-01 Make collar, paid in run 1 24 2.00 → 2.50 12.00",
  ]
  expect open_slip(tab, 1) == first_slip

  raised = saved_register(tab)
  open_rates(tab, "Make collar")
  set_rate(tab, "2.25", "2027-03-08")
  expect is_refused(tab)
  open_rates(tab, "Make collar")
  tab.click("Remove the rate from 8 Mar 2027")
  expect is_refused(tab) and saved_register(tab) == raised
}

test "5: arrears are on the corrected pieces, and recover a debt" {
  set_time_limit(5m)
  tab = start()
  enter(tab, "101", ["1-01"])
  enter(tab, "101", ["1-02"], pieces: "10", work: "Repair")
  expect pay(tab) == ["Amena | – | 55.50 | –"]
  correct(tab, "1-01", "18")
  correct(tab, "1-02", "4", work: "repair")
  open_rates(tab, "Make collar")
  set_rate(tab, "2.20", "2027-03-01")
  agree_to(tab, "Raise 1 paid claim by Tk 3.60?")
  enter(tab, "102", ["1-01"], day: 5, pieces: "6")

  go_to(tab, "Pay")
  tab.type("Work up to", "2027-03-05")
  tab.press("enter")
  record_as_paid(tab)
  expect cash(tab) == ["Amena | – | 0.00 | 12.90", "Bilkis | – | 13.20 | –"]
  expect open_slip(tab, 2) == [
    "Wed 10 Mar 2027 −12.90",
    "1-01 Make collar, paid in run 1 Wrong worker 24 → 18 2.00 → 2.20 −8.40",
    "1-02 Join shoulders (repair), paid in run 1 Wrong worker 10 → 4 0.75 −4.50",
  ]

  open_rates(tab, "Make collar")
  set_rate(tab, "3.00", "2027-03-01")
  agree_to(tab, "Raise 2 paid claims by Tk 19.20?")
  open_ticket(tab, "1-01")
  expect tab.texts(css(".history"))[..3] == [
    "Corrected from 24 to 18: Wrong worker (run 2)",
    "Raised from Tk 2.00 to 2.20 (run 2)",
    "Raised from Tk 2.20 to 3.00 (waiting for the next run)",
  ]
  tab.click("Close")
  expect pay(tab) == ["Amena | 12.90 | 1.50 | –", "Bilkis | – | 4.80 | –"]
}

fn pieces_on_ticket(tab: BrowserTab) -> Int { saved_register(tab).entries()[0].allowed }

test "6: a waiting correction can be undone or withdrawn, and outlasts its claim's run" {
  set_time_limit(5m)
  tab = start()
  enter(tab, "101", ["1-01"])
  expect pay(tab) == ["Amena | – | 48.00 | –"]
  backup = back_up(tab)
  correct(tab, "1-01", "12")
  tab.click("Undo")
  expect pieces_on_ticket(tab) == 24
  tab.click("Redo")
  expect pieces_on_ticket(tab) == 12

  tab.click("Backup")
  restore(tab, backup)
  expect tab.is_visible("Restore this backup?") and not tab.has_text(css("body"), "You'd lose")
  for button in ["Cancel", "Close", "Open 1-01", "Withdraw", "Close"] { tab.click(button) }
  expect draft(tab) == "Tk 0.00" and tab.is_visible("Nothing is owed for work up to this day.")

  correct(tab, "1-01", "12")
  tab.click("Edit")
  tab.type("Pieces in a bundle", "12")
  for button in ["Save", "Open 1-01", "Withdraw"] { tab.click(button) }
  expect tab.has_text(css("body"), "More pieces would then stand paid than the bundle has.")
  tab.click("Close")
  cancel(tab, 1)
  expect cash(tab) == ["Amena | – | 24.00 | –"] and debts(tab) == []
}

fn can_clear_out(tab: BrowserTab) -> Bool {
  tab.click("Backup")
  is_offered = tab.is_visible("clear out old bundles")
  tab.click("Close")
  is_offered
}

test "7: a debt outlasts its bundle, a reload and a move to another browser" {
  set_time_limit(5m)
  tab = start()
  enter(tab, "101", ["1-01", "1-02", "1-03", "1-04"])
  enter(tab, "101", ["1-01"], pieces: "10", work: "Repair")
  expect pay(tab) == ["Amena | – | 191.00 | –"]
  enter(tab, "102", ["2-01"])
  expect pay(tab) == ["Bilkis | – | 48.00 | –"] and can_clear_out(tab)
  correct(tab, "1-01", "0", work: "repair")
  expect not can_clear_out(tab)
  expect pay(tab) == ["Amena | – | 0.00 | 5.00"] and not can_clear_out(tab)
  enter(tab, "102", ["2-02"])
  expect pay(tab) == ["Amena | – | 0.00 | 5.00", "Bilkis | – | 36.00 | –"]
  for button in ["Backup", "clear out old bundles", "Back up and clear out", "Close"] {
    tab.click(button)
  }

  expect saved_register(tab).was_cleared_out(1) and debts(tab) == ["5.00"]
  tab.reload()
  expect debts(tab) == ["5.00"]

  home = open_tab("/", browser: "home")
  home.click("Backup")
  restore(home, back_up(tab))
  home.click("Replace")
  expect debts(home) == ["5.00"]
  open_rates(home, "Hem")
  set_rate(home, "1.50", "2027-03-01")
  expect is_refused(home)
  home.press("escape")
  enter(home, "101", ["3-01"], day: 11)
  expect pay(home) == ["Amena | 5.00 | 43.00 | –"]
  expect paid_runs(home) == ["Tk 191.00", "Tk 48.00", "Tk 0.00", "Tk 36.00", "Tk 43.00"]
}
