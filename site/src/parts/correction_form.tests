// Correcting a claim that has been paid, through the page.
import test_tabs { BrowserTab, css }
import ../office {
  back_up, cancel, cash, correct_and_close, debts, draft, enter, enter_correction, go_to, open_slip,
  open_with, paid_runs, pay, restore, saved_register, table_rows,
}
import ../rules/helpers { march, workshop }

with test_tabs

test "a correction offers only the other workers, and refuses Bengali digits that the desk takes" {
  tab = open_with(workshop(), "/")
  enter(tab, "101", ["1-01"], day: 20, pieces: "১২")
  expect pay(tab) == ["Amena | – | 24.00 | –"]
  enter_correction(tab, "1-01", "৬")
  expect tab.is_visible("Enter a whole number of pieces.")
  expect tab.texts(css("dialog option")) == ["Leave them unclaimed", "102 Bilkis"]
  expect saved_register(tab).entries().map(it => it.allowed) == [12]
}

test "the wrong worker was paid, and then the runs that mend that are canceled" {
  set_time_limit(5m)
  tab = open_with(workshop(), "/")
  enter(tab, "101", ["1-01"])
  expect pay(tab) == ["Amena | – | 48.00 | –"]
  tab.click("All slips")
  first_slip = tab.texts(css(".slip"))
  enter(tab, "102", ["1-01"])
  expect tab.is_visible("Overclaimed")
  for (pieces, reason, why) in [
    ("24", "Wrong", "fewer pieces"), ("25", "Wrong", "fewer pieces"), ("0", "", "Give a reason"),
  ] {
    enter_correction(tab, "1-01", pieces, reason: reason)
    expect tab.has_text(css("dialog"), why)
    tab.press("escape")
  }

  correct_and_close(tab, "1-01", "0")
  go_to(tab, "Checks")
  expect tab.is_visible("Every ticket adds up")
  expect pay(tab) == ["Amena | – | 0.00 | 48.00", "Bilkis | – | 48.00 | –"]
  enter(tab, "101", ["1-02"], day: 11)
  expect pay(tab) == ["Amena | 36.00 | 0.00 | 12.00"]
  enter(tab, "101", ["1-03"], day: 12)
  expect pay(tab) == ["Amena | 12.00 | 60.00 | –"]
  expect paid_runs(tab) == ["Tk 48.00", "Tk 48.00", "Tk 0.00", "Tk 60.00"]
  expect open_slip(tab, 1)[1] == "1-01 Make collar 24 2.00 48.00"
  expect tab.texts(css(".slip")) == first_slip

  cancel(tab, 4)
  expect debts(tab) == ["12.00"]
  cancel(tab, 3)
  expect debts(tab) == ["48.00"]
  cancel(tab, 2)
  expect debts(tab) == []
  go_to(tab, "Pay")
  expect cash(tab) == ["Amena | 48.00 | 60.00 | –", "Bilkis | – | 48.00 | –"]
  tab.click("Amena")
  expect tab.texts(css(".debt dd")) == ["0.00", "48.00", "48.00", "0.00"]
}

fn paid_above_minimum() -> BrowserTab {
  var register = workshop()
  register.set_minimum(march(1), 100)
  tab = open_with(register, "/")
  enter(tab, "101", ["1-01", "1-02", "1-03"])
  expect pay(tab) == ["Amena | – | 156.00 | –"]
  tab
}

test "only pay above the minimum is taken back, or recovered" {
  set_time_limit(5m)
  tab = paid_above_minimum()
  correct_and_close(tab, "1-03", "0", naming: "102 Bilkis")
  enter(tab, "101", ["2-01", "2-03"], day: 11)
  enter(tab, "101", ["2-04"], day: 12)
  expect pay(tab)[0] == "Amena | 20.00 | 200.00 | 36.00"
  expect table_rows(tab)[1]
    == "102 | Bilkis | 72.00 | – | 28.00 | – | – | – | 100.00 | – | – | – | –"
  tab.click("Amena")
  expect tab.texts(css(".debt dd")) == ["0.00", "56.00", "20.00", "36.00"]
}

test "a day keeps its minimum, though that's lowered and no pieces are left" {
  set_time_limit(5m)
  tab = paid_above_minimum()
  go_to(tab, "Pay")
  tab.click("Set the minimum")
  tab.type("Taka a day", "50")
  tab.type("In force from", "2027-03-01")
  tab.click("Set minimum")
  for number in ["1-01", "1-02", "1-03"] { correct_and_close(tab, number, "0") }
  expect pay(tab) == ["Amena | – | 0.00 | 56.00"]
}

fn pieces_on_ticket(tab: BrowserTab) -> Int { saved_register(tab).entries()[0].allowed }

test "a waiting correction can be undone or withdrawn, and outlasts its claim's run" {
  set_time_limit(5m)
  tab = open_with(workshop(), "/")
  enter(tab, "101", ["1-01"])
  expect pay(tab) == ["Amena | – | 48.00 | –"]
  backup = back_up(tab)
  correct_and_close(tab, "1-01", "12")
  tab.click("Undo")
  expect pieces_on_ticket(tab) == 24
  tab.click("Redo")
  expect pieces_on_ticket(tab) == 12

  tab.click("Backup")
  restore(tab, backup)
  expect tab.is_visible("Restore this backup?") and not tab.has_text(css("body"), "You'd lose")
  for button in ["Cancel", "Close", "Open 1-01", "Withdraw", "Close"] { tab.click(button) }
  expect draft(tab) == "Tk 0.00" and tab.is_visible("Nothing is owed for work up to this day.")

  correct_and_close(tab, "1-01", "12")
  tab.click("Edit")
  tab.type("Pieces in a bundle", "12")
  for button in ["Save", "Open 1-01", "Withdraw"] { tab.click(button) }
  expect tab.has_text(css("body"), "More pieces would then stand paid than the bundle has.")
  tab.click("Close")
  cancel(tab, 1)
  expect cash(tab) == ["Amena | – | 24.00 | –"] and debts(tab) == []
}
