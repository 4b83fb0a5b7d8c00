// The cases of the ticket "Keys that lose scans, remove records or choose the wrong worker, and an
// erased repayment", through the page.
import test_tabs { BrowserTab }
import ./office { click_month, draft, listed, open_with, press_keys, saved_register, scan }
import ./rules/helpers { workshop }

with test_tabs

fn choose(tab: BrowserTab, worker: Str) {
  tab.type("Worker", worker)
  tab.press("enter")
}

fn open_for_amena() -> BrowserTab {
  tab = open_with(workshop(), "/")
  choose(tab, "101")
  tab
}

// The day of the month of each claim, oldest first.
fn days_entered(tab: BrowserTab) -> List<Int> {
  saved_register(tab).lines().sorted_by(it => it.entry.id).map(it => it.entry.day.day)
}

test "1: one Tab after the day reaches Ticket, and a whole day with dashes isn't a scan" {
  set_time_limit(2m)
  tab = open_for_amena()
  click_month(tab)
  press_keys(tab, "03052027")
  tab.press("tab")
  for number in ["1-01", "1-02", "1-03", "1-04", "2-01", "2-02"] { scan(tab, number) }
  expect days_entered(tab) == [5, 5, 5, 5, 5, 5] and draft(tab) == "Tk 270.00"

  tab.click("Desk")
  click_month(tab)
  scan(tab, "03-06-2027")
  scan(tab, "2-03")
  expect listed(tab) == [] and days_entered(tab)[6..] == [6]
}

test "2: a scan straight after a day with dashes is listed, and so is part of a day" {
  set_time_limit(2m)
  tab = open_for_amena()
  for (day, number) in [("03-05-2027", "1-01"), ("03-05", "1-02"), ("03-06", "")] {
    click_month(tab)
    press_keys(tab, day)
    scan(tab, number)
    expect listed(tab).first() == "{day}{number}" and tab.value("Day of the work") == ""
  }

  expect listed(tab).size == 3 and days_entered(tab) == []
}
