// A clerk who's scanning a stack of tickets doesn't look at the screen, or touch a key between
// them.
import json
import test_tabs { BrowserTab, css }
import ../book { Saved }
import ../office { open_with, scan }
import ../rules/bundle { Label }
import ../rules/helpers { march, shirt_id, workshop }
import ../words

with test_tabs

// Besides the workshop's bundles there's 11, and 4, which wasn't cut until March 10.
fn open_for_amena() -> BrowserTab {
  var register = workshop()
  register.cut_bundles(11, 1, shirt_id, Label { pieces: 24, cut_on: march(1) })
  register.cut_bundles(4, 1, shirt_id, Label { pieces: 24, cut_on: march(10) })
  tab = open_with(register, "/")
  tab.type("Worker", "101")
  tab.press("enter")
  tab
}

// Every claim that has been saved, oldest first.
fn entered(tab: BrowserTab) -> List<Text> {
  saved = json.decode<Saved>(tab.stored(:unsent, book.storage_key) else panic("nothing is saved"))
  saved.register.lines().sorted_by(it => it.entry.id).map(line => {
    entry = line.entry
    "{words.ticket(line.ticket())} {entry.worker} {entry.day} {entry.work.name} {entry.claimed}"
  })
}

fn refused(tab: BrowserTab) -> List<Text> { tab.texts(css(".refused li")) }

test "an unknown ticket stays in view until the next worker, and the rest of the stack is entered" {
  tab = open_for_amena()
  for number in ["9-01", "1-01", "1-02"] { scan(tab, number) }
  expect tab.texts(css(".claims .number, .earned")) == ["Tk 84.00", "36.00", "48.00"]
  expect refused(tab) == ["9-01 There's no ticket “9-01”."]
  tab.type("Worker", "102")
  expect refused(tab) == []
}

test "a misread isn't joined to the next scan" {
  tab = open_for_amena()
  for number in ["1", "1-02"] { scan(tab, number) }
  expect entered(tab) == ["1-02 101 2027-03-20 sewing 24"]
}

test "each refusal is shown with its own reason" {
  tab = open_for_amena()
  tab.type("Day of the work", "2027-03-05")
  tab.focus("Ticket")
  for number in ["4-01", "9-01", "1-01"] { scan(tab, number) }
  expect entered(tab) == ["1-01 101 2027-03-05 sewing 24"]
  expect refused(tab)
    == ["9-01 There's no ticket “9-01”.", "4-01 Work can't be dated before its bundle was cut."]
}
