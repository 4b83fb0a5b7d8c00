// The cases of the ticket "Debts that are repaid in cash, or let off", through the page.
import json
import test_tabs { BrowserTab, css, open_tab }
import ./office {
  EarlierLayout, back_up, cancel, debts, enter, enter_correction, go_to, open_slip, open_with,
  paid_runs, pay, record_as_paid, restore, saved_register, table_rows,
}
import ./rules/helpers { march, owing_48, workshop }
import ./shelf

with test_tabs

fn open_debt(tab: BrowserTab) {
  go_to(tab, "Workers")
  tab.click(css("[aria-label^='Amena owes']"))
}

fn fill_in(tab: BrowserTab, kind: Str, amount: Str, reason: Str = "") {
  open_debt(tab)
  tab.type("Taka", amount)
  tab.type("Entered as", kind)
  tab.type("Reason", reason)
}

fn repay(tab: BrowserTab, amount: Str) {
  fill_in(tab, "Repaid in cash", amount)
  tab.click("Enter")
}

fn let_off(tab: BrowserTab, amount: Str, reason: Str) {
  fill_in(tab, "Let off", amount, reason: reason)
  tab.click("Enter")
}

// Amena's entries in Workers, and how many of them can be removed.
fn entries(tab: BrowserTab) -> (List<Text>, Int) {
  open_debt(tab)
  listed = (tab.texts(css("dialog li")), tab.count(css("dialog li button")))
  tab.press("escape")
  listed
}

const debt_lines = ".debt dl div, .debt li"

test "1: an amount that isn't owed is refused, and so is letting off with no reason" {
  set_time_limit(2m)
  tab = open_with(owing_48(), "/workers")
  expect tab.count(css("[aria-label*=' owes ']")) == 1
  range = "Enter an amount from Tk 0.01 up to what she owes."
  for (amount, why) in [
    ("0", range),
    ("-5", range),
    ("−5", range),
    ("48.01", range),
    ("", "This is required."),
    ("1.005", "at most 2 decimal places"),
  ] {
    repay(tab, amount)
    expect tab.has_text(css("dialog"), why)
    tab.click("Cancel")
  }

  let_off(tab, "10.00", " ")
  expect tab.has_text(css("dialog"), "Give a reason for letting her off.")
  tab.click("Cancel")
  expect debts(tab) == ["48.00"] and saved_register(tab) == owing_48()
}

test "1 and 2: a repayment lowers the debt at once, and the next run recovers what's left" {
  set_time_limit(2m)
  tab = open_with(owing_48(), "/")
  second_slip = open_slip(tab, 2, part: ".slip")
  repay(tab, "20.00")
  expect debts(tab) == ["28.00"]
  go_to(tab, "Pay")
  expect tab.is_disabled("Record as paid")
  expect open_slip(tab, 2, part: ".slip") == second_slip
    and open_slip(tab, 2, part: debt_lines)[3] == "Still owed 48.00"

  enter(tab, "101", ["1-02"], day: 11)
  expect pay(tab) == ["Amena | 28.00 | 8.00 | –"] and paid_runs(tab)[2] == "Tk 8.00"
  expect open_slip(tab, 3, part: debt_lines) == [
    "Owed before 48.00",
    "Repaid in cash 20.00",
    "Added 0.00",
    "Recovered 28.00",
    "Still owed 0.00",
    "Repaid in cash on 20 Mar 2027: Tk 20.00",
  ]
  expect entries(tab) == (["Repaid in cash on 20 Mar 2027: Tk 20.00 In run 3"], 0)
  open_debt(tab)
  expect tab.is_visible("She owes nothing.") and tab.count(css("dialog form")) == 0
}

test "3: someone who's let off all of it has one last slip" {
  set_time_limit(2m)
  tab = open_with(owing_48(), "/")
  let_off(tab, "48", "Left the factory")
  enter(tab, "102", ["1-01"])
  go_to(tab, "Pay")
  tab.type("Work up to", "2027-03-10")
  tab.press("enter")
  record_as_paid(tab)
  expect tab.texts(css(".stats dd"))[0] == "Tk 48.00"
    and tab.texts(css(".stats div")).has("Let off 48.00")
  expect open_slip(tab, 3, part: ".total dd") == ["Tk 0.00"]
  expect open_slip(tab, 3, part: ".debt li")
    == ["Let off on 20 Mar 2027: Tk 48.00 (Left the factory)"]

  enter(tab, "102", ["1-02"])
  expect pay(tab) == ["Bilkis | – | 36.00 | –"]
  tab.click("All slips")
  expect tab.texts(css(".slip h2")) == ["Bilkis"]
}

test "4: entries are undone, redone and removed, and outlast a reload and a backup" {
  set_time_limit(2m)
  tab = open_with(owing_48(), "/")
  repay(tab, "10.00")
  let_off(tab, "8.50", "Illness")
  expect debts(tab) == ["29.50"]
  tab.click("Undo")
  expect debts(tab) == ["38.00"]
  tab.click("Redo")
  expect debts(tab) == ["29.50"]
  open_debt(tab)
  for button in ["Remove: Repaid in cash on 20 Mar 2027: Tk 10.00", "Cancel"] { tab.click(button) }
  expect debts(tab) == ["39.50"]
  tab.reload()
  expect debts(tab) == ["39.50"]

  home = open_tab("/", browser: "home")
  home.click("Backup")
  restore(home, back_up(tab))
  home.click("Replace")
  expect debts(home) == ["39.50"]
  expect entries(home)
    == (["Let off on 20 Mar 2027: Tk 8.50 (Illness) Waiting for the next run"], 1)
}

test "5: a row adds across, and the CSV ends with what's added, repaid and let off" {
  set_time_limit(2m)
  var register = workshop()
  register.set_minimum(march(1), 100)
  tab = open_with(register, "/")
  enter(tab, "101", ["1-01", "1-02", "1-03"])
  expect pay(tab) == ["Amena | – | 156.00 | –"]
  enter_correction(tab, "1-03", "0")
  tab.click("Close")
  pay(tab)
  expect table_rows(tab)
    == ["101 | Amena | – | – | 16.00 | −72.00 | 56.00 | – | 0.00 | – | – | 56.00 | –"]

  repay(tab, "40.00")
  enter(tab, "101", ["2-01", "2-03"], day: 11)
  expect pay(tab) == ["Amena | 16.00 | 104.00 | –"]
  tab.click("Download CSV")
  expect tab.downloads()[0].text().lines()[1].ends_with(",0.00,40.00,0.00")
}

test "6: a repayment outlasts clearing out" {
  set_time_limit(2m)
  tab = open_with(workshop(), "/")
  enter(tab, "101", ["1-01", "1-02", "1-03", "1-04"])
  enter(tab, "101", ["1-01"], pieces: "10", work: "Repair")
  expect pay(tab) == ["Amena | – | 191.00 | –"]
  enter_correction(tab, "1-01", "0", work: "repair")
  tab.click("Close")
  expect pay(tab) == ["Amena | – | 0.00 | 5.00"]
  repay(tab, "2.00")
  enter(tab, "102", ["2-01"])
  expect pay(tab) == ["Amena | – | 0.00 | 3.00", "Bilkis | – | 48.00 | –"]
  for button in ["Backup", "clear out old bundles", "Back up and clear out", "Close"] {
    tab.click(button)
  }

  expect saved_register(tab).was_cleared_out(1) and debts(tab) == ["3.00"]
  expect entries(tab) == (["Repaid in cash on 20 Mar 2027: Tk 2.00 In run 3"], 0)
}

// The last version without repayments saved this, in which Amena owes 48.00.
const earlier_file = `
  {"register":{"workers":[[101,{"name":"Amena","line":""}],[102,{"name":"Bilkis","line":""}]],
  "styles":[[1,{"code":"SH-1","name":"Shirt","operations":[{"number":1,"name":"Make collar",
  "goes_into":3,"rates":{"changes":{"2027-03-01":{"sewing":2.00,"repair":0.50}}}},{"number":2,
  "name":"Join shoulders","rates":{"changes":{"2027-03-01":{"sewing":1.50,"repair":0.75}}}},
  {"number":3,"name":"Attach collar","rates":{"changes":{"2027-03-01":{"sewing":3.00,
  "repair":1.00}}}},{"number":4,"name":"Hem","rates":{"changes":{"2027-03-01":{"sewing":1.25,
  "repair":0.25}}}}],"last_number":4}]],"bundles":[[1,{"style":1,"label":{"pieces":24,
  "cut_on":"2027-03-01","size":"","color":""},"tickets":[[1,{"entries":[{"id":2,"worker":101,
  "work":"sewing","day":"2027-03-10","claimed":24,"allowed":0,"payment":{"run":1,"rate":2.00,
  "amendments":[{"run":2,"was":{"pieces":24,"rate":2.00},"now":{"pieces":0,"rate":2.00},
  "corrections":[{"was":24,"now":0,"reason":"Miscounted"}]}]}}],"written_off":0}]]}],[2,
  {"style":1,"label":{"pieces":24,"cut_on":"2027-03-01","size":"","color":""},"tickets":[]}],[3,
  {"style":1,"label":{"pieces":24,"cut_on":"2027-03-01","size":"","color":""},"tickets":[]}]],
  "minimums":{"changes":{}},"present":[],"runs":[{"paid_on":"2027-03-20","through":"2027-03-20",
  "days":[[{"worker":101,"day":"2027-03-10"},{"minimum":0.00,"earned":48.00,"top_up":0.00}]],
  "held":[],"debts":[]},{"paid_on":"2027-03-20","through":"2027-03-20","days":[[{"worker":101,
  "day":"2027-03-10"},{"minimum":0.00,"earned":-48.00,"top_up":0.00}]],"held":[],"debts":[[101,
  {"before":0.00,"added":48.00,"recovered":0.00}]]}],"retired":[],"cleared_runs":0,
  "cleared_work":[],"cleared_amended":[],"last_id":2},"is_sample":false}
  `

test "7: an earlier version's debt can be repaid" {
  set_time_limit(2m)
  tab = open_with(workshop(), "/")
  tab.store_file(shelf.key, earlier_file.bytes)
  expect open_slip(tab, 1) == ["Wed 10 Mar 2027 48.00", "1-01 Make collar 24 2.00 48.00"]
  expect open_slip(tab, 2, part: debt_lines)
    == ["Owed before 0.00", "Added 48.00", "Recovered 0.00", "Still owed 48.00"]
  expect saved_register(tab) == owing_48()
  repay(tab, "48.00")
  enter(tab, "101", ["1-02"], day: 11)
  expect pay(tab) == ["Amena | – | 36.00 | –"]
}

test "an earlier version can't open a register that has a repayment, or its backup" {
  set_time_limit(2m)
  tab = open_with(owing_48(), "/")
  expect json.try_decode<EarlierLayout>(back_up(tab)) is not none
  repay(tab, "20.00")
  for file in [tab.stored_file(shelf.key)?.text() else panic("nothing is saved"), back_up(tab)] {
    expect json.try_decode<EarlierLayout>(file) is none
  }

  tab.reload()
  expect debts(tab) == ["28.00"]
}

test "a repayment still counts if the first version that had them saved it" {
  set_time_limit(2m)
  waiting = `"reductions":[[101,[{"kind":"repaid","day":"2027-03-20","amount":20.00,"reason":""}]]]`
  file = earlier_file
    .replace(`"retired"`, waiting + `,"retired"`)
    .replace(`"added"`, `"reductions":[],"added"`)
  tab = open_with(workshop(), "/")
  if each(true, false) {
    tab.store_file(shelf.key, file.bytes)
  } else {
    tab.click("Backup")
    restore(tab, file)
    tab.click("Replace")
  }

  expect debts(tab) == ["28.00"]
  expect entries(tab) == (["Repaid in cash on 20 Mar 2027: Tk 20.00 Waiting for the next run"], 1)
}

test "the run that made a debt is canceled only once the repayment has been removed" {
  set_time_limit(2m)
  tab = open_with(owing_48(), "/")
  repay(tab, "20")
  cancel(tab, 2)
  expect tab.has_text(css("body"), "Without this run, card 101 would have repaid")
  expect paid_runs(tab).size == 2 and debts(tab) == ["28.00"]
  open_debt(tab)
  for button in ["Remove: Repaid in cash on 20 Mar 2027: Tk 20.00", "Cancel"] { tab.click(button) }
  cancel(tab, 2)
  expect paid_runs(tab).size == 1 and debts(tab) == []
}

test "two tabs can't repay more than is owed, or record a run without the other's entry" {
  set_time_limit(2m)
  (first, second) = (open_with(owing_48(), "/"), open_tab("/"))
  fill_in(first, "Repaid in cash", "30")
  repay(second, "20")
  first.click("Enter")
  expect first.has_text(css("dialog"), "Enter an amount from Tk 0.01 up to what she owes.")
  first.click("Cancel")

  enter(first, "102", ["1-01"])
  go_to(first, "Pay")
  first.click("Record as paid")
  repay(second, "8")
  first.click(css("dialog button", text: "Pay"))
  expect first.has_text(css("body"), "The figures have just changed in another tab.")
  expect paid_runs(first).size == 2 and debts(first) == ["20.00"]
}
