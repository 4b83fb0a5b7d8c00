// Registers that earlier versions of the page saved, which still have to open, oldest first. Don't
// bring these files up to date.
import json { Json }
import test_tabs { BrowserTab, css, open_tab }
import ./office {
  back_up, claim_whole, debt_lines, debts, draft, enter, enter_correction, enter_repayment,
  open_slip, open_with, paid_runs, pay, record_as_paid, reductions, restore, saved_register,
  table_rows,
}
import ./rules/helpers { owing_48, workshop }
import ./shelf

with test_tabs

// The first version saved this. Its run paid Amena for 24 pieces that had been written off, and
// paid Bilkis the minimum for a claim that was allowed none.
const first_version = `
  {"register":{
  "workers":[[101,{"name":"Amena","line":""}],[102,{"name":"Bilkis","line":""}]],
  "styles":[[1,{"code":"SH-1","name":"Shirt","last_number":1,"operations":[{"number":1,
    "name":"Make collar","rates":{"changes":{"2027-03-01":{"sewing":2.00,"repair":0.50}}}}]}]],
  "bundles":[[1,{"style":1,"label":{"pieces":24,"cut_on":"2027-03-01","size":"","color":""},
    "tickets":[[1,{"written_off":24,"entries":[
      {"id":2,"worker":101,"work":"sewing","day":"2027-03-05","claimed":24,"allowed":24,
        "payment":{"run":1,"rate":2.00}},
      {"id":3,"worker":102,"work":"sewing","day":"2027-03-06","claimed":24,"allowed":0,
        "payment":{"run":1,"rate":2.00}}]}]]}]],
  "minimums":{"changes":{"2027-03-06":480.00}},"present":[],
  "runs":[{"paid_on":"2027-03-06","through":"2027-03-06","held":[],"days":[
    [{"worker":101,"day":"2027-03-05"},{"minimum":0.00,"earned":48.00,"top_up":0.00}],
    [{"worker":102,"day":"2027-03-06"},{"minimum":480.00,"earned":0.00,"top_up":480.00}]]}],
  "retired":[],"cleared_runs":0,"last_id":3},"is_sample":false}
  `

test "an old register that paid written-off pieces keeps its slips, and Checks lists the ticket" {
  tab = open_with(workshop(), "/")
  if each("saved", "restored") == "saved" {
    tab.store_file(shelf.key, none)
    tab.store(:unsent, shelf.key, first_version)
  } else {
    tab.click("Backup")
    restore(tab, first_version)
    tab.click("Replace")
  }

  tab.visit("/pay/1")
  expect table_rows(tab) == [
    "101 | Amena | 48.00 | – | – | – | – | – | 48.00 | – | – | – | –",
    "102 | Bilkis | – | – | 480.00 | – | – | – | 480.00 | – | – | – | –",
  ]
  tab.visit("/pay")
  expect tab.is_visible("Nothing is owed for work up to this day.")
  tab.visit("/checks")
  expect tab.texts(css("[aria-label='Claimed twice'] :is(.claimants li, .stamp)"))
    == ["Amena 24 on 5 Mar, paid", "Bilkis 0 on 6 Mar, paid", "Written off 24", "Tk 0.00 held"]
  tab.click("Settle 1-01")
  tab.click("Take back the write-off")
  expect tab.is_visible("Every ticket adds up")
}

// The last version that kept the register as a text saved this, after two runs.
const text_version = `
  {"register":{
  "workers":[[101,{"name":"Amena","line":""}],[102,{"name":"Bilkis","line":""}]],
  "styles":[[1,{"code":"SH-1","name":"Shirt","operations":[
    {"number":1,"name":"Make collar","goes_into":3,
      "rates":{"changes":{"2027-03-01":{"sewing":2.00,"repair":0.50}}}},
    {"number":2,"name":"Join shoulders",
      "rates":{"changes":{"2027-03-01":{"sewing":1.50,"repair":0.75}}}},
    {"number":3,"name":"Attach collar",
      "rates":{"changes":{"2027-03-01":{"sewing":3.00,"repair":1.00}}}},
    {"number":4,"name":"Hem","rates":{"changes":{"2027-03-01":{"sewing":1.25,"repair":0.25}}}}],
    "last_number":4}]],
  "bundles":[
    [1,{"style":1,"label":{"pieces":24,"cut_on":"2027-03-01","size":"","color":""},"tickets":[
      [1,{"entries":[{"id":2,"worker":101,"work":"sewing","day":"2027-03-20","claimed":24,
        "allowed":24,"payment":{"run":1,"rate":2.00}}],"written_off":0}],
      [2,{"entries":[{"id":3,"worker":102,"work":"sewing","day":"2027-03-20","claimed":24,
        "allowed":24,"payment":{"run":2,"rate":1.50}}],"written_off":0}]]}],
    [2,{"style":1,"label":{"pieces":24,"cut_on":"2027-03-01","size":"","color":""},"tickets":[]}],
    [3,{"style":1,"label":{"pieces":24,"cut_on":"2027-03-01","size":"","color":""},"tickets":[]}]],
  "minimums":{"changes":{}},"present":[],
  "runs":[
    {"paid_on":"2027-03-20","through":"2027-03-20","days":[[{"worker":101,"day":"2027-03-20"},
      {"minimum":0.00,"earned":48.00,"top_up":0.00}]],"held":[]},
    {"paid_on":"2027-03-20","through":"2027-03-20","days":[[{"worker":102,"day":"2027-03-20"},
      {"minimum":0.00,"earned":36.00,"top_up":0.00}]],"held":[]}],
  "retired":[],"cleared_runs":0,"cleared_work":[],"last_id":3},"is_sample":false}
  `

fn open_text_version() -> BrowserTab {
  tab = open_with(workshop(), "/")
  tab.store_file(shelf.key, none)
  tab.store(:unsent, shelf.key, text_version)
  tab.reload()
  tab
}

fn expect_both_runs(tab: BrowserTab) {
  expect paid_runs(tab) == ["Tk 48.00", "Tk 36.00"]
  tab.click("Pay run 1")
  expect table_rows(tab) == ["101 | Amena | 48.00 | – | – | – | – | – | 48.00 | – | – | – | –"]
  for link in ["Pay", "Pay run 2"] { tab.click(link) }
  expect table_rows(tab) == ["102 | Bilkis | 36.00 | – | – | – | – | – | 36.00 | – | – | – | –"]
}

test "a register that was kept as a text carries over by itself, in every tab" {
  (first, second) = (open_text_version(), open_tab("/"))
  expect_both_runs(first)
  claim_whole(first, "101", "2-01")
  expect second.texts(css(".claims .code")) == ["2-01", "1-02", "1-01"]
  first.reload()
  expect draft(first) == "Tk 48.00"
  expect_both_runs(first)
  expect first.stored(:unsent, shelf.key)
    == "The register has moved to a newer version of this page."
}

test "the text stays where it is until the file has been saved" {
  tab = open_text_version()
  tab.set_storage_full(true)
  claim_whole(tab, "101", "2-01")
  tab.reload()
  expect tab.stored(:unsent, shelf.key) == text_version
  expect_both_runs(tab)
}

test "what an old tab has saved as a text is never written over, even if it wasn't heard" {
  tab = open_text_version()
  tab.store(:unsent, shelf.key, text_version.replace("Bilkis", "Bulbul"), is_heard: false)
  claim_whole(tab, "101", "2-01")
  tab.visit("/pay/2")
  expect tab.is_visible("Bulbul")
}

test "a file that has gone missing isn't passed off as the sample" {
  tab = open_text_version()
  claim_whole(tab, "101", "2-01")
  tab.store_file(shelf.key, none)
  tab.reload()
  expect tab.is_visible("Download the damaged copy")
}

test "claims that were paid before there were corrections can be corrected" {
  tab = open_text_version()
  enter_correction(tab, "1-01", "20")
  for button in ["Close", "Pay"] { tab.click(button) }
  record_as_paid(tab)
  tab.reload()
  expect table_rows(tab) == ["101 | Amena | – | – | – | −8.00 | 8.00 | – | 0.00 | – | – | 8.00 | –"]
}

// The last version without repayments saved this, in which Amena owes 48.00.
const before_repayments = `
  {"register":{"workers":[[101,{"name":"Amena","line":""}],[102,{"name":"Bilkis","line":""}]],
  "styles":[[1,{"code":"SH-1","name":"Shirt","operations":[{"number":1,"name":"Make collar",
  "goes_into":3,"rates":{"changes":{"2027-03-01":{"sewing":2.00,"repair":0.50}}}},{"number":2,
  "name":"Join shoulders","rates":{"changes":{"2027-03-01":{"sewing":1.50,"repair":0.75}}}},
  {"number":3,"name":"Attach collar","rates":{"changes":{"2027-03-01":{"sewing":3.00,
  "repair":1.00}}}},{"number":4,"name":"Hem","rates":{"changes":{"2027-03-01":{"sewing":1.25,
  "repair":0.25}}}}],"last_number":4}]],"bundles":[[1,{"style":1,"label":{"pieces":24,
  "cut_on":"2027-03-01","size":"","color":""},"tickets":[[1,{"entries":[{"id":2,"worker":101,
  "work":"sewing","day":"2027-03-10","claimed":24,"allowed":0,"payment":{"run":1,"rate":2.00,
  "amendments":[{"run":2,"was":{"pieces":24,"rate":2.00},"now":{"pieces":0,"rate":2.00},
  "corrections":[{"was":24,"now":0,"reason":"Miscounted"}]}]}}],"written_off":0}]]}],[2,
  {"style":1,"label":{"pieces":24,"cut_on":"2027-03-01","size":"","color":""},"tickets":[]}],[3,
  {"style":1,"label":{"pieces":24,"cut_on":"2027-03-01","size":"","color":""},"tickets":[]}]],
  "minimums":{"changes":{}},"present":[],"runs":[{"paid_on":"2027-03-20","through":"2027-03-20",
  "days":[[{"worker":101,"day":"2027-03-10"},{"minimum":0.00,"earned":48.00,"top_up":0.00}]],
  "held":[],"debts":[]},{"paid_on":"2027-03-20","through":"2027-03-20","days":[[{"worker":101,
  "day":"2027-03-10"},{"minimum":0.00,"earned":-48.00,"top_up":0.00}]],"held":[],"debts":[[101,
  {"before":0.00,"added":48.00,"recovered":0.00}]]}],"retired":[],"cleared_runs":0,
  "cleared_work":[],"cleared_amended":[],"last_id":2},"is_sample":false}
  `

test "a debt from before there were repayments can be repaid" {
  set_time_limit(2m)
  tab = open_with(workshop(), "/")
  tab.store_file(shelf.key, before_repayments.bytes)
  expect open_slip(tab, 1) == ["Wed 10 Mar 2027 48.00", "1-01 Make collar 24 2.00 48.00"]
  expect open_slip(tab, 2, part: debt_lines)
    == ["Owed before 0.00", "Added 48.00", "Recovered 0.00", "Still owed 48.00"]
  expect saved_register(tab) == owing_48()
  enter_repayment(tab, "48.00")
  enter(tab, "101", ["1-02"], day: 11)
  expect pay(tab) == ["Amena | – | 36.00 | –"]
}

test "a repayment still counts if the first version that had them saved it" {
  set_time_limit(2m)
  waiting = `"reductions":[[101,[{"kind":"repaid","day":"2027-03-20","amount":20.00,"reason":""}]]]`
  file = before_repayments
    .replace(`"retired"`, waiting + `,"retired"`)
    .replace(`"added"`, `"reductions":[],"added"`)
  tab = open_with(workshop(), "/")
  if each(true, false) {
    tab.store_file(shelf.key, file.bytes)
  } else {
    tab.click("Backup")
    restore(tab, file)
    tab.click("Replace")
  }

  expect debts(tab) == ["28.00"]
  expect reductions(tab)
    == (["Repaid in cash on 20 Mar 2027: Tk 20.00 Waiting for the next run"], 1)
}

// What the versions before repayments read of a file. They skip any other field, and refuse a file
// that lacks this one.
pub data LayoutBeforeRepayments { register: json.Tree }
pub LayoutBeforeRepayments is Json

test "a version before repayments can't open a register that has one, or its backup" {
  set_time_limit(2m)
  tab = open_with(owing_48(), "/")
  expect json.try_decode<LayoutBeforeRepayments>(back_up(tab)) is not none
  enter_repayment(tab, "20.00")
  for file in [tab.stored_file(shelf.key)?.text() else panic("nothing is saved"), back_up(tab)] {
    expect json.try_decode<LayoutBeforeRepayments>(file) is none
  }

  tab.reload()
  expect debts(tab) == ["28.00"]
}
