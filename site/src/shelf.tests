import test_tabs { BrowserTab, css, open_tab }
import ./office {
  claim_whole, draft, enter_correction, open_with, paid_runs, record_as_paid, table_rows,
}
import ./rules/helpers { workshop }

with test_tabs

// The last version that kept the register as a text saved this, after two runs.
const earlier_text = `
  {"register":{
  "workers":[[101,{"name":"Amena","line":""}],[102,{"name":"Bilkis","line":""}]],
  "styles":[[1,{"code":"SH-1","name":"Shirt","operations":[
    {"number":1,"name":"Make collar","goes_into":3,
      "rates":{"changes":{"2027-03-01":{"sewing":2.00,"repair":0.50}}}},
    {"number":2,"name":"Join shoulders",
      "rates":{"changes":{"2027-03-01":{"sewing":1.50,"repair":0.75}}}},
    {"number":3,"name":"Attach collar",
      "rates":{"changes":{"2027-03-01":{"sewing":3.00,"repair":1.00}}}},
    {"number":4,"name":"Hem","rates":{"changes":{"2027-03-01":{"sewing":1.25,"repair":0.25}}}}],
    "last_number":4}]],
  "bundles":[
    [1,{"style":1,"label":{"pieces":24,"cut_on":"2027-03-01","size":"","color":""},"tickets":[
      [1,{"entries":[{"id":2,"worker":101,"work":"sewing","day":"2027-03-20","claimed":24,
        "allowed":24,"payment":{"run":1,"rate":2.00}}],"written_off":0}],
      [2,{"entries":[{"id":3,"worker":102,"work":"sewing","day":"2027-03-20","claimed":24,
        "allowed":24,"payment":{"run":2,"rate":1.50}}],"written_off":0}]]}],
    [2,{"style":1,"label":{"pieces":24,"cut_on":"2027-03-01","size":"","color":""},"tickets":[]}],
    [3,{"style":1,"label":{"pieces":24,"cut_on":"2027-03-01","size":"","color":""},"tickets":[]}]],
  "minimums":{"changes":{}},"present":[],
  "runs":[
    {"paid_on":"2027-03-20","through":"2027-03-20","days":[[{"worker":101,"day":"2027-03-20"},
      {"minimum":0.00,"earned":48.00,"top_up":0.00}]],"held":[]},
    {"paid_on":"2027-03-20","through":"2027-03-20","days":[[{"worker":102,"day":"2027-03-20"},
      {"minimum":0.00,"earned":36.00,"top_up":0.00}]],"held":[]}],
  "retired":[],"cleared_runs":0,"cleared_work":[],"last_id":3},"is_sample":false}
  `

fn open_earlier() -> BrowserTab {
  tab = open_with(workshop(), "/")
  tab.store_file(key, none)
  tab.store(:unsent, key, earlier_text)
  tab.reload()
  tab
}

fn expect_both_runs(tab: BrowserTab) {
  expect paid_runs(tab) == ["Tk 48.00", "Tk 36.00"]
  tab.click("Pay run 1")
  expect table_rows(tab) == ["101 | Amena | 48.00 | – | – | – | – | – | 48.00 | – | – | – | –"]
  for link in ["Pay", "Pay run 2"] { tab.click(link) }
  expect table_rows(tab) == ["102 | Bilkis | 36.00 | – | – | – | – | – | 36.00 | – | – | – | –"]
}

test "an earlier version's register carries over by itself, in every tab" {
  (first, second) = (open_earlier(), open_tab("/"))
  expect_both_runs(first)
  claim_whole(first, "101", "2-01")
  expect second.texts(css(".claims .code")) == ["2-01", "1-02", "1-01"]
  first.reload()
  expect draft(first) == "Tk 48.00"
  expect_both_runs(first)
  expect first.stored(:unsent, key) == forwarding_note
}

test "it stays where it is until the file has been saved" {
  tab = open_earlier()
  tab.set_storage_full(true)
  claim_whole(tab, "101", "2-01")
  tab.reload()
  expect tab.stored(:unsent, key) == earlier_text
  expect_both_runs(tab)
}

test "what a tab of the earlier version has saved is never written over, even if it wasn't heard" {
  tab = open_earlier()
  tab.store(:unsent, key, earlier_text.replace("Bilkis", "Bulbul"), is_heard: false)
  claim_whole(tab, "101", "2-01")
  tab.visit("/pay/2")
  expect tab.is_visible("Bulbul")
}

test "a file that has gone missing isn't passed off as the sample" {
  tab = open_earlier()
  claim_whole(tab, "101", "2-01")
  tab.store_file(key, none)
  tab.reload()
  expect tab.is_visible("Download the damaged copy")
}

test "an earlier version's claims can be corrected" {
  tab = open_earlier()
  enter_correction(tab, "1-01", "20")
  for button in ["Close", "Pay"] { tab.click(button) }
  record_as_paid(tab)
  tab.reload()
  expect table_rows(tab) == ["101 | Amena | – | – | – | −8.00 | 8.00 | – | 0.00 | – | – | 8.00 | –"]
}
