// What the page tests share. They all take place on the morning of March 20.
import json
import tasks
import test_tabs { BrowserTab, css, open_tab }
import ./book { Saved }
import ./rules/helpers { march }
import ./rules/register { Register }

pub fn open_with(register: Register, address: Str) -> BrowserTab {
  _ = tasks.sleep(march(20).start_of_day() + 9h - Clock.now())
  tab = open_tab("/nowhere")
  tab.store(:unsent, book.storage_key, json.encode(Saved { register }))
  tab.visit(address)
  tab
}

// A scanner presses its keys wherever the focus is, and clears nothing first.
pub fn scan(tab: BrowserTab, number: Str) {
  for key in number.chars { tab.press("{key}") }
  tab.press("enter")
}

pub fn record_as_paid(tab: BrowserTab) {
  tab.click("Record as paid")
  tab.click(css("dialog button", text: "Pay"))
}

// The text of each of a table's rows, with a bar between its cells.
pub fn table_rows(tab: BrowserTab, table: Str = "main") -> List<Text> {
  columns = tab.count(css("{table} thead th"))
  tab.texts(css("{table} tbody td")).chunks(columns).map(cells => cells.join(" | "))
}
