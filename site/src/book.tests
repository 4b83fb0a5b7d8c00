import test_tabs { BrowserTab, css, open_tab }
import ./office { open_with }
import ./rules/helpers { workshop }

with test_tabs

fn add_bundle(tab: BrowserTab) {
  tab.click("Add bundles")
  tab.type("Pieces in a bundle", "30")
  tab.click("Add")
}

fn bundles(tab: BrowserTab) -> List<Text> { tab.texts(css(".row-link")) }

test "a change can be undone and redone, and what's undone stays so after a reload" {
  tab = open_with(workshop(), "/bundles")
  expect tab.is_disabled("Undo")
  add_bundle(tab)
  tab.click("Undo")
  expect tab.is_visible("Undid adding bundles.") and bundles(tab) == ["3", "2", "1"]
  tab.click("Redo")
  expect tab.is_visible("Redid adding bundles.") and bundles(tab) == ["4", "3", "2", "1"]
  tab.click("Undo")
  tab.reload()
  expect bundles(tab) == ["3", "2", "1"]
}

test "Undo goes back 20 changes, and no further" {
  tab = open_with(workshop(), "/bundles")
  for _ in 0..21 { add_bundle(tab) }
  for _ in 0..20 { tab.click("Undo") }
  expect tab.is_disabled("Undo") and bundles(tab) == ["4", "3", "2", "1"]
}

test "two tabs share one register, and neither can undo the other's work" {
  first = open_with(workshop(), "/bundles")
  second = open_tab("/bundles")
  add_bundle(first)
  add_bundle(second)
  expect bundles(first) == ["5", "4", "3", "2", "1"] and bundles(second) == bundles(first)
  expect first.is_disabled("Undo") and second.is_enabled("Undo")
}
