import test_tabs { BrowserTab, css, open_tab }
import ./office { claim_whole, open_with, record_as_paid, saved_register }
import ./rules/helpers { amena, hand_in, march, ticket, workshop }
import ./words

with test_tabs

fn add_bundle(tab: BrowserTab) {
  tab.click("Add bundles")
  tab.type("Pieces in a bundle", "30")
  tab.click("Add")
}

fn bundles(tab: BrowserTab) -> List<Text> { tab.texts(css(".row-link")) }

test "a change can be undone and redone, and what's undone stays so after a reload" {
  tab = open_with(workshop(), "/bundles")
  expect tab.is_disabled("Undo")
  add_bundle(tab)
  tab.click("Undo")
  expect tab.is_visible("Undid adding bundles.") and bundles(tab) == ["3", "2", "1"]
  tab.click("Redo")
  expect tab.is_visible("Redid adding bundles.") and bundles(tab) == ["4", "3", "2", "1"]
  tab.click("Undo")
  tab.reload()
  expect bundles(tab) == ["3", "2", "1"]
}

test "a bundle that Undo removes isn't suggested again, but another register's numbers are" {
  tab = open_with(workshop(), "/bundles")
  for _ in 0..2 { add_bundle(tab) }
  for button in ["Undo", "Undo", "Backup", "Load the sample", "Replace", "Undo", "Bundles"] {
    tab.click(button)
  }

  add_bundle(tab)
  expect bundles(tab) == ["6", "3", "2", "1"]
}

test "Undo goes back 20 changes, and no further" {
  tab = open_with(workshop(), "/bundles")
  for _ in 0..21 { add_bundle(tab) }
  for _ in 0..20 { tab.click("Undo") }
  expect tab.is_disabled("Undo") and bundles(tab) == ["4", "3", "2", "1"]
}

test "two tabs share one register, and neither can undo the other's work" {
  first = open_with(workshop(), "/bundles")
  second = open_tab("/bundles")
  add_bundle(first)
  add_bundle(second)
  expect bundles(first) == ["5", "4", "3", "2", "1"] and bundles(second) == bundles(first)
  expect first.is_disabled("Undo") and second.is_enabled("Undo")
}

// A save that fails leaves the first tab's changes waiting, as a slow one would.
fn overtake(first: BrowserTab, changes: fn(), other_changes: fn(BrowserTab)) {
  second = open_tab("/bundles")
  first.set_storage_full(true)
  changes()
  first.set_storage_full(false)
  other_changes(second)
}

fn claims(tab: BrowserTab) -> List<Text> {
  saved_register(tab).lines().sorted_by(it => it.entry.id).map(it => words.ticket(it.ticket()))
}

test "changes that another tab's save overtakes are made again, in order" {
  tab = open_with(workshop(), "/bundles")
  overtake(
    tab,
    () => {
      add_bundle(tab)
      for number in ["4-01", "1-01"] { claim_whole(tab, "101", number) }
    },
    other => claim_whole(other, "102", "2-01"),
  )
  expect claims(tab) == ["2-01", "4-01", "1-01"] and tab.count(css(".notice")) == 0
  for _ in 0..3 { tab.click("Undo") }
  expect claims(tab) == ["2-01"] and tab.is_disabled("Undo")
}

test "one that's then refused is reported" {
  tab = open_with(workshop(), "/bundles")
  overtake(
    tab,
    () => claim_whole(tab, "101", "3-01"),
    other => {
      for button in ["3", "Edit", "Remove"] { other.click(button) }
    },
  )
  expect tab.is_visible(
    "Another tab saved first, so entering ticket 3-01 wasn't kept. That is no longer in the register."
  )
  expect claims(tab) == []
}

test "an Undo that's overtaken doesn't erase the other tab's work" {
  tab = open_with(workshop(), "/bundles")
  claim_whole(tab, "101", "1-01")
  overtake(tab, () => tab.click("Undo"), other => claim_whole(other, "102", "2-01"))
  expect claims(tab) == ["1-01", "2-01"] and tab.has_text(css("body"), "Another tab saved first")
}

test "clearing out isn't made again over a run that its backup doesn't have" {
  var register = workshop()
  for bundle in 1..=2 {
    for operation in 1..=4 { hand_in(edit register, amena, ticket(bundle, operation)) }
    register.pay(march(5), march(5))
  }

  hand_in(edit register, amena, ticket(3, 1))
  tab = open_with(register, "/")
  tab.click("Backup")
  tab.click("clear out old bundles")
  overtake(
    tab,
    () => tab.click("Back up and clear out"),
    other => {
      other.click("Pay")
      record_as_paid(other)
    },
  )

  expect saved_register(tab).bundles.size == 3
  expect tab.has_text(css("body"), "so clearing out old bundles wasn't kept.")
}

test "scans that a reload cut off are entered afterward, once, or else reported" {
  var register = workshop()
  hand_in(edit register, amena, ticket(1, 1))
  tab = open_with(register, "/")
  noted = [1, 2, 9].map(bundle => HandIn {
    ticket: ticket(bundle, 1),
    worker: amena,
    work: :sewing,
    day: march(5),
    pieces: 24,
  })

  tab.store(:session, scans_key, json.encode(noted), is_heard: false)
  tab.reload()
  expect claims(tab) == ["1-01", "2-01"]
  expect tab.is_visible("Ticket 9-01 wasn't entered. That is no longer in the register.")
  tab.click("Undo")
  tab.reload()
  expect claims(tab) == ["1-01"]
}
