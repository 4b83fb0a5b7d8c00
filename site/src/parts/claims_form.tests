import test_tabs { BrowserTab, css, open_tab }
import ../office { enter_correction, open_with, record_as_paid }
import ../rules/helpers { amena, bilkis, hand_in, march, ticket, workshop }

with test_tabs

// Amena claims 24 pieces of ticket 1-01 on March 5, and Bilkis claims 20 of them a day later.
fn open_overclaim(first_is_paid: Bool = false) -> BrowserTab {
  var register = workshop()
  hand_in(edit register, amena, ticket(1, 1))
  if first_is_paid { register.pay(march(5), march(5)) }
  hand_in(edit register, bilkis, ticket(1, 1), pieces: 20, day: 6)
  tab = open_with(register, "/bundles/1")
  tab.click("Open 1-01")
  tab
}

fn stamps(tab: BrowserTab) -> List<Text> { tab.texts(css("dialog .stamp")) }

fn on_the_ticket(tab: BrowserTab) -> List<Text> { tab.texts(css(".claimants li")) }

test "an overclaim is settled only by whole numbers that fit the claims and the bundle" {
  tab = open_overclaim()
  expect tab.is_visible("44 of 24 pieces, which is 20 too many")
  expect tab.attribute(css(".excess"), "style")?.contains("45.45") == true
  for (typed, why) in [
    ("5", "That still adds up to more pieces than the bundle has."),
    ("25", "Allow each worker from 0 pieces up to what was claimed."),
    ("", "Enter a whole number of pieces for each claim."),
  ] {
    tab.type("Pieces allowed to Amena", typed)
    tab.click("Settle")
    expect tab.is_visible(why)
  }

  tab.type("Pieces allowed to Amena", "4")
  expect tab.texts(css(".share")) == ["4", "20"]
  tab.click("Settle")
  expect on_the_ticket(tab) == ["Amena 4 on 5 Mar", "Bilkis 20 on 6 Mar"]
}

test "one claim can be favored, and canceling forgets that" {
  tab = open_overclaim()
  tab.click("More for Bilkis")
  tab.click("Allow only this claim")
  expect tab.value("Pieces allowed to Amena") == "0" and tab.is_visible("20 of 24 pieces")
  tab.click("Cancel")
  tab.click("Open 1-01")
  expect tab.value("Pieces allowed to Amena") == "24"
}

test "a ticket that was paid leaves no room for a second claim" {
  tab = open_overclaim(first_is_paid: true)
  expect stamps(tab) == ["Paid", "Overclaimed"] and not tab.is_visible("More for Amena")
  tab.click("More for Bilkis")
  tab.click("Allow only this claim")
  tab.click("Settle")
  expect on_the_ticket(tab) == ["Amena 24 on 5 Mar, paid", "Bilkis 0 on 6 Mar"]
}

test "a mistaken claim is removed, and the other is disputed and released" {
  tab = open_overclaim()
  tab.click("More for Bilkis")
  tab.click("Remove as a mistake")
  expect stamps(tab) == ["To be paid"]
  tab.click("More for Amena")
  tab.click("Dispute…")
  tab.type("Reason", "Ticket is torn")
  tab.press("enter")
  expect stamps(tab) == ["Disputed"] and tab.is_visible("In dispute: Ticket is torn")
  tab.click("Release Amena's claim")
  expect stamps(tab) == ["To be paid"]
}

test "a claim that arrives from another tab is counted before a settlement is saved" {
  tab = open_overclaim()
  tab.type("Pieces allowed to Amena", "4")
  desk = open_tab("/")
  desk.type("Worker", "102")
  desk.type("Pieces", "1")
  desk.type("Ticket", "1-1")
  desk.press("enter")
  tab.click("Settle")
  expect tab.is_visible("25 of 24 pieces, which is 1 too many") and stamps(tab).size == 3
}

fn history(tab: BrowserTab) -> List<Text> { tab.texts(css("dialog .history")) }

test "a ticket shows its corrections, and only the latest one that waits can be withdrawn" {
  var register = workshop()
  hand_in(edit register, amena, ticket(1, 1))
  hand_in(edit register, amena, ticket(1, 3))
  register.pay(march(5), march(5))
  tab = open_with(register, "/")
  enter_correction(tab, "1-01", "20", reason: "Four were uncut")
  tab.click("Close")
  tab.visit("/checks")
  expect tab.is_visible("4 missing")
  tab.visit("/pay")
  record_as_paid(tab)
  enter_correction(tab, "1-01", "18")
  tab.click("Close")
  enter_correction(tab, "1-01", "12", reason: "Shared", naming: "102 Bilkis")
  expect history(tab) == [
    "Corrected from 24 to 20: Four were uncut (run 2)",
    "Corrected from 20 to 18: Miscounted (waiting for the next run)",
    "Corrected from 18 to 12: Shared (waiting for the next run) Withdraw",
  ]

  for _ in 0..2 { tab.click("Withdraw") }
  expect history(tab).size == 1 and stamps(tab) == ["Paid", "Overclaimed"]
  tab.click("Cancel")
  expect on_the_ticket(tab)[..2]
    == ["Amena 20 on 5 Mar, paid, corrected from 24", "Bilkis 6 on 5 Mar"]
}

test "a correction is refused if another tab has canceled the claim's run" {
  tab = open_overclaim(first_is_paid: true)
  tab.click("Correct Amena's claim")
  tab.type("Pieces that she really did", "4")
  tab.type("Reason", "Shared")
  other = open_tab("/pay/1")
  other.click("Cancel this run")
  other.click("Cancel the run")
  tab.click("Correct")
  expect tab.is_visible("That claim hasn't been paid, so it can be settled as usual.")
}
