import test_tabs { BrowserTab, css }
import ../office {
  choose_at_desk, claim_whole, draft, go_to, listed, move_to_chromium, notices, open_with, pay,
  saved_register, scan,
}
import ../rules/helpers { amena, bilkis, claim_of, crowded, hand_in, ticket, workshop }
import ../rules/register { Register }

with test_tabs

// Where the clerk is, and the buttons that she has clicked there.
const places: List<(Text, List<Text>)> = [
  ("/checks", []),
  ("/checks", ["Settle 1-03"]),
  ("/checks", ["Settle 1-03", "More for Bilkis"]),
  ("/checks", ["Credit 1-01"]),
  ("/pay", []),
  ("/pay", ["Set the minimum"]),
  ("/pay/4", []),
  ("/bundles", ["Filter by Stage"]),
  ("/bundles/1", ["Open 1-02"]),
  ("/bundles/1", ["Open 1-02", "Correct Amena's claim"]),
  ("/styles", ["Backup"]),
  ("/styles/1", []),
  ("/styles/1", ["Rates for Make collar"]),
  ("/workers", ["Present: Bilkis on 19 Mar"]),
  ("/workers", ["Amena owes Tk 28.00"]),
  ("/print?bundles=2", []),
  ("/nowhere", []),
]

// A field takes a scan as typing, unless it's in a ticket's dialog.
fn is_typing(tab: BrowserTab) -> Bool {
  field = ":is(select, input:not([type=checkbox], [type=file])):focus"
  tab.count(css(field)) > tab.count(css("dialog[aria-label^=Ticket] {field}"))
}

// All that pressing something could change, apart from the register.
fn state_of(tab: BrowserTab) -> (Text, Int, Int) {
  (tab.address(), tab.downloads().size, tab.count(css("dialog, :checked, [aria-pressed=true]")))
}

test "on every screen, wherever Tab stops, a scan presses nothing and is listed" {
  set_time_limit(300s)
  (address, clicks) = each(places)
  tab = open_with(crowded(20), address)
  for button in clicks { tab.click(button) }
  (register, state) = (saved_register(tab), state_of(tab))
  within = if tab.count(css("dialog")) > 0 { "dialog" } else { "main" }
  var scanned: List<Text> = []
  for stop in 1..=tab.count(css("{within} :is(a, button, input, select)")) + 3 {
    if not is_typing(tab) {
      scanned.insert(0, "{stop}-1")
      scan(tab, scanned[0])
      expect state_of(tab) == state and saved_register(tab) == register
      expect notices(tab).last()?.starts_with("{scanned.size} scan") == true
    }

    tab.press("tab")
  }

  // A tooltip takes the first Escape.
  for _ in 0..2 { tab.press("escape") }
  go_to(tab, "Desk")
  expect listed(tab) == scanned
}

test "scans away from the desk press neither Undo nor a tick box, and are listed" {
  tab = open_with(workshop(), "/")
  choose_at_desk(tab, "101")
  for number in ["1-01", "1-02", "1-03", "1-04", "2-01"] { scan(tab, number) }
  go_to(tab, "Workers")
  tab.click("Undo")
  for number in ["3-01", "3-02", "3-03"] { scan(tab, number) }
  expect saved_register(tab).lines().size == 4
  expect notices(tab) == ["3 scans were not entered. They're listed at the desk: 3-03, 3-02, 3-01."]
  go_to(tab, "Desk")
  expect listed(tab) == ["3-03", "3-02", "3-01"] and notices(tab) == []
  expect draft(tab) == "Tk 186.00"
  tab.click("Redo")
  expect draft(tab) == "Tk 234.00"

  go_to(tab, "Workers")
  tab.click("Present: Bilkis on 19 Mar")
  scan(tab, "2-02")
  expect tab.is_checked("Present: Bilkis on 19 Mar")
  expect notices(tab) == ["1 scan was not entered. It's listed at the desk: 2-02."]
  go_to(tab, "Desk")
  expect listed(tab) == ["2-02", "3-03", "3-02", "3-01"]
}

test "scans into a ticket's dialog in Checks are listed, and a size can still be 8-10" {
  var register = workshop()
  for worker in [amena, bilkis] { hand_in(edit register, worker, ticket(1, 1)) }
  tab = open_with(register, "/checks")
  tab.click("Settle 1-01")
  for number in ["2-01", "2-02"] { scan(tab, number) }
  expect tab.address() == "/checks" and saved_register(tab) == register
  expect ["Amena", "Bilkis"].all(name => tab.value("Pieces allowed to {name}") == "24")
  expect tab.has_text(css("dialog"), "2 scans were not entered.")
  tab.press("escape")

  go_to(tab, "Bundles")
  tab.click("Add bundles")
  tab.type("Pieces in a bundle", "24")
  tab.focus("Size")
  scan(tab, "8-10")
  expect saved_register(tab).bundles[4].label.size == "8-10"
  go_to(tab, "Desk")
  expect listed(tab) == ["2-02", "2-01"]
}

test "a scan with the focus on nothing is listed once, even in Bengali digits" {
  tab = open_with(workshop(), "/workers")
  for number in ["1-01", "২-০১", "3"] { scan(tab, number) }
  go_to(tab, "Desk")
  expect listed(tab) == ["3", "২-০১", "1-01"]
}

test "so is one on an Undo that has just run out" {
  tab = open_with(workshop(), "/workers")
  move_to_chromium(tab)  // It decides where the keys go once their button is disabled.
  for button in ["Present: Bilkis on 19 Mar", "Undo"] { tab.click(button) }
  for bundle in 1..=7 { scan(tab, "{bundle}-01") }
  expect notices(tab) == [
    "7 scans were not entered. They're listed at the desk: 7-01, 6-01, 5-01, 4-01, 3-01 and 2 more.",
  ]
}

test "a desk that isn't set up lists a scan too" {
  tab = open_with(Register(), "/")
  tab.focus("Describe a style")
  scan(tab, "1-01")
  expect tab.texts(css(".refused li")) == ["1-01 That was scanned before the desk was ready."]
}

test "the desk shows a scan from another screen, even if it's opened for another worker" {
  tab = open_with(crowded(20), "/")
  tab.type("Worker", "101")
  tab.focus("Ticket")
  scan(tab, "9-01")
  go_to(tab, "Workers")
  scan(tab, "2-01")
  for _ in 0..2 { tab.click("Earlier week") }
  tab.click(css("[aria-label$='Bilkis on 5 Mar']"))
  expect tab.value("Worker") == "102 Bilkis" and listed(tab) == ["2-01"]
  choose_at_desk(tab, "101")
  expect listed(tab) == []
}

test "a scan into a ticket's fields holds no claim, and names no worker" {
  set_time_limit(120s)
  register = crowded(20)
  tab = open_with(register, "/bundles/1")
  move_to_chromium(tab)  // Its lists are picked from by the keys.
  for button in ["Open 1-03", "Release Bilkis's claim", "More for Bilkis", "Dispute…"] {
    tab.click(button)
  }

  scan(tab, "2-01")
  expect claim_of(saved_register(tab), bilkis, ticket(1, 3)).dispute is none
  tab.focus("Pieces allowed to Bilkis")
  scan(tab, "1o2-02")
  for button in ["Cancel", "Open 1-02", "Correct Amena's claim"] { tab.click(button) }
  tab.focus("Who did the rest")
  scan(tab, "1-04")
  expect tab.value("Who did the rest") == ""
  tab.type("Pieces that she really did", "")
  scan(tab, "-5")
  expect tab.is_visible("Enter a whole number of pieces.")
  tab.press("escape")
  go_to(tab, "Desk")
  expect listed(tab) == ["1-04", "12-02", "2-01"]
}

test "keys that went to something else don't make the next Enter a scan" {
  tab = open_with(workshop(), "/workers")
  tab.focus("New worker")
  for key in each(["ctrl+-", "ctrl+0"], ["1", "escape"], ["1", "tab"], ["x", "y"]) {
    tab.press(key)
  }

  tab.press_in("New worker", "enter")
  expect tab.count(css("dialog")) == 1 and notices(tab) == []
}

test "a scan into a dispute's reason is listed, and the claim is held only by the next Enter" {
  tab = open_with(workshop(), "/")
  claim_whole(tab, "101", "1-01")
  for button in ["1-01", "More for Amena", "Dispute…"] { tab.click(button) }
  scan(tab, "2-01")
  expect tab.texts(css("dialog .stamp")) == ["To be paid"]
  expect notices(tab) == ["1 scan was not entered. It's listed at the desk: 2-01."]

  tab.type("Reason", "")
  tab.press("enter")
  expect tab.is_visible("In dispute: No reason was given")
  tab.click("Close")
  expect tab.texts(css(".refused li")) == ["2-01 That was scanned into a dialog."]

  claim_whole(tab, "102", "1-02")
  pay(tab)
  tab.click("Amena")
  expect tab.texts(css(".total dd")) == ["Tk 0.00"]
  expect tab.texts(css(".held li"))
    == ["1-01 Make collar, 24 pieces on 20 Mar: No reason was given"]
}
