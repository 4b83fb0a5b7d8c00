import test_tabs { BrowserTab, css }
import ../office { go_to, listed, notices, open_with, saved_register, scan }
import ../rules/helpers { crowded }

with test_tabs

// Where the clerk is, and the buttons that she has clicked there.
const places: List<(Text, List<Text>)> = [
  ("/checks", []),
  ("/checks", ["Settle 1-03"]),
  ("/checks", ["Settle 1-03", "More for Bilkis"]),
  ("/checks", ["Credit 1-01"]),
  ("/pay", []),
  ("/pay", ["Set the minimum"]),
  ("/pay/4", []),
  ("/bundles", ["Filter by Stage"]),
  ("/bundles/1", ["Open 1-02"]),
  ("/bundles/1", ["Open 1-02", "Correct Amena's claim"]),
  ("/styles", ["Backup"]),
  ("/styles/1", []),
  ("/styles/1", ["Rates for Make collar"]),
  ("/workers", ["Present: Bilkis on 19 Mar"]),
  ("/workers", ["Amena owes Tk 28.00"]),
  ("/print?bundles=2", []),
  ("/nowhere", []),
]

// A field takes a scan as typing, unless it's in a ticket's dialog.
fn is_typing(tab: BrowserTab) -> Bool {
  field = ":is(select, input:not([type=checkbox], [type=file])):focus"
  tab.count(css(field)) > tab.count(css("dialog[aria-label^=Ticket] {field}"))
}

// All that pressing something could change, apart from the register.
fn state_of(tab: BrowserTab) -> (Text, Int, Int) {
  (tab.address(), tab.downloads().size, tab.count(css("dialog, :checked, [aria-pressed=true]")))
}

test "on every screen, wherever Tab stops, a scan presses nothing and is listed" {
  set_time_limit(300s)
  (address, clicks) = each(places)
  tab = open_with(crowded(20), address)
  for button in clicks { tab.click(button) }
  (register, state) = (saved_register(tab), state_of(tab))
  within = if tab.count(css("dialog")) > 0 { "dialog" } else { "main" }
  var scanned: List<Text> = []
  for stop in 1..=tab.count(css("{within} :is(a, button, input, select)")) + 3 {
    if not is_typing(tab) {
      scanned.insert(0, "{stop}-1")
      scan(tab, scanned[0])
      expect state_of(tab) == state and saved_register(tab) == register
      expect notices(tab).last()?.starts_with("{scanned.size} scan") == true
    }

    tab.press("tab")
  }

  // A tooltip takes the first Escape.
  for _ in 0..2 { tab.press("escape") }
  go_to(tab, "Desk")
  expect listed(tab) == scanned
}
