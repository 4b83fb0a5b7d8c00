// What the page tests share. They all take place on the morning of March 20.
import tasks
import test_tabs { BrowserTab, css, open_tab }
import ./rules/helpers { march }
import ./rules/register { Register }
import ./shelf
import ./store { Saved }

pub fn open_with(register: Register, address: Str) -> BrowserTab {
  _ = tasks.sleep(march(20).start_of_day() + 9h - Clock.now())
  tab = open_tab("/nowhere")
  put_on_shelf(tab, register)
  tab.visit(address)
  tab
}

pub fn put_on_shelf(tab: BrowserTab, register: Register) {
  tab.store_file(shelf.key, store.encode(Saved { register }).bytes)
}

// What a reload would find.
pub fn saved_register(tab: BrowserTab) -> Register {
  read_file(tab.stored_file(shelf.key)?.text() else panic("nothing is saved")).register
}

pub fn read_file(text: Str) -> Saved { store.decode(text) else panic("it can't be read") }

pub fn press_keys(tab: BrowserTab, keys: Str) {
  for key in keys.chars { tab.press("{key}") }
}

// A scanner presses its keys wherever the focus is, and clears nothing first.
pub fn scan(tab: BrowserTab, number: Str) {
  press_keys(tab, number)
  tab.press("enter")
}

// The numbers of the refused scans that the desk shows, newest first.
pub fn listed(tab: BrowserTab) -> List<Text> { tab.texts(css(".refused .code")) }

// What another screen, or a dialog, says of the scans that landed on it.
pub fn notices(tab: BrowserTab) -> List<Text> { tab.texts(css(".stray")) }

// The simulated browser has no layout, so asking for a size runs the whole test in Chromium.
pub fn move_to_chromium(tab: BrowserTab) { _ = tab.bounding_box(css("main")) }

// This moves the test to Chromium, which writes the month first.
pub fn click_month(tab: BrowserTab) {
  tab.point_at("Day of the work", 20.0, 18.0)
  tab.pointer_down()
  tab.pointer_up()
}

pub fn choose_at_desk(tab: BrowserTab, worker: Str) {
  tab.type("Worker", worker)
  tab.press("enter")
}

pub fn claim_whole(tab: BrowserTab, card: Str, number: Str) {
  tab.click("Desk")
  tab.type("Worker", card)
  tab.type("Ticket", number)
  tab.press("enter")
}

pub fn draft(tab: BrowserTab) -> Text {
  go_to(tab, "Pay")
  tab.texts(css(".stats dd"))[0]
}

// The total of each run that's shown as paid, oldest first.
pub fn paid_runs(tab: BrowserTab) -> List<Text> {
  go_to(tab, "Pay")
  tab.texts(css("[aria-label='Earlier runs'] strong")).reversed()
}

pub fn record_as_paid(tab: BrowserTab) {
  tab.click("Record as paid")
  tab.click(css("dialog button", text: "Pay"))
}

// Backup has to be open, and the question is left unanswered.
pub fn restore(tab: BrowserTab, contents: Str) {
  tab.add_file("backup.json", "application/json", contents.bytes)
  tab.type(css("input[type=file]"), "backup.json")
}

// The text of each of a table's rows, with a bar between its cells.
pub fn table_rows(tab: BrowserTab, table: Str = "main") -> List<Text> {
  columns = tab.count(css("{table} thead th"))
  tab.texts(css("{table} tbody td")).chunks(columns).map(cells => cells.join(" | "))
}

// Opens the ticket from its bundle, corrects one of Amena's claims, and leaves the dialog open.
pub fn enter_correction(
  tab: BrowserTab,
  number: Str,
  pieces: Str,
  reason: Str = "Miscounted",
  work: Str = "claim",
  naming: Str = "",
) {
  open_ticket(tab, number)
  tab.click("Correct Amena's {work}")
  tab.type("Pieces that she really did", pieces)
  tab.type("Reason", reason)
  if naming != "" { tab.type("Who did the rest", naming) }
  tab.click("Correct")
}

pub fn correct_and_close(
  tab: BrowserTab,
  number: Str,
  pieces: Str,
  work: Str = "claim",
  naming: Str = "",
) {
  enter_correction(tab, number, pieces, reason: "Wrong worker", work: work, naming: naming)
  tab.click("Close")
}

pub fn open_ticket(tab: BrowserTab, number: Str) {
  bundle = number.cut('-').0
  go_to(tab, "Bundles")
  tab.click(css(".row-link", text: bundle))
  tab.click("Open {number}")
}

pub fn go_to(tab: BrowserTab, screen: Str) { tab.click(css("nav a", text: screen)) }

pub fn enter(
  tab: BrowserTab,
  card: Str,
  numbers: [Str],
  day: Int = 10,
  pieces: Str = "",
  work: Str = "Sewing",
) {
  go_to(tab, "Desk")
  tab.type("Worker", card)
  tab.type("Day of the work", "{march(day)}")
  for number in numbers {
    tab.click(work)
    tab.type("Pieces", pieces)
    tab.type("Ticket", number)
    tab.press("enter")
  }
}

// Each row's worker, what's recovered from her, her total, and what she still owes.
pub fn cash(tab: BrowserTab) -> List<Text> {
  headings = tab.texts(css("main thead th"))
  places = ["Worker", "Recovered", "Total", "Still owed"].map(
    it => headings.find(it) else panic("there's no such column")
  )
  table_rows(tab).map(row => {
    cells = row.split_text(" | ").list()
    places.map(at => cells[at]).join(" | ")
  })
}

pub fn pay(tab: BrowserTab) -> ignorable List<Text> {
  go_to(tab, "Pay")
  record_as_paid(tab)
  cash(tab)
}

pub fn cancel(tab: BrowserTab, run: Int) {
  go_to(tab, "Pay")
  for button in ["Pay run {run}", "Cancel this run", "Cancel the run"] { tab.click(button) }
}

pub fn debts(tab: BrowserTab) -> List<Text> {
  go_to(tab, "Workers")
  tab.texts(css(".owes"))
}

pub fn last_download(tab: BrowserTab) -> Text {
  tab.downloads().last()?.text() else panic("nothing was downloaded")
}

// A notice may have a button of the same name as the dialog's.
pub fn back_up(tab: BrowserTab) -> Text {
  for button in ["Backup", css("dialog button", text: "Download a backup"), "Close"] {
    tab.click(button)
  }

  last_download(tab)
}

// The rows of the slips that are showing.
pub fn slip_rows(tab: BrowserTab) -> List<Text> { tab.texts(css(".slip tbody tr")) }

// Opens Amena's slip in a recorded run, and returns its rows, or else another part of it.
pub fn open_slip(tab: BrowserTab, run: Int, part: Str? = none) -> List<Text> {
  tab.visit("/pay/{run}?show=101")
  if part is some(selector) { tab.texts(css(selector)) } else { slip_rows(tab) }
}

// The shirt's rates for one operation.
pub fn open_rates(tab: BrowserTab, operation: Str) {
  tab.visit("/styles/1")
  tab.click("Rates for {operation}")
}

// Those that the dialog lists, newest first.
pub fn rates(tab: BrowserTab) -> List<Text> { tab.texts(css("dialog li > div")) }

// The dialog has to be open, and any question is left unanswered.
pub fn set_rate(tab: BrowserTab, rate: Str, from: Str) {
  tab.type(css("dialog [name=sewing]"), rate)
  tab.type(css("dialog [name=from]"), from)
  tab.click("Set rate")
}

pub fn open_debt(tab: BrowserTab) {
  go_to(tab, "Workers")
  tab.click(css("[aria-label^='Amena owes']"))
}

pub fn fill_in_debt(tab: BrowserTab, kind: Str, amount: Str, reason: Str = "") {
  open_debt(tab)
  tab.type("Taka", amount)
  tab.type("Entered as", kind)
  tab.type("Reason", reason)
}

pub fn enter_repayment(tab: BrowserTab, amount: Str) {
  fill_in_debt(tab, "Repaid in cash", amount)
  tab.click("Enter")
}

// What Workers lists as repaid by Amena or let off, and how many of those can be removed.
pub fn reductions(tab: BrowserTab) -> (List<Text>, Int) {
  open_debt(tab)
  listed = (tab.texts(css("dialog li")), tab.count(css("dialog li button")))
  tab.press("escape")
  listed
}

// The part of a slip that's about her debt.
pub const debt_lines = ".debt dl div, .debt li"

pub fn is_rate_refused(tab: BrowserTab) -> Bool {
  tab.has_text(css("body"), "That would change the rate of work that has been paid.")
}
