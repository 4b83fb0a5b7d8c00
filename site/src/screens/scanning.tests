// A clerk who's scanning a stack of tickets doesn't look at the screen, or touch a key between
// them.
import test_tabs { BrowserTab, css }
import ../office {
  choose_at_desk, click_month, draft, listed, move_to_chromium, open_with, press_keys,
  saved_register, scan,
}
import ../rules/bundle { Label }
import ../rules/helpers { amena, bilkis, hand_in, march, shirt_id, ticket, workshop }
import ../rules/style { Work }
import ../words

with test_tabs

// Besides the workshop's bundles there's 11, and 4, which wasn't cut until March 10.
fn open_for_amena() -> BrowserTab {
  var register = workshop()
  register.cut_bundles(11, 1, shirt_id, Label { pieces: 24, cut_on: march(1) })
  register.cut_bundles(4, 1, shirt_id, Label { pieces: 24, cut_on: march(10) })
  tab = open_with(register, "/")
  choose_at_desk(tab, "101")
  tab
}

// Every claim that has been saved, oldest first.
fn entered(tab: BrowserTab) -> List<Text> {
  saved_register(tab).lines().sorted_by(it => it.entry.id).map(line => {
    entry = line.entry
    "{words.ticket(line.ticket())} {entry.worker} {entry.day} {entry.work.name} {entry.claimed}"
  })
}

fn refused(tab: BrowserTab) -> List<Text> { tab.texts(css(".refused li")) }

test "an unknown ticket stays in view until the next worker, and the rest of the stack is entered" {
  tab = open_for_amena()
  for number in ["9-01", "1-01", "1-02"] { scan(tab, number) }
  expect tab.texts(css(".claims .number, .earned")) == ["Tk 84.00", "36.00", "48.00"]
  expect refused(tab) == ["9-01 There's no ticket “9-01”."]
  tab.type("Worker", "102")
  expect refused(tab) == []
}

test "a misread isn't joined to the next scan" {
  tab = open_for_amena()
  for number in ["1", "1-02"] { scan(tab, number) }
  expect entered(tab) == ["1-02 101 2027-03-20 sewing 24"]
}

test "each refusal is shown with its own reason" {
  tab = open_for_amena()
  tab.type("Day of the work", "2027-03-05")
  tab.focus("Ticket")
  for number in ["4-01", "9-01", "1-01"] { scan(tab, number) }
  expect entered(tab) == ["1-01 101 2027-03-05 sewing 24"]
  expect refused(tab)
    == ["9-01 There's no ticket “9-01”.", "4-01 Work can't be dated before its bundle was cut."]
}

test "refusals outlast another screen and the same worker, but not being dismissed" {
  tab = open_for_amena()
  for number in ["9-01", "9-02", "9-03"] { scan(tab, number) }
  tab.click("Bundles")
  tab.click("Desk")
  choose_at_desk(tab, "101")
  tab.click("Dismiss 9-02")
  expect tab.texts(css(".refused .code")) == ["9-03", "9-01"]
  expect tab.is_visible("2 scans were not entered")
  tab.click("Dismiss all")
  expect tab.count(css(".refused")) == 0 and tab.is_focused("Ticket")
}

test "refusals outlast a scan into Worker that begins with someone's card number" {
  tab = open_for_amena()
  scan(tab, "9-01")
  tab.type("Worker", "")
  scan(tab, "1020-01")
  expect tab.texts(css(".refused .code")) == ["1020-01", "9-01"]
}

test "a scan after Undo is entered, and doesn't press Undo again" {
  tab = open_for_amena()
  for number in ["1-01", "1-02"] { scan(tab, number) }
  tab.click("Undo")
  scan(tab, "1-03")
  expect entered(tab) == ["1-01 101 2027-03-20 sewing 24", "1-03 101 2027-03-20 sewing 24"]
}

test "a scan that lands in another field is shown as refused, and a bare Enter isn't" {
  tab = open_for_amena()
  tab.press("enter")
  expect tab.is_visible("Enter a ticket number.") and refused(tab) == []
  tab.type("Pieces", "5")
  for number in ["1-01", "1-02"] { scan(tab, number) }
  tab.type("Pieces", "")
  tab.type("Worker", "101")
  for number in ["1-03", "1-04"] { scan(tab, number) }
  expect entered(tab) == []
    and refused(tab) == [
      "1-04 Choose a worker first.",
      "1011-03 That was scanned into Worker.",
      "1-02 Enter from 1 to 9,999 pieces.",
      "51-01 That was scanned into Pieces.",
    ]
}

test "a scan that lands in the day is shown as refused, and dates none of the rest wrongly" {
  tab = open_for_amena()
  tab.type("Day of the work", "2027-03-05")
  tab.press("enter")
  scan(tab, "1-01")
  tab.focus("Day of the work")
  for number in ["3-02", "1-03"] { scan(tab, number) }
  expect entered(tab) == ["1-01 101 2027-03-05 sewing 24"]
    and refused(tab) == [
      "1-03 Enter the day on which the work was done.",
      "3-02 That was scanned into the day, which has to be entered again.",
    ]
}

test "a scan that lands in the day doesn't enter the ticket that was typed, on some other day" {
  tab = open_for_amena()
  tab.type("Ticket", "1-01")
  tab.focus("Day of the work")
  scan(tab, "3-02")
  expect entered(tab) == []
  expect refused(tab) == [
    "3-02 That was scanned into the day, which has to be entered again.",
    "1-01 A scan came before this was entered.",
  ]
}

// The scan is entered as itself or listed, and nothing else is entered or drops out of view.
fn expect_accounted_for(tab: BrowserTab, scanned: Str, earlier: [Text] = []) {
  if listed(tab).any(it => it.contains(scanned)) {
    expect entered(tab) == []
  } else {
    expect entered(tab) == ["{scanned} 101 2027-03-20 sewing 24"]
  }

  expect earlier.all(number => listed(tab).any(it => it.contains(number)))
}

test "a scan is accounted for wherever the focus is, and so is a ticket that was typed before it" {
  set_time_limit(120s)
  tab = open_for_amena()
  typed = each("", "1-01")
  tab.type("Ticket", typed)
  tab.focus(
    each("Worker", "Day of the work", "Ticket", "Pieces", "Repair", "Enter ticket", "Backup")
  )
  scan(tab, "3-02")
  expect_accounted_for(tab, "3-02", earlier: if typed.is_empty() { [] } else { [typed] })
}

// The day of the month of each claim, oldest first.
fn days_entered(tab: BrowserTab) -> List<Int> {
  saved_register(tab).lines().sorted_by(it => it.entry.id).map(it => it.entry.day.day)
}

test "one Tab after the day reaches Ticket, and a whole day with dashes isn't a scan" {
  set_time_limit(2m)
  tab = open_for_amena()
  click_month(tab)
  press_keys(tab, "03052027")
  tab.press("tab")
  for number in ["1-01", "1-02", "1-03", "1-04", "2-01", "2-02"] { scan(tab, number) }
  expect days_entered(tab) == [5, 5, 5, 5, 5, 5] and draft(tab) == "Tk 270.00"

  tab.click("Desk")
  click_month(tab)
  scan(tab, "03-06-2027")
  scan(tab, "2-03")
  expect listed(tab) == [] and days_entered(tab)[6..] == [6]
}

test "a scan straight after a day with dashes is listed, and so is part of a day" {
  set_time_limit(2m)
  tab = open_for_amena()
  for (day, number) in [("03-05-2027", "1-01"), ("03-05", "1-02"), ("03-06", "")] {
    click_month(tab)
    press_keys(tab, day)
    scan(tab, number)
    expect listed(tab).first() == "{day}{number}" and tab.value("Day of the work") == ""
  }

  expect listed(tab).size == 3 and days_entered(tab) == []
}

// Whole days and parts of them, some of which look like a day once a scan is added.
const typed_in_day = ["", "0", "03-", "0305", "03-05", "03-05-2", "03052027", "03-05-2027", "2027-"]

test "whatever has been typed in the day, and wherever the focus is in it, no scan is lost" {
  set_time_limit(300s)
  (tab, typed) = (open_for_amena(), each(typed_in_day))
  for tabs in 0..4 {
    click_month(tab)
    press_keys(tab, typed)
    for _ in 0..tabs { tab.press("tab") }
    (shown, claims, refusals) = (tab.value("Day of the work"), entered(tab), listed(tab).size)
    is_in_day = not ["Ticket", "Pieces", "Sewing"].any(it => tab.is_focused(it))
    scan(tab, "3-02")
    if listed(tab).size > refusals {
      expect listed(tab)[0].ends_with("3-02") and entered(tab) == claims
      expect tab.value("Day of the work") == if is_in_day { "" } else { shown }
    } else {
      expect entered(tab) == claims + ["3-02 101 {shown} sewing 24"]
    }

    expect tab.is_focused("Ticket")
    if not is_in_day { tab.type("Pieces", "") }
    tab.type("Day of the work", "2027-03-20")
    tab.focus("Ticket")
  }
}

test "one Tab leaves a whole day, and the keyboard still reaches its parts and its calendar" {
  tab = open_for_amena()
  for day in ["03-05-2027", "352027", "0305", "0305202603052027"] {
    click_month(tab)
    press_keys(tab, day)
    tab.press("tab")
    expect tab.is_focused("Ticket")
  }

  click_month(tab)
  for part in ["1", "2", "2027"] {
    press_keys(tab, part)
    tab.press("tab")
  }

  expect tab.value("Day of the work") == "2027-01-02" and tab.is_focused("Ticket")
  for key in ["shift+tab", "enter"] { tab.press(key) }
  expect tab.count(css("[type=date]:open")) == 1
}

// Amena's repair is the only claim, and its ticket is open.
fn open_ticket_at_desk() -> BrowserTab {
  var register = workshop()
  hand_in(edit register, amena, ticket(1, 1), day: 20, work: :repair)
  tab = open_with(register, "/")
  choose_at_desk(tab, "101")
  tab.click("1-01")
  tab
}

test "a stack that's scanned with a ticket left open is listed, and presses nothing" {
  tab = open_ticket_at_desk()
  for number in ["1", "1-03"] { scan(tab, number) }
  expect tab.address() == "/"
  tab.click("Close")
  expect refused(tab)
    == ["1-03 That was scanned into a dialog.", "1 That was scanned into a dialog."]
}

const ways_into_a_dialog: List<List<Text>> = [
  [],
  ["Pieces allowed to Amena"],
  ["More for Amena"],
  ["More for Amena", "Dispute…"],
  ["More for Amena", "Dispute…", "Hold it"],
  ["More for Amena", "Dispute…", "Hold it", "Release Amena's claim"],
  ["Close", "Backup"],
  ["Close", "Backup", "Download a backup"],
]

test "every scan is listed, wherever the clerk left off in a dialog" {
  set_time_limit(120s)
  tab = open_ticket_at_desk()
  for button in each(ways_into_a_dialog) { tab.click(button) }
  (claims, downloads) = (entered(tab), tab.downloads().size)
  for number in ["2-01", "2-02"] { scan(tab, number) }
  expect entered(tab) == claims and tab.downloads().size == downloads
  for _ in 0..2 { tab.press("escape") }
  expect tab.texts(css(".refused .code")) == ["2-02", "2-01"]
}

test "so it is wherever she left off in a correction" {
  set_time_limit(120s)
  var register = workshop()
  hand_in(edit register, amena, ticket(1, 1))
  register.pay(march(5), march(5))
  tab = open_with(register, "/")
  move_to_chromium(tab)  // Its focus is the real one.
  for button in ["1-01", "Correct Amena's claim"] { tab.click(button) }
  way = each("opened", "canceled", "corrected", "withdrawn")
  if way == "canceled" { tab.click("Cancel") }
  if way is "corrected" | "withdrawn" {
    tab.type("Pieces that she really did", "20")
    tab.type("Reason", "Miscounted")
    tab.click("Correct")
  }

  if way == "withdrawn" { tab.click("Withdraw") }
  before = saved_register(tab)
  for number in ["2-01", "2-02"] { scan(tab, number) }
  expect saved_register(tab) == before
  tab.press("escape")
  expect tab.texts(css(".refused .code")) == ["2-02", "2-01"]
}

test "what's typed into a dialog isn't taken for a scan" {
  tab = open_ticket_at_desk()
  for button in ["More for Amena", "Dispute…"] { tab.click(button) }
  scan(tab, "see:1-02")
  expect tab.is_visible("In dispute: see:1-02")
  tab.type("Pieces allowed to Amena", "")
  scan(tab, "12")
  expect tab.is_visible("Saved ticket 1-01.") and refused(tab) == []
}

// Each field is tried with what the desk, the register and the browser itself would each turn down.
table WorkerTyped | text: Str  | card: Int? {
  amena           | "101"      | 101
  bilkis          | "102"      | 102
  misspelled      | "101 Amen" | none
  half_typed      | "102 Bil"  | none
}

table DayTyped | text: Str    | day: Int? {
  today        | "2027-03-20" | 20
  earlier      | "2027-03-05" | 5
  tomorrow     | "2027-03-21" | none
  blank        | ""           | none
}

table PiecesTyped | text: Str | sewn: Int? | repaired: Int? {
  blank           | ""        | 24         | none
  few             | "5"       | 5          | 5
  too_many        | "1,000"   | 1000       | none
  zero            | "0"       | none       | none
  mistyped        | "1o"      | none       | none
}

// Several of these make a real ticket if they're joined.
table Scanned | text: Str | cut_on: Int? {
  first       | "1-02"    | 1
  eleventh    | "11-02"   | 1
  cut_late    | "4-01"    | 10
  unknown     | "9-01"    | none
  misread     | "1"       | none
  no_digit    | "1-0"     | none
}

type Move =
  | scan(List<Scanned>)
  | worker(WorkerTyped)
  | day(DayTyped)
  | pieces(PiecesTyped)
  | work(Work)
  | dismiss

// What the desk should be showing, and have saved.
data Expected {
  worker: WorkerTyped = :amena,
  last_chosen: Int = 101,
  day: DayTyped = :today,
  pieces: PiecesTyped = :blank,
  work: Work = :sewing,
  entered: List<Text> = [],
  refused: List<Text> = [],
}

fn Expected.claim_for(self, scanned: Scanned) -> Text? {
  (card, day) = (try @worker.card, try @day.day)
  pieces = try (if @work == :sewing { @pieces.sewn } else { @pieces.repaired })
  if day < (try scanned.cut_on) { return none }
  "{scanned.text} {card} {march(day)} {@work.name} {pieces}"
}

fn fill_in(tab: BrowserTab, field: Str, text: Str) {
  tab.type(field, text)
  tab.focus("Ticket")
}

fn make_move(tab: BrowserTab, edit expected: Expected, move: Move) {
  match move {
    :scan(stack) => for scanned in stack[..min(stack.size, 3)] {
      scan(tab, scanned.text)
      if expected.claim_for(scanned) is some(made) {
        expected.entered.push(made)
        (expected.pieces, expected.work) = (:blank, :sewing)
      } else {
        expected.refused.insert(0, scanned.text)
      }
    }
    :worker(typed) => {
      fill_in(tab, "Worker", typed.text)
      expected.worker = typed
      card = typed.card else return
      if replace(edit expected.last_chosen, card) != card { expected.refused.clear() }
    }
    :day(typed) => {
      fill_in(tab, "Day of the work", typed.text)
      expected.day = typed
    }
    :pieces(typed) => {
      fill_in(tab, "Pieces", typed.text)
      expected.pieces = typed
    }
    :work(work) => {
      tab.click(if work == :sewing { "Sewing" } else { "Repair" })
      expected.work = work
    }
    :dismiss => if expected.refused.pop() is not none {
      tab.click(css(".refused li:last-child button"))
    }
  }
}

test "every scan is entered as just what was scanned, or stays in view as refused" (
  moves: List<Move>,
) {
  set_time_limit(300s)
  tab = open_for_amena()
  fill_in(tab, "Worker", "101")
  var expected = Expected {}
  for move in moves[..min(moves.size, 8)] + [Move.scan([:misread, :first])] {
    make_move(tab, edit expected, move)
    expect entered(tab) == expected.entered
    expect tab.texts(css(".refused .code")) == expected.refused
    expect ["Worker", "Day of the work", "Pieces", "Ticket"].map(it => tab.value(it))
      == [expected.worker.text, expected.day.text, expected.pieces.text, ""]
    expect tab.attribute("Repair", "aria-pressed") == "{expected.work == :repair}"
  }
}
