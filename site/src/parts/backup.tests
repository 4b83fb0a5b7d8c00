import json
import test_tabs { BrowserTab, css, open_tab, role }
import ../office {
  back_up, choose_at_desk, claim_whole, debts, enter, go_to, move_to_chromium, open_with, paid_runs,
  pay, read_file, record_as_paid, restore, scan,
}
import ../room { Disk }
import ../rules/bundle { Label }
import ../rules/helpers { amena, hand_in, march, owing_48, shirt_id, ticket, workshop }
import ../rules/register { Worker }
import ../rules/style { Style }
import ../rules/wages { Shift }
import ../shelf

with test_tabs

test "a backup carries the register to another browser, unless it has been damaged" {
  var register = workshop()
  hand_in(edit register, amena, ticket(1, 3))
  register.pay(march(5), march(5))
  office = open_with(register, "/")
  office.click("Backup")
  office.click("Download a backup")
  backup = office.downloads()[0].text()

  home = open_tab("/", browser: "home")
  home.click("Backup")
  for damaged in [
    "\{}",
    backup.replace(`"pieces":24`, `"pieces":20`),
    backup.replace(`"rate":3.00`, `"rate":4.00`),
    backup.replace(`"run":1`, `"run":2`),
    backup.replace(`"earned":72.00`, `"earned":75.00`),
    backup.replace(`"top_up":0.00`, `"top_up":-80.00`),
    backup.replace(`"worker":101,"work"`, `"worker":109,"work"`),
    backup.replace(`"last_id":2`, `"last_id":1`),
  ] {
    restore(home, damaged)
    expect home.has_text(role(:alert), "Nothing was changed.") and not home.is_visible("Replace")
  }

  restore(home, backup)
  home.click("Replace")
  expect home.texts(css(".claims li"))
    == ["1-03 Attach collar Amena · 5 Mar · 24 pieces Paid 72.00"]
  expect not home.is_visible("Start my own register")
}

test "a save that fails is announced, and the backup has the change" {
  tab = open_with(workshop(), "/workers")
  tab.set_storage_full(true)
  tab.click("Present: Amena on 18 Mar")
  expect tab.has_text(role(:alert), "couldn't save your last change")
  tab.click("Download a backup")
  expect tab.downloads()[0].text().contains("2027-03-18")
}

// It's either the file, or the text that an earlier version kept.
fn open_damaged(address: Str, damaged: Str) -> BrowserTab {
  tab = open_tab("/nowhere")
  if each("file", "text") == "file" {
    tab.store_file(shelf.key, damaged.bytes)
  } else {
    tab.store(:unsent, shelf.key, damaged)
  }

  tab.visit(address)
  tab
}

test "a register that can't be read isn't passed off as the sample" {
  tab = open_damaged("/", "half a register")
  tab.click("Download the damaged copy")
  expect tab.downloads()[0].text() == "half a register"
}

test "a scan isn't entered in the sample that stands in for a damaged register" {
  tab = open_damaged("/", "half a register")
  choose_at_desk(tab, "108")
  scan(tab, "1019-08")
  expect tab.is_visible("Download the damaged copy")
  expect tab.texts(css(".refused li"))
    == ["1019-08 The saved register couldn't be read. Restore a backup before you go on."]
}

test "a backup can be restored over a damaged register that takes up most of the storage" {
  set_time_limit(120s)
  tab = open_damaged("/", "x".repeat(3_000_000))
  move_to_chromium(tab)  // Its storage has a limit.
  tab.click("Backup")
  restore(tab, store.encode(Saved { register: workshop() }))
  tab.click("Replace")
  expect tab.count(css(".notice")) == 0
  expect tab.downloads().map(it => it.text().size) == [3_000_000]
  tab.visit("/bundles")
  expect tab.texts(css(".row-link")) == ["3", "2", "1"]
}

const ways_to_save: List<List<Text>> = [
  ["Write off 1016-04"],
  ["Credit 1016-04", "Credit"],
  ["Workers", "Shapla Rani", "Save"],
  ["Pay", "Pay run 1", "Cancel this run", "Cancel the run"],
  ["Backup", "Start an empty register", "Cancel", "Close"],
  ["Backup", "Start an empty register", "Replace"],
  ["Backup", "Load the sample", "Replace", "Undo"],
]

test "whatever the clerk does, a damaged copy stays on offer until it has been downloaded" {
  tab = open_damaged("/checks", "half a register")
  presses = each(ways_to_save)
  for button in presses { tab.click(button) }
  is_replaced = presses.has("Replace")
  expect tab.downloads().map(it => it.text()) == if is_replaced { ["half a register"] } else { [] }
  tab.reload()
  kept = tab.stored_file(shelf.key)?.text() else (tab.stored(:unsent, shelf.key) else "")
  expect (kept == "half a register") == not is_replaced
  expect tab.is_visible("Download the damaged copy") == not is_replaced
}

test "old bundles are backed up before they're cleared out, and their run keeps its total" {
  var register = workshop()
  for operation in 1..=4 { hand_in(edit register, amena, ticket(1, operation)) }
  register.pay(march(5), march(5))
  hand_in(edit register, amena, ticket(2, 1), day: 6)
  register.pay(march(6), march(6))
  tab = open_with(register, "/bundles")
  tab.click("Backup")
  tab.click("clear out old bundles")
  tab.click("Back up and clear out")
  expect read_file(tab.downloads()[0].text()).register == register
  tab.click("Close")
  expect tab.texts(css(".row-link")) == ["3", "2"]
  tab.click("Pay")
  expect tab.texts(css("[aria-label='Earlier runs'] strong")) == ["Tk 48.00", "Tk 186.00"]
  tab.click("Pay run 1")
  expect tab.has_text(css("main"), "this run's slips are in the backup")
}

test "the clerk is warned that a cleared bundle takes no repairs, and is told why one is refused" {
  var register = workshop()
  for operation in 1..=4 { hand_in(edit register, amena, ticket(1, operation)) }
  register.pay(march(5), march(5))
  hand_in(edit register, amena, ticket(2, 1))
  register.pay(march(5), march(5))
  tab = open_with(register, "/")
  for button in ["Backup", "clear out old bundles"] { tab.click(button) }
  is_warned = tab.has_text(css("dialog"), "No more repairs can be entered on them.")
  for button in ["Back up and clear out", "Close", "Repair"] { tab.click(button) }
  tab.type("Pieces", "5")
  choose_at_desk(tab, "101")
  for number in ["1-02", "9-01"] { scan(tab, number) }
  expect tab.texts(css(".refused li")) == [
    "9-01 There's no ticket “9-01”.",
    "1-02 Bundle 1 was cleared out, so nothing more can be entered on it.",
  ]
  expect is_warned
}

// With 6 MB to spare, the warning comes once the register has 4 MB.
data SmallDisk {}

SmallDisk is Disk {
  fn free_bytes(self) -> Disk.free_bytes { :known(6_000_000) }
}

test "the page warns once claims are filling the storage, until old bundles are cleared out"
    with Disk = SmallDisk {} {
  set_time_limit(120s)
  var register = workshop()
  register.cut_bundles(4, 4998, shirt_id, Label { pieces: 24, cut_on: march(1) })
  for bundle in 1..=5000 {
    for operation in 1..=4 { hand_in(edit register, amena, ticket(bundle, operation)) }
  }

  for _ in 0..2 { register.pay(march(5), march(5)) }
  room_left = 4_000_000 - store.encode(Saved { register }).size
  register.change_worker(amena, Worker { name: "Amena", line: "x".repeat(room_left) })
  warning =
    "The register is filling this browser's storage. Open Backup, and clear out old bundles."
  tab = open_with(register, "/")
  expect tab.is_visible("Latest tickets") and not tab.is_visible(warning)
  tab.type("Worker", "101")
  tab.type("Ticket", "5001-01")
  tab.press("enter")
  expect tab.is_visible(warning) and tab.count(role(:alert)) == 0

  tab.click("Backup")
  tab.click("clear out old bundles")
  tab.click("Back up and clear out")
  expect not tab.is_visible(warning)
}

const nothing_to_clear = "The register is filling this browser's storage, and has no old bundles to clear out. Saving may soon fail, so download a backup each day."

test "the page warns when the records of paid days are filling the storage, with no claims at all"
    with Disk = SmallDisk {} {
  set_time_limit(120s)
  var register = workshop()
  register.set_minimum(march(1), 480)
  for card in 201..=1900 {
    register.add_worker(card, Worker { name: "Worker" })
    for day in 1..=20 {
      register.mark_present(Shift { worker: card, day: march(day) }, march(20))
    }
  }

  tab = open_with(register, "/pay")
  expect tab.count(css(".notice")) == 0
  record_as_paid(tab)
  expect tab.texts(css(".notice")) == [nothing_to_clear]
}

type Filler = workers | styles | bundles

test "the page warns as the storage fills, whatever it holds" with Disk = SmallDisk {} {
  set_time_limit(120s)
  (filler, size) = (each(Filler.all), each(3_990_000, 4_000_000))
  bulk = "x".repeat(size)
  var register = workshop()
  match filler {
    :workers => register.add_worker(103, Worker { name: "Chaya", line: bulk })
    :styles => register.add_style(Style("AP-1", bulk))
    :bundles => register.relabel(1, Label { pieces: 24, cut_on: march(1), color: bulk })
  }

  tab = open_with(register, "/checks")
  expect tab.texts(css(".notice")) == if size < 4_000_000 { [] } else { [nothing_to_clear] }
}

test "a backup notes what was cleared out, and its tickets are still refused once it's restored" {
  tab = open_with(workshop(), "/")
  enter(tab, "101", ["1-01", "1-02", "1-03", "1-04"])
  pay(tab)
  enter(tab, "102", ["2-01"])
  pay(tab)
  for button in ["Backup", "clear out old bundles", "Back up and clear out", "Close"] {
    tab.click(button)
  }

  backup = back_up(tab)
  expect backup.contains(`"retired":[1],"cleared_runs":1,`)

  home = open_tab("/", browser: "home")
  for button in ["Start my own register", "Replace", "Backup"] { home.click(button) }
  restore(home, backup)
  home.click("Replace")
  expect paid_runs(home) == ["Tk 186.00", "Tk 48.00"]
  claim_whole(home, "101", "1-01")
  expect home.texts(css(".refused li"))
    == ["1-01 Bundle 1 was cleared out, so nothing more can be entered on it."]
}

fn top_names(file: Str) -> List<Text> {
  json.parse(file).root().entries().list().map(it => Text(it.name))
}

test "a backup has its register under just one name, which is the other one while there's a repayment" {
  tab = open_with(owing_48(), "/")
  first = back_up(tab)
  go_to(tab, "Workers")
  tab.click("Amena owes Tk 48.00")
  scan(tab, "20.00")
  second = back_up(tab)
  expect top_names(first) == ["register", "is_sample"]
  expect top_names(second) == ["register_with_entries", "is_sample"]

  with_both = "\{\"register\":{json.encode(owing_48())},{second[1..]}"
  expect top_names(with_both) == ["register", "register_with_entries", "is_sample"]
  for damaged in [with_both, `{"is_sample":false}`] {
    tab.click("Backup")
    restore(tab, damaged)
    expect tab.has_text(role(:alert), "or it has been damaged.") and not tab.is_visible("Replace")
    tab.click("Close")
    expect debts(tab) == ["28.00"]
  }

  for button in [
    "Amena owes Tk 28.00",
    "Remove: Repaid in cash on 20 Mar 2027: Tk 20.00",
    "Cancel",
  ] {
    tab.click(button)
  }

  expect back_up(tab) == first
}
