// A run that was shown as paid is still there after a reload, unless the clerk canceled it, or
// agreed to lose it and it was downloaded first.
import test_tabs { BrowserTab, css, open_tab, role }
import ./office {
  back_up, cancel, claim_whole, draft, last_download, open_with, paid_runs, pay, read_file,
  record_as_paid, restore,
}
import ./rules/helpers { amena, hand_in, march, ticket, workshop }
import ./rules/register { Register }
import ./rules/slips { Slip }
import ./shelf
import ./store { Saved }
import ./words

with test_tabs

test "a run is recorded, or canceled, only once that's saved" {
  tab = open_with(workshop(), "/")
  claim_whole(tab, "101", "1-01")
  tab.set_storage_full(true)
  pay(tab)
  expect tab.has_text(role(:alert), "so the run wasn't recorded.") and tab.address() == "/pay"
  for _ in 0..2 {
    expect draft(tab) == "Tk 48.00" and paid_runs(tab) == [] and tab.count(css(".notice")) == 0
    tab.reload()
  }

  tab.set_storage_full(false)
  pay(tab)
  expect tab.address() == "/pay/1"
  tab.set_storage_full(true)
  cancel(tab, 1)
  expect tab.has_text(role(:alert), "so the run wasn't canceled.") and tab.address() == "/pay/1"
  for _ in 0..2 {
    expect draft(tab) == "Tk 0.00" and paid_runs(tab) == ["Tk 48.00"]
    tab.reload()
  }
}

test "a run that's saved takes with it the changes that couldn't be" {
  tab = open_with(workshop(), "/")
  tab.set_storage_full(true)
  claim_whole(tab, "101", "1-01")
  pay(tab)
  expect draft(tab) == "Tk 48.00" and tab.has_text(css(".notice"), "couldn't save your last change")
  tab.set_storage_full(false)
  pay(tab)
  expect tab.count(css(".notice")) == 0
  tab.reload()
  expect paid_runs(tab) == ["Tk 48.00"]
}

test "a backup that has other runs is restored only if that can be saved" {
  (tab, earlier, latest) = open_after_two_runs()
  for backup in [earlier, latest] {
    tab.set_storage_full(backup == latest)
    tab.click("Backup")
    restore(tab, backup)
    tab.click("Replace")
  }

  expect tab.has_text(role(:alert), "couldn't save that register's pay runs")
  for button in ["Close", "Undo"] { tab.click(button) }
  expect tab.has_text(role(:alert), "couldn't save that register's pay runs")
  expect paid_runs(tab) == []
  tab.set_storage_full(false)
  tab.click("Undo")
  expect paid_runs(tab) == ["Tk 48.00", "Tk 36.00"]
}

// What the open question says about runs, if anything.
fn warning(tab: BrowserTab) -> Text {
  (_, some(rest)) = tab.texts(css("dialog")).join(" ").cut_text("You'd lose ") else return ""
  (lost, some(_)) = rest.cut_text(". Their tickets could be paid twice.") else panic("no warning")
  lost
}

// Also returns a backup from before the first run, and one from after the second.
fn open_after_two_runs() -> (BrowserTab, Text, Text) {
  tab = open_with(workshop(), "/")
  claim_whole(tab, "101", "1-01")
  earlier = back_up(tab)
  pay(tab)
  claim_whole(tab, "102", "1-02")
  pay(tab)
  (tab, earlier, back_up(tab))
}

test "the question counts the runs that would be lost, and a yes downloads them first" {
  (tab, earlier, latest) = open_after_two_runs()
  tab.click("Backup")
  for choice in ["Start an empty register", "Load the sample", "Restore"] {
    if choice == "Restore" { restore(tab, earlier) } else { tab.click(choice) }
    expect warning(tab) == "2 runs, which paid Tk 84.00"
    tab.click("Cancel")
  }

  tab.click("Close")
  expect tab.downloads().size == 2 and paid_runs(tab) == ["Tk 48.00", "Tk 36.00"]

  tab.click("Backup")
  restore(tab, earlier)
  tab.click("Replace")
  expect tab.downloads().size == 3 and last_download(tab) == latest
  expect draft(tab) == "Tk 48.00" and paid_runs(tab) == []
  tab.click("Undo")
  expect paid_runs(tab) == ["Tk 48.00", "Tk 36.00"] and tab.is_disabled("Redo")
}

test "a restore that brings runs can't be undone, and loses a run that was recorded differently" {
  (tab, earlier, latest) = open_after_two_runs()
  for backup in [earlier, latest] {
    tab.click("Backup")
    restore(tab, backup)
    expect (warning(tab) == "") == (backup == latest)
    tab.click("Replace")
  }

  expect tab.downloads().size == 3 and tab.is_disabled("Undo")
  cancel(tab, 2)
  claim_whole(tab, "102", "1-03")
  pay(tab)
  tab.click("Backup")
  restore(tab, latest)
  expect warning(tab) == "1 run, which paid Tk 108.00"
}

test "the sample's runs never count" {
  tab = open_tab("/")
  pay(tab)
  tab.click("Start my own register")
  expect warning(tab) == ""
  for button in ["Replace", "Undo", "Redo"] { tab.click(button) }
  expect tab.downloads().is_empty() and paid_runs(tab) == []
}

test "a run that another tab records while the question is open isn't lost by the answer" {
  tab = open_with(workshop(), "/")
  claim_whole(tab, "101", "1-01")
  for button in ["Backup", "Start an empty register"] { tab.click(button) }
  pay(open_tab("/"))
  tab.click("Replace")
  expect tab.has_text(css("body"), "The figures have just changed in another tab.")
  tab.reload()
  expect paid_runs(tab) == ["Tk 48.00"]
}

// Each bundle's collar pays the same, so runs can differ in nothing but their tickets.
type Collar = Int where 1 <= it <= 3
type Step = pay(Collar) | cancel | restore(List<Collar>) | empty | sample | undo | redo

fn after_runs(collars: [Collar]) -> Register {
  var register = workshop()
  for bundle in Set.of(collars) {
    hand_in(edit register, amena, ticket(bundle, 1), day: 20)
    register.pay(march(20), march(20))
  }

  register
}

// The slips of each run in a backup, unless it's the sample.
fn runs_in(backup: Str) -> List<List<Slip>> {
  saved = read_file(backup)
  if saved.is_sample { return [] }
  List.filled_by(saved.register.runs.size, at => slips.of_run(saved.register, at + 1))
}

fn saved_runs(tab: BrowserTab) -> List<List<Slip>> {
  runs_in(tab.stored_file(shelf.key)?.text() else panic("nothing is saved"))
}

// Returns what the clerk was told that she'd lose.
fn take_step(tab: BrowserTab, step: Step) -> Text {
  match step {
    :pay(bundle) => if tab.count(css(".stats")) > 0 {
      claim_whole(tab, "101", "{bundle}-01")
      if draft(tab) != "Tk 0.00" { record_as_paid(tab) }
    }
    :cancel => if paid_runs(tab).size > 0 { cancel(tab, paid_runs(tab).size) }
    :undo => if tab.is_enabled("Undo") { tab.click("Undo") }
    :redo => if tab.is_enabled("Redo") { tab.click("Redo") }
    else => {
      tab.click("Backup")
      match step {
        :restore(collars) => restore(tab, store.encode(Saved { register: after_runs(collars) }))
        :empty => tab.click("Start an empty register")
        else => tab.click("Load the sample")
      }

      told = warning(tab)
      tab.click("Replace")
      if tab.is_visible("Close") { tab.click("Close") }
      return told
    }
  }

  ""
}

test "whatever the clerk does, she's told of just the runs that go, and gets a copy of them" (
  first_runs: List<Collar>,
  steps: List<Step>,
) {
  set_time_limit(300s)
  tab = open_with(after_runs(first_runs), "/")
  for step in steps[..min(steps.size, 6)] {
    tab.click("Desk")
    (before, downloads) = (saved_runs(tab), tab.downloads().size)
    told = take_step(tab, step)
    after = saved_runs(tab)
    var lost = List<List<Slip>>()
    for at, run in before {
      if after.get(at) != run { lost.push(run) }
    }

    if step == :cancel or lost.is_empty() {
      expect told == "" and tab.downloads().size == downloads
    } else {
      total = words.taka(lost.sum(run => run.sum(it => it.total())))
      expect told == "{lost.size.with_noun("run", "runs")}, which paid {total}"
      expect tab.downloads().size == downloads + 1 and runs_in(last_download(tab)) == before
    }
  }
}

test "whichever saves fail, each run that's shown is saved, and each that's canceled is gone" (
  first_runs: List<Collar>,
  steps: List<(Step, Bool)>,
) {
  set_time_limit(300s)
  tab = open_with(after_runs(first_runs), "/")
  var before = saved_runs(tab)
  for (step, is_full) in steps[..min(steps.size, 5)] {
    tab.click("Desk")
    tab.set_storage_full(is_full)
    _ = take_step(tab, step)
    (shown, saved) = (runs_in(back_up(tab)), saved_runs(tab))
    expect shown == saved[..min(shown.size, saved.size)]
    if not is_full and step is :pay(_) | :cancel and shown != before { expect shown == saved }
    if is_full and step is :pay(_) | :cancel { expect shown == before }
    before = shown
  }
}
