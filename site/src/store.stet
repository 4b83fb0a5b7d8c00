// Keeps the register that's shown in step with the one on the shelf. A change shows at once, and
// is saved a moment later, unless another tab's save overtakes it.
import browser
import calls { CallError }
import json { Json }
import storage
import time { Date }
import ./rules/losses
import ./rules/pay_run { Run }
import ./rules/register { HandIn, Register }
import ./rules/units { Number }
import ./sample
import ./shelf { Kept }

pub data Saved { register: Register, is_sample: Bool = false }

// How that's laid out in the browser's file, and in a backup. The versions before repayments would
// open `register` without its reductions, and save it so. One that has any goes under the other
// name, and a version from before that name refuses a file that has no `register`.
data Layout {
  register: Register? = none,
  register_with_reductions: Register? = none,
  is_sample: Bool = false,
}

Layout is Json {
  is_saved = true
  register_with_reductions as "register_with_entries"
}

fn lay_out(take saved: Saved) -> Layout {
  claim result.saved() == saved
  claim if result.register is some(plain) {
    every worker: Number { not plain.has_reductions(worker) }
  }

  Saved { register, is_sample } = take saved
  has_reductions = not register.reductions.is_empty()
    or register.runs.any(run => run.debts.any((_, debt) => not debt.reductions.is_empty()))
  if has_reductions {
    return Layout { register_with_reductions: register, is_sample }
  }

  Layout { register, is_sample }
}

fn Layout.saved(self) -> Saved? {
  match (@register, @register_with_reductions) {
    (some(register), none) | (none, some(register)) => Saved { register, is_sample: @is_sample }
    else => none
  }
}

pub fn encode(saved: Saved) -> Text { json.encode(lay_out(saved)) }

pub fn decode(text: Str) -> Saved? { (try json.try_decode<Layout>(text)).saved() }

// The runs that this has and `other` doesn't. The sample's never count.
pub fn Saved.runs_not_in(self, other: Saved) -> List<Run> {
  if @is_sample { return [] }
  if other.is_sample { return @register.runs }
  losses.lost_runs(@register, other.register).map(number => @register.runs[number - 1])
}

// A change that isn't on the shelf yet, and its ticket if it was a scan.
data Change { number: Int, scan: HandIn? }

pub helper open(today: Date, on.outside_change) {
  pub var value = Saved { register: Register() }
  pub var is_out_of_reach = false
  pub var is_unreadable = false
  pub var has_failed = false

  // What was on the shelf when this tab last looked, which is none until it has.
  pub var kept: Kept? = none

  // Changes are numbered. These are the ones that only `value` has, and those that it has lost.
  var last_change = 0
  var unsaved: List<Change> = []
  var overtaken = Set<Int>()

  // The scans that are on their way to the shelf, up to the first change of any other kind.
  pub live scans_in_flight = if @has_failed {
    List<HandIn>()
  } else {
    @unsaved[..@unsaved.find_where(it => it.scan is none) else @unsaved.size].filter_map(
      it => it.scan
    )
  }

  live other_tabs = storage.watch(shelf.key, on.outside_change: keep_up())

  task start { keep_up() }

  task ask_before_closing {
    run while not @unsaved.is_empty() and not @has_failed

    window.on_beforeunload(event => event.prevent_default())
    await until false
  }

  // Returns the change's number.
  pub fn set(saved: Saved, scan: HandIn? = none) -> Int {
    @value = saved
    @last_change += 1
    @unsaved.push(Change { number: @last_change, scan })
    keep_up()
    @last_change
  }

  // `make` is given the newest register, and what it makes is shown only if it has been saved.
  pub fn set_once_saved(make: fn(Saved) -> Saved fails CallError) -> Bool fails CallError {
    await shelf.alone(() => {
      await catch_up() catch _ { return false }
      saved = make(@value)
      if not await write(saved) { return false }
      take_over(saved)
      true
    })
  }

  // Waits until the change has been saved or lost.
  pub fn was_overtaken(number: Int) -> Bool {
    await until @unsaved.all(it => it.number != number)
    @overtaken.swap_remove(number)
  }

  // The next save then writes over it.
  pub fn discard_damaged() { @is_unreadable = false }

  action keep_up() {
    queue if running

    await shelf.alone(() => {
      await catch_up()
      if not @unsaved.is_empty() { @has_failed = not await write(@value) }
    }) catch _ {
      (@is_out_of_reach, @has_failed) = (@kept is none, not @unsaved.is_empty())
    }
  }

  fn catch_up() {
    found = await shelf.find()
    if found.stamp == @kept?.stamp { return }
    saved: Saved? = if found.file is some(file) {
      decode(await Files.read_text(file) else "")
    } else {
      none
    }

    @is_unreadable = saved is none and found.file is not none
    (@kept, @is_out_of_reach) = (found, false)
    take_over(saved else Saved { register: sample.factory(today), is_sample: true })
    on.outside_change()
  }

  fn take_over(saved: Saved) {
    for change in @unsaved { @overtaken.add(change.number) }
    (@value, @unsaved, @has_failed) = (saved, [], false)
  }

  // `saved` has every change so far, but more may be made while it's being written.
  fn write(saved: Saved) -> Bool {
    (was, last) = (@kept else panic("the shelf has been read"), @last_change)
    @kept = await shelf.replace(was, encode(saved)) else return false
    @unsaved.retain(it => it.number > last)
    true
  }
}
