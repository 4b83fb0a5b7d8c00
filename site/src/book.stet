// The register as the page holds it: saved in the browser, and the same in every tab.
import calls
import json
import locale
import time { Date }
import extra/undo
import widgets/toasts
import ./rules/findings
import ./rules/pay_run { Run }
import ./rules/refusal { Refusal }
import ./rules/register { HandIn, Raise, Register }
import ./rules/slips { Slip }
import ./rules/style { Style }
import ./store { Saved }
import ./words

fn local_today() -> Date { locale.local_date(Clock.now()) else time.date(Clock.now()) }

pub var today = local_today()

// `what` names the change that made this version, as in "adding a style".
data Version { saved: Saved, what: Text }

var history = undo.History<Version>.new(max_steps: 20)

// Undoing after another tab's save would erase that tab's work.
live stored = store.open(@today, on.outside_change: @history.clear())

var last_change = ""

fn shown() -> Version { Version { saved: @stored.value, what: @last_change } }

pub live current = @stored.value.register
pub live lines = @current.lines()
pub live found = findings.find(@current, @lines)
pub live is_sample = @stored.value.is_sample
pub live is_open = @stored.kept is not none
pub live is_out_of_reach = @stored.is_out_of_reach
pub live stored_file = @stored.kept?.file
pub live is_unreadable = @stored.is_unreadable
pub live has_save_failed = @stored.has_failed
pub live can_undo = plan(:undo) is not none
pub live can_redo = plan(:redo) is not none

// A clerk may leave the page open overnight.
task follow_the_date {
  loop {
    await sleep(1m)
    @today = local_today()
  }
}

// If the register refuses the change, nothing is saved, and the form or the page says why.
pub fn change(
  what: Str,
  make_change: later live fn(edit Register) fails Refusal,
  scan: HandIn? = none,
) {
  saved = changed(@stored.value, make_change)
  if saved.register.runs != @current.runs { panic("only change_for_good may change the pay runs") }
  @history.record(shown())
  @last_change = what
  repeat_if_overtaken(@stored.set(saved, scan: scan), what, make_change, scan)
}

fn changed(take saved: Saved, make_change: fn(edit Register) fails Refusal) -> Saved {
  if @stored.is_unreadable {
    fail calls.invalid("The saved register couldn't be read. Restore a backup before you go on.")
  }

  make_change(edit saved.register) catch why { fail calls.invalid(refusal.explain(why)) }
  saved
}

// If another tab saves first, the change is made again to what that saved.
action repeat_if_overtaken(
  number: Int,
  what: Text,
  make_change: later live fn(edit Register) fails Refusal,
  scan: HandIn?,
) {
  overlap if running

  if not await @stored.was_overtaken(number) { return }
  change(what, make_change, scan: scan) catch why {
    warn("Another tab saved first, so {what} wasn't kept. {why.message}")
  }
}

fn warn(message: Str) { toasts.show(message, kind: :warning, duration: 0s) }

pub fn enter_scan(handed: HandIn) {
  day = @today
  change(
    "entering ticket {words.ticket(handed.ticket)}",
    it => it.hand_in(handed, day),
    scan: handed,
  )
}

// A large register takes a second to save, so the tab notes its scans meanwhile, in case of a
// reload.
const scans_key = "scans-in-flight"

task finish_scans {
  noted = json.try_decode<List<HandIn>>(Storage.get(:session, scans_key) else "") else []
  await until @is_open

  // Some may have been saved after all.
  for handed in noted.filter(it => not @current.is_repeat(it)) {
    enter_scan(handed) catch why {
      warn("Ticket {words.ticket(handed.ticket)} wasn't entered. {why.message}")
    }
  }
}

task note_scans {
  run while @is_open
  restart on @stored.scans_in_flight

  _ = Storage.set(:session, scans_key, json.encode(@stored.scans_in_flight))
}

// It can raise paid claims only by just what the clerk has agreed to.
pub fn change_style(
  what: Str,
  id: Int,
  make_change: later live fn(edit Style) fails Refusal,
  agreed: Raise = Raise {},
) {
  change(what, register => {
    if revise_style(edit register, id, make_change) != agreed { fail Refusal.changed_meanwhile }
  })
}

// What that change would raise. This fails if it would be refused.
pub fn raise_by(id: Int, make_change: fn(edit Style) fails Refusal) -> Raise {
  var raise = Raise {}
  _ = changed(@stored.value, register => raise = revise_style(edit register, id, make_change))
  raise
}

fn revise_style(
  edit register: Register,
  id: Int,
  make_change: fn(edit Style) fails Refusal,
) -> Raise {
  var style = copy (register.styles.get(id) else fail Refusal.gone)
  make_change(edit style)
  raise = register.raise_by(id, style)
  register.revise_style(id, style)
  raise
}

// Nothing is paid unless it's exactly what the clerk was shown.
pub fn record_run(seen: [Slip], through: Date) {
  day = @today
  await change_for_good("recorded", register => {
    register.pay(through, day)
    if slips.of_run(register, register.runs.size) != seen { fail Refusal.changed_meanwhile }
  })
}

pub fn cancel_run(number: Int, seen: Run) {
  await change_for_good("canceled", register => {
    if register.runs.last() != seen { fail Refusal.changed_meanwhile }
    register.cancel_run(number)
  })
}

// Money changes hands at a pay run, so it counts only once it's saved, and a stray Undo mustn't
// reach it, or anything before it. `done` is "recorded" or "canceled".
fn change_for_good(done: Str, make_change: fn(edit Register) fails Refusal) {
  if not await @stored.set_once_saved(it => changed(it, make_change)) {
    fail calls.invalid(
      "The browser couldn't save it, so the run wasn't {done}. Nothing was changed."
    )
  }

  @history.clear()
}

pub fn runs_lost_by(saved: Saved) -> List<Run> { @stored.value.runs_not_in(saved) }

const replacing = "replacing the register"

pub fn replace_all(saved: Saved) {
  var move = Move { to: Version { saved, what: replacing }, history: @history }
  move.history.record(shown())
  await make_move(move)
}

pub fn discard_damaged() { @stored.discard_damaged() }

pub action undo_change() {
  skip if running

  var move = plan(:undo) else return
  what = @last_change
  if what != replacing { move.to.saved.register.skip_numbers_of(@current) }
  await make_move(move)
  toasts.show("Undid {what}.")
}

pub action redo_change() {
  skip if running

  await make_move(plan(:redo) else return)
  toasts.show("Redid {@last_change}.")
}

// A whole register that's to take the place of this one, and the history that goes with it.
data Move { to: Version, history: undo.History<Version> }

type Direction = undo | redo

// There's none if it would lose a run.
fn plan(direction: Direction) -> Move? {
  var move = Move { to: shown(), history: @history }
  has_step = match direction {
    :undo => move.history.undo(edit move.to)
    :redo => move.history.redo(edit move.to)
  }

  if has_step and runs_lost_by(move.to.saved).is_empty() { move } else { none }
}

// One that brings runs would show them as paid, so it has to be saved first.
fn make_move(move: Move) {
  (from, to) = (@stored.value, move.to.saved)
  if to.runs_not_in(from).is_empty() {
    warn_if_overtaken(@stored.set(to))
  } else {
    is_saved = await @stored.set_once_saved(newest => {
      if newest != from or @stored.is_unreadable {
        fail calls.invalid(refusal.explain(:changed_meanwhile))
      }

      to
    })

    if not is_saved {
      fail calls.invalid(
        "The browser couldn't save that register's pay runs, so nothing was changed."
      )
    }
  }

  (@history, @last_change) = (move.history, move.to.what)
}

// To put a whole register back again would erase the other tab's work.
action warn_if_overtaken(number: Int) {
  overlap if running

  if await @stored.was_overtaken(number) {
    warn("Another tab saved first, so an Undo, a Redo or a change of register here wasn't kept.")
  }
}
