// The register as the page holds it: saved in the browser, and the same in every tab.
import calls
import json { Json }
import locale
import storage
import time { Date }
import extra/undo
import widgets/toasts
import ./rules/findings
import ./rules/refusal { Refusal }
import ./rules/register { Register }
import ./rules/style { Style }
import ./sample

pub const storage_key = "piecework"

pub data Saved { register: Register, is_sample: Bool = false }
pub Saved is Json

fn local_today() -> Date { locale.local_date(Clock.now()) else time.date(Clock.now()) }

pub var today = local_today()
var first_sight = Saved { register: sample.factory(local_today()), is_sample: true }

// `what` names the change that made this version, as in "adding a style".
data Version { saved: Saved, what: Text }

var history = undo.History<Version>.new(max_steps: 20)

// Undoing after another tab's save would erase that tab's work.
live store = storage.slot(
  storage_key,
  @first_sight,
  area: :unsent,
  shows_notice: false,
  on.outside_change: @history.clear(),
)

var last_change = ""

pub live current = @store.value.register
pub live lines = @current.lines()
pub live found = findings.find(@current, @lines)
pub live is_sample = @store.value.is_sample
pub live is_unreadable = @store.is_unreadable
pub live has_save_failed = @store.has_failed
pub live can_undo = @history.can_undo()
pub live can_redo = @history.can_redo()

// The bytes that are in the browser's storage, which may include an old copy that it has set aside.
pub var stored_size = 0

task measure_storage {
  restart on @store.value

  @stored_size = Storage.keys(:unsent).sum(key => Storage.get(:unsent, key)?.size else 0)
}

// A clerk may leave the page open overnight.
task follow_the_date {
  loop {
    await sleep(1m)
    @today = local_today()
  }
}

// If the register refuses the change, nothing is saved, and the form or the page says why.
pub fn change(what: Str, make_change: pure fn(edit Register) fails Refusal) {
  if @store.is_unreadable {
    fail calls.invalid("The saved register couldn't be read. Restore a backup before you go on.")
  }

  before = @store.change(saved => {
    was = copy saved
    make_change(edit saved.register)
    was
  }) catch why {
    fail calls.invalid(refusal.explain(why))
  }

  @history.record(Version { saved: before, what: replace(edit @last_change, what) })
}

pub fn change_style(what: Str, id: Int, make_change: pure fn(edit Style) fails Refusal) {
  change(what, register => {
    var style = copy (register.styles.get(id) else fail Refusal.gone)
    make_change(edit style)
    register.revise_style(id, style)
  })
}

// Money changes hands at a pay run, so a stray Undo mustn't reach it, or anything before it.
pub fn change_for_good(make_change: pure fn(edit Register) fails Refusal) {
  change("", make_change)
  @history.clear()
}

pub fn replace_all(saved: Saved) {
  @history.record(Version { saved: @store.value, what: @last_change })
  go_to(Version { saved, what: "replacing the register" })
}

// Otherwise the next save would set it aside, for which there may be no room.
pub fn discard_damaged() {
  _ = Storage.set(:unsent, storage_key, none)
  @store.read_again()
}

pub fn undo_change() {
  var version = Version { saved: @store.value, what: @last_change }
  if not @history.undo(edit version) { return }
  toasts.show("Undid {@last_change}.")
  go_to(version)
}

pub fn redo_change() {
  var version = Version { saved: @store.value, what: @last_change }
  if not @history.redo(edit version) { return }
  toasts.show("Redid {version.what}.")
  go_to(version)
}

fn go_to(version: Version) {
  @store.set(version.saved)
  @last_change = version.what
}
