// The register as the page holds it: saved in the browser, and the same in every tab.
import calls
import json { Json }
import locale
import storage
import time { Date }
import ./rules/refusal { Refusal }
import ./rules/register { Register }
import ./sample

pub const storage_key = "piecework"

pub data Saved { register: Register, is_sample: Bool = false }
pub Saved is Json

fn local_today() -> Date { locale.local_date(Clock.now()) else time.date(Clock.now()) }

pub var today = local_today()
var first_sight = Saved { register: sample.factory(local_today()), is_sample: true }

live store = storage.slot(storage_key, @first_sight, area: :unsent)

pub live current = @store.value.register
pub live is_sample = @store.value.is_sample

// A clerk may leave the page open overnight.
task follow_the_date {
  loop {
    await sleep(1m)
    @today = local_today()
  }
}

// If the register refuses the change, nothing is saved, and the form or the page says why.
pub fn change(make_change: pure fn(edit Register) fails Refusal) {
  @store.change(saved => make_change(edit saved.register)) catch why {
    fail calls.invalid(refusal.explain(why))
  }
}
