// Where the browser keeps the register: as one file, which the tabs take turns to use.
import browser
import page

// This is the file's key, and also that of the text in which earlier versions kept the register.
pub const key = "piecework"

// An earlier version can't read this, so it takes no changes to a copy that has been left behind.
const forwarding_note = "The register has moved to a newer version of this page."

// `stamp` changes whenever the contents do.
pub data Kept { stamp: Text, file: File?, has_moved: Bool }

pub data OutOfReach {}

// An earlier version's text stands in until there's a file.
pub fn find() -> Kept {
  match await Storage.get_file(key) {
    :found(file) => kept(file)
    :failed(_) => fail OutOfReach {}
    :missing => {
      text = Storage.get(:unsent, key) else return Kept { stamp: "", file: none, has_moved: false }
      Kept { stamp: "text {text}", file: File([text], key), has_moved: false }
    }
  }
}

fn kept(file: File) -> Kept {
  Kept { stamp: "file {Files.name(file)} {Files.size(file)}", file, has_moved: true }
}

// Waits until the text is on disk, or returns none if it wasn't saved.
pub fn replace(was: Kept, text: Str) -> Kept? {
  file = File([text], page.uuid())

  // A tab that has no lock, or runs an earlier version, may have saved while the text was made.
  if (await find() catch _ { return none }).stamp != was.stamp { return none }
  if not await Storage.set_file(key, file) { return none }
  if not was.has_moved { _ = Storage.set(:unsent, key, forwarding_note) }
  kept(file)
}

var last_turn = 0
var turn: Int? = none

// No other work that's given to this, in any tab, runs meanwhile.
pub fn alone<R: Owned, E>(work: fn() -> R fails E) -> R fails E {
  @last_turn += 1
  own = @last_turn
  hold_lock(own)
  await until @turn == own
  on_exit(() => @turn = none)
  await work()
}

// A page that's served by plain http has no locks, so there only its own turns are kept apart.
action hold_lock(number: Int) {
  queue if running

  _ = await navigator.locks.request(key, _ => await give_turn(number)) catch _ {
    await give_turn(number)
  }
}

fn give_turn(number: Int) {
  @turn = number
  await until @turn is none
}
