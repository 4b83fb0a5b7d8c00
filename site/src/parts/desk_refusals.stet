// The scans that the desk has refused. A clerk who's scanning looks at the tickets and not at the
// screen, so each stays until she dismisses it or chooses another worker.
import icons { Icon }
import ../rules/units { Number }

data Refused { key id: Int, number: Text, reason: Text }

// The newest is first.
var refused: List<Refused> = []
pub var last_id = 0
var last_worker: Number? = none

// Those after this one were scanned away from the desk, which hasn't shown them yet.
pub var last_shown = 0

pub fn add(number: Str, reason: Str) {
  @last_id += 1
  @refused.insert(0, Refused { id: @last_id, number, reason })
}

fn is_another(card: Number) -> Bool { @last_worker is some(last) and last != card }

pub fn note_worker(card: Number) {
  if is_another(card) { @refused.retain(it => it.id > @last_shown) }
  @last_worker = card
}

fn dismiss(id: Int) {
  @refused.retain(it => it.id != id)
  Window.focus("ticket")
}

fn dismiss_all() {
  @refused.clear()
  Window.focus("ticket")
}

// They're only hidden while another worker's number is being typed.
pub view RefusedScans(worker: Number?) {
  task note_shown {
    restart on @last_id

    @last_shown = @last_id
  }

  if @refused.is_empty() or (worker is some(card) and is_another(card)) { return }
  <div class="refused" role="alert" aria-atomic="false">
    <div class="row">
      <strong>"{@refused.size.with_noun("scan was", "scans were")} not entered"</strong>
      if @refused.size > 1 {
        <button type="button" class="small ghost end" on.click={dismiss_all()}>
          "Dismiss all"
        </button>
      }
    </div>
    <ul>
      for scan in @refused {
        <li>
          <span class="code">{scan.number}</span>
          <span class="reason">{scan.reason}</span>
          <button
            type="button"
            class="small ghost icon"
            aria-label="Dismiss {scan.number}"
            on.click={dismiss(scan.id)}
          >
            <Icon name={icons.x}/>
          </button>
        </li>
      }
    </ul>
  </div>
}

// Says, where the desk's list can't be seen, that the scans after that one have been refused.
pub view StrayScans(after: Int) {
  live numbers = @refused.filter(it => it.id > after).map(it => it.number)

  if @numbers.is_empty() { return }

  latest = @numbers[..min(@numbers.size, 5)].join(", ")

  <p class="alert danger stray screen-only" role="alert">
    "{@numbers.size.with_noun("scan was", "scans were")} not entered. "
    if @numbers.size == 1 { "It's" } else { "They're" }
    " listed at the desk: {latest}"
    if @numbers.size > 5 { " and {@numbers.size - 5} more." } else { "." }
  </p>
}
