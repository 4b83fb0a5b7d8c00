// The desk's list of refused scans. A clerk who's scanning looks at the tickets and not at the
// screen, so each stays until she dismisses it or chooses another worker.
import icons { Icon }
import ../rules/units { Number }

data Refused { key id: Int, number: Text, reason: Text }

// The newest is first.
var refused: List<Refused> = []
var last_id = 0
var last_worker: Number? = none

// Those after this one were scanned away from the desk, which hasn't shown them yet.
var last_shown = 0

fn numbers_after(id: Int) -> List<Text> { @refused.filter(it => it.id > id).map(it => it.number) }

pub live not_yet_shown = numbers_after(@last_shown)

// The scans that have been refused since its owner appeared.
pub helper from_now_on() {
  var before = @last_id

  pub live numbers = numbers_after(@before)
}

pub fn add(number: Str, reason: Str) {
  @last_id += 1
  @refused.insert(0, Refused { id: @last_id, number, reason })
}

fn is_another(card: Number) -> Bool { @last_worker is some(last) and last != card }

pub fn note_worker(card: Number) {
  if is_another(card) { @refused.retain(it => it.id > @last_shown) }
  @last_worker = card
}

fn dismiss(id: Int) {
  @refused.retain(it => it.id != id)
  Window.focus("ticket")
}

fn dismiss_all() {
  @refused.clear()
  Window.focus("ticket")
}

// They're only hidden while another worker's number is being typed.
pub view RefusedScans(worker: Number?) {
  task note_shown {
    restart on @last_id

    @last_shown = @last_id
  }

  if @refused.is_empty() or (worker is some(card) and is_another(card)) { return }
  <div class="refused" role="alert" aria-atomic="false">
    <div class="row">
      <strong>"{@refused.size.with_noun("scan was", "scans were")} not entered"</strong>
      if @refused.size > 1 {
        <button type="button" class="small ghost end" on.click={dismiss_all()}>
          "Dismiss all"
        </button>
      }
    </div>
    <ul>
      for scan in @refused {
        <li>
          <span class="code">{scan.number}</span>
          <span class="reason">{scan.reason}</span>
          <button
            type="button"
            class="small ghost icon"
            aria-label="Dismiss {scan.number}"
            on.click={dismiss(scan.id)}
          >
            <Icon name={icons.x}/>
          </button>
        </li>
      }
    </ul>
  </div>
}
