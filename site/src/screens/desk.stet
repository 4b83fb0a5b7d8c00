// Where tickets are entered: choose a worker, and then type or scan one ticket after another.
import calls
import icons { Icon }
import router
import time { Date }
import widgets/combobox { Combobox }
import widgets/toasts
import ../book
import ../frame { Frame }
import ../parts/refused_scans { RefusedScans }
import ../parts/stray_scans { DayField }
import ../parts/stub { Claimants, Stub }
import ../reading
import ../rules/register { HandIn }
import ../rules/style { Work }
import ../rules/ticket { TicketId }
import ../rules/units { Number }
import ../rules/wages { Shift }
import ../words
import ./desk_day { LatestClaims, WorkersDay }
import ./desk_overview { FirstSteps, Overview }
import ./desk_words
import ./worker_search

// These two last while the clerk looks at another screen.
var typed_worker = ""
var day: Date? = book.today

live whole_matches = worker_search.whole_matches(book.current, @typed_worker)

// She's chosen by what only she has, or by picking her from the list. Nothing is guessed.
live worker: Number? = if @whole_matches is some([card]) { card } else { none }

live unknown_worker: Text = if (@whole_matches else []).is_empty() { @typed_worker } else { "" }

// A desk that was left open overnight mustn't date the morning's tickets yesterday.
task start_each_day_afresh {
  restart on book.today

  (@typed_worker, @day) = ("", book.today)
}

// A number that's still being typed may only begin with someone's card, so it isn't yet a choice.
fn accept_worker() {
  if @worker is some(card) { refused_scans.note_worker(card) }
}

fn choose_worker(card: Number) {
  @typed_worker = words.card_and_name(book.current, card)
  accept_worker()
}

// Goes to the desk, with one worker's day open on it.
pub fn show(shift: Shift) {
  choose_worker(shift.worker)
  @day = shift.day
  router.push("/")
}

pub view Desk() at "/" in Frame {
  <title>"Ticket desk · Piecework"</title>
  <header>
    <hgroup>
      <h1>"Ticket desk"</h1>
      <p>
        if desk_overview.is_set_up {
          "Choose a worker, then type or scan the tickets that were handed in."
        } else {
          "There are a few things to set up before the first ticket."
        }
      </p>
    </hgroup>
  </header>
  if not desk_overview.is_set_up {
    <RefusedScans worker={none}/>
    <FirstSteps/>
  } else {
    <Overview/>
    <div class="desk">
      <TicketForm/>
      if @worker is some(card) and @day is some(date) {
        <WorkersDay shift={Shift { worker: card, day: date }}/>
      } else {
        <LatestClaims/>
      }
    </div>
  }
}

view TicketForm() {
  var typed_ticket = ""
  var typed_pieces = ""
  var work = Work.sewing

  live fields = stray_scans.desk_fields(on.blank_day: @day = none)
  live ticket = known_ticket(@typed_ticket)

  // A blank count means the whole bundle, and never just what's left of it, which would hide an
  // overclaim.
  fn read_form() -> HandIn {
    card = @worker else fail calls.invalid("Choose a worker first.")
    date = @day else fail calls.invalid("Enter the day on which the work was done.")
    id = @ticket else fail calls.invalid(desk_words.why_no_ticket(book.current, @typed_ticket))
    if @work == :repair and @typed_pieces.is_blank() {
      fail calls.invalid("Enter how many pieces were repaired.")
    }

    count = if @typed_pieces.is_blank() {
      book.current.bundles[id.bundle].label.pieces
    } else {
      reading.read_pieces(@typed_pieces) else fail calls.invalid("Enter from 1 to 9,999 pieces.")
    }

    HandIn { ticket: id, worker: card, work: @work, day: date, pieces: count }
  }

  fn enter() {
    handed = read_form()
    book.enter_scan(handed)

    // A scanner presses Enter before anyone can read the forecast.
    if book.lines.max_by(it => it.entry.id) is some(line) and line.is_held() {
      toasts.show(
        "Ticket {words.ticket(handed.ticket)} is held: {words.why_held(line)}.",
        kind: :warning,
        duration: 10s,
      )
    }

    (@typed_pieces, @work) = ("", :sewing)
  }

  // Whatever becomes of a scan, the next one finds the ticket's field empty, and with the focus.
  fn submit() {
    typed = copy @typed_ticket.trim()
    is_stray = @fields.refuse_stray(@unknown_worker, @day, typed, @typed_pieces)
    accept_worker()
    Window.focus("ticket")
    if not is_stray {
      _ = enter() catch why {
        if typed.is_empty() { fail why }
        refused_scans.add(typed, why.message)
      }
    }

    @typed_ticket = ""
  }

  live filled_in: HandIn? = read_form() catch _ { none }

  // The browser's own checks would turn a scan down without the desk hearing of it.
  <form class="card" aria-label="Enter a ticket" novalidate on.submit={submit()}>
    <div class="fields">
      <WorkerField on.focus={@fields.note_focus(:worker)}/>
      <DayField day={edit @day} fields={@fields}/>
      <label>
        "Ticket"
        <input
          id="ticket"
          class="code"
          autocomplete="off"
          placeholder="Bundle-operation"
          value={edit @typed_ticket}
          on.focus={@fields.note_focus(:ticket)}
        />
      </label>
      <label>
        "Pieces"
        <input
          inputmode="numeric"
          autocomplete="off"
          placeholder={if @work == :sewing { "Whole bundle" } else { "" }}
          value={edit @typed_pieces}
          on.focus={@fields.note_focus(:pieces)}
        />
      </label>
    </div>
    <div class="row">
      <div class="segmented" role="group" aria-label="Kind of work">
        <button type="button" aria-pressed={@work == :sewing} on.click={@work = :sewing}>
          "Sewing"
        </button>
        <button type="button" aria-pressed={@work == :repair} on.click={@work = :repair}>
          "Repair"
        </button>
      </div>
      <button id="enter-ticket" class="primary end">
        "Enter ticket" <Icon name={icons.corner_down_left}/>
      </button>
    </div>
    <RefusedScans worker={@worker}/>
    <Preview ticket={@ticket} handed={@filled_in}/>
  </form>
}

fn known_ticket(typed: Str) -> TicketId? {
  id = try reading.read_ticket(typed)
  if book.current.has_ticket(id) { id } else { none }
}

view WorkerField(on.focus) {
  // Enter alone then picks nobody from the list.
  live is_in_doubt = @whole_matches is not none and @worker is none

  fn pick(card: Number) {
    choose_worker(card)
    Window.focus("ticket")
  }

  <label on.focusin={on.focus()} on.focusout={accept_worker()}>
    "Worker"
    <Combobox
      placeholder="Card or name"
      text={@typed_worker}
      options={worker_search.matching_workers(book.current, @typed_worker)}
      mode={if @is_in_doubt { :suggest } else { :auto_highlight }}
      on.input={@typed_worker = value}
      on.pick={pick(value)}
    >
      view row(card) { {words.card_and_name(book.current, card)} }
    </Combobox>
  </label>
}

view Preview(ticket: TicketId?, handed: HandIn?) {
  <div class="preview" role="status">
    if ticket is some(id) {
      <Stub id={id}><div class="notes"><Claimants id={id}/></div></Stub>
      if handed is some(claimed) and desk_words.forecast(book.current, claimed) is some(forecast) {
        <p
          class="alert forecast"
          class.danger={forecast.is_warning}
          class.success={not forecast.is_warning}
        >
          {forecast.text}
        </p>
      }
    } else {
      <div class="blank">
        <Icon name={icons.scan_barcode}/>
        <p>"The ticket shows here as you type its number."</p>
        if book.is_sample {
          <p>
            "Try worker 108 with "
            <span class="code">"1019-08"</span>
            ", and then with "
            <span class="code">"1018-07"</span>
            ", which someone else has claimed."
          </p>
        }
      </div>
    }
  </div>
}
