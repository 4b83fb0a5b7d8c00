// What a key does, wherever the focus is. A scanner types like a keyboard and ends with Enter, and
// no scan may be lost or press anything. One that misses the desk's Ticket field is a stray:
//
// - On a button or a link of the desk, `lead_to_ticket` sends it to Ticket after all.
// - In another of the desk's fields, `desk_fields` refuses it when its Enter sends the form.
// - On another screen or in a dialog, `listen` refuses it, and `StrayScans` says so there.
import browser
import router
import time { Date }
import ../book
import ../reading { is_digits_and_dashes }
import ./day_keys
import ./refused_scans

fn is_character(key: Str, has_ctrl: Bool, has_meta: Bool) -> Bool {
  key.char_count() == 1 and not has_ctrl and not has_meta
}

// At the desk

// A space is left to press the button. This does nothing where there's no Ticket.
pub fn lead_to_ticket(event: KeyEvent) {
  if event.in_text_field or event.key == " " { return }
  if is_character(event.key, event.ctrl, event.meta) { Window.focus("ticket") }
}

pub type Field = worker | day | ticket | pieces

// A scan lands in whichever of the desk's fields has the focus, and its dash gives it away there.
pub helper desk_fields(on.blank_day) {
  var last_focused = Field.ticket

  // A date field doesn't keep what's typed into it, so this does, while that has the focus.
  var keys_in_day = ""

  // What a scan leaves in that field may be no day already, so it's blanked by drawing a new one.
  pub var times_blanked = 0

  pub fn note_focus(field: Field) { @last_focused = field }

  pub fn leave_day() { @keys_in_day = "" }

  // The field's last stop is its calendar's button. Enter there has to send the form, as it does in
  // any other field, and not open the calendar.
  pub fn press_in_day(event: KeyEvent, day: Date?) {
    if is_character(event.key, event.ctrl, event.meta) {
      @keys_in_day += event.key
    } else if event.key == "Enter" and not @keys_in_day.is_blank() {
      event.prevent_default()
      Window.click_match("#enter-ticket", 0)
    } else if event.key == "Tab" and not event.shift and day_keys.ends_a_day(@keys_in_day, day) {
      event.prevent_default()
      Window.focus("ticket")
    }
  }

  // Returns true if the form was sent by a stray scan. That's then listed, and so is any ticket
  // that had been typed. `unknown_worker` is what's in Worker, if it's nobody's card or name.
  pub fn refuse_stray(unknown_worker: Str, day: Date?, ticket: Str, pieces: Str) -> Bool {
    (number, why) = match @last_focused {
      :worker if unknown_worker.has('-') => (Text(unknown_worker), "That was scanned into Worker.")
      :pieces if pieces.has('-') => (Text(pieces), "That was scanned into Pieces.")
      :day if @keys_in_day.has('-') and not day_keys.is_just_the_day(@keys_in_day, day) =>
        (copy @keys_in_day, "That was scanned into the day, which has to be entered again.")
      else => return false
    }

    if not ticket.is_empty() {
      refused_scans.add(ticket, "A scan came before this was entered.")
    }

    refused_scans.add(number, why)
    if @last_focused == :day {
      (@keys_in_day, @times_blanked) = ("", @times_blanked + 1)
      on.blank_day()
    }

    true
  }
}

pub view DayField(edit day: Date?, fields: desk_fields) {
  <label>
    "Day of the work"
    <input
      type="date"
      key={fields.times_blanked}
      max="{book.today}"
      value={edit @day}
      on.focus={fields.note_focus(:day)}
      on.keydown={fields.press_in_day(event, @day)}
      on.blur={fields.leave_day()}
    />
  </label>
}

// Away from the desk

// What has been typed since the last click, Tab, Escape or Enter.
var keys = ""

// What a list showed before those keys, since they choose from it as they come.
var chosen_before: Int? = none

// Menus and dialogs keep their keys to themselves, so these are heard on their way in.
pub fn listen() {
  window.on_keydown(event => hear(event), capture: true)
  window.on_click(_ => @keys = "", capture: true)
}

fn hear(event: KeyboardEvent) {
  // When nothing has the focus, the page is sent a copy of each key as well.
  if not event.is_trusted { return }
  target = event.target_element else return
  (landing, list) = (landing_of(event, target), target.as<HTMLSelectElement>())

  if landing == :ignored or event.key is "Tab" | "Escape" {
    @keys = ""
  } else if event.key == "Enter" {
    typed = replace(edit @keys, "")
    if is_scan(typed, landing) { refuse(typed, event, list) }
  } else if is_character(event.key, event.ctrl_key, event.meta_key) {
    collect(event.key, landing, list)
  }
}

// `figure` and `reason` are the two kinds of field in a dialog that refuses scans.
type Landing = ignored | no_field | figure | reason

fn is_showing(selector: Literal) -> Bool { document.query_selector(selector) is not none }

fn landing_of(event: KeyboardEvent, target: Element) -> Landing {
  is_desks = is_showing("#ticket") and not is_showing("dialog[open]")
  if is_desks or is_showing("dialog[role=alertdialog]") { return :ignored }

  // A date's field has the focus only within it while that's on its calendar's button.
  if not event.in_text_field or target.matches(":focus-within:not(:focus)") { return :no_field }
  if not target.matches("[data-refuses-scans] *") { return :ignored }
  if target.matches("select, [inputmode=numeric]") { :figure } else { :reason }
}

// In a reason the letters count too, since they show that it's no scan.
fn collect(key: Str, landing: Landing, list: HTMLSelectElement?) {
  if @keys.is_empty() { @chosen_before = list?.selected_index }
  if is_digits_and_dashes(key) or landing == :reason { @keys += key }
}

// A field is meant for typing, so only a dash gives a scan away there, and not a minus sign.
fn is_scan(typed: Str, landing: Landing) -> Bool {
  is_digits_and_dashes(typed) and (landing == :no_field or (typed.find_last('-') else 0) > 0)
}

// Its Enter presses nothing, and a list that its keys chose from is put back.
fn refuse(number: Str, enter: KeyboardEvent, list: HTMLSelectElement?) {
  enter.prevent_default()
  enter.stop_propagation()
  if list is some(field) and @chosen_before is some(at) { field.selected_index = at }
  refused_scans.add(number, why_refused())
}

fn why_refused() -> Str {
  if is_showing("dialog[open]") { return "That was scanned into a dialog." }
  if router.segments().is_empty() { return "That was scanned before the desk was ready." }
  "That was scanned away from the desk."
}

// A screen tells of the scans that the desk hasn't shown yet, and a dialog of those that it got.
pub view StrayScans() { <Notice numbers={refused_scans.not_yet_shown}/> }

pub view StrayScansInDialog() {
  live own = refused_scans.from_now_on()

  <Notice numbers={@own.numbers}/>
}

view Notice(numbers: [Text]) {
  if numbers.is_empty() { return }

  latest = numbers[..min(numbers.size, 5)].join(", ")

  <p class="alert danger stray screen-only" role="alert">
    "{numbers.size.with_noun("scan was", "scans were")} not entered. "
    if numbers.size == 1 { "It's" } else { "They're" }
    " listed at the desk: {latest}"
    if numbers.size > 5 { " and {numbers.size - 5} more." } else { "." }
  </p>
}
