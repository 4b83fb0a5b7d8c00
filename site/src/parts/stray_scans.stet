// A scanner types wherever the focus is, and ends with Enter. Where the desk's form can't take a
// scan, this keeps its Enter from pressing anything, and lists it as refused.
import browser
import router
import ../reading { is_digits_and_dashes }
import ./desk_refusals

// What has been typed since the last click, Tab, Escape or Enter.
var keys = ""

// What a list showed before those keys, since they choose from it as they come.
var chosen_before: Int? = none

// Menus and dialogs keep their keys to themselves, so these are heard on their way in.
pub fn listen() {
  window.on_keydown(event => hear(event), capture: true)
  window.on_click(_ => @keys = "", capture: true)
}

type Landing = ignored | no_field | figure | reason

fn is_showing(selector: Literal) -> Bool { document.query_selector(selector) is not none }

fn landing_of(event: KeyboardEvent, target: Element) -> Landing {
  is_desks = is_showing("#ticket") and not is_showing("dialog[open]")
  if is_desks or is_showing("dialog[role=alertdialog]") { return :ignored }

  // A date's field has the focus only within it while that's on its calendar's button.
  if not event.in_text_field or target.matches(":focus-within:not(:focus)") { return :no_field }
  if not target.matches("[data-refuses-scans] *") { return :ignored }
  if target.matches("select, [inputmode=numeric]") { :figure } else { :reason }
}

// A field is meant for typing, so only a dash gives a scan away there, and not a minus sign.
fn is_scan(typed: Str, landing: Landing) -> Bool {
  is_digits_and_dashes(typed) and (landing == :no_field or (typed.find_last('-') else 0) > 0)
}

fn hear(event: KeyboardEvent) {
  // When nothing has the focus, the page is sent a copy of each key as well.
  if not event.is_trusted { return }
  target = event.target_element else return
  (key, landing, list) = (event.key, landing_of(event, target), target.as<HTMLSelectElement>())
  if landing == :ignored or key is "Enter" | "Tab" | "Escape" {
    typed = replace(edit @keys, "")
    if landing == :ignored or key != "Enter" or not is_scan(typed, landing) { return }
    event.prevent_default()
    event.stop_propagation()
    if list is some(field) and @chosen_before is some(at) { field.selected_index = at }
    desk_refusals.add(typed, why_refused())
  } else if key.char_count() == 1 and not event.ctrl_key and not event.meta_key {
    if @keys.is_empty() { @chosen_before = list?.selected_index }
    if is_digits_and_dashes(key) or landing == :reason { @keys += key }
  }
}

fn why_refused() -> Str {
  if is_showing("dialog[open]") { return "That was scanned into a dialog." }
  if router.segments().is_empty() { return "That was scanned before the desk was ready." }
  "That was scanned away from the desk."
}
