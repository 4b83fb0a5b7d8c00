// The frame that the page's forms share.
import router
import unicode
import widgets/dialog
import widgets/menus
import ./desk_refusals

pub type Name = Text where not unicode.trim(it).is_empty(), "Fill this in."

fn is_digits_and_dashes(keys: Str) -> Bool {
  not keys.is_empty() and keys.bytes.all(it => it is '0'..='9' | '-')
}

pub view Modal(title: Str, on.close, children: view(), is_wide: Bool = false) {
  // What has been typed since the last click, Tab or Enter.
  var keys = ""

  // A dialog over the desk gets the scanner's keys, and their Enter mustn't press anything in it.
  fn refuse_scan(event: KeyEvent) {
    if event.key is "Enter" | "Tab" {
      typed = replace(edit @keys, "")
      is_scan = is_digits_and_dashes(typed) and (typed.has('-') or not event.in_text_field)
      if is_scan and event.key == "Enter" and router.segments().is_empty() {
        event.prevent_default()
        desk_refusals.add(typed, "That was scanned into a dialog.")
      }
    } else if is_digits_and_dashes(event.key)
        or (event.in_text_field and event.key.char_count() == 1) {
      @keys += event.key
    }
  }

  // An open menu keeps every keydown to itself, so a scan's first key is only heard as it comes up.
  fn leave_menu(event: KeyEvent) {
    if @keys.is_empty() and is_digits_and_dashes(event.key) and not event.in_text_field {
      @keys = event.key
      menus.close_menu()
    }
  }

  <dialog.Dialog
    aria-label={title}
    class={if is_wide { "roomy" } else { "" }}
    on.close={on.close()}
    on.keydown={refuse_scan(event)}
    on.keyup={leave_menu(event)}
    on.click={@keys = ""}
  >
    <h2>{title}</h2>
    children()
  </dialog.Dialog>
}

// The children are for a button such as Remove, which stands apart from the other two.
pub view FormButtons(accept: Str, on.cancel, children: view()) {
  <footer>
    <span style.margin-inline-end="auto">children()</span>
    <button type="button" on.click={on.cancel()}>"Cancel"</button>
    <button class="primary">{accept}</button>
  </footer>
}
