// The frame that the page's forms share.
import unicode
import widgets/dialog

pub type Name = Text where not unicode.trim(it).is_empty(), "Fill this in."

pub view Modal(title: Str, on.close, children: view(), is_wide: Bool = false) {
  <dialog.Dialog
    aria-label={title}
    class={if is_wide { "roomy" } else { "" }}
    on.close={on.close()}
  >
    <h2>{title}</h2>
    children()
  </dialog.Dialog>
}

// The children are for a button such as Remove, which stands apart from the other two.
pub view FormButtons(accept: Str, on.cancel, children: view()) {
  <footer>
    <span style.margin-inline-end="auto">children()</span>
    <button type="button" on.click={on.cancel()}>"Cancel"</button>
    <button class="primary">{accept}</button>
  </footer>
}
