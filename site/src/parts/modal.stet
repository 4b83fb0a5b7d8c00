// The frame that the page's forms share.
import unicode
import widgets/dialog
import ./stray_scans { StrayScansInDialog }

pub type Name = Text where not unicode.trim(it).is_empty(), "Fill this in."

// With `refuses_scans`, a scan is refused even in its fields, which would take it as typing.
pub view Modal(
  title: Str,
  on.close,
  children: view(),
  is_wide: Bool = false,
  refuses_scans: Bool = false,
) {
  <dialog.Dialog
    aria-label={title}
    class={if is_wide { "roomy" } else { "" }}
    data-refuses-scans={if refuses_scans { "" }}
    on.close={on.close()}
  >
    <h2>{title}</h2>
    <StrayScansInDialog/>
    children()
  </dialog.Dialog>
}

// The children are for a button such as Remove, which stands apart from the other two.
pub view FormButtons(accept: Str, on.cancel, children: view()) {
  <footer>
    <span style.margin-inline-end="auto">children()</span>
    <button type="button" on.click={on.cancel()}>"Cancel"</button>
    <button class="primary">{accept}</button>
  </footer>
}
