// What's around every screen.
import icons { Icon }
import router
import widgets/dialog
import widgets/toasts
import widgets/tooltips
import ./book

pub view Frame(children: view()) {
  live section = router.segments().first() else ""

  <div class="shell side">
    <header>
      <a class="brand" href="/"><Icon name={icons.tickets}/>"Piecework"</a>
      <nav>
        <a href="/bundles" aria-current={if @section == "bundles" { "page" }}>
          <Icon name={icons.layers}/>"Bundles"
        </a>
      </nav>
      <div class="row tools">
        <button
          class="ghost icon"
          aria-label="Undo"
          data-tip="Undo"
          disabled={not book.can_undo}
          on.click={book.undo_change()}
        >
          <Icon name={icons.undo_2}/>
        </button>
        <button
          class="ghost icon"
          aria-label="Redo"
          data-tip="Redo"
          disabled={not book.can_redo}
          on.click={book.redo_change()}
        >
          <Icon name={icons.redo_2}/>
        </button>
      </div>
    </header>
    <main class="flow">children()</main>
    <dialog.ConfirmDialog/>
    <toasts.ToastList/>
    <tooltips.Tooltips/>
  </div>
}

pub view Missing(what: Str) {
  <title>"Not found · Piecework"</title>
  <div class="empty">
    <Icon name={icons.search_x}/>
    <h1>"There's no such {what}"</h1>
    <a href="/">"Back to the ticket desk"</a>
  </div>
}
