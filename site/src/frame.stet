// What's around every screen.
import icons { Icon }
import router
import widgets/dialog
import widgets/toasts
import widgets/tooltips
import ./book
import ./parts/backup { BackupButton, Notices }
import ./parts/stray_scans { StrayScans }
import ./parts/ticket_dialog { TicketDialog }

pub view Frame(children: view()) {
  live is_at_desk = book.is_open and router.segments().is_empty()

  <div
    class="shell side"
    on.mount={stray_scans.listen()}
    on.keydown={stray_scans.lead_to_ticket(event)}
  >
    <header>
      <a class="brand" href="/"><Icon name={icons.tickets}/>"Piecework"</a>
      <nav>
        <Place to="/" icon={icons.scan_barcode}>"Desk"</Place>
        <Place to="/checks" icon={icons.shield_alert}>
          "Checks"
          if book.found.count() > 0 { <span class="count">"{book.found.count()}"</span> }
        </Place>
        <Place to="/pay" icon={icons.banknote}>"Pay"</Place>
        <Place to="/bundles" icon={icons.layers}>"Bundles"</Place>
        <Place to="/styles" icon={icons.shirt}>"Styles"</Place>
        <Place to="/workers" icon={icons.users}>"Workers"</Place>
      </nav>
      <div class="row tools">
        <button
          class="ghost icon"
          aria-label="Undo"
          data-tip="Undo"
          disabled={not book.can_undo}
          on.click={book.undo_change()}
        >
          <Icon name={icons.undo_2}/>
        </button>
        <button
          class="ghost icon"
          aria-label="Redo"
          data-tip="Redo"
          disabled={not book.can_redo}
          on.click={book.redo_change()}
        >
          <Icon name={icons.redo_2}/>
        </button>
        <BackupButton/>
      </div>
    </header>
    <main class="flow">
      if not @is_at_desk { <StrayScans/> }
      if book.is_open {
        <Notices/>
        children()
      } else if book.is_out_of_reach {
        <p class="alert danger" role="alert">
          "The browser wouldn't open its storage, where the register is kept. Reload to try again."
        </p>
      } else {
        <p class="empty" role="status">"Opening the register…"</p>
      }
    </main>
    <TicketDialog/>
    <dialog.ConfirmDialog/>
    <toasts.ToastList/>
    <tooltips.Tooltips/>
  </div>
}

view Place(to: Href, icon: icons.Drawing, children: view()) {
  live is_current = "/{router.segments().first() else ""}" == "{to}"

  <a href={to} aria-current={if @is_current { "page" }}>
    <Icon name={icon}/>children()
  </a>
}

pub view Missing(what: Str) {
  <title>"Not found · Piecework"</title>
  <div class="empty">
    <Icon name={icons.search_x}/>
    <h1>"There's no such {what}"</h1>
    <a href="/">"Back to the ticket desk"</a>
  </div>
}
