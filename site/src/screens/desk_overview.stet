// The top of the desk: how things stand, or what a new register still needs.
import icons { Icon }
import ../book
import ../words

pub live is_set_up = not book.current.workers.is_empty() and not book.current.bundles.is_empty()

pub view Overview() {
  live due = book.lines.filter(it => it.status == :due).sum(it => it.amount())
  live held = book.lines.filter(it => it.is_held()).sum(it => it.amount())

  <dl class="stats">
    <div><dt>"Tickets to be paid"</dt><dd><a href="/pay">{words.taka(@due)}</a></dd></div>
    <div>
      <dt>"Held back"</dt>
      <dd><a href="/checks" class.danger={@held > 0}>{words.taka(@held)}</a></dd>
    </div>
    <div>
      <dt>"Claimed twice"</dt>
      <dd><a href="/checks">{book.found.overclaimed.size.with_noun("ticket", "tickets")}</a></dd>
    </div>
    <div>
      <dt>"Sewn but never claimed"</dt>
      <dd><a href="/checks">{words.pieces(book.found.gaps.sum(it => it.pieces))}</a></dd>
    </div>
  </dl>
}

pub view FirstSteps() {
  <ol class="list card" aria-label="First steps">
    <Step
      to="/styles"
      title="Describe a style"
      is_done={book.current.styles.any((_, it) => not it.operations.is_empty())}
    >
      "Its sewing operations, and the rate for each."
    </Step>
    <Step to="/workers" title="Add the workers" is_done={not book.current.workers.is_empty()}>
      "Each has a card number, which is quick to type here."
    </Step>
    <Step
      to="/pay"
      title="Set the daily minimum"
      is_done={not book.current.minimums.changes.is_empty()}
    >
      "A day that earns less is topped up to it."
    </Step>
    <Step to="/bundles" title="Add bundles" is_done={not book.current.bundles.is_empty()}>
      "Then print their tickets, and the desk is open."
    </Step>
  </ol>
}

view Step(to: Href, title: Str, is_done: Bool, children: view()) {
  <li class.done={is_done}>
    <Icon name={if is_done { icons.circle_check_big } else { icons.circle_dashed }}/>
    <div><a href={to}>{title}</a><small>children()</small></div>
    if is_done { <span class="badge success">"Done"</span> }
  </li>
}
