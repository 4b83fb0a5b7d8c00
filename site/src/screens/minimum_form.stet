// The daily minimum, and the days from which each figure has applied.
import icons { Icon }
import time { Date }
import ../book
import ../parts/modal { FormButtons, Modal }
import ../rules/units { Price }
import ../words

pub view MinimumForm(on.close) {
  fn set(minimum: Price, from: Date) {
    book.change("setting the daily minimum", it => it.set_minimum(from, minimum))
    on.close()
  }

  fn remove(from: Date) {
    book.change("removing a daily minimum", it => it.remove_minimum(from))
  }

  <Modal title="Daily minimum" on.close={on.close()}>
    <p class="muted">
      "A day that earns less is topped up to this. If you raise it for days that were paid, the next run pays the difference."
    </p>
    <ul class="list">
      for (from, minimum) in book.current.minimums.newest_first() key from {
        <li>
          <div>{words.taka(minimum)}<small>"From {words.full_day(from)}"</small></div>
          <button
            class="ghost icon"
            aria-label="Remove the minimum from {words.full_day(from)}"
            on.click={remove(from)}
          >
            <Icon name={icons.trash_2}/>
          </button>
        </li>
      }
    </ul>
    // allow(unchecked-edit): The date is only a suggestion.
    <form on.submit={set(form)}>
      <div class="pair">
        <label>"Taka a day" <input name="minimum" inputmode="decimal" autofocus/></label>
        <label>"In force from" <input name="from" type="date" value={first_day()}/></label>
      </div>
      <FormButtons accept="Set minimum" on.cancel={on.close()}/>
    </form>
  </Modal>
}

// The first minimum should cover the work that has already been entered.
fn first_day() -> Date {
  if not book.current.minimums.changes.is_empty() { return book.today }
  book.lines.filter(it => it.status != :paid).map(it => it.entry.day).min() else book.today
}
