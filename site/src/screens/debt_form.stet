// What a worker has repaid or been let off, and the form that enters more.
import icons { Icon }
import unicode
import ../book
import ../parts/modal { FormButtons, Modal }
import ../rules/debts
import ../rules/reduction { Kind, Reduction }
import ../rules/units { Number, Taka }
import ../words

pub view DebtForm(card: Number, on.close) {
  live owes = book.current.owed_by(card)

  fn enter(kind: Kind, amount: Taka, reason: Text) {
    (worker, why, today) = (card, Text(unicode.trim(reason)), book.today)
    book.change(
      if kind == :repaid { "entering a repayment" } else { "letting off a debt" },
      it => it.reduce_debt(worker, kind, amount, why, today),
    )
    on.close()
  }

  <Modal title="{words.worker(book.current, card)}'s debt" on.close={on.close()}>
    <p>
      if @owes > 0 { "She owes {words.taka(@owes)}." } else { "She owes nothing." }
    </p>
    if book.current.has_reductions(card) { <Reductions card={card}/> }
    if @owes > 0 {
      <form on.submit={enter(form)}>
        <label>
          "Taka" <input name="amount" inputmode="decimal" autocomplete="off" autofocus/>
        </label>
        <label>
          "Entered as"
          <select name="kind" aria-label="Entered as">
            for kind in Kind.all { <option value={kind.name}>{kind.label}</option> }
          </select>
        </label>
        <label>
          "Reason" <input name="reason" autocomplete="off" placeholder="Needed to let her off"/>
        </label>
        <p class="muted">"It's dated today, and goes on her next slip."</p>
        <FormButtons accept="Enter" on.cancel={on.close()}/>
      </form>
    } else {
      <footer><button autofocus on.click={on.close()}>"Close"</button></footer>
    }
  </Modal>
}

view Reductions(card: Number) {
  fn remove(at: Int, seen: Reduction) {
    worker = card
    book.change("removing an entry from a debt", it => it.remove_reduction(worker, at, seen))
  }

  <ul class="list">
    for number, run in book.current.runs key number {
      for at, made in debts.debt_in(run.debts, card).reductions key at {
        <li><div>{words.reduction(made)}<small>"In run {number + 1}"</small></div></li>
      }
    }
    for at, made in reduction.of_worker(book.current.reductions, card) key at {
      <li>
        <div>{words.reduction(made)}<small>"Waiting for the next run"</small></div>
        <button
          class="ghost icon"
          aria-label="Remove: {words.reduction(made)}"
          data-tip="Remove"
          on.click={remove(at, made)}
        >
          <Icon name={icons.trash_2}/>
        </button>
      </li>
    }
  </ul>
}
