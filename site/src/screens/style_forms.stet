// The forms that change a style, its operations and their rates.
import calls
import editing { Draft }
import form_state
import icons { Icon }
import router
import time { Date }
import widgets/dialog
import ../book
import ../parts/modal { FormButtons, Modal, Name }
import ../rules/refusal { Refusal }
import ../rules/style { Operation, Rate, Style }
import ../rules/units { Number, Price }
import ../words

data Title { code: Name, name: Name }

pub view EditStyle(id: Int, style: Style, on.close) {
  var draft = Draft.of(Title { code: style.code, name: style.name })

  fn save(change: calls.Edit<Title>) {
    title = form_state.typed(change)
    book.change_style("renaming a style", id, it => {
      (it.code, it.name) = (title.code.trim(), title.name.trim())
    })

    on.close()
  }

  fn remove(removed: Int) {
    book.change("removing a style", it => it.remove_style(removed))
    router.replace("/styles")
  }

  <Modal title="Edit style" on.close={on.close()}>
    <form edits={edit @draft} key={id} on.submit={save(form)}>
      <div class="pair">
        <label>"Code" <input value={edit @draft.code}/></label>
        <label>"Name" <input value={edit @draft.name}/></label>
      </div>
      <FormButtons accept="Save" on.cancel={on.close()}>
        <button type="button" class="ghost danger" on.click={remove(id)}>"Remove"</button>
      </FormButtons>
    </form>
  </Modal>
}

pub view AddOperation(id: Int) {
  fn add(name: Name, sewing: Price, repair: Price?, from: Date) {
    rate = Rate { sewing, repair: repair else sewing }
    book.change_style("adding an operation", id, it => it.add_operation(name.trim(), from, rate))
    Window.focus("new-operation")
  }

  // Its first rate has to cover the bundles that have been cut already.
  live first_day = book.current.bundles
    .filter_map((_, it) => if it.style == id { it.label.cut_on } else { none })
    .min()

  <section>
    <h2>"Add an operation"</h2>
    if @first_day is not none {
      <p class="muted">
        "Bundles that are already cut get its ticket too. To leave them as they are, copy this to a new style."
      </p>
    }
    // allow(unchecked-edit): The date is only a suggestion.
    <form
      class="adding"
      on.submit={
        add(form)
        form.reset()
      }
    >
      <label>"Operation" <input id="new-operation" name="name" autocomplete="off"/></label>
      <RateFields from={@first_day else book.today} if_blank="As a piece"/>
      <button class="primary">"Add"</button>
    </form>
    <p class="muted">"If the repair rate is left blank, a repair pays the same as a piece."</p>
  </section>
}

view RateFields(from: Date, if_blank: Str, takes_focus: Bool = false) {
  <label>
    "Taka a piece"
    <input name="sewing" inputmode="decimal" autocomplete="off" autofocus={takes_focus}/>
  </label>
  <label>
    "Taka a repair"
    <input name="repair" inputmode="decimal" autocomplete="off" placeholder={if_blank}/>
  </label>
  <label>"In force from" <input name="from" type="date" value={from}/></label>
}

data Description { name: Name, goes_into: Number? }

pub view EditOperation(id: Int, style: Style, operation: Operation, on.close) {
  var draft = Draft.of(Description { name: operation.name, goes_into: operation.goes_into })

  fn save(change: calls.Edit<Description>) {
    (number, typed) = (operation.number, form_state.typed(change))
    book.change_style(
      "changing an operation",
      id,
      it => it.describe_operation(number, typed.name.trim(), typed.goes_into),
    )
    on.close()
  }

  fn remove(number: Int) {
    book.change_style("removing an operation", id, it => it.remove_operation(number))
    on.close()
  }

  at = style.operations.find_where(it => it.number == operation.number) else return

  <Modal title="Operation {operation.number.zero_pad(2)}" on.close={on.close()}>
    <form edits={edit @draft} key={operation.number} on.submit={save(form)}>
      <label>"Name" <input value={edit @draft.name}/></label>
      <label>
        "Goes into"
        <select aria-label="Goes into" value={edit @draft.goes_into}>
          <option value="">"The next operation"</option>
          for later in style.operations[at + 1..] {
            <option value="{later.number}">{later.name}</option>
          }
        </select>
        <small>
          "For a part that's made on the side, such as a collar, choose the step that attaches it."
        </small>
      </label>
      <FormButtons accept="Save" on.cancel={on.close()}>
        <button type="button" class="ghost danger" on.click={remove(operation.number)}>
          "Remove"
        </button>
      </FormButtons>
    </form>
  </Modal>
}

// Returns false if it would raise paid claims, and the clerk says no.
fn change_rates(what: Text, id: Int, make_change: later live fn(edit Style) fails Refusal) -> Bool {
  raise = book.raise_by(id, make_change)
  if raise.claims > 0 {
    claims = raise.claims.with_noun("paid claim", "paid claims")
    question = "Raise {claims} by {words.taka(raise.difference)}?"
    detail = "That's the difference before top-ups. The next run pays it as arrears, and after that the rate can't be lowered again for those days."
    if not await dialog.confirm(question, detail: detail, accept: "Raise") { return false }
  }

  book.change_style(what, id, make_change, agreed: raise)
  true
}

pub view Rates(id: Int, operation: Operation, on.close) {
  fn set(sewing: Price, repair: Price?, from: Date) {
    number = operation.number
    if await change_rates("setting a rate", id, it => it.enter_rate(number, from, sewing, repair)) {
      await on.close()
    }
  }

  fn remove(number: Int, from: Date) {
    _ = await change_rates("removing a rate", id, it => it.remove_rate(number, from))
  }

  <Modal title="Rates for {operation.name}" on.close={on.close()}>
    <ul class="list">
      for (from, rate) in operation.rates.newest_first() key from {
        <li>
          <div>
            "{words.taka(rate.sewing)} a piece, {words.amount(rate.repair)} a repair"
            <small>"From {words.full_day(from)}"</small>
          </div>
          if operation.rates.start_for(book.today) == from {
            <span class="badge success">"In force"</span>
          }
          <button
            class="ghost icon"
            aria-label="Remove the rate from {words.full_day(from)}"
            on.click={await remove(operation.number, from)}
          >
            <Icon name={icons.trash_2}/>
          </button>
        </li>
      }
    </ul>
    // allow(unchecked-edit): The date is only a suggestion.
    <form on.submit={await set(form)}>
      <div class="pair">
        <RateFields from={book.today} if_blank="Unchanged" takes_focus={true}/>
      </div>
      <p class="muted">
        "Leave the repair rate blank to keep the one that's in force on that day. If there's none, a repair pays the same as a piece."
      </p>
      <FormButtons accept="Set rate" on.cancel={on.close()}/>
    </form>
  </Modal>
}
