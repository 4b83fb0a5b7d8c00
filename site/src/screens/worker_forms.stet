// The forms that add a worker and change her details.
import calls
import editing { Draft }
import form_state
import widgets/toasts
import ../book
import ../parts/modal { FormButtons, Modal, Name }
import ../rules/register { Worker }
import ../rules/units { Number }

data Details { name: Name, line: Text = "" }

fn Details.worker(self) -> Worker { Worker { name: @name.trim(), line: @line.trim() } }

pub view AddWorker(on.close) {
  var draft = Draft<Details>.blank()

  fn add(card: Number, details: Details) {
    book.change("adding a worker", it => it.add_worker(card, details.worker()))
    toasts.show("Added {details.worker().name}, with card {card}.", kind: :success)
    on.close()
  }

  <Modal title="New worker" on.close={on.close()}>
    <form edits={edit @draft} key="new" on.submit={add(form)}>
      <DetailFields draft={edit @draft}/>
      <label>
        "Card number"
        <input
          name="card"
          inputmode="numeric"
          value="{(book.current.workers.keys().max() else 100) + 1}"
        />
      </label>
      <FormButtons accept="Add" on.cancel={on.close()}/>
    </form>
  </Modal>
}

pub view EditWorker(card: Number, worker: Worker, on.close) {
  var draft = Draft.of(Details { name: worker.name, line: worker.line })

  fn save(change: calls.Edit<Details>) {
    (number, changed) = (card, form_state.typed(change).worker())
    book.change("changing a worker", it => it.change_worker(number, changed))
    on.close()
  }

  fn remove(number: Number) {
    book.change("removing a worker", it => it.remove_worker(number))
    on.close()
  }

  <Modal title="Card {card}" on.close={on.close()}>
    <form edits={edit @draft} key={card} on.submit={save(form)}>
      <DetailFields draft={edit @draft}/>
      <FormButtons accept="Save" on.cancel={on.close()}>
        <button type="button" class="ghost danger" on.click={remove(card)}>"Remove"</button>
      </FormButtons>
    </form>
  </Modal>
}

view DetailFields(edit draft: Draft<Details>) {
  <label>"Name" <input autocomplete="off" value={edit @draft.name}/></label>
  <label>"Sewing line" <input placeholder="Optional" value={edit @draft.line}/></label>
}
