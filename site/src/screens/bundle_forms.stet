// The forms that add bundles and correct them.
import calls
import editing { Draft }
import form_state
import router
import widgets/toasts
import ../book
import ../parts/modal { FormButtons, Modal }
import ../rules/bundle { Label }
import ../rules/units { Number, Pieces }
import ../words

type BundleCount = Int where 1 <= it <= 200, "Add from 1 to 200 bundles at a time."

fn tidy(label: Label) -> Label {
  Label { ..label, size: label.size.trim(), color: label.color.trim() }
}

pub view CutBundles(on.close) {
  var draft = Draft<Label>.blank().preset((edit new) => new.cut_on.set(book.today))

  fn cut(style: Int, first: Number, count: BundleCount, label: Label) {
    book.change("adding bundles", it => it.cut_bundles(first, count, style, tidy(label)))
    toasts.show(
      "Added {count.with_noun("bundle", "bundles")}, from number {first}.",
      kind: :success,
    )
    on.close()
  }

  <Modal title="Add bundles" on.close={on.close()}>
    <form edits={edit @draft} key="new" on.submit={cut(form)}>
      <label>
        "Style"
        <select name="style" required>
          for id, style in book.current.styles key id {
            <option value="{id}">{words.style(style)}</option>
          }
        </select>
      </label>
      <div class="pair">
        <label>
          "First bundle number"
          <input name="first" inputmode="numeric" value="{book.current.next_bundle_number()}"/>
        </label>
        <label>"How many bundles" <input name="count" inputmode="numeric" value="1"/></label>
      </div>
      <LabelFields draft={edit @draft}/>
      <FormButtons accept="Add" on.cancel={on.close()}/>
    </form>
  </Modal>
}

pub view EditBundle(number: Number, label: Label, on.close) {
  var draft = Draft.of(label)

  fn save(change: calls.Edit<Label>) {
    (bundle, corrected) = (number, form_state.typed(change))
    book.change("correcting bundle {bundle}", it => it.relabel(bundle, tidy(corrected)))
    on.close()
  }

  fn remove() {
    bundle = number
    book.change("removing bundle {bundle}", it => it.remove_bundle(bundle))
    router.replace("/bundles")
  }

  <Modal title="Bundle {number}" on.close={on.close()}>
    <form edits={edit @draft} key={number} on.submit={save(form)}>
      <LabelFields draft={edit @draft}/>
      <FormButtons accept="Save" on.cancel={on.close()}>
        if book.current.bundles.get(number)?.has_entries() == false {
          <button type="button" class="ghost danger" on.click={remove()}>"Remove"</button>
        }
      </FormButtons>
    </form>
  </Modal>
}

view LabelFields(edit draft: Draft<Label>) {
  <div class="pair">
    <label>"Pieces in a bundle" <input inputmode="numeric" value={edit @draft.pieces}/></label>
    <label>"Cut on" <input type="date" max="{book.today}" value={edit @draft.cut_on}/></label>
    <label>"Size" <input value={edit @draft.size}/></label>
    <label>"Color" <input value={edit @draft.color}/></label>
  </div>
}
