// The list of styles.
import icons { Icon }
import router
import ../book
import ../frame { Frame }
import ../parts/modal { FormButtons, Modal, Name }
import ../rules/style { Style }
import ../rules/units { Taka }
import ../words

// What it costs to sew one garment at today's rates.
pub fn cost_today(style: Style) -> Taka {
  today = book.today
  style.operations.sum(it => Taka(style.rate(it.number, :sewing, today) else 0))
}

pub view Styles() at "/styles" in Frame {
  var is_adding = false

  <title>"Styles · Piecework"</title>
  <header>
    <hgroup>
      <h1>"Styles"</h1><p>"A style lists a garment's sewing operations, and what each one pays."</p>
    </hgroup>
    <button class="primary" on.click={@is_adding = true}>
      <Icon name={icons.plus}/>"New style"
    </button>
  </header>
  if book.current.styles.is_empty() { <p class="empty">"There are no styles yet."</p> }
  <div class="cards">
    for id, style in book.current.styles key id {
      bundles = book.current.bundles.count((_, it) => it.style == id)
      <a class="card style" href="/styles/{id}">
        <Icon name={icons.shirt}/>
        <span class="code">{style.code}</span>
        <h2>{style.name}</h2>
        <p class="muted">
          "{style.operations.size.with_noun("operation", "operations")} · {bundles.with_noun("bundle", "bundles")}"
        </p>
        <p>"{words.taka(cost_today(style))} a garment"</p>
      </a>
    }
  </div>
  if @is_adding { <NewStyle on.close={@is_adding = false}/> }
}

view NewStyle(on.close) {
  fn add(code: Name, name: Name, like: Int?) {
    var style = if like is some(id) and book.current.styles.get(id) is some(original) {
      copy original
    } else {
      Style("", "")
    }

    (style.code, style.name) = (code.trim(), name.trim())
    added = style
    book.change("adding a style", it => it.add_style(added))
    router.push("/styles/{book.current.styles.keys().max() else 0}")
  }

  <Modal title="New style" on.close={on.close()}>
    <form on.submit={add(form)}>
      <div class="pair">
        <label>"Code" <input name="code"/></label>
        <label>"Name" <input name="name"/></label>
      </div>
      <label>
        "Operations and rates"
        <select name="like">
          <option value="">"Start with none"</option>
          for id, style in book.current.styles key id {
            <option value="{id}">"Copy from {words.style(style)}"</option>
          }
        </select>
      </label>
      <FormButtons accept="Add" on.cancel={on.close()}/>
    </form>
  </Modal>
}
