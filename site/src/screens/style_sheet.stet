// One style's operations, in sewing order.
import icons { Icon }
import extra/sortable { Sortable }
import ../book
import ../frame { Frame, Missing }
import ../rules/style { Operation, Style }
import ../words
import ./style_forms { AddOperation, EditOperation, EditStyle, Rates }
import ./styles { cost_today }

type Form = style | operation(Int) | rates(Int)

pub view StyleSheet(id: Int) at "/styles/{id}" in Frame {
  var open: Form? = none

  fn move(number: Int, before: Int?) {
    book.change_style("moving an operation", id, it => it.move_operation(number, before))
  }

  if book.current.styles.get(id) is some(style) {
    <title>"{style.code} · Piecework"</title>
    <header>
      <hgroup>
        <h1>{words.style(style)}</h1>
        <p>
          "One garment costs {words.taka(cost_today(style))} to sew today. Drag the operations into sewing order."
        </p>
      </hgroup>
      <button on.click={@open = :style}><Icon name={icons.pencil}/>"Edit style"</button>
    </header>
    if style.operations.is_empty() {
      <p class="empty">"Add the first operation below."</p>
    } else {
      <div class="route">
        <Thread style={style}/>
        <Sortable
          class="operations"
          items={style.operations}
          id={it => Int(it.number)}
          name={it => it.name}
          label="Operations"
          on.move={move(value.id, value.before)}
        >
          view row(operation) {
            <OperationRow style={style} operation={operation} on.open={@open = value}/>
          }
        </Sortable>
      </div>
    }
    <AddOperation id={id}/>
    match @open {
      none => {}
      some(:style) => <EditStyle id={id} style={style} on.close={@open = none}/>
      some(:operation(number)) => if style.operation(number) is some(operation) {
        <EditOperation id={id} style={style} operation={operation} on.close={@open = none}/>
      }
      some(:rates(number)) => if style.operation(number) is some(operation) {
        <Rates id={id} operation={operation} on.close={@open = none}/>
      }
    }
  } else {
    <Missing what="style"/>
  }
}

view OperationRow(style: Style, operation: Operation, on.open: Form) {
  <div class="operation">
    <span class="code">{operation.number.zero_pad(2)}</span>
    <div>
      <strong>{operation.name}</strong>
      if operation.goes_into is some(number) and style.operation(number) is some(later) {
        <small>"Goes into {later.name}"</small>
      }
    </div>
    <button
      class="rate"
      aria-label="Rates for {operation.name}"
      on.click={on.open(:rates(operation.number))}
    >
      <Icon name={icons.calendar_clock}/>
      if operation.rates.on(book.today) is some(rate) {
        <strong>{words.taka(rate.sewing)}</strong>
        <small class="wide-only">"repair {words.amount(rate.repair)}"</small>
      } else {
        <span class="warning">"No rate today"</span>
      }
    </button>
    <button
      class="ghost icon"
      aria-label="Edit {operation.name}"
      on.click={on.open(:operation(operation.number))}
    >
      <Icon name={icons.pencil}/>
    </button>
  </div>
}

// The style sheet gives each row this height, so that the thread lines up with the list.
const row_height = 56

// A thread runs from each step to the one that needs it, and loops round any that it skips.
view Thread(style: Style) {
  count = style.operations.size

  <svg class="thread" width="56" height={count * row_height} aria-hidden="true">
    for at in 0..count {
      to = style.step_after(at) else continue
      (top, bottom) = (at * row_height + row_height / 2, to * row_height + row_height / 2)
      bulge = 46 - min(58, (to - at - 1) * 16)
      <path d="M 46 {top} C {bulge} {top} {bulge} {bottom} 46 {bottom}"/>
    }
    for at in 0..count {
      <circle cx="46" cy={at * row_height + row_height / 2} r="5"/>
    }
  </svg>
}
