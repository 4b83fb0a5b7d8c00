// A bundle's operations as a row of squares, each colored by how its ticket stands.
import ../rules/progress { State, Step }

pub view Strip(steps: [Step]) {
  <span class="strip">
    for step in steps {
      about = "{step.name}: {step.state.label}"
      <span class="cell" data-state={step.state} role="img" aria-label={about} data-tip={about}>
        {mark(step.state)}
      </span>
    }
  </span>
}

pub view Legend() {
  <ul class="legend" aria-label="Key">
    for state in State.all {
      <li>
        <span class="cell" data-state={state} aria-hidden="true">{mark(state)}</span>{state.label}
      </li>
    }
  </ul>
}

// Trouble has a sign as well as a color.
table mark(state: State) -> Str {
  :overclaimed => "+"
  :disputed    => "!"
  :unclaimed   => "?"
  else         => ""
}
