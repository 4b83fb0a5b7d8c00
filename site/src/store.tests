import json
import time { Date }
import ./earlier_versions { LayoutBeforeRepayments }
import ./rules/helpers { amena, bilkis, crowded, hand_in, let_off, march, owing_48, repay, ticket }
import ./rules/reduction
import ./rules/register { Register }

// The fields that the last version without repayments knew. Don't add to these: a register that
// uses a newer field has to be saved where that version won't find it.
const earlier_fields = `
  added allowed amendments before bundle bundles changes claimed cleared_amended cleared_runs
  cleared_work code color corrections cut_on day days debts dispute earned entries entry goes_into
  held highest_removed id label last_id last_number line minimum minimums name now number operation
  operations paid_on payment pieces present rate rates reason recovered repair retired run runs
  sewing size status style styles through tickets top_up waiting was work worker workers written_off
  `

// Those that hold something which that version would skip, and lose at its next save.
fn skipped_fields(tree: json.Node) -> List<Text> {
  if tree.value() is :list(_) {
    return tree.items().list().flat_map(it => skipped_fields(it))
  }

  if tree.value() is not :object(_) { return [] }
  var skipped: List<Text> = []
  for member in tree.entries() {
    (name, value) = (member.name, member.value)
    if earlier_fields.words().list().has(name) or Date.parse(name) is not none {
      skipped.append(skipped_fields(value))
    } else if value.json() != "[]" {
      skipped.push(name)
    }
  }

  skipped
}

type Step = repay | let_off | remove_reduction | pay | cancel | clear_out

fn take_step(edit register: Register, step: Step) {
  match step {
    :repay => repay(edit register, 5)
    :let_off => let_off(edit register, 5)
    :remove_reduction => if reduction.of_worker(register.reductions, amena).first() is some(seen) {
      register.remove_reduction(amena, 0, copy seen)
    }
    :pay => {
      hand_in(edit register, bilkis, ticket(2, 1), pieces: 1 + register.runs.size, work: :repair)
      register.pay(march(20), march(20))
    }
    :cancel => register.cancel_run(register.runs.size)
    :clear_out => register.clear_out()
  }
}

test "a version before repayments refuses a file just if it would lose something from it" (
  steps: List<Step>,
  is_crowded: Bool,
  is_sample: Bool,
) {
  set_time_limit(120s)
  var register = if is_crowded { crowded(20) } else { owing_48() }
  for step in steps[..min(steps.size, 8)] {
    take_step(edit register, step) catch _ {}
  }

  saved = Saved { register, is_sample }
  file = encode(saved)
  is_refused = json.try_decode<LayoutBeforeRepayments>(file) is none
  skipped = skipped_fields(json.parse(json.encode(register)).root())
  expect is_refused == not skipped.is_empty()
  expect decode(file) == saved
}
