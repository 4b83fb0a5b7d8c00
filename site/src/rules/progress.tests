import ./helpers { amena, bilkis, hand_in, march, shirt, shirt_id, ticket, workshop }
import ./register { Register }
import ./style { Rate }

fn first_bundle(register: Register) -> List<Step> { steps(register.bundles[1], shirt()) }

fn missing(register: Register) -> List<Int> { first_bundle(register).map(it => it.missing) }

test "a hem shows that every step before it was sewn, across steps with no claims" {
  var register = workshop()
  expect missing(register) == [0, 0, 0, 0]
  hand_in(edit register, amena, ticket(1, 4), pieces: 20)
  hand_in(edit register, amena, ticket(1, 2), pieces: 15)
  expect missing(register) == [20, 5, 20, 0]
  expect first_bundle(register)[0].evidence == Evidence { at: 3, pieces: 20 }
  expect first_bundle(register).map(it => it.state)
    == [:unclaimed, :unclaimed, :unclaimed, :started]
}

test "the body says nothing about the collar until they're joined" {
  var register = workshop()
  hand_in(edit register, amena, ticket(1, 2))
  expect missing(register) == [0, 0, 0, 0]
  hand_in(edit register, amena, ticket(1, 3), pieces: 10)
  expect missing(register) == [10, 0, 0, 0]
}

test "an overclaim implies no more than the bundle, and a repair neither implies nor fills a step" {
  var register = workshop()
  hand_in(edit register, amena, ticket(1, 3))
  hand_in(edit register, bilkis, ticket(1, 3))
  hand_in(edit register, amena, ticket(1, 1), work: :repair)
  hand_in(edit register, amena, ticket(1, 4), work: :repair)
  expect missing(register) == [24, 24, 0, 0]
  expect first_bundle(register).map(it => it.state) == [:unclaimed, :unclaimed, :overclaimed, :open]
}

test "a write-off can overclaim its ticket, but is no evidence of earlier steps" {
  var register = workshop()
  register.write_off(ticket(1, 3), 24)
  expect missing(register) == [0, 0, 0, 0] and first_bundle(register)[2].state == :done
  hand_in(edit register, amena, ticket(1, 3), pieces: 1)
  expect missing(register) == [1, 1, 0, 0] and first_bundle(register)[2].state == :overclaimed
}

test "a write-off covers only the pieces that were missing then" {
  var register = workshop()
  hand_in(edit register, amena, ticket(1, 3), pieces: 10)
  register.write_off(ticket(1, 1), 10)
  expect missing(register) == [0, 10, 0, 0]
  hand_in(edit register, bilkis, ticket(1, 3), pieces: 14)
  expect missing(register) == [14, 24, 0, 0]
}

// The operations that Checks would call sewn, if only this one were claimed.
fn shown_by(style: Style, claimed: Number) -> List<Number> {
  var register = workshop()
  register.revise_style(shirt_id, style)
  hand_in(edit register, amena, ticket(1, claimed))
  steps(register.bundles[1], style).filter(it => it.missing > 0).map(it => it.operation)
}

type OneOfSix = Int where 1 <= it <= 6

test "removing an operation doesn't change which of the others need which" (
  links: List<(OneOfSix, OneOfSix)>,
  removed: OneOfSix,
) {
  var style = shirt()
  for _ in 5..=6 {
    style.add_operation("Press", march(1), Rate { sewing: 1, repair: 1 })
  }

  for (from, to) in links {
    if from < to { style.describe_operation(from, "Side part", to) }
  }

  var shorter = copy style
  shorter.remove_operation(removed)
  left = shorter.operations.map(it => it.number)
  for claimed in left[..4] {
    expect shown_by(shorter, claimed) == shown_by(style, claimed).filter(it => it != removed)
  }

  // The last step finishes the garment, whichever that now is.
  expect shown_by(shorter, left[4]) == left[..4]
}
