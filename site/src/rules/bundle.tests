import ./helpers { march, shirt }
import ./style { Work }

fn entry(id: Int, pieces: Pieces, day: Int = 5, work: Work = :sewing) -> Entry {
  Entry { id, worker: 1, work, day: march(day), claimed: pieces, allowed: pieces }
}

fn bundle_of_24() -> Bundle { Bundle(1, Label { pieces: 24, cut_on: march(2) }) }

test "work from before the cutting, and a repair of more than the bundle, are refused" {
  var bundle = bundle_of_24()
  expect bundle.hand_in(1, entry(1, 24, day: 1)) fails :before_cutting
  expect bundle.hand_in(1, entry(1, 25, work: :repair)) fails :repair_too_large
  expect not bundle.has_entries()
  bundle.hand_in(1, entry(1, 24, day: 2, work: :repair))
  expect bundle.relabel(Label { pieces: 24, cut_on: march(3) }) fails :before_cutting
}

test "an overclaim holds its own ticket alone, until it's settled within the bundle" {
  var bundle = bundle_of_24()
  bundle.hand_in(1, entry(1, 24))
  bundle.hand_in(1, entry(2, 20))
  bundle.hand_in(2, entry(3, 24))
  bundle.pay(shirt(), march(31), 1)
  expect bundle.ticket(1).paid() == 0 and bundle.ticket(2).paid() == 24
  expect bundle.settle(1, [Ruling { id: 1, allowed: 5 }]) fails :still_overclaimed
  expect bundle.settle(1, [Ruling { id: 2, allowed: 21 }]) fails :more_than_claimed
  expect bundle.ticket(1).sewn() == 44
  bundle.settle(1, [Ruling { id: 1, allowed: 4 }])
  bundle.pay(shirt(), march(31), 2)
  expect bundle.ticket(1).paid() == 24
}

test "a repair can be cut down even though paid and written-off pieces overclaim its ticket" {
  var bundle = bundle_of_24()
  bundle.hand_in(1, entry(1, 14))
  bundle.write_off(1, 10)
  bundle.pay(shirt(), march(31), 1)
  bundle.relabel(Label { pieces: 20, cut_on: march(2) })
  bundle.hand_in(1, entry(2, 5, work: :repair))
  bundle.settle(1, [Ruling { id: 2, allowed: 3 }])
  bundle.pay(shirt(), march(31), 2)
  expect bundle.ticket(1).entries.map(it => it.pay_in(2)) == [0, 1.50]
}

test "a paid claim can't be removed, disputed, cut down or counted out of its bundle" {
  var bundle = bundle_of_24()
  bundle.hand_in(1, entry(1, 20))
  bundle.pay(shirt(), march(31), 1)
  expect bundle.remove_entry(1, 1) fails :already_paid
  expect bundle.dispute(1, 1, "Too late") fails :already_paid
  expect bundle.settle(1, [Ruling { id: 1, allowed: 0 }]) fails :already_paid
  expect bundle.relabel(Label { pieces: 19, cut_on: march(2) }) fails :below_paid
  bundle.relabel(Label { pieces: 20, cut_on: march(2) })
}

test "a saved bundle that has paid for too many pieces isn't read" {
  var bundle = bundle_of_24()
  bundle.hand_in(1, entry(1, 24))
  bundle.pay(shirt(), march(31), 1)
  saved = json.encode(bundle)
  expect json.try_decode<Bundle>(saved) == bundle
  expect json.try_decode<Bundle>(saved.replace(`"pieces":24`, `"pieces":23`)) is none
}
