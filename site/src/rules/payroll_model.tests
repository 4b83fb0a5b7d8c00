// Runs the register beside a slow, plain model of the brief, and compares what their slips pay.
import json
import ./bundle { Label, Ruling }
import ./findings
import ./helpers { march, shirt_id, ticket, workshop }
import ./progress
import ./register { HandIn, Register }
import ./slips { Slip }
import ./style { Rate, Work }
import ./units { Price, Taka }
import ./wages { Shift }

// There are few of everything, so that steps often meet on one ticket or one day.
type Card = Int where 101 <= it <= 102
type Few = Int where 1 <= it <= 2
type Day = Int where 2 <= it <= 5
type Sixes = Int where 1 <= it <= 4

data Claim { card: Card, bundle: Few, operation: Few, day: Day, sixes: Sixes, work: Work }

type Step =
  | hand_in(Claim)
  | dispute(which: u8, is_on: Bool)
  | allow(which: u8, sixes: Sixes?)
  | withdraw(which: u8)
  | resize(bundle: Few, sixes: Sixes)
  | write_off(bundle: Few, operation: Few, sixes: Sixes?)
  | set_rate(operation: Few, from: Day, poisha: u8)
  | set_minimum(from: Day, taka: u8)
  | present(Card, Day)
  | pay(through: Day)

data Row { made: Claim, id: Int, pieces: Int, is_disputed: Bool, is_paid: Bool = false }

// Its money is in poisha. The later of two settings for one day wins.
data Model {
  rows: List<Row> = [],
  rates: List<(Int, Int, Int)> = [],
  minimums: List<(Int, Int)> = [],
  present: List<(Int, Int)> = [],
  written_off: Map<(Int, Int), Int> = Map(),
  sizes: Map<Int, Int> = Map(),
  paid: Map<(Int, Int), Int> = Map(),
}

fn Model.rate(self, made: Claim) -> Int {
  for day in reverse 1..=made.day {
    set = @rates.last_where(it => it.0 == made.operation and it.1 == day) else continue
    return if made.work == :sewing { set.2 } else { 10 }
  }

  match (made.operation, made.work) {
    (1, :sewing) => 200
    (1, :repair) => 50
    (_, :sewing) => 150
    (_, :repair) => 75
  }
}

fn Model.minimum(self, on: Int) -> Int {
  for day in reverse 1..=on {
    if @minimums.last_where(it => it.0 == day) is some(set) { return set.1 }
  }

  0
}

fn Model.size(self, bundle: Int) -> Int { @sizes.get(bundle) else 24 }

fn Model.sewing(self, bundle: Int, operation: Int) -> List<Row> {
  @rows.filter(
    it => (it.made.bundle, it.made.operation, it.made.work) == (bundle, operation, :sewing)
  )
}

fn Model.is_overclaimed(self, bundle: Int, operation: Int) -> Bool {
  @sewing(bundle, operation).sum(it => it.pieces) + (@written_off.get((bundle, operation)) else 0)
    > @size(bundle)
}

// Returns what each worker is handed for each day.
fn Model.pay(edit self, through: Int) -> Map<(Int, Int), Int> {
  for at in 0..@rows.size {
    row = @rows[at]
    is_held = row.is_disputed
      or (row.made.work == :sewing and @is_overclaimed(row.made.bundle, row.made.operation))
    if row.made.day <= through and not is_held { @rows[at].is_paid = true }
  }

  var handed = Map<(Int, Int), Int>()
  for card in 101..=102 {
    for day in 1..=through {
      rows = @rows.filter(it => it.made.card == card and it.made.day == day)
      if rows.all(it => it.pieces == 0) and not @present.has((card, day)) { continue }
      earned = rows.filter(it => it.is_paid).sum(it => it.pieces * @rate(it.made))
      due = max(earned, @minimum(day)) - (@paid.get((card, day)) else 0)
      if due <= 0 { continue }
      handed[(card, day)] = due
      @paid.get_or_insert((card, day), 0) += due
    }
  }

  handed
}

fn handed_over(paid: [Slip]) -> Map<(Int, Int), Int> {
  var handed = Map<(Int, Int), Int>()
  for slip in paid {
    expect slip.total() == slip.pay_for(:sewing) + slip.pay_for(:repair) + slip.top_up()
    for day in slip.days {
      if day.total() != 0 { handed[(slip.worker, day.day.day)] = day.total().units }
    }
  }

  handed
}

fn set_rate(edit register: Register, edit model: Model, operation: Few, from: Day, poisha: u8) {
  var style = copy register.styles[shirt_id], changed = copy model
  style.set_rate(operation, march(from), Rate { sewing: Taka.units(poisha), repair: 0.10 })
  changed.rates.push((operation, from, poisha))
  if model.rows.any(it => it.is_paid and model.rate(it.made) != changed.rate(it.made)) {
    expect register.revise_style(shirt_id, style) fails :changes_paid_rate
  } else {
    register.revise_style(shirt_id, style)
    model = changed
  }
}

fn hand_in(edit register: Register, edit model: Model, made: Claim) {
  (day, pieces, on) = (march(made.day), made.sixes * 6, ticket(made.bundle, made.operation))
  handed = HandIn { ticket: on, worker: made.card, work: made.work, day, pieces }
  if made.work == :repair and pieces > model.size(made.bundle) {
    expect register.hand_in(handed, march(20)) fails :repair_too_large
  } else {
    register.hand_in(handed, march(20))
    id = register.entries().map(it => it.id).max() else 0
    model.rows.push(Row { made, id, pieces, is_disputed: model.rows.any(it => it.made == made) })
  }
}

fn dispute(edit register: Register, edit model: Model, at: Size, is_on: Bool) {
  edit row = model.rows[at]
  on = ticket(row.made.bundle, row.made.operation)
  reason: Text? = if is_on { "Why" } else { none }
  if row.is_paid {
    expect register.dispute(on, row.id, reason) fails :already_paid
  } else {
    register.dispute(on, row.id, reason)
    row.is_disputed = is_on
  }
}

fn allow(edit register: Register, edit model: Model, at: Size, pieces: Int) {
  row = model.rows[at]
  on = ticket(row.made.bundle, row.made.operation)
  rulings = [Ruling { id: row.id, allowed: pieces }]
  var settled = copy model
  if row.pieces != pieces { settled.rows[at] = Row { ..row, pieces, is_disputed: false } }

  can_allow_fewer =
    settled.sewing(on.bundle, on.operation).any(it => not it.is_paid and it.pieces > 0)
  if row.is_paid {
    expect register.settle(on, rulings) fails :already_paid
  } else if pieces > row.made.sixes * 6 {
    expect register.settle(on, rulings) fails :more_than_claimed
  } else if row.made.work == :repair and pieces > model.size(on.bundle) {
    expect register.settle(on, rulings) fails :repair_too_large
  } else if settled.is_overclaimed(on.bundle, on.operation) and can_allow_fewer {
    expect register.settle(on, rulings) fails :still_overclaimed
  } else {
    register.settle(on, rulings)
    model = settled
  }
}

fn withdraw(edit register: Register, edit model: Model, at: Size) {
  row = model.rows[at]
  on = ticket(row.made.bundle, row.made.operation)
  if row.is_paid {
    expect register.withdraw(on, row.id) fails :already_paid
  } else {
    register.withdraw(on, row.id)
    _ = model.rows.remove(at)
  }
}

fn resize(edit register: Register, edit model: Model, bundle: Few, pieces: Int) {
  label = Label { pieces, cut_on: march(1) }
  paid =
    [1, 2].map(step => model.sewing(bundle, step).filter(it => it.is_paid).sum(it => it.pieces))
  repairs = model.rows.filter(it => it.made.bundle == bundle and it.made.work == :repair)
  if paid.any(it => it > pieces) {
    expect register.relabel(bundle, label) fails :below_paid
  } else if repairs.any(it => it.pieces > pieces) {
    expect register.relabel(bundle, label) fails :repair_too_large
  } else {
    register.relabel(bundle, label)
    model.sizes[bundle] = pieces
  }
}

fn Model.pick(self, which: u8) -> Size? {
  if @rows.is_empty() { none } else { Int(which) % @rows.size }
}

fn take_step(edit register: Register, edit model: Model, step: Step) {
  today = march(20)
  match step {
    :hand_in(made) => hand_in(edit register, edit model, made)
    :dispute(which, is_on) => if model.pick(which) is some(at) {
      dispute(edit register, edit model, at, is_on)
    }
    :allow(which, sixes) => if model.pick(which) is some(at) {
      allow(edit register, edit model, at, (sixes else 0) * 6)
    }
    :withdraw(which) => if model.pick(which) is some(at) { withdraw(edit register, edit model, at) }
    :resize(bundle, sixes) => resize(edit register, edit model, bundle, sixes * 6)
    :write_off(bundle, operation, sixes) => {
      pieces = (sixes else 0) * 6
      register.write_off(ticket(bundle, operation), pieces)
      model.written_off[(bundle, operation)] = pieces
    }
    :set_rate(operation, from, poisha) =>
      set_rate(edit register, edit model, operation, from, poisha)
    :set_minimum(from, taka) => {
      register.set_minimum(march(from), Taka.units(Int(taka) * 100))
      model.minimums.push((from, Int(taka) * 100))
    }
    :present(card, day) => {
      register.mark_present(Shift { worker: card, day: march(day) }, today)
      model.present.push((card, day))
    }
    :pay(through) => {
      register.pay(march(through), today)
      expect handed_over(slips.of_run(register, register.runs.size)) == model.pay(through)
    }
  }
}

fn expect_same_claims(register: Register, model: Model) {
  entries = register.entries().sorted_by(it => it.id)
  expect entries.map(it => (it.id, it.allowed, it.dispute is not none, it.payment is not none))
    == model.rows.map(it => (it.id, it.pieces, it.is_disputed, it.is_paid))
}

test "the slips pay what a plain model does, and never change afterward" (
  claims: List<Claim>,
  steps: List<Step>,
) {
  set_time_limit(120s)
  var register = workshop(), model = Model {}, printed = List<List<Slip>>()
  for step in claims.map(it => Step.hand_in(it)) + steps + [Step.pay(5)] {
    take_step(edit register, edit model, step)
    expect_same_claims(register, model)
    if step is :pay(_) { printed.push(slips.of_run(register, register.runs.size)) }
  }

  tickets = [ticket(1, 1), ticket(1, 2), ticket(2, 1), ticket(2, 2)]
  overclaimed = tickets.filter(it => model.is_overclaimed(it.bundle, it.operation))
  expect findings.find(register, register.lines()).overclaimed.map(it => it.ticket) == overclaimed
  expect overclaimed == tickets.filter(on => {
    progress.steps(register.bundles[on.bundle], register.styles[shirt_id])[on.operation - 1].state
      == :overclaimed
  })

  for at, first_print in printed { expect slips.of_run(register, at + 1) == first_print }
  expect json.try_decode<Register>(json.encode(register)) == register

  var sewn = Map<(Int, Int), Int>()
  for line in printed.flat_map(run => run.flat_map(it => it.days.flat_map(day => day.lines))) {
    if line.entry.work == :repair { continue }
    sewn.get_or_insert((line.bundle, line.operation), 0) += line.entry.allowed
  }

  expect sewn.all((on, pieces) => pieces <= model.size(on.0))
}
