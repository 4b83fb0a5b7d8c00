// Runs the register beside a slow, plain model of the brief, and compares what their slips pay.
import json
import ./amendment { Amendment, Correction }
import ./bundle { Label, Ruling }
import ./findings
import ./helpers { march, shirt_id, ticket, workshop }
import ./progress
import ./reduction { Kind, Reduction }
import ./register { HandIn, Raise, Register, correct_in_favor_of }
import ./slips { Slip }
import ./style { Rate, Work }
import ./units { Price, Taka }
import ./wages { Shift }

// There are few of everything, so that steps often meet on one ticket or one day.
type Card = Int where 101 <= it <= 102
type Few = Int where 1 <= it <= 2
type Day = Int where 2 <= it <= 5
type Sixes = Int where 1 <= it <= 4
type Operation = Int where 1 <= it <= 4

data Claim { card: Card, bundle: Few, operation: Operation, day: Day, sixes: Sixes, work: Work }

// Most claims are on the first two operations, so that they meet.
type EarlyClaim = Claim where it.operation <= 2

type Amount = taka(u8) | quarters_owed(Sixes) | just_too_much

type Step =
  | hand_in(EarlyClaim)
  | hand_in_any(Claim)
  | finish(bundle: Few, Card, Day)
  | dispute(which: u8, is_on: Bool)
  | allow(which: u8, sixes: Sixes?)
  | remove(which: u8)
  | correct(which: u8, sixes: Sixes?, names: Card?)
  | withdraw_correction(which: u8)
  | resize(bundle: Few, sixes: Sixes)
  | write_off(bundle: Few, operation: Few, sixes: Sixes?)
  | set_rate(operation: Few, from: Day, poisha: u8)
  | raise(which: u8, poisha: u8)
  | set_minimum(from: Day, taka: u8)
  | present(Card, Day)
  | absent(Card, Day)
  | reduce(Card, Kind, Amount)
  | remove_reduction(which: u8)
  | pay(through: Day)
  | cancel(runs_back: Few)
  | clear_out

data Row {
  made: Claim,
  id: Int,
  pieces: Int,
  is_disputed: Bool,
  // What it stood paid at after the run that paid it, and after each one that changed that.
  paid: List<Paid> = [],
  // The pieces that it had before each of its corrections.
  earlier_pieces: List<Int> = [],
}

data Paid { run: Int, pieces: Int, rate: Int }

fn Row.is_paid(self) -> Bool { not @paid.is_empty() }

fn Row.last(self) -> Paid { @paid.last() else Paid { run: 0, pieces: 0, rate: 0 } }

fn Row.earned(self) -> Int { @last().pieces * @last().rate }

// An amount that was repaid or let off, and the run that shows it.
data Relief { card: Int, kind: Kind, poisha: Int, run: Int? = none }

fn Relief.entered(self) -> Reduction {
  Reduction { kind: @kind, day: march(20), amount: Taka.units(@poisha), reason: "Why" }
}

data Payday {
  // What it paid or took back for each worker's day, and the minimum of each day that it changed.
  days: Map<(Int, Int), Int> = Map(),
  minimums: Map<(Int, Int), Int> = Map(),
  cash: Map<Int, Int> = Map(),
  owed: Map<Int, Int> = Map(),
}

// Its money is in poisha. The later of two settings for one day wins.
data Model {
  rows: List<Row> = [],
  rates: List<(Int, Int, Int)> = [],
  minimums: List<(Int, Int)> = [],
  present: List<(Int, Int)> = [],
  written_off: Map<(Int, Int), Int> = Map(),
  sizes: Map<Int, Int> = Map(),
  runs: List<Payday> = [],
  reliefs: List<Relief> = [],
  // The claims on bundles that were cleared out, whose pay goes on counting toward their days.
  cleared: List<Row> = [],
}

fn Model.rate(self, made: Claim) -> Int {
  for day in reverse 1..=made.day {
    set = @rates.last_where(it => it.0 == made.operation and it.1 == day) else continue
    return if made.work == :sewing { set.2 } else { set.2 / 2 }
  }

  match (made.operation, made.work) {
    (1, :sewing) => 200
    (1, :repair) => 50
    (2, :sewing) => 150
    (2, :repair) => 75
    (3, :sewing) => 300
    (3, :repair) => 100
    (_, :sewing) => 125
    (_, :repair) => 25
  }
}

fn Model.minimum(self, on: Int) -> Int {
  for day in reverse 1..=on {
    if @minimums.last_where(it => it.0 == day) is some(set) { return set.1 }
  }

  0
}

fn Model.size(self, bundle: Int) -> Int { @sizes.get(bundle) else 24 }

fn Model.sewing(self, bundle: Int, operation: Int) -> List<Row> {
  @rows.filter(
    it => (it.made.bundle, it.made.operation, it.made.work) == (bundle, operation, :sewing)
  )
}

fn Model.taken(self, bundle: Int, operation: Int) -> Int {
  @sewing(bundle, operation).sum(it => it.pieces) + (@written_off.get((bundle, operation)) else 0)
}

fn Model.is_overclaimed(self, bundle: Int, operation: Int) -> Bool {
  not @is_cleared(bundle) and @taken(bundle, operation) > @size(bundle)
}

// The collar (1) and the body (2) are both needed to join them (3), and all three for the hem (4).
fn Model.missing(self, bundle: Int, operation: Int) -> Int {
  later =
    [3, 4].filter(it => it > operation).map(step => @sewing(bundle, step).sum(it => it.pieces))
  max(0, min(later.max() else 0, @size(bundle)) - @taken(bundle, operation))
}

fn Model.is_held(self, row: Row) -> Bool {
  is_overclaimed = row.made.work == :sewing and @is_overclaimed(row.made.bundle, row.made.operation)
  not row.is_paid() and (row.is_disputed or is_overclaimed)
}

fn Model.is_cleared(self, bundle: Int) -> Bool { @cleared.any(it => it.made.bundle == bundle) }

fn Model.is_waiting(self, row: Row) -> Bool {
  row.is_paid()
    and (row.pieces != row.last().pieces or row.pieces * @rate(row.made) != row.earned())
}

fn Model.rows_on(self, card: Int, day: Int) -> List<Row> {
  (@rows + @cleared).filter(it => it.made.card == card and it.made.day == day)
}

fn Model.reliefs_in(self, run: Int?, card: Int) -> List<Relief> {
  @reliefs.filter(it => it.card == card and it.run == run)
}

fn Model.owed(self, card: Int) -> Int {
  (@runs.last()?.owed.get(card) else 0) - @reliefs_in(none, card).sum(it => it.poisha)
}

fn Model.pay(edit self, through: Int) -> Payday {
  before = copy self
  touched = @rows.filter(it => @is_waiting(it)).map(it => (Int(it.made.card), Int(it.made.day)))
  for at in 0..@rows.size {
    row = copy @rows[at]
    if @is_waiting(row) or (row.made.day <= through and not @is_held(row) and not row.is_paid()) {
      paid = Paid { run: @runs.size + 1, pieces: row.pieces, rate: @rate(row.made) }
      @rows[at].paid.push(paid)
    }
  }

  var payday = Payday {}
  for card in 101..=102 {
    var owed = @owed(card), due = 0, spare = 0
    for day in 1..=5 {
      (rows, paid) = (@rows_on(card, day), @paid(card, day))
      is_worked = @present.has((card, day))
        or rows.any(it => it.pieces > 0 and not @is_cleared(it.made.bundle))
      if not touched.has((card, day)) and (day > through or not is_worked) { continue }
      minimum =
        max(@kept(card, day), if is_worked { @minimum(day) } else { min(@minimum(day), paid) })
      earned = rows.sum(it => it.earned())
      change = max(earned, minimum) - paid
      if change != 0 { payday.days[(card, day)] = change }
      if change != 0 or earned != before.rows_on(card, day).sum(it => it.earned()) {
        payday.minimums[(card, day)] = minimum
      }

      if change < 0 { owed -= change } else { due += change }
      spare += max(0, earned - max(paid, minimum))
    }

    payday.cash[card] = due - min(owed, spare)
    payday.owed[card] = owed - min(owed, spare)
  }

  @runs.push(payday)
  for edit relief in @reliefs { relief.run = relief.run else @runs.size }
  payday
}

fn Model.paid(self, card: Int, day: Int) -> Int {
  @runs.sum(run => run.days.get((card, day)) else 0)
}

fn Model.kept(self, card: Int, day: Int) -> Int {
  @runs.filter_map(run => run.minimums.get((card, day))).max() else 0
}

// Each one's claim, the run that first paid it, and its old and new pieces and rate.
fn amendments_on(paid: [Slip]) -> List<(Int, Int, (Int, Int, Int, Int))> {
  all = paid.flat_map(slip => slip.days.flat_map(day => day.lines))
  all
    .filter_map(line => {
      Amendment { was, now, .. } = try line.amendment
      (
        line.entry.id,
        try line.entry.payment?.run,
        (Int(was.pieces), was.rate.units, Int(now.pieces), now.rate.units),
      )
    })
    .sorted()
}

fn handed_over(paid: [Slip]) -> Map<(Int, Int), Int> {
  var handed = Map<(Int, Int), Int>()
  for slip in paid {
    expect slip.total()
      == slip.pay_for(:sewing)
        + slip.pay_for(:repair)
        + slip.top_up()
        + slip.corrections()
        + slip.debt.added
        - slip.debt.recovered
    for day in slip.days {
      if day.total() != 0 { handed[(slip.worker, day.day.day)] = day.total().units }
    }
  }

  handed
}

fn set_rate(edit register: Register, edit model: Model, operation: Int, from: Day, poisha: Int) {
  var style = copy register.styles[shirt_id], changed = copy model
  style.set_rate(operation, march(from), Rate {
    sewing: Taka.units(poisha),
    repair: Taka.units(poisha / 2),
  })

  changed.rates.push((operation, from, poisha))
  if model.rows.any(it => it.is_paid() and changed.rate(it.made) < it.last().rate)
      or model.cleared.any(it => model.rate(it.made) != changed.rate(it.made)) {
    expect register.revise_style(shirt_id, style) fails :changes_paid_rate
  } else {
    gains = model.rows
      .filter(it => it.is_paid())
      .map(it => it.pieces * (changed.rate(it.made) - model.rate(it.made)))
      .filter(it => it > 0)
    expect register.raise_by(shirt_id, style)
      == Raise { claims: gains.size, difference: Taka.units(gains.sum()) }
    register.revise_style(shirt_id, style)
    model = changed
  }
}

fn hand_in(edit register: Register, edit model: Model, made: Claim) {
  (day, pieces, on) = (march(made.day), made.sixes * 6, ticket(made.bundle, made.operation))
  handed = HandIn { ticket: on, worker: made.card, work: made.work, day, pieces }
  if model.is_cleared(made.bundle) {
    expect register.hand_in(handed, march(20)) fails :cleared_out(_)
  } else if made.work == :repair and pieces > model.size(made.bundle) {
    expect register.hand_in(handed, march(20)) fails :repair_too_large
  } else {
    register.hand_in(handed, march(20))
    enter(edit model, register, made)
  }
}

fn enter(edit model: Model, register: Register, made: Claim) {
  id = register.entries().map(it => it.id).max() else 0
  is_disputed = model.rows.any(it => it.made == made)
  model.rows.push(Row { made, id, pieces: made.sixes * 6, is_disputed })
}

// Claims all that's left of the bundle, which few histories would do by chance.
fn finish(edit register: Register, edit model: Model, bundle: Few, card: Card, day: Day) {
  for operation in 1..=4 {
    sixes = Sixes.of((model.size(bundle) - model.taken(bundle, operation)) / 6) else continue
    hand_in(edit register, edit model, Claim { card, bundle, operation, day, sixes, work: :sewing })
  }
}

fn dispute(edit register: Register, edit model: Model, at: Size, is_on: Bool) {
  edit row = model.rows[at]
  on = ticket(row.made.bundle, row.made.operation)
  reason: Text? = if is_on { "Why" } else { none }
  if row.is_paid() {
    expect register.dispute(on, row.id, reason) fails :already_paid
  } else {
    register.dispute(on, row.id, reason)
    row.is_disputed = is_on
  }
}

fn allow(edit register: Register, edit model: Model, at: Size, pieces: Int) {
  row = model.rows[at]
  on = ticket(row.made.bundle, row.made.operation)
  rulings = [Ruling { id: row.id, allowed: pieces }]
  var settled = copy model
  if row.pieces != pieces { settled.rows[at] = Row { ..row, pieces, is_disputed: false } }

  can_allow_fewer =
    settled.sewing(on.bundle, on.operation).any(it => not it.is_paid() and it.pieces > 0)
  if row.is_paid() {
    expect register.settle(on, rulings) fails :already_paid
  } else if pieces > row.made.sixes * 6 {
    expect register.settle(on, rulings) fails :more_than_claimed
  } else if row.made.work == :repair and pieces > model.size(on.bundle) {
    expect register.settle(on, rulings) fails :repair_too_large
  } else if settled.is_overclaimed(on.bundle, on.operation) and can_allow_fewer {
    expect register.settle(on, rulings) fails :still_overclaimed
  } else {
    register.settle(on, rulings)
    model = settled
  }
}

fn remove(edit register: Register, edit model: Model, at: Size) {
  row = model.rows[at]
  on = ticket(row.made.bundle, row.made.operation)
  if row.is_paid() {
    expect register.remove_entry(on, row.id) fails :already_paid
  } else {
    register.remove_entry(on, row.id)
    _ = model.rows.remove(at)
  }
}

fn correct(edit register: Register, edit model: Model, at: Size, pieces: Int, names: Card?) {
  row = copy model.rows[at]
  on = ticket(row.made.bundle, row.made.operation)
  if not row.is_paid() {
    expect register.correct(on, row.id, pieces, "Why") fails :not_paid
    return
  } else if pieces >= row.pieces {
    expect register.correct(on, row.id, pieces, "Why") fails :not_fewer
    return
  }

  model.rows[at] = Row { ..row, pieces, earlier_pieces: row.earlier_pieces + [row.pieces] }
  if names is some(card) and card != row.made.card {
    correct_in_favor_of(edit register, card, on, row.id, pieces, "Why", march(20))
    enter(edit model, register, Claim { ..row.made, card, sixes: (row.pieces - pieces) / 6 })
  } else {
    register.correct(on, row.id, pieces, "Why")
  }
}

fn withdraw_correction(edit register: Register, edit model: Model, at: Size) {
  var restored = copy model
  row = model.rows[at]
  was = restored.rows[at].earlier_pieces.pop() else return
  restored.rows[at].pieces = was
  on = ticket(row.made.bundle, row.made.operation)
  correction = Correction { was, now: row.pieces, reason: "Why" }
  sewn = restored.sewing(on.bundle, on.operation).filter(it => it.is_paid()).sum(it => it.pieces)
  if row.pieces == row.last().pieces {
    expect register.withdraw_correction(on, row.id, correction) fails :not_waiting
  } else if max(was, sewn) > model.size(on.bundle) {
    expect register.withdraw_correction(on, row.id, correction) fails :would_overpay
  } else {
    register.withdraw_correction(on, row.id, correction)
    model = restored
  }
}

fn resize(edit register: Register, edit model: Model, bundle: Few, pieces: Int) {
  label = Label { pieces, cut_on: march(1) }
  paid = [1, 2, 3, 4].map(
    step => model.sewing(bundle, step).filter(it => it.is_paid()).sum(it => it.pieces)
  )
  repairs = model.rows.filter(it => it.made.bundle == bundle and it.made.work == :repair)
  if model.is_cleared(bundle) {
    expect register.relabel(bundle, label) fails :gone
  } else if paid.any(it => it > pieces) {
    expect register.relabel(bundle, label) fails :below_paid
  } else if repairs.any(it => it.pieces > pieces) {
    expect register.relabel(bundle, label) fails :repair_too_large
  } else {
    register.relabel(bundle, label)
    model.sizes[bundle] = pieces
  }
}

fn mark_absent(edit register: Register, edit model: Model, card: Card, day: Day) {
  shift = Shift { worker: card, day: march(day) }
  if model.runs.any(it => it.minimums.has((card, day))) {
    expect register.mark_absent(shift) fails :already_paid
  } else {
    register.mark_absent(shift)
    model.present.retain(it => it != (card, day))
  }
}

fn reduce(edit register: Register, edit model: Model, card: Card, kind: Kind, amount: Amount) {
  poisha = match amount {
    :taka(taka) => Int(taka) * 100
    :quarters_owed(quarters) => model.owed(card) * quarters / 4
    :just_too_much => model.owed(card) + 1
  }

  if 1 <= poisha <= model.owed(card) {
    register.reduce_debt(card, kind, Taka.units(poisha), "Why", march(20))
    model.reliefs.push(Relief { card, kind, poisha })
  } else {
    expect register.reduce_debt(card, kind, Taka.units(poisha), "Why", march(20)) fails :not_owed
  }
}

fn remove_reduction(edit register: Register, edit model: Model, at: Size) {
  relief = copy model.reliefs[at]
  (card, waiting) = (relief.card, model.reliefs_in(none, relief.card))
  if relief.run is none {
    place = model.reliefs[..at].count(it => it.card == card and it.run is none)
    register.remove_reduction(card, place, relief.entered())
    _ = model.reliefs.remove(at)
  } else if waiting.first()?.entered() != relief.entered() {
    expect register.remove_reduction(card, 0, relief.entered()) fails :already_on_slip
  }
}

fn pay(edit register: Register, edit model: Model, through: Day) {
  expect_same_findings(register, model)
  expect_same_earnings(register, model)
  register.pay(march(through), march(20))
  paid = slips.of_run(register, register.runs.size)
  payday = model.pay(through)
  expect handed_over(paid) == payday.days
  for card in 101..=102 {
    slip = paid.first_where(it => it.worker == card)
    expect (slip?.total() else 0).units == payday.cash[card]
    expect (slip?.debt.still_owed() else 0).units == payday.owed[card]
    expect (slip?.debt.before else 0).units
      == (model.runs.get(model.runs.size - 2)?.owed.get(card) else 0)
    expect (slip?.debt.reductions else [])
      == model.reliefs_in(model.runs.size, card).map(it => it.entered())
  }

  amended = model.rows.filter(it => it.paid.size > 1 and it.last().run == model.runs.size)
  expect amendments_on(paid) == amended.map(it => {
    (was, now) = (it.paid[it.paid.size - 2], it.last())
    (it.id, it.paid[0].run, (was.pieces, was.rate, now.pieces, now.rate))
  })

  held = model.rows.filter(it => model.is_held(it) and it.made.day <= through)
  expect paid.flat_map(slip => slip.held.map(it => (Int(slip.worker), it.entry.id))).sorted()
    == held.map(it => (Int(it.made.card), it.id)).sorted()
}

fn cancel(edit register: Register, edit model: Model, run: Int) {
  if run < 1 or run < model.runs.size or model.cleared.any(it => it.last().run == run) {
    expect register.cancel_run(run) fails :gone
    return
  }

  var canceled = copy model
  _ = canceled.runs.pop()
  for edit relief in canceled.reliefs {
    if relief.run == run { relief.run = none }
  }

  if canceled.owed(101) < 0 or canceled.owed(102) < 0 {
    expect register.cancel_run(run) fails :debt_reduced(_)
    return
  }

  register.cancel_run(run)
  model = canceled
  for edit row in model.rows {
    row.paid.retain(it => it.run != run)
    if not row.is_paid() { row.earlier_pieces = [] }
  }
}

fn clear_out(edit register: Register, edit model: Model) {
  register.clear_out()
  for bundle in 1..=2 {
    rows = model.rows.filter(it => it.made.bundle == bundle)
    is_finished = [1, 2, 3, 4].all(step => model.taken(bundle, step) == model.size(bundle))
    is_paid_up =
      rows.all(it => it.is_paid() and not model.is_waiting(it) and it.last().run < model.runs.size)
    if is_finished and is_paid_up {
      for row in rows {
        if row.pieces > 0 { model.present.push((row.made.card, row.made.day)) }
      }

      model.cleared.append(rows)
      model.rows.retain(it => it.made.bundle != bundle)
    }

    expect register.bundles.has(bundle) != model.is_cleared(bundle)
  }

  expect register.cleared_runs == (model.cleared.map(it => it.last().run).max() else 0)
}

fn Model.pick(self, which: u8) -> Size? {
  if @rows.is_empty() { none } else { Int(which) % @rows.size }
}

fn take_step(edit register: Register, edit model: Model, step: Step) {
  today = march(20)
  match step {
    :hand_in(made) => hand_in(edit register, edit model, made)
    :hand_in_any(made) => hand_in(edit register, edit model, made)
    :finish(bundle, card, day) => finish(edit register, edit model, bundle, card, day)
    :dispute(which, is_on) => if model.pick(which) is some(at) {
      dispute(edit register, edit model, at, is_on)
    }
    :allow(which, sixes) => if model.pick(which) is some(at) {
      allow(edit register, edit model, at, (sixes else 0) * 6)
    }
    :remove(which) => if model.pick(which) is some(at) { remove(edit register, edit model, at) }
    :correct(which, sixes, names) => if model.pick(which) is some(at) {
      correct(edit register, edit model, at, (sixes else 0) * 6, names)
    }
    :withdraw_correction(which) => if model.pick(which) is some(at) {
      withdraw_correction(edit register, edit model, at)
    }
    :resize(bundle, sixes) => resize(edit register, edit model, bundle, sixes * 6)
    :write_off(bundle, operation, sixes) => if model.is_cleared(bundle) {
      expect register.write_off(ticket(bundle, operation), 0) fails :gone
    } else {
      pieces = (sixes else 0) * 6
      register.write_off(ticket(bundle, operation), pieces)
      model.written_off[(bundle, operation)] = pieces
    }
    :set_rate(operation, from, poisha) =>
      set_rate(edit register, edit model, operation, from, poisha)
    :raise(which, poisha) => if model.pick(which) is some(at) {
      made = model.rows[at].made
      rate = model.rate(Claim { ..made, work: :sewing }) + poisha
      set_rate(edit register, edit model, made.operation, made.day, rate)
    }
    :set_minimum(from, taka) => {
      register.set_minimum(march(from), Taka.units(Int(taka) * 100))
      model.minimums.push((from, Int(taka) * 100))
    }
    :present(card, day) => {
      register.mark_present(Shift { worker: card, day: march(day) }, today)
      model.present.push((card, day))
    }
    :absent(card, day) => mark_absent(edit register, edit model, card, day)
    :reduce(card, kind, amount) => reduce(edit register, edit model, card, kind, amount)
    :remove_reduction(which) => if not model.reliefs.is_empty() {
      remove_reduction(edit register, edit model, Int(which) % model.reliefs.size)
    }
    :cancel(runs_back) => cancel(edit register, edit model, model.runs.size + 1 - runs_back)
    :clear_out => clear_out(edit register, edit model)
    :pay(through) => pay(edit register, edit model, through)
  }
}

fn expect_same_claims(register: Register, model: Model) {
  entries = register.entries().sorted_by(it => it.id)
  expect entries.map(it => (it.id, it.allowed, it.dispute is not none, it.payment?.run))
    == model.rows.map(it => (it.id, it.pieces, it.is_disputed, it.paid.first()?.run))
}

// What Workers shows.
fn expect_same_earnings(register: Register, model: Model) {
  all = register.lines()
  for card in 101..=102 {
    expect register.owed_by(card).units == model.owed(card)
    for day in 2..=5 {
      shift = Shift { worker: card, day: march(day) }
      expect register.earned_on(shift, all.filter(it => it.entry.shift() == shift)).units
        == model.rows_on(card, day)
          .filter(it => not model.is_held(it))
          .sum(it => it.pieces * model.rate(it.made))
    }
  }
}

fn expect_same_findings(register: Register, model: Model) {
  tickets = [1, 2]
    .filter(bundle => not model.is_cleared(bundle))
    .flat_map(bundle => [1, 2, 3, 4].map(operation => ticket(bundle, operation)))
  overclaimed = tickets.filter(it => model.is_overclaimed(it.bundle, it.operation))
  found = findings.find(register, register.lines())
  expect found.overclaimed.map(it => it.ticket) == overclaimed
  expect overclaimed == tickets.filter(on => {
    progress.steps(register.bundles[on.bundle], register.styles[shirt_id])[on.operation - 1].state
      == :overclaimed
  })

  missing = tickets.map(it => (it, model.missing(it.bundle, it.operation)))
  expect found.gaps.map(it => (it.ticket, it.pieces)) == missing.filter(it => it.1 > 0)

  held = (found.overclaimed + found.disputed).flat_map(hold => hold.lines.map(it => it.entry.id))
  expect held.sorted() == model.rows.filter(it => model.is_held(it)).map(it => it.id)
}

fn follow(steps: [Step]) {
  var register = workshop(), model = Model {}, printed = List<List<Slip>>()
  for step in steps + [Step.pay(5)] {
    take_step(edit register, edit model, step)
    expect_same_claims(register, model)
    if step is :pay(_) { printed.push(slips.of_run(register, register.runs.size)) }
    printed.truncate(model.runs.size)
  }

  expect_same_findings(register, model)
  expect register.runs.size == printed.size
  for at, first_print in printed {
    expect register.runs[at].total() == first_print.sum(it => it.total())
    if at >= register.cleared_runs { expect slips.of_run(register, at + 1) == first_print }
  }

  expect json.try_decode<Register>(json.encode(register)) == register

  var sewn = Map<(Int, Int), Int>()
  for line in printed.flat_map(run => run.flat_map(it => it.days.flat_map(day => day.lines))) {
    if line.entry.work == :repair { continue }
    sewn.get_or_insert((line.bundle, line.operation), 0) += if line.amendment is some(it) {
      it.now.pieces - it.was.pieces
    } else {
      line.entry.allowed
    }
  }

  expect sewn.all((on, pieces) => pieces <= model.size(on.0))

  for card in 101..=102 {
    own = printed.flat_map(run => run.filter(it => it.worker == card))
    expect own.all(it => it.total() >= 0 and it.debt.still_owed() >= 0)
    relieved = model.reliefs.filter(it => it.card == card).sum(it => it.poisha)
    expect (own.sum(it => it.total()) - register.owed_by(card)).units - relieved
      == [2, 3, 4, 5].sum(
        day => max(model.rows_on(card, day).sum(it => it.earned()), model.kept(card, day))
      )
  }
}

test "the slips pay what a plain model does, and never change afterward" (
  claims: List<EarlyClaim>,
  steps: List<Step>,
) {
  set_time_limit(120s)
  follow(claims.map(it => Step.hand_in(it)) + steps)
}

test "so they do when a bundle is finished, paid and cleared out partway" (
  before: List<Step>,
  card: Card,
  day: Day,
  after: List<Step>,
) {
  set_time_limit(120s)
  follow(before + [Step.finish(1, card, day), :pay(5), :pay(5), :clear_out] + after)
}

// Few histories would pay a claim, correct it and pay again by chance.
type Afterward =
  | correct(u8, Sixes?, Card?)
  | withdraw(u8)
  | raise(u8, u8)
  | pay(Day)
  | cancel
  | other(Step)

test "so they do when paid claims are corrected and raised" (
  minimum: u8,
  claims: List<Claim>,
  steps: List<Afterward>,
) {
  set_time_limit(120s)
  paid = [Step.set_minimum(2, minimum / 4), :finish(1, 101, 3)]
    + claims.map(it => Step.hand_in_any(it))
    + [Step.pay(5)]
  later = steps.map(step => match step {
    :correct(which, sixes, names) => Step.correct(which, sixes, names)
    :withdraw(which) => :withdraw_correction(which)
    :raise(which, poisha) => :raise(which, poisha)
    :pay(through) => :pay(through)
    :cancel => :cancel(1)
    :other(other) => other
  })

  follow(paid + later + [Step.pay(2), :pay(2), :clear_out, :finish(2, 101, 4)])
}

// Fewer still would leave a debt, and then enter something against it.
type InDebt =
  | reduce(Card, Kind, Amount)
  | remove(u8)
  | correct(u8)
  | pay(Day)
  | cancel
  | other(Step)

test "so they do when debts are repaid and let off" (minimum: u8, steps: List<InDebt>) {
  set_time_limit(120s)
  owing = [
    Step.set_minimum(2, minimum / 4),
    :finish(1, 101, 3),
    :finish(2, 102, 4),
    :pay(5),
    :correct(2, 1, none),
    :correct(4, none, none),
    :pay(5),
  ]
  later = steps.map(step => match step {
    :reduce(card, kind, amount) => Step.reduce(card, kind, amount)
    :remove(which) => :remove_reduction(which)
    :correct(which) => :correct(which, none, none)
    :pay(through) => :pay(through)
    :cancel => :cancel(1)
    :other(other) => other
  })

  follow(owing + later + [Step.finish(1, 102, 5), :finish(2, 101, 5), :pay(5), :pay(5), :clear_out])
}

test "a cleared claim leaves a tick, which can be taken off if its day was paid nothing" {
  for_nothing = Claim { card: 102, bundle: 1, operation: 2, day: 2, sixes: 1, work: :sewing }
  cleared = [
    Step.set_rate(2, 2, 0),
    :hand_in_any(for_nothing),
    :finish(1, 101, 2),
    :pay(2),
    :pay(2),
    :clear_out,
  ]
  follow(cleared + [Step.absent(102, each(2, 3)), :set_minimum(2, 1)])
}
