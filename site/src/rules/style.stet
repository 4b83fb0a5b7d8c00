// A style is one design of garment: its sewing operations in order, and what each of them pays.
import json { Json }
import time { Date }
import ./refusal { Refusal }
import ./schedule { Schedule }
import ./units { Number, Price }

pub type Work = sewing | repair

// What one piece pays.
pub data Rate { sewing: Price, repair: Price }

pub data Operation {
  // This is printed on tickets, so it stays the same when the operations are put in another order.
  key number: Number,
  name: Text,
  // A collar is made apart from the body, so the step that needs it may not be the next in the
  // list. None means that it is the next.
  goes_into: Number? = none,
  rates: Schedule<Rate> = Schedule(),
}

pub type Style {
  pub code: Text,
  pub name: Text,
  pub readonly operations: List<Operation> = [],
  last_number: Int = 0,
}
  // No two operations share a number, so a ticket names just one, and the next number is free.
  claim are_numbered_apart(@operations)
  claim every operation in @operations { operation.number <= @last_number }

pub Style is Json

fn are_numbered_apart(operations: [Operation]) -> Bool {
  every later in 0..operations.size {
    every earlier in 0..later { operations[earlier].number != operations[later].number }
  }
}

pub fn Style.new(code: Str, name: Str) -> Style { Style { code, name } }

pub fn Style.operation(self, number: Int) -> read Operation? {
  @operations.first_where(operation => operation.number == number)
}

// What a piece of this work pays if it was done on `day`.
pub fn Style.rate(self, number: Int, work: Work, day: Date) -> Price? {
  claim every operation in @operations {
    if operation.number == number {
      in_force = operation.rates.on(day)
      result == if work == :sewing { in_force?.sewing } else { in_force?.repair }
    }
  }

  claim result is none or any operation in @operations { operation.number == number }

  rate = try (try @operation(number)).rates.on(day)
  match work {
    :sewing => rate.sewing
    :repair => rate.repair
  }
}

// The position of the step that needs the one at `at`. The last step has none.
pub fn Style.step_after(self, at: Size) -> Size? {
  require at < @operations.size
  claim if result is some(later) { at < later < @operations.size }
  claim (result is none) == (at == @operations.size - 1)

  // It's the later step that this one goes into, if it names one, and otherwise the next.
  claim every later in at + 1..@operations.size {
    if @operations[at].goes_into == @operations[later].number { result == later }
  }

  claim if result is some(later) {
    later == at + 1 or @operations[at].goes_into == @operations[later].number
  }

  for later in at + 1..@operations.size {
    if @operations[at].goes_into == @operations[later].number { return later }
  }

  if at + 1 < @operations.size { at + 1 } else { none }
}

// A number is never used again, since it may be on tickets that have been printed.
pub fn Style.add_operation(edit self, name: Str, from: Date, rate: Rate) -> ignorable Number {
  number = Number.of(@last_number + 1) else fail Refusal.too_many_operations
  var rates = Schedule<Rate>()
  rates.set(from, rate)
  @operations.push(Operation { number, name, rates })
  @last_number = number
  number
}

pub fn Style.describe_operation(edit self, number: Int, name: Str, goes_into: Number?) {
  at = @position_of(number)
  var operations = @operations
  operations[at].name = name
  operations[at].goes_into = goes_into
  @arrange(operations)
}

// Puts an operation just ahead of `before`, or last.
pub fn Style.move_operation(edit self, number: Int, before: Int?) {
  var operations = @operations
  moved = operations.remove(@position_of(number))
  operations.insert(operations.find_where(it => before == it.number) else operations.size, moved)
  @arrange(operations)
}

// What went into it now goes where it went. If it was the last step, that's the new last one.
pub fn Style.remove_operation(edit self, number: Int) {
  gone = @position_of(number)
  var operations = @operations
  _ = operations.remove(gone)
  onward = (@step_after(gone) else gone) - 1
  for at in 0..gone {
    if @step_after(at) != gone { continue }
    operations[at].goes_into = if onward > at + 1 { operations[onward].number } else { none }
  }

  @operations = operations
}

pub fn Style.set_rate(edit self, number: Int, from: Date, rate: Rate) {
  claim if succeeds {
    @rate(number, :sewing, from) == rate.sewing and @rate(number, :repair, from) == rate.repair
  }

  // It changes no other operation's rate, and none before its own day.
  claim every other: Int, work: Work, day: Date {
    if other != number or day < from {
      @rate(other, work, day) == (old self).rate(other, work, day)
    }
  }

  at = @position_of(number)
  @operations[at].rates.set(from, rate)
}

// Sets a rate as the clerk types it, where the repair rate may be left blank.
pub fn Style.enter_rate(edit self, number: Int, from: Date, sewing: Price, repair: Price?) {
  claim if succeeds {
    kept = (old self).rate(number, :repair, from)
    @rate(number, :sewing, from) == sewing
      and @rate(number, :repair, from) == (repair else (kept else sewing))
  }

  // A blank never changes what a repair pays, on any day that had a rate.
  claim every day: Date {
    if repair is none and (old self).rate(number, :repair, day) is some(was) {
      @rate(number, :repair, day) == was
    }
  }

  if_blank = @rate(number, :repair, from) else sewing
  @set_rate(number, from, Rate { sewing, repair: repair else if_blank })
}

pub fn Style.remove_rate(edit self, number: Int, from: Date) {
  at = @position_of(number)
  @operations[at].rates.remove(from)
}

fn Style.position_of(self, number: Int) -> Size {
  @operations.find_where(it => it.number == number) else fail Refusal.gone
}

// Work can only go into a step that comes after it.
fn Style.arrange(edit self, take operations: List<Operation>) {
  proved require are_numbered_apart(operations)
  proved require every operation in operations { operation.number <= @last_number }

  for at, operation in operations {
    target = operation.goes_into else continue
    if not operations[at + 1..].any(it => it.number == target) { fail Refusal.goes_backward }
  }

  @operations = operations
}
