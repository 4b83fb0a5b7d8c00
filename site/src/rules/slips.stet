// Sets a pay run out as one itemized slip for each worker.
import time { Date }
import ./lines { Line }
import ./register { Register }
import ./style { Work }
import ./units { Number, Price, Taka }

pub data SlipDay { key day: Date, lines: List<Line> = [], minimum: Price = 0, top_up: Taka = 0 }

pub data Slip { key worker: Number, days: List<SlipDay>, held: List<Line> }

pub fn SlipDay.total(self) -> Taka { @lines.sum(line => line.amount()) + @top_up }

pub fn Slip.pay_for(self, work: Work) -> Taka {
  @days.sum(day => day.lines.filter(it => it.entry.work == work).sum(it => it.amount()))
}

pub fn Slip.top_up(self) -> Taka { @days.sum(day => day.top_up) }

pub fn Slip.total(self) -> Taka { @days.sum(day => day.total()) }

// What's held is valued as it was claimed, so two claims on one ticket both count.
pub fn Slip.held_amount(self) -> Taka { @held.sum(line => line.amount()) }

// The slips of a run that has been paid, in order of card number.
pub fn of_run(register: Register, number: Int) -> List<Slip> {
  run = register.runs.get(number - 1) else return []
  var days = Map<Number, Map<Date, SlipDay>>(), held = Map<Number, List<Line>>()
  for line in register.lines() {
    if line.entry.payment?.run != number { continue }
    (worker, day) = (line.entry.worker, line.entry.day)
    days.get_or_insert(worker, Map()).get_or_insert(day, SlipDay { day }).lines.push(line)
  }

  for shift, pay in run.days {
    edit day =
      days.get_or_insert(shift.worker, Map()).get_or_insert(shift.day, SlipDay { day: shift.day })
    day.minimum = pay.minimum
    day.top_up = pay.top_up
  }

  for line in run.held { held.get_or_insert(line.entry.worker, []).push(line) }

  Set.of(days.keys() + held.keys()).keys().sorted().map(worker => Slip {
    worker,
    days: in_order(days.get(worker)?.values() else []),
    held: (held.get(worker) else []).sorted_by(it => (it.entry.day, it.entry.id)),
  })
}

fn in_order(take days: List<SlipDay>) -> List<SlipDay> {
  for edit day in days {
    day.lines.sort_by(it => (it.bundle, it.operation, it.entry.id))
  }

  days.sorted_by(it => it.day)
}

// The slips that paying now would give. They come from paying a copy, so they can't differ.
pub fn draft(register: Register, through: Date, today: Date) -> List<Slip> {
  var trial = copy register
  trial.pay(through, today)
  of_run(trial, trial.runs.size)
}
