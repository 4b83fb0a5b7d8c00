// The workers, and the days on which they were ticked as present.
part of register

pub data Worker { name: Text, line: Text = "" }

pub fn Register.add_worker(edit self, card: Number, worker: Worker) {
  if @workers.has(card) { fail Refusal.card_taken }
  @workers[card] = worker
}

pub fn Register.change_worker(edit self, card: Number, worker: Worker) {
  if not @workers.has(card) { fail Refusal.gone }
  @workers[card] = worker
}

pub fn Register.remove_worker(edit self, card: Number) {
  has_claims = @bundles.any((_, bundle) => bundle.has_entries_by(card))
  has_worked = has_claims or @present.any(it => it.worker == card)
  was_paid = @runs.any(run => run.days.any((shift, _) => shift.worker == card))
  was_held = @runs.any(run => run.held.any(it => it.entry.worker == card))
  if has_worked or was_paid or was_held { fail Refusal.in_use }
  @workers.swap_remove(card)
}

pub fn Register.mark_present(edit self, shift: Shift, today: Date) {
  claim succeeds == (shift.day <= today and @workers.has(shift.worker))
  claim every other: Shift {
    @present.has(other) == ((old @present).has(other) or (succeeds and other == shift))
  }

  if shift.day > today { fail Refusal.in_future }
  if not @workers.has(shift.worker) { fail Refusal.gone }
  @present.add(shift)
}

pub fn Register.mark_absent(edit self, shift: Shift) {
  claim fails == any run in @runs { run.days.has(shift) }
  claim every other: Shift {
    @present.has(other) == ((old @present).has(other) and (fails or other != shift))
  }

  if @runs.any(run => run.days.has(shift)) { fail Refusal.already_paid }
  @present.swap_remove(shift)
}
