// The bundles, and the numbers that they're given.
part of register

pub fn Register.next_bundle_number(self) -> Int {
  claim not has_reached(self, result) and (result == 1 or has_reached(self, result - 1))

  max((@bundles.keys() + @cleared_bundles.keys()).max() else 0, @highest_removed else 0) + 1
}

// Going back from the register `later` removes the bundles that only that has.
pub fn Register.skip_numbers_of(edit self, later: Register) {
  claim every number: Int {
    if has_reached(later, number) { has_reached(self, number) }
  }

  claim identical(self, Register { ..old self, highest_removed: @highest_removed })

  highest = later.next_bundle_number() - 1
  if highest >= @next_bundle_number() { @highest_removed = highest }
}

// Adds `count` bundles that are alike, numbered from `first`, or else adds none.
pub fn Register.cut_bundles(edit self, first: Number, count: Pieces, style: Int, label: Label) {
  if not @styles.has(style) { fail Refusal.gone }
  last = Number.of(first + count - 1) else fail Refusal.out_of_bundle_numbers
  if @bundles.any((number, _) => first <= number <= last) { fail Refusal.bundle_number_taken }
  if @cleared_bundles.any(number => first <= number <= last) { fail Refusal.bundle_number_taken }

  for number in first..=last {
    invariant every other, _ in @bundles { other < number or other > last }
    invariant every run: Int, shift: Shift {
      earnings.earned(@bundles, run, shift) == earnings.earned(old @bundles, run, shift)
    }

    @bundles[number] = Bundle(style, label)
  }
}

pub fn Register.relabel(edit self, number: Number, label: Label) {
  edit bundle = @bundles.get(number) else fail Refusal.gone
  bundle.relabel(label)
}

pub fn Register.remove_bundle(edit self, number: Number) {
  if @bundles.get(number)?.has_entries() == true { fail Refusal.in_use }
  bundle = @bundles.swap_remove(number) else return
  prove every run: Int, shift: Shift { bundle.earned(run, shift) == 0 } by {
    earns_nothing_in(bundle, run, shift)
  }

  @highest_removed = max(number, @highest_removed else number)
}
