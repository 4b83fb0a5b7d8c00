// The reasons for which the register turns a change down.

pub type Refusal =
  | gone
  | cleared_out(bundle: Int)
  | goes_backward
  | too_many_operations
  | already_paid
  | below_paid
  | before_cutting
  | repair_too_large
  | more_than_claimed
  | still_overclaimed
  | card_taken
  | code_taken
  | bundle_number_taken
  | out_of_bundle_numbers
  | in_use
  | changes_paid_rate
  | in_future
  | changed_meanwhile
  | not_paid
  | not_fewer
  | no_reason
  | same_worker
  | not_waiting
  | would_overpay
  | not_owed
  | no_reason_to_let_off
  | already_on_slip
  | debt_reduced(worker: Int)

pub table explain(refusal: Refusal) -> Text {
  :gone                  => "That is no longer in the register."
  :cleared_out(bundle)   => "Bundle {bundle} was cleared out, so nothing more can be entered on it."
  :goes_backward         => "An operation has to come before the one that it goes into."
  :too_many_operations   => "This style has no more operation numbers."
  :already_paid          => "That has been paid, so it can't change."
  :below_paid            => "More pieces than that have already been paid for."
  :before_cutting        => "Work can't be dated before its bundle was cut."
  :repair_too_large      => "A repair can't be for more pieces than the bundle has."
  :more_than_claimed     => "Allow each worker from 0 pieces up to what was claimed."
  :still_overclaimed     => "That still adds up to more pieces than the bundle has."
  :card_taken            => "Another worker has that card number."
  :code_taken            => "Another style has that code."
  :bundle_number_taken   => "One of those bundle numbers has already been used."
  :out_of_bundle_numbers => "Bundle numbers stop at 999,999."
  :in_use                => "That can't be removed, because other records refer to it."
  :changes_paid_rate     => "That would change the rate of work that has been paid. That can only go up, and not once its bundle is cleared out. Start a new rate on a later day."
  :in_future             => "That day hasn't come yet."
  :changed_meanwhile     => "The figures have just changed in another tab. Look them over, and try again."
  :not_paid              => "That claim hasn't been paid, so it can be settled as usual."
  :not_fewer             => "A correction has to leave fewer pieces than the claim has now, and can leave 0."
  :no_reason             => "Give a reason for the correction."
  :same_worker           => "Name another worker than the one who was paid."
  :not_waiting           => "That correction is no longer waiting, so it can't be withdrawn."
  :would_overpay         => "More pieces would then stand paid than the bundle has."
  :not_owed              => "Enter an amount from Tk 0.01 up to what she owes."
  :no_reason_to_let_off  => "Give a reason for letting her off."
  :already_on_slip       => "That entry is on a recorded slip, or has already been removed."
  :debt_reduced(worker)  => "Without this run, card {worker} would have repaid or been let off more than she owed. Remove her entry in Workers first."
}
