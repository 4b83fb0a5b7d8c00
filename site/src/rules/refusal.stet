// The reasons for which the register turns a change down.

pub type Refusal =
  | gone
  | goes_backward
  | too_many_operations
  | already_paid
  | below_paid
  | before_cutting
  | repair_too_large
  | more_than_claimed
  | still_overclaimed

pub table explain(refusal: Refusal) -> Str {
  :gone                => "That is no longer in the register."
  :goes_backward       => "An operation has to come before the one that it goes into."
  :too_many_operations => "This style has no more operation numbers."
  :already_paid        => "That claim has been paid, so it can't change."
  :below_paid          => "More pieces than that have already been paid for."
  :before_cutting      => "Work can't be dated before its bundle was cut."
  :repair_too_large    => "A repair can't be for more pieces than the bundle has."
  :more_than_claimed   => "Allow each worker from 0 pieces up to what she claimed."
  :still_overclaimed   => "That still adds up to more pieces than the bundle has."
}
