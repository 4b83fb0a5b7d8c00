// The quantities that the register counts in.

// Money is exact to the poisha, so nothing in a wage is ever rounded.
pub type Taka = Decimal(2)

// A piece rate or a daily minimum. The limit only catches slips of the finger.
pub type Price = Taka where 0 <= it <= 100_000, "Enter an amount from 0 to 100,000."

pub type Pieces = Int where 1 <= it <= 9999, "Enter from 1 to 9,999 pieces."

// What's left of a claim, which may be nothing.
pub type Count = Int where 0 <= it <= 9999

// A worker's card number, a bundle's number or an operation's number.
pub type Number = Int where 1 <= it <= 999_999, "Enter a number from 1 to 999,999."
