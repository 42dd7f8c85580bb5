// The kinds of number that the package counts in.

// Money, in the currency's smallest unit. The comments call that a cent.
pub type Amount = Int where it >= 0

// A number of units.
pub type Quantity = Int where it >= 0
