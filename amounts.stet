// The kinds of number that the package counts in.

// Money, in the currency's smallest unit. The comments call that a cent.
pub type Amount = Int where it >= 0

// A number of units.
pub type Quantity = Int where it >= 0

// Whether `cents` is less than a cent away from the fraction `numerator / denominator`.
pub spec fn is_near(cents: Int, numerator: Int, denominator: Int) -> Bool {
  -denominator < cents * denominator - numerator < denominator
}
