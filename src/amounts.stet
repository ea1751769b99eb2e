// The kinds of number that the program counts in.

// A total of money. It's wide enough that no number of Amounts can overflow it.
pub type Cents = i128

// One payment, or the value of one holding, in cents.
pub type Amount = Int where it >= 0

// Shares and prices are written with up to eight decimal places, and counted in steps of that size.
pub const places = 8
pub type ShareSteps = Int where it >= 1
pub type PriceSteps = Int where it >= 0

// A split gives `new_shares` for every `old_shares`.
pub data Ratio { new_shares: Positive, old_shares: Positive }
pub type Positive = Int where it >= 1
