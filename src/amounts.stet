// The kinds of number that the program counts in.
import big { Nat }
import decimal

// A total of money. It's wide enough that no number of Amounts can overflow it.
pub type Cents = i128

// One payment, or the value of one holding, in cents.
pub type Amount = Int where it >= 0

// Shares and prices are written with up to eight decimal places, and counted in steps of that size.
pub const places = 8
pub type ShareSteps = Int where it >= 1
pub type PriceSteps = Int where it >= 0
pub type TradePrice = Int where it >= 1

// A split gives `new_shares` for every `old_shares`.
pub data Ratio { new_shares: Positive, old_shares: Positive }
pub type Positive = Int where it >= 1

pub fn money_text(cents: Cents) -> Text { decimal.text(cents, 2).with_commas() }

pub fn shares_text(steps: Nat) -> Text {
  digits = steps.decimal().pad_start(places + 1, '0')
  point = digits.size - places
  "{digits[..point]}.{digits[point..]}".without_trailing_zeros()
}

expect money_text(-123_456_705) == "-1,234,567.05"
expect shares_text(Nat.from_u64(0)) == "0"
expect shares_text(Nat.from_u64(50_000_000)) == "0.5"
expect shares_text(Nat.from_u64(10_000_000_000)) == "100"
