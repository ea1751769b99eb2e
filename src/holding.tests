import ./samples { monday, one }

fn holding_of(shares: ShareSteps, price: PriceSteps) -> Holding {
  var holding = Holding.new()
  holding.set_price(monday, price)
  holding.buy(shares, 0)
  holding
}

test "a value is rounded to the nearest cent, and a half goes up" {
  expect holding_of(3 * one, 1_050_000_000).value == 3150
  expect holding_of(one, 100_499_999).value == 100
  expect holding_of(one, 100_500_000).value == 101
}

test "shares that have never had a price are valued at their average cost" {
  var holding = Holding.new()
  holding.buy(one, 1000)
  holding.buy(3 * one, 5000)
  expect holding.value == 6000 and holding.priced_on is none
  holding.sell(2 * one)
  expect holding.value == 3000
}

test "shares that were sold are no part of the average cost" {
  (sold, value) = each((10, 200_000), (9, 210_000))
  var holding = Holding.new()
  holding.buy(10 * one, 100_000)
  holding.sell(sold * one)
  holding.buy(10 * one, 200_000)
  expect holding.value == value
}

test "a price from before a split values the shares that are traded after it" {
  var holding = holding_of(10 * one, 90 * one)
  holding.split(Ratio { new_shares: 3, old_shares: 1 })
  holding.buy(one, 3000)
  expect holding.value == 93_000
}

test "a third of a share is kept exactly, and can be sold" {
  var holding = holding_of(100 * one, 10_000_000 * one)
  holding.split(Ratio { new_shares: 1, old_shares: 3 })
  holding.set_price(monday, 30_000_000 * one)
  expect holding.value == 100_000_000_000
  holding.sell(33_333_333)
  holding.sell(33 * one)
  expect not holding.is_held()
}

type Small = Int where 1 <= it <= 1000

test "the price that a split implies leaves the value as it was" (
  shares: u32,
  price: u32,
  new_shares: Small,
  old_shares: Small,
) {
  var holding = holding_of(Int(shares) + 1, Int(price) * new_shares)
  before = holding.value
  holding.split(Ratio { new_shares, old_shares })
  holding.set_price(monday, Int(price) * old_shares)
  expect holding.value == before
}

type Few = Int where 1 <= it <= 12
type Splits = List<(Few, Few)> where it.size <= 8

test "an owner who takes cash for each fraction has the whole shares that her broker counts" (
  bought: Small,
  splits: Splits,
) {
  var holding = holding_of(bought * one, 0)
  var whole: Int = bought
  for (new_shares, old_shares) in splits {
    holding.split(Ratio { new_shares, old_shares })
    fraction =
      (whole * new_shares % old_shares).mul_div(one, old_shares, :half_up) else panic("it's small")
    whole = whole * new_shares / old_shares
    if fraction > 0 { holding.sell(fraction) }
    expect amounts.shares_text(holding.count.steps()) == "{whole}"
    expect holding.is_held() == (whole > 0)
  }
}

test "more shares than are held can't be sold" {
  var holding = holding_of(one, one)
  expect holding.sell(one + 1) fails :too_few_shares(_)
}

// This is 10^19 cents, which fits in 64 bits but not in 63.
expect holding_of(10_000_000_000 * one, 10_000_000 * one) fails :too_large
expect holding_of(Int.max_value(), Int.max_value()) fails :too_large
