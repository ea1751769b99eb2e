// Ranks the holdings by what they gained over a history.
import big { Nat }
import ./amounts { Cents }
import ./history { History }
import ./portfolio { Portfolio, gain_of }

pub data Standing {
  symbol: Text,
  shares: Nat = Nat.zero(),  // at the close, in steps
  opening: Cents = 0,
  purchases: Cents = 0,
  net_purchases: Cents = 0,  // less sales
  dividends: Cents = 0,
  closing: Cents = 0,
  gain: Cents = 0,
  was_held: Bool = false,
  is_opening_stale: Bool = false,
  is_closing_stale: Bool = false,
}

pub fn Standing.is_gain_stale(self) -> Bool { @is_opening_stale or @is_closing_stale }

// A basis point is a hundredth of a percent.
pub type HoldingReturn = known(basis_points: i128) | withheld | nothing_invested

spec fn magnitude(n: Int) -> Int { max(n, -n) }

// The gain, as a part of the opening value plus all purchases. No price between the two ends of the
// report enters into it, so none of those withholds it.
pub fn Standing.holding_return(self) -> HoldingReturn {
  spec sum = @opening + @purchases
  claim (result is :nothing_invested) == (sum == 0)
  claim (result is :known(_)) == (sum != 0 and not @is_opening_stale and not @is_closing_stale)

  // It's the nearest to the exact quotient, with a half going away from 0.
  claim if result is :known(points) and sum > 0 {
    (2 * magnitude(points) - 1) * sum
      <= 20_000 * magnitude(@gain)
      < (2 * magnitude(points) + 1) * sum
  }

  // It's never below -100%, and never has the opposite sign to the gain.
  claim if @has_limited_loss() and result is :known(points) {
    if @gain >= 0 { points >= 0 } else { -10_000 <= points <= 0 }
  }

  invested = @opening + @purchases
  if invested == 0 { return :nothing_invested }
  if @is_gain_stale() { return :withheld }
  :known(@gain.mul_div(10_000, invested, :half_up) else panic("no ledger's gain nears 128 bits"))
}

pub data Ranking { standings: List<Standing>, interest_less_fees: Cents }

spec fn gain_so_far(held: Portfolio, symbol: Str) -> Int {
  if held.positions.get(symbol) is some(position) { gain_of(position) } else { 0 }
}

spec fn gain_over(played: History, symbol: Str) -> Int {
  gain_so_far(played.closing, symbol) - gain_so_far(played.opening, symbol)
}

// Holdings with equal gains are in order of symbol.
pub fn Ranking.of(played: History) -> Ranking {
  claim every at in 1..result.standings.size {
    result.standings[at - 1].gain >= result.standings[at].gain
  }

  // No gain is left out or counted twice.
  claim result.standings.sum(standing => standing.gain) + result.interest_less_fees
    == played.closing.total_gain() - played.opening.total_gain()

  // Each gain is shown under its own holding, whose other columns add up to it.
  claim every standing in result.standings {
    standing.gain == gain_over(played, standing.symbol) and standing.adds_up()
  }

  // No holding loses more than its opening value and its purchases.
  claim every standing in result.standings { standing.has_limited_loss() }

  var standings = by_symbol(played).values()
  standings.retain(standing => standing.is_active())
  standings.sort_by(standing => (-standing.gain, standing.symbol[..]))
  Ranking {
    standings,
    interest_less_fees: played.closing.interest_less_fees - played.opening.interest_less_fees,
  }
}

spec fn Standing.adds_up(self) -> Bool {
  @gain == @closing + @dividends - @opening - @net_purchases
}

spec fn Standing.has_limited_loss(self) -> Bool {
  @opening >= 0 and @purchases >= 0 and -@gain <= @opening + @purchases
}

// This leaves out a security that only has prices, or that was sold before the report begins.
fn Standing.is_active(self) -> Bool { @was_held or @gain != 0 or @dividends != 0 }

// Whether it has had the opening totals taken off, and is still waiting for the closing ones.
spec fn Standing.is_opened_by(self, opening: Portfolio) -> Bool {
  @opening >= 0
    and @purchases == -opening.spent_on(@symbol)
    and @opening + @purchases + @gain == -opening.proceeds(@symbol)
}

// A position's totals run from the start of the ledger, so the opening ones are taken off.
fn by_symbol(played: History) -> Map<Text, Standing> {
  claim result.values().sum(standing => standing.gain)
    == played.closing.positions.values().sum(position => gain_of(position))
      - played.opening.positions.values().sum(position => gain_of(position))
  claim every symbol, standing in result {
    standing.symbol == symbol and standing.gain == gain_over(played, symbol) and standing.adds_up()
  }

  claim every _, standing in result { standing.has_limited_loss() }

  scope = played.scope
  var standings = Map<Text, Standing>()
  for symbol, position in played.opening.positions {
    // The prover can find this invariant and the next loop's first, but only by a long search.
    invariant standings.values().sum(standing => standing.gain)
      == _rest.entry_list().sum(entry => gain_of(entry.value))
        - played.opening.positions.values().sum(position => gain_of(position))
    invariant every key: Text {
      standings.has(key) == (played.opening.positions.has(key) and not _rest.has(key))
    }

    invariant every key, standing in standings {
      standing.symbol == key
        and standing.gain == -gain_so_far(played.opening, key)
        and standing.adds_up()
        and standing.closing == 0
        and standing.is_opened_by(played.opening)
    }

    edit standing = standings.get_or_insert(symbol, Standing { symbol })
    standing.opening = position.holding.value
    standing.purchases -= position.purchases
    standing.net_purchases -= position.net_purchases
    standing.dividends -= position.dividends
    standing.gain -= position.gain()
    standing.was_held = position.holding.is_held()
    standing.is_opening_stale = position.is_stale(scope.eve(), scope.max_age)
  }

  for symbol, position in played.closing.positions {
    // The gains so far, and those still to come, make up the whole.
    invariant standings.values().sum(standing => standing.gain)
        + _rest.entry_list().sum(entry => gain_of(entry.value))
      == played.closing.positions.values().sum(position => gain_of(position))
        - played.opening.positions.values().sum(position => gain_of(position))
    invariant every key: Text { standings.has(key) or not played.opening.positions.has(key) }
    invariant every key, standing in standings {
      standing.symbol == key
        and standing.adds_up()
        and if _rest.has(key) {
          standing.closing == 0
            and standing.gain == -gain_so_far(played.opening, key)
            and standing.is_opened_by(played.opening)
        } else {
          standing.gain == gain_over(played, key) and standing.has_limited_loss()
        }
    }

    edit standing = standings.get_or_insert(symbol, Standing { symbol })
    standing.shares = position.holding.count.steps()
    standing.closing = position.holding.value
    standing.purchases += position.purchases
    standing.net_purchases += position.net_purchases
    standing.dividends += position.dividends
    standing.gain += position.gain()
    standing.was_held = standing.was_held or position.holding.is_held()
    standing.is_closing_stale = position.is_stale(scope.last, scope.max_age)
  }

  standings
}
