// How a period's opening value became its closing value.
import ./amounts { Cents }
import ./history { Day, is_unbroken }

pub type Statement {
  pub readonly opening: Cents,
  pub readonly net_contributions: Cents,
  pub readonly gains: Cents,
  pub readonly closing: Cents,
  pub readonly is_opening_stale: Bool,
  pub readonly is_closing_stale: Bool,
}
  claim @opening + @net_contributions + @gains == @closing

pub fn Statement.of(days: [Day]) -> Statement {
  require days.size > 0
  claim result.opening == days[0].opening.value
  claim result.closing == days[days.size - 1].closing.value
  claim result.gains == days[days.size - 1].closing.gain - days[0].opening.gain

  // These are the same contributions and withdrawals that the returns are worked out from.
  claim if is_unbroken(days) {
    result.net_contributions == days.sum(day => day.contributed - day.withdrawn)
  }

  opening = days[0].opening
  closing = days[days.size - 1].closing
  Statement {
    opening: opening.value,
    net_contributions: closing.net_contributions - opening.net_contributions,
    gains: closing.gain - opening.gain,
    closing: closing.value,
    is_opening_stale: opening.stale is not none,
    is_closing_stale: closing.stale is not none,
  }
}
