// The return that reflects when money was added: the one steady rate at which everything paid in
// would have grown into everything paid out. It's also called the internal rate of return.
import ./growth { Growth, Undefined }
import ./history { Day }

// Money that crossed the portfolio's edge at the close of a day. Only days with money invested are
// counted, or a rate earned in a month could be compounded over years of an empty account.
data Flow { day: Int, paid_in: F64 = 0.0, paid_out: F64 = 0.0 }

// The opening value counts as paid in, and the closing value as paid out.
pub type Flows { list: List<Flow>, elapsed: Int = 0 }

pub fn Flows.new(opening: F64) -> Flows { Flows { list: [Flow { day: 0, paid_in: opening }] } }

pub fn Flows.add_day(edit self, day: Day, paid_in: F64, paid_out: F64) {
  if day.starts_invested() { @elapsed += 1 }
  if paid_in > 0.0 or paid_out > 0.0 { @list.push(Flow { day: @elapsed, paid_in, paid_out }) }
}

pub fn Flows.growth_to(self, closing: F64) -> Growth {
  Growth.of(solve(@list + [Flow { day: @elapsed, paid_out: closing }], @elapsed), @elapsed)
}

pub fn growth_over(days: [Day]) -> Growth {
  require days.size > 0

  var flows = Flows.new(F64(days[0].opening.value))
  for day in days { flows.add_day(day, F64(day.contributed), F64(day.withdrawn)) }
  flows.growth_to(F64(days[days.size - 1].closing.value))
}

// The search is over the logarithm of the growth, which keeps e to this power within an F64.
const max_log_growth = 600.0

// Flows that change direction can fit several rates. This searches outward from 0%, upward if money
// was made and downward if it was lost, and takes the first.
fn solve(flows: [Flow], span: Int) -> F64 {
  paid_in = flows.sum(flow => flow.paid_in)
  paid_out = flows.sum(flow => flow.paid_out)
  if not paid_out.is_finite() { fail Undefined.too_large }
  if paid_in == paid_out { return 1.0 }
  if paid_in == 0.0 { fail Undefined.no_rate }
  if span == 0 { return paid_out / paid_in }

  direction = (paid_out - paid_in).sign()
  var near = 0.0, far = 0.01 * direction
  while surplus(flows, span, far) * direction <= 0.0 {
    if far > max_log_growth { fail Undefined.no_rate }
    if far < -max_log_growth {
      // Not even -100% explains a loss of money that only came in on the last day.
      if surplus(flows.filter(flow => flow.day == span), span, 0.0) > 0.0 { fail Undefined.no_rate }
      return 0.0
    }

    (near, far) = (far, far * 1.05 + 0.01 * direction)
  }

  for _ in 0..64 {
    middle = (near + far) / 2.0
    if surplus(flows, span, middle) * direction <= 0.0 { near = middle } else { far = middle }
  }

  far.exp()
}

// What would be left over at the end, if the money had grown steadily by e^log_growth in all.
fn surplus(flows: [Flow], span: Int, log_growth: F64) -> F64 {
  flows.sum(flow => {
    (flow.paid_in - flow.paid_out) * (log_growth * F64(span - flow.day) / F64(span)).exp()
  })
}
