import ./samples { history_of }

// Gains and losses are written as interest and fees, so that no prices are needed.
fn growth_for(rows: Str, first: Str = "2021-01-01", last: Str = "2023-01-01") -> Growth {
  growth_over(history_of(rows.replace(" ", ",,,").replace(";", ",\n") + ",", "", first, last).days)
}

fn factor_for(rows: Str) -> Text { growth_for(rows).factor.to_fixed(9).without_trailing_zeros() }

test "1,000 for two years and 1,000 for one grow to 2,310 at 10% a year" {
  rows = "2021-01-01,contribution 1000;2022-01-01,contribution 1000;2023-01-01,interest 310"
  expect factor_for(rows) == "1.21"
}

test "the yearly rate is that of the well-known example of a spreadsheet's XIRR" {
  rows = "2008-01-01,contribution 10000;2008-03-01,withdrawal 2750;2008-10-30,withdrawal 4250;"
    + "2009-02-15,interest 3000;2009-02-15,withdrawal 3250"
  yearly = growth_for(rows, "2008-01-01", "2009-04-01").per_year() else panic("it's over a year")
  expect yearly.factor.is_near(1.373362535, 1e-8)
}

test "days with an empty account don't count" {
  rows = "2021-01-01,contribution 100;2021-01-11,interest 10;2021-01-11,withdrawal 110;"
    + "2022-12-22,contribution 500;2023-01-01,interest 50"
  expect factor_for(rows) == "1.21"
  expect growth_for(rows).days == 20
}

test "moving money, with no gain, is a return of exactly 0" (added: u32, removed: u16) {
  rows = "2021-01-01,contribution 70000;2021-06-01,withdrawal {removed};"
    + "2022-01-01,contribution {added}"
  expect growth_for(rows).factor == 1.0
}

test "of several rates that fit, the one nearest to 0 is taken" {
  // These flows fit 10%, 20% and 50% a year.
  rows = "2021-01-01,contribution 1000;2022-01-01,interest 3000;2022-01-01,withdrawal 3800;"
    + "2023-01-01,contribution 4770;2024-01-01,fee 2990"
  expect growth_for(rows, last: "2024-01-01").factor.is_near(1.331, 1e-9)
}

expect factor_for("2021-01-01,contribution 100;2022-01-01,fee 100") == "0"
expect factor_for("2021-01-01,contribution 100;2022-01-01,fee 99.99") == "0.0001"
expect factor_for("2023-01-01,contribution 100;2023-01-01,fee 1") == "0.99"
expect factor_for("2021-01-01,interest 1") fails :no_rate

expect factor_for(
  "2021-01-01,contribution 1;2023-01-01,contribution 100;2023-01-01,fee 5"
) fails :no_rate

test "a loss so sudden that its steady rate is below any float is -100%" {
  rows = "2021-01-01,contribution 100;2022-12-31,contribution 100;2023-01-01,fee 198"
  expect factor_for(rows) == "0"
}
