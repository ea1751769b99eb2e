fn name_of(text: Str) -> Text { Mix.parse(text)?.name else "refused" }

test "a mix is named in the owner's order, without trailing zeros" {
  expect name_of("STOCK=60,BOND=40") == "60% STOCK + 40% BOND"
  expect name_of("GC=F=12.50,BOND=87.5") == "12.5% GC=F + 87.5% BOND"
  expect name_of("A1.50=0.01,a1.50=99.99") == "0.01% A1.50 + 99.99% a1.50"
  expect name_of("A=100.00") == "100% A"
  expect Mix.of_one("A").name == "A"
}

test "the percentages add up to exactly 100" {
  expect name_of(each("A=60,B=39.99", "A=60,B=40.01", "A=99", "A=100,B=100")) == "refused"
}

test "each percentage is a plain number above 0, with up to 2 decimal places" {
  text = each(
    "A=100,B=0",
    "A=110,B=-10",
    "A=33.333,B=66.667",
    "A=100.000",
    "A=+100",
    "A=1e2",
    "A=100%",
    "A= 100",
    "A=100,B=",
    "A=99999999999999999999",
  )
  expect name_of(text) == "refused"
}

test "each part has a symbol of its own" {
  expect name_of(each("", "A", "100", "=100", "A=100,", "A=50,A=50", "A=50,B=50,A=50")) == "refused"
}

fn due_days(schedule: Schedule) -> Text {
  dates = Date { year: 2028, month: 1, day: 1 }.through(Date { year: 2028, month: 12, day: 31 })
  dates.filter(date => schedule.falls_on(date)).map(date => "{date.month}/{date.day}").join(" ")
}

test "a mix falls due on the first day of each calendar period" {
  expect due_days(:month) == "1/1 2/1 3/1 4/1 5/1 6/1 7/1 8/1 9/1 10/1 11/1 12/1"
  expect due_days(:quarter) == "1/1 4/1 7/1 10/1"
  expect due_days(:year) == "1/1"
  expect due_days(:never) == ""
}
