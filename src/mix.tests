fn name_of(text: Str) -> Text { Mix.parse(text)?.name else "refused" }

test "a mix is named in the owner's order, without trailing zeros" {
  expect name_of("STOCK=60,BOND=40") == "60% STOCK + 40% BOND"
  expect name_of("GC=F=12.50,BOND=87.5") == "12.5% GC=F + 87.5% BOND"
  expect name_of("A1.50=0.01,a1.50=99.99") == "0.01% A1.50 + 99.99% a1.50"
  expect name_of("A=100.00") == "100% A"
  expect Mix.of_one("A").name == "A"
}

test "the percentages add up to exactly 100" {
  expect name_of(each("A=60,B=39.99", "A=60,B=40.01", "A=99", "A=100,B=100")) == "refused"
}

test "each percentage is a plain number above 0, with up to 2 decimal places" {
  text = each(
    "A=100,B=0",
    "A=110,B=-10",
    "A=33.333,B=66.667",
    "A=100.000",
    "A=+100",
    "A=1e2",
    "A=100%",
    "A= 100",
    "A=100,B=",
    "A=99999999999999999999",
  )
  expect name_of(text) == "refused"
}

test "each part has a symbol of its own" {
  expect name_of(each("", "A", "100", "=100", "A=100,", "A=50,A=50", "A=50,B=50,A=50")) == "refused"
}
