import ./samples { ledger_header }

// She has 33 1/3 shares of SPLIT and 100 of PLAIN. Returns the next day's sales, as they're made.
fn order_of(sales: Str) -> Text {
  var rows =
    "2026-01-05,buy,SPLIT,100,0,\n2026-01-05,buy,PLAIN,100,0,\n2026-01-06,split,SPLIT,,,1:3"
  written = sales.words().list()
  for sale in written { rows.add("\n2026-01-07,sell,{sale},0,") }
  ledger.parse(ledger_header + rows)[3..].map(entry => written[entry.line - 5]).join(" ")
}

test "a sale that leaves whole shares goes first, and the others from the smallest up" {
  expect order_of("SPLIT,99 SPLIT,2 SPLIT,0.5 SPLIT,10.33333333")
    == "SPLIT,10.33333333 SPLIT,0.5 SPLIT,2 SPLIT,99"
}

test "the sales of a symbol that's never split don't wait, and keep the file's order" {
  expect order_of("SPLIT,1 PLAIN,2.5 SPLIT,0.33333333 PLAIN,0.25")
    == "PLAIN,2.5 SPLIT,0.33333333 PLAIN,0.25 SPLIT,1"
}
