#!/bin/sh
# Runs 40 years of daily prices for 100 funds, with 200 ledger rows a month, through $PROGRAM.
# Every fund tracks the index, so the right answers are known.
set -eu

awk 'BEGIN {
  print "date,symbol,price" > "prices.csv"
  print "date,type,symbol,shares,amount,ratio" > "ledger.csv"
  cents = 10000
  for (year = 1987; year <= 2026; year++) for (month = 1; month <= 12; month++) {
    for (day = 1; day <= 28; day++) {
      date = sprintf("%d-%02d-%02d", year, month, day)
      price = sprintf("%d.%02d", cents / 100, cents % 100)
      for (fund = 0; fund < 100; fund++) {
        print date ",F" fund "," price > "prices.csv"
        if (day != 1) continue
        print date ",contribution,,," price "," > "ledger.csv"
        print date ",buy,F" fund ",1," price "," > "ledger.csv"
      }
      cents++
    }
  }
}'

"$PROGRAM" ledger.csv prices.csv --index F0 --by month > out

expect_line() {
  tr -s ' ' < out | grep -qx -- "$1" || { echo "no line matches '$1'"; grep Total out; exit 1; }
}

# 48,000 shares were bought at an average of 167.06, and the price rose from 100.00 to 234.39.
expect_line 'Total 0.00 8,018,880.00 3,231,840.00 11,250,720.00'
expect_line 'Total 134.39% 134.39% 0.00 \([0-9.]*%\) \1 0.00 .*'
expect_line '100. F99 480 0.00 80,188.80 112,507.20 0.00 32,318.40'

# Each fund gained 32,318.40 on purchases of 80,188.80, and showing that changes nothing else.
"$PROGRAM" ledger.csv prices.csv --index F0 --by month --holding-returns > with_returns
[ "$(grep -c '32,318.40  40.30%$' with_returns)" = 100 ] || { echo "expected 100 returns"; exit 1; }
sed '/^HOLDINGS/,$ { s/  Return$//; s/  40.30%$//; /^Return is/d; }' with_returns | cmp - out

# Each purchase is of one share at the close, so giving its trade price changes nothing.
awk -F, '{ print $0 "," (NR == 1 ? "trade_price" : $2 == "buy" ? $5 : "") }' ledger.csv > priced.csv
"$PROGRAM" priced.csv prices.csv --index F0 --by month | cmp - out

# With every trade price ten times too high, each of the 48,000 purchases gets a note.
awk -F, -v OFS=, '$2 == "buy" { $7 = sprintf("%.1f", $5 * 10) } 1' priced.csv > mistyped.csv
"$PROGRAM" mistyped.csv prices.csv --index F0 > out
[ "$(grep -c '^check: .* trade on ' out)" = 48000 ] || { echo "expected 48,000 notes"; exit 1; }

# Each of the 100 funds gets a split that its prices don't show, and one note.
awk 'BEGIN { for (n = 0; n < 100; n++) print "2000-06-15,split,F" n ",,,2:1," }' >> priced.csv
"$PROGRAM" priced.csv prices.csv --index F0 > out
[ "$(grep -c '^check: ' out)" = 100 ] || { echo "expected 100 notes"; exit 1; }
expect_line "check: F99's price jumps on 2000-06-15. .*"

# The rows' order makes no difference.
{ head -n 1 priced.csv; tail -n +2 priced.csv | sort -r; } > reversed.csv
"$PROGRAM" reversed.csv prices.csv --index F0 | cmp - out

# The funds all move together, so a mix of all 100 has the same figures as any one.
mix=$(awk 'BEGIN { for (n = 0; n < 100; n++) printf "%sF%d=1", n ? "," : "", n }')
"$PROGRAM" ledger.csv prices.csv --mix "$mix" --by month > out
expect_line 'Total 134.39% 134.39% 0.00 \([0-9.]*%\) \1 0.00 .*'

# Each fund pays 1% a quarter, so the index grows by 1.01^160 more. The ledger has no dividends.
awk -F, '{
  print $0 "," (NR == 1 ? "dividend" : $1 ~ /-(03|06|09|12)-15$/ ? sprintf("%.4f", $3 / 100) : "")
}' prices.csv > paying.csv
"$PROGRAM" ledger.csv paying.csv --mix "$mix" --by month > out
expect_line 'Total 0.00 8,018,880.00 3,231,840.00 11,250,720.00'
expect_line 'Total 134.39% 1,051.75% -917.36 .*'
