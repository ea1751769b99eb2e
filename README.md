# Portfolio Return Report

`returns` reads your ledger and a price history, and values your portfolio on every day. It reports
how your holdings did, how your money did given when you added it, how both compare with an index,
and which holdings gained the most.

    stet build -o tmp/returns
    tmp/returns example/ledger.csv example/prices.csv --index WORLD --from 2025-01-01 --max-price-age 185

The example has only two prices a year, so it raises the limit on their age. It prints:

    Portfolio returns, 2025-01-01 to 2026-12-31

    VALUE
    Period    Opening  Net contributions      Gains    Closing
    2025     5,000.00          20,000.00   1,390.05  26,390.05
    2026    26,390.05          -1,000.00  -1,945.50  23,444.55
    Total    5,000.00          19,000.00    -555.45  23,444.55

    RETURNS, with WORLD as the index
    Period    Time-weighted   Index    Lead  Money-weighted   Index    Lead  Timing
    2025             27.88%  11.00%  +16.88          27.80%  11.00%  +16.80   -0.08
    2026             -7.50%   5.86%  -13.36          -7.52%   5.82%  -13.34   -0.02
    Total            18.28%  17.50%   +0.78          -3.74%  13.91%  -17.65  -22.02
    Per year          8.76%   8.40%   +0.36          -1.89%   6.73%   -8.62  -10.65
    Time-weighted is how the holdings did, and money-weighted is how your money did.
    Lead is points ahead of the index. Timing is money-weighted less time-weighted.

    HOLDINGS, ranked by gain
    Holding             Shares   Opening  Net purchases    Closing  Dividends       Gain
    1. BOLT                 30  2,000.00        -940.00   1,542.00      45.00     527.00
    2. ACME                510  3,000.00      19,604.95  21,547.50       0.00  -1,057.45
    Interest less fees                                                            -25.00
    Total                                                                        -555.45

| Option | Meaning |
|-|-|
| `--index SYMBOL` | The symbol in the prices to compare with. Give either this or `--mix`. |
| `--mix STOCK=60,BOND=40` | Several symbols to compare with. The percentages are above 0, have up to 2 decimal places and add up to 100. |
| `--rebalance WHEN` | How often a mix is set back to its percentages: `month` (the default), `quarter`, `year` or `never`. |
| `--from DATE`, `--to DATE` | The report's first and last days. By default, the ledger's first date and the latest in either file. |
| `--by PERIOD` | `year` (the default), `quarter`, `month` or `day`. |
| `--max-price-age DAYS` | For how many calendar days a price may be carried forward. The default is 7. |
| `--holding-returns` | Gives the ranking a last column, `Return`, with each holding's gain as a percentage. |

The exit code is 0 for a report, even with returns withheld, 1 for a mistake in a file, 2 for a bad
option or an unreadable file, and 3 if the report couldn't be written (141 for a closed pipe).

## The files
Both are CSV with a header, in one currency, with dates such as 2026-01-31. Rows may be in any order.
Headings may be in any case, and **columns that aren't named below are ignored**. In the names of the
two optional columns, spaces, hyphens, underscores and a final s make no difference, so `Trade Price`
and `Dividends` are read. Two headings for one column are refused.

**The ledger** has the columns `date`, `type`, `symbol`, `shares`, `amount` and `ratio`. An amount is
the cash that moved, with no sign. Leave empty the cells that a type doesn't use. It may also have
the column `trade_price`, in which a `buy` or a `sell` can give what one share traded at. That's
above 0, with up to 8 decimal places.

| Type | Cells | |
|-|-|-|
| `contribution`, `withdrawal` | amount | Your own money, going in or out. |
| `buy`, `sell` | symbol, shares, amount | The amount is what you paid or received, after commission. |
| `dividend` | symbol, amount | Date it on its ex-dividend day. If it's reinvested, add a `buy`. |
| `split` | symbol, ratio | `3:1` is three new shares for one old. Date it on the first day at the new price. |
| `interest`, `fee` | amount | A gain or a loss that belongs to no holding. |

If a split leaves a fraction of a share that's paid in cash, add a `sell`, and **write the fraction to
8 places**, as in 0.33333333. With fewer, a sliver is left over or missing. A sale that would by itself
leave whole shares goes before that day's other sales, wherever its row is.

**The prices** have the columns `date`, `symbol` and `price`. Use closing prices **as they traded on
the day, and not adjusted for later splits or dividends**, or those would be counted twice.

They may also have the column `dividend`: what one share paid, on its ex-dividend date, with up to 8
decimal places and no sign. 0 means none, and on the day of a split it's for a new share. A row with
a dividend may leave its price empty, and then it renews no price and doesn't move the default last
day. Only the index earns these dividends. Your own come from the ledger.

## Reading the report
- **Time-weighted** chains each day's growth, so the size and dates of contributions drop out.
  On a day with a contribution or a withdrawal, if every trade has a `trade_price`, it chains three
  steps: up to the contributions, from there to the withdrawals, and from there to the close. In
  between, all shares of a security that was traded are at the average of its trade prices, weighted
  by shares, and the others are priced as at the close.
  - If any trade on that day has no trade price, the money moves at the closing prices. Then a large
    contribution **or withdrawal** that's traded away from them can distort the return badly.
  - An account starts *winding up* when a day's withdrawals leave it worth, at the close, less than
    5% of the sum that they took, with less than 10.00 of that in shares. From those withdrawals on,
    every gain and loss is measured as if that sum were still there, even if it left before the
    report's first day. Later withdrawals don't change it. That lasts until a purchase, or until
    contributions bring the cash to at least that 5%, so a sale doesn't end it. On that day it covers
    what was held overnight, with its dividends and interest, but not fees.
  - Winding up doesn't start at a close when anything that you still hold has a price that's too old,
    or none, even before the report's first day. So **a sliver needs a price for the day that you close
    your account**, which may be an earlier one within your limit. The age of the index's prices, and
    of what you no longer hold, doesn't matter. A price that arrives afterwards doesn't start it, but a
    later withdrawal can, with its own sum. Once it has started, an old price neither ends it nor
    changes its sum, though even a sliver's old price withholds returns.
  - An account that keeps 10.00 or more in shares, or a sliver with no such price, isn't covered.
    There, a late fee or dividend is still measured against the little that's left.
- **Money-weighted** is the steady rate that turns your opening value and contributions into your
  withdrawals and closing value, as a spreadsheet's XIRR is, except that no time passes on a day that
  begins empty or winding up. That day's gains, losses and money moved still count. Like the other,
  it's for the whole period. "Per year" skips those days too, and appears once 365 have counted.
- **Index** is what the same money would have returned in the index, by each measure. It keeps each
  dividend as cash, and buys more of that symbol at its next price, which may be that day's.
  - It stands still on a day that begins empty or winding up.
  - In a mix, each part grows with its own prices and dividends, so the weights drift. Contributions
    and withdrawals leave them as they stand.
  - The mix is due to be set to your percentages on the report's first day, on the first day of each
    calendar period that `--rebalance` names, and after any day that begins empty or winding up.
    It's set at the day's opening, at the previous close's values. If any of its prices is then too
    old, it waits for the first day that opens with none too old.
  - A day that opens with a holding whose price is too old, or missing, doesn't make the mix due by
    beginning empty. One that begins winding up still does.
- **withheld** means that a price was too old on some day of the period. A note names the first such
  price. Amounts are still shown, with `~` if they rest on one.
- **Return**, with `--holding-returns`, is a holding's gain divided by its opening value plus all its
  purchases within the report. Sales take nothing off that sum, and buying back or reinvesting a
  dividend adds to it. It's for the whole report, and isn't a yearly rate. The ranking is still by gain.
  - It's `n/a` if that sum is 0.
  - Otherwise it's `withheld` if the holding's gain is marked `~`, since its opening or closing value
    rests on an old price. An old price in between, or another holding's, doesn't withhold it.
- **check** notes point out a price that's below 70% or above 140% of the symbol's previous one,
  allowing for the ledger's splits. A split may be missing, or the prices may be adjusted. They cover
  the report's dates, for the index's symbols and for what was held at that day's opening. They change
  no figure, and a real move of that size gets one too. A smaller split, such as 5:4, can pass
  unnoticed. Another note names any symbol in the index that paid you dividends within the report,
  if the prices list none for it on any date.
  - A trade within the report gets a note if its trade price, or its amount divided by its shares, is
    below 70% or above 140% of the symbol's latest price at that day's close. That price may be of any
    age, and the ledger's splits are allowed for. A number may be mistyped, or the prices adjusted.
    A commission that's large for its trade gets one too.
  - So does a dividend in the prices, for a symbol in the index, that's above 20% of that price.

## What's proved, and what's tested
The proofs start from the rows that were read, and hold for any such rows. Reading the files, handing
the figures from one stage to the next, and printing them are only tested, except where it says
otherwise below. So is the size of each gain, and of nearly every time-weighted or money-weighted return.

**The money adds up.**
- A period's opening value, net contributions and gains add up to its closing value, to the cent.
  Gains are added up from the holdings, interest and fees, and aren't just what's left over.
- Each period opens where the last one closed, and the periods add up to the total.
- Each day's contributions and withdrawals are those in the ledger for that date, and a period's net
  contributions are their total.
- The ranking is in order of gain. With interest and fees, it adds up to the total's gains. Each
  gain is under its own holding, and agrees with the other amounts in its row. Those amounts
  themselves, which holdings are listed, and the order of ties are only tested.

**Moving money and splitting shares earn nothing.**
- A contribution, a withdrawal or a split leaves the total gain as it was.
- If nothing is gained or lost at any point in a period, even at a trade price, its time-weighted
  return can only be 0%, however much money moves. That moving money doesn't distort any other
  time-weighted return is only tested, and has the limits under "Reading the report" and in REVIEWS.md.
- A split multiplies its holding's shares by exactly its ratio, and a trade changes them by the
  number traded. A sale that leaves whole shares, to 8 decimal places, leaves exactly those. No row
  touches another holding.
- A holding's value is always its shares times the price that it carries, to the nearest cent.
  Until it has a price, a purchase adds just its cost.

**Old prices withhold returns.**
- Every day of the report is checked against your limit. A day is *stale* exactly when something that
  you hold has no price in the file within that limit: at the opening, before the day's trades, or at
  the close. The index is stale, at the opening or the close, exactly when any of its symbols has no
  such price. So no split, trade, trade price or dividend renews a price.
- Your time-weighted and money-weighted returns, for a period or the total, are withheld exactly when
  one of its days is stale. The index's are withheld then too, and if the index is stale on a day that
  begins with money and isn't winding up.
- The table shows such a return as `withheld`, "Per year" included, with no lead or timing from it.
- On a day of the report, winding up never starts, or takes a new sum, if something that you hold at
  the close has no price within your limit. That earlier days go by your limit too is only tested.

**A holding's return follows its formula.** Finding its opening value and its purchases, and whether
a value rests on an old price and so is marked `~`, are only tested.
- It's the gain divided by the opening value plus the purchases, to the nearest 0.01%, with a half
  going away from 0.
- It's never below -100%. A gain never gives a negative return, or a loss a positive one.
- A holding has a return exactly when that sum isn't 0 and neither its opening nor its closing value
  is marked `~`. If one is marked, the table shows `withheld` or `n/a` for the return.

**The index keeps to three rules.**
- A mix that's accepted has percentages above 0 that add up to exactly 100.
- A mix is rebalanced only when it's due and none of its prices is too old. That this check uses the
  right date and your own limit, which days it's due on, and its new weights are only tested.
- A dividend that's listed twice in the prices, for one symbol and date, is never kept twice.

**Trade prices and the notes' limits are worked out exactly.** Which trades, prices and dividends are
looked at, and what's done with the answers, are only tested.
- A holding's value at a day's trade prices is its shares times their average, weighted by shares,
  to the nearest cent.
- A closing price, a trade price or a trade's amount for each share counts as far off exactly when it's
  below 70% or above 140% of the last price, allowing for the ledger's splits. A dividend counts as
  large exactly when it's above 20% of it. With no price yet, none of them does.

**A mistake that's found stops the report.** There's no report if any day, up to its last, ends
overdrawn or sells more than is held. Later days aren't checked for either.

Only tested:
- Reading the files and the mix, finding the other mistakes, and that good ones are accepted.
- The size of each gain: that a holding carries the right price, that each row moves the right cash,
  and the order of rows within a day.
- That the order of the rows in the files changes no figure, or whether they're accepted.
- The time-weighted, money-weighted and index returns, which use floating point. That includes two
  rules for the time-weighted one. A contribution doesn't change what the shares held overnight return,
  even if they're sold that day. With one security, no spare cash, no costs and every trade price,
  moving money changes it only by rounding to the cent, unless the account is winding up. That
  rounding can still be huge in an account that's worth only cents.
- That the index earns each dividend and reinvests it, and that holding exactly the index gives no
  lead, outside winding up. That the index and the prices' dividends change none of your own figures,
  that `--mix A=100` gives the same ones as `--index A`, and that `--by` doesn't change the total.
- When an account is winding up, that this changes no amount, and that quiet days then change no
  total return or yearly rate. That a trade price changes no figure but the time-weighted return, its
  lead and its timing.
- That a price outside the index changes no return that's shown, in any period, if it's too old
  whenever it values your shares.
- The default dates, and which period a date falls in.
- That `--holding-returns` changes no other figure, and none of the ranking's rows or their order.
- The printed figures and their layout, the notes, and the `~` marks.

The tests compare generated portfolios with a plain model. They have splits, income, fees, trade
prices, a mix with dividends and quiet spells of up to a year, and every period of every length is
checked, with all four returns. So is each holding's return. A script runs 40 years of daily prices
for 100 funds, against one of them and against a mix of them all. Each run takes about a second.

Checked as the program runs: a total or a holding's return that didn't fit in 128 bits, or an index
return that was measured from a stale price, would stop it with no report.
