# Portfolio Return Report

A growing balance doesn't tell you how well you've invested, since much of it may be money that you
added. The `returns` command reads a ledger of your trades and a history of prices, and values your
portfolio on every day. It reports how your holdings did, how your money did given when you added
it, how both compare with an index, and which holdings gained the most.

## Try it
Run these two commands from this folder. The first builds the program, and the second reports on an
example. The example has only two prices a year, so it raises the limit on their age.

    stet build -o tmp/returns
    tmp/returns example/ledger.csv example/prices.csv --index WORLD --from 2025-01-01 --max-price-age 185

It prints this report:

    Portfolio returns, 2025-01-01 to 2026-12-31

    VALUE
    Period    Opening  Net contributions      Gains    Closing
    2025     5,000.00          20,000.00   1,390.05  26,390.05
    2026    26,390.05          -1,000.00  -1,945.50  23,444.55
    Total    5,000.00          19,000.00    -555.45  23,444.55

    RETURNS, with WORLD as the index
    Period    Time-weighted   Index    Lead  Money-weighted   Index    Lead  Timing
    2025             27.88%  11.00%  +16.88          27.80%  11.00%  +16.80   -0.08
    2026             -7.50%   5.86%  -13.36          -7.52%   5.82%  -13.34   -0.02
    Total            18.28%  17.50%   +0.78          -3.74%  13.91%  -17.65  -22.02
    Per year          8.76%   8.40%   +0.36          -1.89%   6.73%   -8.62  -10.65
    Time-weighted is how the holdings did, and money-weighted is how your money did.
    Lead is points ahead of the index. Timing is money-weighted less time-weighted.

    HOLDINGS, ranked by gain
    Holding             Shares   Opening  Net purchases    Closing  Dividends       Gain
    1. BOLT                 30  2,000.00        -940.00   1,542.00      45.00     527.00
    2. ACME                510  3,000.00      19,604.95  21,547.50       0.00  -1,057.45
    Interest less fees                                                            -25.00
    Total                                                                        -555.45

In this example the holdings made 18.28%, but the owner's money lost 3.74%, because she added most of
it just before a bad year.

## Reading the report
- **Time-weighted** is how your holdings did. It chains each day's growth, so the size and dates of
  your contributions drop out.
- **Money-weighted** is how your money did. It's the steady rate that turns your opening value and
  contributions into your withdrawals and closing value, as a spreadsheet's XIRR is. Like the
  time-weighted return, it's for the whole period.
- **Index** is what the same money would have returned in the index, by each measure. **Lead** is how
  many points you're ahead of it, and **Timing** is money-weighted less time-weighted.
- **Per year** gives the total as a yearly rate. It appears once money has been invested for 365 days.
- **withheld** takes the place of a return if a price was too old on some day of the period. By
  default, that's more than 7 days old. A note names the first such price, so you can add a newer one
  or raise `--max-price-age`. Amounts are still shown, with `~` if they rest on an old price.
- **n/a** means that there's no such return, as when nothing was invested. A note under the table of
  returns says why.
- A **check** note points out a price, a trade or a dividend that looks mistyped or missing. It
  changes no figure.

## Your two files
Both files are CSV with a header, in one currency, with dates such as 2026-01-31. The folder example/
has one of each. Rows may be in any order, headings may be in any case, and **columns that aren't
named below are ignored**.

**The ledger** has the columns `date`, `type`, `symbol`, `shares`, `amount` and `ratio`. An amount is
the cash that moved, with no sign. Leave empty the cells that a type doesn't use. It may also have
the column `trade_price`, in which a `buy` or a `sell` can give what one share traded at. That's
above 0, with up to 8 decimal places.

| Type | Cells | |
|-|-|-|
| `contribution`, `withdrawal` | amount | Your own money, going in or out. |
| `buy`, `sell` | symbol, shares, amount | The amount is what you paid or received, after commission. |
| `dividend` | symbol, amount | Date it on its ex-dividend day. If it's reinvested, add a `buy`. |
| `split` | symbol, ratio | `3:1` is three new shares for one old. Date it on the first day at the new price. |
| `interest`, `fee` | amount | A gain or a loss that belongs to no holding. |

If a split leaves a fraction of a share that's paid in cash, add a `sell`, and **write the fraction to
8 places**, as in 0.33333333. With fewer, a sliver is left over or missing.

**The prices** have the columns `date`, `symbol` and `price`. Use closing prices **as they traded on
the day, and not adjusted for later splits or dividends**, or those would be counted twice.

They may also have the column `dividend`: what one share paid, on its ex-dividend date, with up to 8
decimal places and no sign. 0 means none, and on the day of a split it's for a new share. A row with
a dividend may leave its price empty, and then it renews no price and doesn't move the default last
day. Only the index earns these dividends. Your own come from the ledger.

## Options
The command is `returns LEDGER PRICES`, followed by these options.

| Option | Meaning |
|-|-|
| `--index SYMBOL` | The symbol in the prices to compare with. Give either this or `--mix`. |
| `--mix STOCK=60,BOND=40` | Several symbols to compare with. The percentages are above 0, have up to 2 decimal places and add up to 100. |
| `--rebalance WHEN` | How often a mix is set back to its percentages: `month` (the default), `quarter`, `year` or `never`. |
| `--from DATE`, `--to DATE` | The report's first and last days. By default, the ledger's first date and the latest in either file. |
| `--by PERIOD` | `year` (the default), `quarter`, `month` or `day`. |
| `--max-price-age DAYS` | For how many calendar days a price may be carried forward. The default is 7. |
| `--holding-returns` | Gives the ranking a last column, `Return`, with each holding's gain as a percentage. |

The exit code is 0 for a report, even with returns withheld, 1 for a mistake in a file, 2 for a bad
option or an unreadable file, and 3 if the report couldn't be written (141 for a closed pipe).

## Known limits
A return can mislead in these cases. Some are about *winding up*, the rule that keeps a late fee or
dividend from swamping the return of an account that you've emptied. It's explained below.
- A large contribution **or withdrawal** can distort the time-weighted return badly if it's traded
  away from the closing prices, and any trade on that day has no `trade_price`.
- Even with every trade price, a contribution changes the time-weighted return if it's invested at
  one price on a day when a dividend is reinvested at another.
- A large contribution at a period's very end can make the money-weighted return extreme.
- A fee that takes all of a first contribution makes the time-weighted return -100.00%, and interest
  on the day of that contribution makes it `n/a`.
- Rounding to the cent can move a return a long way in an account that's worth only cents.
- Closing an account in two steps may not start winding up, and a small refill may not end it.
- Winding up doesn't start if you keep 10.00 or more in shares, or a sliver whose price is too old or
  missing. A late fee or dividend is then measured against the little that's left.
- In a period that lies wholly within winding up, the money-weighted return is measured against
  what's left, so a last fee can show as -100.00%.

No note points out a ledger row that's pasted twice, a dividend on the day of the first purchase, a
split that's missed before the report, or ditto marks (`"`) that swallow the rows between them. A
small split that's missed, such as 5:4, can pass unnoticed too.

## The rules in detail
### Days when money moves
On a day with a contribution or a withdrawal, if every trade has a `trade_price`, the time-weighted
return chains three steps: up to the contributions, from there to the withdrawals, and from there to
the close. In between, all shares of a security that was traded are at the average of its trade
prices, weighted by shares, and the others are priced as at the close. If any trade on that day has no
trade price, the money moves at the closing prices.

### An account that's empty or winding up
An account starts *winding up* when a day's withdrawals leave it worth, at the close, less than 5% of
what they took, with less than 10.00 of that in all of its shares. What they took is the *payout*.
From those withdrawals on, the time-weighted return measures every gain and loss as if the payout were
still there, even if it left before the report's first day. Later withdrawals don't change the payout.

Winding up lasts until a purchase, or until contributions bring the cash to at least that 5%, so a
sale doesn't end it. On the day that it ends, it covers what was held overnight, with its dividends
and interest, but not fees.

It doesn't start at a close when anything that you still hold has a price that's too old, or none,
even before the report's first day. So **a sliver needs a price for the day that you close your
account**, which may be an earlier one within your limit. The age of the index's prices, and of what
you no longer hold, doesn't matter. A price that arrives afterwards doesn't start it, but a later
withdrawal can, with its own payout. Once it has started, an old price neither ends it nor changes the
payout, though even a sliver's old price withholds returns.

On a day that begins empty or winding up, no time passes for the money-weighted return or for "Per
year", and the index stands still and needs no price. That day's gains, losses and money moved still
count.

### The index, and a mix
The index keeps each dividend as cash, and buys more of that symbol at its next price, which may be
that day's. In a mix, each part grows with its own prices and dividends, so the weights drift.
Contributions and withdrawals leave them as they stand.

The mix is due to be set to your percentages on the report's first day, on the first day of each
calendar period that `--rebalance` names, and after any day that begins empty or winding up. It's set
at the day's opening, at the previous close's values. If any of its prices is then too old, it waits
for the first day that opens with none too old. A day that opens with a holding whose price is too old,
or missing, doesn't make the mix due by beginning empty. One that begins winding up still does.

### A holding's return
With `--holding-returns`, a holding's return is its gain divided by its opening value plus all its
purchases within the report. Sales take nothing off that sum, and buying back or reinvesting a dividend
adds to it. It's for the whole report, and isn't a yearly rate. The ranking is still by gain.

The return is `n/a` if that sum is 0. Otherwise it's `withheld` if the holding's gain is marked `~`,
since its opening or closing value rests on an old price, or on none. An old price in between, or
another holding's, doesn't withhold it.

### The check notes
There are four kinds, which cover the report's dates and are printed in this order.
1. A price is below 70% or above 140% of the symbol's previous one, allowing for the ledger's splits.
   A split may be missing, or the prices may be adjusted, but a real move of that size gets a note too.
   This covers the index's symbols, and what was held at that day's opening.
2. A symbol in the index paid you dividends, but the prices list none for it on any date.
3. A trade's price, or its amount divided by its shares, is below 70% or above 140% of the symbol's
   latest price at that day's close. That price may be of any age, and the ledger's splits are allowed
   for. A number may be mistyped, or the prices adjusted. A commission that's large for its trade gets
   a note too.
4. A dividend in the prices, for a symbol in the index, is above 20% of that latest price.

### Headings, and the order of sales
In the names of the two optional columns, spaces, hyphens, underscores and a final s make no
difference, so `Trade Price` and `Dividends` are read. Two headings for one column are refused.

After a split, a sale that would by itself leave whole shares goes before that day's other sales of
its symbol, wherever its row is.

## What's proved
The proofs start from the rows that were read, and hold for any such rows. They don't cover the size of
your gains, or of nearly any time-weighted or money-weighted return. Those are only tested.

**The money adds up.**
- A period's opening value, net contributions and gains add up to its closing value, to the cent.
  Gains are added up from the holdings, interest and fees, and aren't just what's left over.
- Each period opens where the last one closed, and the periods add up to the total.
- Each day's contributions and withdrawals are those in the ledger for that date, and a period's net
  contributions are their total.
- The ranking is in order of gain. With interest and fees, it adds up to the total's gains. Each
  gain is under its own holding, and agrees with the other amounts in its row.

**Moving money and splitting shares earn nothing.**
- A contribution, a withdrawal or a split leaves the total gain as it was.
- If nothing is gained or lost at any point in a period, even at a trade price, its time-weighted
  return can only be 0%, however much money moves.
- A split multiplies its holding's shares by exactly its ratio, and a trade changes them by the
  number traded. A sale that leaves whole shares, to 8 decimal places, leaves exactly those. No row
  touches another holding.
- A holding's value is always its shares times the price that it carries, to the nearest cent.
  Until it has a price, a purchase adds just its cost.

**Old prices withhold returns.**
- Every day of the report is checked against your limit. A day is *stale* exactly when something that
  you hold has no price in the file within that limit: at the opening, before the day's trades, or at
  the close. The index is stale, at the opening or the close, exactly when any of its symbols has no
  such price. So no split, trade, trade price or dividend renews a price.
- Your time-weighted and money-weighted returns, for a period or the total, are withheld exactly when
  one of its days is stale. The index's are withheld then too, and if the index is stale on a day that
  begins with money and isn't winding up.
- The table shows such a return as `withheld`, "Per year" included, with no lead or timing from it.
- On a day of the report, winding up never starts, or takes a new payout, if something that you hold
  at the close has no price within your limit.

**A holding's return follows its formula,** given its gain, opening value, purchases and `~` marks.
- It's the gain divided by the opening value plus the purchases, to the nearest 0.01%, with a half
  going away from 0.
- It's never below -100%. A gain never gives a negative return, or a loss a positive one.
- A holding has a return exactly when that sum isn't 0 and neither its opening nor its closing value
  is marked `~`. If one is marked, the table shows `withheld` or `n/a` for the return.

**The index keeps to three rules.**
- A mix that's accepted has percentages above 0 that add up to exactly 100.
- A mix is rebalanced only when it's due, and none of its prices is too old for the date and the limit
  that the index is given.
- A dividend that's listed twice in the prices, for one symbol and date, is never kept twice.

**Trade prices and the notes' limits are worked out exactly.**
- A holding's value at a day's trade prices is its shares times their average, weighted by shares,
  to the nearest cent.
- A closing price, a trade price or a trade's amount for each share counts as far off exactly when it's
  below 70% or above 140% of the last price, allowing for the ledger's splits. A dividend counts as
  large exactly when it's above 20% of it. With no price yet, none of them does.

**A mistake that's found stops the report.** There's no report if any day, up to its last, ends
overdrawn or sells more than is held. Later days aren't checked for either.

## What's only tested
These things are tested, but not proved.
- The files and the mix are read correctly, the other mistakes are found, and good files are accepted.
  The order of their rows changes no figure, or whether they're accepted.
- The default dates are right, and each date falls in the right period.
- Each gain has the right size. A holding carries the right price, each row moves the right cash, and a
  day's rows are in the right order.
- The ranking lists the right holdings, with the right amounts, and puts ties in order. Those amounts
  include the opening value and purchases that a holding's return comes from. `--holding-returns`
  changes no other figure, and none of the ranking's rows or their order.
- The time-weighted, money-weighted and index returns, which use floating point, have the right size.
- Moving money doesn't distort the time-weighted return, outside the known limits. A contribution
  doesn't change what the shares held overnight return, even if they're sold that day. With one
  security, no spare cash, no costs and every trade price, moving money changes the return only by
  rounding to the cent. That leaves out winding up, and a day on which a dividend is reinvested at one
  price and a contribution is invested at another.
- Trade prices are used for the right trades, and change no figure but the time-weighted return, its
  lead and its timing.
- Winding up starts and ends when it should, and goes by your limit before the report too. It changes
  no amount, and quiet days within it change no total return or yearly rate.
- A price outside the index changes no return that's shown, in any period, if it's too old whenever it
  values your shares.
- The index earns each dividend and reinvests it. A mix falls due on the right days, is checked with the
  right date and your own limit, and gets the right weights. Holding exactly the index gives no lead,
  outside winding up.
- The index and the prices' dividends change none of your own figures. `--mix A=100` gives the same
  figures as `--index A`, and `--by` doesn't change the total.
- The right prices, trades and dividends are looked at for `check` notes.
- The figures are handed correctly from one stage to the next, and printed correctly, with their
  layout, their notes and their `~` marks.

The tests compare generated portfolios with a plain model. They have splits, income, fees, trade
prices, a mix with dividends and quiet spells of up to a year, and every period of every length is
checked, with all four returns. So is each holding's return. A script runs 40 years of daily prices
for 100 funds, against one of them and against a mix of them all. Each run takes about a second.

Two things are checked as the program runs. It would stop with no report if a total or a holding's
return didn't fit in 128 bits, or if an index return were measured from a stale price.

To check all of this yourself, run `stet prove --thorough`, and then `stet test --thorough --scripts`.
The owner's own examples are in src/cases/, with a file for each topic.
