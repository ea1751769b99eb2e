# Notes

## Open questions about the spec
None.

## Rules that must always hold
1. My opening value, net contributions and gains add up to my closing value, to the cent.
2. Money that I put in or take out is never counted as a gain or a loss.
3. A share split never makes me richer or poorer, even if it leaves a fraction of a share or the
   next price comes days later.
4. I'm never shown a return that rests on a price older than my limit. Neither a trade price nor
   winding up stands in for a price that's missing or old. If a price outside the index is too old
   whenever it values my shares, changing it changes no return that I'm shown, in any period.
5. The ranking lists my holdings from the largest gain down, and accounts for all of my gains.
6. A row that's malformed, or that can't have happened, is pointed out to me, and there's no report.
7. With one security, no spare cash, no costs and every trade price given, adding or withdrawing
   money doesn't change my time-weighted return, apart from rounding to the cent. This doesn't
   cover winding up, or a day on which a dividend is reinvested at one price and a contribution is
   invested at another.
8. How returns are measured, compared or shown changes no amount, and no row of the ranking. Winding
   up changes only returns, and trade prices only my own time-weighted one, with its lead and
   timing. The index, its rebalancing and the dividends in the prices change none of my own returns.
   A `check` note and `--holding-returns` change no other figure.
9. If I hold exactly the index, with the same weights, rebalancing and reinvested dividends, and
   trade at closing prices with no costs, both of my leads are 0, apart from rounding. This doesn't
   cover winding up.
10. The same question gets the same answer, however I put it. The order of the rows in either file
    changes no figure, or whether the files are accepted. `--mix A=100` gives the same figures as
    `--index A`, and `--by` never changes the index's total.
11. No holding's return is below -100%. A gain never shows as a negative return, or a loss as a
    positive one.
12. Once my account is winding up, days with no gain, loss or money moved change none of my total
    returns, leads or yearly rates, unless an old price withholds them.

## Other rules
These are the ones that neither SPEC.md nor README.md gives.

### The files
- Amounts have up to 2 decimal places, and shares and prices up to 8. An amount, and a holding's
  value, must fit in 63 bits of cents.
- Symbols are compared exactly. A split or a dividend in the ledger is refused if its symbol is never
  bought and has no prices. So are a dividend that's dated before its symbol's first purchase, and two
  splits of one symbol on one day.
- The same price or dividend twice for one symbol and date counts once, and two different ones are
  refused. So is a dividend in the prices for a symbol with no prices, even outside the index or the
  report's dates. A row with a dividend of 0 needs a price, and contradicts no other row's dividend.
- A holding's price may be 0, but not that of any symbol in the index. Their splits go in the ledger.
- A mix has each symbol once, and its percentages are plain digits. A symbol can't be empty, and
  spaces around it are part of it.

### A day
- A report opens at the close of the day before its first. Rows after its last day are checked for
  their form and symbols, but aren't played.
- Each row counts on its date in the ledger. Within a day, the order is splits, dividends and
  interest, the closing prices, contributions, buys, sells, fees, and withdrawals.
- Whether a sale would by itself leave whole shares is judged after the day's split and purchases. The
  symbol's other sales go from the smallest up. If a symbol is never split, its sales go in the file's
  order.
- Cash is part of the portfolio. Each holding is rounded to the cent, with a half going up.
- A trade doesn't set the price that a holding carries. Until it has any price, it's valued at the
  average cost of the shares still held.

### My returns
- At trade prices, the average price isn't rounded. If a holding is then too large to count, the
  time-weighted return is n/a.
- Buying and selling one security on one day is trading. Both trades go into the one average price,
  so the gap between them is a gain or a loss, even if a contribution paid for the purchase and the
  sale was withdrawn.
- Where trade prices aren't used, a contribution has no share in what the shares held overnight did
  that day, up to their sale or the close. It does share in the day's fees, and in any gap between a
  purchase's price and the close. As far as those cancel a sale's gap, neither counts. If the sales
  are of both old and new shares, the old ones fetch their average price.
- A day begins empty if the portfolio is worth nothing, even if its only holding fell to 0. Unless the
  account is winding up, a day that begins with 0.01 counts in full.
- Only a period with no money in it at all has "nothing invested". There's no time-weighted return for
  one in which income reaches an empty account that isn't winding up.
- If several money-weighted rates fit, the search takes the first that it meets, going up from 0%
  after a gain, or down after a loss. If none fits, the report says so.
- There's no "Per year" row if both of the portfolio's total returns are withheld or n/a.

### Winding up
- It goes on if the holdings later rise to 10.00 or more. They don't count toward the 5% in cash that
  ends it.
- If income, or a sale on an earlier day, has already brought the cash to 5%, any contribution above
  0 ends it.
- It can end and start again on one day, with that day's withdrawals as the payout. If a holding's
  price is then too old, it ends and doesn't start again.

### The index
- Rebalancing doesn't spend a dividend that's still waiting for a price, even one from before the
  report or from an empty day. The cash counts in its symbol's part, and is scaled with it.
- In the index's money-weighted return, a withdrawal takes the same fraction as it did of the portfolio.

### The notes
- If several holdings' prices become too old on one day, the note names the one that the files mention
  first. Among those that first appear on one date, that can go by the order of the ledger's rows.
- A stale mix's note names the symbol whose price is the first to be too old in the period, with ties
  in my order. All that are already too old when it opens are tied, whichever is the oldest.
- Where there's no figure either way, an old price can still decide the words: `n/a` or `withheld` for
  a holding's return, and whether a `withheld:` note names a symbol of the index.
- Each kind of `check` note goes by date and then by symbol, once for each, even if returns are withheld.
- A note for a jump compares with the previous price however old it is, even from before the report.
  Against a price of 0, any price, amount or trade price above 0 gets a note.
- The note for dividends that the prices don't list needs mine to come to more than 0.

### The ranking
- It's by money gained over the whole report, with dividends and sales. Ties go by symbol.
- It leaves out a security that's held at neither end, and had no gain, loss or dividend.
- A holding's return of `n/a` has no note, and there's no `-0.00%`.
