# Notes

## Open questions about the spec
- **When does a period "depend on" an old price?** A return could be worked out from just the
  period's ends and the days when money moved. Since holdings are valued day by day, we take the
  safer reading: an old price on any day of the period withholds its returns.
- **What is the allowed limit?** The spec gives none. It's 7 days unless the user sets another.

## Rules that must always hold
1. My opening value, net contributions and gains add up to my closing value, to the cent.
2. Money that I put in or take out is never counted as a gain or a loss.
3. A share split never makes me richer or poorer, even if it leaves a fraction of a share or the
   next price comes days later.
4. I'm never shown a return that rests on a price older than my limit.
5. The ranking lists my holdings from the largest gain down, and accounts for all of my gains.
6. A mistake in my files is pointed out to me, and isn't turned into a plausible report.
