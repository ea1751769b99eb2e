// What each day of a history has to be, in terms of the rows of the two files alone.
part of history

spec fn Day.follows(self, entries: [Entry], quotes: [Quote], index: Mix, max_age: Int) -> Bool {
  @has_money_from(entries)
    and @has_marks_from(entries, quotes, max_age)
    and @has_index_from(quotes, index, max_age)
}

// Whether all that the ledger holds at the close of one day has a price that's good on another.
spec fn is_priced(entries: [Entry], held_on: Int, quotes: [Quote], day: Int, max_age: Int) -> Bool {
  every symbol: Text {
    ledger.shares_held(entries, symbol, held_on).top == 0 or has_price(quotes, symbol, day, max_age)
  }
}

// Whether each valuation is stale just when the files leave a holding with no price in the limit.
spec fn Day.has_marks_from(self, entries: [Entry], quotes: [Quote], max_age: Int) -> Bool {
  today = @date.day_number()
  (@opening.stale is none) == is_priced(entries, today - 1, quotes, today - 1, max_age)
    and (@marked.stale is none) == is_priced(entries, today - 1, quotes, today, max_age)
    and (@closing.stale is none) == is_priced(entries, today, quotes, today, max_age)
}

// Whether the day's money is that of the ledger's rows with its date.
spec fn Day.has_money_from(self, entries: [Entry]) -> Bool {
  todays = entries.filter(entry => entry.date == @date)
  @contributed == todays.sum(entry => entry.paid_in())
    and @withdrawn == todays.sum(entry => entry.paid_out())
}

spec fn is_index_priced(quotes: [Quote], index: Mix, day: Int, max_age: Int) -> Bool {
  every symbol: Text {
    not index.percentages.has(symbol) or has_price(quotes, symbol, day, max_age)
  }
}

// Whether the index is read as fresh just when each of its symbols has a price within the limit.
spec fn Day.has_index_from(self, quotes: [Quote], index: Mix, max_age: Int) -> Bool {
  today = @date.day_number()
  (@index_opening is :fresh(_)) == is_index_priced(quotes, index, today - 1, max_age)
    and (@index_closing is :fresh(_)) == is_index_priced(quotes, index, today, max_age)
}
