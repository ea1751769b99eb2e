// What the portfolio is compared with: one symbol, or several in fixed percentages.
import decimal
import time { Date }

// In hundredths of a percent.
pub type Percentage = Int where 1 <= it <= whole
const whole = 10_000

// The symbols are in the owner's order. The name is what the report's heading calls them.
pub type Mix { pub readonly name: Text, pub readonly percentages: Map<Text, Percentage> }
  claim @percentages.values().sum() == 10_000

pub fn Mix.of_one(symbol: Str) -> Mix {
  claim every other: Text { result.percentages.has(other) == (other == symbol) }

  var percentages = Map<Text, Percentage>()
  percentages[symbol] = whole
  Mix { name: symbol, percentages }
}

// Reads text such as "STOCK=60,BOND=40". A symbol may itself have an =.
pub fn Mix.parse(text: Str) -> Mix? {
  var percentages = Map<Text, Percentage>()
  for part in text.split(',') {
    (symbol, some(number)) = part.cut_last('=') else return none
    if symbol.is_empty() or percentages.has(symbol) { return none }
    percentages[symbol] = try parse_percentage(number)
  }

  if percentages.values().sum() != whole { return none }
  names = percentages.map((symbol, percentage) => "{percentage_text(percentage)}% {symbol}")
  Mix { name: names.join(" + "), percentages }
}

fn parse_percentage(text: Str) -> Percentage? {
  if not text.bytes.all(byte => byte is '0'..='9' | '.') { return none }
  Percentage.of(try decimal.read_entered(text, 2))
}

fn percentage_text(percentage: Percentage) -> Text {
  decimal.text(percentage, 2).without_trailing_zeros()
}

// How often the calendar makes a mix due to be set to its percentages.
pub type Schedule = month | quarter | year | never

pub fn Schedule.falls_on(self, date: Date) -> Bool {
  date.day == 1 and match self {
    :month => true
    :quarter => date.month % 3 == 1
    :year => date.month == 1
    :never => false
  }
}
