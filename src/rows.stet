// What the two CSV files have in common: a header, dated rows, and mistakes that name their line.
import csv
import decimal
import time { Date }
import ./amounts

// Something that's wrong in a file. It has no line if it's about the file as a whole.
pub data Mistake { line: Int?, message: Text }

pub type Row { reader: read csv.Reader }

// Columns are found by name, in any order or case, and those that nobody asks for are ignored. So
// the `optional` one is matched loosely, since nothing would say that it had been missed.
pub fn each_row(text: Str, required: [Str], optional: Str, handle: fn(Row) fails Mistake) {
  {
    var reader = csv.named_reader(text, ',')
    reader.rename_columns(heading => {
      name = heading.trim().lower_ascii()
      if stem(name) == stem(optional) { optional } else { name }
    })

    for column in required {
      if not reader.names.any(name => name == column) {
        fail Mistake { line: none, message: "the header has no column named {column}" }
      }
    }

    while reader.next() {
      if not reader.row.all(cell => cell.is_blank()) { handle(Row { reader }) }
    }
  } catch csv.ParseError(e) {
    fail Mistake { line: e.line, message: "{e.kind.message()}" }
  }
}

fn stem(name: Str) -> Text {
  name.replace(" ", "").replace("-", "").replace("_", "").trim_suffix("s")
}

pub fn Row.line(self) -> Int { @reader.line }
pub fn Row.mistake(self, message: Str) -> Mistake { Mistake { line: @line(), message } }

// A column that the file leaves out counts as empty.
pub fn Row.cell(self, column: Str) -> Str { (@reader.get(column) else "").trim() }

pub fn Row.bad_cell(self, column: Str, expected: Str) -> Mistake {
  cell = @cell(column)
  found = if cell.is_empty() { "is empty" } else { "is \"{cell}\"" }
  @mistake("{column} {found}, but should be {expected}")
}

pub fn Row.date(self) -> Date {
  Date.parse(@cell("date")) else fail @bad_cell("date", "a date such as 2026-01-31")
}

pub fn Row.symbol(self) -> Text {
  symbol = @cell("symbol")
  if symbol.is_empty() { fail @bad_cell("symbol", "a security's symbol") }
  symbol
}

// Reads a number of shares or a price.
pub fn Row.steps(self, column: Str) -> Int? { decimal.read(@cell(column), amounts.places) }
