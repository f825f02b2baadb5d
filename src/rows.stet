// Reads a CSV file by its column names.
import csv
import unicode

pub data BadLine { line: Int, problem: Text }

pub type Row { reader: read csv.Reader }

pub fn each_row(text: Str, required_columns: [Str], handle: fn(Row) fails BadLine) {
  read_rows(text, required_columns, handle) catch csv.ParseError(e) {
    fail BadLine { line: e.line, problem: "{e.kind.message()}" }
  }
}

fn read_rows(text: Str, required_columns: [Str], handle: fn(Row) fails BadLine) {
  var reader = csv.named_reader(text, csv.guess_separator(text))
  reader.rename_columns(column => column.trim().lower_ascii())
  for column in required_columns {
    if not reader.names.has(column) {
      fail BadLine { line: 1, problem: "there's no column \"{column}\"" }
    }
  }

  while reader.next() { handle(Row { reader }) }
}

pub fn Row.line(self) -> Int { @reader.line }

pub fn Row.has_column(self, column: Str) -> Bool { @reader.names.has(column) }

pub fn Row.has(self, column: Str) -> Bool {
  @reader.get(column) is some(text) and not text.is_blank()
}

pub fn Row.cell(self, column: Str) -> Str {
  unicode.trim(@reader.get(column) else panic("the header has every required column"))
}

pub fn Row.name(self, column: Str) -> Text {
  text = @printable(column)
  if text.is_empty() { fail @bad_cell(column, "is blank") }
  text
}

pub fn Row.printable(self, column: Str) -> Text {
  text = @cell(column)
  for char in text.chars {
    if char.is_unsafe_to_print() { fail @bad_cell(column, "has a control character") }
  }

  text
}

pub fn Row.number(self, column: Str) -> u64 {
  @cell(column).to_u64() else fail @bad_cell(column, "must be a whole number from 0 to 2^64 - 1")
}

pub fn Row.bad_cell(self, column: Str, problem: Str) -> BadLine {
  BadLine { line: @reader.line, problem: "\"{column}\" {problem}" }
}
