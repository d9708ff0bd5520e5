// Reads a CSV file as a spreadsheet saves it, and collects the mistakes in its rows.
import csv
import unicode

pub data Mistake { line: Size, message: Text }
pub data Mistakes { all: List<Mistake> }

// What's wrong with one row.
pub data BadRow { message: Text }

pub type Row { pub readonly line: Size, cells: Map<Text, Text> }

// The cell without the spaces around it, or "" if the file doesn't have that column.
pub fn Row.cell(self, column: Str) -> Str { unicode.trim(@cells.get(column) else "") }

pub fn Row.name(self, column: Str) -> Text {
  if @cell(column).is_empty() { fail BadRow { message: "{column} is blank" } }
  @cell(column)
}

// Separators are refused, since 1.500 is a fraction in English and over a thousand in Indonesian.
pub fn Row.number(self, column: Str) -> Size {
  digits = @cell(column)
  if digits.is_empty() or not digits.bytes.all(byte => byte.is_digit()) {
    fail @bad_cell(column, "isn't a whole number in plain digits")
  }

  if digits.to_int() is some(number) and Size.of(number) is some(size) { return size }
  fail @bad_cell(column, "is too large")
}

pub fn Row.yes_or_no(self, column: Str) -> Bool {
  match @cell(column).lower_ascii() {
    "yes" => true
    "no" => false
    else => fail @bad_cell(column, "isn't yes or no")
  }
}

pub fn Row.bad_cell(self, column: Str, complaint: Str) -> BadRow {
  BadRow { message: "{column} \"{@cell(column)}\" {complaint}" }
}

// Passes each row to `read`. It carries on past a bad row, so that one run shows them all.
pub fn each_row(text: Str, required_columns: [Str], read: fn(Row) fails BadRow) {
  var mistakes = List<Mistake>()
  {
    var reader = csv.named_reader(text, csv.guess_separator(text))
    reader.rename_columns(name => unicode.name_key(name))
    missing = required_columns.filter(column => not reader.names.any(name => name == column))
    if not missing.is_empty() {
      fail Mistakes { all: [Mistake { line: 1, message: "the header lacks {missing.join(", ")}" }] }
    }

    while reader.next() {
      if reader.row.all(cell => cell.is_blank()) { continue }
      var cells = Map<Text, Text>()
      for at, name in reader.names { cells[name] = reader.row[at] }
      read(Row { line: reader.line, cells }) catch bad {
        mistakes.push(Mistake { line: reader.line, message: bad.message })
      }
    }
  } catch csv.ParseError(e) {
    mistakes.push(Mistake { line: e.line, message: "{e.kind.message()}" })
  }

  if not mistakes.is_empty() { fail Mistakes { all: mistakes } }
}
