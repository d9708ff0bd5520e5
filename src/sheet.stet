// Reads a CSV file as a spreadsheet saves it, and collects the mistakes in its rows.
import csv
import unicode
import ./spelling

pub data Mistake { line: Size, message: Text }
pub data Mistakes { all: List<Mistake> }

// What's wrong with one row.
pub data BadRow { message: Text }

pub type Row { pub readonly line: Size, cells: Map<Text, Text> }

fn Row.new(line: Size, headings: [Text], values: [Text]) -> Row {
  if values.size != headings.size {
    fail BadRow { message: "a row has a different number of cells than the header" }
  }

  var cells = Map<Text, Text>()
  for at, heading in headings { cells[heading] = values[at] }
  Row { line, cells }
}

// The cell without the spaces around it, or "" if the file doesn't have that column.
pub fn Row.cell(self, column: Str) -> Str { unicode.trim(@cells.get(column) else "") }

pub fn Row.name(self, column: Str) -> Text {
  if spelling.is_blank(@cell(column)) { fail BadRow { message: "{column} is blank" } }
  @cell(column)
}

// Separators are refused, since 1.500 is a fraction in English and over a thousand in Indonesian.
pub fn Row.number(self, column: Str) -> Size {
  digits = @cell(column)
  if digits.is_empty() or not digits.bytes.all(byte => byte.is_digit()) {
    fail @bad_cell(column, "isn't a whole number in plain digits")
  }

  if digits.to_int() is some(number) and Size.of(number) is some(size) { return size }
  fail @bad_cell(column, "is too large")
}

pub fn Row.yes_or_no(self, column: Str) -> Bool {
  match @cell(column).lower_ascii() {
    "yes" => true
    "no" => false
    else => fail @bad_cell(column, "isn't yes or no")
  }
}

pub fn Row.bad_cell(self, column: Str, complaint: Str) -> BadRow {
  BadRow { message: "{column} \"{@cell(column)}\" {complaint}" }
}

// Passes each row to `read`. It carries on past a bad row, so that one run shows them all.
// Returns the spelling keys of the file's headings.
pub fn each_row(
  text: Str,
  required: [Str],
  optional: [Str],
  read: fn(Row) fails BadRow,
) -> ignorable List<Text> {
  separator = find_separator(text, required)
  var headings = List<Text>(), mistakes = List<Mistake>()
  {
    // A named_reader would stop at a short empty row, or at two extra columns with one heading.
    var reader = csv.reader(text, separator)
    headings = read_headings(edit reader)
    {
      // If the header has taken in rows, its first line has the required headings and one more.
      widths = line_widths(reader.row, separator)
      refuse_joined_rows(widths, whole_row: max(widths[0], required.size + 1))
      check_header(headings, required, optional)
    } catch bad {
      fail Mistakes { all: [Mistake { line: reader.line, message: bad.message }] }
    }

    while next_filled_row(edit reader) {
      {
        refuse_joined_rows(line_widths(reader.row, separator), whole_row: headings.size)
        read(Row(reader.line, headings, reader.row))
      } catch bad {
        mistakes.push(Mistake { line: reader.line, message: bad.message })
      }
    }
  } catch csv.ParseError(e) {
    mistakes.push(Mistake { line: e.line, message: "{e.kind.message()}" })
  }

  if not mistakes.is_empty() { fail Mistakes { all: mistakes } }
  headings
}

const separators: List<csv.Separator> = [',', ';', '\t', '|']

// The one that finds the most required headings. A guess from the rows is misled by their notes.
fn find_separator(text: Str, required: [Str]) -> csv.Separator {
  separators.max_by(separator => {
    var reader = csv.reader(text, separator)
    headings = read_headings(edit reader) catch csv.ParseError(_) { List<Text>() }
    required.count(column => headings.has(column))
  }) else panic("there are separators")
}

fn read_headings(edit reader: csv.Reader) -> List<Text> {
  if next_filled_row(edit reader) { reader.row.map(heading => spelling.key(heading)) } else { [] }
}

fn next_filled_row(edit reader: csv.Reader) -> Bool {
  while reader.next() {
    if not reader.row.all(cell => spelling.is_blank(cell)) { return true }
  }

  false
}

// Two stray quotes, such as ditto marks, make one valid cell of all the rows between them. Unlike
// with a cell that's meant to have several lines, each line is then at least as wide as a whole
// row.
fn refuse_joined_rows(widths: [Size], whole_row: Size) {
  if widths.count(width => width >= whole_row) > 1 {
    fail BadRow { message: "a quote joins this row to the ones below it" }
  }
}

// How many cells each of the row's lines has, counting every separator, quoted or not.
fn line_widths(cells: [Text], separator: csv.Separator) -> List<Size> {
  cells.join("{Char(separator)}").split('\n').map(line => line.split(separator).list().size)
}

fn check_header(headings: [Text], required: [Str], optional: [Str]) {
  missing = required.filter(column => not headings.any(heading => heading == column))
  if not missing.is_empty() {
    fail BadRow { message: "the header lacks {missing.join(", ")}" }
  }

  for column in required + optional {
    if headings.count(heading => heading == column) > 1 {
      fail BadRow { message: "the header repeats {column}" }
    }
  }
}
