// Reads a CSV file as a spreadsheet saves it, and collects the mistakes in its rows.
import csv
import unicode
import ./spelling
import ./stray_quotes { Shape }

pub data Mistake { line: Size, message: Text }
pub data Mistakes { all: List<Mistake> }

// What's wrong with one row.
pub data BadRow { message: Text }

const joined_rows = BadRow { message: "a quote joins this row to the ones below it" }

// The columns that are read, by their headings. `range` is the one that has a network's range.
pub data Columns { required: List<Text>, optional: List<Text> = [], range: Text? = none }

pub type Header {
  line: Size,
  shape: Shape,
  positions: Map<Text, Size>,  // Where each column that's read is among the cells.
  hides_a_network: Bool,       // This is only reported if the file has no other mistake.
}

pub fn Header.has(self, column: Str) -> Bool { @positions.has(column) }

pub type Row { pub readonly line: Size, header: read Header, cells: [Text] }

fn Row.new(reader: csv.Reader, header: Header) -> Row {
  if stray_quotes.sign_in_row(reader.row, header.shape) is not none { fail joined_rows }
  if reader.row.size != header.shape.width {
    fail BadRow { message: "a row has a different number of cells than the header" }
  }

  Row { line: reader.line, header, cells: reader.row }
}

// The cell without the spaces around it, or "" if its column is missing or isn't one that's read.
pub fn Row.cell(self, column: Str) -> Str {
  at = @header.positions.get(column) else return ""
  unicode.trim(@cells[at])
}

pub fn Row.name(self, column: Str) -> Text {
  if spelling.is_blank(@cell(column)) { fail BadRow { message: "{column} is blank" } }
  @cell(column)
}

// Separators are refused, since 1.500 is a fraction in English and over a thousand in Indonesian.
pub fn Row.number(self, column: Str) -> Size {
  digits = @cell(column)
  if not spelling.is_plain_digits(digits) {
    fail @bad_cell(column, "isn't a whole number in plain digits")
  }

  if digits.to_int() is some(number) and Size.of(number) is some(size) { return size }
  fail @bad_cell(column, "is too large")
}

pub fn Row.yes_or_no(self, column: Str) -> Bool {
  match @cell(column).lower_ascii() {
    "yes" => true
    "no" => false
    else => fail @bad_cell(column, "isn't yes or no")
  }
}

pub fn Row.bad_cell(self, column: Str, complaint: Str) -> BadRow {
  BadRow { message: "{column} \"{@cell(column)}\" {complaint}" }
}

// Passes each row to `read`. It carries on past a bad row, so that one run shows them all.
pub fn each_row(text: Str, columns: Columns, read: fn(Row) fails BadRow) -> ignorable Header {
  separator = find_separator(text, columns.required)

  // A named_reader would stop at a short empty row, or at two extra columns with one heading.
  var reader = csv.reader(text, separator), mistakes = List<Mistake>()
  header = read_header(edit reader, separator, columns) catch e {
    mistake = match e {
      BadRow(bad) => bad.on_line(reader.line)
      csv.ParseError(error) => bad_csv(error)
    }

    fail Mistakes { all: [mistake] }
  }

  {
    while next_filled_row(edit reader) {
      read(Row(reader, header)) catch bad { mistakes.push(bad.on_line(reader.line)) }
    }
  } catch csv.ParseError(error) {
    mistakes.push(bad_csv(error))
  }

  if header.hides_a_network and mistakes.is_empty() {
    mistakes.push(joined_rows.on_line(header.line))
  }

  if not mistakes.is_empty() { fail Mistakes { all: mistakes } }
  header
}

fn BadRow.on_line(self, line: Size) -> Mistake { Mistake { line, message: @message } }

fn bad_csv(error: csv.ParseError) -> Mistake {
  Mistake { line: error.line, message: "{error.kind.message()}" }
}

fn read_header(edit reader: csv.Reader, separator: csv.Separator, columns: Columns) -> Header {
  headings = read_headings(edit reader)
  range_column = headings.find_where(heading => columns.range == heading)
  shape = Shape { separator, width: headings.size, range_column }
  sign = stray_quotes.sign_in_header(reader, shape, columns.required.size)
  if sign == :wide_lines { fail joined_rows }

  positions = find_columns(headings, columns)
  Header { line: reader.line, shape, positions, hides_a_network: sign == :hidden_network }
}

const separators: List<csv.Separator> = [',', ';', '\t', '|']

// The one that finds the most required headings. A guess from the rows is misled by their notes.
fn find_separator(text: Str, required: [Text]) -> csv.Separator {
  separators.max_by(separator => {
    var reader = csv.reader(text, separator)
    headings = read_headings(edit reader) catch csv.ParseError(_) { List<Text>() }
    required.count(column => headings.has(column))
  }) else panic("there are separators")
}

fn read_headings(edit reader: csv.Reader) -> List<Text> {
  if next_filled_row(edit reader) { reader.row.map(heading => spelling.key(heading)) } else { [] }
}

fn next_filled_row(edit reader: csv.Reader) -> Bool {
  while reader.next() {
    if not reader.row.all(cell => spelling.is_blank(cell)) { return true }
  }

  false
}

fn find_columns(headings: [Text], columns: Columns) -> Map<Text, Size> {
  missing = columns.required.filter(column => not headings.has(column))
  if not missing.is_empty() {
    fail BadRow { message: "the header lacks {missing.join(", ")}" }
  }

  var positions = Map<Text, Size>()
  for column in columns.required + columns.optional {
    if headings.count(heading => heading == column) > 1 {
      fail BadRow { message: "the header repeats {column}" }
    }

    if headings.find(column) is some(at) { positions[column] = at }
  }

  positions
}
