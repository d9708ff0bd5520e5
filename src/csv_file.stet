// Reads a CSV file as a spreadsheet saves it, and collects the mistakes in its rows.
import csv
import unicode
import ./spelling

pub data Mistake { line: Size, message: Text }
pub data Mistakes { all: List<Mistake> }

// What's wrong with one row.
pub data BadRow { message: Text }

pub const joined_rows = BadRow { message: "a quote joins this row to the ones below it" }

pub type Row {
  pub readonly line: Size,
  columns: Map<Text, Size>,  // Each heading's position among the cells.
  cells: List<Text>,
  lines: List<Line>,
}

// One line of a row, cut at every separator, quoted or not.
pub data Line { cells: List<Text> }

fn Row.new(reader: csv.Reader, headings: [Text], separator: csv.Separator) -> Row {
  lines = lines_of(reader.row, separator)
  refuse_joined_rows(lines, whole_row: headings.size)
  if reader.row.size != headings.size {
    fail BadRow { message: "a row has a different number of cells than the header" }
  }

  var columns = Map<Text, Size>()
  for at, heading in headings { columns[heading] = at }
  Row { line: reader.line, columns, cells: reader.row, lines }
}

// The cell without the spaces around it, or "" if the file doesn't have that column.
pub fn Row.cell(self, column: Str) -> Str {
  at = @columns.get(column) else return ""
  unicode.trim(@cells[at])
}

// The lines that are as wide as a whole row, but for the one with this required column's cell.
pub fn Row.whole_lines_without(self, column: Str) -> List<Line> {
  at = @columns.get(column) else panic("the column is required")
  own = @cells[..at].sum(cell => cell.count("\n"))
  (@lines[..own] + @lines[own + 1..]).filter(line => line.cells.size >= @cells.size)
}

pub fn Row.name(self, column: Str) -> Text {
  if spelling.is_blank(@cell(column)) { fail BadRow { message: "{column} is blank" } }
  @cell(column)
}

// Separators are refused, since 1.500 is a fraction in English and over a thousand in Indonesian.
pub fn Row.number(self, column: Str) -> Size {
  digits = @cell(column)
  if not is_plain_digits(digits) {
    fail @bad_cell(column, "isn't a whole number in plain digits")
  }

  if digits.to_int() is some(number) and Size.of(number) is some(size) { return size }
  fail @bad_cell(column, "is too large")
}

fn is_plain_digits(text: Str) -> Bool {
  not text.is_empty() and text.bytes.all(byte => byte.is_digit())
}

pub fn Row.yes_or_no(self, column: Str) -> Bool {
  match @cell(column).lower_ascii() {
    "yes" => true
    "no" => false
    else => fail @bad_cell(column, "isn't yes or no")
  }
}

pub fn Row.bad_cell(self, column: Str, complaint: Str) -> BadRow {
  BadRow { message: "{column} \"{@cell(column)}\" {complaint}" }
}

// `headings` holds spelling keys.
pub data Header { line: Size, headings: List<Text>, lines: List<Line> }

// Passes each row to `read`. It carries on past a bad row, so that one run shows them all.
pub fn each_row(
  text: Str,
  required: [Str],
  optional: [Str],
  read: fn(Row) fails BadRow,
) -> ignorable Header {
  separator = find_separator(text, required)

  // A named_reader would stop at a short empty row, or at two extra columns with one heading.
  var reader = csv.reader(text, separator), mistakes = List<Mistake>()
  header = read_header(edit reader, separator, required, optional) catch e {
    mistake = match e {
      BadRow(bad) => Mistake { line: reader.line, message: bad.message }
      csv.ParseError(error) => bad_csv(error)
    }

    fail Mistakes { all: [mistake] }
  }

  {
    while next_filled_row(edit reader) {
      read(Row(reader, header.headings, separator)) catch bad {
        mistakes.push(Mistake { line: reader.line, message: bad.message })
      }
    }
  } catch csv.ParseError(error) {
    mistakes.push(bad_csv(error))
  }

  if not mistakes.is_empty() { fail Mistakes { all: mistakes } }
  header
}

fn bad_csv(error: csv.ParseError) -> Mistake {
  Mistake { line: error.line, message: "{error.kind.message()}" }
}

fn read_header(
  edit reader: csv.Reader,
  separator: csv.Separator,
  required: [Str],
  optional: [Str],
) -> Header {
  headings = read_headings(edit reader)
  lines = lines_of(reader.row, separator)
  refuse_joined_rows(lines, whole_row: max(headings.size, required.size))

  // A stray quote that's closed in an earlier column makes the header wider than any whole row.
  if seems_to_hold_a_row(lines, required.size)
      and not has_one_line_row(copy reader, headings.size) {
    fail joined_rows
  }

  check_header(headings, required, optional)
  Header { line: reader.line, headings, lines }
}

// The first line has room for the required headings and a stray quote. So has a later one, and like
// every row it has a number.
fn seems_to_hold_a_row(header: [Line], required: Size) -> Bool {
  header[0].cells.size > required and header[1..].any(line => {
    line.cells.size > required and line.cells.any(cell => is_plain_digits(unicode.trim(cell)))
  })
}

// Whether a row that's still to be read has this many cells, all on one line.
fn has_one_line_row(take reader: csv.Reader, width: Size) -> Bool {
  while (next_filled_row(edit reader) catch csv.ParseError(_) { false }) {
    if reader.row.size == width and not reader.row.any(cell => cell.has('\n')) { return true }
  }

  false
}

const separators: List<csv.Separator> = [',', ';', '\t', '|']

// The one that finds the most required headings. A guess from the rows is misled by their notes.
fn find_separator(text: Str, required: [Str]) -> csv.Separator {
  separators.max_by(separator => {
    var reader = csv.reader(text, separator)
    headings = read_headings(edit reader) catch csv.ParseError(_) { List<Text>() }
    required.count(column => headings.has(column))
  }) else panic("there are separators")
}

fn read_headings(edit reader: csv.Reader) -> List<Text> {
  if next_filled_row(edit reader) { reader.row.map(heading => spelling.key(heading)) } else { [] }
}

fn next_filled_row(edit reader: csv.Reader) -> Bool {
  while reader.next() {
    if not reader.row.all(cell => spelling.is_blank(cell)) { return true }
  }

  false
}

// Two stray quotes, such as ditto marks, make one valid cell of all the rows between them. Unlike
// with a cell that's meant to have several lines, each line is then at least as wide as a whole
// row.
fn refuse_joined_rows(lines: [Line], whole_row: Size) {
  if lines.count(line => line.cells.size >= whole_row) > 1 { fail joined_rows }
}

fn lines_of(cells: [Text], separator: csv.Separator) -> List<Line> {
  text = cells.join("{Char(separator)}")
  text.split('\n').map(line => Line { cells: line.split(separator).map(cell => "{cell}") })
}

fn check_header(headings: [Text], required: [Str], optional: [Str]) {
  missing = required.filter(column => not headings.any(heading => heading == column))
  if not missing.is_empty() {
    fail BadRow { message: "the header lacks {missing.join(", ")}" }
  }

  for column in required + optional {
    if headings.count(heading => heading == column) > 1 {
      fail BadRow { message: "the header repeats {column}" }
    }
  }
}
