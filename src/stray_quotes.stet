// Two stray quotes, such as ditto marks, make one valid cell of all the rows between them, and
// those rows vanish. This is the whole rule for telling that from a cell that's meant to have
// several lines.
import csv
import unicode
import ./address_range
import ./spelling

pub type Sign =
  | wide_lines      // More than one line has enough cells to be a row.
  | hidden_network  // A line that shouldn't have a range and a yes or no has both.

// What a file's header says that each row looks like. Only a file with a `range_column` is searched
// for hidden networks. A lost island needs no such search, since its networks are then refused.
pub data Shape { separator: csv.Separator, width: Size, range_column: Size? }

// One line of a row, cut at every separator, quoted or not.
data Line { cells: List<Text> }

pub fn sign_in_row(cells: [Text], shape: Shape) -> Sign? {
  lines = lines_of(cells, shape.separator)
  if has_two_wide_lines(lines, shape.width) { return :wide_lines }

  // In a row of another width we can't tell which range is its own, and it's refused anyway.
  if cells.size != shape.width { return none }
  own = cells[..try shape.range_column].sum(cell => cell.count("\n"))
  for at, line in lines {
    if at != own and line.cells.size >= shape.width and reads_as_network(line) {
      return :hidden_network
    }
  }

  none
}

// `reader` is at the header, and `required` is how many headings the file must have.
pub fn sign_in_header(reader: csv.Reader, shape: Shape, required: Size) -> Sign? {
  lines = lines_of(reader.row, shape.separator)
  if has_two_wide_lines(lines, max(shape.width, required)) { return :wide_lines }

  // A stray quote that's closed in an earlier column makes the header wider than any whole row.
  if seems_to_hold_a_row(lines, required) and not has_one_line_row(copy reader, shape.width) {
    return :wide_lines
  }

  if shape.range_column is not none and lines.any(reads_as_network) { return :hidden_network }
  none
}

fn lines_of(cells: [Text], separator: csv.Separator) -> List<Line> {
  text = cells.join("{Char(separator)}")
  text.split('\n').map(line => Line { cells: line.split(separator).map(cell => "{cell}") })
}

fn has_two_wide_lines(lines: [Line], width: Size) -> Bool {
  lines.count(line => line.cells.size >= width) > 1
}

// Counting cells misses a row that quotes have joined to a shorter one, but this gives it away.
fn reads_as_network(line: Line) -> Bool {
  cells = line.cells.map(cell => spelling.key(cell))
  cells.any(cell => cell is "yes" | "no")
    and cells.any(cell => address_range.is_written_as_range(cell))
}

// The first line has room for the required headings and a stray quote. So has a later one, and like
// every row it has a number.
fn seems_to_hold_a_row(header: [Line], required: Size) -> Bool {
  header[0].cells.size > required and header[1..].any(line => {
    line.cells.size > required
      and line.cells.any(cell => spelling.is_plain_digits(unicode.trim(cell)))
  })
}

// Whether a row that's still to be read, and isn't empty, has this many cells, all on one line.
fn has_one_line_row(take reader: csv.Reader, width: Size) -> Bool {
  while (reader.next() catch csv.ParseError(_) { false }) {
    if reader.row.all(cell => spelling.is_blank(cell)) { continue }
    if reader.row.size == width and not reader.row.any(cell => cell.has('\n')) { return true }
  }

  false
}
