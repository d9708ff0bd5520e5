// Writes a row of cells as one line of CSV. The csv library's writer also quotes a cell that starts
// with a byte-order mark, as a pasted name can, and the crews' sheet may quote no such cell.
import printf

part proofs/csv_line

// The line has no ending. Control characters are replaced, so that no cell can add a line.
pub fn of(cells: [Text]) -> Text {
  require not cells.is_empty()
  claim reads_as(result, cells.map(cell => printf.replace_control_chars(cell).bytes))

  printable = cells.map(cell => printf.replace_control_chars(cell))
  proof row_reads_back(printable.map(cell => cell.bytes))
  printable.map(cell => quoted_if_needed(cell)).join(",")
}

fn quoted_if_needed(cell: Str) -> Text {
  claim result == written(cell)

  if cell.has(',') or cell.has('"') { "\"" + cell.replace("\"", "\"\"") + "\"" } else { cell }
}
