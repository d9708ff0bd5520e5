// Writes a row of cells as one line of CSV. The csv library's writer also quotes a cell that starts
// with a byte-order mark, as a pasted name can, and the crews' sheet may quote no such cell.
import printf

// The line has no ending. Control characters are replaced, so that no cell can add a line.
pub fn of(cells: [Text]) -> Text {
  cells.map(cell => quoted_if_needed(printf.replace_control_chars(cell))).join(",")
}

fn quoted_if_needed(cell: Str) -> Text {
  if cell.has(',') or cell.has('"') { "\"" + cell.replace("\"", "\"\"") + "\"" } else { cell }
}
