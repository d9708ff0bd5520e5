// A strict reader of one line of CSV, and the proof that it gets back the cells that were written.
part of csv_line

// After a quote in a quoted cell, the next byte tells a doubled quote from the cell's end.
type Place = cell_start | bare_cell | quoted_cell | after_quote | broken

spec data Reader { done: List<List<u8>>, cell: List<u8>, place: Place }

spec fn Reader.read_byte(self, byte: u8) -> Reader {
  if @place is :broken or byte is '\n' | '\r' { return Reader { ..self, place: :broken } }
  if byte == '"' {
    return match @place {
      :cell_start => Reader { ..self, place: :quoted_cell }
      :quoted_cell => Reader { ..self, place: :after_quote }
      :after_quote => @adding([byte], :quoted_cell)
      else => Reader { ..self, place: :broken }
    }
  }

  if @place is :quoted_cell { return @adding([byte], :quoted_cell) }
  if byte == ',' { return after_cells(@done + [@cell]) }
  @adding([byte], if @place is :after_quote { :broken } else { :bare_cell })
}

spec fn Reader.adding(self, bytes: [u8], place: Place) -> Reader {
  Reader { done: @done, cell: @cell + bytes, place }
}

spec fn after_cells(done: [[u8]]) -> Reader { Reader { done, cell: [], place: :cell_start } }

spec fn Reader.read(self, bytes: [u8]) -> Reader {
  last = bytes.last() else return self
  @read(bytes[..bytes.size - 1]).read_byte(last)
}

spec fn Reader.has_read(self, cells: [[u8]]) -> Bool {
  @place is :cell_start | :bare_cell | :after_quote and @done + [@cell] == cells
}

// It's one well-formed line, and has just these cells.
spec fn reads_as(line: [u8], cells: [[u8]]) -> Bool { after_cells([]).read(line).has_read(cells) }

spec fn written(cell: [u8]) -> [u8] {
  if cell.has(',') or cell.has('"') { "\"" + cell.replace("\"", "\"\"") + "\"" } else { cell }
}

spec fn is_one_line(cell: [u8]) -> Bool {
  every byte in cell { byte != '\n' and byte != '\r' }
}

proof fn reads_in_turn(reader: Reader, first: [u8], second: [u8]) {
  claim reader.read(first + second) == reader.read(first).read(second)

  if second.size > 0 { reads_in_turn(reader, first, second[..second.size - 1]) }
}

proof fn bare_text_is_kept(done: [[u8]], text: [u8]) {
  require is_one_line(text), not text.has(','), not text.has('"')
  claim after_cells(done).read(text)
    == Reader { done, cell: text, place: if text.size == 0 { :cell_start } else { :bare_cell } }

  if text.size > 0 { bare_text_is_kept(done, text[..text.size - 1]) }
}

proof fn quoted_text_is_kept(reader: Reader, text: [u8]) {
  require reader.place is :quoted_cell, is_one_line(text), not text.has('"')
  claim reader.read(text) == reader.adding(text, :quoted_cell)

  if text.size > 0 { quoted_text_is_kept(reader, text[..text.size - 1]) }
}

proof fn doubled_quotes_are_undone(reader: Reader, text: [u8]) {
  decreases text.size
  require reader.place is :quoted_cell, is_one_line(text)
  claim reader.read(text.replace("\"", "\"\"")) == reader.adding(text, :quoted_cell)

  if text.find_bytes("\"") is some(at) {
    before = text[..at]
    after = text[at + 1..]
    quoted_text_is_kept(reader, before)
    prove reader.read(before + "\"\"") == reader.adding(before + "\"", :quoted_cell)
    reads_in_turn(reader, before + "\"\"", after.replace("\"", "\"\""))
    doubled_quotes_are_undone(reader.adding(before + "\"", :quoted_cell), after)
    prove text == before + "\"" + after
  } else {
    quoted_text_is_kept(reader, text)
  }
}

proof fn cell_reads_back(done: [[u8]], cell: [u8]) {
  require is_one_line(cell)
  claim after_cells(done).read(written(cell)).has_read(done + [cell])

  if cell.has(',') or cell.has('"') {
    inside = cell.replace("\"", "\"\"")
    reads_in_turn(after_cells(done), "\"", inside)
    doubled_quotes_are_undone(after_cells(done).read("\""), cell)
  } else {
    bare_text_is_kept(done, cell)
  }
}

proof fn row_reads_back(cells: [[u8]]) {
  require cells.size > 0, every cell in cells { is_one_line(cell) }
  claim reads_as(cells.map(cell => written(cell)).join(","), cells)

  earlier = cells[..cells.size - 1]
  last = cells[cells.size - 1]
  cell_reads_back(earlier, last)
  if earlier.size > 0 {
    start = earlier.map(cell => written(cell)).join(",")
    row_reads_back(earlier)
    reads_in_turn(after_cells([]), start + ",", written(last))
  }
}
