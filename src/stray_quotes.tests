// These tests read whole files, since what matters is that no row of one vanishes.
import random
import ./inventory { read_islands, read_networks }
import ./sample_files { FileKind, header, mistakes_in, two_islands }

fn joined_at(line: Int) -> List<Text> { ["{line}: a quote joins this row to the ones below it"] }

// A file's required headings, and a row for them.
fn required_cells(kind: FileKind) -> List<List<Text>> {
  match kind {
    :islands => [["island", "travel_cost"], ["Jawa", "0"]]
    :networks => [
      ["island", "branch", "network", "range", "devices", "fixed"],
      ["Jawa", "Solo", "lan", "10.0.0.0/24", "5", "no"],
    ]
  }
}

test "ditto marks don't make one row of two" {
  text = header + """
    Jawa,Solo,a,10.0.0.0/24,5,no,
    Jawa,",b,10.0.1.0/24,5,no,
    Jawa,",c,10.0.2.0/24,5,no,
    Flores,Ende,a,10.0.1.0/24,5,no,
    """
  expect mistakes_in(:networks, text) == joined_at(3)
}

test "a row that stops short at a stray quote doesn't take in the whole row below it" {
  text = """
    {header.trim()},notes,contact
    Jawa,Solo,a,10.1.1.0/24,5,no,core,"old router
    Flores,Ende,a,10.1.1.0/24,5,no,core,rack 19",Budi
    """
  expect mistakes_in(:networks, text) == joined_at(2)
}

test "a row that hides a network is refused for its number of cells first, and for a bad cell last" {
  hiding = "Jawa,,\"a\nFlores,Ende,a,10.0.0.0/8,1,no,\nb\",10.0.0.0/8,1,no,"
  expect mistakes_in(:networks, "{header}{hiding},extra\n")
    == ["2: a row has a different number of cells than the header"]
  expect mistakes_in(:networks, "{header}{hiding}\n") == joined_at(2)
}

test "a quote in the header doesn't take in the rows, though a heading may have two lines" {
  expect mistakes_in(:networks, "{header.trim()},\"note\nJawa,Solo\",a,10.0.0.0/8,1,no,core,new\n")
    == joined_at(1)
  expect read_islands("island,\"ferry\nor plane\",travel_cost\nJawa,,0\nFlores,,9000000\n")
    == two_islands()
}

test "a header that its stray quote has made wider than every row doesn't take one in" {
  text = """
    {header.trim()},"notes, if any
    Jawa,Solo,a,10.0.1.0/24,5,no,core",
    Jawa,Solo,b,10.0.2.0/24,5,no,core,"old
    Flores,Ende,a,10.0.2.0/24,5,no,core",
    """
  expect mistakes_in(:networks, text) == joined_at(1)
}

test "a header that has taken in rows is refused, wherever its quote closes" {
  kind = each(FileKind.all)
  var rows = required_cells(kind)
  rows.grow_by(each(0..3), rows[1])
  for edit row in rows { row += ["ferry", "notes"] }

  width = rows[0].size
  rows[0][width - each(1, 2)].insert(0, each("\"", "\"bus, "))
  rows[each(1..rows.size)][each(0..width)].add("\"")
  expect mistakes_in(kind, rows.map(row => row.join(",")).join(each("\n", "\r\n"))) == joined_at(1)
}

test "a header that has taken in a row is refused, even if stray quotes widen the others too" {
  text = "island,travel_cost,\"note\nJawa\",0,a\nBali,900,\"b\nFlores\",9000,c\n"
  expect mistakes_in(:islands, text) == joined_at(1)
}

test "a header that hides a network is only reported if the file has no other mistake" {
  hiding = "{header.trim()},\"notes\nFlores,10.0.0.0/8,no\"\n"
  expect mistakes_in(:networks, "\n{hiding}Jawa,Solo,a,10.0.0.0/8,1,no,,\n") == joined_at(2)
  expect mistakes_in(:networks, "{hiding}Jawa,,a,10.0.0.0/8,1,no,,\n") == ["3: branch is blank"]
  expect mistakes_in(:networks, "fixed,{hiding}") == ["1: the header repeats fixed"]
}

test "an honest cell may have several lines, and many commas" {
  address = "\"Jl. Slamet Riyadi 1, RT 1, RW 2,\nKauman, Pasar Kliwon, Solo, Jawa Tengah\n57112\""
  text = "{header.trim()},address\nJawa,Solo,\"a,b\",10.0.0.0/8,1,no,\"core,\natm\",{address}\n"
  expect read_networks(text, two_islands()).networks().map(each => each.zones) == [[0, 1]]
}

test "a heading of two lines may have such a cell in every row below it" {
  text = "island,travel_cost,\"ferry\nport\",province,notes\nJawa,0,\"Merak\nBanten\",b,c\n"
  expect read_islands(text) == two_islands()[..1]
}

// How a generated file is put together.
data Style { separator: Text, ending: Text, ends_last_line: Bool }

fn drawn_style(edit rng: random.Rng) -> Style {
  Style {
    separator: [",", ";", "\t", "|"][rng.below(4)],
    ending: if rng.chance(0.5) { "\n" } else { "\r\n" },
    ends_last_line: rng.chance(0.5),
  }
}

// No quote is added or escaped, as in a file that's typed by hand.
fn Style.line_of(self, cells: [Text]) -> Text { cells.join(@separator) }

fn Style.file_of(self, rows: [List<Text>]) -> Text {
  text = rows.map(row => @line_of(row)).join(@ending)
  if @ends_last_line { text + @ending } else { text }
}

test "wherever stray quotes fall, every row's network is read or the file is refused" (seed: u32) {
  var rng = random.new(seed)
  style = drawn_style(edit rng)
  for _ in 0..50 {
    var rows = List<List<Text>>.filled_by(5, at => {
      ["old", "Jawa", "Solo", "lan {at}", "10.0.{at}.0/24", "5", "no", "core", "by bus"]
    })

    rows.insert(0, "status,{header.trim()},note".split(',').map(heading => "{heading}"))

    // The quotes come in pairs, mostly in one column, since others are seldom valid CSV.
    for _ in 0..rng.between(1, 2) {
      opened = rng.below(9)
      closed = if rng.chance(0.8) { opened } else { rng.below(9) }
      rows[rng.below(6)][opened].insert(0, "\"")
      rows[rng.below(6)][closed].add("\"")
    }

    text = style.file_of(rows)
    found = read_networks(text, two_islands()) catch _ { continue }
    expect found.networks().map(each => each.range) == List.filled_by(5, at => "10.0.{at}.0/24")
  }
}

// Types a run of ditto marks into some rows, or a quote that's only closed in a later row's note.
fn add_stray_quotes(edit rows: List<List<Text>>, separator: Str, edit rng: random.Rng) {
  first = rng.between(1, rows.size - 2)
  last = rng.between(first + 1, rows.size - 1)
  column = rng.below(rows[0].size)
  if rng.chance(0.5) {
    end = rng.between(column + 1, rows[0].size)
    for edit row in rows[first..last + 1] {
      for at in column..end { row[at] = "\"" }
    }
  } else {
    rows[first][column].insert(0, "\"" + "old{separator} ".repeat(rng.below(3)))
    rows[last][column].add("{separator} rack".repeat(rng.below(3)) + "\"")
  }
}

test "whatever the notes and ditto marks, every network is read or the file is refused" (
  seed: u32,
) {
  var rng = random.new(seed)
  style = drawn_style(edit rng)
  for _ in 0..50 {
    ranges = List<Text>.filled_by(rng.between(2, 4), at => "10.0.{at}.0/24")
    var rows: List<List<Text>> = [header.trim().split(',').map(heading => "{heading}")]
    for at, range in ranges {
      rows.push(["Jawa", "Solo", "lan {at}", range, "5", "no", "core"])
    }

    for _ in 0..rng.below(7) {
      column = if rng.chance(0.7) { rows[0].size } else { rng.below(rows[0].size) }
      for edit row in rows { row.insert(column, "note") }
    }

    for _ in 0..rng.between(1, 2) { add_stray_quotes(edit rows, style.separator, edit rng) }
    text = style.file_of(rows)
    found = read_networks(text, two_islands()) catch _ { continue }
    expect found.networks().map(each => each.range) == ranges.filter(range => text.contains(range))
  }
}

test "wherever a quote opens and closes, a whole row inside it gets the file refused" (seed: u32) {
  var rng = random.new(seed)
  style = drawn_style(edit rng)
  for range in ["10.0.0.0/24", " 10.0.1.0/255.255.255.0", "fd00::/64", "10.0.1.1/24"] {
    var rows = required_cells(:networks)
    rows.push(["Flores", "Ende", "lan", range, "5", if rng.chance(0.5) { "no" } else { "Yes " }])
    notes = rng.between(1, 4)
    for note in 0..notes {
      column = rng.below(rows[0].size + 1)
      for edit row in rows { row.insert(column, "note {note}") }
    }

    // The header or Solo's row takes in Ende's. What's left of it on each side may be of any width.
    column = rows[0].find("note {rng.below(notes)}") else panic("each note has a heading")
    taken_in = style.line_of(rows.remove(2))
    line = rng.between(1, 2)
    rows[line - 1][column] = "\"old{style.ending}{taken_in}{style.ending}rack 19\""
    expect mistakes_in(:networks, style.file_of(rows)) == joined_at(line)
  }
}

// A quoted cell of up to three lines, each with up to `most` separators.
fn drawn_note(separator: Str, most: Int, edit rng: random.Rng) -> Text {
  lines = List.filled_by(rng.between(1, 3), _ => "a" + "{separator}7".repeat(rng.below(most + 1)))
  "\"{lines.join("\n")}\""
}

fn has_two_whole_lines(row: Str, separator: Str, width: Int) -> Bool {
  row.lines().count(line => line.count(separator) + 1 >= width) >= 2
}

test "honest notes are refused just if two lines each have as many cells as the header" (
  seed: u32,
) {
  var rng = random.new(seed)
  style = drawn_style(edit rng)
  for _ in 0..20 {
    kind = FileKind.all[rng.below(2)]
    var rows = required_cells(kind)
    for _ in 0..rng.between(1, 3) {
      column = rng.below(rows[0].size + 1)
      rows[0].insert(column, "note")
      rows[1].insert(column, drawn_note(style.separator, most: rows[0].size, edit rng))
    }

    is_refused = has_two_whole_lines(style.line_of(rows[1]), style.separator, rows[0].size)
    expect mistakes_in(kind, style.file_of(rows)) == if is_refused { joined_at(2) } else { [] }
  }
}

test "honest headings are refused just if two lines each have as many cells as the header" (
  seed: u32,
) {
  var rng = random.new(seed)
  style = drawn_style(edit rng)
  for _ in 0..20 {
    kind = FileKind.all[rng.below(2)]
    var rows = required_cells(kind)
    for _ in 0..rng.between(1, 9) {
      column = if rng.chance(0.7) { rows[0].size } else { rng.below(rows[0].size) }
      heading: Text = if rng.chance(0.3) {
        drawn_note(style.separator, most: 3, edit rng)
      } else {
        "2026"
      }

      rows[0].insert(column, heading)
      rows[1].insert(column, "x")
    }

    is_refused = has_two_whole_lines(style.line_of(rows[0]), style.separator, rows[0].size)
    expect mistakes_in(kind, style.file_of(rows)) == if is_refused { joined_at(1) } else { [] }
  }
}
