import random
import ./bank { Island }
import ./inventory { read_islands }
import ./sample_files { header, mistakes_in, two_islands }

test "a spreadsheet's semicolons, mark, headings, extra columns and empty rows are accepted" {
  text = "\u{feff}Travel_Cost;note; Island\r\n9000000;by ferry, 2 days;Flores\r\n;;\r\n"
  expect read_islands(text) == [Island { name: "Flores", travel_cost: 9_000_000 }]
}

test "commas in the notes don't hide a header's semicolons" {
  text =
    "island;travel_cost;via (bus, ferry, plane, boat)\nJawa;0;bus, ferry\nFlores;9000000;a, b\n"
  expect read_islands(text) == two_islands()
}

test "a file reads the same, whatever its separator, empty rows and extra columns" (seed: u32) {
  var rng = random.new(seed)
  notes = ["", "ferry", "bus, ferry", "a, b, c, d, e", "a; b; c; d; e", "a|b|c|d", "19\" rack"]
  var rows: List<List<Text>> = [["island", "travel_cost"], ["Jawa", "0"], ["Flores", "9000000"]]
  for _ in 0..rng.below(3) {
    column = rng.below(rows[0].size + 1)
    for edit row in rows { row.insert(column, notes[rng.below(notes.size)]) }
  }

  for _ in 0..rng.below(3) {
    rows.insert(rng.below(rows.size + 1), List.filled(rng.between(1, 5), " ".repeat(rng.below(2))))
  }

  every_separator: List<csv.Separator> = [',', ';', '\t', '|']
  for separator in every_separator {
    var writer = csv.Writer.for_programs(separator)
    for row in rows { writer.write_row(row) }
    expect read_islands(writer.take_text()) == two_islands()
  }
}

test "a missing heading is the only one that's named, whatever the separator" {
  separator = each(",", ";")
  expect mistakes_in(:islands, "\"island\"{separator}cost\nJawa{separator}0\n")
    == ["1: the header lacks travel_cost"]
}

test "extra columns may share a heading, but one that's read may not" {
  expect read_islands("note,island,travel_cost,note\na,Jawa,0,b\n,Flores,9000000,\n")
    == two_islands()
  expect mistakes_in(:networks, "Fixed,{header}") == ["1: the header repeats fixed"]
  expect mistakes_in(:networks, "\nzones,{header}") == ["2: the header repeats zones"]
}

test "an empty row above the header is ignored" {
  expect read_islands(",\nisland,travel_cost\nJawa,0\nFlores,9000000\n") == two_islands()
}

test "an empty row is ignored, however many cells it has" {
  empty = each("", "  ", ",", ",,,", "\u{a0}, ")
  expect read_islands("island,travel_cost\nJawa,0\n{empty}\nFlores,9000000\n") == two_islands()
}

test "a row with a cell too many or too few is refused, and the next is still read" {
  text = header + """
    Jawa,Solo,a,10.0.0.0/8,1,no,core,atm
    Jawa,Solo,b,10.0.0.0/8,1,no
    Jawa,Solo,c,10.0.0.0,1,no,
    Jawa,Solo,d,lan,1,no,
    """
  expect mistakes_in(:networks, text) == [
    `2: a row has a different number of cells than the header`,
    `3: a row has a different number of cells than the header`,
    `4: range "10.0.0.0" has no prefix length or netmask`,
    `5: range "lan" isn't an address range, such as 10.1.0.0/24 or 10.1.0.0/255.255.255.0`,
  ]
}

test "a number can be 2^56, and no more" {
  expect read_islands("island,travel_cost\nJawa,{1 << 56}\n")[0].travel_cost == 1 << 56
  expect mistakes_in(:islands, "island,travel_cost\nJawa,{(1 << 56) + 1}\n")
    == [`2: travel_cost "72057594037927937" is too large`]
}
