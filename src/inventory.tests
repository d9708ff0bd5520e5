import csv
import random
import unicode
import ./sample_files { header, mistakes_in, two_islands }
import ./samples { retyped }

test "a row becomes a network" {
  text = header + " FLORES ,Ende,tellers,10.1.0.0/255.255.255.0,12,Yes,core atm\n"
  expect read_networks(text, two_islands()).networks() == [
    Network {
      branch: "Ende",
      name: "tellers",
      island: 1,
      range: "10.1.0.0/24",
      span: address_range.read_range("10.1.0.0/24").span,
      devices: 12,
      is_fixed: true,
      zones: [0, 1],
    },
  ]
}

data Listed { is_on_flores: Bool, subnet: u8, devices: Size, is_fixed: Bool, zones: List<u8> }

// The proofs start from what's read, so they can't see a network or a cell that's lost here.
test "every row is read as it was written" (rows: List<Listed>) {
  var text = copy header
  for at, row in rows {
    place = if row.is_on_flores { "Flores,Ende" } else { "Jawa,Solo" }
    fixed = if row.is_fixed { "yes" } else { "no" }
    zones = row.zones.map(zone => "z{zone}").join(" ")
    text.add("{place},lan {at},10.0.{row.subnet}.0/24,{row.devices},{fixed},{zones}\n")
  }

  found = read_networks(text, two_islands())
  expect found.networks().size == rows.size
  for at, row in rows {
    network = found.networks()[at]
    expect network.name == "lan {at}" and network.island == if row.is_on_flores { 1 } else { 0 }
    expect network.span == address_range.read_range("10.0.{row.subnet}.0/24").span
    expect network.devices == row.devices and network.is_fixed == row.is_fixed
    expect Set.of(network.zones.map(zone => found.zones[zone]))
      == Set.of(row.zones.map(zone => "z{zone}"))
  }
}

test "a spreadsheet's semicolons, mark, headings, extra columns and empty rows are accepted" {
  text = "\u{feff}Travel_Cost;note; Island\r\n9000000;by ferry, 2 days;Flores\r\n;;\r\n"
  expect read_islands(text) == [Island { name: "Flores", travel_cost: 9_000_000 }]
}

test "the zones column may be left out" {
  text = "island,branch,network,range,devices,fixed\nJawa,Solo,lan,10.0.0.0/8,1,no\n"
  expect read_networks(text, two_islands()).networks()[0].zones == []
}

test "zones are matched whatever their case and separator, and a lone one is found" {
  inventory = read_networks(
    header + """
      Jawa,Solo,a,10.0.0.0/8,1,no,"core, ATM"
      Jawa,Solo,b,10.0.0.0/8,1,no,atm;Core
      Jawa,Solo,c,10.0.0.0/8,1,no,coer|coer
      """,
    two_islands(),
  )
  expect inventory.networks().map(network => network.zones) == [[0, 1], [1, 0], [2]]
  expect inventory.lone_zones() == ["coer"]
}

// The names of the zones that a network with this cell is in.
fn zones_in(cell: Str) -> List<Text> {
  inventory = read_networks("{header}Jawa,Solo,a,10.0.0.0/8,1,no,\"{cell}\"\n", two_islands())
  inventory.networks()[0].zones.map(zone => inventory.zones[zone])
}

// Two zones that were read as one would hide the clashes in both.
test "any space, line break, comma, semicolon or bar separates two zones" {
  gap = each(" ", "\t", "\n", "\r", "\r\n", ",", ";", "|", " ,\n")
  expect zones_in("core{gap}atm") == ["core", "atm"]
}

test "so do the spaces and line breaks that come with pasted text" {
  gap = each("\u{a0}", "\u{b}", "\u{c}", "\u{85}", "\u{2009}", "\u{2028}", "\u{3000}")
  expect zones_in("core{gap}atm") == ["core", "atm"]
}

test "a character that can't be seen doesn't make another zone" {
  unseen = each("\u{200b}", "\u{200e}", "\u{ad}", "\u{feff}")
  expect zones_in("{unseen}co{unseen}re {unseen} atm{unseen}") == ["core", "atm"]
}

test "a cell with no letter or digit is in no zone, and so must communicate with all" {
  expect zones_in(each("", " ", "-", "\u{2014}", "*", "?", "- -")) == []
}

expect zones_in("back-office 7 vlan_2.1") == ["back-office", "7", "vlan_2.1"]
expect zones_in("7") == ["7"]

// Whatever stands beside or between two zones, they're read as just those two, or else refused.
fn expect_no_guess(sign: Char) {
  if unicode.is_letter(sign) or unicode.is_digit(sign) or sign == '"' { return }
  var cells: List<Text> = ["core {sign} atm", "{sign}core atm"]

  // An accent belongs to the letter before it, and a few signs may be inside a name.
  if not unicode.category(sign).label.starts_with("M") {
    cells.push("core atm{sign}")
    if sign is not '-' | '_' | '.' and not unicode.is_default_ignorable(sign) {
      cells.push("core{sign}atm")
    }
  }

  for cell in cells {
    zones = zones_in(cell) catch _ { continue }
    expect zones == ["core", "atm"]
  }
}

test "no ASCII sign makes a zone of its own" {
  for byte in 0..128 { expect_no_guess(Char(u8(byte))) }
}

test "no other sign makes a zone of its own" (sign: Char) { expect_no_guess(sign) }

test "nor does the accent whose case folds to a letter" {
  expect zones_in("core \u{345} atm") fails csv_file.Mistakes { .. }
}

test "a word that stands for every zone, or for no answer, isn't a zone's name" (seed: u32) {
  var rng = random.new(seed)
  for words in [
    "all", "any", "semua", "none", "tidak ada", "NA", "#N/A", "NULL", "TBD", "unknown",
  ] {
    expect zones_in(retyped(words, edit rng)) fails csv_file.Mistakes { .. }
    expect zones_in("core {words}") fails csv_file.Mistakes { .. }
  }
}

test "a refusal names the word, and says what to write" {
  rows = "Jawa,Solo,a,10.0.0.0/8,1,no,cctv core/atm\nJawa,Solo,b,10.0.0.0/8,1,no,All\n"
  expect mistakes_in(:networks, header + rows) == [
    `2: zones "cctv core/atm" has "core/atm", which isn't a zone's name; write words such as `
      + `"core back-office", or leave it blank to communicate with all`,
    `3: zones "All" has "All", which isn't a zone's name; write words such as `
      + `"core back-office", or leave it blank to communicate with all`,
  ]
}

test "a name may be in any script, and may hold a word that's refused alone" {
  name = each("all-atms", "small", "kantor_pusat", "核心", "कोर", "ātm")
  expect zones_in(name) == [name]
}

test "every bad network is reported, with its line" {
  text = header + """
    Jawa,Solo,a,10.0.0.0/8,1,no,
    jawa,SOLO,A,10.0.0.0/8,1,no,
    Flores,Solo,a,10.0.0.0/8,1,no,
    Java,Solo,b,10.0.0.0/8,1,no,
    Jawa,,c,10.0.0.0/8,1,no,
    Jawa,Solo,d,10.0.0.1/8,1,no,
    Jawa,Solo,e,10.0.0.0/8,-1,no,
    Jawa,Solo,f,10.0.0.0/8,1,,
    Jawa,Solo,"g
    """
  expect mistakes_in(:networks, text) == [
    `3: network "A" is already on line 2`,
    `5: island "Java" isn't in the list of islands`,
    `6: branch is blank`,
    `7: range "10.0.0.1/8" has host bits set; its network is 10.0.0.0/8`,
    `8: devices "-1" isn't a whole number in plain digits`,
    `9: fixed "" isn't yes or no`,
    `10: a quote isn't closed`,
  ]
}

test "a misspelled fixed column is refused, and not taken for no" {
  expect mistakes_in(:networks, "island,branch,network,range,devices,fixd\n")
    == ["1: the header lacks fixed"]
}

test "every bad island is reported, with its line" {
  text = "island,travel_cost\nBali,1.500\nAmbon,99999999999999999999\nJawa,0\nJAWA ,5\n"
  expect mistakes_in(:islands, text) == [
    `2: travel_cost "1.500" isn't a whole number in plain digits`,
    `3: travel_cost "99999999999999999999" is too large`,
    `5: island "JAWA" is already on line 4`,
  ]
  expect mistakes_in(:islands, "") == ["1: the header lacks island, travel_cost"]
}

test "an empty row is ignored, however many cells it has" {
  empty = each("", "  ", ",", ",,,", "\u{a0}, ")
  expect read_islands("island,travel_cost\nJawa,0\n{empty}\nFlores,9000000\n") == two_islands()
}

test "extra columns may share a heading, but one that's read may not" {
  expect read_islands("note,island,travel_cost,note\na,Jawa,0,b\n,Flores,9000000,\n")
    == two_islands()
  expect mistakes_in(:networks, "Fixed,{header}") == ["1: the header repeats fixed"]
  expect mistakes_in(:networks, "\nzones,{header}") == ["2: the header repeats zones"]
}

test "a row with a cell too many or too few is refused, and the next is still read" {
  text = header + """
    Jawa,Solo,a,10.0.0.0/8,1,no,core,atm
    Jawa,Solo,b,10.0.0.0/8,1,no
    Jawa,Solo,c,10.0.0.0,1,no,
    Jawa,Solo,d,lan,1,no,
    """
  expect mistakes_in(:networks, text) == [
    `2: a row has a different number of cells than the header`,
    `3: a row has a different number of cells than the header`,
    `4: range "10.0.0.0" has no prefix length or netmask`,
    `5: range "lan" isn't an address range, such as 10.1.0.0/24 or 10.1.0.0/255.255.255.0`,
  ]
}

test "a number can be 2^56, and no more" {
  expect read_islands("island,travel_cost\nJawa,{1 << 56}\n")[0].travel_cost == 1 << 56
  expect mistakes_in(:islands, "island,travel_cost\nJawa,{(1 << 56) + 1}\n")
    == [`2: travel_cost "72057594037927937" is too large`]
}

test "an island that's listed again with a no-break space is still a repeat" {
  text = "island,travel_cost\nNusa Penida,9000\nNusa\u{a0}Penida,9000\n"
  expect mistakes_in(:islands, text) == ["3: island \"Nusa\u{a0}Penida\" is already on line 2"]
}

test "a fixed network that's listed again with two spaces is still a repeat" {
  text = header + """
    Jawa,Jakarta,data center,10.0.0.0/8,5,yes,
    Jawa,Jakarta,data  center,10.0.0.0/8,5,no,
    """
  expect mistakes_in(:networks, text) == [`3: network "data  center" is already on line 2`]
}

const names = ["Nusa Penida", "Nusa Lembongan", "NusaPenida", "Nusa"]

test "two names are one just if they read the same" (seed: u32) {
  var rng = random.new(seed)
  for a in names {
    for b in names {
      (first, second) = (retyped(a, edit rng), retyped(b, edit rng))
      islands = "island,travel_cost\n{first},1\n"
      expect mistakes_in(:islands, "{islands}{second},1\n").is_empty() == (a != b)

      on_second = "{header}{second},Solo,lan,10.0.0.0/8,1,no,\n"
      if a == b {
        expect read_networks(on_second, read_islands(islands)) succeeds
      } else {
        expect read_networks(on_second, read_islands(islands)) fails csv_file.Mistakes { .. }
      }

      branches = "Jawa,{first},lan,10.0.0.0/8,1,no,\nJawa,{second},lan,10.0.0.0/8,1,no,\n"
      networks = "Jawa,Solo,{first},10.0.0.0/8,1,no,\nJawa,Solo,{second},10.0.0.0/8,1,no,\n"
      for rows in [branches, networks] {
        expect mistakes_in(:networks, header + rows).is_empty() == (a != b)
      }
    }
  }
}

test "a heading is found however it was typed" (seed: u32) {
  var rng = random.new(seed)
  headings = header.trim().split(',').map(heading => retyped(heading, edit rng))
  row = "Jawa,Solo,lan,10.0.0.0/8,1,no,core\n"
  expect read_networks("{headings.join(",")}\n{row}", two_islands())
    == read_networks(header + row, two_islands())
}

test "a name or a row that shows nothing is blank" (seed: u32) {
  var rng = random.new(seed)
  blank = retyped("", edit rng)
  expect mistakes_in(:networks, "{header}{blank}\nJawa,{blank},lan,10.0.0.0/8,1,no,\n")
    == ["3: branch is blank"]
}

test "an empty row above the header is ignored" {
  expect read_islands(",\nisland,travel_cost\nJawa,0\nFlores,9000000\n") == two_islands()
}

test "commas in the notes don't hide a header's semicolons" {
  text =
    "island;travel_cost;via (bus, ferry, plane, boat)\nJawa;0;bus, ferry\nFlores;9000000;a, b\n"
  expect read_islands(text) == two_islands()
}

test "a missing heading is the only one that's named, whatever the separator" {
  separator = each(",", ";")
  expect mistakes_in(:islands, "\"island\"{separator}cost\nJawa{separator}0\n")
    == ["1: the header lacks travel_cost"]
}

test "a sheet reads the same, whatever its separator, empty rows and extra columns" (seed: u32) {
  var rng = random.new(seed)
  notes = ["", "ferry", "bus, ferry", "a, b, c, d, e", "a; b; c; d; e", "a|b|c|d", "19\" rack"]
  var rows: List<List<Text>> = [["island", "travel_cost"], ["Jawa", "0"], ["Flores", "9000000"]]
  for _ in 0..rng.below(3) {
    column = rng.below(rows[0].size + 1)
    for edit row in rows { row.insert(column, notes[rng.below(notes.size)]) }
  }

  for _ in 0..rng.below(3) {
    rows.insert(rng.below(rows.size + 1), List.filled(rng.between(1, 5), " ".repeat(rng.below(2))))
  }

  separators: List<csv.Separator> = [',', ';', '\t', '|']
  for separator in separators {
    var sheet_file = csv.Writer.for_programs(separator)
    for row in rows { sheet_file.write_row(row) }
    expect read_islands(sheet_file.take_text()) == two_islands()
  }
}

test "a refusal names each of the row's unlisted zones once" {
  text = "{header}Jawa,Solo,a,10.0.0.0/8,1,no,Coer atm coer atn\n"
  listed = Set<Text>.of(["core", "atm"])
  expect mistakes_in(:networks, text, listed)
    == [`2: zones "Coer atm coer atn" has "coer" and "atn", which --zones doesn't list`]
}

type Zone = core | atm | cctv | coer

test "a list of zones refuses just the rows that have another, and changes nothing else" (
  listed: List<Zone>,
  rows: List<List<Zone>>,
  seed: u32,
) {
  var rng = random.new(seed), text = copy header, refused_lines = List<Text>()
  for at, zones in rows {
    cell = retyped(zones.map(zone => zone.name).join(" "), edit rng)
    text.add("Jawa,Solo,lan {at},10.0.0.0/8,1,no,{cell}\n")
    if zones.any(zone => not listed.has(zone)) { refused_lines.push("{at + 2}") }
  }

  list = Set.of(listed.map(zone => "{zone.name}"))
  mistakes = mistakes_in(:networks, text, list)
  expect mistakes.map(mistake => "{mistake.cut(':').0}") == refused_lines
  if mistakes.is_empty() {
    expect read_networks(text, two_islands(), list) == read_networks(text, two_islands())
  }
}

const sized_header = "island,branch,network,range,devices,fixed,new_prefix\n"

fn sized_file(range: Str, devices: Int, new_prefix: Str) -> Text {
  "{sized_header}Jawa,Solo,lan,{range},{devices},yes,{new_prefix}\n"
}

fn request_of(range: Str, devices: Int, new_prefix: Str) -> Request {
  text = sized_file(range, devices, new_prefix)
  read_networks(text, two_islands(), reads_new_prefix: true).entries[0].request
}

fn request_mistakes(range: Str, devices: Int, new_prefix: Str) -> List<Text> {
  mistakes_in(:networks, sized_file(range, devices, new_prefix), reads_new_prefix: true)
}

test "new_prefix is a length, with or without a slash" {
  expect request_of("10.0.0.0/16", 5, each("26", "/26", " /26 "))
    == Request { prefix: Prefix { family: :ipv4, length: 26 }, has_new_prefix: true }
  expect request_of("::ffff:10.0.0.0/112", 5, "26").prefix == Prefix { family: :ipv6, length: 26 }
}

test "a blank new_prefix asks for the old length, whatever that is" {
  length = each(0, 16, 32)
  expect request_of("0.0.0.0/{length}", 5, each("", " ", "\u{200b}"))
    == Request { prefix: Prefix { family: :ipv4, length }, has_new_prefix: false }
}

test "a new_prefix is from 1 to 32, or to 128 for IPv6" {
  (range, longest) = each(("10.0.0.0/16", 32), ("fd00::/64", 128))
  for length in 1..=longest {
    expect request_of(range, 1, "{length}").prefix.length == length
  }

  bad: List<Text> = ["0", "{longest + 1}", "9".repeat(30), "/", "//26", "+26", "-", "26.0", "2 6"]
  for cell in bad {
    expect request_mistakes(range, 1, cell)
      == ["2: new_prefix \"{cell}\" isn't a prefix length from 1 to {longest}"]
  }
}

test "a new_prefix must hold the row's devices" {
  (range, length, most) = each(
    ("10.0.0.0/8", 26, 62),
    ("10.0.0.0/8", 30, 2),
    ("10.0.0.0/8", 31, 2),
    ("10.0.0.0/8", 32, 1),
    ("fd00::/64", 120, 256),
    ("fd00::/64", 128, 1),
    ("::ffff:10.0.0.0/112", 126, 4),
  )
  expect request_mistakes(range, most, "{length}") == []
  expect request_mistakes(range, most + 1, "{length}")
    == ["2: new_prefix \"{length}\" is too small for {most + 1} devices"]
}

test "a large IPv6 prefix holds the most devices that a row can have" {
  for length in 1..=128 {
    expect request_mistakes("fd00::/64", 1 << 56, "{length}").is_empty() == (length <= 72)
  }
}

test "a repeated new_prefix column is only refused if it's read" {
  text = "{sized_header.trim()},New_Prefix\n"
  expect mistakes_in(:networks, text) == []
  expect mistakes_in(:networks, text, reads_new_prefix: true)
    == ["1: the header repeats new_prefix"]
}
