import random
import ./csv_file
import ./inventory { read_networks }
import ./sample_files { header, mistakes_in, two_islands }
import ./samples { retyped }

// The names of the zones that a network with this cell is in.
fn zones_in(cell: Str) -> List<Text> {
  inventory = read_networks("{header}Jawa,Solo,a,10.0.0.0/8,1,no,\"{cell}\"\n", two_islands())
  inventory.networks()[0].zones.map(zone => inventory.zones[zone])
}

// Two zones that were read as one would hide the clashes in both.
test "any space, line break, comma, semicolon or bar separates two zones" {
  gap = each(" ", "\t", "\n", "\r", "\r\n", ",", ";", "|", " ,\n")
  expect zones_in("core{gap}atm") == ["core", "atm"]
}

test "the spaces and line breaks that come with pasted text separate two zones" {
  gap = each("\u{a0}", "\u{b}", "\u{c}", "\u{85}", "\u{2009}", "\u{2028}", "\u{3000}")
  expect zones_in("core{gap}atm") == ["core", "atm"]
}

test "a character that can't be seen doesn't make another zone" {
  unseen = each("\u{200b}", "\u{200e}", "\u{ad}", "\u{feff}")
  expect zones_in("{unseen}co{unseen}re {unseen} atm{unseen}") == ["core", "atm"]
}

test "a cell with no letter or digit is in no zone, and so must communicate with all" {
  expect zones_in(each("", " ", "-", "\u{2014}", "*", "?", "- -")) == []
}

expect zones_in("back-office 7 vlan_2.1") == ["back-office", "7", "vlan_2.1"]
expect zones_in("7") == ["7"]

// Whatever stands beside or between two zones, they're read as just those two, or else refused.
fn expect_no_guess(sign: Char) {
  if unicode.is_letter(sign) or unicode.is_digit(sign) or sign == '"' { return }
  var cells: List<Text> = ["core {sign} atm", "{sign}core atm"]

  // An accent belongs to the letter before it, and a few signs may be inside a name.
  if not unicode.category(sign).label.starts_with("M") {
    cells.push("core atm{sign}")
    if sign is not '-' | '_' | '.' and not unicode.is_default_ignorable(sign) {
      cells.push("core{sign}atm")
    }
  }

  for cell in cells {
    zones = zones_in(cell) catch _ { continue }
    expect zones == ["core", "atm"]
  }
}

test "no ASCII sign makes a zone of its own" {
  for byte in 0..128 { expect_no_guess(Char(u8(byte))) }
}

test "no Unicode sign makes a zone of its own" (sign: Char) { expect_no_guess(sign) }

test "the accent whose case folds to a letter doesn't make a zone of its own" {
  expect zones_in("core \u{345} atm") fails csv_file.Mistakes { .. }
}

test "a word that stands for every zone, or for no answer, isn't a zone's name" (seed: u32) {
  var rng = random.new(seed)
  for words in [
    "all", "any", "semua", "none", "tidak ada", "NA", "#N/A", "NULL", "TBD", "unknown",
  ] {
    expect zones_in(retyped(words, edit rng)) fails csv_file.Mistakes { .. }
    expect zones_in("core {words}") fails csv_file.Mistakes { .. }
  }
}

test "a zones cell's refusal names the word, and says what to write" {
  rows = "Jawa,Solo,a,10.0.0.0/8,1,no,cctv core/atm\nJawa,Solo,b,10.0.0.0/8,1,no,All\n"
  expect mistakes_in(:networks, header + rows) == [
    `2: zones "cctv core/atm" has "core/atm", which isn't a zone's name; write words such as `
      + `"core back-office", or leave it blank to communicate with all`,
    `3: zones "All" has "All", which isn't a zone's name; write words such as `
      + `"core back-office", or leave it blank to communicate with all`,
  ]
}

test "a zone's name may be in any script, and may hold a word that's refused alone" {
  name = each("all-atms", "small", "kantor_pusat", "核心", "कोर", "ātm")
  expect zones_in(name) == [name]
}
