import random
import ./sample_files { header, mistakes_in, two_islands }
import ./samples { retyped }

test "a row becomes a network" {
  text = header + " FLORES ,Ende,tellers,10.1.0.0/255.255.255.0,12,Yes,core atm\n"
  expect read_networks(text, two_islands()).networks() == [
    Network {
      branch: "Ende",
      name: "tellers",
      island: 1,
      range: "10.1.0.0/24",
      span: address_range.read_range("10.1.0.0/24").span,
      devices: 12,
      is_fixed: true,
      zones: [0, 1],
    },
  ]
}

data Listed { is_on_flores: Bool, subnet: u8, devices: Size, is_fixed: Bool, zones: List<u8> }

// The proofs start from what's read, so they can't see a network or a cell that's lost here.
test "every row is read as it was written" (rows: List<Listed>) {
  var text = copy header
  for at, row in rows {
    place = if row.is_on_flores { "Flores,Ende" } else { "Jawa,Solo" }
    fixed = if row.is_fixed { "yes" } else { "no" }
    zones = row.zones.map(zone => "z{zone}").join(" ")
    text.add("{place},lan {at},10.0.{row.subnet}.0/24,{row.devices},{fixed},{zones}\n")
  }

  found = read_networks(text, two_islands())
  expect found.networks().size == rows.size
  for at, row in rows {
    network = found.networks()[at]
    expect network.name == "lan {at}" and network.island == if row.is_on_flores { 1 } else { 0 }
    expect network.span == address_range.read_range("10.0.{row.subnet}.0/24").span
    expect network.devices == row.devices and network.is_fixed == row.is_fixed
    expect Set.of(network.zones.map(zone => found.zones[zone]))
      == Set.of(row.zones.map(zone => "z{zone}"))
  }
}

test "the zones column may be left out" {
  text = "island,branch,network,range,devices,fixed\nJawa,Solo,lan,10.0.0.0/8,1,no\n"
  expect read_networks(text, two_islands()).networks()[0].zones == []
}

test "zones are matched whatever their case and separator, and a lone one is found" {
  inventory = read_networks(
    header + """
      Jawa,Solo,a,10.0.0.0/8,1,no,"core, ATM"
      Jawa,Solo,b,10.0.0.0/8,1,no,atm;Core
      Jawa,Solo,c,10.0.0.0/8,1,no,coer|coer
      """,
    two_islands(),
  )
  expect inventory.networks().map(network => network.zones) == [[0, 1], [1, 0], [2]]
  expect inventory.lone_zones() == ["coer"]
}

test "every bad network is reported, with its line" {
  text = header + """
    Jawa,Solo,a,10.0.0.0/8,1,no,
    jawa,SOLO,A,10.0.0.0/8,1,no,
    Flores,Solo,a,10.0.0.0/8,1,no,
    Java,Solo,b,10.0.0.0/8,1,no,
    Jawa,,c,10.0.0.0/8,1,no,
    Jawa,Solo,d,10.0.0.1/8,1,no,
    Jawa,Solo,e,10.0.0.0/8,-1,no,
    Jawa,Solo,f,10.0.0.0/8,1,,
    Jawa,Solo,"g
    """
  expect mistakes_in(:networks, text) == [
    `3: network "A" is already on line 2`,
    `5: island "Java" isn't in the list of islands`,
    `6: branch is blank`,
    `7: range "10.0.0.1/8" has host bits set; its network is 10.0.0.0/8`,
    `8: devices "-1" isn't a whole number in plain digits`,
    `9: fixed "" isn't yes or no`,
    `10: a quote isn't closed`,
  ]
}

test "a misspelled fixed column is refused, and not taken for no" {
  expect mistakes_in(:networks, "island,branch,network,range,devices,fixd\n")
    == ["1: the header lacks fixed"]
}

test "every bad island is reported, with its line" {
  text = "island,travel_cost\nBali,1.500\nAmbon,99999999999999999999\nJawa,0\nJAWA ,5\n"
  expect mistakes_in(:islands, text) == [
    `2: travel_cost "1.500" isn't a whole number in plain digits`,
    `3: travel_cost "99999999999999999999" is too large`,
    `5: island "JAWA" is already on line 4`,
  ]
  expect mistakes_in(:islands, "") == ["1: the header lacks island, travel_cost"]
}

test "a refusal names each of the row's unlisted zones once" {
  text = "{header}Jawa,Solo,a,10.0.0.0/8,1,no,Coer atm coer atn\n"
  listed = Set<Text>.of(["core", "atm"])
  expect mistakes_in(:networks, text, listed)
    == [`2: zones "Coer atm coer atn" has "coer" and "atn", which --zones doesn't list`]
}

type Zone = core | atm | cctv | coer

test "a list of zones refuses just the rows that have another, and changes nothing else" (
  listed: List<Zone>,
  rows: List<List<Zone>>,
  seed: u32,
) {
  var rng = random.new(seed), text = copy header, refused_lines = List<Text>()
  for at, zones in rows {
    cell = retyped(zones.map(zone => zone.name).join(" "), edit rng)
    text.add("Jawa,Solo,lan {at},10.0.0.0/8,1,no,{cell}\n")
    if zones.any(zone => not listed.has(zone)) { refused_lines.push("{at + 2}") }
  }

  list = Set.of(listed.map(zone => "{zone.name}"))
  mistakes = mistakes_in(:networks, text, list)
  expect mistakes.map(mistake => "{mistake.cut(':').0}") == refused_lines
  if mistakes.is_empty() {
    expect read_networks(text, two_islands(), list) == read_networks(text, two_islands())
  }
}

const sized_header = "island,branch,network,range,devices,fixed,new_prefix\n"

fn sized_file(range: Str, devices: Int, new_prefix: Str) -> Text {
  "{sized_header}Jawa,Solo,lan,{range},{devices},yes,{new_prefix}\n"
}

fn request_of(range: Str, devices: Int, new_prefix: Str) -> Request {
  text = sized_file(range, devices, new_prefix)
  read_networks(text, two_islands(), reads_new_prefix: true).entries[0].request
}

fn request_mistakes(range: Str, devices: Int, new_prefix: Str) -> List<Text> {
  mistakes_in(:networks, sized_file(range, devices, new_prefix), reads_new_prefix: true)
}

test "new_prefix is a length, with or without a slash" {
  expect request_of("10.0.0.0/16", 5, each("26", "/26", " /26 "))
    == Request { prefix: Prefix { family: :ipv4, length: 26 }, has_new_prefix: true }
  expect request_of("::ffff:10.0.0.0/112", 5, "26").prefix == Prefix { family: :ipv6, length: 26 }
}

test "a blank new_prefix asks for the old length, whatever that is" {
  length = each(0, 16, 32)
  expect request_of("0.0.0.0/{length}", 5, each("", " ", "\u{200b}"))
    == Request { prefix: Prefix { family: :ipv4, length }, has_new_prefix: false }
}

test "a new_prefix is from 1 to 32, or to 128 for IPv6" {
  (range, longest) = each(("10.0.0.0/16", 32), ("fd00::/64", 128))
  for length in 1..=longest {
    expect request_of(range, 1, "{length}").prefix.length == length
  }

  bad: List<Text> = ["0", "{longest + 1}", "9".repeat(30), "/", "//26", "+26", "-", "26.0", "2 6"]
  for cell in bad {
    expect request_mistakes(range, 1, cell)
      == ["2: new_prefix \"{cell}\" isn't a prefix length from 1 to {longest}"]
  }
}

test "a new_prefix must hold the row's devices" {
  (range, length, most) = each(
    ("10.0.0.0/8", 26, 62),
    ("10.0.0.0/8", 30, 2),
    ("10.0.0.0/8", 31, 2),
    ("10.0.0.0/8", 32, 1),
    ("fd00::/64", 120, 256),
    ("fd00::/64", 128, 1),
    ("::ffff:10.0.0.0/112", 126, 4),
  )
  expect request_mistakes(range, most, "{length}") == []
  expect request_mistakes(range, most + 1, "{length}")
    == ["2: new_prefix \"{length}\" is too small for {most + 1} devices"]
}

test "a large IPv6 prefix holds the most devices that a row can have" {
  for length in 1..=128 {
    expect request_mistakes("fd00::/64", 1 << 56, "{length}").is_empty() == (length <= 72)
  }
}

test "a repeated new_prefix column is only refused if it's read" {
  text = "{sized_header.trim()},New_Prefix\n"
  expect mistakes_in(:networks, text) == []
  expect mistakes_in(:networks, text, reads_new_prefix: true)
    == ["1: the header repeats new_prefix"]
}
