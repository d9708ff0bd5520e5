// How the command reads its files and --zones, and what it refuses.
import server/scenarios { CommandResult }
import /src/main { nothing_to_do, refusal, run_on }
import /src/sample_files { header, header_of_fifteen }

test "both files are read as a spreadsheet saves them" with scenarios {
  islands = "\u{feff}Island;Travel_Cost\r\nJawa;500\r\nBali;900\r\n"
  networks = "\u{feff}No;Island;Branch;Network;Range;Devices;Fixed;Zones;Notes\r\n"
    + "1;BALI;Ubud;tellers;10.0.1.0/24;4;No;core, atm;rack 1, shelf 2\r\n"
    + ";;;;;;;;\r\n"
    + "2;jawa;Bogor;tellers;10.0.1.0/255.255.255.128;7;NO;ATM core;\r\n"
  stdout = """
    Jawa: one trip at Rp 500, 7 devices at Rp 700
      Renumber Bogor / tellers (10.0.1.0/25), 7 devices
        clashes with Ubud / tellers (10.0.1.0/24) on Bali, which stays

    Travel: Rp 500 for 1 trip
    Effort: Rp 700 for 7 devices in 1 network
    Total:  Rp 1,200
    No plan costs less.

    """
  expect run_on(networks, islands: islands) == CommandResult { stdout }
}

test "a missing file, a bad option and costs that can't be added are refused" with scenarios {
  networks = header + "Jawa,Solo,lan,10.0.0.0/24,2,no,"
  expect run_on(networks, command: "islands.csv x --device-cost 1")
    == refusal("renumber: x: no such file or folder\n")
  expect run_on(networks, command: "islands.csv networks.csv --device-cost {Int.max_value()}")
    == refusal("renumber: the costs or the devices are too large to add up\n")
  expect run_on(networks, command: "islands.csv networks.csv").exit_code == 2
  expect run_on(networks, command: "islands.csv networks.csv --device-cost=-1").exit_code == 2
}

test "one run reports every bad row, in the file's order" with scenarios {
  rows = """
    Jawa,Bogor,tellers,10.0.1.0/24,5,no,
    jawa,BOGOR,Tellers,10.0.2.0/24,5,no,
    Bali,Ubud,tellers,10.0.3.1/24,5,no,
    Lombok,Mataram,tellers,10.0.4.0/24,5,no,
    """
  stderr = """
    renumber: networks.csv:3: network "Tellers" is already on line 2
    renumber: networks.csv:4: range "10.0.3.1/24" has host bits set; its network is 10.0.3.0/24
    renumber: networks.csv:5: island "Lombok" isn't in the list of islands

    """
  expect run_on(header + rows) == refusal(stderr)
}

test "a wildcard mask stops the run before any plan is printed" with scenarios {
  expect run_on(header + "Jawa,Solo,lan,10.0.0.0/0.0.0.255,1,no,") == refusal(
    "renumber: networks.csv:2: range \"10.0.0.0/0.0.0.255\" has a wildcard mask, which Python "
      + "would read as 10.0.0.0/24; write the prefix length you mean\n"
  )
}

test "a cell can't add a line to a complaint" with scenarios {
  expect run_on(header + "\"x\ny\",Solo,a,10.0.0.0/8,1,no,")
    == refusal("renumber: networks.csv:2: island \"x\u{fffd}y\" isn't in the list of islands\n")
}

test "a file with no networks is refused, even if empty rows follow its header" with scenarios {
  networks = each(header, header_of_fifteen) + each("", ",,,,,,\n\n")
  for options in ["", "--csv", "--pool 11.0.0.0/8"] {
    expect run_on(networks, options) == refusal("renumber: networks.csv has no networks\n")
  }
}

test "a file with no networks gets no warning of its missing zones column" with scenarios {
  expect run_on("island,branch,network,range,devices,fixed\n")
    == refusal("renumber: networks.csv has no networks\n")
}

test "a file with no networks and other mistakes gets just those" with scenarios {
  (networks, mistake) = each(
    ("island,branch,network,range,devices\n", "1: the header lacks fixed"),
    ("island,branch,network,range,devices,fixed\nJawa,,,,,\n", "2: branch is blank"),
  )
  expect run_on(networks) == refusal("renumber: networks.csv:{mistake}\n")
}

// Were the cell read as one zone's name, both of Ende's clashes would go unseen.
test "a zones cell that doesn't list names stops the run" with scenarios {
  cell = each("core/atm", "n/a", "all")
  rows = """
    Jawa,Solo,a,10.0.0.0/24,5,no,core atm
    Jawa,Solo,b,10.0.1.0/24,5,no,core atm
    Flores,Ende,a,10.0.0.0/24,5,no,{cell}
    Flores,Ende,b,10.0.1.0/24,5,no,{cell}
    """
  result = run_on(header + rows)
  expect result.stdout == "" and result.exit_code == 2
  expect result.stderr.starts_with("renumber: networks.csv:4: zones \"{cell}\" has \"{cell}\", ")
}

test "a sign between zones isn't a zone that networks can share" with scenarios {
  rows = "Jawa,Solo,a,10.0.0.0/24,5,no,core & atm\nFlores,Ende,a,10.0.0.0/24,5,no,cctv & guest"
  result = run_on(header + rows)
  expect result.stdout == "" and result.exit_code == 2
}

fn bank_with_ubud_in(zone: Str) -> Text {
  header + """
    Jawa,Bogor,tellers,192.168.1.0/24,5,no,core
    Jawa,Bogor,office,192.168.2.0/24,7,no,core
    Bali,Ubud,tellers,192.168.1.0/24,4,no,{zone}
    Bali,Ubud,office,192.168.3.0/24,6,no,{zone}
    """
}

test "a misspelled zone is refused in each row, but only if the zones are listed" with scenarios {
  stderr = """
    renumber: networks.csv:4: zones "coer" has "coer", which --zones doesn't list
    renumber: networks.csv:5: zones "coer" has "coer", which --zones doesn't list

    """
  networks = bank_with_ubud_in("coer")
  expect run_on(networks, "--zones 'core atm'") == refusal(stderr)
  expect run_on(networks) == CommandResult { stdout: nothing_to_do }
}

test "--zones is read like a cell, and may list a zone that no network has" with scenarios {
  list = each("CORE, atm", "atm|core;core", "atm\u{a0}co\u{200b}re")
  stdout = """
    Jawa: one trip at Rp 500, 5 devices at Rp 500
      Renumber Bogor / tellers (192.168.1.0/24), 5 devices
        clashes with Ubud / tellers (192.168.1.0/24) on Bali, which stays

    Travel: Rp 500 for 1 trip
    Effort: Rp 500 for 5 devices in 1 network
    Total:  Rp 1,000
    No plan costs less.

    """
  expect run_on(bank_with_ubud_in("Core"), "--zones '{list}'") == CommandResult { stdout }
}

test "--zones is refused if it has a word that a cell couldn't" with scenarios {
  word = each("all", "core/atm", "&")
  expect run_on(bank_with_ubud_in("core"), "--zones 'core {word}'") == refusal(
    "renumber: --zones \"core {word}\" has \"{word}\", which isn't a zone's name; write words "
      + "such as \"core back-office\"\n"
  )
}

test "--zones is refused if it has no zone, even where no network has one" with scenarios {
  list = each("", " ", "-", ",")
  networks = bank_with_ubud_in(each("core", ""))
  expect run_on(networks, "--zones '{list}'")
    == refusal("renumber: --zones \"{list}\" has no zone\n")
}

fn joined_at(file: Str, line: Int) -> CommandResult {
  refusal("renumber: {file}:{line}: a quote joins this row to the ones below it\n")
}

test "ditto marks in three columns don't hide a network" with scenarios {
  networks = """
    {header.trim()},router,vendor,contact
    Jawa,Bogor,tellers,10.0.1.0/24,5,no,core,RB750,MikroTik,helpdesk
    Jawa,Depok,tellers,10.0.2.0/24,5,no,core,",","
    Bali,Ubud,tellers,10.0.1.0/24,5,no,core,",","

    """
  expect run_on(networks) == joined_at("networks.csv", 3)
}

test "two stray quotes don't hide a network, even where a note has a comma" with scenarios {
  networks = """
    {header.trim()},notes
    Jawa,Jakarta,data center,10.0.0.0/16,400,yes,core,
    Jawa,Bogor,tellers,10.1.1.0/24,5,no,core,"old router, to replace
    Bali,Ubud,tellers,10.0.1.0/24,5,no,core,rack 19"

    """
  expect run_on(networks) == joined_at("networks.csv", 3)
}

test "a row that stops short at a stray quote doesn't hide the network below it" with scenarios {
  networks = """
    {header.trim()},notes,contact
    Jawa,Bogor,tellers,10.0.1.0/24,5,no,core,"old router
    Bali,Ubud,tellers,10.0.1.0/24,5,no,core,rack 19",Budi

    """
  expect run_on(networks) == joined_at("networks.csv", 2)
}

test "a stray quote in the header of the islands' file doesn't hide an island" with scenarios {
  islands = "island,travel_cost,\"notes\nJawa\",500,by bus\nBali,900,by ferry\n"
  expect run_on(header + "Bali,Ubud,tellers,10.0.1.0/24,5,no,\n", islands: islands)
    == joined_at("islands.csv", 1)
}

const bogor_changes = """
  Jawa: one trip at Rp 500, 5 devices at Rp 500
    Renumber Bogor / tellers (10.0.1.0/24), 5 devices
      clashes with Ubud / tellers (10.0.1.0/24) on Bali, which stays

  Travel: Rp 500 for 1 trip
  Effort: Rp 500 for 5 devices in 1 network
  Total:  Rp 1,000
  No plan costs less.

  """

test "the middle heading of the islands' file may have two lines" with scenarios {
  islands = """
    island,travel_cost,"ferry
    port",province,notes
    Jawa,500,a,b,c
    Bali,900,a,b,c

    """
  networks = """
    {header.trim()},address
    Jawa,Bogor,tellers,10.0.1.0/24,5,no,core,"Jl. Pajajaran 1, RT 1, RW 2,
    Bogor, Jawa Barat"
    Bali,Ubud,tellers,10.0.1.0/24,5,no,core,

    """
  expect run_on(networks, islands: islands) == CommandResult { stdout: bogor_changes }
}

test "the eighth of fifteen headings in the networks' file may have two lines" with scenarios {
  rows = """
    Jawa,Bogor,tellers,10.0.1.0/24,5,no,core,RB750,,,,,,,
    Bali,Ubud,tellers,10.0.1.0/24,5,no,core,RB750,,,,,,,

    """
  expect run_on(header_of_fifteen + rows) == CommandResult { stdout: bogor_changes }
}
