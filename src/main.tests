// These tests run the real main, and the real ipaddress, on a simulated machine.
import server/scenarios { CommandResult, run_command }
import ./sample_files { header }

const usual_islands = "island,travel_cost\nJawa,500\nBali,900\nFlores,9000\nAmbon,12000\n"
const usual_command = "islands.csv networks.csv --device-cost 100"

// Runs the command once, on a new machine that has these two files.
pub fn run_on(
  networks: Str,
  options: Str = "",
  islands: Str = usual_islands,
  command: Str = usual_command,
) -> CommandResult {
  files = [("islands.csv", islands.bytes), ("networks.csv", networks.bytes)]
  var result: CommandResult? = none
  scenarios.run(main, autostart: false, files: files, () => {
    result = run_command("{command} {options}")
  })

  result else panic("the scene ran")
}

pub fn refusal(message: Str) -> CommandResult { CommandResult { exit_code: 2, stderr: message } }

test "the work is printed by island and branch, with one trip for each island" with scenarios {
  rows = """
    Jawa,Jakarta,core,10.0.0.0/16,400,yes,
    Flores,Maumere,tellers,10.0.1.0/24,12,no,
    Flores,Ende,tellers,10.0.2.0/24,1,no,
    Flores,Maumere,atm,10.0.3.0/24,2,no,
    Ambon,Ambon,tellers,10.1.0.0/24,7,no,
    Jawa,Solo,tellers,10.1.0.128/25,5,no,
    """
  stdout = """
    Jawa: one trip at Rp 500, 5 devices at Rp 500
      Renumber Solo / tellers (10.1.0.128/25), 5 devices
        clashes with Ambon / tellers (10.1.0.0/24) on Ambon, which stays

    Flores: one trip at Rp 9,000, 15 devices at Rp 1,500
      Renumber Ende / tellers (10.0.2.0/24), 1 device
        clashes with Jakarta / core (10.0.0.0/16) on Jawa, which is fixed
      Renumber Maumere / tellers (10.0.1.0/24), 12 devices
        clashes with Jakarta / core (10.0.0.0/16) on Jawa, which is fixed
      Renumber Maumere / atm (10.0.3.0/24), 2 devices
        clashes with Jakarta / core (10.0.0.0/16) on Jawa, which is fixed

    Travel: Rp 9,500 for 2 trips
    Effort: Rp 2,000 for 20 devices in 4 networks
    Total:  Rp 11,500
    No plan costs less.

    """
  expect run_on(header + rows) == CommandResult { stdout }
}

test "a clash between fixed networks is reported, with the exit code 1" with scenarios {
  rows = "Jawa,Jakarta,core,10.0.0.0/16,400,yes,\nAmbon,Ambon,switch,10.0.9.0/24,2,yes,"
  stdout = """
    No network is to be renumbered.

    UNRESOLVED: 1 clash between fixed networks
      Jakarta / core (10.0.0.0/16) on Jawa clashes with Ambon / switch (10.0.9.0/24) on Ambon

    Travel: Rp 0 for 0 trips
    Effort: Rp 0 for 0 devices in 0 networks
    Total:  Rp 0
    No plan costs less.

    """
  expect run_on(header + rows) == CommandResult { exit_code: 1, stdout }
}

test "a wildcard mask stops the run before any plan is printed" with scenarios {
  expect run_on(header + "Jawa,Solo,lan,10.0.0.0/0.0.0.255,1,no,") == refusal(
    "renumber: networks.csv:2: range \"10.0.0.0/0.0.0.255\" has a wildcard mask, which Python "
      + "would read as 10.0.0.0/24; write the prefix length you mean\n"
  )
}

test "a missing file, a bad option and costs that can't be added are refused" with scenarios {
  networks = header + "Jawa,Solo,lan,10.0.0.0/24,2,no,"
  expect run_on(networks, command: "islands.csv x --device-cost 1")
    == refusal("renumber: x: no such file or folder\n")
  expect run_on(networks, command: "islands.csv networks.csv --device-cost {Int.max_value()}")
    == refusal("renumber: the costs or the devices are too large to add up\n")
  expect run_on(networks, command: "islands.csv networks.csv").exit_code == 2
  expect run_on(networks, command: "islands.csv networks.csv --device-cost=-1").exit_code == 2
}

test "a name can't add a line to the plan" with scenarios {
  rows = "Jawa,Solo,a,10.0.0.0/8,1,yes,\nJawa,\"x\nTotal: 0\u{1b}\",b,10.0.0.0/8,1,no,"
  expect run_on(header + rows).stdout.contains("Renumber x\u{fffd}Total: 0\u{fffd} / b")
}

test "a search that's cut short still gives a plan, and doesn't call it the cheapest"
    with scenarios {
  networks = header + "Jawa,Solo,a,10.0.0.0/8,1,no,\nAmbon,Ambon,b,10.0.0.0/8,1,no,"
  stdout = run_on(networks, "--search 0").stdout
  expect stdout.contains("Renumber Solo") and stdout.contains("a cheaper plan may exist")
}

test "--search counts in millions of steps" with scenarios {
  rows = List.filled_by(100, at => "Jawa,Solo,lan {at},10.0.0.0/8,{at + 1},no,")
  stdout = run_on(header + rows.join("\n"), "--search 1").stdout
  expect stdout.ends_with("Total:  Rp 495,500\nNo plan costs less.\n")
}

test "a cell can't add a line to a complaint" with scenarios {
  expect run_on(header + "\"x\ny\",Solo,a,10.0.0.0/8,1,no,")
    == refusal("renumber: networks.csv:2: island \"x\u{fffd}y\" isn't in the list of islands\n")
}

// Were the cell read as one zone's name, both of Ende's clashes would go unseen.
test "a zones cell that doesn't list names stops the run" with scenarios {
  cell = each("core/atm", "n/a", "all")
  rows = """
    Jawa,Solo,a,10.0.0.0/24,5,no,core atm
    Jawa,Solo,b,10.0.1.0/24,5,no,core atm
    Flores,Ende,a,10.0.0.0/24,5,no,{cell}
    Flores,Ende,b,10.0.1.0/24,5,no,{cell}
    """
  result = run_on(header + rows)
  expect result.stdout == "" and result.exit_code == 2
  expect result.stderr.starts_with("renumber: networks.csv:4: zones \"{cell}\" has \"{cell}\", ")
}

test "a sign between zones isn't a zone that networks can share" with scenarios {
  rows = "Jawa,Solo,a,10.0.0.0/24,5,no,core & atm\nFlores,Ende,a,10.0.0.0/24,5,no,cctv & guest"
  result = run_on(header + rows)
  expect result.stdout == "" and result.exit_code == 2
}

pub const nothing_to_do = """
  No network is to be renumbered.

  Travel: Rp 0 for 0 trips
  Effort: Rp 0 for 0 devices in 0 networks
  Total:  Rp 0
  No plan costs less.

  """

fn bank_with_ubud_in(zone: Str) -> Text {
  header + """
    Jawa,Bogor,tellers,192.168.1.0/24,5,no,core
    Jawa,Bogor,office,192.168.2.0/24,7,no,core
    Bali,Ubud,tellers,192.168.1.0/24,4,no,{zone}
    Bali,Ubud,office,192.168.3.0/24,6,no,{zone}
    """
}

test "a misspelled zone is refused in each row, but only if the zones are listed" with scenarios {
  stderr = """
    renumber: networks.csv:4: zones "coer" has "coer", which --zones doesn't list
    renumber: networks.csv:5: zones "coer" has "coer", which --zones doesn't list

    """
  networks = bank_with_ubud_in("coer")
  expect run_on(networks, "--zones 'core atm'") == refusal(stderr)
  expect run_on(networks) == CommandResult { stdout: nothing_to_do }
}

test "--zones is read like a cell, and may list a zone that no network has" with scenarios {
  list = each("CORE, atm", "atm|core;core", "atm\u{a0}co\u{200b}re")
  stdout = """
    Jawa: one trip at Rp 500, 5 devices at Rp 500
      Renumber Bogor / tellers (192.168.1.0/24), 5 devices
        clashes with Ubud / tellers (192.168.1.0/24) on Bali, which stays

    Travel: Rp 500 for 1 trip
    Effort: Rp 500 for 5 devices in 1 network
    Total:  Rp 1,000
    No plan costs less.

    """
  expect run_on(bank_with_ubud_in("Core"), "--zones '{list}'") == CommandResult { stdout }
}

test "--zones is refused if it has a word that a cell couldn't" with scenarios {
  word = each("all", "core/atm", "&")
  expect run_on(bank_with_ubud_in("core"), "--zones 'core {word}'") == refusal(
    "renumber: --zones \"core {word}\" has \"{word}\", which isn't a zone's name; write words "
      + "such as \"core back-office\"\n"
  )
}

test "--zones is refused if it has no zone, even where no network has one" with scenarios {
  list = each("", " ", "-", ",")
  networks = bank_with_ubud_in(each("core", ""))
  expect run_on(networks, "--zones '{list}'")
    == refusal("renumber: --zones \"{list}\" has no zone\n")
}

test "a file with no rows is refused with no warning of its missing zones column" with scenarios {
  expect run_on("island,branch,network,range,devices,fixed\n")
    == refusal("renumber: networks.csv has no networks\n")
}

fn joined_at(file: Str, line: Int) -> CommandResult {
  refusal("renumber: {file}:{line}: a quote joins this row to the ones below it\n")
}

test "ditto marks in three columns don't hide a network" with scenarios {
  networks = """
    {header.trim()},router,vendor,contact
    Jawa,Bogor,tellers,10.0.1.0/24,5,no,core,RB750,MikroTik,helpdesk
    Jawa,Depok,tellers,10.0.2.0/24,5,no,core,",","
    Bali,Ubud,tellers,10.0.1.0/24,5,no,core,",","

    """
  expect run_on(networks) == joined_at("networks.csv", 3)
}

test "nor do two stray quotes, where a note has a comma" with scenarios {
  networks = """
    {header.trim()},notes
    Jawa,Jakarta,data center,10.0.0.0/16,400,yes,core,
    Jawa,Bogor,tellers,10.1.1.0/24,5,no,core,"old router, to replace
    Bali,Ubud,tellers,10.0.1.0/24,5,no,core,rack 19"

    """
  expect run_on(networks) == joined_at("networks.csv", 3)
}

const bogor_changes = """
  Jawa: one trip at Rp 500, 5 devices at Rp 500
    Renumber Bogor / tellers (10.0.1.0/24), 5 devices
      clashes with Ubud / tellers (10.0.1.0/24) on Bali, which stays

  Travel: Rp 500 for 1 trip
  Effort: Rp 500 for 5 devices in 1 network
  Total:  Rp 1,000
  No plan costs less.

  """

test "the middle heading of the islands' file may have two lines" with scenarios {
  islands = """
    island,travel_cost,"ferry
    port",province,notes
    Jawa,500,a,b,c
    Bali,900,a,b,c

    """
  networks = """
    {header.trim()},address
    Jawa,Bogor,tellers,10.0.1.0/24,5,no,core,"Jl. Pajajaran 1, RT 1, RW 2,
    Bogor, Jawa Barat"
    Bali,Ubud,tellers,10.0.1.0/24,5,no,core,

    """
  expect run_on(networks, islands: islands) == CommandResult { stdout: bogor_changes }
}

const header_of_fifteen =
  "{header.trim()},\"router\nmodel\",vendor,serial,rack,link,speed,city,notes\n"

test "so may the eighth of a networks' file's fifteen" with scenarios {
  rows = """
    Jawa,Bogor,tellers,10.0.1.0/24,5,no,core,RB750,,,,,,,
    Bali,Ubud,tellers,10.0.1.0/24,5,no,core,RB750,,,,,,,

    """
  expect run_on(header_of_fifteen + rows) == CommandResult { stdout: bogor_changes }
}

test "a file with no networks is refused, even if empty rows follow its header" with scenarios {
  networks = each(header, header_of_fifteen) + each("", ",,,,,,\n\n")
  for options in ["", "--csv", "--pool 11.0.0.0/8"] {
    expect run_on(networks, options) == refusal("renumber: networks.csv has no networks\n")
  }
}

test "if it has other mistakes, it gets just those" with scenarios {
  (networks, mistake) = each(
    ("island,branch,network,range,devices\n", "1: the header lacks fixed"),
    ("island,branch,network,range,devices,fixed\nJawa,,,,,\n", "2: branch is blank"),
  )
  expect run_on(networks) == refusal("renumber: networks.csv:{mistake}\n")
}

test "a plan that costs nothing is the cheapest, even with no search" with scenarios {
  rows = "Jawa,Bogor,tellers,10.0.1.0/24,5,no,core\nBali,Ubud,tellers,10.0.2.0/24,5,no,core\n"
  expect run_on(header + rows, "--search 0") == CommandResult { stdout: nothing_to_do }
}

test "so is one whose work is all free" with scenarios {
  rows = "Jawa,Bogor,tellers,10.0.1.0/24,0,no,\nBali,Ubud,tellers,10.0.1.0/24,5,no,\n"
  islands = "island,travel_cost\nJawa,0\nBali,900\n"
  expect run_on(header + rows, "--search 0", islands: islands).stdout
    .ends_with("in 1 network\nTotal:  Rp 0\nNo plan costs less.\n")
}

test "a row that stops short at a stray quote doesn't hide the network below it" with scenarios {
  networks = """
    {header.trim()},notes,contact
    Jawa,Bogor,tellers,10.0.1.0/24,5,no,core,"old router
    Bali,Ubud,tellers,10.0.1.0/24,5,no,core,rack 19",Budi

    """
  expect run_on(networks) == joined_at("networks.csv", 2)
}

test "a stray quote in the header of the islands' file doesn't hide an island" with scenarios {
  islands = "island,travel_cost,\"notes\nJawa\",500,by bus\nBali,900,by ferry\n"
  expect run_on(header + "Bali,Ubud,tellers,10.0.1.0/24,5,no,\n", islands: islands)
    == joined_at("islands.csv", 1)
}

test "one run reports every bad row, in the file's order" with scenarios {
  rows = """
    Jawa,Bogor,tellers,10.0.1.0/24,5,no,
    jawa,BOGOR,Tellers,10.0.2.0/24,5,no,
    Bali,Ubud,tellers,10.0.3.1/24,5,no,
    Lombok,Mataram,tellers,10.0.4.0/24,5,no,
    """
  stderr = """
    renumber: networks.csv:3: network "Tellers" is already on line 2
    renumber: networks.csv:4: range "10.0.3.1/24" has host bits set; its network is 10.0.3.0/24
    renumber: networks.csv:5: island "Lombok" isn't in the list of islands

    """
  expect run_on(header + rows) == refusal(stderr)
}

test "both files are read as a spreadsheet saves them" with scenarios {
  islands = "\u{feff}Island;Travel_Cost\r\nJawa;500\r\nBali;900\r\n"
  networks = "\u{feff}No;Island;Branch;Network;Range;Devices;Fixed;Zones;Notes\r\n"
    + "1;BALI;Ubud;tellers;10.0.1.0/24;4;No;core, atm;rack 1, shelf 2\r\n"
    + ";;;;;;;;\r\n"
    + "2;jawa;Bogor;tellers;10.0.1.0/255.255.255.128;7;NO;ATM core;\r\n"
  stdout = """
    Jawa: one trip at Rp 500, 7 devices at Rp 700
      Renumber Bogor / tellers (10.0.1.0/25), 7 devices
        clashes with Ubud / tellers (10.0.1.0/24) on Bali, which stays

    Travel: Rp 500 for 1 trip
    Effort: Rp 700 for 7 devices in 1 network
    Total:  Rp 1,200
    No plan costs less.

    """
  expect run_on(networks, islands: islands) == CommandResult { stdout }
}

test "two networks of one branch clash, and one with no devices still takes a trip" with scenarios {
  rows = """
    Bali,Ubud,tellers,10.0.1.0/24,5,no,
    Bali,Ubud,spare,10.0.1.128/25,0,no,
    Jawa,Bogor,tellers,10.0.2.0/24,5,no,
    """
  stdout = """
    Bali: one trip at Rp 900, 0 devices at Rp 0
      Renumber Ubud / spare (10.0.1.128/25), 0 devices
        clashes with Ubud / tellers (10.0.1.0/24) on Bali, which stays

    Travel: Rp 900 for 1 trip
    Effort: Rp 0 for 0 devices in 1 network
    Total:  Rp 900
    No plan costs less.

    """
  expect run_on(header + rows) == CommandResult { stdout }
}
