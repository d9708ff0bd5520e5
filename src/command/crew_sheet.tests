// What the command prints with --csv.
import server/scenarios { CommandResult }
import /src/main { refusal, run_on }
import /src/sample_files { header, new_prefix_header }

const crew_header = "island,branch,network,range,devices,new_range,clashes_with\n"

fn crew_sheet(rows: Str) -> Text { "{crew_header}{rows}\n" }

test "--csv prints the crews' sheet in place of the report" with scenarios {
  rows = "Bali,Ubud,tellers,192.168.1.0/24,4,no,\nJawa,Bogor,tellers,192.168.1.0/24,5,no,"
  stdout = crew_sheet(
    "Jawa,Bogor,tellers,192.168.1.0/24,5,10.64.0.0/24,Ubud / tellers (192.168.1.0/24) on Bali"
  )
  expect run_on(header + rows, "--csv --pool 10.64.0.0/16") == CommandResult { stdout }
}

test "--csv keeps the report's order, with plain digits, and no new range without a pool"
    with scenarios {
  rows = """
    Jawa,Jakarta,data center,192.168.0.0/16,400,yes,
    Bali,Ubud,tellers,192.168.1.0/255.255.255.0,4,no,
    Jawa,Solo,office,192.168.8.0/21,1200,no,
    Jawa,Bogor,tellers,192.168.4.0/24,5,no,
    Jawa,Bogor,atm,192.168.3.0/26,0,no,
    Bali,Kuta,tellers,10.1.0.0/24,7,no,
    """
  changes = """
    Jawa,Bogor,tellers,192.168.4.0/24,5,,Jakarta / data center (192.168.0.0/16) on Jawa
    Jawa,Bogor,atm,192.168.3.0/26,0,,Jakarta / data center (192.168.0.0/16) on Jawa
    Jawa,Solo,office,192.168.8.0/21,1200,,Jakarta / data center (192.168.0.0/16) on Jawa
    Bali,Ubud,tellers,192.168.1.0/24,4,,Jakarta / data center (192.168.0.0/16) on Jawa
    """
  expect run_on(header + rows, "--csv") == CommandResult { stdout: crew_sheet(changes) }
}

test "--csv spells ranges as the report does, and a blank new_prefix is never refused"
    with scenarios {
  rows = """
    Bali,Ubud,tellers,fd00:1::/64,4,no,,
    Jawa,Bogor,tellers,FD00:0001:0:0::/64,5,no,,
    Bali,Kuta,atm,10.1.0.0/24,50,no,,
    Jawa,Solo,atm,10.1.0.0/29,40,no,,
    """
  changes = """
    Jawa,Bogor,tellers,fd00:1::/64,5,fd00:2::/64,Ubud / tellers (fd00:1::/64) on Bali
    Jawa,Solo,atm,10.1.0.0/29,40,10.64.0.0/29,Kuta / atm (10.1.0.0/24) on Bali
    """
  stderr = "renumber: warning: networks.csv:5: 10.1.0.0/29 is too small for 40 devices\n"
  expect run_on(new_prefix_header + rows, "--csv --pool '10.64.0.0/16 fd00:2::/48'")
    == CommandResult { stdout: crew_sheet(changes), stderr }
}

test "--csv says where the pool had no room, and the exit code is still 4" with scenarios {
  rows = """
    Jawa,Jakarta,data center,192.168.0.0/16,400,yes,,
    Jawa,Bogor,atm,192.168.3.0/24,2,no,,28
    Jawa,Solo,office,192.168.6.0/23,30,no,,
    Bali,Ubud,tellers,192.168.1.0/25,4,no,,
    """
  changes = """
    Jawa,Bogor,atm,192.168.3.0/24,2,10.64.0.128/28,Jakarta / data center (192.168.0.0/16) on Jawa
    Jawa,Solo,office,192.168.6.0/23,30,no room,Jakarta / data center (192.168.0.0/16) on Jawa
    Bali,Ubud,tellers,192.168.1.0/25,4,10.64.0.0/25,Jakarta / data center (192.168.0.0/16) on Jawa
    """
  expect run_on(new_prefix_header + rows, "--csv --pool 10.64.0.0/24")
    == CommandResult { exit_code: 4, stdout: crew_sheet(changes) }
}

test "--csv quotes just the cells with a comma or a double quote" with scenarios {
  rows = """
    Bali,"Ubud, Raya",tellers,192.168.1.0/24,4,no,
    "Jawa, Barat",Bogor; Kota,"the ""old"" lan",192.168.1.0/24,5,no,
    """
  stdout = crew_sheet(
    `"Jawa, Barat",Bogor; Kota,"the ""old"" lan",192.168.1.0/24,5,,`
      + `"Ubud, Raya / tellers (192.168.1.0/24) on Bali"`
  )
  islands = "island,travel_cost\n\"Jawa, Barat\",1000\nBali,3000\n"
  expect run_on(header + rows, "--csv", islands: islands) == CommandResult { stdout }
}

test "a name can't add a row to the crews' sheet, and an IPv6 scope can't add a cell"
    with scenarios {
  rows = "Bali,\"a\r\nb\",lan,fe80::/64,1,yes,\nJawa,\"x\ny\u{1b}\",lan,\"fe80::%c,d/64\",1,no,"
  stdout = crew_sheet(
    "Jawa,x\u{fffd}y\u{fffd},lan,\"fe80::%c,d/64\",1,,a\u{fffd}\u{fffd}b / lan (fe80::/64) on Bali"
  )
  expect run_on(header + rows, "--csv") == CommandResult { stdout }
}

test "with nothing to renumber, --csv prints just the header, and warnings stay off it"
    with scenarios {
  rows = "Bali,Ubud,tellers,192.168.1.0/24,4,no,\nJawa,Bogor,tellers,192.186.1.0/24,5,no,"
  stderr = "renumber: warning: networks.csv:3: 192.186.1.0/24 isn't a private range\n"
  expect run_on(header + rows, "--csv") == CommandResult { stdout: crew_header, stderr }
}

test "with bad input, --csv doesn't even print the header" with scenarios {
  rows = "Bali,Ubud,tellers,192.168.1.0/0.0.0.255,4,no,\nJawa,Bogor,tellers,192.168.1.0/24,5,no,"
  expect run_on(header + rows, "--csv") == refusal(
    "renumber: networks.csv:2: range \"192.168.1.0/0.0.0.255\" has a wildcard mask, which "
      + "Python would read as 192.168.1.0/24; write the prefix length you mean\n"
  )
}

test "a range with one device too many gets its warning with a pool and --csv too" with scenarios {
  networks = """
    {header.trim()},new prefix
    Bali,Ubud,tellers,10.0.1.0/24,254,yes,core,
    Jawa,Bogor,tellers,10.0.1.0/255.255.255.0,255,no,core,23

    """
  stdout = crew_sheet(
    "Jawa,Bogor,tellers,10.0.1.0/24,255,10.64.0.0/24,Ubud / tellers (10.0.1.0/24) on Bali"
  )
  stderr = "renumber: warning: networks.csv:3: 10.0.1.0/24 is too small for 255 devices\n"
  expect run_on(networks, "--pool 10.64.0.0/12 --csv") == CommandResult { stdout, stderr }
}

test "a clash between fixed networks has no row in the crews' sheet, and the exit code is 1"
    with scenarios {
  rows = """
    Jawa,Jakarta,atm,10.0.0.0/24,40,yes,
    Bali,Kuta,atm,10.0.0.0/25,10,yes,
    Jawa,Bogor,tellers,10.0.0.128/25,5,no,
    """
  jakarta = "Jakarta / atm (10.0.0.0/24) on Jawa"
  stdout = crew_sheet("Jawa,Bogor,tellers,10.0.0.128/25,5,,{jakarta}")
  stderr = """
    renumber: UNRESOLVED: 1 clash between fixed networks
    renumber:   {jakarta} clashes with Kuta / atm (10.0.0.0/25) on Bali

    """
  expect run_on(header + rows, "--csv") == CommandResult { exit_code: 1, stdout, stderr }
}

test "with --csv, each clash between fixed networks goes to standard error, after the warnings"
    with scenarios {
  rows = """
    Jawa,Jakarta,atm,10.0.0.0/24,40,yes,
    Bali,Kuta,atm,10.0.0.0/25,10,yes,
    Bali,"x
    y",atm,10.0.0.128/25,10,yes,
    Jawa,Bogor,tellers,10.0.0.0/23,5,no,
    """
  stdout =
    crew_sheet("Jawa,Bogor,tellers,10.0.0.0/23,5,no room,Jakarta / atm (10.0.0.0/24) on Jawa")
  jakarta = "Jakarta / atm (10.0.0.0/24) on Jawa"
  stderr = """
    renumber: warning: --pool: 11.0.0.0/24 isn't a private range
    renumber: UNRESOLVED: 2 clashes between fixed networks
    renumber:   {jakarta} clashes with Kuta / atm (10.0.0.0/25) on Bali
    renumber:   {jakarta} clashes with x\u{fffd}y / atm (10.0.0.128/25) on Bali

    """
  expect run_on(header + rows, "--csv --pool 11.0.0.0/24")
    == CommandResult { exit_code: 1, stdout, stderr }
}
