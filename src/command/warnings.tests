// The command's warnings, in the order in which it prints them.
import random
import server/scenarios { CommandResult }
import /src/main { nothing_to_do, refusal, run_on }
import /src/sample_files { header, new_prefix_header }

const no_zones_column = "renumber: warning: networks.csv has no zones column, so every network "
  + "must communicate with every other\n"

test "a misnamed zones column gets one warning, and a blank one gets none" with scenarios {
  (heading, cameras, tellers, stderr) = each(
    ("zone", "cctv", "core", "{no_zones_column}"),
    ("zones", "", "", ""),
    (" Zones", "", "", ""),
  )
  networks = """
    island,branch,network,range,devices,fixed,{heading}
    Jawa,Bogor,cameras,192.168.1.0/24,7,no,{cameras}
    Bali,Ubud,tellers,192.168.1.0/24,4,no,{tellers}
    """
  stdout = """
    Jawa: one trip at Rp 500, 7 devices at Rp 700
      Renumber Bogor / cameras (192.168.1.0/24), 7 devices
        clashes with Ubud / tellers (192.168.1.0/24) on Bali, which stays

    Travel: Rp 500 for 1 trip
    Effort: Rp 700 for 7 devices in 1 network
    Total:  Rp 1,200
    No plan costs less.

    """
  expect run_on(networks) == CommandResult { stdout, stderr }
  expect run_on(networks, "--zones atm") == CommandResult { stdout, stderr }
}

test "a range that isn't private is accepted, with a warning" with scenarios {
  rows = "Jawa,Bogor,tellers,192.168.1.0/24,5,no,\nBali,Ubud,tellers,192.186.1.0/24,4,no,"
  stderr = "renumber: warning: networks.csv:3: 192.186.1.0/24 isn't a private range\n"
  expect run_on(header + rows) == CommandResult { stdout: nothing_to_do, stderr }
}

test "a range that's only partly private gets a warning, and still clashes" with scenarios {
  rows = "Jawa,Jakarta,data center,172.0.0.0/11,400,yes,\nBali,Ubud,tellers,172.16.1.0/24,4,no,"
  stdout = """
    Bali: one trip at Rp 900, 4 devices at Rp 400
      Renumber Ubud / tellers (172.16.1.0/24), 4 devices
        clashes with Jakarta / data center (172.0.0.0/11) on Jawa, which is fixed

    Travel: Rp 900 for 1 trip
    Effort: Rp 400 for 4 devices in 1 network
    Total:  Rp 1,300
    No plan costs less.

    """
  stderr = "renumber: warning: networks.csv:2: 172.0.0.0/11 isn't a private range\n"
  expect run_on(header + rows) == CommandResult { stdout, stderr }
}

test "each row whose range isn't private is warned of by its line, even one that changes"
    with scenarios {
  rows = """
    Jawa,"Bogor
    Barat",a,11.0.0.0/8,1,no,

    Bali,Ubud,a,11.0.0.0/255.0.0.0,1,no,
    """
  stderr = """
    renumber: warning: networks.csv:2: 11.0.0.0/8 isn't a private range
    renumber: warning: networks.csv:5: 11.0.0.0/8 isn't a private range

    """
  expect run_on(header + rows).stderr == stderr
}

test "a range that's too small for its devices is accepted, with a warning" with scenarios {
  rows =
    "Jawa,Jakarta,data center,10.0.0.0/26,400,yes,core\nBali,Ubud,tellers,10.0.4.0/24,9,no,core"
  stderr = "renumber: warning: networks.csv:2: 10.0.0.0/26 is too small for 400 devices\n"
  expect run_on(header + rows) == CommandResult { stdout: nothing_to_do, stderr }
}

// Each range as it's written and as it's printed, and the most devices that it holds.
const rooms: List<(Text, Text, Int)> = [
  ("10.0.0.0/16", "10.0.0.0/16", 65_534),
  ("10.0.0.0/255.255.255.0", "10.0.0.0/24", 254),
  ("11.0.0.0/26", "11.0.0.0/26", 62),
  ("10.0.0.0/30", "10.0.0.0/30", 2),
  ("10.0.0.0/31", "10.0.0.0/31", 2),
  ("11.0.0.1/255.255.255.255", "11.0.0.1/32", 1),
  ("FD00:0::/120", "fd00::/120", 256),
  ("fd00::/128", "fd00::/128", 1),
  ("fd00::/96", "fd00::/96", 4_294_967_296),
]

test "just the rows that can't hold their devices are warned of, in order, whatever the options" (
  seed: u32,
) with scenarios {
  var rng = random.new(seed), rows = "", not_private = "", too_small = ""
  for line in 2..rng.between(3, 9) {
    (written, printed, room) = rooms[rng.below(rooms.size)]
    devices = room + rng.between(-1, 2)
    fixed = if rng.chance(0.5) { "yes" } else { "no" }
    zone = if line == 2 { "lone" } else { "" }
    new_prefix = if rng.chance(0.5) { "8" } else { "" }
    rows.add("Jawa,Solo,lan {line},{written},{devices},{fixed},{zone},{new_prefix}\n")

    start = "renumber: warning: networks.csv:{line}: {printed}"
    if printed.starts_with("11.") { not_private.add("{start} isn't a private range\n") }
    if devices > room {
      too_small.add("{start} is too small for {devices.with_commas()} devices\n")
    }
  }

  options =
    ["--csv", "--pool 11.0.0.0/8", "--zones lone", "--search 0"].filter(_ => rng.chance(0.5))
  stderr = run_on(new_prefix_header + rows, options.join(" ")).stderr
  (before, after) = stderr.cut_text("renumber: warning: only one network is in the zone")
  expect before == not_private + too_small
  expect after is some(rest) and not rest.contains("is too small")
}

test "networks in different zones may overlap, and a zone of one gets a warning" with scenarios {
  rows = """
    Jawa,Solo,a,10.0.0.0/24,1,no,core
    Jawa,Solo,b,10.0.1.0/24,1,no,core
    Ambon,Ambon,a,10.0.0.0/24,1,no,coer
    """
  result = run_on(header + rows)
  expect result.exit_code == 0 and result.stdout.starts_with("No network is to be renumbered.")
  expect result.stderr == "renumber: warning: only one network is in the zone \"coer\"\n"
}

test "a pool range that isn't private gets a warning, unless a file is refused" with scenarios {
  options = "--pool '10.64.0.0/16 11.0.0.0/255.255.0.0 2001:db8::/32'"
  stderr = "renumber: warning: --pool: 11.0.0.0/16 isn't a private range\n"
  expect run_on(header + "Bali,Ubud,a,10.0.0.0/8,1,no,", options)
    == CommandResult { stdout: nothing_to_do, stderr }
  expect run_on(header + "Bali,Ubud,a,10.0.0.0/8,1,maybe,", options)
    == refusal("renumber: networks.csv:2: fixed \"maybe\" isn't yes or no\n")
}

fn bank_with_ubud_tellers_in(zones: Str) -> Text {
  header + """
    Jawa,Jakarta,data center,10.0.0.0/16,400,yes,
    Jawa,Bogor,cameras,192.168.2.0/24,7,no,cctv
    Jawa,Bogor,tellers,192.168.1.0/24,5,no,core
    Bali,Ubud,tellers,192.168.2.0/25,4,no,{zones}
    Bali,Ubud,cameras,192.168.3.0/24,6,no,cctv
    """
}

test "two networks that the data center can't tell apart stay, with a warning" with scenarios {
  stderr = "renumber: warning: Ubud / tellers (192.168.2.0/25) on Bali shares addresses with "
    + "Bogor / cameras (192.168.2.0/24) on Jawa, and both must reach "
    + "Jakarta / data center (10.0.0.0/16) on Jawa\n"
  expect run_on(bank_with_ubud_tellers_in("core"))
    == CommandResult { stdout: nothing_to_do, stderr }
}

test "a common zone makes the plan part two networks that share addresses, with no warning"
    with scenarios {
  result = run_on(bank_with_ubud_tellers_in("core cctv"))
  expect result.stdout.contains("Renumber Bogor / cameras") and result.stderr == ""
}

test "the third network in a warning of shared addresses may be one that changes" with scenarios {
  rows = """
    Jawa,Bogor,cameras,192.168.2.0/24,8,no,cctv
    Bali,Ubud,tellers,192.168.2.0/24,4,no,core
    Jawa,Jakarta,ledger,10.0.0.0/24,50,yes,core
    Jawa,Jakarta,monitoring,10.0.0.0/25,3,no,core cctv
    """
  stdout = """
    Jawa: one trip at Rp 500, 3 devices at Rp 300
      Renumber Jakarta / monitoring (10.0.0.0/25), 3 devices
        clashes with Jakarta / ledger (10.0.0.0/24) on Jawa, which is fixed

    Travel: Rp 500 for 1 trip
    Effort: Rp 300 for 3 devices in 1 network
    Total:  Rp 800
    No plan costs less.

    """
  stderr = "renumber: warning: Ubud / tellers (192.168.2.0/24) on Bali shares addresses with "
    + "Bogor / cameras (192.168.2.0/24) on Jawa, and both must reach "
    + "Jakarta / monitoring (10.0.0.0/25) on Jawa\n"
  expect run_on(header + rows) == CommandResult { stdout, stderr }
}

test "a name can't add a line to a warning" with scenarios {
  rows = """
    Jawa,"x
    y",a,10.0.0.0/8,1,no,core cctv
    Jawa,Bogor,a,192.168.2.0/24,1,no,cctv
    Bali,Ubud,a,192.168.2.0/24,1,no,core
    """
  expect run_on(header + rows).stderr.ends_with("must reach x\u{fffd}y / a (10.0.0.0/8) on Jawa\n")
}

test "each IPv4 change that keeps a /16 or larger gets a warning, with room or without"
    with scenarios {
  rows = """
    Jawa,Jakarta,stays,10.0.0.0/8,400,yes,,
    Jawa,Jakarta,stays too,fd00::/8,400,yes,,
    Bali,Ubud,no room,10.2.0.0/15,1,no,,
    Jawa,Bogor,room,10.1.0.0/16,38,no,,
    Jawa,Bogor,smaller,10.4.0.0/17,5,no,,
    Jawa,Bogor,meant,10.5.0.0/16,5,no,,16
    Jawa,Bogor,shrunk,10.6.0.0/16,5,no,,26
    Jawa,Bogor,ipv6,fd00::/16,5,no,,
    """
  advice = "the column new_prefix can give it a smaller range"
  stderr = """
    renumber: warning: Bogor / room (10.1.0.0/16) on Jawa asks for a /16 for 38 devices; {advice}
    renumber: warning: Ubud / no room (10.2.0.0/15) on Bali asks for a /15 for 1 device; {advice}

    """
  expect run_on(new_prefix_header + rows, "--pool 172.20.0.0/16").stderr == stderr
  expect run_on(new_prefix_header + rows).stderr == ""
  roomy = run_on(new_prefix_header + rows, "--pool '172.16.0.0/12 fc00::/8'")
  expect roomy.exit_code == 0 and roomy.stderr == stderr
}

test "warnings are about the networks' file, then the pool, and then the plan" with scenarios {
  rows = """
    Jawa,Jakarta,data center,10.0.0.0/24,400,yes,
    Jawa,Bogor,tellers,10.0.0.0/16,5,no,core
    Jawa,Bogor,cameras,192.168.2.0/24,8,no,cctv
    Bali,Ubud,tellers,192.168.2.0/24,4,no,core
    Bali,Kuta,tellers,192.186.1.0/24,6,no,core
    """
  stdout = """
    Jawa: one trip at Rp 500, 5 devices at Rp 500
      Renumber Bogor / tellers (10.0.0.0/16), 5 devices
        clashes with Jakarta / data center (10.0.0.0/24) on Jawa, which is fixed
        new range 11.0.0.0/16

    Travel: Rp 500 for 1 trip
    Effort: Rp 500 for 5 devices in 1 network
    Total:  Rp 1,000
    No plan costs less.

    """
  messages: List<Text> = [
    "networks.csv:6: 192.186.1.0/24 isn't a private range",
    "networks.csv:2: 10.0.0.0/24 is too small for 400 devices",
    `only one network is in the zone "cctv"`,
    "--pool: 11.0.0.0/16 isn't a private range",
    "Ubud / tellers (192.168.2.0/24) on Bali shares addresses with "
      + "Bogor / cameras (192.168.2.0/24) on Jawa, and both must reach "
      + "Jakarta / data center (10.0.0.0/24) on Jawa",
    "Bogor / tellers (10.0.0.0/16) on Jawa asks for a /16 for 5 devices; "
      + "the column new_prefix can give it a smaller range",
  ]
  stderr = messages.map(message => "renumber: warning: {message}\n").join("")
  expect run_on(header + rows, "--pool 11.0.0.0/16") == CommandResult { stdout, stderr }
}

test "costs that can't be added are refused after the warnings about the input" with scenarios {
  stderr = """
    renumber: warning: networks.csv:2: 11.0.0.0/24 isn't a private range
    renumber: warning: --pool: 12.0.0.0/8 isn't a private range
    renumber: the costs or the devices are too large to add up

    """
  command = "islands.csv networks.csv --device-cost {Int.max_value()} --pool 12.0.0.0/8"
  expect run_on(header + "Jawa,Solo,lan,11.0.0.0/24,2,no,", command: command) == refusal(stderr)
}

test "a file that's refused gets no warnings" with scenarios {
  networks = header + "Jawa,Bogor,a,11.0.0.0/8,1,no,\nBali,Ubud,a,10.0.0.0/8,1,maybe,"
  expect run_on(networks) == refusal("renumber: networks.csv:3: fixed \"maybe\" isn't yes or no\n")
}
