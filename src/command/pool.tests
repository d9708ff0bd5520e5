// What the command does with --pool.
import server/scenarios { CommandResult }
import /src/main { refusal, run_on }
import /src/sample_files { header, new_prefix_header }

test "the largest new ranges are served first, and equal ones in the report's order"
    with scenarios {
  rows = """
    Jawa,Jakarta,data center,192.168.0.0/16,400,yes,
    Bali,Ubud,tellers,192.168.1.0/24,4,no,
    Jawa,Solo,tellers,192.168.2.0/24,6,no,
    Jawa,Bogor,atm,192.168.3.0/26,2,no,
    Jawa,Bogor,tellers,192.168.4.0/24,5,no,
    Bali,Kuta,office,192.168.6.0/23,30,no,
    """
  stdout = """
    Jawa: one trip at Rp 500, 13 devices at Rp 1,300
      Renumber Bogor / atm (192.168.3.0/26), 2 devices
        clashes with Jakarta / data center (192.168.0.0/16) on Jawa, which is fixed
        new range 10.64.5.0/26
      Renumber Bogor / tellers (192.168.4.0/24), 5 devices
        clashes with Jakarta / data center (192.168.0.0/16) on Jawa, which is fixed
        new range 10.64.2.0/24
      Renumber Solo / tellers (192.168.2.0/24), 6 devices
        clashes with Jakarta / data center (192.168.0.0/16) on Jawa, which is fixed
        new range 10.64.3.0/24

    Bali: one trip at Rp 900, 34 devices at Rp 3,400
      Renumber Kuta / office (192.168.6.0/23), 30 devices
        clashes with Jakarta / data center (192.168.0.0/16) on Jawa, which is fixed
        new range 10.64.0.0/23
      Renumber Ubud / tellers (192.168.1.0/24), 4 devices
        clashes with Jakarta / data center (192.168.0.0/16) on Jawa, which is fixed
        new range 10.64.4.0/24

    Travel: Rp 1,400 for 2 trips
    Effort: Rp 4,700 for 47 devices in 5 networks
    Total:  Rp 6,100
    No plan costs less.

    """
  expect run_on(header + rows, "--pool 10.64.0.0/16") == CommandResult { stdout }
}

test "every range in the networks' file is taken, whatever its zones, and even if it changes"
    with scenarios {
  rows = """
    Bali,Ubud,tellers,10.0.0.0/24,4,no,core
    Jawa,Bogor,tellers,10.0.0.0/23,5,no,core
    Bali,Ubud,cameras,10.0.2.128/25,3,no,cctv
    Bali,Kuta,cameras,192.168.1.0/24,8,no,cctv
    Jawa,Bogor,cameras,192.168.1.0/24,2,no,cctv
    """
  stdout = """
    Jawa: one trip at Rp 500, 7 devices at Rp 700
      Renumber Bogor / tellers (10.0.0.0/23), 5 devices
        clashes with Ubud / tellers (10.0.0.0/24) on Bali, which stays
        new range 10.0.4.0/23
      Renumber Bogor / cameras (192.168.1.0/24), 2 devices
        clashes with Kuta / cameras (192.168.1.0/24) on Bali, which stays
        new range 10.0.3.0/24

    Travel: Rp 500 for 1 trip
    Effort: Rp 700 for 7 devices in 2 networks
    Total:  Rp 1,200
    No plan costs less.

    """
  expect run_on(header + rows, "--pool 10.0.0.0/255.255.248.0") == CommandResult { stdout }
}

test "each family draws on its own ranges, and a mapped range takes IPv4 addresses" with scenarios {
  rows = """
    Bali,Ubud,office,fd00:1::/64,6,no,
    Jawa,Bogor,office,fd00:1::/64,7,no,
    Bali,Ubud,tellers,192.168.1.0/24,4,no,
    Jawa,Bogor,tellers,192.168.1.0/24,5,no,
    Bali,Kuta,atm,::ffff:10.64.0.0/120,2,no,
    """
  stdout = """
    Jawa: one trip at Rp 500, 12 devices at Rp 1,200
      Renumber Bogor / office (fd00:1::/64), 7 devices
        clashes with Ubud / office (fd00:1::/64) on Bali, which stays
        new range fd00:1:0:1::/64
      Renumber Bogor / tellers (192.168.1.0/24), 5 devices
        clashes with Ubud / tellers (192.168.1.0/24) on Bali, which stays
        new range 10.64.1.0/24

    Travel: Rp 500 for 1 trip
    Effort: Rp 1,200 for 12 devices in 2 networks
    Total:  Rp 1,700
    No plan costs less.

    """
  expect run_on(header + rows, "--pool 'fd00:1::/48 10.64.0.0/16'") == CommandResult { stdout }
}

test "new_prefix sets the size, and the pool's ranges are tried as they're listed" with scenarios {
  rows = """
    Jawa,Jakarta,data center,10.0.0.0/16,400,yes,,
    Jawa,Bogor,tellers,10.0.0.0/16,62,no,,/26
    Jawa,Solo,tellers,10.0.1.0/27,25,no,,24
    Jawa,Solo,link,10.0.2.0/30,2,no,,31
    Jawa,Tegal,atm,10.0.3.0/28,3,no,,
    """
  stdout = """
    Jawa: one trip at Rp 500, 92 devices at Rp 9,200
      Renumber Bogor / tellers (10.0.0.0/16), 62 devices
        clashes with Jakarta / data center (10.0.0.0/16) on Jawa, which is fixed
        new range 172.20.0.0/26
      Renumber Solo / tellers (10.0.1.0/27), 25 devices
        clashes with Jakarta / data center (10.0.0.0/16) on Jawa, which is fixed
        new range 10.64.0.0/24
      Renumber Solo / link (10.0.2.0/30), 2 devices
        clashes with Jakarta / data center (10.0.0.0/16) on Jawa, which is fixed
        new range 172.20.0.80/31
      Renumber Tegal / atm (10.0.3.0/28), 3 devices
        clashes with Jakarta / data center (10.0.0.0/16) on Jawa, which is fixed
        new range 172.20.0.64/28

    Travel: Rp 500 for 1 trip
    Effort: Rp 9,200 for 92 devices in 4 networks
    Total:  Rp 9,700
    No plan costs less.

    """
  expect run_on(new_prefix_header + rows, "--pool '172.20.0.0/25, 10.64.0.0/24'")
    == CommandResult { stdout }
}

test "new_prefix is checked even in a row that stays, but only with a pool" with scenarios {
  rows = "Jawa,Bogor,tellers,192.168.1.0/24,5,no,,\nBali,Ubud,tellers,192.168.1.0/24,63,no,,26"
  expect run_on(new_prefix_header + rows, "--pool 10.64.0.0/16")
    == refusal("renumber: networks.csv:3: new_prefix \"26\" is too small for 63 devices\n")
  without = run_on(new_prefix_header + rows)
  expect without.exit_code == 0 and without.stderr == ""
}

test "networks that find no room are counted, with the exit code 4, and the rest are served"
    with scenarios {
  rows = """
    Jawa,Jakarta,data center,10.0.0.0/16,400,yes,
    Jawa,Bogor,office,10.0.0.0/23,9,no,
    Bali,Kuta,tellers,10.0.2.0/25,4,no,
    Jawa,Solo,tellers,10.0.3.0/25,6,no,
    Jawa,Bogor,tellers,10.0.4.0/25,5,no,
    """
  stdout = """
    Jawa: one trip at Rp 500, 20 devices at Rp 2,000
      Renumber Bogor / office (10.0.0.0/23), 9 devices
        clashes with Jakarta / data center (10.0.0.0/16) on Jawa, which is fixed
        no room in the pool for a /23
      Renumber Bogor / tellers (10.0.4.0/25), 5 devices
        clashes with Jakarta / data center (10.0.0.0/16) on Jawa, which is fixed
        new range 10.64.0.0/25
      Renumber Solo / tellers (10.0.3.0/25), 6 devices
        clashes with Jakarta / data center (10.0.0.0/16) on Jawa, which is fixed
        new range 10.64.0.128/25

    Bali: one trip at Rp 900, 4 devices at Rp 400
      Renumber Kuta / tellers (10.0.2.0/25), 4 devices
        clashes with Jakarta / data center (10.0.0.0/16) on Jawa, which is fixed
        no room in the pool for a /25

    NO ROOM: 2 networks got no new range

    Travel: Rp 1,400 for 2 trips
    Effort: Rp 2,400 for 24 devices in 4 networks
    Total:  Rp 3,800
    No plan costs less.

    """
  expect run_on(header + rows, "--pool 10.64.0.0/24") == CommandResult { exit_code: 4, stdout }
}

test "a new range never spans two of the pool's ranges, even if they touch" with scenarios {
  rows = "Jawa,Bogor,tellers,10.0.1.0/24,5,no,\nBali,Ubud,tellers,10.0.1.0/24,5,no,\n"
  stdout = """
    Jawa: one trip at Rp 500, 5 devices at Rp 500
      Renumber Bogor / tellers (10.0.1.0/24), 5 devices
        clashes with Ubud / tellers (10.0.1.0/24) on Bali, which stays
        no room in the pool for a /24

    NO ROOM: 1 network got no new range

    Travel: Rp 500 for 1 trip
    Effort: Rp 500 for 5 devices in 1 network
    Total:  Rp 1,000
    No plan costs less.

    """
  expect run_on(header + rows, "--pool '10.64.0.0/25 10.64.0.128/25'")
    == CommandResult { exit_code: 4, stdout }
}

test "NO ROOM comes after UNRESOLVED, whose exit code wins" with scenarios {
  rows = """
    Jawa,Jakarta,atm,10.0.0.0/24,40,yes,
    Bali,Kuta,atm,10.0.0.0/25,10,yes,
    Jawa,Bogor,tellers,10.0.0.128/25,5,no,
    Jawa,Bogor,office,fd00:1::/64,7,no,
    Bali,Ubud,office,fd00:1::/64,6,no,
    """
  stdout = """
    Jawa: one trip at Rp 500, 12 devices at Rp 1,200
      Renumber Bogor / tellers (10.0.0.128/25), 5 devices
        clashes with Jakarta / atm (10.0.0.0/24) on Jawa, which is fixed
        new range 11.0.0.0/25
      Renumber Bogor / office (fd00:1::/64), 7 devices
        clashes with Ubud / office (fd00:1::/64) on Bali, which stays
        no room in the pool for a /64

    UNRESOLVED: 1 clash between fixed networks
      Jakarta / atm (10.0.0.0/24) on Jawa clashes with Kuta / atm (10.0.0.0/25) on Bali

    NO ROOM: 1 network got no new range

    Travel: Rp 500 for 1 trip
    Effort: Rp 1,200 for 12 devices in 2 networks
    Total:  Rp 1,700
    No plan costs less.

    """
  stderr = "renumber: warning: --pool: 11.0.0.0/16 isn't a private range\n"
  expect run_on(header + rows, "--pool 11.0.0.0/16")
    == CommandResult { exit_code: 1, stdout, stderr }
}

test "a bad pool stops the run" with scenarios {
  (pool, complaint) = each(
    (" , ", "has no range"),
    ("10.64.0.0/12 10.65.0.0/16", "ranges 10.64.0.0/12 and 10.65.0.0/16 overlap"),
    ("::/8", `range "::/8" overlaps ::ffff:0:0/96, which stands for the IPv4 addresses`),
  )
  expect run_on(header, "--pool '{pool}'") == refusal("renumber: --pool {complaint}\n")
}

test "a wildcard mask in the pool is refused" with scenarios {
  rows = "Jawa,Bogor,tellers,192.168.1.0/24,5,no,\nBali,Ubud,tellers,192.168.1.0/24,4,no,"
  expect run_on(header + rows, "--pool 10.64.0.0/0.0.255.255") == refusal(
    "renumber: --pool range \"10.64.0.0/0.0.255.255\" has a wildcard mask, which Python "
      + "would read as 10.64.0.0/16; write the prefix length you mean\n"
  )
}
