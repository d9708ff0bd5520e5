// These tests run the real main, and the real ipaddress, on a simulated machine. Those here are
// about the report, and command/ has a file for each other topic.
import server/scenarios { CommandResult, run_command }
import ./sample_files { header }

const usual_islands = "island,travel_cost\nJawa,500\nBali,900\nFlores,9000\nAmbon,12000\n"
const usual_command = "islands.csv networks.csv --device-cost 100"

// Runs the command once, on a new machine that has these two files.
pub fn run_on(
  networks: Str,
  options: Str = "",
  islands: Str = usual_islands,
  command: Str = usual_command,
) -> CommandResult {
  files = [("islands.csv", islands.bytes), ("networks.csv", networks.bytes)]
  var result: CommandResult? = none
  scenarios.run(main, autostart: false, files: files, () => {
    result = run_command("{command} {options}")
  })

  result else panic("the scene ran")
}

pub fn refusal(message: Str) -> CommandResult { CommandResult { exit_code: 2, stderr: message } }

pub const nothing_to_do = """
  No network is to be renumbered.

  Travel: Rp 0 for 0 trips
  Effort: Rp 0 for 0 devices in 0 networks
  Total:  Rp 0
  No plan costs less.

  """

test "the work is printed by island and branch, with one trip for each island" with scenarios {
  rows = """
    Jawa,Jakarta,core,10.0.0.0/16,400,yes,
    Flores,Maumere,tellers,10.0.1.0/24,12,no,
    Flores,Ende,tellers,10.0.2.0/24,1,no,
    Flores,Maumere,atm,10.0.3.0/24,2,no,
    Ambon,Ambon,tellers,10.1.0.0/24,7,no,
    Jawa,Solo,tellers,10.1.0.128/25,5,no,
    """
  stdout = """
    Jawa: one trip at Rp 500, 5 devices at Rp 500
      Renumber Solo / tellers (10.1.0.128/25), 5 devices
        clashes with Ambon / tellers (10.1.0.0/24) on Ambon, which stays

    Flores: one trip at Rp 9,000, 15 devices at Rp 1,500
      Renumber Ende / tellers (10.0.2.0/24), 1 device
        clashes with Jakarta / core (10.0.0.0/16) on Jawa, which is fixed
      Renumber Maumere / tellers (10.0.1.0/24), 12 devices
        clashes with Jakarta / core (10.0.0.0/16) on Jawa, which is fixed
      Renumber Maumere / atm (10.0.3.0/24), 2 devices
        clashes with Jakarta / core (10.0.0.0/16) on Jawa, which is fixed

    Travel: Rp 9,500 for 2 trips
    Effort: Rp 2,000 for 20 devices in 4 networks
    Total:  Rp 11,500
    No plan costs less.

    """
  expect run_on(header + rows) == CommandResult { stdout }
}

test "two networks of one branch clash, and one with no devices still takes a trip" with scenarios {
  rows = """
    Bali,Ubud,tellers,10.0.1.0/24,5,no,
    Bali,Ubud,spare,10.0.1.128/25,0,no,
    Jawa,Bogor,tellers,10.0.2.0/24,5,no,
    """
  stdout = """
    Bali: one trip at Rp 900, 0 devices at Rp 0
      Renumber Ubud / spare (10.0.1.128/25), 0 devices
        clashes with Ubud / tellers (10.0.1.0/24) on Bali, which stays

    Travel: Rp 900 for 1 trip
    Effort: Rp 0 for 0 devices in 1 network
    Total:  Rp 900
    No plan costs less.

    """
  expect run_on(header + rows) == CommandResult { stdout }
}

test "a clash between fixed networks is reported, with the exit code 1" with scenarios {
  rows = "Jawa,Jakarta,core,10.0.0.0/16,400,yes,\nAmbon,Ambon,switch,10.0.9.0/24,2,yes,"
  stdout = """
    No network is to be renumbered.

    UNRESOLVED: 1 clash between fixed networks
      Jakarta / core (10.0.0.0/16) on Jawa clashes with Ambon / switch (10.0.9.0/24) on Ambon

    Travel: Rp 0 for 0 trips
    Effort: Rp 0 for 0 devices in 0 networks
    Total:  Rp 0
    No plan costs less.

    """
  expect run_on(header + rows) == CommandResult { exit_code: 1, stdout }
}

test "a name can't add a line to the plan" with scenarios {
  rows = "Jawa,Solo,a,10.0.0.0/8,1,yes,\nJawa,\"x\nTotal: 0\u{1b}\",b,10.0.0.0/8,1,no,"
  expect run_on(header + rows).stdout.contains("Renumber x\u{fffd}Total: 0\u{fffd} / b")
}

test "a search that's cut short still gives a plan, and doesn't call it the cheapest"
    with scenarios {
  networks = header + "Jawa,Solo,a,10.0.0.0/8,1,no,\nAmbon,Ambon,b,10.0.0.0/8,1,no,"
  stdout = run_on(networks, "--search 0").stdout
  expect stdout.contains("Renumber Solo") and stdout.contains("a cheaper plan may exist")
}

test "--search counts in millions of steps" with scenarios {
  rows = List.filled_by(100, at => "Jawa,Solo,lan {at},10.0.0.0/8,{at + 1},no,")
  stdout = run_on(header + rows.join("\n"), "--search 1").stdout
  expect stdout.ends_with("Total:  Rp 495,500\nNo plan costs less.\n")
}

test "a plan that costs nothing is the cheapest, even with no search" with scenarios {
  rows = "Jawa,Bogor,tellers,10.0.1.0/24,5,no,core\nBali,Ubud,tellers,10.0.2.0/24,5,no,core\n"
  expect run_on(header + rows, "--search 0") == CommandResult { stdout: nothing_to_do }
}

test "a plan whose work is all free is the cheapest, even with no search" with scenarios {
  rows = "Jawa,Bogor,tellers,10.0.1.0/24,0,no,\nBali,Ubud,tellers,10.0.1.0/24,5,no,\n"
  islands = "island,travel_cost\nJawa,0\nBali,900\n"
  expect run_on(header + rows, "--search 0", islands: islands).stdout
    .ends_with("in 1 network\nTotal:  Rp 0\nNo plan costs less.\n")
}
