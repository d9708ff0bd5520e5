// renumber ISLANDS NETWORKS --device-cost RUPIAH
//   [--search N] [--zones ZONES] [--pool RANGES] [--csv]
//
// Prints which networks to renumber, by island, and the clash that justifies each change.
import cli
import io
import printf
import ./bank { Bank, Rupiah }
import ./csv_line
import ./inventory { Inventory }
import ./pools { Pool }
import ./prefixes { Request }
import ./report { Report }
import ./csv_file { Mistakes }
import ./warnings
import ./zone_names

// A bank with no networks is never planned for, since its report would be an all-clear.
claim before Report.new(planned, _) { planned.networks.size > 0 }

// Finds clashing address ranges, and chooses which networks to renumber at a low cost.
data Options {
  islands: cli.File,    // CSV with the columns island, travel_cost
  networks: cli.File,   // CSV with island, branch, network, range, devices, fixed and maybe zones
  device_cost: Rupiah,  // what it costs to renumber one device
  search: u32 = 50,     // how long to look for a cheaper plan, in millions of steps
  zones: Text?,         // all of the zones, as in "core atm cctv"; a row with another is refused
  pool: Text?,          // ranges to hand out, as in "10.64.0.0/12"; a new_prefix column sets sizes
  csv: Bool,            // print a sheet for the crews, with a row for each change, and no report
}

Options is cli.Cli {
  islands as "ISLANDS",
  networks as "NETWORKS",
  device_cost as "--device-cost RUPIAH",
  search as "--search N",
  zones as "--zones ZONES",
  pool as "--pool RANGES"
}

table Outcome | exit_code: u8 {
  resolved    | 0
  unresolved  | 1
  bad_input   | 2
  output_lost | 3
  no_room     | 4
}

data Input { bank: Bank, pool: Pool?, requests: List<Request> }
data BadInput { messages: List<Text> }

fn read_file<T: Owned>(file: cli.File, parse: fn(Str) -> T fails Mistakes) -> T {
  text = io.read_text(file.path()) catch e { fail BadInput { messages: [e.unquoted()] } }
  parse(text) catch e {
    fail BadInput { messages: e.all.map(mistake => "{file}:{mistake.line}: {mistake.message}") }
  }
}

fn read_zone_list(list: Str) -> Set<Text> {
  zones = zone_names.read(list) catch e {
    fail BadInput { messages: ["--zones \"{list}\" {e.message()}"] }
  }

  if zones.is_empty() {
    fail BadInput { messages: ["--zones \"{list}\" has no zone"] }
  }

  Set.of(zones)
}

fn read_pool(list: Str) -> Pool {
  pools.read(list) catch e { fail BadInput { messages: ["--pool {e.message()}"] } }
}

fn load(options: Options) -> Input {
  listed_zones = options.zones.map(list => read_zone_list(list))
  pool = options.pool.map(list => read_pool(list))
  islands = read_file(options.islands, text => inventory.read_islands(text))
  found = read_file(options.networks, text => {
    inventory.read_networks(text, islands, listed_zones, reads_new_prefix: pool is not none)
  })

  if found.entries.is_empty() {
    fail BadInput { messages: ["{options.networks} has no networks"] }
  }

  warn(warnings.about_networks_file("{options.networks}", found))
  if pool is some(listed) { warn(warnings.about_pool(listed)) }

  requests = found.entries.map(entry => entry.request)
  bank = Bank { islands, networks: found.networks(), device_cost: options.device_cost }
  if not bank.has_countable_costs() {
    fail BadInput { messages: ["the costs or the devices are too large to add up"] }
  }

  Input { bank, pool, requests }
}

fn run(options: Options) -> Outcome {
  Input { bank, pool, requests } = load(options) catch e {
    for message in e.messages { complain(message) }
    return :bad_input
  }

  var found = Report(bank, Int(options.search) * 1_000_000)
  if pool is some(listed) { found.give_new_ranges(listed, requests) }
  warn(warnings.about_plan(found))
  (if options.csv { print_crew_sheet(found) } else { print_report(found) }) catch e {
    complain("the output is incomplete: {e}")
    return :output_lost
  }

  if not found.unresolved.is_empty() { return :unresolved }
  if found.unserved() > 0 { :no_room } else { :resolved }
}

fn print_report(found: Report) {
  io.with_stdout(add => found.each_line(line => add("{printable(line)}\n")))
}

fn print_crew_sheet(found: Report) {
  // The crews' sheet has no place for clashes between fixed networks, but we must be told of them.
  found.each_unresolved_line(line => complain(line))
  io.with_stdout(add => for row in found.crew_sheet() { add("{csv_line.of(row)}\n") })
}

fn warn(messages: [Text]) {
  for message in messages { complain("warning: {message}") }
}

fn complain(message: Str) { io.print_error("renumber: {printable(message)}") }

// Names come from a file, and mustn't be able to add a line or drive the terminal.
fn printable(line: Str) -> Text { printf.replace_control_chars(line) }

fn main() -> u8 {
  options = cli.read<Options>("renumber") catch e { return cli.report(e) }
  run(options).exit_code
}
