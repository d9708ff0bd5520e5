// The islands' and the networks' files, as the tests write and read them.
import ./bank { Island }
import ./inventory { read_islands, read_networks }

pub const header = "island,branch,network,range,devices,fixed,zones\n"
pub const new_prefix_header = "island,branch,network,range,devices,fixed,zones,new_prefix\n"

// Its eighth heading has two lines.
pub const header_of_fifteen =
  "{header.trim()},\"router\nmodel\",vendor,serial,rack,link,speed,city,notes\n"

pub fn two_islands() -> List<Island> {
  read_islands("island,travel_cost\nJawa,0\nFlores,9000000\n")
}

pub type FileKind = islands | networks

// Each mistake that reading the text finds, after the number of its line.
pub fn mistakes_in(
  kind: FileKind,
  text: Str,
  listed_zones: Set<Text>? = none,
  reads_new_prefix: Bool = false,
) -> List<Text> {
  {
    match kind {
      :islands => { _ = read_islands(text) }
      :networks => {
        _ = read_networks(text, two_islands(), listed_zones, reads_new_prefix)
      }
    }
  } catch e {
    return e.all.map(mistake => "{mistake.line}: {mistake.message}")
  }

  []
}
