// The islands' and the networks' files, as the tests write them.

pub const header = "island,branch,network,range,devices,fixed,zones\n"
pub const new_prefix_header = "island,branch,network,range,devices,fixed,zones,new_prefix\n"

// Its eighth heading has two lines.
pub const header_of_fifteen =
  "{header.trim()},\"router\nmodel\",vendor,serial,rack,link,speed,city,notes\n"
