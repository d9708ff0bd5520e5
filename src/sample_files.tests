// The islands' and the networks' files, as the tests write them.

pub const header = "island,branch,network,range,devices,fixed,zones\n"
pub const new_prefix_header = "island,branch,network,range,devices,fixed,zones,new_prefix\n"
