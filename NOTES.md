# Notes

## Rules that must always hold
1. No two networks that we leave unchanged, and that must communicate, share an address, unless
   both are fixed.
2. We're never told to renumber a fixed network, and we're told of every clash between two of them.
3. We pay for one trip to each island that has work, and for no other trip.
4. Nobody renumbers a network for nothing: each change names a clash with a network that stays.
5. A plan is only called the cheapest if no plan costs less.
6. A wildcard mask is never taken for a netmask, but for `/255.255.255.255`, which is both.
7. When we list our zones, no plan rests on a zone outside the list.
8. Stray quotes never make a whole row vanish: its network is read, or the file is refused.
9. If two networks that stay share an address and needn't communicate, but must both reach a third,
   we're warned of the later one. The two may be fixed, and the third may stay or change.
10. In a file that's accepted, we're warned of every row whose range can't hold its devices, and no
    other row gets that warning.
11. A warning changes neither the report nor the exit code.
12. Each new range is a valid network of the length asked for, inside the pool. It shares no address
    with any range in the networks' file, or with another new range.
13. We're only told NO ROOM if there's no way to fit all of the new ranges into the pool's free
    addresses of their kind.
14. The pool never changes which networks are renumbered, or the costs.
15. The crews' sheet has just the changes that the report would have, each once, with the same new
    ranges. Each of its rows reads back as seven cells, whatever the names hold.

## Other rules

### The two files
- The header is the first row that isn't empty. Cells are separated by whichever of a comma, a
  semicolon, a tab or a bar finds the most of its required headings.
- Extra columns and empty rows are ignored. A repeated island, a repeated network in one branch, a
  repeated column that's read, and a row with more or fewer cells than the header are refused.
- Headings, names and zones are matched whatever their case, the kind and number of their spaces,
  and any characters that can't be seen. A name that shows nothing is blank.
- Beyond README.md's limits on quoted notes, a header is refused if no row below has all of its
  cells on one line, while its own first line and a later one with a plain number each have more
  cells than there are required headings.
- A number in a file can be at most 2^56.

### Ranges
- Two masks are valid both as netmasks and as wildcards. `/0.0.0.0` is always refused.
  `/255.255.255.255` is read as one host, except after `0.0.0.0`, where it's refused.
- An IPv4 range overlaps its IPv4-mapped form in `::ffff:0:0/96`. In other ways that form is IPv6,
  so it loses no addresses, and gets no warning that it isn't private.
- An IPv6 scope, such as `%eth0`, doesn't keep two ranges apart, and a new range never has one.
- A `new_prefix` is plain digits, after at most one slash, so `-` and `26.0` are refused. A blank
  one is never refused, even if the old length is /0.

### Zones
- Zones are separated by any kind of space or line break, a comma, a semicolon or a bar. A cell
  with no letter or digit, such as `-`, means no zone.
- A zone's name is letters and digits, with `-`, `_` or `.` only inside it. Any other word in the
  cell is refused, such as `core/atm`, `&` or `n/a`. So are `all`, `any`, `semua`, `none`, `tidak`,
  `na`, `null`, `tbd` and `unknown`.
- `--zones` is read like a zones cell, and is refused if it has no zone. It may have zones that no
  network has. A row's refusal names each of its unlisted zones.

### Options and refusals
- If `--zones` or `--pool` is repeated, the last one counts. Any kind of space or line break
  separates the pool's ranges.
- `--zones`, `--pool`, the islands' file and the networks' file are checked in that order, and the
  first that has a mistake ends the run. We're told of each bad row in a file, but only of the
  pool's first mistake.
- We're only told that a line of the header reads as a network, or that a file has no networks, if
  the file has no other mistake.

### The plan
- Two networks of one branch can clash with each other.
- A network with no devices still takes a trip to renumber.
- The same files and options always give the same plan. If the search stops early, a larger
  `--search` usually gives a cheaper one, but may give a slightly dearer one.

### What's printed
- Islands are printed in their file's order, and the branches on each by name.
- A line break or another control character in a name is printed as U+FFFD.
- Warnings come first, and then the report, or with `--csv` the `UNRESOLVED` lines and the crews'
  sheet. A file with mistakes in it gets those, and no warnings.
- Warnings spell ranges and numbers as the report does, and come in this order:
  1. a missing `zones` column, though a blank one gets none
  2. the rows whose ranges aren't private, in the file's order
  3. the rows whose ranges are too small, in the file's order
  4. the zones with only one network
  5. the pool's ranges that aren't private, even if nothing is drawn on them
  6. the networks that a third can't tell from an earlier one, in the file's order
  7. the changes that ask for a /16 or larger, in the report's order
- With `--csv`, nothing counts the networks that found no room.
