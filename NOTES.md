# Notes

## Open questions
- **Who must communicate?** The spec doesn't say how that's given. Here each network lists its
  zones, and all the networks in a zone must communicate. One with no zone must communicate with
  every other, so leaving something out never hides a clash.
- **Two branches that only talk to the data center** still need different addresses, or it can't
  tell them apart. Putting all three in one zone says so. If each branch shares a different zone
  with the data center, their overlap isn't a clash, as is right behind NAT or in separate VRFs.
  The same goes for a data center with no zone. In example/, Surabaya's cameras and Denpasar's
  tellers both keep 192.168.2.0/24, though each must reach Jakarta. Should that be a clash?
- **Should the zones be listed somewhere, as the islands are?** Here any word that looks like a name
  is a zone. So a typo (`coer`), two names run together (`core-atm`) or a stand-in that isn't among
  those refused below (`everywhere`, `0`) can hide a clash, and there's only a warning if just one
  network has it. A list would catch them all, but it's one more thing to fill in.
- **Should a wildcard mask stop the run?** The spec says "catching". Here it does, since a plan
  that rests on a guessed range could send someone to the wrong island.
- **Should `/255.255.255.255` always be refused?** After any address but `0.0.0.0` it's read as one
  host. If it was meant as the wildcard for any host, that hides clashes.
- **Should a range that isn't private be refused?** Here it's accepted, as some banks use public
  addresses inside. So `192.186.1.0/24`, typed for `192.168.1.0/24`, hides a clash with no warning.
- **Should the `zones` column be required?** Headed `zone` or `zona`, it's ignored as an extra one,
  with no warning. Then all must communicate, so no clash is hidden, but trips may be needless.
- **What's a device's effort worth beside a trip?** The user gives one price per device, in rupiah.

## Rules that must always hold
1. No two networks that we leave unchanged, and that must communicate, share an address, unless
   both are fixed.
2. We're never told to renumber a fixed network.
3. We're told of every clash between two fixed networks.
4. We pay for one trip to each island that has work, and for no other trip.
5. Nobody renumbers a network for nothing: each change names a clash with a network that stays.
6. A wildcard mask is never taken for a netmask, but for `/255.255.255.255`, which is both.
7. A plan is only called the cheapest if no plan costs less.

## Other rules
- Two masks are valid both as netmasks and as wildcards. `/0.0.0.0` is always refused.
  `/255.255.255.255` is read as one host, except after `0.0.0.0`, where it's refused.
- Ranges that aren't private are accepted, and clash like any others.
- An IPv4 range overlaps its IPv4-mapped form in `::ffff:0:0/96`. An IPv6 scope, such as `%eth0`,
  doesn't keep two ranges apart.
- Zones are separated by any kind of space or line break, a comma, a semicolon or a bar. A cell
  with no letter or digit, such as `-`, means no zone.
- A zone's name is letters and digits, with `-`, `_` or `.` only inside it. Any other word in the
  cell is refused, such as `core/atm`, `&` or `n/a`. So are `all`, `any`, `semua`, `none`, `tidak`,
  `na`, `null`, `tbd` and `unknown`.
- Two networks of one branch can clash with each other.
- A network with no devices still takes a trip to renumber.
- A change's reason is a fixed network if one clashes with it, and otherwise the first in the file
  that stays.
- Islands are printed in their file's order, and the branches on each by name.
- Headings, names and zones are matched whatever their case, the kind and number of their spaces,
  and any characters that can't be seen. A name that shows nothing is blank.
- The header is the first row that isn't empty. Cells are separated by whichever of a comma, a
  semicolon, a tab or a bar finds the most of its required headings.
- Extra columns and empty rows are ignored. A repeated island, a repeated network in one branch, a
  repeated column that's read, and a row with more or fewer cells than the header are refused.
- A quoted cell may have several lines. But if two of a row's lines each have a whole row's cells,
  it's refused, since stray quotes or ditto marks have probably joined them.
- Mistakes in the islands' file are reported before the networks' file is read.
- A number in a file can be at most 2^56, and renumbering everything must cost less than 2^63.
- The same files and options always give the same plan. If the search stops early, a larger
  `--search` usually gives a cheaper one, but may give a slightly dearer one.
