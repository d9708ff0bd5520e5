# Notes

## Open questions
- May the networks' file keep a second check for stray quotes? The one simple rule, of two lines with
  as many cells as the header, doesn't keep rule 16 alone. In a file of nine columns it passes these
  lines, of eight cells and nine, and Ubud vanishes:

      Jawa,Bogor,tellers,10.0.1.0/24,5,no,core,"old router
      Bali,Ubud,tellers,10.0.1.0/24,5,no,core,rack 19",Budi

  For now rule 16 wins, and such a file is refused too, as README.md says.

## Rules that must always hold
1. No two networks that we leave unchanged, and that must communicate, share an address, unless
   both are fixed.
2. We're never told to renumber a fixed network.
3. We're told of every clash between two fixed networks.
4. We pay for one trip to each island that has work, and for no other trip.
5. Nobody renumbers a network for nothing: each change names a clash with a network that stays.
6. A wildcard mask is never taken for a netmask, but for `/255.255.255.255`, which is both.
7. A plan is only called the cheapest if no plan costs less.
8. When we list our zones, no plan rests on a zone outside the list.
9. If two networks that stay share an address and needn't communicate, but must both reach a third,
   we're warned of the later one.
10. A warning changes neither the report nor the exit code.
11. Each new range is a valid network of the length asked for, inside the pool. It shares no address
    with any range in the sheet, or with another new range.
12. We're only told NO ROOM if there's no way to fit all of the new ranges into the pool's free
    addresses of their kind.
13. The pool never changes which networks are renumbered, or the costs.
14. The sheet that `--csv` prints has just the changes that the report would have, each once, with
    the same new ranges.
15. Each of its rows reads back as seven cells, whatever the names hold.
16. Stray quotes never make a whole row vanish: its network is read, or the file is refused.
17. In a file that's accepted, we're warned of every row whose range can't hold its devices, and no
    other row gets that warning.

## Other rules
- Two masks are valid both as netmasks and as wildcards. `/0.0.0.0` is always refused.
  `/255.255.255.255` is read as one host, except after `0.0.0.0`, where it's refused.
- A range that isn't private clashes like any other. Its warning gives it with a prefix length, as
  the report does. One that's written as IPv6 gets no warning, even in `::ffff:0:0/96`.
- The warnings of ranges that are too small come in the file's order, straight after those of rows
  that aren't private. They spell the range and the number as the report does.
- An IPv4 range overlaps its IPv4-mapped form in `::ffff:0:0/96`. An IPv6 scope, such as `%eth0`,
  doesn't keep two ranges apart.
- Zones are separated by any kind of space or line break, a comma, a semicolon or a bar. A cell
  with no letter or digit, such as `-`, means no zone.
- A zone's name is letters and digits, with `-`, `_` or `.` only inside it. Any other word in the
  cell is refused, such as `core/atm`, `&` or `n/a`. So are `all`, `any`, `semua`, `none`, `tidak`,
  `na`, `null`, `tbd` and `unknown`.
- `--zones` is written and matched like a zones cell, and is checked before the files are read. A
  list with no zone, or with a word that a cell would refuse, is bad input. It may have zones that
  no network has, and a row with no zone is still accepted. A refusal names each of the row's
  unlisted zones. If the option is repeated, the last list counts.
- In rule 9, the third network may stay or change, and the two may be fixed. Each later one gets one
  warning, in the file's order. It names its first partner in the file, and then the first network
  in the file that both must reach.
- A file with no `zones` column gets one warning. A blank column gets none.
- We're only told that a file has no networks if it has no other mistake. Empty rows don't count.
- Warnings are printed before the report. A file with mistakes in it gets those, and no warnings.
- `--pool` is checked after `--zones` and before the files are read, and only its first mistake is
  reported. Any kind of space or line break separates its ranges. If the option is repeated, the
  last pool counts. A pool range that isn't private gets its warning even if nothing is drawn on it.
- A new range has no IPv6 scope, even if its pool range was written with one.
- A `new_prefix` is plain digits, after at most one slash, so `-` and `26.0` are refused. A network
  written as IPv6 loses no addresses, even in `::ffff:0:0/96`.
- A row with a blank `new_prefix` is never refused for its length, even if that's /0 or is too small
  for its devices. It asks for its old length.
- The warnings of changes that ask for a /16 or larger come last, in the report's order.
- With `--csv`, the `UNRESOLVED` lines come after the warnings and before the sheet. Nothing says
  whether the plan is the cheapest, or counts the networks that found no room.
- A line break or another control character in a name is printed as U+FFFD, in the report and with
  `--csv`, so a row is always one line.
- Two networks of one branch can clash with each other.
- Every device costs the same, `--device-cost`. A network with no devices still takes a trip to
  renumber.
- A change's reason is a fixed network if one clashes with it, and otherwise the first in the file
  that stays.
- Islands are printed in their file's order, and the branches on each by name.
- Headings, names and zones are matched whatever their case, the kind and number of their spaces,
  and any characters that can't be seen. A name that shows nothing is blank.
- The header is the first row that isn't empty. Cells are separated by whichever of a comma, a
  semicolon, a tab or a bar finds the most of its required headings.
- Extra columns and empty rows are ignored. A repeated island, a repeated network in one branch, a
  repeated column that's read, and a row with more or fewer cells than the header are refused.
- The header is refused for joined lines as any row is. It's also refused if no row below has all of
  its cells on one line, while its own first line and a later one with a plain number each have more
  cells than there are required headings.
- Mistakes in the islands' file are reported before the networks' file is read.
- A number in a file can be at most 2^56, and renumbering everything must cost less than 2^63.
- The same files and options always give the same plan. If the search stops early, a larger
  `--search` usually gives a cheaper one, but may give a slightly dearer one.
