# Which Branches Must Renumber

Finds clashing address ranges among branches that are joining one network, and chooses which
networks to renumber, counting the effort for each device and one trip for each island. Given a pool
of addresses, it also picks their new ranges. It prints the work as a report, or as a sheet for the
crews.

## Running it
Building needs Python 3.11 or later and a C compiler. Keep `tmp/main.foreign` beside the program.

    stet build
    tmp/main example/islands.csv example/networks.csv --device-cost 150000

```
Jawa: one trip at Rp 1,500,000, 35 devices at Rp 5,250,000
  Renumber Surabaya / tellers (192.168.1.0/24), 35 devices
    clashes with Ambon / tellers (192.168.1.0/24) on Ambon, which stays

Flores: one trip at Rp 9,000,000, 20 devices at Rp 3,000,000
  Renumber Ende / tellers (10.0.4.0/24), 9 devices
    clashes with Jakarta / data center (10.0.0.0/16) on Jawa, which is fixed
  Renumber Maumere / tellers (192.168.2.0/25), 11 devices
    clashes with Denpasar / tellers (192.168.2.0/24) on Bali, which stays

Travel: Rp 10,500,000 for 2 trips
Effort: Rp 8,250,000 for 55 devices in 3 networks
Total:  Rp 18,750,000
No plan costs less.
```

Both files are UTF-8 CSV with a header, separated by commas or semicolons. Amounts are whole rupiah,
in plain digits. The first file has the columns `island` and `travel_cost`. The second has a row for
each network, and is refused if it has none:

| Column | Holds |
|-|-|
| `island`, `branch`, `network` | Where it is, and its name |
| `range` | IPv4 or IPv6, as in `10.1.0.0/24` or `10.1.0.0/255.255.255.0`. A wildcard mask such as `/0.0.0.255`, a missing mask and host bits are refused. IPv4 that isn't wholly inside 10.0.0.0/8, 172.16.0.0/12, 192.168.0.0/16 or 100.64.0.0/10 gets a warning, since it may be a typo |
| `devices` | How many devices would need a new address. Any row whose range can't hold them gets a warning, since its length may be a typo. The room is counted as for `new_prefix` |
| `fixed` | `yes` if it can't be renumbered, or else `no` |
| `zones` | Optional words, such as `core atm`. Networks that share a zone must communicate, and one with no zone must communicate with all. Words such as `all`, `n/a` and `core/atm` are refused. A zone with only one network gets a warning, since it may be a typo. So does a file without this column, since it may be misnamed |
| `new_prefix` | Optional, and only read with `--pool`. The new range's length, such as `26` or `/26`, where blank means the old length. One that's written must be from 1 to 32, or to 128 for IPv6, and must hold the row's devices, even if the row stays. IPv4 loses two addresses, except in a /31 or /32 |

A quoted cell may have several lines. But stray quotes or ditto marks join rows in just the same way,
so in both files a row is refused if two of its lines each have at least as many cells as the header,
counting every separator on the line, quoted or not. An honest note with that many commas is refused
too, so put such a note on one line. In the networks' file, one line that wide is enough if it reads
as another network, with a range and a `yes` or `no`. No line of the header may read as one at all.
A row that was typed with too few cells can still be taken for part of a note.

A misspelled zone hides clashes, so list your zones, as in `--zones "core atm cctv"`. Each row with
any other zone is then refused. Without that option, a typo such as `coer` in two or more rows is
taken for a zone, with no warning.

Two networks that needn't communicate may keep the same addresses. But if a third must reach both,
it can't tell them apart, so the later one gets a warning. The example has one:

    renumber: warning: Denpasar / tellers (192.168.2.0/24) on Bali shares addresses with Surabaya / cameras (192.168.2.0/24) on Jawa, and both must reach Jakarta / data center (10.0.0.0/16) on Jawa

Such a pair only works behind NAT or in separate VRFs. Giving the two a common zone makes the plan
part them, unless both are fixed. Warnings go to standard error, and change neither the report nor
the exit code.

The last line says whether the plan is the cheapest. In a very tangled bank the search may stop
first, and `--search 500` lets it work ten times as long. A generated bank of 20,000 networks takes
2 to 9 seconds, or about 30 if each is in 20 zones. Time and memory grow with the square of the
number of networks.

It exits with 0 if the plan resolves every clash, 1 if it lists clashes between fixed networks as
`UNRESOLVED`, 2 for bad input, and 3 if the output couldn't be written. It exits with 4 in place of
0 if a network found no room in the pool. A closed pipe, as with `| head`, ends it with 141.

## Giving out new ranges
`--pool` lists the addresses to hand out, separated by spaces or commas:

    tmp/main example/islands.csv example/networks.csv --device-cost 150000 \
      --pool "10.64.0.0/12 172.20.0.0/16"

```
Jawa: one trip at Rp 1,500,000, 35 devices at Rp 5,250,000
  Renumber Surabaya / tellers (192.168.1.0/24), 35 devices
    clashes with Ambon / tellers (192.168.1.0/24) on Ambon, which stays
    new range 10.64.0.0/24

Flores: one trip at Rp 9,000,000, 20 devices at Rp 3,000,000
  Renumber Ende / tellers (10.0.4.0/24), 9 devices
    clashes with Jakarta / data center (10.0.0.0/16) on Jawa, which is fixed
    new range 10.64.1.0/24
  Renumber Maumere / tellers (192.168.2.0/25), 11 devices
    clashes with Denpasar / tellers (192.168.2.0/24) on Bali, which stays
    new range 10.64.2.0/25

Travel: Rp 10,500,000 for 2 trips
Effort: Rp 8,250,000 for 55 devices in 3 networks
Total:  Rp 18,750,000
No plan costs less.
```

The pool's ranges are written like a `range` cell, and get the same refusals and warning. They can't
overlap each other, and one that's written as IPv6 can't overlap `::ffff:0:0/96`.

Every range in the sheet counts as taken, even one that changes, since trips happen on different
days. The largest new ranges are served first, and equal ones in the report's order. Each gets the
lowest free block in the first pool range that has one, and that's written as its own kind, IPv4 or
IPv6. A block never spans two pool ranges, so list two halves as one range.

A new range keeps its old length, unless `new_prefix` gives another. An IPv4 change that asks for a
/16 or larger without it gets a warning. Where no block is free, the third line reads
`no room in the pool for a /24`, and a `NO ROOM` line before the totals counts those networks. They
still count in the costs. With 20,000 networks, half of them changing, a pool adds under a second.

## A sheet for the crews
`--csv` prints a sheet in place of the report, with a row for each renumbered network, in the
report's order:

    tmp/main example/islands.csv example/networks.csv --device-cost 150000 \
      --pool 10.64.0.0/12 --csv > work.csv

```
island,branch,network,range,devices,new_range,clashes_with
Jawa,Surabaya,tellers,192.168.1.0/24,35,10.64.0.0/24,Ambon / tellers (192.168.1.0/24) on Ambon
Flores,Ende,tellers,10.0.4.0/24,9,10.64.1.0/24,Jakarta / data center (10.0.0.0/16) on Jawa
Flores,Maumere,tellers,192.168.2.0/25,11,10.64.2.0/25,Denpasar / tellers (192.168.2.0/24) on Bali
```

`new_range` is empty without `--pool`, and is `no room` where the pool had none. With nothing to
renumber, there's just the header. The sheet is UTF-8, and only a cell with a comma or a double quote
is quoted. Names are spelled as in the report, so a spreadsheet may take one that starts with `=`
for a formula.

Warnings and exit codes are as without `--csv`. Clashes between fixed networks have no row, so the
report's `UNRESOLVED` lines go to standard error. The costs are left out, and so is the line that
says whether the plan is the cheapest.

**New ranges can shift when the networks' file changes,** so one branch may get the range that an
earlier sheet gave to another. A new sheet replaces the old one: don't let crews work from both. Type
all finished work into the networks' file first, so that its new ranges count as taken.

## What's proved
The proofs are about the networks, the pool and the lengths as they were read. Reading them and
printing the answers are only tested, except where this list says otherwise. So a row that's misread
or lost can still hide a clash.

The plan, even if the search stops early:
- No two unchanged networks that must communicate share an address, unless both are fixed.
- A fixed network is never chosen, and every clash between two fixed networks is found, once.
- Each change names a network that stays and that really clashes with it. That's the first such
  fixed network in the file, or if none is fixed, the first such network.
- There's one trip to each island that has work and to no other. It lists each of that island's
  changes once, and counts their devices.
- The text of the `Travel`, `Effort` and `Total` lines is right for the plan. They count each trip,
  and each renumbered network and device, once.
- The last line only says "No plan costs less" if no cheaper plan keeps the first two rules above.
  It always says so of a plan whose total is Rp 0.
- If two networks that stay share an address and needn't communicate, but must both reach a third,
  the later one in the file gets one warning. No other network gets that warning. It's about the
  first such partner and the first such third in the file, but its wording is only tested.

The new ranges:
- Only a renumbered network gets a new range. It has the length asked for and no host bits, and is
  inside a pool range of its own kind, IPv4 or IPv6. Turning its addresses into the text that you
  see, in the report or the crews' sheet, is only tested.
- A new range shares no address with any range in the networks' file, or with another new range.
- A network only finds no room if there's no way to fit all the new ranges of its kind, each inside
  one pool range. If any network finds no room, the `NO ROOM` count is above 0, and otherwise it's 0.
  The exact count is only tested.
- Giving out the ranges changes neither the plan nor its costs.

The crews' sheet:
- After the header, there's one row for each renumbered network, and no other. It has that network's
  island, branch, name, old range and devices. Its `new_range` cell, and the wording of
  `clashes_with`, are only tested.
- Every row is one line of well-formed CSV that reads back as its seven cells, whatever the names
  hold. Control characters come back as U+FFFD.

The checks on the input:
- A range with no mask, or with the wildcard mask for any length from /1 to /32, is refused,
  whatever Python makes of it. So is `0.0.0.0/255.255.255.255`, though after another address that
  mask means one host. Refusing an unusual spelling, such as `000.0.0.255`, is only tested.
- A range that's accepted has just the addresses that Python gave. One with a prefix length is
  accepted if Python reads it and finds no host bits.
- With `--zones`, no network in the plan has a zone outside the list. Reading that list, and
  refusing just the rows with another zone, are only tested.
- No plan is made if no network was read. The refusal's message and exit code are only tested.
- A pool is never accepted if two of its ranges overlap.
- The check that a range is large enough for its devices is exact. That it's made on each row's
  range and each written `new_prefix` is only tested. With a blank one, a range that's too small
  only gets its warning, and its new range is too small as well.
- Costs are found too large to add up just when the number of devices, or the cost of visiting every
  island and renumbering everything, would reach 2^63.

## What's checked as it runs
The proofs are about runs that finish. The search's indexes and sums are checked as it runs, so a
slip there would stop the program, and not give a wrong plan. So are the indexes in the search for
networks that a third can't tell apart, the arithmetic on the pool's addresses, and that no network
is given two new ranges.

## What's only tested
- Reading the files, including the zones, which networks are fixed and which names are the same. A
  slip there could hide a clash from all of the proofs, or count one island as two.
- That stray quotes make no whole row vanish, and which notes and headings of several lines are
  refused. Both are tried on generated files.
- That Python gives a range's true addresses, and that every netmask from /1 to /32 is accepted.
- The warnings of a range that isn't private or is too small for its devices, a missing `zones`
  column and a zone with one network.
- Reading `--pool` and `new_prefix`, and their warnings.
- Which of the free blocks each change gets, and how it's spelled and printed. Small pools are
  compared with a plain model, and a script checks 10,000 printed changes against another.
- That the crews' sheet has the report's order, new ranges and wording of each clash, that no other
  cell is quoted, and printing it and its `UNRESOLVED` lines. It's compared with the report on small
  banks, and by a script on 20,000 networks with awkward names.
- That the search finishes on small banks, and that the cost is low where it stops early. Plans for
  small banks are also compared with trying every possibility.
- The report's other lines, their order, printing it all and the exit codes. Whole reports are
  compared with a plain model, and a script checks the printed plan for 20,000 networks, and its
  warnings of shared addresses, against its input.
