# Which Branches Must Renumber

A bank is joining its branches into one network. They were set up independently, so many of them use
the same private addresses. This command finds the networks that clash, which means that they share
an address and must communicate. It then chooses which of them to renumber at a low cost, counting
the effort for each device and one trip for each island.

It prints the work as a report, or as a sheet for the crews who will do it. If you give it a pool of
addresses, it also picks the new ranges.

## A first run
You give it two files. The islands' file says what a trip to each island costs, in rupiah. This is
`example/islands.csv`:

```
island,travel_cost
Jawa,1500000
Bali,3000000
Flores,9000000
Ambon,12000000
```

The networks' file has a row for each network. A fixed network can't be renumbered. Networks that
share a zone must communicate, and one with no zone must communicate with all. This is
`example/networks.csv`:

```
island,branch,network,range,devices,fixed,zones
Jawa,Jakarta,data center,10.0.0.0/16,400,yes,
Jawa,Surabaya,tellers,192.168.1.0/24,35,no,core
Jawa,Surabaya,cameras,192.168.2.0/24,16,no,cctv
Bali,Denpasar,tellers,192.168.2.0/255.255.255.0,20,no,core
Bali,Denpasar,cameras,192.168.3.0/24,8,no,cctv
Flores,Ende,tellers,10.0.4.0/24,9,no,core
Flores,Maumere,tellers,192.168.2.0/25,11,no,core
Ambon,Ambon,tellers,192.168.1.0/24,6,no,core
```

To build the program, you need Stet, Python 3.11 or later and a C compiler. If you move `tmp/main`,
keep `tmp/main.foreign` beside it. `--device-cost` is what it costs to renumber any one device.

    stet build
    tmp/main example/islands.csv example/networks.csv --device-cost 150000

It prints one warning, and then the report:

```
renumber: warning: Denpasar / tellers (192.168.2.0/24) on Bali shares addresses with Surabaya / cameras (192.168.2.0/24) on Jawa, and both must reach Jakarta / data center (10.0.0.0/16) on Jawa
Jawa: one trip at Rp 1,500,000, 35 devices at Rp 5,250,000
  Renumber Surabaya / tellers (192.168.1.0/24), 35 devices
    clashes with Ambon / tellers (192.168.1.0/24) on Ambon, which stays

Flores: one trip at Rp 9,000,000, 20 devices at Rp 3,000,000
  Renumber Ende / tellers (10.0.4.0/24), 9 devices
    clashes with Jakarta / data center (10.0.0.0/16) on Jawa, which is fixed
  Renumber Maumere / tellers (192.168.2.0/25), 11 devices
    clashes with Denpasar / tellers (192.168.2.0/24) on Bali, which stays

Travel: Rp 10,500,000 for 2 trips
Effort: Rp 8,250,000 for 55 devices in 3 networks
Total:  Rp 18,750,000
No plan costs less.
```

Each change names the clash that justifies it. Surabaya's 35 devices change in place of Ambon's 6,
since that saves the dear trip to Ambon.

The warning is about two networks that are in different zones, and so may keep the same addresses.
But the data center must reach both, and can't tell them apart. Such a pair only works behind NAT or
in separate VRFs. Giving the two a common zone makes the plan part them, unless both are fixed.

The last line says whether the plan is the cheapest. In a very tangled bank the search may stop
first, and `--search 500` lets it work ten times as long. A generated bank of 20,000 networks takes
2 to 9 seconds, or about 30 if each is in 20 zones. Time and memory grow with the square of the
number of networks.

## Writing the two files
Both files are UTF-8 CSV with a header, separated by commas or semicolons. Amounts are whole rupiah,
in plain digits. The islands' file has the columns `island` and `travel_cost`. The networks' file has
these, and is refused if it has no networks:

| Column | What to write |
|-|-|
| `island`, `branch`, `network` | These say where the network is, and give its name. |
| `range` | Write IPv4 or IPv6, as in `10.1.0.0/24` or `10.1.0.0/255.255.255.0`. A wildcard mask such as `/0.0.0.255`, a missing mask and host bits are refused. |
| `devices` | This is how many devices would need a new address. |
| `fixed` | Write `yes` if it can't be renumbered, or else `no`. |
| `zones` | This is optional, and holds words such as `core atm`. Words such as `all`, `n/a` and `core/atm` are refused. |
| `new_prefix` | This is optional, and is only read with `--pool`. See [Giving out new ranges](#giving-out-new-ranges). |

A misspelled zone hides clashes, so list your zones, as in `--zones "core atm cctv"`. Each row with
any other zone is then refused. Without that option, a typo such as `coer` in two or more rows is
taken for a zone, with no warning.

### Limits on quoted notes
A quoted cell may have several lines. But stray quotes or ditto marks join rows in just the same way,
so in both files a row or the header is refused if two of its lines each have at least as many cells
as the header, counting every separator on the line, quoted or not. An honest note with that many
commas is refused too, so put such a note on one line.

In the networks' file, one line that wide is enough if it reads as another network, with a range and
a `yes` or `no`. No line of the header may read as one at all. A row that was typed with too few
cells can still be taken for part of a note.

## Warnings and exit codes
Warnings go to standard error, and change neither the report nor the exit code. Besides the one in
the first run, you get one for each of these, since it may be a typo:
- The networks' file has no `zones` column.
- An IPv4 range isn't wholly inside 10.0.0.0/8, 172.16.0.0/12, 192.168.0.0/16 or 100.64.0.0/10.
- A range can't hold its row's devices. IPv4 loses two addresses, except in a /31 or /32.
- A zone has only one network.

| Exit code | Meaning |
|-|-|
| 0 | The plan resolves every clash. |
| 1 | Some fixed networks clash with each other, and are listed as `UNRESOLVED`. |
| 2 | The input was refused. |
| 3 | The output couldn't be written. |
| 4 | No fixed networks clash, but a network found no room in the pool. |
| 141 | The output's pipe was closed, as with `\| head`. |

## Giving out new ranges
`--pool` lists the addresses to hand out, separated by spaces or commas:

    tmp/main example/islands.csv example/networks.csv --device-cost 150000 \
      --pool "10.64.0.0/12 172.20.0.0/16"

After the same warning as before, it prints the report with a third line for each change:

```
Jawa: one trip at Rp 1,500,000, 35 devices at Rp 5,250,000
  Renumber Surabaya / tellers (192.168.1.0/24), 35 devices
    clashes with Ambon / tellers (192.168.1.0/24) on Ambon, which stays
    new range 10.64.0.0/24

Flores: one trip at Rp 9,000,000, 20 devices at Rp 3,000,000
  Renumber Ende / tellers (10.0.4.0/24), 9 devices
    clashes with Jakarta / data center (10.0.0.0/16) on Jawa, which is fixed
    new range 10.64.1.0/24
  Renumber Maumere / tellers (192.168.2.0/25), 11 devices
    clashes with Denpasar / tellers (192.168.2.0/24) on Bali, which stays
    new range 10.64.2.0/25

Travel: Rp 10,500,000 for 2 trips
Effort: Rp 8,250,000 for 55 devices in 3 networks
Total:  Rp 18,750,000
No plan costs less.
```

The pool's ranges are written like a `range` cell, and get the same refusals and warning. They can't
overlap each other, and one that's written as IPv6 can't overlap `::ffff:0:0/96`.

Every range in the networks' file counts as taken, even one that changes, since trips happen on
different days. The largest new ranges are served first, and equal ones in the report's order. Each
gets the lowest free block in the first pool range that has one, and that's written as its own kind,
IPv4 or IPv6. A block never spans two pool ranges, so list two halves as one range.

A new range keeps its old length, unless the column `new_prefix` gives another, such as `26` or
`/26`. That must be from 1 to 32, or to 128 for IPv6, and must hold the row's devices, even if the row
stays. Where it's blank, a range that's too small gets a new one that's too small as well, and an
IPv4 change that asks for a /16 or larger gets a warning.

Where no block is free, the third line reads `no room in the pool for a /24`, and a `NO ROOM` line
before the totals counts those networks. They still count in the costs. With 20,000 networks, half of
them changing, a pool adds under a second.

## A sheet for the crews
`--csv` prints the crews' sheet in place of the report, with a row for each renumbered network, in
the report's order:

    tmp/main example/islands.csv example/networks.csv --device-cost 150000 \
      --pool 10.64.0.0/12 --csv > tmp/work.csv

The same warning goes to standard error, and `tmp/work.csv` gets this:

```
island,branch,network,range,devices,new_range,clashes_with
Jawa,Surabaya,tellers,192.168.1.0/24,35,10.64.0.0/24,Ambon / tellers (192.168.1.0/24) on Ambon
Flores,Ende,tellers,10.0.4.0/24,9,10.64.1.0/24,Jakarta / data center (10.0.0.0/16) on Jawa
Flores,Maumere,tellers,192.168.2.0/25,11,10.64.2.0/25,Denpasar / tellers (192.168.2.0/24) on Bali
```

`new_range` is empty without `--pool`, and is `no room` where the pool had none. With nothing to
renumber, there's just the header. The crews' sheet is UTF-8, and only a cell with a comma or a
double quote is quoted. Names are spelled as in the report, so a spreadsheet may take one that starts
with `=` for a formula.

Warnings and exit codes are as without `--csv`. Clashes between fixed networks have no row, so the
report's `UNRESOLVED` lines go to standard error. The costs are left out, and so is the line that
says whether the plan is the cheapest.

**New ranges can shift when the networks' file changes,** so one branch may get the range that an
earlier sheet gave to another. A new sheet replaces the old one: don't let crews work from both. Type
all finished work into the networks' file first, so that its new ranges count as taken.

## What's proved
The proofs are about runs that finish, and about the networks, the pool and the lengths as they were
read. Most of the reading and printing is [only tested](#whats-only-tested), so a row that's misread
or lost could still hide a clash.

These hold for the plan, even if the search stops early:
- No two unchanged networks that must communicate share an address, unless both are fixed.
- A fixed network is never chosen, and every clash between two fixed networks is found, once.
- Each change names a network that stays and that really clashes with it. That's the first such
  fixed network in the file, or if none is fixed, the first such network.
- There's one trip to each island that has work and to no other. It lists each of that island's
  changes once, and counts their devices.
- The text of the `Travel`, `Effort` and `Total` lines is right for the plan. They count each trip,
  and each renumbered network and device, once.
- The last line only says "No plan costs less" if no cheaper plan keeps the first two rules above.
  It always says so of a plan whose total is Rp 0.
- If two networks that stay share an address and needn't communicate, but must both reach a third,
  one warning is made for the later one in the file. No other network gets that warning. It's about
  the first such partner and the first such third in the file.

These hold for the addresses of the new ranges:
- Only a renumbered network gets a new range. It has the length asked for and no host bits, and is
  inside a pool range of its own kind, IPv4 or IPv6.
- A new range shares no address with any range in the networks' file, or with another new range.
- A network only finds no room if there's no way to fit all the new ranges of its kind, each inside
  one pool range. If any network finds no room, the `NO ROOM` count is above 0, and otherwise it's 0.
- Giving out the ranges changes neither the plan nor its costs.

These hold for the crews' sheet:
- After the header, there's one row for each renumbered network, and no other. It has that network's
  island, branch, name, old range and devices.
- Every row is one line of well-formed CSV that reads back as its seven cells, whatever the names
  hold. Control characters come back as U+FFFD.

These hold for the checks on the input:
- A range with no mask, or with the usual spelling of the wildcard mask for any length from /1 to
  /32, is refused, whatever Python makes of it. So is `0.0.0.0/255.255.255.255`, though after another
  address that mask means one host.
- A range that's accepted has just the addresses that Python gave. One with a prefix length is
  accepted if Python reads it and finds no host bits.
- With `--zones`, no network that's read has a zone outside the list.
- No plan is made if no network was read.
- A pool is never accepted if two of its ranges overlap.
- The check that a range is large enough for its devices is exact.
- Costs are found too large to add up just when the number of devices, or the cost of visiting every
  island and renumbering everything, would reach 2^63.

## What's checked as it runs
The search's indexes and sums are checked as it runs, so a slip there would stop the program, and not
give a wrong plan. It also checks the indexes in the search for networks that a third can't tell
apart, the arithmetic on the pool's addresses, and that no network is given two new ranges.

## What's only tested
Reading the input is only tested. A slip there could hide a clash from all of the proofs, or count
one island as two.
- Tests read both files, `--zones` and `--pool`. They cover the zones, `new_prefix`, which networks
  are fixed and which names are the same.
- Generated files check that stray quotes make no whole row vanish, which notes and headings of
  several lines are refused, and that `--zones` refuses no row but those with another zone.
- Tests check that Python gives a range's true addresses, that every netmask from /1 to /32 is
  accepted, and that an unusual spelling of a wildcard mask, such as `000.0.0.255`, is refused.
- Tests check that each row's range, and each written `new_prefix`, is measured against its devices.

Two of the program's choices are only tested.
- Tests check that the search finishes on small banks, and that the cost is low where it stops early.
  Plans for small banks are also compared with trying every possibility.
- Which of the free blocks each change gets is compared with a plain model for small pools, and by a
  script with another model for 10,000 changes.

Printing the answer is only tested.
- The report's other lines and their order are compared with a plain model, and a script checks the
  printed plan for 20,000 networks, and its warnings of shared addresses, against its input.
- Tests check how a new range is spelled, and the exact `NO ROOM` count.
- The order of the crews' sheet, its `new_range` and `clashes_with` cells, and its `UNRESOLVED` lines
  are compared with the report. A script does that for 20,000 networks with awkward names, and checks
  that no cell is quoted needlessly.
- Tests check when each of the other warnings is given, the wording and order of all the warnings and
  refusals, and the exit codes.

`stet prove --thorough` checks the proofs, and `stet test --thorough --scripts` runs the tests. A
module's tests are beside it, those of the whole command are in `src/main.tests` and `src/command/`,
and the scripts are in `test/`.
