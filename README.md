# Which Branches Must Renumber

Finds clashing address ranges among branches that are joining one network, and chooses which
networks to renumber, counting the effort for each device and one trip for each island. It doesn't
pick their new ranges, which have to avoid each other and those that stay.

## Running it
Building needs Python 3.11 or later and a C compiler. Keep `tmp/main.foreign` beside the program.

    stet build
    tmp/main example/islands.csv example/networks.csv --device-cost 150000

```
Jawa: one trip at Rp 1,500,000, 35 devices at Rp 5,250,000
  Renumber Surabaya / tellers (192.168.1.0/24), 35 devices
    clashes with Ambon / tellers (192.168.1.0/24) on Ambon, which stays

Flores: one trip at Rp 9,000,000, 20 devices at Rp 3,000,000
  Renumber Ende / tellers (10.0.4.0/24), 9 devices
    clashes with Jakarta / data center (10.0.0.0/16) on Jawa, which is fixed
  Renumber Maumere / tellers (192.168.2.0/25), 11 devices
    clashes with Denpasar / tellers (192.168.2.0/24) on Bali, which stays

Travel: Rp 10,500,000 for 2 trips
Effort: Rp 8,250,000 for 55 devices in 3 networks
Total:  Rp 18,750,000
No plan costs less.
```

Both files are UTF-8 CSV with a header, separated by commas or semicolons. Amounts are whole rupiah,
in plain digits. The first file has the columns `island` and `travel_cost`. The second has a row for
each network:

| Column | Holds |
|-|-|
| `island`, `branch`, `network` | Where it is, and its name |
| `range` | IPv4 or IPv6, as in `10.1.0.0/24` or `10.1.0.0/255.255.255.0`. A wildcard mask such as `/0.0.0.255`, a missing mask and host bits are refused. IPv4 that isn't wholly inside 10.0.0.0/8, 172.16.0.0/12, 192.168.0.0/16 or 100.64.0.0/10 gets a warning, since it may be a typo |
| `devices` | How many devices would need a new address |
| `fixed` | `yes` if it can't be renumbered, or else `no` |
| `zones` | Optional words, such as `core atm`. Networks that share a zone must communicate, and one with no zone must communicate with all. Words such as `all`, `n/a` and `core/atm` are refused. A zone with only one network gets a warning, since it may be a typo. So does a file without this column, since it may be misnamed |

A misspelled zone hides clashes, so list your zones, as in `--zones "core atm cctv"`. Each row with
any other zone is then refused. Without that option, a typo such as `coer` in two or more rows is
taken for a zone, with no warning.

Two networks that needn't communicate may keep the same addresses. But if a third must reach both,
it can't tell them apart, so the later one gets a warning. The example has one:

    renumber: warning: Denpasar / tellers (192.168.2.0/24) on Bali shares addresses with Surabaya / cameras (192.168.2.0/24) on Jawa, and both must reach Jakarta / data center (10.0.0.0/16) on Jawa

Such a pair only works behind NAT or in separate VRFs. Giving the two a common zone makes the plan
part them, unless both are fixed. Warnings go to standard error, and change neither the report nor
the exit code.

The last line says whether the plan is the cheapest. In a very tangled bank the search may stop
first, and `--search 500` lets it work ten times as long. A generated bank of 20,000 networks takes
2 to 9 seconds, or about 30 if each is in 20 zones. Time and memory grow with the square of the
number of networks.

It exits with 0 if the plan resolves every clash, 1 if it lists clashes between fixed networks as
`UNRESOLVED`, 2 for bad input, and 3 if the output couldn't be written. A closed pipe, as with
`| head`, ends it with 141.

## What's proved
For the networks as they were read, wherever the search stops:
- No two unchanged networks that must communicate share an address, unless both are fixed.
- A fixed network is never chosen, and every clash between two fixed networks is found, once.
- Each change names a network that stays and that really clashes with it. That's the first fixed
  one in the file, or else the first that stays.
- There's one trip to each island that has work and to no other. It lists each of that island's
  changes once, and counts their devices.
- The text of the `Travel`, `Effort` and `Total` lines is right for the plan. They count each trip,
  and each renumbered network and device, once.
- The verdict is only "No plan costs less" if that's true of every plan that changes no fixed
  network, and leaves no clash but those between fixed networks. The lemmas are in src/proofs/.
- If two networks that stay share an address and needn't communicate, but must both reach a third,
  the later one is found, once, with its first partner and the first network that both must reach.
  No other is found. Each gets one warning, whose wording and printing are only tested.

As the input is read:
- A range with no mask, or with the wildcard mask for any length from /1 to /32, is refused,
  whatever Python makes of it. So is `0.0.0.0/255.255.255.255`, though after another address that
  mask means one host. This covers a mask's usual spelling. That Python refuses others, such as
  `000.0.0.255`, is only tested.
- A range that's accepted has just the addresses that Python gave. One with a prefix length is
  accepted if Python reads it and finds no host bits.
- Given a list of zones, the reader never returns a network with a zone outside it. That the list is
  what `--zones` said, and that just the rows with another zone are refused, is only tested.
- The check for costs that are too large fails just when the devices, or the cost of visiting every
  island and renumbering everything, would reach 2^63.

## What's checked as it runs
The proofs are about runs that finish. The search's indexes and sums are checked as it runs, so a
slip there would stop the program, and not give a wrong plan. So are the indexes in the search for
networks that a third can't tell apart.

## What's only tested
- Reading the files, including the zones, which networks are fixed and which names are the same. A
  slip there could hide a clash from all of the proofs, or count one island as two.
- That Python gives a range's true addresses, and that every netmask from /1 to /32 is accepted.
- The warnings of a range that isn't private, a missing `zones` column and a zone with one network.
- That the search finishes on small banks, and that the cost is low where it stops early. Plans for
  small banks are also compared with trying every possibility.
- The report's other lines, their order, printing it all and the exit codes. Whole reports are
  compared with a plain model, and a script checks the printed plan for 20,000 networks, and its
  warnings of shared addresses, against its input.
