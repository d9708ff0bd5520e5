# Reviews

## 2027-01-08, at 889f5cb
Three bugs, all in reading quotes. None in the plan, the new ranges or the crews' sheet.

### What was tried
- 3,000 drawn banks of up to 11 networks, with a pool, as a report and with `--csv`, against a
  separate brute-force model. They had ties, IPv6 and mapped ranges, all four separators, shuffled
  columns and awkward names. The totals, reasons, order, new ranges, fixed clashes, warnings of
  shared addresses and exit codes all agreed.
- 16 shapes of bank, at 1,000 and 20,000 networks. None took over 6 s or 250 MB, but for 34 s with
  20 zones each. In eight where the search stopped early, `--search 1000` saved at most 0.3%.
- Odd masks, scopes, /0, control characters and huge costs. A file that's empty, cut short, doubled,
  UTF-16, linked or piped. The crews' sheet as input, a full disk, ditto marks and stray quotes.

### Bugs, worst first
Each is run as `tmp/main islands.csv networks.csv --device-cost 100`. In 1 and 2, islands.csv is:

    island,travel_cost
    Jawa,500
    Bali,900

**1. Ditto marks in three columns make a network vanish, with its clash.**

    island,branch,network,range,devices,fixed,zones,router,vendor,contact
    Jawa,Bogor,tellers,10.0.1.0/24,5,no,core,RB750,MikroTik,Budi
    Jawa,Depok,tellers,10.0.2.0/24,5,no,core,",","
    Bali,Ubud,tellers,10.0.1.0/24,5,no,core,",","

- Right: Bogor and Ubud share a range and a zone, so by SPEC.md they can't both stay. Refuse the file,
  as with ditto marks in one or two columns, or renumber Bogor for Rp 1,000, as with `x` for each mark.
- Seen: "No network is to be renumbered." and "No plan costs less.", with no warning and exit 0.
  `--csv` prints just the header. If the rows are fixed, there's no `UNRESOLVED`, and it still exits 0.
  With 101 networks on one range, and three or five ditto marks on each but the first, it renumbers
  50 where 100 must change.

**2. Two stray quotes make a network vanish, if a note has a comma.**

    island,branch,network,range,devices,fixed,zones,notes
    Jawa,Jakarta,data center,10.0.0.0/16,400,yes,core,
    Jawa,Bogor,tellers,10.1.1.0/24,5,no,core,"old router, to replace
    Bali,Ubud,tellers,10.0.1.0/24,5,no,core,rack 19"

- Right: Ubud clashes with the data center. Refuse the file, as it does without the comma after
  `router`, or renumber Ubud for Rp 1,400.
- Seen: "No network is to be renumbered." and "No plan costs less.", with no warning and exit 0.

Both files are typed by hand, since a spreadsheet would escape the quotes. They're valid CSV, and
escape the letter of NOTES.md's rule on joined rows, but do the very harm that it's there to stop.

**3. A good file is refused if its middle heading has two lines.** Here islands.csv is:

    island,travel_cost,"ferry
    port",province,notes
    Jawa,500,a,b,c
    Bali,900,a,b,c

- Right: read it, as it does without the last column. NOTES.md allows a cell of several lines unless
  two lines each have a whole row's cells, and these have three of five.
- Seen: `islands.csv:1: a quote joins this row to the ones below it`, and exit 2. The same happens to
  a networks' file with 15 columns, whose eighth heading has two lines.

### For the owner to decide
Each was tried. None breaks a written rule, but each could hurt.
- **New ranges shift between runs.** Add `Jawa,Bogor,tellers,10.0.9.0/24,5,no,core` to example/, with
  `--pool 10.64.0.0/12`. Bogor gets 10.64.0.0/24, which the earlier sheet gave to Surabaya. Crews
  working from two sheets would make a fresh clash, and README.md doesn't warn of it.
- **A new range can be too small, with no warning.** A column headed `new prefix` is ignored, so a
  /24 with 600 devices that asks for a /22 gets a /24. A misnamed `zones` column does get a warning.
- **Formulas.** Branches named `=1+1` and `-Ubud` start cells of the crews' sheet as they are.
- **With `--csv`, nothing says that the search stopped early,** even on standard error. Nor does the
  sheet itself show fixed clashes: a bank with only those gets the same bare header as one with none.
- **A zone of two words is two zones.** `back office` and `front office` share `office`, which costs
  a needless trip.
- **NO ROOM, with addresses to spare.** `--pool "10.64.0.0/25 10.64.0.128/25"` has no room for a /24,
  and a second `--pool` silently replaces the first.
- **An ordinary note can be refused.** In an islands' file of three columns, a note with the lines
  `ferry` and `Mon, Wed, Fri` is taken for joined rows.

Already settled by the owner, and still so: without `--zones`, `coer` in two rows hides a clash with
no warning, and `10.0.1.0/255.255.255.255` is read as one host.

## 2027-01-08, a second look, at 6561e8d
No new bug. The code hasn't changed since the review above, so its three bugs are still open.

### What was tried
- 400 banks of 30 to 3,000 nested ranges, against a separate exact method. Every total agreed.
- 216 banks of up to 20,000 networks, with up to 20,000 islands, very uneven costs and sorted rows.
  None took over 9 s. Where the search stopped early, ten or twenty times as much saved at most 2.3%.
- 300 plans carried out. With the first trip's new ranges typed in, the rest of the work and its new
  ranges stayed the same. With all of them, nothing was left to do.
- 3,000 files with a few characters changed, with no panic. In 500 with blank lines, CR LF and cells
  of several lines, each refusal and warning gave the right line.
- Hubs in 5,000 zones, a pool of 6,000 ranges, 16,384 columns, a million empty rows, and 5,000 fixed
  networks on one range. None took over 9 s or 210 MB.
- Other line endings, Windows-1252, odd numbers in options and `new_prefix`, and `--search` at both
  of its limits.
- Python's environment variables, a stray ipaddress.py, a missing main.foreign, closed streams, a slow
  reader, a file replaced during a run, and a run that's interrupted or paused for a minute.

### For the owner to decide
Each was tried. None breaks a written rule, but each could hurt.
- **A mistyped length hides a clash, even where the row's devices can't fit.** In example/, write the
  data center as `10.0.0.0/26` for `/16`, still with 400 devices. Ende's clash and the trip to Flores
  vanish, with "No plan costs less." Such a row is never to be refused, but nothing warns of it either.
- **Some words for a blank are taken for zones.** `nan`, `0`, `no`, `nil` or `kosong` in two rows hides
  their clashes with a fixed network in `core`, with no warning, though `null` and `none` are refused.
  So do `sda` and `idem`, for "as above", and `core-atm`. It's the settled gap that `--zones` closes,
  but it needs no typo.
- **A ditto mark as the zone means every zone,** even with `--zones`. A row with `""""`, as a spreadsheet
  saves the mark, below two `core` rows is renumbered for overlapping a `cctv` network, with no warning.
- **A file with no networks gets an all-clear.** A header alone gives "No network is to be renumbered.",
  no warning and exit 0. Nothing says how many networks were read, which would also show a lost row.
- **One wide range takes the whole pool.** In example/, write Ende as `10.0.0.0/8`, with
  `--pool 10.64.0.0/12`. All three changes find no room, and nothing says that Ende's row covers the pool.
- **An IPv6 pool isn't checked for typos.** `--pool ff00::/8`, for `fd00::/8`, gives a branch the
  multicast range `ff00::/64`, with no warning.
- **With `--csv`, the fixed clashes can be lost.** If standard error is on a full disk, it exits with 1,
  and not with 3 for lost output.
