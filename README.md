# coldcheck

Checks whether a refrigerated container's logger file shows the unbroken cold period that a shipment requires. It reports the qualifying period, or every reason that the count restarted, and extracts the trip into its own file.

`stet release -o out/coldcheck` builds it. With out/ on your PATH:

    coldcheck sample --out season.fcl
    coldcheck trips season.fcl
    coldcheck decode season.fcl --trip 3
    coldcheck check season.fcl --trip 1 --probes 1,2,3 --max-temp 1.11 --duration 14d --max-gap 2h --out trip1.fcl
    coldcheck extract season.fcl --trip 3 --out trip3.fcl
    coldcheck check trip3.fcl --probes 1 --max-temp 1.11 --duration 14d --max-gap 2h

The last of those prints:

    trip 3: container DEMU0000003, oranges
    required: probe 1 at or below 1.11 C for 14d, with no gap over 2h

    before the count began:
      probe 1 was too warm, up to 3.92 C, in 4 readings from 2027-02-10T00:00:00Z to 2027-02-10T03:00:00Z
    cold from 2027-02-10T04:00:00Z to 2027-02-16T03:00:00Z (5d 23h)
      longest gap between cold readings: 1h
    count restarted:
      gap of 6h from 2027-02-16T03:00:00Z to 2027-02-16T09:00:00Z
      probe 1 was too warm, up to 1.76 C, in 2 readings from 2027-02-16T09:00:00Z to 2027-02-16T10:00:00Z
      the power was cut at 2027-02-16T04:00:00Z
    cold from 2027-02-16T11:00:00Z to 2027-02-26T10:00:00Z (9d 23h)
      longest gap between cold readings: 1h

    DOES NOT QUALIFY: the longest cold period is 9d 23h, which is 4d 1h short

A row of readings is *cold* if every required probe has a calibrated temperature at or below `--max-temp`, in degrees Celsius. `--max-gap` is the longest time allowed from one cold row to the next, so it has to be at least the logger's interval. A longer gap restarts the count, and so does one warm reading of a required probe.

`check` exits with 0 if the trip qualifies, and 1 if it doesn't. Every command exits with 2 if it can't use its options or files.

FORMAT.md describes the logger's file. NOTES.md has the finer rules, and the open questions.

## What's proved
- A qualifying period has no warm reading of a required probe, begins and ends with cold rows, has no gap over the limit, and lasts the required time.
- If a trip's rows are in time order and show such a period, one is found. Rows that are out of order get no verdict.
- Every row comes from an intact block. A page is intact only if its checksum matches, and changing any one byte of it makes it damaged.
- A reading is corrected only with its own probe's latest calibration, and only if its block names that one and no replacement is recorded since.
- Rounding to hundredths never moves a temperature across a limit.
- Unpacking twelve-bit readings undoes packing them.
- Each page belongs to exactly one trip, unless all are damaged, and no trip holds a record with another trip's number.
- No input can crash the code that decodes pages, calibrates readings or finds periods, short of running out of memory.
- The program only reads files and creates new ones.

## What's only tested
- That each field and reading is read from, and written to, the place that FORMAT.md gives it.
- That the options reach the proved code, and its verdict reaches the report and the exit code.
- That the first qualifying period is the one chosen, and that every restart has its reasons.
- That an extracted trip has the original bytes, gets the same report, and is never left half written.
- The samples and the listings.

The file is held in memory. A year of eight probes, read every minute, is a 10 MB file and is checked in under a second. Its checksums catch accidents, and not forgery.
