# coldcheck

Checks whether a refrigerated container's logger file shows the unbroken cold period that a shipment requires. It reports the qualifying period, or every reason that the count restarted, and extracts the trip into its own file. Given a shipment's list, it says which containers can be released, and can save their trips.

`stet release -o out/coldcheck` builds it. With out/ on your PATH:

    coldcheck sample --out season.fcl
    coldcheck trips season.fcl
    coldcheck decode season.fcl --trip 3
    coldcheck check season.fcl --trip 1 --probes 1,2,3 --max-temp 1.11 --duration 14d --max-gap 2h --out trip1.fcl
    coldcheck extract season.fcl --trip 3 --out trip3.fcl
    coldcheck check trip3.fcl --probes 1 --max-temp 1.11 --duration 14d --max-gap 2h

The last of those prints:

    trip 3: container DEMU0000003, oranges
    required: probe 1 at or below 1.11 C for 14d, with no gap over 2h

    before the count began:
      probe 1 was too warm, up to 3.92 C, in 4 readings from 2027-02-10T00:00:00Z to 2027-02-10T03:00:00Z
    cold from 2027-02-10T04:00:00Z to 2027-02-16T03:00:00Z (5d 23h)
      longest gap between cold readings: 1h
    count restarted:
      gap of 6h from 2027-02-16T03:00:00Z to 2027-02-16T09:00:00Z
      probe 1 was too warm, up to 1.76 C, in 2 readings from 2027-02-16T09:00:00Z to 2027-02-16T10:00:00Z
      the power was cut at 2027-02-16T04:00:00Z
    cold from 2027-02-16T11:00:00Z to 2027-02-26T10:00:00Z (9d 23h)
      longest gap between cold readings: 1h

    DOES NOT QUALIFY: the longest cold period is 9d 23h, which is 4d 1h short

A row of readings is *cold* if every required probe has a calibrated temperature at or below `--max-temp`, in degrees Celsius. `--max-gap` is the longest time allowed from one cold row to the next, so it has to be at least the logger's interval. A longer gap restarts the count, and so does one warm reading of a required probe, or one that `decode` shows as `uncalibrated`, whatever its value.

`check` exits with 0 if the trip qualifies, and 1 if it doesn't. A trip with no intact header or a blank container gets no verdict, and `check` exits with 2. With `-h` or `--help` it checks nothing, and exits with 0. Every command exits with 2 if it can't use its options or files, and so do `check` and `release` if their output is lost. `trips` and `decode` exit with 101 if their output is lost, or quietly with 141 if its reader stops early.

FORMAT.md describes the logger's file. NOTES.md has the finer rules.

## Releasing a shipment
`coldcheck release LIST FILE...` reads a list and one or more logger files, and saves nothing unless it has `--out-dir`. With this in ship.txt:

    # Any one schedule of a treatment will do.
    schedule citrus 1,2,3 1.11 14d 2h
    schedule citrus 1,2,3 1.67 16d 2h
    container DEMU0000002 citrus 2027-01-21T00:00:00Z
    container DEMU0000003 citrus 2027-02-10T00:00:00Z
    container DEMU0000009 citrus 2027-01-01T00:00:00Z

`coldcheck release ship.txt season.fcl` prints:

    DEMU0000002 RELEASE: season.fcl trip 2, 1.67 C for 16d, cold from 2027-01-21T04:00:00Z, completed 2027-02-06T04:00:00Z
    DEMU0000003 WAIT: season.fcl trip 3, 1.11 C for 14d, cold from 2027-02-16T11:00:00Z, due 2027-03-02T11:00:00Z
    DEMU0000009 HOLD: no trip found
    1 released, 1 waiting, 1 held

A `schedule` gives a treatment's name, and then the probes, temperature, duration and gap, as `check` takes them. A `container` gives its name, treatment and loading time. Only its latest trip is judged, by the header's time, and only from loading on. Trips that tie are copies, of which the longest is used, and then the first given.

RELEASE names the period that was completed earliest. WAIT means that the trip's last row is cold, and names the period that's due earliest. Ties go to the schedule that's listed first. HOLD gives the first of these that applies:

- `no trip found`
- `another copy differs`: the longest copy doesn't begin with all of another's bytes.
- `followed by an unnamed trip`: the trip after some copy has no intact header or a blank container, so it might be the newer one.
- `can't be trusted`: `check` would refuse its row order or calibration numbers, even those before loading.
- `no rows since loading`
- `no schedule is met or running`

It exits with 0 if all are released, and otherwise with 1. It prints nothing and exits with 2 if the list has a mistake or no container, a file can't be read, or a logger file has no intact page.

### Saving the released trips

    coldcheck release ship.txt season.fcl --out-dir papers/voyage7

This prints the same answer, but first saves papers/voyage7/DEMU0000002.fcl. Each released container gets such a file, with the copy of its trip that was judged, byte for byte as `extract` would write it. The folder, and any above it, is made only when there's a trip to save.

You can use the same folder each morning. A file that already holds exactly that trip counts as saved. One that differs is never overwritten, even by a longer download of the same trip, so move it away to save the new one.

A trip can't be saved if its file differs, its container's name has anything but ASCII letters, digits, `-` and `_`, or the system refuses. `release` then names the container and says why on standard error, saves the others, prints the whole answer and exits with 2.

## What's proved
**From the file to the verdict** (src/main.stet, src/verdicts.stet)
- Once its command line is accepted, `check` exits with 0 only if the trip that you chose, in the bytes read from the file that you named, has a qualifying period under your limits. It exits with 1 only if that trip has none.
- It then withholds a verdict only if the file can't be read, `--out` or the report can't be written, or the trip is missing, in doubt or can't be trusted. A trip can't be trusted, and never gets a verdict, if it has no intact header, its container is blank, its rows are out of time order or its intact pages give a probe one calibration number twice. `check` never saves such a trip.
- A qualifying period has no warm or uncalibrated reading of a required probe, begins and ends with cold rows, has no gap over the limit, and lasts the required time.
- Take any intact block of the trip, and read from its bytes a required probe's reading that's dated within that period. It isn't 4095. If it has a signal, the calibration that its block names is the probe's current one, on an intact page of the same trip, and puts it within the limit before any rounding.
- The period that's chosen is the first that qualifies, at its full length.
- A verdict is given only once standard output has taken the whole report, which is made from that same trip and those limits. Nothing else is printed. Its first line gives the number, container and cargo that are in the bytes of the trip's own intact header. Its last line begins `QUALIFIES` if the trip does, and `DOES NOT QUALIFY` if it doesn't.

**Releasing a shipment** (src/main.stet, src/recordings.stet, src/releases.stet, src/treatments.stet, src/answer.stet)
- A container is released only if its own latest trip has a period, wholly since loading, that qualifies under a single one of its schedules. Every trip in every file that you named is considered, and no other.
- It's always released if that trip has such a period, unless a copy differs, an unnamed trip follows a copy, or the trip can't be trusted. Then it's always held. No qualifying period since loading was completed before the one that's chosen.
- The order of the files never changes which containers are released, waiting or held.
- The answer has a line for each container, in order, and one more. Each container's line begins with its name and the right one of RELEASE, WAIT and HOLD. A list that's accepted has at least one container, and none twice.
- Once its command line is accepted, `release` exits with 0 only if every container is released, and with 1 only if one isn't. Either way, standard output has taken the answer and nothing else.
- `release` saves a file only with `--out-dir`, only for a released container whose name is allowed, and only at the path that's made from that folder and name. The file holds the very copy that was judged, and is saved before the answer is printed. That the path is spelled DIR/NAME.fcl is only tested.
- With `--out-dir`, it exits with 0 or 1 only if, for every released container, it saved that copy at that path or read exactly those bytes there.

**Pages and readings** (src/pages.stet, src/layout.stet, src/calibration.stet, src/rows.stet)
- Each field and reading is read from the place that FORMAT.md gives it. A page is damaged exactly when FORMAT.md says so, whatever the other pages hold, and changing any one byte of an intact page damages it.
- A trip's rows are all the rows of its intact blocks, each once, at its own time and in the file's order. A damaged page gives none.
- A reading is corrected only with its own probe's latest calibration, and only if its block names that one and no replacement is recorded since.
- A reading of 4095 is always warm. Rounding to hundredths never moves a temperature across a limit.
- Unpacking twelve-bit readings undoes packing them.

**Trips** (src/trips.stet)
- Each page belongs to exactly one trip, unless all are damaged. A new trip begins at each intact header and each change of number, and nowhere else. Its container and cargo are those of the header that opens it, or else unknown, and its time is that of its first intact page.
- A trip is chosen exactly when it's the only one that matches.
- Extraction saves just the chosen trip's own bytes, where `--out` says. They read back as the same pages, damage included, and as one trip with the same number, container and cargo.
- Once a logger's file has been read, extraction fails only if the trip is missing or in doubt, or can't be saved.
- The program only reads files, and creates new files and folders. It never replaces or removes one.

**Restarts** (src/reasons.stet, src/report.stet)
- Every restart has a section in the report, with a line for each of its reasons. At least one of them is a warm probe, an uncalibrated one or a gap over the limit.
- The reasons include every fault of a required probe, every gap over the limit from one cold or warm row to the next, and every power cut, replaced required probe and damaged page between the two periods.
- Every reason is true of the trip, with the right probe, count, times and peak.

No file can crash the code that decodes, lists, checks, reports or extracts it, or that answers for a shipment, short of running out of memory.

## Where the proofs stop
- They begin with the options and the shipment's list as parsed, and the bytes as read. They end where the system says that it has saved a file or taken the report.
- They're about what the intact pages say. Nobody can know whether a damaged block held a warm reading, so only `--max-gap` limits what one may hide.
- They take the logger's numbering on trust, unless intact pages repeat a probe's calibration number. If it gives two neighboring trips one number, or a probe one calibration number twice, damage can still hide the change. If the second trip's header is damaged, and its calibrations have new numbers or are damaged too, the first container can pass on the second's readings.

## What's only tested
- That the command line is parsed into the right trip and limits, and that doubtful ones are refused.
- The report's wording, including how it writes times and temperatures, and the order of its sections.
- That the dates after `QUALIFIES` are those of the chosen period, and that the second line gives the limits.
- What a refusal says on standard error.
- The report's lines for each cold period, for what came before the first and after the last, and for how far short a trip fell.
- That a power cut during a period is given as a reason for its end, unless the power came back first.
- That an extracted trip gets the same report word for word, and is never left half written, and that an existing file is refused.
- That a shipment's list is parsed into the right containers, loading times and schedules, and that a mistake is refused with its line.
- In `release`'s answer: the wording after RELEASE, WAIT or HOLD, joining the lines, the totals, which reason a hold gives, whether an unreleased container waits, which period is due earliest, and who wins a tie.
- With `--out-dir`: that the folder is made only for a trip to save, that an identical file is accepted, and that a crash leaves no part of a trip under its name. Also that if one trip can't be saved, its container is named, the others are saved and the whole answer is printed.
- Writing pages, the samples and the listings.

The file is held in memory. A year of eight probes, read every minute, is a 10 MB file and is checked in under a second. `release` holds all its files, and takes about 4 seconds and 600 MB for 48 such containers, or a second more to save them. The checksums catch accidents, and not forgery.
