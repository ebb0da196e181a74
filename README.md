# coldcheck

Checks whether a refrigerated container's logger file shows the unbroken cold period that a shipment requires. It reports the qualifying period, or every reason that the count restarted, and extracts the trip into its own file. Given a shipment's list, it says which containers can be released, and can save their trips.

`stet release -o out/coldcheck` builds it. With out/ on your PATH:

    coldcheck sample --out season.fcl
    coldcheck trips season.fcl
    coldcheck decode season.fcl --trip 3
    coldcheck check season.fcl --trip 1 --probes 1,2,3 --max-temp 1.11 --duration 14d --max-gap 2h --out trip1.fcl
    coldcheck extract season.fcl --trip 3 --out trip3.fcl
    coldcheck check trip3.fcl --probes 1 --max-temp 1.11 --duration 14d --max-gap 2h

The last of those prints:

    trip 3: container DEMU0000003, oranges
    required: probe 1 at or below 1.11 C for 14d, with no gap over 2h

    before the count began:
      probe 1 was too warm, up to 3.92 C, in 4 readings from 2027-02-10T00:00:00Z to 2027-02-10T03:00:00Z
    cold from 2027-02-10T04:00:00Z to 2027-02-16T03:00:00Z (5d 23h)
      longest gap between cold readings: 1h
    count restarted:
      gap of 6h from 2027-02-16T03:00:00Z to 2027-02-16T09:00:00Z
      probe 1 was too warm, up to 1.76 C, in 2 readings from 2027-02-16T09:00:00Z to 2027-02-16T10:00:00Z
      the power was cut at 2027-02-16T04:00:00Z
    cold from 2027-02-16T11:00:00Z to 2027-02-26T10:00:00Z (9d 23h)
      longest gap between cold readings: 1h

    DOES NOT QUALIFY: the longest cold period is 9d 23h, which is 4d 1h short

A row of readings is *cold* if every required probe has a calibrated temperature at or below `--max-temp`, in degrees Celsius. `--max-gap` is the longest time allowed from one cold row to the next, so it has to be at least the logger's interval. It's refused unless it's shorter than `--duration`. A gap over the limit restarts the count, and so does one warm reading of a required probe, or one that `decode` shows as `uncalibrated`, whatever its value.

`check` exits with 0 if the trip qualifies, and 1 if it doesn't. A trip with no intact header or a blank container gets no verdict, and `check` exits with 2. With `-h` or `--help` it checks nothing, and exits with 0. Every command exits with 2 if it can't use its options or files, and so do `check` and `release` if their output is lost. `trips` and `decode` exit with 101 if their output is lost, or quietly with 141 if its reader stops early.

FORMAT.md describes the logger's file. NOTES.md has the finer rules.

## Releasing a shipment
`coldcheck release LIST FILE...` reads a list and one or more logger files, and saves nothing unless it has `--out-dir`. With this in ship.txt:

    # Any one schedule of a treatment will do.
    schedule citrus 1,2,3 1.11 14d 2h
    schedule citrus 1,2,3 1.67 16d 2h
    container DEMU0000002 citrus 2027-01-21T00:00:00Z
    container DEMU0000003 citrus 2027-02-10T00:00:00Z
    container DEMU0000009 citrus 2027-01-01T00:00:00Z

`coldcheck release ship.txt season.fcl` prints:

    DEMU0000002 RELEASE: season.fcl trip 2, 1.67 C for 16d, cold from 2027-01-21T04:00:00Z, completed 2027-02-06T04:00:00Z
    DEMU0000003 WAIT: season.fcl trip 3, 1.11 C for 14d, cold from 2027-02-16T11:00:00Z, due 2027-03-02T11:00:00Z
    DEMU0000009 HOLD: no trip found
    1 released, 1 waiting, 1 held

A `schedule` gives a treatment's name, and then the probes, temperature, duration and gap, as `check` takes them. A gap that isn't shorter than its duration is a mistake, even if no container uses that schedule. A `container` gives its name, treatment and loading time. Only its latest trip is judged, by the header's time, and only from loading on. Trips that tie are copies, of which the longest is used, and then the first given.

Names that differ only in spaces or ASCII letter case are one container. So `MSKU1234567` in the list finds `msku 123456 7`, and listing both `A` and `a` is refused as a repeat. The answer and the saved file's name keep the list's spelling, while other commands show the header's.

RELEASE names the period that was completed earliest. WAIT means that the trip's last row is cold, and names the period that's due earliest. Ties go to the schedule that's listed first. HOLD gives the first of these that applies:

- `no trip found`
- `another copy differs`: the longest copy doesn't begin with all of another's bytes.
- `followed by an unnamed trip`: the trip after some copy is *unnamed*, with no intact header or a blank container, so it might be the newer one.
- `can't be trusted`: `check` would refuse its row order or calibration numbers, even those before loading.
- `another trip overlaps`: one of its trips that began earlier, as on a second logger, has an intact row that's later than this trip's header and not before loading, whatever it reads.
- `FILE has a later unnamed trip`: an unnamed trip's first intact page is dated later than the judged copy's header and all its intact rows. FILE is the first such file that you gave. This doesn't catch an unnamed trip that begins sooner, even if it's really this container's, and warm.
- `no rows since loading`
- `no schedule is met or running`

It exits with 0 if all are released, and otherwise with 1. It prints nothing and exits with 2 if the list has a mistake or no container, a file can't be read, or a logger file has no intact page.

### Saving the released trips

    coldcheck release ship.txt season.fcl --out-dir papers/voyage7

This prints the same answer, but first saves papers/voyage7/DEMU0000002.fcl. Each released container gets such a file, with the copy of its trip that was judged, byte for byte as `extract` would write it. The folder, and any above it, is made only when there's a trip to save.

You can use the same folder each morning. A file that's already there counts as saved, silently, if the judged copy begins with all its bytes, and that file alone would release the container under today's list. A saved trip is never replaced, even by a longer download, so move it away if you want the new one.

A trip can't be saved if any other file is there, its container's name has anything but ASCII letters, digits, `-` and `_`, or the system refuses. `release` then names the container and says why on standard error, saves the others, prints the whole answer and exits with 2.

A list or a logger file is refused, with exit 2, if it's named through a link that leads out of `--out-dir`. Use its real path.

## What's proved
A *qualifying period* begins and ends with cold rows, and lasts the required time. It has no gap over the limit, and no warm or uncalibrated reading of a required probe. The gap limit is always shorter than the required time, so two lone readings never qualify.

**From the file to the verdict** (src/main.stet, src/verdicts.stet)
- `check` exits with 0 only if the trip that you chose, in the file that you named, has a qualifying period under your limits. It exits with 1 only if that trip has none.
- A trip gets no verdict, and `check` doesn't save it, if it has no intact header, its container is blank, its rows are out of time order or it gives a probe one calibration number twice.
- Any other trip gets a verdict, unless the file can't be read, it doesn't have exactly one trip that matches your choice, or `--out` or the report can't be written.
- An inspector who works from the file's bytes finds no warm reading of a required probe in a qualifying period. Each such reading in an intact block either has no signal, or is within the limit before any rounding, by the probe's current calibration from the same trip.
- The period that's chosen is the first that qualifies, at its full length.
- `check` exits with 0 or 1 only after printing the whole report for that trip and those limits, and nothing else. The first line gives the number, container and cargo from the trip's own header. The last begins `QUALIFIES` if the trip does, and `DOES NOT QUALIFY` if it doesn't.

**Releasing a shipment** (src/main.stet, src/recordings.stet, src/releases.stet, src/treatments.stet, src/answer.stet)

A container's *latest trip* is the one with the latest intact header that names it, whatever the spaces and case, in any of the files that you gave. A newer trip whose header is damaged is missed, unless it shows as an unnamed trip that's directly after that one in the same file, or that begins later than its header and all its intact rows.
- A container is released only if its latest trip has a period, wholly since loading, that qualifies under a single one of its schedules. The period that's chosen is the one completed earliest.
- It's always held if a copy of that trip differs, an unnamed trip directly follows a copy or is later than the judged one, another of its trips overlaps, or `check` would refuse its row order or calibration numbers. Otherwise such a period always releases it.
- The order of the files never changes which containers are released, waiting or held.
- `release` exits with 0 only if every container is released, and with 1 only if one isn't. A list with no container, or with one twice, is never accepted.
- The answer has a line for each container, in order, that begins with its name and the right one of RELEASE, WAIT and HOLD. Exit 0 or 1 means that the answer was printed. That each of its lines comes out unchanged, as one line, is only tested.
- `release` saves only with `--out-dir`, before it prints, and only for a released container whose name is allowed. What it saves is the very copy that was judged.
- With `--out-dir`, exit 0 or 1 means that every released container's copy was saved, or that its file already held that copy's first bytes, at least through the very period that released it.

That the file in those last two rules is DIR/NAME.fcl is only tested. They say nothing of the folder's other files: a trip that was saved earlier stays, even if its container is now held.

**Pages and readings** (src/pages.stet, src/layout.stet, src/calibration.stet, src/rows.stet)
- Each field and reading is read from the place that FORMAT.md gives it. A page is damaged exactly when FORMAT.md says so, whatever the other pages hold, and changing any one byte of an intact page damages it.
- A trip's rows are all the rows of its intact blocks, each once, at its own time and in the file's order. A damaged page gives none.
- A reading is corrected only with its own probe's latest calibration, and only if its block names that one and no replacement is recorded since.
- A reading above the probe's scale is always warm. Rounding to hundredths never moves a temperature across a limit.
- Unpacking twelve-bit readings undoes packing them.

**Trips** (src/trips.stet)
- Each page belongs to exactly one trip, unless all are damaged. A new trip begins at each intact header and each change of number, and nowhere else. Its container and cargo are those of the header that opens it, or else unknown, and its time is that of its first intact page.
- A trip is chosen exactly when it's the only one that matches `--trip`, or without that, the only one in the file.
- Extraction saves just the chosen trip's own bytes, where `--out` says. They read back as the same pages, damage included, and as one trip with the same number, container and cargo.
- Once a logger's file has been read, extraction fails only if no trip can be chosen, or it can't be saved.
- The program only reads files, and creates new files and folders. It never asks to replace or remove one.

**Restarts** (src/reasons.stet, src/report.stet)
- Every restart between two cold periods has a section in the report, with a line for each of its reasons. At least one of them is a warm probe, an uncalibrated one or a gap over the limit.
- The reasons leave out nothing between those periods: no required probe that was warm, silent, uncalibrated, not fitted or replaced, no power cut, no damaged page, and no gap over the limit from one cold or warm row to the next.
- Every reason that's found is true of the trip, with the right probe, count, times and peak. That its line then prints those correctly is only tested.

No file can crash the code that decodes, lists, checks, reports or extracts it, or that answers for a shipment, short of running out of memory.

## Where the proofs stop
- They begin once the command line and the shipment's list have been parsed, and the files read. So they don't cover `--help`, which exits with 0, or a container or a limit that's misread.
- They end where the system says that it has saved a file or taken the output. On some shared folders, saving could replace a file that another program creates at the same moment.
- They're about what the intact pages say. Nobody can know whether a damaged block held a warm reading, so only `--max-gap` limits what one may hide.
- They trust the logger's clock. A period that's dated in the future qualifies too.
- They trust the logger not to give two trips in a row one number, or a probe one calibration number twice. If it does, damage can hide the change. For example, if the second trip's header is damaged, the first container can pass on the second's readings. Two trips with one number can also be joined across a wholly damaged trip.
- A logger is trusted not to date rows before their own header. If it does, they count, and an overlap at those times is missed.
- A logger is trusted never to change a page once it's downloaded. If it goes on filling its last block, the earlier copy differs.
- After a lost byte, or where a file cut within a page is joined to another, the rest reads as damage. A newer trip there is missed, and its pages are saved with the earlier one.
- A lone carriage return doesn't end a list's line, so a comment can swallow a container.

## What's only tested
Besides what's marked above:
- That the command line is parsed into the right trip and limits, and that doubtful ones are refused.
- That a shipment's list is parsed into all of its containers, with the right loading times and schedules, and that a mistake is refused with its line.
- That comparing two names ignores just their spaces and ASCII letter case. The proofs use the code's own comparison, in src/names.stet.
- What a refusal says on standard error.
- The report's wording, including how it writes times and temperatures, and the order of its sections.
- That the dates after `QUALIFIES` are those of the chosen period, and that the second line gives the limits.
- The report's lines for each cold period, for what came before the first and after the last, and for how far short a trip fell.
- That a power cut during a period is given as a reason for its end, unless the power came back first.
- That an extracted trip gets the same report word for word, and is never left half written, and that an existing file is refused.
- In `release`'s answer: all that follows RELEASE, WAIT or HOLD, including the file, trip, dates and reason. Also the totals, whether an unreleased container waits or is held, which period is due earliest, and who wins a tie.
- With `--out-dir`: that the folder is made only for a trip to save, that a file that should count as saved is accepted, and that a crash leaves no part of a trip under its name. Also that if one trip can't be saved, its container is named, the others are saved and the whole answer is printed.
- Writing pages, the samples and the listings.

The file is held in memory. A year of eight probes, read every minute, is a 10 MB file and is checked in under a second. `release` holds all its files, and takes about 4 seconds and 600 MB for 48 such containers, a second more to save them, or two more if an earlier morning's copies are there. The checksums catch accidents, and not forgery.
