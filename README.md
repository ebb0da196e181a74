# coldcheck

A fruit export terminal has to know that a refrigerated container stayed cold for long enough before it releases the paperwork. coldcheck reads the file from the container's temperature logger, and looks for that unbroken cold period. It can explain one trip in detail, or say which of a shipment's containers can be released.

## Getting started
Build the program and put it on your PATH:

    stet release -o out/coldcheck
    export PATH="$PWD/out:$PATH"

Then run the examples below in order, in an empty folder. A logger's file holds one or more *trips*, and each trip has *rows* of readings, with one reading from each probe. These commands write a sample file and list its trips:

    $ coldcheck sample --out season.fcl
    $ coldcheck trips season.fcl
    trip 1: container DEMU0000001, oranges, 388 rows from 2027-01-01T00:00:00Z to 2027-01-17T03:00:00Z
    trip 2: container DEMU0000002, oranges, 391 rows from 2027-01-21T00:00:00Z to 2027-02-06T06:00:00Z
    trip 3: container DEMU0000003, oranges, 390 rows from 2027-02-10T00:00:00Z to 2027-02-26T10:00:00Z
    trip 4: container DEMU0000004, oranges, 392 rows from 2027-03-02T00:00:00Z to 2027-03-18T07:00:00Z
    trip 5: container DEMU0000005, oranges, 388 rows from 2027-03-22T00:00:00Z to 2027-04-07T15:00:00Z, 1 damaged page

`decode` prints a trip's events and temperatures, and `extract` copies a trip into its own file. No command overwrites a file, and each exits with 2 if it can't use its options or files.

    $ coldcheck decode season.fcl --trip 3 > trip3.txt
    $ coldcheck extract season.fcl --trip 3 --out trip3.fcl

## Checking a trip
Tell `check` which probes have to stay cold, the highest temperature allowed in degrees Celsius, how long the period has to last, and the longest gap allowed between cold rows. That gap should be at least the logger's interval, and has to be shorter than the duration.

    $ coldcheck check season.fcl --trip 3 --probes 1 --max-temp 1.11 --duration 14d --max-gap 2h
    trip 3: container DEMU0000003, oranges
    required: probe 1 at or below 1.11 C for 14d, with no gap over 2h

    before the count began:
      probe 1 was too warm, up to 3.92 C, in 4 readings from 2027-02-10T00:00:00Z to 2027-02-10T03:00:00Z
    cold from 2027-02-10T04:00:00Z to 2027-02-16T03:00:00Z (5d 23h)
      longest gap between cold readings: 1h
    count restarted:
      gap of 6h from 2027-02-16T03:00:00Z to 2027-02-16T09:00:00Z
      probe 1 was too warm, up to 1.76 C, in 2 readings from 2027-02-16T09:00:00Z to 2027-02-16T10:00:00Z
      the power was cut at 2027-02-16T04:00:00Z
    cold from 2027-02-16T11:00:00Z to 2027-02-26T10:00:00Z (9d 23h)
      longest gap between cold readings: 1h

    DOES NOT QUALIFY: the longest cold period is 9d 23h, which is 4d 1h short

A row is *cold* if every required probe has a calibrated temperature at or below the limit. A period *qualifies* if it begins and ends with cold rows, lasts long enough and has nothing that restarts the count. A gap over the limit restarts it, and so does a single warm or uncalibrated reading from a required probe.

`check` exits with 0 if the trip qualifies, as trip 1 does, and with 1 if it doesn't. Add `--out FILE` to extract the trip too. Two kinds of trip get no verdict, and `check` exits with 2:

- A trip is *unnamed* if it has no intact header, or its container's name is empty or all spaces.
- A trip *can't be trusted* if its rows repeat a time or go back in time, or it gives any probe one calibration number twice.

## Releasing a shipment
`release` takes a list of containers, and one or more logger files. Save this list as ship.txt:

    # Any one schedule of a treatment will do.
    schedule citrus 1,2,3 1.11 14d 2h
    schedule citrus 1,2,3 1.67 16d 2h
    container DEMU0000002 citrus 2027-01-21T00:00:00Z
    container DEMU0000003 citrus 2027-02-10T00:00:00Z
    container DEMU0000009 citrus 2027-01-01T00:00:00Z

A `schedule` line names a treatment, and gives the probes, temperature, duration and gap as `check` takes them. A `container` line gives a container's name, its treatment and when it was loaded. Names that differ only in spaces or ASCII letter case are one container.

    $ coldcheck release ship.txt season.fcl --out-dir papers
    DEMU0000002 RELEASE: season.fcl trip 2, 1.67 C for 16d, cold from 2027-01-21T04:00:00Z, completed 2027-02-06T04:00:00Z
    DEMU0000003 WAIT: season.fcl trip 3, 1.11 C for 14d, cold from 2027-02-16T11:00:00Z, due 2027-03-02T11:00:00Z
    DEMU0000009 HOLD: no trip found
    1 released, 1 waiting, 1 held

Only a container's *latest trip* is judged, and only from its loading time on. That's the trip with the latest intact header that names it, in any of the files. Trips that tie are *copies*, and the longest is used.

RELEASE means that a period qualifies, and names the one that was completed earliest. WAIT means that none does yet but the last row is cold under some schedule, and names the period that's due earliest. HOLD gives the first of these reasons that applies:

| Reason | Meaning |
|-|-|
| `no trip found` | No intact header names the container. |
| `another copy differs` | The longest copy doesn't begin with all of another's bytes. |
| `followed by an unnamed trip` | The trip directly after some copy is unnamed, so it might be the newer one. |
| `can't be trusted` | `check` wouldn't trust the trip, even if the fault came before loading. |
| `another trip overlaps` | One of its earlier trips, as on a second logger, has a row after this trip's header and not before loading. |
| `FILE has a later unnamed trip` | An unnamed trip begins after this trip's header and all its rows. |
| `no rows since loading` | The trip has no row at or after the loading time. |
| `no schedule is met or running` | No period qualifies, and the last row isn't cold. |

`release` exits with 0 if every container is released, and otherwise with 1. It gives no answer and exits with 2 if the list has a mistake or a file can't be used.

Nothing is saved unless you give `--out-dir`. Each released container's trip is then saved there, so the example writes papers/DEMU0000002.fcl. You can use the same folder each morning, since an earlier download counts as saved if today's begins with it and it would release the container by itself. If a trip can't be saved, `release` says which and why, saves the others, prints the whole answer and exits with 2.

## What's proved
These rules are proved for every input, once the command line and the list have been parsed. So they don't cover `--help`, which exits with 0.

**Reading a file**
- Every field is read as FORMAT.md describes it, and changing any one byte of an intact page damages it. No intact row is lost, and a damaged page gives no readings.
- A reading is corrected only with its own probe's current calibration, and rounding never moves it across a limit.
- No file can crash the code that decodes, lists, checks, extracts or releases its trips, short of running out of memory.

**Checking a trip**
- `check` exits with 0 only if the trip that you chose has a qualifying period, and with 1 only if it has none. Either way, it has printed that trip's whole report, which opens with the container from its own header and ends with the verdict.
- A trip that's unnamed or can't be trusted gets no verdict. Any other gets one, unless your choice of trip is in doubt or something can't be read or written.
- The report gives a cause for every restart between two cold periods. The reasons leave out no required probe's fault, power cut, damaged page or long gap between them, and each is true of the trip.

**Releasing a shipment**
- A container is released exactly when its latest trip has a period since loading that qualifies under one of its schedules, and none of the first six reasons above holds it. The period that's chosen is the one completed earliest.
- The order of the files never changes which containers are released, waiting or held.
- `release` exits with 0 only if every container is released, and with 1 only if one isn't. Either way, it has printed an answer that gives each container, in order, the right one of RELEASE, WAIT and HOLD.

**Saving**
- The program never asks to replace or remove a file. An extracted trip is just that trip's own bytes, damage included.
- `release` saves only with `--out-dir`, only for a released container, and only the copy that it judged. An exit code of 0 or 1 then means that every released trip is saved, at least through the period that released it.

## What's only tested
- The command line and the list are parsed into the right trip, limits and containers, and doubtful ones are refused with the right message.
- Comparing two names ignores just their spaces and ASCII letter case.
- The report words its limits, periods, reasons and dates correctly, and in order. That includes what came before the first period and after the last, and blaming a period's end on an earlier power cut.
- An unreleased container rightly waits or is held. Each container's answer comes out as one line, with the right file, trip, dates and reason. The totals and the winner of any tie are right too.
- A released trip's file is DIR/NAME.fcl, the folder is made only when it's needed, a good earlier download is accepted, and one trip that can't be saved doesn't stop the others.
- An existing file is refused, a crash leaves no half-written trip under its name, and an extracted trip gets the same report.
- `sample` writes the right pages, and `trips` and `decode` print the right lines.

## Limits
- Nobody can know whether a damaged block held a warm reading, so only the gap limit bounds what one may hide. The checksums catch accidents, and not forgery.
- A newer trip whose header is damaged is missed, unless it shows as an unnamed trip under one of the two reasons above.
- After a lost byte, or where a file cut within a page is joined to another, the rest reads as damage. A newer trip there is missed, and its pages are saved with the earlier one.
- A logger's clock is trusted, so a period that's dated in the future qualifies too.
- A logger is trusted not to give two trips in a row one number, or a probe one calibration number twice. If it does, damage can hide the change, and one container can pass on the next one's readings. Two trips with one number can also be joined across a wholly damaged trip.
- A logger is trusted not to date rows before their own header. If it does, they count, and an overlap at those times is missed.
- A logger is trusted never to change a page once it's downloaded. If it goes on filling its last block, the earlier copy differs.
- A lone carriage return doesn't end a list's line, so a comment can swallow a container.
- The system is trusted when it says that it has saved a file or taken the output. On some shared folders, saving could replace a file that another program creates at the same moment.
- Files are held in memory. A year of eight probes, read every minute, is 10 MB and is checked in under a second. Releasing 48 such containers takes about 3 seconds and 600 MB.

NOTES.md has the finer rules, and AGENTS.md says where things are in the code.
