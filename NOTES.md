# Notes

## Rules that must always hold
1. No period qualifies if a required probe read above the limit during it, after calibration, by however little, or gave an uncalibrated reading of any value.
2. A qualifying period lasts as long as I asked, begins and ends with cold readings, and has no gap longer than I allowed. Nothing qualifies or is released under a gap limit as long as the duration, or longer.
3. If a trip can be trusted, has an intact header that names its container and shows such a period, `check` passes it. Every verdict names the container from the trip's own intact header.
4. A damaged block is a gap, and never gives readings.
5. A reading is never corrected with another probe's calibration, or an outdated one, even if the record of the change was damaged.
6. Whenever the count restarts, `check` tells me why.
7. An extracted trip is the logger's own bytes, damage included, and no file of mine is ever overwritten.
8. A container is released only if its own latest trip has a period, wholly since loading, that qualifies under a single schedule of its treatment.
9. No container is released or waiting if a trip of its own that began earlier has an intact row that's later than the latest trip's header, and not before loading. Nor is one if, in any file, an unnamed trip's first intact page is later than the judged copy's header and all its intact rows.
10. Every listed container gets exactly one line from `release`, and the files' order never changes which are released, waiting or held.
11. `release` saves a trip only for a released container, only in `--out-dir` and under that container's name, and it's the very copy that was judged. With that option, an exit code of 0 or 1 means that every released container's file there holds its judged trip, at least through the completed period.
12. In `release`, names that differ only in spaces or ASCII letter case are one container, for all of these rules.

## Other rules

### Readings and periods
- The temperature limit is an upper limit only. A reading above the probe's scale is warm under any limit, with or without a calibration.
- Any other reading that has a signal is uncalibrated, unless its block names the probe's current calibration.
- A row in which a required probe has no signal or isn't fitted is only part of a gap, unless another required probe is warm or uncalibrated in it.
- A power cut, a replaced probe or a damaged block doesn't restart the count by itself. Any gap within the limit counts toward the duration.
- After a restart, the count begins again at the next cold row.
- The verdict names the first period that qualifies, at its full length. Nothing that the probes read later undoes it, though the report lists that too.

### The report
- A `gap of` line runs from one cold or warm row to the next, across uncalibrated rows too, and appears only if it's over the limit.
- A period's last power cut is among the reasons for its end, unless an intact page shows the power back before the period's last cold row. So of two cuts with no recorded return of power, only the second is a reason.
- `count stopped:` can follow a cold last row, after a power cut with no recorded end, or before a damaged page. That page may be the next trip's header, which is then extracted with this trip.
- Pages are numbered from 1 within their trip, so they keep their numbers when it's extracted.

### Files and options
- A file with no intact page is refused. Lesser damage is shown, and doesn't change the exit code of `trips`, `decode` or `extract`.
- A trip number that two trips in a file share can't be chosen with `--trip`.
- If a trip gets no verdict, `check` says why on standard error, and prints and saves nothing. The trip can be listed, decoded and extracted, and the file's other trips get their verdicts.
- No limit has a default. A repeated limit, a repeated probe or a temperature finer than a hundredth is refused.
- `check --out` extracts the trip whether or not it qualifies. If that file can't be made, no verdict is printed. If the report then can't be written, the file stays.
- `-h` or `--help` checks nothing, and exits with 0.
- If output is lost, `check` and `release` exit with 2. `trips` and `decode` exit with 101, or quietly with 141 if their reader stops early.

### A shipment's list
- A `#` line may be indented, but a comment can't follow other words. A byte-order mark is ignored, and only comments may hold bytes that aren't UTF-8.
- A loading time has just the form `2027-01-01T00:00:00Z`, with no offset or fraction. A row at exactly that time counts.
- A list needs a container, and can't have one twice under any spelling. A schedule whose gap isn't shorter than its duration is a mistake, even if no container uses it.
- Only one mistake is reported: the first malformed line, or else the first container that's repeated or has an unknown treatment. Skipped lines are numbered too.

### The answer from `release`
- A trip's bytes include its damaged pages, so copies that are damaged differently differ. So do those whose headers spell the container differently. One that's only cut short doesn't.
- Ties go to the schedule that's listed first, and to the longest copy that's given first. `FILE has a later unnamed trip` names the first such file.
- The answer and a saved file's name spell a container as the list does. Other commands show the header's spelling.
- `release` doesn't look at today's date. A container waits if its trip's last intact row is cold, however long ago that was, and even if damaged pages follow.
- A line feed in a file's name is printed as `\n`, to keep rule 10.
- A due time after the year 9999 has a five-digit year.

### Saving with `--out-dir`
- Trips are saved before the answer is printed. The folder, and any above it, is made only for a released container whose name can be saved.
- A trip can't be saved if its container's name has anything but ASCII letters, digits, `-` and `_`, or a file that doesn't count as saved has its name. The reason goes to standard error.
- A saved trip stays, even if there's a longer download, or its container now waits or is held. Whether it counts as saved goes by today's list.
- A saved trip may be a link, but not one that leads out of the folder. A list or a logger file that's named through such a link is refused, with exit code 2, so use its real path.
