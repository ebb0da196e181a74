# Notes

## Open questions
- Can a logger date rows before their own trip's header? They count toward a period, but rule 14 looks for an overlap only after the header. So another logger's warm rows at those times don't hold the container.
- Does a download end the logger's current block? If the logger goes on filling that page, tomorrow's copy doesn't begin with today's bytes, and a trip that was saved today fails tomorrow as a file that differs.

## Rules that must always hold
1. No period qualifies if a required probe read above the limit during it, after calibration, by however little, or gave an uncalibrated reading of any value.
2. A qualifying period lasts as long as I asked, begins and ends with cold readings, and has no gap longer than I allowed.
3. If a trip can be trusted, has an intact header that names its container and shows such a period, `check` passes it.
4. A damaged block is a gap, and never gives readings.
5. A reading is never corrected with another probe's calibration, or an outdated one, even if the record of the change was damaged.
6. Whenever the count restarts, `check` tells me why.
7. An extracted trip is the logger's own bytes, damage included, and no file of mine is ever overwritten.
8. Every verdict from `check` names the container from its trip's own intact header.
9. A container is released only if its own latest trip has a period, wholly since loading, that qualifies under a single schedule of its treatment.
10. Every listed container gets exactly one line from `release`, and the files' order never changes which are released, waiting or held.
11. `release` saves a trip only for a released container, only in `--out-dir` and under that container's name, and it's the very copy that was judged.
12. With `--out-dir`, an exit code of 0 or 1 means that every released container's file in that folder holds its judged trip, at least through the completed period.
13. Nothing qualifies or is released under a gap limit as long as the duration, or longer.
14. No container is released or waiting if a trip of its own that began earlier has an intact row that's later than the latest trip's header, and not before loading.
15. Nor is one if, in any file, an unnamed trip's first intact page is later than the judged copy's header and all its intact rows.
16. In `release`, names that differ only in spaces or ASCII letter case are one container, for all of these rules.

## Other rules
- If several periods qualify, the verdict names the first, at its full length.
- A gap within the limit counts toward the duration, even one that a damaged block left.
- A power cut or a replaced probe doesn't restart the count by itself.
- Nothing that the probes read after a completed period undoes it. The report still lists it.
- `--max-temp` is an upper limit only.
- A row in which a required probe has no signal or isn't fitted is only part of a gap, unless another required probe is warm or uncalibrated in it.
- A reading is uncalibrated unless its block names the probe's current calibration, or it has no signal or is above the scale. After a required probe gives one, the count begins again at the next cold row.
- A `gap of` line runs from one cold or warm row to the next, across uncalibrated rows too, and appears only if it's over the limit.
- A power cut is given among the reasons for a period's end if it came during that period, and no intact page shows the power back before the period's last cold row.
- A reading above the probe's scale is warm under any limit, with or without a calibration.
- A trip that has no intact header, whose container is empty or all spaces, whose rows repeat a time or go back in time, or that gives any probe one calibration number twice, gets no verdict. `check` exits with 2, says why on standard error, and prints and saves nothing. The trip can still be listed, decoded and extracted, and the file's other trips get their verdicts.
- A logger never gives two trips in a row the same number, and is trusted not to. Rule 5 likewise trusts that no damaged page repeats a calibration number.
- A trip number that two trips in a file share can't be chosen with `--trip`.
- A file with no intact page is refused. Lesser damage is shown, and doesn't change the exit code of `trips`, `decode` or `extract`.
- Pages are numbered from 1 within their trip, so they keep their numbers when it's extracted.
- No limit has a default. A repeated limit, a repeated probe or a temperature finer than a hundredth is refused.
- `check --out` extracts the trip whether or not it qualifies. If that file can't be made, no verdict is printed. If the report then can't be written, the file stays.
- Help exits with 0, and checks nothing. If output is lost, `check` and `release` exit with 2, and `trips` and `decode` with 101, or with 141 if their reader stops early.
- In a shipment's list, a `#` line may be indented, but a comment can't follow other words. A byte-order mark is ignored, and only comments may hold bytes that aren't UTF-8.
- A loading time has just the form `2027-01-01T00:00:00Z`, with no offset or fraction. A row at exactly that time counts.
- Only one mistake in a list is reported: the first malformed line, or else the first container that's repeated or has an unknown treatment. Skipped lines are numbered too.
- A trip's bytes include its damaged pages, so copies that are damaged differently differ. So do those whose headers spell the container differently. One that's only cut short doesn't.
- `release` doesn't look at today's date. A container waits if its trip's last intact row is cold, however long ago that was, and even if damaged pages follow.
- A line feed in a file's name is printed as `\n`, to keep rule 10. A due time after the year 9999 has a five-digit year.
- A file in `--out-dir` that counts as a saved trip may be a link, but not one that leads out of the folder.
- `release` removes nothing, so a trip that it saved earlier stays even if its container now waits or is held.
- `--out-dir` isn't made if every released container has a name that can't be saved.
