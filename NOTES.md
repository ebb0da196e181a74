# Notes

## Open questions for the owner
- **Can a logger give two trips in a row the same number?** For now it's trusted not to. If it does, and the second header is damaged, that page looks like any other damaged one. The two then count as one trip, which is refused only if its times go back or it repeats a calibration number. If the second trip's calibrations have new numbers, or are damaged too, the first container can pass on the second's readings. The alternative is to put the trip's start time in every page's four spare bytes, which changes the format. Rule 5 likewise trusts that no damaged page repeats a calibration number.
- **Does a short gap count toward the duration?** For now it does. A period runs from its first cold reading to its last, and may span gaps that are within the user's limit, even one left by a damaged block. It never begins or ends in a gap.
- **Should a power cut or a replaced probe restart the count by itself?** For now neither does. They restart it only through the gap or the warm readings that they cause.
- **Does warming after a completed period undo it?** For now it doesn't. The report still lists it.
- **Is there a lower temperature limit?** SPEC.md speaks of one limit, which is taken as the highest temperature allowed.

## Rules that must always hold
1. No period qualifies if a required probe read above the limit during it, after calibration, by however little, or gave an uncalibrated reading of any value.
2. A qualifying period lasts as long as I asked, begins and ends with cold readings, and has no gap longer than I allowed.
3. If a trip can be trusted, has an intact header and shows such a period, the container passes.
4. A damaged block is a gap, and never gives readings.
5. A reading is never corrected with another probe's calibration, or an outdated one, even if the record of the change was damaged.
6. Whenever the count restarts, I'm told why.
7. An extracted trip is the logger's own bytes, damage included, and no file of mine is ever overwritten.
8. Every verdict names the container from its trip's own intact header.

## Other rules
- If several periods qualify, the verdict names the first, at its full length.
- A row in which a required probe has no signal or isn't fitted is only part of a gap, unless another required probe is warm or uncalibrated in it.
- A reading is uncalibrated unless its block names the probe's current calibration, or it has no signal or is above the scale. After one, the count begins again at the next cold row.
- A `gap of` line runs from one cold or warm row to the next, across uncalibrated rows too, and appears only if it's over the limit.
- A power cut is given among the reasons for a period's end if it came during that period, and no intact page shows the power back before the period's last cold row.
- A reading above the probe's scale is warm under any limit, with or without a calibration.
- A trip that has no intact header, whose rows repeat a time or go back in time, or that gives any probe one calibration number twice, gets no verdict. `check` exits with 2, says why on standard error, and prints and saves nothing. The trip can still be listed, decoded and extracted, and the file's other trips get their verdicts.
- A header whose container is blank is still intact, so its trip gets a verdict.
- A trip number that two trips in a file share can't be chosen.
- A file with no intact page is refused. Lesser damage is shown, and doesn't change the exit code of `trips`, `decode` or `extract`.
- Pages are numbered from 1 within their trip, so they keep their numbers when it's extracted.
- No limit has a default. A repeated limit, a repeated probe or a temperature finer than a hundredth is refused.
- `check --out` extracts the trip whether or not it qualifies. If that file can't be made, no verdict is printed. If the report then can't be written, the file stays.
