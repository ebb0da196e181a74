# Reviews

## 2027-01-07, at d76e11b
**No bug found.** The cases for the owner below all follow the written rules, but could hurt a user.

### What I tried
All of it was on the built program.
- 6,000 random shipments against a model of my own, with damage, files cut short, copies, ties, blank containers and times near 1970 and 2106. `release`'s answer, exit code and saved bytes all agreed, and so did `check`'s verdict on a trip from each shipment that wasn't refused.
- Odd spellings of temperatures, durations, loading times and file names, and inputs from pipes.
- Over 40 forms of `--out-dir`, including links, `..`, a plain file and the folder that holds the inputs. Also failing writes, and closed or full output.
- Four runs at once into one new folder, and 30 runs killed and then repeated. Every trip ended up whole. A kill can leave a hidden `.saving~` file, which the next run cleared.
- 20,000 containers in 20,000 files: 2 s, or 7 s with saving.

### For the owner to decide
Worst first. I saw each, with `schedule c 1 1.11 14d 2h` and `container A c 2027-01-01T00:00:00Z`. "The cold trip" is A's, with hourly rows at 0.50 C for 16 days from loading.

1. **Should a newer trip with a damaged header hold the shipment, if it's in another file?** One file has the cold trip, and a second has A's later trip at 10 C. A is held. Change one byte of that later header, and A gets RELEASE and exit 0, with no warning. With the same pages in one file, it's held as `followed by an unnamed trip`.
2. **Should `release` warn of a held container's file in `--out-dir`?** Save the cold trip, and run again with that later, warm trip too. A is held, but DIR/A.fcl stays among the importer's papers, and nothing mentions it.
3. **Should a period that ends in the future be released?** A has a cold trip dated 2036, as a wrong clock would leave, and a warm one from its loading day. The first counts as latest, and A gets `RELEASE … completed 2037-01-12T00:00:00Z`.
4. **Should RELEASE mention damage, or later warmth?** `check` reports both, but `release` prints the usual line and exits with 0 for each of these:
   - The cold trip, followed by 60 hours at 30 C.
   - The cold trip, with one reading of 30 C in a damaged block that leaves a gap of 2h.
   - The cold trip less its last 50 bytes, joined by `cat` to A's later, warm trip and another container's. All that follows the cut reads as A's damaged pages, so the warm trip is missed, and the other container's pages are saved in A.fcl.
5. **Should a longer download replace a saved trip?** NOTES.md asks this too. Save A on the cold trip's first 15 days, and run again with all 16. The exit code is 2 until the old file is moved. Running each morning on the newest downloads will meet this for every released container whose logger is still recording.
6. **Is the logger's numbering safe to trust?** README.md warns of this. A's warm trip is followed by B's cold one with the same number and a damaged header. A is released on B's readings if B's calibration is damaged too, or has a new number.
7. **Should there be a lower limit?** A probe that reads -9.99 C, the bottom of its scale, for all 16 days gets RELEASE.

Smaller ones:
- `check` prints `count stopped:` although the last row is cold, if an earlier power cut has no record of its end, or the next trip's header is damaged. In the first case it blames a cut five days before the period's end, while `release` says WAIT.
- A lone carriage return doesn't end a line of the list. So in `# note`, CR, `container B …`, B is part of the comment, and the run can exit with 0 without it.
- An input that's named through a link leading out of `--out-dir` is refused, as NOTES.md says. The message tells the user to edit package.stet, and not to use the real path.

## 2027-01-07, second review, at 9af700b
**No bug found.** The first review was mostly of `release`, so this one is mostly of the other five commands.

### What I tried
- 8,000 random files with 16,020 trips against a model of my own, on both `stet build`'s program and the released one. They had events, recalibrations, impossible fields, temperatures below zero and times near 1970 and 2106. Every line of `trips`, `decode` and `check` agreed, and so did the extracted bytes and their reports. The model's wording and order came from the code, so it can't judge those.
- About 80 odd command lines, README.md's examples, all five samples, and one file cut at every byte.
- `--out` as a link, a named pipe, the input itself and an overlong name, and with a failing write or closed output. Saved trips given back to `release`.
- 400 races of six `extract`s to one name, half with a kill, and 300 runs of `check --out` while the input was being replaced. The saved file was always whole, and was the winner's or the one that was judged. Four kills left a hidden `.saving~` file.
- 262,800 restarts, 30 days of a row each second, 65,536 trips, 256 MB of damage, and 1,000 containers with 300 schedules. None took over 3 s or 600 MB.

### For the owner to decide
These are new, worst first, and follow the written rules. The list and "the cold trip" are as above.

1. **Should a gap as long as the duration be refused?** Swap the last two words, as in `schedule c 1 1.11 2h 14d`. A trip with three cold rows and then almost 16 days at 10 C gets `RELEASE … 1.11 C for 2h` and exit 0. `check --duration 14d --max-gap 14d` likewise passes two lone readings that are 14 days apart.
2. **Should trips that overlap hold the container?** A has two loggers, started a minute apart. For the same 16 days, the first reads 10 C and the second 0.50 C. A gets RELEASE and exit 0, with no warning. Start them in the other order, and it's held.
3. **Should a name that nearly matches hold the container?** The cold trip is followed by a later one at 10 C, whose header has `A` with a space before or after it, or `a`. The warm trip is passed over, and A gets RELEASE. A name with a space in it, such as `MSKU 123456 7`, can't be listed at all.
4. **Should an extracted trip include the next trip's damaged header?** Change one bit of that header's checksum. `extract` saves the page with the cold trip, where the other container's name and cargo can still be read. `release` holds A as `followed by an unnamed trip` on the original file, but releases it on the extracted one.
5. **Should WAIT name a schedule that the logger can't meet?** With a gap of `30m`, each of the cold trip's hourly rows restarts the count. A gets `WAIT … due 2027-01-30T23:00:00Z`, which moves later with each download and is never reached. Such a schedule is also named ahead of a longer one that could be met.
6. **Should the report mention a probe that's silent within a period?** A probe that's read every minute gives no signal in 119 rows of every 120, for 16 days. The trip qualifies, and the only sign within the period is `longest gap between cold readings: 2h`. Damaged pages there do get a line.

Smaller ones:
- README.md's warning about two trips in a row with one number also applies to trips numbered 1, 2 and 1. If all of the second is damaged, and so are the third's header and calibration, warm A passes on the third's readings.
- One block that's written twice, even after the period was completed, leaves the trip with no verdict. So does a repeated calibration page of a probe that isn't required. `trips` gives no hint of the repeated block.
- If a period has two power cuts, and the record of the power's return between them is damaged, only the second is a reason for its end. The first has just its `meanwhile` line. NOTES.md can be read as asking for both, but the second cut shows that the power had come back.
