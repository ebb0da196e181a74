# Reviews

## 2027-01-07, at d76e11b
**No bug found.** The cases for the owner below all follow the written rules, but could hurt a user.

### What I tried
All of it was on the built program.
- 6,000 random shipments against a model of my own, with damage, files cut short, copies, ties, blank containers and times near 1970 and 2106. `release`'s answer, exit code and saved bytes all agreed, and so did `check`'s verdict on a trip from each shipment that wasn't refused.
- Odd spellings of temperatures, durations, loading times and file names, and inputs from pipes.
- Over 40 forms of `--out-dir`, including links, `..`, a plain file and the folder that holds the inputs. Also failing writes, and closed or full output.
- Four runs at once into one new folder, and 30 runs killed and then repeated. Every trip ended up whole. A kill can leave a hidden `.saving~` file, which the next run cleared.
- 20,000 containers in 20,000 files: 2 s, or 7 s with saving.

### For the owner to decide
Worst first. I saw each, with `schedule c 1 1.11 14d 2h` and `container A c 2027-01-01T00:00:00Z`. "The cold trip" is A's, with hourly rows at 0.50 C for 16 days from loading.

1. **Should a newer trip with a damaged header hold the shipment, if it's in another file?** One file has the cold trip, and a second has A's later trip at 10 C. A is held. Change one byte of that later header, and A gets RELEASE and exit 0, with no warning. With the same pages in one file, it's held as `followed by an unnamed trip`.
2. **Should `release` warn of a held container's file in `--out-dir`?** Save the cold trip, and run again with that later, warm trip too. A is held, but DIR/A.fcl stays among the importer's papers, and nothing mentions it.
3. **Should a period that ends in the future be released?** A has a cold trip dated 2036, as a wrong clock would leave, and a warm one from its loading day. The first counts as latest, and A gets `RELEASE … completed 2037-01-12T00:00:00Z`.
4. **Should RELEASE mention damage, or later warmth?** `check` reports both, but `release` prints the usual line and exits with 0 for each of these:
   - The cold trip, followed by 60 hours at 30 C.
   - The cold trip, with one reading of 30 C in a damaged block that leaves a gap of 2h.
   - The cold trip less its last 50 bytes, joined by `cat` to A's later, warm trip and another container's. All that follows the cut reads as A's damaged pages, so the warm trip is missed, and the other container's pages are saved in A.fcl.
5. **Should a longer download replace a saved trip?** NOTES.md asks this too. Save A on the cold trip's first 15 days, and run again with all 16. The exit code is 2 until the old file is moved. Running each morning on the newest downloads will meet this for every released container whose logger is still recording.
6. **Is the logger's numbering safe to trust?** README.md warns of this. A's warm trip is followed by B's cold one with the same number and a damaged header. A is released on B's readings if B's calibration is damaged too, or has a new number.
7. **Should there be a lower limit?** A probe that reads -9.99 C, the bottom of its scale, for all 16 days gets RELEASE.

Smaller ones:
- `check` prints `count stopped:` although the last row is cold, if an earlier power cut has no record of its end, or the next trip's header is damaged. In the first case it blames a cut five days before the period's end, while `release` says WAIT.
- A lone carriage return doesn't end a line of the list. So in `# note`, CR, `container B …`, B is part of the comment, and the run can exit with 0 without it.
- An input that's named through a link leading out of `--out-dir` is refused, as NOTES.md says. The message tells the user to edit package.stet, and not to use the real path.
