# Notes

## Open questions for the owner
- **Does a short gap count toward the duration?** For now it does. A period runs from its first cold reading to its last, and may span gaps that are within the user's limit, even one left by a damaged block. It never begins or ends in a gap.
- **Should a power cut or a replaced probe restart the count by itself?** For now neither does. They restart it only through the gap or the warm readings that they cause.
- **Does warming after a completed period undo it?** For now it doesn't. The report still lists it.
- **Is there a lower temperature limit?** SPEC.md speaks of one limit, which is taken as the highest temperature allowed.
- **May a trip qualify if its header is damaged?** For now it may, and the report says that the container is unknown.

## Rules that must always hold
1. No period qualifies if a required probe read above the limit during it, after calibration, by however little.
2. A qualifying period lasts as long as I asked, begins and ends with cold readings, and has no gap longer than I allowed.
3. If the readings show such a period, the container passes.
4. A damaged block is a gap, and never gives readings.
5. A reading is never corrected with another probe's calibration, or an outdated one, even if the record of the change was damaged.
6. Whenever the count restarts, I'm told why.
7. An extracted trip is the logger's own bytes, damage included, and no file of mine is ever overwritten.
