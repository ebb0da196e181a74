# The logger's file
A file is a series of 128-byte pages, with nothing before or between them. Each page holds one record and its own checksum, so damage to one page doesn't spread to the next. Numbers are big-endian, and unsigned unless noted. Unused bytes are written as zeros, and ignored.

| Offset | Bytes | Field |
|-:|-:|-|
| 0 | 3 | `FL1` |
| 3 | 1 | The kind of record, a letter |
| 4 | 2 | The trip's number |
| 6 | 4 | The time, in seconds since the start of 1970, UTC |
| 10 | 114 | The body, by kind |
| 124 | 4 | The CRC-32 (as in zip) of the 124 bytes before it |

A page is *damaged* if it's cut short, its checksum is wrong, or a field is outside the ranges below. A checksum catches accidents, and not forgery.

## H: trip header
| Offset | Bytes | Field |
|-:|-:|-|
| 10 | 32 | The container |
| 42 | 32 | The cargo |

Both are printable ASCII, padded with zeros.

## C: probe calibration
| Offset | Bytes | Field |
|-:|-:|-|
| 10 | 1 | The probe, 1 to 8 |
| 11 | 2 | The calibration's number, from 1. A probe never has the same one twice in a trip |
| 13 | 2 | The gain in ten-thousandths, 5,000 to 20,000 |
| 15 | 2 | The offset in hundredths of a degree, signed |

## B: block of readings
| Offset | Bytes | Field |
|-:|-:|-|
| 10 | 2 | Seconds from one row to the next, from 1. The first row is at the page's time |
| 12 | 1 | How many probes each row has, 1 to 8 |
| 13 | 1 | How many readings there are: 1 to 60, and a whole number of rows |
| 14 | 16 | For each probe, two bytes: the number of its calibration, or 0 if it has none |
| 30 | 90 | The readings, row by row, starting with probe 1 |

Readings have twelve bits, and two share three bytes: `ABC` and `DEF` are stored as `AB CD EF`.

- 0 means that the probe gave no signal.
- 4095 means that it was warmer than the scale goes.
- Any other reading is `(reading - 1000) × gain + offset` hundredths of a degree Celsius, rounded up.

A block names its calibrations because a damaged page might have been a new calibration or a replaced probe. The numbers then don't match, and the outdated calibration isn't used.

Within a trip, each row is later than the one before it.

## Events
The logger ends its current block before it writes an event or a calibration.

| Kind | Event | Body |
|-|-|-|
| P | The power was cut | None |
| O | The power came back on | None |
| R | A probe was replaced, which ends its calibration | At offset 10, the probe, 1 to 8 |

## Trips
A trip begins at a header, or at an intact page whose trip number differs from the one before, since its header may have been damaged. A damaged page goes with the trip before it, or with the first trip if there's none.

A logger never gives two trips in a row the same number.
