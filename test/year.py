#!/usr/bin/env python3
# Runs the built program, $PROGRAM, on a year of readings from eight probes, one row a minute.
# The file is written here from FORMAT.md alone, so it shares no mistake with the program's writer.
import os
import struct
import subprocess
import zlib
from pathlib import Path

START = 1_798_761_600  # 2027-01-01
MINUTES = 365 * 24 * 60
WARM_MINUTE = 100 * 24 * 60


def page(kind, minute, body):
    contents = (b"FL1" + kind + struct.pack(">HI", 7, START + 60 * minute) + body).ljust(124, b"\0")
    return contents + struct.pack(">I", zlib.crc32(contents))


def block(minutes):
    # Once calibrated, 41a is 1.05 degrees and 41e is 1.13.
    rows = ["41a" * 7 + ("41e" if minute == WARM_MINUTE else "41a") for minute in minutes]
    fields = struct.pack(">HBB8H", 60, 8, 8 * len(rows), *[1] * 8)
    return page(b"B", minutes[0], fields + bytes.fromhex("".join(rows)))


def run(arguments, exit_code=0):
    done = subprocess.run([os.environ["PROGRAM"], *arguments.split()], capture_output=True, text=True)
    assert (done.returncode, done.stderr) == (exit_code, ""), (arguments, done.returncode, done.stderr)
    return done.stdout.splitlines()


pages = [page(b"H", 0, b"YEAR0000001".ljust(32, b"\0") + b"apples")]
pages += [page(b"C", 0, struct.pack(">BHHh", probe, 1, 20_000, 5)) for probe in range(1, 9)]
pages += [block(range(first, min(first + 7, MINUTES))) for first in range(0, MINUTES, 7)]
Path("year.fcl").write_bytes(b"".join(pages))

assert run("trips year.fcl") == [
    "trip 7: container YEAR0000001, apples, 525,600 rows"
    " from 2027-01-01T00:00:00Z to 2027-12-31T23:59:00Z"
]

decoded = run("decode year.fcl")
assert len(decoded) == 10 + MINUTES
assert decoded[10 + WARM_MINUTE].split()[2:] == ["2027-04-11T00:00:00Z"] + ["1.05"] * 7 + ["1.13"]

check = "check year.fcl --probes 1,2,3,4,5,6,7,8 --max-temp 1.12 --max-gap 1m"
report = run(f"{check} --duration 200d")
assert "  probe 8 was too warm, up to 1.13 C, at 2027-04-11T00:00:00Z" in report
assert report[-1] == "QUALIFIES: cold from 2027-04-11T00:01:00Z to 2027-12-31T23:59:00Z (264d 23h 58m)"
assert run(f"{check} --duration 265d", exit_code=1)[-1].endswith("which is 2m short")

run("extract year.fcl --out copy.fcl")
assert Path("copy.fcl").read_bytes() == Path("year.fcl").read_bytes()

# A file's name is printed as it was typed, even if it isn't UTF-8.
os.rename("copy.fcl", b"caf\xe9.fcl")
Path("ship.txt").write_text(
    "schedule apples 1,2,3,4,5,6,7,8 1.12 200d 1m\n"
    "schedule apples 1,2,3,4,5,6,7,8 1.13 301d 1m\n"
    "container YEAR0000001 apples 2027-01-01T00:00:00Z\n"
)
release = [os.environ["PROGRAM"], "release", "ship.txt", b"./caf\xe9.fcl", "year.fcl"]
assert subprocess.check_output(release).splitlines() == [
    b"YEAR0000001 RELEASE: ./caf\xe9.fcl trip 7, 1.12 C for 200d,"
    b" cold from 2027-04-11T00:01:00Z, completed 2027-10-28T00:01:00Z",
    b"1 released, 0 waiting, 0 held",
]

# An earlier morning's copy counts as saved, and stays as it is.
earlier = b"".join(pages[:-200])
Path("papers").mkdir()
Path("papers/YEAR0000001.fcl").write_bytes(earlier)
run("release ship.txt year.fcl --out-dir papers")
assert Path("papers/YEAR0000001.fcl").read_bytes() == earlier
