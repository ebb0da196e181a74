#!/usr/bin/env python3
# Runs README.md's examples in order on the built program, and compares what they print.
import re
import subprocess
import textwrap
from pathlib import Path

readme = (Path(__file__).resolve().parent.parent / "README.md").read_text()
for indented in re.findall(r"^    .*\n(?:\n?    .*\n)*", readme, re.MULTILINE):
    block = textwrap.dedent(indented)
    if "\nschedule " in block:
        Path("ship.txt").write_text(block)

    for example in re.split(r"^\$ ", block, flags=re.MULTILINE)[1:]:
        command, shown = example.split("\n", 1)
        line = command.replace("coldcheck", '"$PROGRAM"', 1)
        done = subprocess.run(line, shell=True, capture_output=True, text=True)
        assert (done.stdout, done.stderr) == (shown, ""), (command, done.stdout, done.stderr)

assert [path.name for path in Path("papers").iterdir()] == ["DEMU0000002.fcl"]
