#!/usr/bin/env python3
"""Builds a history from 9,000 notes. Run it with the built program's path in $PROGRAM."""
import os
import subprocess
import tempfile

with tempfile.TemporaryDirectory() as folder:
    def shop(*words):
        command = [os.environ["PROGRAM"], f"{folder}/shop", *words]
        return subprocess.run(command, check=True, stdout=subprocess.PIPE, text=True).stdout

    shop("init")
    assert shop("add", "") == "2:0\n"
    notes = [f"{number}".ljust(100, ".") for number in range(9000)]
    for note in notes:
        shop("append", "2:0", note)

    assert shop("read", "2:0").splitlines() == notes
    size = os.path.getsize(f"{folder}/shop/pages")
    print(f"the file has {size:,} bytes")
    assert size < 1_100_000
