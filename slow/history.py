#!/usr/bin/env python3
"""Builds a history from 9,000 notes. Run it with the built program's path in $PROGRAM."""
import os
import sys
import tempfile

sys.path.insert(0, os.path.join(os.path.dirname(os.path.abspath(__file__)), "..", "test"))
from built import shop

with tempfile.TemporaryDirectory() as folder:
    os.chdir(folder)
    shop("init")
    assert shop("add", "") == "2:0\n"
    notes = [f"{number}".ljust(100, ".") for number in range(9000)]
    for note in notes:
        shop("append", "2:0", note)

    assert shop("read", "2:0").splitlines() == notes
    size = os.path.getsize(f"{folder}/shop/pages")
    print(f"the file has {size:,} bytes")
    assert size < 1_100_000
