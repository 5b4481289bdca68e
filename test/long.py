#!/usr/bin/env python3
"""Runs the longest descriptions, and many notes at once, through the built program."""
import os
from concurrent.futures import ThreadPoolExecutor

from built import shop


def longest(number):
    return (f"{number} " * 500_000)[:1_000_000]


def bytes_written():
    """Counts those of finished commands too. It's always 0 where there's no /proc to ask."""
    if not os.path.exists("/proc/self/io"):
        return 0
    with open("/proc/self/io") as counts:
        return int(dict(line.split(": ") for line in counts)["wchar"])


shop("init")
assert shop("add", text=longest(0)) == "2:0\n"
for turn in range(1, 101):
    shop("update", "2:0", text=longest(turn))
assert os.path.getsize("shop/pages") < 2_200_000
assert shop("read", "2:0") == longest(100) + "\n"
assert shop("list") == f"2:0\t{longest(100)}\n"

# These notes take it to the limit exactly.
history = longest(0)[: 1_000_000 - 100 * 101]
shop("update", "2:0", text=history)
for turn in range(100):
    note, before = f"{turn}".ljust(100, "."), bytes_written()
    shop("append", "2:0", note)
    assert bytes_written() - before < 150_000
    history += "\n" + note
assert shop("read", "2:0") == history + "\n" and len(history) == 1_000_000

# Forty people each add three notes, and the history outgrows its page meanwhile.
coin = shop("add", "1804 dollar").strip()
notes = [[f"{person}.{turn}".ljust(200, ".") for turn in range(3)] for person in range(40)]
with ThreadPoolExecutor(40) as pool:
    list(pool.map(lambda own: [shop("append", coin, note) for note in own], notes))
first, *lines = shop("read", coin).splitlines()
assert first == "1804 dollar" and len(lines) == 120
assert all([line for line in lines if line in own] == own for own in notes)
assert shop("read", "2:0") == history + "\n"
