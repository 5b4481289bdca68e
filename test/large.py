#!/usr/bin/env python3
"""Fills a catalog with the longest descriptions, until it needs a second map of free space."""
import os
import subprocess
from concurrent.futures import ThreadPoolExecutor

SHOP = [os.environ["PROGRAM"], "shop"]


def shop(*words):
    return subprocess.run(SHOP + list(words), check=True, stdout=subprocess.PIPE, text=True).stdout


def longest(number):
    return f"coin {number} ".ljust(8175, "x")


shop("init")
assert shop("add", "cent") + shop("add", "dime") == "2:0\n2:1\n"

# Four commands run at a time, and each has to get a page of its own.
with ThreadPoolExecutor(4) as pool:
    ids = list(pool.map(lambda number: shop("add", longest(number)).strip(), range(4100)))
assert set(ids) == {f"{page}:0" for page in range(3, 4104) if page != 4096}

shop("update", "2:0", longest("cent"))
assert "2:0 forwards to 4104:0\n" in shop("layout")
assert shop("read", "2:0") == longest("cent") + "\n"

shop("delete", "4100:0")
assert shop("add", "y" * 8175) == "4100:1\n"

entries = {identifier: longest(number) for number, identifier in enumerate(ids)}
entries.update({"2:0": longest("cent"), "2:1": "dime", "4100:1": "y" * 8175})
del entries["4100:0"]
in_order = sorted(entries, key=lambda identifier: [int(part) for part in identifier.split(":")])
assert shop("list") == "".join(f"{identifier}\t{entries[identifier]}\n" for identifier in in_order)
