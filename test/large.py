#!/usr/bin/env python3
"""Fills a catalog with the longest descriptions, until it has two maps, and then damages it."""
import os
import re
from concurrent.futures import ThreadPoolExecutor

from built import run_shop, shop


def damage(*numbers):
    with open("shop/pages", "r+b") as pages:
        for number in numbers:
            byte = os.pread(pages.fileno(), 1, number * 8192 + 100)[0]
            os.pwrite(pages.fileno(), bytes([byte ^ 1]), number * 8192 + 100)


def shop_with_damage(*words):
    """Returns the exit code, the output, and the pages that were called damaged."""
    outcome = run_shop(*words)
    named = [int(number) for number in re.findall(r"page (\d+) is damaged", outcome.stderr)]
    return outcome.returncode, outcome.stdout, named


def longest(number):
    return f"coin {number} ".ljust(8175, "x")


shop("init")
assert shop("add", "cent") + shop("add", "dime") == "2:0\n2:1\n"

# Four commands run at a time, and each has to get a page of its own.
with ThreadPoolExecutor(4) as pool:
    ids = list(pool.map(lambda number: shop("add", longest(number)).strip(), range(4100)))
assert set(ids) == {f"{page}:0" for page in range(3, 4104) if page != 4096}

shop("update", "2:0", longest("cent"))
assert "2:0 forwards to 4104:0\n" in shop("layout")
assert shop("read", "2:0") == longest("cent") + "\n"

shop("delete", "4100:0")
assert shop("add", "y" * 8175) == "4100:1\n"

entries = {identifier: longest(number) for number, identifier in enumerate(ids)}
entries.update({"2:0": longest("cent"), "2:1": "dime", "4100:1": "y" * 8175})
del entries["4100:0"]
in_order = sorted(entries, key=lambda identifier: [int(part) for part in identifier.split(":")])
listing = "".join(f"{identifier}\t{entries[identifier]}\n" for identifier in in_order)
assert shop("list") == listing

damage(0)
assert shop_with_damage("list") == (3, listing, [0])
damage(0)  # This flips the bit back.

# Both maps are rebuilt, though only the second has room, and not on the first page that had some.
shop("delete", "4101:0")
shop("delete", "4102:0")
damage(1, 4096, 4101)
assert shop_with_damage("add", "z" * 8175) == (0, "4102:1\n", [1, 4096, 4101])
assert shop_with_damage("add", "z" * 8175) == (0, "4105:0\n", [])

# With every page but the header damaged, each is named, and a new one is begun.
damage(*(number for number in range(1, 4106) if number != 4101))
assert shop_with_damage("add", "nickel") == (0, "4106:0\n", list(range(1, 4106)))
