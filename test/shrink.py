#!/usr/bin/env python3
"""Shrinks a catalog that has held many long histories, and kills the built program as it does."""
import os
import random
import shutil
import subprocess
import time

from built import SHOP, shop


def file_size():
    return os.path.getsize("shop/pages")


def add_and_delete(count):
    coins = [shop("add", text="h" * 1_000_000).strip() for _ in range(count)]
    for coin in coins:
        shop("delete", coin)
    return coins


def expect_shrink_to(size):
    excess = file_size() - size
    assert shop("shrink") == f"{excess}\n" and file_size() == size
    assert os.listdir("shop") == ["pages"]


def kill_at_random(size, listing):
    shutil.copy("shop/pages", "unshrunk")
    started = time.monotonic()
    shop("shrink")
    command_time = time.monotonic() - started

    rng = random.Random(1)
    for _ in range(150):
        shutil.copy("unshrunk", "shop/pages")
        process = subprocess.Popen(SHOP + ["shrink"], stdout=subprocess.DEVNULL)
        time.sleep(rng.uniform(0, 1.5 * command_time))
        process.kill()
        assert process.wait() in (0, -9)

        assert shop("list") == listing
        shop("layout")
        expect_shrink_to(size)
        assert shop("list") == listing


# The header, the map and three pages hold these 24 KB, and the first sold coins' identifiers too.
shop("init")
for number in range(24):
    shop("add", f"coin {number} ".ljust(1000, "."))
in_stock = shop("list")

sold = add_and_delete(1)
kill_at_random(5 * 8192, in_stock)

sold += add_and_delete(20)
expect_shrink_to(5 * 8192)

# These take the file past its second map, and some of their identifiers are on later pages.
sold += add_and_delete(40)
assert len(set(sold)) == len(sold) and file_size() > 4097 * 8192
expect_shrink_to((max(int(coin.split(":")[0]) for coin in sold) + 1) * 8192)
assert shop("list") == in_stock
