#!/usr/bin/env python3
"""Interrupts the built program as it changes an entry, and checks what the next command finds."""
import os
import random
import resource
import subprocess
import tempfile
import time

from built import SHOP, shop

PAGE_SIZE = 8192


def listing():
    rows = [tuple(line.split("\t")) for line in shop("list").splitlines()]
    assert len(rows) == len(dict(rows)), "an entry is listed twice"
    return dict(rows)


def add(entries, description, may_warn=False):
    identifier = shop("add", description, may_warn=may_warn).strip()
    assert identifier not in entries
    entries[identifier] = description
    return identifier


def page_bytes(number):
    with open("shop/pages", "rb") as pages:
        pages.seek(number * PAGE_SIZE)
        return pages.read(PAGE_SIZE)


def tear_a_page(entries):
    """A limit on file size makes the kernel cut the write of a page in the middle."""
    coin = add(entries, "c" * 500)
    add(entries, "n" * 7500)
    home = int(coin.split(":")[0])
    limit = home * PAGE_SIZE + PAGE_SIZE // 2
    before = page_bytes(home)

    outcome = subprocess.run(
        SHOP + ["update", coin, "C" * 5000],
        preexec_fn=lambda: resource.setrlimit(resource.RLIMIT_FSIZE, (limit, limit)),
        stderr=subprocess.DEVNULL,
    )
    torn, half = page_bytes(home), PAGE_SIZE // 2
    assert outcome.returncode != 0
    assert torn[:half] != before[:half] and torn[half:] == before[half:], "the page isn't torn"
    assert listing() == entries

    shop("update", coin, "C" * 5000)
    entries[coin] = "C" * 5000
    assert listing() == entries and not os.path.exists("shop/journal")


def damage_map():
    with open("shop/pages", "r+b") as pages:
        pages.seek(PAGE_SIZE + 100)
        pages.write(b"damage")


def kill_at_random(entries, before_each=lambda: None):
    rng = random.Random(1)
    started = time.monotonic()
    coins = [add(entries, f"coin {i}") for i in range(12)]
    command_time = (time.monotonic() - started) / len(coins)

    journals_left = 0
    for turn in range(300):
        coin = rng.choice(coins)
        description = (f"{turn} " * 4100)[: rng.randint(5, 8175)]
        before_each()
        process = subprocess.Popen(SHOP + ["update", coin, description], stderr=subprocess.DEVNULL)
        time.sleep(rng.uniform(0, 1.5 * command_time))
        process.kill()
        exit_code = process.wait()
        assert exit_code in (0, -9)
        journals_left += os.path.exists("shop/journal")

        found = listing()
        if exit_code == 0 or found[coin] == description:
            entries[coin] = description
        assert found == entries, f"turn {turn} left neither the old catalog nor the new"

    print(f"{journals_left} of 300 kills left a journal")


def kill_long_changes(entries):
    rng = random.Random(2)
    coin = add(entries, "1804 dollar")

    def start(command, text):
        with tempfile.TemporaryFile("w+") as given:
            given.write(text)
            given.seek(0)
            return subprocess.Popen(SHOP + [command, coin], stdin=given)

    started = time.monotonic()
    entries[coin] = "x" * 1_000_000
    assert start("update", entries[coin]).wait() == 0
    command_time = time.monotonic() - started
    size = os.path.getsize("shop/pages")

    for turn in range(100):
        text = (f"{turn} " * 500_000)[: rng.choice([100, 9000, 300_000, 900_000])]
        appends = len(entries[coin]) + len(text) < 900_000 and rng.random() < 0.5
        description = f"{entries[coin]}\\n{text}" if appends else text
        process = start("append" if appends else "update", text)
        time.sleep(rng.uniform(0, 1.5 * command_time))
        process.kill()
        exit_code = process.wait()
        assert exit_code in (0, -9)

        found = listing()
        if exit_code == 0 or found[coin] == description:
            entries[coin] = description
        assert found == entries, f"turn {turn} left neither the old catalog nor the new"

    # No kill has lost any room.
    shop("delete", coin)
    del entries[coin]
    assert " part " not in shop("layout") and os.path.getsize("shop/pages") == size


shop("init")
catalog = {}

# These put the torn page far enough into the file that the journal stays under the limit.
for _ in range(8):
    add(catalog, "x" * 8175)

tear_a_page(catalog)
kill_at_random(catalog)
kill_at_random(catalog, before_each=damage_map)
add(catalog, "new coin", may_warn=True)  # The last kill may have left the map damaged.
kill_long_changes(catalog)
assert listing() == catalog
