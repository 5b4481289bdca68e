#!/usr/bin/env python3
"""Replaces a catalog while a command is waiting for its turn."""
import fcntl
import os
import shutil
import subprocess
import time

from built import SHOP, shop


def wait_until_it_opens(process, file):
    """Waits until the process has the file open, or for a second where there's no /proc to ask."""
    folder = f"/proc/{process.pid}/fd"
    for _ in range(1000 if os.path.isdir(folder) else 100):
        try:
            if any(os.path.samefile(f"{folder}/{name}", file) for name in os.listdir(folder)):
                return
        except FileNotFoundError:
            pass
        time.sleep(0.01)


shop("init")
shop("add", "cent")
shutil.copytree("shop", "backup")

with open("shop/pages", "rb") as pages:
    fcntl.flock(pages, fcntl.LOCK_SH)  # as a long listing does
    waiting = subprocess.Popen(SHOP + ["add", "dime"], stdout=subprocess.PIPE, text=True)
    wait_until_it_opens(waiting, "shop/pages")
    os.rename("shop", "old")
    os.rename("backup", "shop")
    assert shop("add", "nickel") == "2:1\n"

identifier = waiting.communicate(timeout=60)[0]
assert (waiting.returncode, identifier) == (0, "2:2\n"), (waiting.returncode, identifier)
assert shop("list") == "2:0\tcent\n2:1\tnickel\n2:2\tdime\n"
