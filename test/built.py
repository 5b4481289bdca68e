"""Runs the built program, $PROGRAM, on the catalog `shop` in the working folder."""
import os
import subprocess

SHOP = [os.path.abspath(os.environ["PROGRAM"]), "shop"]


def run_shop(*words, text=""):
    """Runs a command with this standard input, and returns its outcome."""
    return subprocess.run(SHOP + list(words), input=text, capture_output=True, text=True)


def shop(*words, text="", may_warn=False):
    """Runs a command that has to succeed, and returns what it printed."""
    outcome = run_shop(*words, text=text)
    assert outcome.returncode == 0, (outcome.returncode, outcome.stderr)
    assert may_warn or outcome.stderr == "", outcome.stderr
    return outcome.stdout
