"""Runs the C caller, whose path is in EXPAND_CELL, from the top of the project, and reads its output."""

import os
import subprocess
import time

LAST_TAG = "_origin_formula_row\n"


def run(*arguments, text="", stdout=subprocess.PIPE):
    command = [os.environ["EXPAND_CELL"], *arguments]
    done = subprocess.run(command, input=text, stdout=stdout, stderr=subprocess.PIPE, encoding="utf-8")
    return done.returncode, done.stdout, done.stderr


def sample(name):
    with open(f"samples/{name}.cif") as file:
        return file.read()


def rows(output):
    """Returns the words of each atom's row in the last block."""
    return [line.split() for line in output.split(LAST_TAG)[-1].splitlines()]


def records(output):
    """Returns each site's values by their tags, without those that are `?` or `.`."""
    tags = [line.removeprefix("_atom_site_") for line in output.splitlines() if line.startswith("_atom_site_")]
    return [{tag: word for tag, word in zip(tags, row) if word not in ("?", ".")} for row in rows(output)]


def seconds(text, site_count, *options):
    """Returns how long the caller takes over a made-up structure, which has to give that many sites."""
    start = time.monotonic()
    status, output, errors = run(*options, "/dev/stdin", text=text)
    elapsed = time.monotonic() - start

    assert (status, errors) == (0, ""), errors
    table = output.split(LAST_TAG)[-1]
    assert table.count("\n") == output.count("\nA") == site_count
    return elapsed
