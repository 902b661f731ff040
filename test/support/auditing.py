"""Gives the scripts the audit, both as a module and as a command."""
import os
import subprocess
import sys
from collections import namedtuple
from pathlib import Path

sys.path.insert(0, str(Path(__file__).resolve().parents[2] / "audit"))
import audit

Run = namedtuple("Run", "status stdout stderr")


def saved(records):
    """Takes each record as its text, and returns the files that now hold them."""
    paths = [f"record-{number}.json" for number in range(len(records))]
    for path, text in zip(paths, records):
        Path(path).write_text(text)
    return paths


def run_audit(command, path, *records):
    """Runs `record` or `check` in a process of its own, on the live service's lottery at this path."""
    arguments = [sys.executable, audit.__file__, command, os.environ["URL"] + path, *saved(records)]
    ended = subprocess.run(arguments, capture_output=True, text=True)
    return Run(ended.returncode, ended.stdout, ended.stderr)


def fetch_published(path):
    return audit.fetch(os.environ["URL"] + path)


def expect_lists_show_draws(published):
    """Takes what the audit fetched. A list has its own county's waves and chances, or none."""
    def starts(villages):
        return [(it["code"], it["wave"], it["chance_first"]) for it in villages if it.keys() & {"wave", "chance_first"}]

    for county, draw in published["draws"].items():
        assert starts(published["villages"][county]) == starts(draw.get("villages", [])), county
