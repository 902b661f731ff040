"""The data that an earlier build wrote for each method, and the records that its audit took."""
import json
import shutil
from pathlib import Path

from support.auditing import expect_lists_show_draws, fetch_published, run_audit


def restore(method):
    """Puts the data where the service will open it, and returns the records."""
    folder = Path(__file__).resolve().parent / f"method-{method}"
    shutil.copytree(folder / "data", "data")
    return [json.loads(line) for line in (folder / "records.jsonl").read_text().splitlines()]


def expect_confirmed(record):
    """The audit agrees with the record's lottery, which has its outcomes. Returns what's published of it."""
    path = f"/lotteries/{record['id']}"
    checked = run_audit("check", path, json.dumps(record))
    assert checked.status == (0 if record["stage"] == "awaiting_secret" else 2), checked

    published = fetch_published(path)
    assert checked.stdout.count(", as published\n") == len(published["draws"]), checked
    expect_lists_show_draws(published)
    return published
