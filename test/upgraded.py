#!/usr/bin/env python3
"""Lotteries from before there was a wait or a method keep their terms, and pass the audit.

support/method-1 has the data that the last such build wrote, and the records that its audit took.
It was stopped with one lottery closed, two locked and one open. Each has the groups a1 to a3, b1
and b2, c1, d1 and e1, in two waves of 4. Don't make these files again with a later build.
"""
import json
import os
import shutil
import sys
from pathlib import Path

from support.service import Service, audit_status, expect_lists_show_draws

sys.path.insert(0, str(Path(__file__).resolve().parents[1] / "audit"))
import audit

STORED = Path(__file__).resolve().parent / "support" / "method-1"

shutil.copytree(STORED / "data", "data")
records = [json.loads(line) for line in (STORED / "records.jsonl").read_text().splitlines()]
assert [record["stage"] for record in records] == ["closed", "awaiting_secret", "awaiting_secret", "open"]

with Service(officer_name="bo") as service:
    for record, secret in zip(records, ["closed", "locked", "", "open"]):
        path = f"/lotteries/{record['id']}"
        before = service.call("GET", path)
        if record["stage"] != "closed":
            service.call("POST", f"{path}/close", {"coordinator_secret": secret}, service.coordinator)

        # Dealing the large groups first would keep every schedule.
        assert service.await_draw(path, "siaya")["schedules_kept"] < record["plan"]["schedules"]

        published = audit.fetch(os.environ["URL"] + path)
        audit.compare_with_record(published, record)
        audit.check(published)
        assert audit_status(path, record) == (0 if record["stage"] == "awaiting_secret" else 2)
        expect_lists_show_draws(published)
        for shown in [before, published]:
            assert shown["method"] == 1 and shown["plan"] == record["plan"] and "closes_from" not in shown, shown
