#!/usr/bin/env python3
"""A lottery that was drawn before villages could be looked up keeps its draw, and passes the audit.

support/method-3 has the data that the last such build wrote, and the records that its audit took
before closing and after the draw. That build was changed only to make the service's secret "a", so
that the seed is the hash of "ab". Don't make these files again with a later build.
"""
import json
import os
import shutil
import sys
from pathlib import Path

from support.service import Service

sys.path.insert(0, str(Path(__file__).resolve().parents[1] / "audit"))
import audit

STORED = Path(__file__).resolve().parent / "support" / "method-3"

shutil.copytree(STORED / "data", "data")
locked, drawn = [json.loads(line) for line in (STORED / "records.jsonl").read_text().splitlines()]
path = f"/lotteries/{drawn['id']}"

with Service(officer_name="bo") as service:
    published = audit.fetch(os.environ["URL"] + path)
    assert published["draws"] == drawn["draws"]
    for record in [locked, drawn]:
        audit.compare_with_record(published, record)
    audit.check(published)
