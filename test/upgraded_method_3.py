#!/usr/bin/env python3
"""A lottery from before there was a search keeps its draw, passes the audit and can be searched.

support/method-3 has the data that the last such build wrote, and the records that its audit took
before closing and after the draw. That build was changed only to make the service's secret "a", so
that the seed is the hash of "ab". Don't make these files again with a later build.
"""
import json
import os
import shutil
import sys
from pathlib import Path
from urllib.parse import quote

from support.service import Service, audit_status

sys.path.insert(0, str(Path(__file__).resolve().parents[1] / "audit"))
import audit

STORED = Path(__file__).resolve().parent / "support" / "method-3"

shutil.copytree(STORED / "data", "data")
locked, drawn = [json.loads(line) for line in (STORED / "records.jsonl").read_text().splitlines()]
path = f"/lotteries/{drawn['id']}"

with Service(officer_name="bo") as service:
    published = audit.fetch(os.environ["URL"] + path)
    assert published["draws"] == drawn["draws"]
    for record in [locked, drawn]:
        audit.compare_with_record(published, record)
    audit.check(published)
    assert [audit_status(path, record) for record in [locked, drawn]] == [0, 2]

    waves, chances = [1, 1, 2, 1, 2, 2], [0.55, 0.55, 0.45, 0.55, 0.4, 0.5]
    listed = {village["code"]: {**village, "wave": wave, "chance_first": chance}
              for village, wave, chance in zip(drawn["villages"]["siaya"], waves, chances)}
    assert published["villages"]["siaya"] == list(listed.values())
    for text, codes in [
        ("", "a1 b1 c1 d1 e1 kogelo-2"),
        ("kogelo", "b1 e1 kogelo-2"),
        ("KoGeLo", "b1 e1 kogelo-2"),
        ("bar olengo", "c1 kogelo-2"),
        ("ng'", "a1 b1"),
        ("C1", "c1"),
    ]:
        found = service.call("GET", f"{path}/counties/siaya/villages?q={quote(text)}")
        searched = {"names_searched": True} if text else {}
        assert found == {"items": [listed[code] for code in codes.split()], **searched}, (text, found)
