#!/usr/bin/env python3
"""The audit confirms nothing of a lottery that's still open, or that doesn't exist."""
from support.auditing import run_audit
from support.service import Service

plan = {
    "title": "still open",
    "nearby_meters": 1000,
    "schedules": 20,
    "limits": {"size_gap": 10, "poverty_gap": 5, "phone_gap": 5},
    "counties": [{"code": county, "capacities": [3, 3]} for county in ["siaya", "busia"]],
}

with Service() as service:
    path = service.fill_lottery(plan, {"siaya": [], "busia": []}, seconds_open=3600)
    checked = run_audit("check", path)
    assert checked == (1, "", "Not confirmed: the lottery hasn't closed yet\n"), checked

    for command in ["record", "check"]:
        ended = run_audit(command, "/lotteries/missing")
        assert (ended.status, ended.stdout) == (1, "") and ended.stderr.startswith("Not confirmed"), ended
