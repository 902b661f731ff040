#!/usr/bin/env python3
"""Lotteries from before there were fallbacks keep their terms, and pass the audit.

support/method-2 has the data that the last such build wrote, and the records that its audit took.
It was killed with one lottery drawn, one closed but not yet drawn, one locked and one open. In each,
Siaya has groups of 3, 3, 2, 2 and 2 in two waves of 7, which only the shuffled order can balance.
Busia has a draw, and Kitui has no villages. Don't make these files again with a later build.
"""
from support.service import Service
from support.stored import expect_confirmed, restore

records = restore(method=2)
assert [record["plan"]["title"] for record in records] == ["closed", "drawing", "locked", "open"]

with Service(officer_name="bo") as service:
    for record in records:
        path, plan = f"/lotteries/{record['id']}", record["plan"]
        before = service.call("GET", path)
        if plan["title"] in ["locked", "open"]:
            service.close_lottery(path, plan)

        draws = {county: service.await_draw(path, county) for county in record["draws"]}
        assert draws["siaya"] == {"status": "no_draw", "reason": "no_schedule_kept"}
        assert draws["kitui"] == {"status": "no_draw", "reason": "too_few_villages"}
        assert list(draws["busia"]) == list(records[0]["draws"]["busia"])  # It has no new field.
        if record["stage"] == "closed":
            assert draws == record["draws"]

        for shown in [before, expect_confirmed(record)]:
            assert shown["method"] == 2 and shown["plan"] == plan, shown
