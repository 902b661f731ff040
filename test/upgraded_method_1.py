#!/usr/bin/env python3
"""Lotteries from before there was a wait or a method keep their terms, and pass the audit.

support/method-1 has the data that the last such build wrote, and the records that its audit took.
It was stopped with one lottery closed, two locked and one open. Each has the groups a1 to a3, b1
and b2, c1, d1 and e1, in two waves of 4. Don't make these files again with a later build.
"""
from support.service import Service
from support.stored import expect_confirmed, restore

records = restore(method=1)
assert [record["stage"] for record in records] == ["closed", "awaiting_secret", "awaiting_secret", "open"]

with Service(officer_name="bo") as service:
    for record, secret in zip(records, ["closed", "locked", "", "open"]):
        path = f"/lotteries/{record['id']}"
        before = service.call("GET", path)
        if record["stage"] != "closed":
            service.call("POST", f"{path}/close", {"coordinator_secret": secret}, service.coordinator)

        # Dealing the large groups first would keep every schedule.
        assert service.await_draw(path, "siaya")["schedules_kept"] < record["plan"]["schedules"]

        for shown in [before, expect_confirmed(record)]:
            assert shown["method"] == 1 and shown["plan"] == record["plan"] and "closes_from" not in shown, shown
