#!/usr/bin/env python3
"""Times the largest plan and the largest county. It takes about two minutes.

Run it in an empty folder, with the built service in PROGRAM and a free port in PORT.
"""
import random
import sys
import time
from pathlib import Path

sys.path.insert(0, str(Path(__file__).resolve().parents[1] / "test"))
from support.service import Service, random_profile

rng = random.Random(1)
plan = {
    "title": "largest",
    "nearby_meters": 10,  # Almost every village is its own group, which is the slowest case.
    "schedules": 100_000,
    "limits": {"size_gap": 100, "poverty_gap": 100, "phone_gap": 100},
    "counties": [{"code": f"c{number}", "capacities": [5000] * 24} for number in range(47)],
}

with Service() as service:
    path = service.fill_lottery(plan, {"c0": [random_profile(rng, 2) for _ in range(5000)]}, seconds_open=60)
    service.close_lottery(path, plan)

    # The service answers during the draw, and takes it up again after a kill.
    time.sleep(2)
    assert service.call("GET", f"{path}/counties/c0/draw")["status"] == "pending"
    service.kill()
    service.start()

    began = time.monotonic()
    draw = service.await_draw(path, "c0")
    print(f"the draw took {time.monotonic() - began:.1f} s")
    assert draw["schedules_kept"] == 100_000
    assert len({village["code"] for village in draw["villages"]}) == 5000

    for route in ["/lotteries", f"{path}/counties/c0/draw", f"{path}/counties/c0/villages?limit=1000"]:
        began = time.monotonic()
        service.call("GET", route)
        print(f"{route} took {(time.monotonic() - began) * 1000:.0f} ms")
