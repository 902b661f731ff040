#!/usr/bin/env python3
"""Times the largest plan and the largest county, with one try and with all eight.
It takes about ten minutes.

Run it in an empty folder, with the built service in PROGRAM and a free port in PORT.
"""
import random
import sys
import time
from pathlib import Path

sys.path.insert(0, str(Path(__file__).resolve().parents[1] / "test"))
from support.service import PASSWORD, Service, random_profile

rng = random.Random(1)
plan = {
    "title": "largest",
    "nearby_meters": 10,  # Almost every village is its own group, which is the slowest case.
    "schedules": 100_000,
    "limits": {"size_gap": 100, "poverty_gap": 100, "phone_gap": 100},
    "counties": [{"code": f"c{number}", "capacities": [5000] * 24} for number in range(47)],
}


def needing_eight_tries(profiles):
    """Returns a plan and profiles for which only tier 3's shuffled try keeps any schedule.

    The earlier tiers ask for equal sizes, and the households don't divide by 24. In tier 3, a poor
    pair has to share a wave with a pair that has no poor, so they can't be dealt first.
    """
    profiles = [dict(profile) for profile in profiles]
    for profile in profiles:  # Their sizes still vary, since equal ones are dealt faster.
        half = profile["households"]
        profile.update(households=2 * half, poor_households=half, phone_households=0)
    for profile, poor in zip(profiles, [100, 100, 0, 0]):
        profile.update(latitude=3, longitude=40 + poor / 100, households=100, poor_households=poor)
    assert sum(profile["households"] for profile in profiles) % 24 != 0

    limits = {"size_gap": 0, "poverty_gap": 0, "phone_gap": 0}
    fallbacks = [{"extra_places": 1}, {"extra_places": 2}, {"extra_places": 5000, "limits": {**limits, "size_gap": 100}}]
    return {**plan, "title": "eight tries", "limits": limits, "fallbacks": fallbacks}, profiles


def timed(service, *request):
    began = time.monotonic()
    service.call(*request)
    return time.monotonic() - began


with Service() as service:
    profiles = [random_profile(rng, 2) for _ in range(5000)]
    path = service.fill_lottery(plan, {"c0": profiles}, seconds_open=60)
    hard_plan, hard_profiles = needing_eight_tries(profiles)
    hard_path = service.fill_lottery(hard_plan, {"c0": hard_profiles}, seconds_open=60)
    service.await_change(hard_path, "stage", "open")
    service.close_lottery(hard_path, hard_plan)
    service.close_lottery(path, plan)

    # The service answers during the draw, and takes it up again after a kill.
    time.sleep(2)
    assert service.call("GET", f"{path}/counties/c0/draw")["status"] == "pending"
    service.kill()
    service.start()

    began, pending, slowest = time.monotonic(), [path, hard_path], 0
    while pending:
        assert time.monotonic() - began < 3600
        for request in [
            ("GET", hard_path),
            ("POST", "/login", {"name": "ann", "password": PASSWORD}),
            ("PUT", f"{hard_path}/counties/c1/officers/ann", None, service.coordinator),
            ("DELETE", f"{hard_path}/counties/c1/officers/ann", None, service.coordinator),
        ]:
            slowest = max(slowest, timed(service, *request))
        for lottery in list(pending):
            if tries := service.call("GET", f"{lottery}/counties/c0/draw").get("tries"):
                print(f"the draw from try {len(tries)} took {time.monotonic() - began:.0f} s", flush=True)
                pending.remove(lottery)
        time.sleep(3)

    print(f"meanwhile, the slowest answer took {slowest * 1000:.0f} ms")
    assert slowest < 5

    draw, hard_draw = [service.await_draw(lottery, "c0") for lottery in [path, hard_path]]
    assert draw["schedules_kept"] == 100_000
    assert hard_draw["tier"] == 3 and [made["kept"] > 0 for made in hard_draw["tries"]] == [False] * 7 + [True]
    for shown in [draw, hard_draw]:
        assert len({village["code"] for village in shown["villages"]}) == 5000

    for route in ["/lotteries", f"{hard_path}/counties/c0/draw", f"{path}/counties/c0/villages?limit=1000"]:
        print(f"{route} took {timed(service, 'GET', route) * 1000:.0f} ms")
