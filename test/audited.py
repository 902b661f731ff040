#!/usr/bin/env python3
"""The built service and the audit agree on varied lotteries, and the audit notices tampering."""
import copy
import random
import sys

from support.auditing import audit, expect_lists_show_draws, fetch_published, run_audit
from support.service import Service, random_profile

rng = random.Random(1)


def limits_of(gaps):
    return dict(zip(["size_gap", "poverty_gap", "phone_gap"], gaps))


def random_lottery(title, nearby_meters, gaps, **more):
    counties, profiles = [], {}
    shapes = [(40, [12] * 4), (30, [10] * 3), (25, [6, 9, 12]), (9, [50] * 2), (4, [4]), (1, [1] * 2), (5, [2] * 2)]
    for number, (villages, capacities) in enumerate(shapes):
        counties.append({"code": f"c{number}", "capacities": capacities})
        profiles[f"c{number}"] = [random_profile(rng, 0.2) for _ in range(villages)]
    limits = limits_of(gaps)
    plan = {"title": title, "nearby_meters": nearby_meters, "schedules": 300, "limits": limits, "counties": counties}
    return {**plan, **more}, profiles


def expect_noticed(published, path, change):
    forged = holder = copy.deepcopy(published)
    for key in path[:-1]:
        holder = holder[key]
    holder[path[-1]] = change(holder[path[-1]])
    if path[0] == "draws":  # A forger would make the list agree.
        starts = {it["code"]: audit.wave_and_chance(it) for it in forged["draws"][path[1]].get("villages", [])}
        for village in forged["villages"][path[1]]:
            del village["wave"], village["chance_first"]
            village.update(starts.get(village["code"], {}))
    try:
        audit.compare_with_record(forged, published)
        audit.check(forged)
    except audit.Mismatch:
        return
    sys.exit(f"the audit missed a change to {path}")


with Service() as service:
    lotteries = [
        random_lottery("loose", 1000, [100, 100, 100]),
        random_lottery("usual", 1500, [20, 7.5, 9.25]),
        random_lottery("clumped", 2500, [45, 12, 8]),
        random_lottery("strict", 0, [0, 0, 0]),
        random_lottery("looser", 6000, [10, 4, 4], min_kept=25, fallbacks=[
            {"nearby_meters": 1000},
            {"extra_places": 1, "limits": limits_of([40, 9, 9])},
            {"nearby_meters": 0, "extra_places": 5000, "limits": limits_of([30, 10, 10])},
        ]),
        random_lottery("tighter", 2500, [45, 12, 8], min_kept=300, fallbacks=[
            {"nearby_meters": 100_000, "extra_places": 30},
            {"limits": limits_of([5, 5, 5])},
        ]),
    ]
    paths = [service.fill_lottery(plan, profiles, seconds_open=25) for plan, profiles in lotteries]
    draws = []
    for path, (plan, profiles) in zip(paths, lotteries):
        service.await_change(path, "stage", "open")
        recorded = run_audit("record", path)
        assert recorded.status == 0, recorded.stderr
        service.close_lottery(path, plan)
        service.kill()
        service.start()
        draws += [service.await_draw(path, county) for county in profiles]
        checked = run_audit("check", path, recorded.stdout)
        assert checked.status == 0, checked
        expect_lists_show_draws(fetch_published(path))

    outcomes = {draw.get("reason", "drawn") for draw in draws}
    assert outcomes == {"drawn", "too_few_villages", "too_many_villages", "no_schedule_kept", "too_few_kept"}, outcomes
    tries = [made for draw in draws for made in draw["tries"]]
    assert {made["tier"] for made in tries} == {0, 1, 2, 3} and any(draw.get("tier") for draw in draws)
    assert all(any(made["discarded"][fault] for made in tries) for fault in audit.FAULTS)

    honest = fetch_published(paths[0])
    for place, change in [
        (["method"], lambda _: 1),
        (["method"], lambda _: 2),
        (["plan", "limits", "size_gap"], lambda gap: gap - 1),
        (["revealed", "service_secret"], str.upper),
        (["revealed", "coordinator_secret"], str.upper),
        (["villages", "c5"], lambda villages: []),
        (["villages", "c0", 0, "profile", "name"], str.upper),
        (["draws", "c0"], lambda draw: {"status": "no_draw", "reason": "no_schedule_kept", "tries": draw["tries"]}),
        (["draws", "c0", "villages", 0, "wave"], lambda wave: wave % 4 + 1),
        (["draws", "c0", "villages", 0, "chance_first"], lambda chance: chance + 0.000001),
    ]:
        expect_noticed(honest, place, change)
