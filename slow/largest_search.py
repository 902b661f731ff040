#!/usr/bin/env python3
"""Pages through searches of the largest county, whose codes and names are as long as they can be.
It takes just over a minute.

Run it in an empty folder, with the built service in PROGRAM and a free port in PORT.
"""
import random
import sys
import time
from pathlib import Path
from urllib.parse import quote

sys.path.insert(0, str(Path(__file__).resolve().parents[1] / "test"))
from support.service import Service, random_profile

rng = random.Random(1)
plan = {
    "title": "largest search",
    "nearby_meters": 10,
    "schedules": 300,
    "limits": {"size_gap": 100, "poverty_gap": 100, "phone_gap": 100},
    "counties": [{"code": f"c{number}", "capacities": [5000] * 24} for number in range(47)],
}
names = {f"{number:x>64}": f"Ũ{rng.randrange(10**6):X>198}" for number in range(5000)}

with Service() as service:
    path = service.fill_lottery(plan, {"c0": []}, seconds_open=60)
    villages = f"{path}/counties/c0/villages"
    for code, name in names.items():
        service.call("PUT", f"{villages}/{code}", {**random_profile(rng, 2), "name": name}, service.officer)
    service.close_lottery(path, plan)
    drawn = {it["code"]: (it["wave"], it["chance_first"]) for it in service.await_draw(path, "c0")["villages"]}

    for text in ["", "x", "77", "ũ" + "x" * 192, "x" * 200, "ũ" * 100, max(names).upper()]:
        found, cursor, slowest = [], "", 0
        while cursor is not None:
            began = time.monotonic()
            page = service.call("GET", f"{villages}?q={quote(text)}&limit=1000&from={cursor}")
            slowest = max(slowest, time.monotonic() - began)
            found += [(it["code"], (it["wave"], it["chance_first"])) for it in page["items"]]
            cursor = page.get("next")
            assert cursor is None or len(page["items"]) == 1000

        part = text.lower()
        assert found == [(code, drawn[code]) for code in sorted(names) if part in code or part in names[code].lower()]
        print(f"a q of {len(text.encode())} bytes found {len(found)}, and its slowest page took {slowest * 1000:.0f} ms")
