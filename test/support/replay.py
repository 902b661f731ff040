"""Takes a real lottery through its stages, and plays them back to the audit's command line.

A snapshot is all that the service shows of a lottery at one stage. The audit is given a list of them,
one for each request that it makes, so a test decides just when the lottery moves on.
"""
import contextlib
import copy
import io
import itertools
import json
import runpy
import sys
from collections import namedtuple
from unittest import mock
from urllib.parse import parse_qs, urlsplit

from support.auditing import Run, audit, saved

PAGE_SIZE = 4
NAMES = {"a1": "Ng'iya", "b1": "Nyang\u2019oma Kogelo", "c1": "Bar Olengo",
         "d1": "M\u0169thiga", "e1": "Mu\u0303thiga East", "f1": "Muthiga"}

Stages = namedtuple("Stages", "open locked pending drawn")


def run_lottery(service):
    """Siaya's six villages get a draw. Busia's six are too many for one, and Kitui has none."""
    capacities = {"siaya": [3, 3], "busia": [2, 2], "kitui": [3, 3]}
    plan = {
        "title": "replayed",
        "nearby_meters": 1000,
        "schedules": 20,
        "limits": {"size_gap": 10, "poverty_gap": 5, "phone_gap": 5},
        "counties": [{"code": county, "capacities": capacities[county]} for county in capacities],
    }
    path = service.fill_lottery(plan, {"siaya": [], "busia": []}, seconds_open=10)
    for number, (code, name) in enumerate(NAMES.items()):
        profile = {"name": name, "latitude": 0, "longitude": 34 + number,
                   "households": 100, "poor_households": 30, "phone_households": 70}
        service.call("PUT", f"{path}/counties/siaya/villages/{code}", profile, service.officer)
        service.call("PUT", f"{path}/counties/busia/villages/{code[0]}2", profile, service.officer)

    def snapshot():
        return {
            "lottery": service.call("GET", path),
            "villages": {it: service.call("GET", f"{path}/counties/{it}/villages")["items"] for it in capacities},
            "draws": {it: service.call("GET", f"{path}/counties/{it}/draw") for it in capacities},
        }

    opened = snapshot()
    service.await_change(path, "stage", "open")
    locked = snapshot()
    service.close_lottery(path, plan)
    for county in capacities:
        service.await_draw(path, county)
    drawn = snapshot()

    pending = copy.deepcopy({**drawn, "draws": locked["draws"]})  # The real stage is too brief to catch.
    for village in pending["villages"]["siaya"]:
        del village["wave"], village["chance_first"]
    return Stages(opened, locked, pending, drawn)


def with_counties(stages, *counties):
    """The same lottery, had its plan listed just these counties, in this order."""
    stages = copy.deepcopy(stages)
    for snapshot in stages:
        plan = snapshot["lottery"]["plan"]
        plan["counties"] = [it for county in counties for it in plan["counties"] if it["code"] == county]
        for part in ["villages", "draws"]:
            snapshot[part] = {county: snapshot[part][county] for county in counties}
    return stages


def reply_to(url, snapshot):
    address = urlsplit(url)
    match address.path.split("/"):
        case ["lottery"]:
            return snapshot["lottery"]
        case ["lottery", "counties", county, "draw"]:
            return snapshot["draws"][county]
        case ["lottery", "counties", county, "villages"]:
            start = int(parse_qs(address.query).get("from", [0])[0])
            villages, end = snapshot["villages"][county], start + PAGE_SIZE
            return {"items": villages[start:end], **({"next": str(end)} if villages[end:] else {})}
    raise AssertionError(f"the service has no {url}")


def replay_audit(snapshots, *arguments):
    """The last snapshot answers all the requests that are left."""
    upcoming = itertools.chain(snapshots, itertools.repeat(snapshots[-1]))

    def urlopen(url, timeout):
        return io.StringIO(json.dumps(reply_to(url, next(upcoming))))

    with (mock.patch("urllib.request.urlopen", urlopen), mock.patch("sys.argv", [audit.__file__, *arguments]),
          contextlib.redirect_stdout(io.StringIO()) as stdout, contextlib.redirect_stderr(io.StringIO()) as stderr):
        status = 0
        try:
            runpy.run_path(audit.__file__, run_name="__main__")
        except SystemExit as stop:
            status = stop.code or 0
        if isinstance(status, str):  # This is what Python does with a message.
            print(status, file=sys.stderr)
            status = 1
    return Run(status, stdout.getvalue(), stderr.getvalue())


def record(snapshots):
    return replay_audit(snapshots, "record", "lottery")


def check(snapshots, *records):
    """Takes each record as its text."""
    return replay_audit(snapshots, "check", "lottery", *saved(records))
