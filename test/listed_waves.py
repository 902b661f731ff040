#!/usr/bin/env python3
"""The audit passes the list that residents read only if it gives the draw's waves and chances."""
import copy
import itertools
import json

from support.replay import check, record, run_lottery, with_counties
from support.runner import run_tests
from support.service import Service

with Service() as service:
    lottery = run_lottery(service)


def relisted(snapshot, county, position, start):
    """Lists a village with `start` in place of its wave and chance."""
    forged = copy.deepcopy(snapshot)
    village = forged["villages"][county][position]
    for key in ["wave", "chance_first"]:
        village.pop(key, None)
    village.update(start)
    return forged


def expect_named(checked, county, code):
    assert checked.status == 1 and f"{county}: " in checked.stderr and f" {code} " in checked.stderr, checked


def expect_not_called_false(checked):
    assert checked.status == 0 or (checked.status == 1 and checked.stderr.endswith("isn't published yet\n")), checked


def test_a_wrong_or_missing_wave_or_chance_is_named():
    siaya = with_counties(lottery, "siaya")
    full, c1 = record([siaya.locked]).stdout, siaya.drawn["villages"]["siaya"][2]
    for start in [
        {"wave": 3 - c1["wave"], "chance_first": c1["chance_first"]},
        {"wave": c1["wave"], "chance_first": round(c1["chance_first"] + 0.000001, 6)},
        {"chance_first": c1["chance_first"]},
    ]:
        expect_named(check([relisted(siaya.drawn, "siaya", 2, start)], full), "siaya", "c1")


def test_a_county_with_no_draw_passes_only_if_it_lists_no_wave():
    busia = with_counties(lottery, "busia")
    full = record([busia.locked]).stdout
    assert check([busia.drawn], full) == (0, "busia: no_draw, as published\n", "")
    expect_named(check([relisted(busia.drawn, "busia", 2, {"wave": 1})], full), "busia", "c2")


def test_an_honest_draw_is_never_called_false_whenever_it_finishes():
    full = record([lottery.locked]).stdout
    for requests_before in range(15):
        expect_not_called_false(check([lottery.pending] * requests_before + [lottery.drawn], full))


def test_a_village_passes_only_with_just_what_its_countys_draw_gives_it():
    full = record([lottery.locked]).stdout
    busia_finished_first = {**lottery.pending, "draws": {**lottery.drawn["draws"], "siaya": {"status": "pending"}}}
    snapshots = [lottery.drawn, lottery.pending, busia_finished_first]
    for snapshot, county, position in itertools.product(snapshots, ["siaya", "busia"], [0, 3, 4, 5]):
        village = snapshot["villages"][county][position]
        chance = village.get("chance_first", 0.5)
        waves = [{}] + [{"wave": it} for it in [0, 1, 2, "1", True, None]]
        chances = [{}] + [{"chance_first": it} for it in [chance, chance - 0.000001, str(chance), None]]
        for wave, chance_first in itertools.product(waves, chances):
            served = relisted(snapshot, county, position, {**wave, **chance_first})
            checked = check([served], full)
            if json.dumps(served) != json.dumps(snapshot):
                expect_named(checked, county, village["code"])
            else:
                expect_not_called_false(checked)
                assert (checked.status == 0) == (snapshot is lottery.drawn)


run_tests(globals())
