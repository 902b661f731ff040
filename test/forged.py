#!/usr/bin/env python3
"""Plays a dishonest service, which has to give out its seals first and learns the seed later."""
import contextlib
import io
import itertools
import random
import sys
from pathlib import Path

sys.path.insert(0, str(Path(__file__).resolve().parents[1] / "audit"))
import audit

SALT = "5a" * 32


def sealed(county, code, name="Akala", households=100, longitude=34):
    profile = {"name": name, "latitude": 0, "longitude": longitude, "households": households,
               "poor_households": 10, "phone_households": 20}
    village = {"code": code, "salt": SALT, "profile": profile}
    return {**village, "seal": audit.seal_of("lake", county, village)}


def announced(stage, villages):
    """What's public about a lottery that has these villages, by county."""
    plan = {
        "nearby_meters": 0,
        "schedules": 10,
        "limits": {"size_gap": 100, "poverty_gap": 100, "phone_gap": 100},
        "counties": [{"code": county, "capacities": [5, 5]} for county in villages],
    }
    return {"id": "lake", "stage": stage, "plan": plan, "villages": villages,
            "service_commitment": audit.hash_of("tails"), "coordinator_commitment": audit.hash_of("heads")}


def closed(villages, method=1):
    """The same once it's closed, with the draws that these villages truly give by this method."""
    published, seed = announced("closed", villages), audit.hash_of("tailsheads")
    published["revealed"] = {"service_secret": "tails", "coordinator_secret": "heads", "seed": seed}
    published["draws"] = {}
    for county in published["plan"]["counties"]:
        profiles = {village["code"]: village["profile"] for village in villages[county["code"]]}
        published["draws"][county["code"]] = audit.redo_draw(method, published["plan"], county, profiles, seed)
    return published


def passes_audit(published, *records):
    try:
        for record in records:
            audit.compare_with_record(published, record)
        audit.check(published)
    except audit.Mismatch:
        return False
    return True


def is_confirmed(recorded, revealed):
    return passes_audit(closed(revealed), announced("awaiting_secret", recorded))


def test_a_name_cannot_hide_a_second_profile():
    village = sealed("siaya", "v0", name="X/lake/siaya/v0/0/34000000/900/10/20/Akala")
    swapped = {
        **village,
        "salt": f"{SALT}/lake/siaya/v0/0/34000000/100/10/20/X",
        "profile": {**village["profile"], "name": "Akala", "households": 900},
    }
    assert is_confirmed({"siaya": [village]}, {"siaya": [village]})
    assert not is_confirmed({"siaya": [village]}, {"siaya": [swapped]})


def readings(text, village):
    """Every salt and profile for which METHOD.md's formula gives this text."""
    pieces = text.split("/")
    for at in range(1, len(pieces) - 8):
        place, rest = pieces[at:at + 5], pieces[at + 5:]
        if place[:3] != ["lake", "siaya", village["code"]] or not "".join(place[3:]).isdigit():
            continue
        for cuts in itertools.combinations(range(1, len(rest)), 3):
            *counts, name = ["/".join(rest[a:b]) for a, b in zip((0, *cuts), (*cuts, None))]
            profile = {"name": name, "latitude": int(place[3]) / 10**6, "longitude": int(place[4]) / 10**6}
            profile.update(zip(audit.COUNTS, [int(count) if count.isdigit() else count for count in counts]))
            yield {**village, "salt": "/".join(pieces[:at]), "profile": profile}


def test_a_seal_opens_in_just_one_way():
    rng = random.Random(1)
    for _ in range(200):
        name = "/".join(rng.choices(["A", "7", SALT, "lake/siaya/v0/1/2/3/2/1"], k=rng.randint(1, 3)))
        village = sealed("siaya", "v0", name)
        text = f"{SALT}/lake/siaya/v0/0/34000000/100/10/20/{name}"
        confirmed = [it for it in readings(text, village) if is_confirmed({"siaya": [village]}, {"siaya": [it]})]
        assert confirmed == [village], f"{len(confirmed)} profiles fit the seal of {name}"


def test_a_village_cannot_have_two_profiles_to_choose_from():
    small, large = sealed("siaya", "v0"), sealed("siaya", "v0", households=900)
    assert not is_confirmed({"siaya": [small, large]}, {"siaya": [large, small]})


def test_a_lottery_is_confirmed_only_if_each_village_is_in_it_once():
    places = list(itertools.product(["siaya", "busia"], ["v0", "v1", "v2"], [100, 900]))
    for entries in itertools.product(places, repeat=3):
        villages = {"siaya": [], "busia": []}
        for county, code, households in entries:
            villages[county].append(sealed(county, code, households=households))
        codes = sorted(code for _, code, _ in entries)
        assert is_confirmed(villages, villages) == (codes == ["v0", "v1", "v2"]), entries


def test_a_record_that_cannot_show_a_swap_gets_a_warning():
    villages = {"siaya": [sealed("siaya", "v0")]}
    for stage, is_in_time in [("open", False), ("awaiting_secret", True), ("closed", False)]:
        with contextlib.redirect_stdout(io.StringIO()) as printed:
            audit.compare_with_record(closed(villages), announced(stage, villages))
        assert (printed.getvalue() == "") == is_in_time, stage


def test_a_draw_is_confirmed_only_by_the_method_that_is_shown_and_recorded():
    spots = [34, 34, 34, 34, 35, 35, 35, 36, 37, 38]
    villages = {"siaya": [sealed("siaya", f"v{n}", longitude=spot) for n, spot in enumerate(spots)]}
    labels = [(1, {}), (1, {"method": 1}), (2, {"method": 2}), (3, {"method": 3})]
    for used, (shown, label), (recorded, record_label) in itertools.product([1, 2, 3], labels, labels):
        published = {**closed(villages, used), **label}
        record = {**announced("awaiting_secret", villages), **record_label}
        assert passes_audit(published) == (used == shown), (used, label)
        assert passes_audit(published, record) == (used == shown == recorded), (used, label, record_label)


def test_an_unknown_method_is_refused_even_if_nothing_was_dealt():
    villages = {"siaya": [sealed("siaya", "v0")]}
    for method in [0, 4, 1.5, "2", True, None]:
        assert not passes_audit({**closed(villages), "method": method}), method


test_a_seal_opens_in_just_one_way()
test_a_name_cannot_hide_a_second_profile()
test_a_village_cannot_have_two_profiles_to_choose_from()
test_a_lottery_is_confirmed_only_if_each_village_is_in_it_once()
test_a_record_that_cannot_show_a_swap_gets_a_warning()
test_a_draw_is_confirmed_only_by_the_method_that_is_shown_and_recorded()
test_an_unknown_method_is_refused_even_if_nothing_was_dealt()
