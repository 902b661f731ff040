#!/usr/bin/env python3
"""Plays a dishonest service, which has to give out its seals first and learns the seed later."""
import itertools
import random

from support.auditing import audit
from support.runner import run_tests

SALT = "5a" * 32


def sealed(county, code, name="Akala", households=100, longitude=34):
    profile = {"name": name, "latitude": 0, "longitude": longitude, "households": households,
               "poor_households": 10, "phone_households": 20}
    village = {"code": code, "salt": SALT, "profile": profile}
    return {**village, "seal": audit.seal_of("lake", county, village)}


def announced(stage, villages, **terms):
    """What's public about a lottery that has these villages, by county."""
    plan = {
        "nearby_meters": 0,
        "schedules": 10,
        "limits": {"size_gap": 100, "poverty_gap": 100, "phone_gap": 100},
        "counties": [{"code": county, "capacities": [5, 5]} for county in villages],
        **terms,
    }
    return {"id": "lake", "stage": stage, "plan": plan, "villages": villages,
            "service_commitment": audit.hash_of("a"), "coordinator_commitment": audit.hash_of("b")}


def with_draws(published, draws):
    """Publishes these draws, and lists each village with the wave and chance that they give it."""
    starts = {it["code"]: audit.wave_and_chance(it) for draw in draws.values() for it in draw.get("villages", [])}
    villages = {county: [{**village, **starts.get(village["code"], {})} for village in listed]
                for county, listed in published["villages"].items()}
    return {**published, "villages": villages, "draws": draws}


def closed(villages, method=1, **terms):
    """The same once it's closed, with the draws that these villages truly give by this method."""
    published, seed = announced("closed", villages, **terms), audit.hash_of("ab")
    published["revealed"] = {"service_secret": "a", "coordinator_secret": "b", "seed": seed}
    draws = {}
    for county in published["plan"]["counties"]:
        profiles = {village["code"]: village["profile"] for village in villages[county["code"]]}
        draws[county["code"]] = audit.redo_draw(method, published["plan"], county, profiles, seed)
    return with_draws(published, draws)


def passes_audit(published, *records):
    try:
        for record in records:
            audit.compare_with_record(published, record)
        audit.check(published)
    except audit.Mismatch:
        return False
    return True


def is_confirmed(recorded, revealed):
    return passes_audit(closed(revealed), announced("awaiting_secret", recorded))


def test_a_name_cannot_hide_a_second_profile():
    village = sealed("siaya", "v0", name="X/lake/siaya/v0/0/34000000/900/10/20/Akala")
    swapped = {
        **village,
        "salt": f"{SALT}/lake/siaya/v0/0/34000000/100/10/20/X",
        "profile": {**village["profile"], "name": "Akala", "households": 900},
    }
    assert is_confirmed({"siaya": [village]}, {"siaya": [village]})
    assert not is_confirmed({"siaya": [village]}, {"siaya": [swapped]})


def readings(text, village):
    """Every salt and profile for which METHOD.md's formula gives this text."""
    pieces = text.split("/")
    for at in range(1, len(pieces) - 8):
        place, rest = pieces[at:at + 5], pieces[at + 5:]
        if place[:3] != ["lake", "siaya", village["code"]] or not "".join(place[3:]).isdigit():
            continue
        for cuts in itertools.combinations(range(1, len(rest)), 3):
            *counts, name = ["/".join(rest[a:b]) for a, b in zip((0, *cuts), (*cuts, None))]
            profile = {"name": name, "latitude": int(place[3]) / 10**6, "longitude": int(place[4]) / 10**6}
            profile.update(zip(audit.COUNTS, [int(count) if count.isdigit() else count for count in counts]))
            yield {**village, "salt": "/".join(pieces[:at]), "profile": profile}


def test_a_seal_opens_in_just_one_way():
    rng = random.Random(1)
    for _ in range(200):
        name = "/".join(rng.choices(["A", "7", SALT, "lake/siaya/v0/1/2/3/2/1"], k=rng.randint(1, 3)))
        village = sealed("siaya", "v0", name)
        text = f"{SALT}/lake/siaya/v0/0/34000000/100/10/20/{name}"
        confirmed = [it for it in readings(text, village) if is_confirmed({"siaya": [village]}, {"siaya": [it]})]
        assert confirmed == [village], f"{len(confirmed)} profiles fit the seal of {name}"


def test_a_village_cannot_have_two_profiles_to_choose_from():
    small, large = sealed("siaya", "v0"), sealed("siaya", "v0", households=900)
    assert not is_confirmed({"siaya": [small, large]}, {"siaya": [large, small]})


def test_a_lottery_is_confirmed_only_if_each_village_is_in_it_once():
    places = list(itertools.product(["siaya", "busia"], ["v0", "v1", "v2"], [100, 900]))
    for entries in itertools.product(places, repeat=3):
        villages = {"siaya": [], "busia": []}
        for county, code, households in entries:
            villages[county].append(sealed(county, code, households=households))
        codes = sorted(code for _, code, _ in entries)
        assert is_confirmed(villages, villages) == (codes == ["v0", "v1", "v2"]), entries


def test_a_draw_is_confirmed_only_by_the_method_that_is_shown_and_recorded():
    spots = [34, 34, 34, 34, 35, 35, 35, 36, 37, 38]
    villages = {"siaya": [sealed("siaya", f"v{n}", longitude=spot) for n, spot in enumerate(spots)]}
    labels = [(1, {}), (1, {"method": 1}), (2, {"method": 2}), (3, {"method": 3})]
    for used, (shown, label), (recorded, record_label) in itertools.product([1, 2, 3], labels, labels):
        terms = {"min_kept": 1, "fallbacks": []} if shown == 3 else {}
        published = {**closed(villages, used, **terms), **label}
        record = {**announced("awaiting_secret", villages, **terms), **record_label}
        assert passes_audit(published) == (used == shown), (used, label)
        assert passes_audit(published, record) == (used == shown == recorded), (used, label, record_label)


def test_an_unknown_method_is_refused_even_if_nothing_was_dealt():
    villages = {"siaya": [sealed("siaya", "v0")]}
    for method in [0, 4, 1.5, "2", True, None]:
        assert not passes_audit({**closed(villages), "method": method}), method


def trios_and_pairs(min_kept, fallback_gap=50, method=3):
    """A closed lottery whose tries keep 0, 4 and then 20 schedules."""
    def terms(size_gap):
        return {"nearby_meters": 1000, "limits": {"size_gap": size_gap, "poverty_gap": 5, "phone_gap": 5}}

    villages = [sealed("siaya", f"{'abcde'[group]}{number + 1}", longitude=34 + group)
                for group, size in enumerate([3, 3, 2, 2, 2]) for number in range(size)]
    published = closed({"siaya": villages}, method, **terms(10), schedules=20, min_kept=min_kept,
                       fallbacks=[{**terms(fallback_gap), "extra_places": 0}],
                       counties=[{"code": "siaya", "capacities": [7, 7]}])
    return {**published, "method": method}


def test_a_draw_is_confirmed_only_from_the_first_try_that_keeps_enough():
    for shown, (used, tier, chosen) in itertools.product([4, 5], [(4, 0, 17), (5, 1, 15)]):
        draws = trios_and_pairs(used)["draws"]
        assert (draws["siaya"]["tier"], draws["siaya"]["chosen_schedule"]) == (tier, chosen)
        assert passes_audit(with_draws(trios_and_pairs(shown), draws)) == (shown == used)


def test_a_wrong_tier_or_count_is_refused_and_so_is_a_missing_try():
    forgeries = [
        lambda draw: draw.update(tier=1 - draw["tier"]),
        lambda draw: draw.pop("tier"),
        lambda draw: draw.pop("tries"),
        lambda draw: draw["tries"].pop(0),
        lambda draw: draw["tries"].reverse(),
        lambda draw: draw["tries"][0].update(tier=1),
        lambda draw: draw["tries"][0].update(largest_group=2),
        lambda draw: draw["tries"][0].update(kept=1),
        lambda draw: draw["tries"][0]["discarded"].update(size_gap=19, phone_gap=1),
        lambda draw: draw["tries"][0]["discarded"].pop("no_room"),
    ]
    for min_kept, forge in itertools.product([4, 5], forgeries):
        published = trios_and_pairs(min_kept)
        forge(published["draws"]["siaya"])
        assert not passes_audit(published), published["draws"]


def test_the_fallbacks_and_min_kept_are_the_recorded_ones_even_if_they_changed_nothing():
    record = {**trios_and_pairs(4), "stage": "awaiting_secret"}
    assert passes_audit(trios_and_pairs(4), record)
    for other in [trios_and_pairs(3), trios_and_pairs(4, fallback_gap=60)]:
        assert passes_audit(other) and not passes_audit(other, record)


def test_an_earlier_method_cannot_hide_a_fallback():
    assert not any(passes_audit(trios_and_pairs(5, method=method)) for method in [1, 2])


run_tests(globals())
