#!/usr/bin/env python3
"""Checks a lottery from what its service publishes, by following METHOD.md.

    audit.py record LOTTERY_URL > record.json      before closing, saves the plan, method, commitments and seals
    audit.py check LOTTERY_URL [record.json ...]   after closing, compares each record and does the draw again

It exits with 0 for a full record, or a check that agrees with one. It exits with 1 if anything isn't
confirmed, and with 2 if the only fault is that no record is full.

It shares no code with the service, and is written to be read and not to be fast.
"""
import itertools
import json
import sys
from collections import Counter
from fractions import Fraction
from hashlib import sha256
from pathlib import Path
from urllib.parse import quote
from urllib.request import urlopen

COUNTS = ["households", "poor_households", "phone_households"]
FAULTS = ["no_room", "empty_wave", "size_gap", "poverty_gap", "phone_gap"]


class Mismatch(Exception):
    pass


class NoFullRecord(Exception):
    pass


def require(holds, complaint):
    if not holds:
        raise Mismatch(complaint)


def exact(number):
    # The service's decimals have at most eight digits, so a float prints as what was sent.
    return Fraction(str(number))


def hash_of(text):
    return sha256(text.encode()).hexdigest()


def position(profile):
    return [int(exact(profile[axis]) * 10**6) for axis in ("latitude", "longitude")]


def seal_of(lottery_id, county, village):
    profile = village["profile"]
    parts = [village["salt"], lottery_id, county, village["code"], *position(profile)]
    parts = [str(part) for part in parts + [profile[key] for key in COUNTS]]
    require(not any("/" in part for part in parts),
            f"{county}: the seal of {village['code']} could stand for more than one profile")
    return hash_of("/".join(parts + [str(profile["name"])]))


def dice(label):
    key = sha256(label.encode()).digest()
    for counter in itertools.count():
        block = sha256(key + counter.to_bytes(8, "big")).digest()
        for at in range(0, 32, 8):
            yield int.from_bytes(block[at:at + 8], "big")


def shuffled(items, rolls):
    items = list(items)
    for i in range(len(items) - 1, 0, -1):
        j = next(rolls) % (i + 1)
        items[i], items[j] = items[j], items[i]
    return items


def find_groups(profiles, meters):
    places = {code: position(profile) for code, profile in profiles.items()}

    def are_nearby(a, b):
        return sum((111 * (p - q)) ** 2 for p, q in zip(places[a], places[b])) <= (meters * 1000) ** 2

    groups, left = [], set(profiles)
    while left:
        group = [min(left)]
        left.remove(group[0])
        for member in group:  # The loop also visits those that it adds.
            neighbors = {code for code in left if are_nearby(member, code)}
            left -= neighbors
            group.extend(neighbors)
        groups.append(group)
    return groups


def method_of(lottery):
    method = lottery.get("method", 1)
    require(type(method) is int and method in (1, 2, 3), f"the method {json.dumps(method)} is unknown")
    return method


def orders_to_try(method, capacities):
    if method == 1 or len(set(capacities)) > 1:
        return ["shuffled"]
    return ["largest_first"] if method == 2 else ["largest_first", "shuffled"]


def deal(order, groups, profiles, capacities, rolls):
    """Returns each village's wave and each wave's totals, or None if a group has no room."""
    waves = [dict.fromkeys(["villages"] + COUNTS, 0) for _ in capacities]
    group_order = shuffled(groups, rolls)
    wave_order = shuffled(range(len(capacities)), rolls)
    if order == "largest_first":
        group_order.sort(key=lambda group: -len(group))  # Ties keep their order.
    wave_of = {}
    for group in group_order:
        with_room = [w for w in wave_order if waves[w]["villages"] + len(group) <= capacities[w]]
        if not with_room:
            return None
        wave = min(with_room, key=lambda w: waves[w]["households"])
        for code in group:
            wave_of[code] = wave + 1
            waves[wave]["villages"] += 1
            for key in COUNTS:
                waves[wave][key] += profiles[code][key]
    return wave_of, waves


def first_fault(waves, limits):
    sizes = [wave["households"] for wave in waves]
    if min(sizes) == 0:
        return "empty_wave"
    shares = {
        "size_gap": [Fraction(size, max(sizes)) for size in sizes],
        "poverty_gap": [Fraction(wave["poor_households"], wave["households"]) for wave in waves],
        "phone_gap": [Fraction(wave["phone_households"], wave["households"]) for wave in waves],
    }
    for gap in shares:
        if 100 * (max(shares[gap]) - min(shares[gap])) > exact(limits[gap]):
            return gap
    return None


def redo_try(order, plan, terms, capacities, profiles, label):
    """Returns a try's counts, and its draw if it keeps enough schedules."""
    groups = find_groups(profiles, terms["nearby_meters"])

    def generate(number):
        return deal(order, groups, profiles, capacities, dice(f"{label}/{number}"))

    kept, discarded, times_first = [], dict.fromkeys(FAULTS, 0), dict.fromkeys(profiles, 0)
    for number in range(plan["schedules"]):
        dealt = generate(number)
        fault = first_fault(dealt[1], terms["limits"]) if dealt else "no_room"
        if fault:
            discarded[fault] += 1
        else:
            kept.append(number)
            for code, wave in dealt[0].items():
                times_first[code] += wave == 1

    counts = {"largest_group": max(map(len, groups)), "kept": len(kept), "discarded": discarded}
    if len(kept) < plan.get("min_kept", 1):
        return counts, None

    chosen = kept[next(dice(f"{label}/choice")) % len(kept)]
    wave_of, waves = generate(chosen)
    group_of = {code: group[0] for group in groups for code in group}
    return counts, {
        "status": "drawn",
        "schedules_kept": len(kept),
        "chosen_schedule": chosen,
        "waves": [{"wave": number, **wave} for number, wave in enumerate(waves, 1)],
        "villages": [{
            "code": code,
            "group": group_of[code],
            "wave": wave_of[code],
            "times_first": times,
            "chance_first": int(Fraction(times * 10**6, len(kept)) + Fraction(1, 2)) / 10**6,
        } for code, times in sorted(times_first.items())],
    }


def redo_tries(method, plan, county, profiles, seed):
    """Returns the tries that are made, and the outcome."""
    if len(profiles) < len(county["capacities"]):
        return [], {"status": "no_draw", "reason": "too_few_villages"}

    own_terms = {"nearby_meters": plan["nearby_meters"], "limits": plan["limits"], "extra_places": 0}
    tries = []
    for tier, terms in enumerate([own_terms, *plan.get("fallbacks", [])]):
        capacities = [capacity + terms["extra_places"] for capacity in county["capacities"]]
        if len(profiles) > sum(capacities):
            continue
        for order in orders_to_try(method, capacities):
            counts, draw = redo_try(order, plan, terms, capacities, profiles, f"{seed}/{county['code']}")
            tries.append({"tier": tier, "order": order, **counts})
            if draw:
                return tries, draw

    if not tries:
        return [], {"status": "no_draw", "reason": "too_many_villages"}
    reason = "too_few_kept" if any(made["kept"] for made in tries) else "no_schedule_kept"
    return tries, {"status": "no_draw", "reason": reason}


def redo_draw(method, plan, county, profiles, seed):
    """Returns what the county's /draw has to say."""
    tries, outcome = redo_tries(method, plan, county, profiles, seed)
    if method == 3:
        outcome["tries"] = tries
        if outcome["status"] == "drawn":
            outcome["tier"] = tries[-1]["tier"]
    return outcome


def wave_and_chance(village):
    """Returns whichever of the two a list or a draw shows for this village."""
    return {key: village[key] for key in ["wave", "chance_first"] if key in village}


def get(url):
    with urlopen(url, timeout=60) as reply:
        return json.load(reply)


def list_villages(county_url):
    villages, cursor = [], ""
    while cursor is not None:
        page = get(f"{county_url}/villages?limit=1000&from={quote(cursor)}")
        villages += page["items"]
        cursor = page.get("next")
    return villages


def fetch(url):
    """Returns all that's public about a lottery."""
    published = {**get(url), "villages": {}, "draws": {}}
    for county in published["plan"]["counties"]:
        code = county["code"]
        county_url = f"{url}/counties/{code}"
        villages = list_villages(county_url)
        draw = get(f"{county_url}/draw")
        if draw["status"] == "drawn" and not all(map(wave_and_chance, villages)):
            villages = list_villages(county_url)  # The draw may have finished since the list was begun.
        published["villages"][code], published["draws"][code] = villages, draw
    return published


def take_record(url):
    record = fetch(url)
    record["stage_after"] = get(url)["stage"]
    return record


class Timing:
    """What a record is good for, given when it was taken. That's two questions, with different rules.

    Can it show a swap? That goes by when it was begun, since seals are final from the lock on. So a
    record that isn't full may still count against the lottery.

    Can it rule one out? Only if it's full: begun after the lock, and finished before the seed was known.
    """

    def __init__(self, record):
        self.record = record

    def has_final_seals(self):
        return self.record["stage"] != "open"

    def warning(self):
        """Says what a comparison leaves out if the record was begun outside the wait, or returns None."""
        if not self.has_final_seals():
            return "The record is from before the deadline, so its seals weren't compared."
        if self.record["stage"] == "closed":
            return "The record is from after closing, so it can't show a swap that was made at closing."
        return None

    def why_not_full(self):
        """Returns None for a full record."""
        record = self.record
        # An earlier audit saved no stage_after. But it read each county's draw after its seals.
        stages = {record["stage"], record.get("stage_after", record["stage"])}
        has_outcome = any(draw["status"] != "pending" for draw in record["draws"].values())
        has_profile = any("profile" in village for villages in record["villages"].values() for village in villages)
        if "closed" in stages or has_outcome or has_profile:
            return "it's too late, since the lottery closed before the record was finished"
        if stages != {"awaiting_secret"}:
            return "it's too early, so take another once the lottery shows awaiting_secret"
        return None


def compare_with_record(published, record):
    for key in ["id", "plan", "coordinator_commitment", "service_commitment"]:
        require(published[key] == record[key], f"the {key} isn't the recorded one")
    require(method_of(published) == method_of(record), "the method isn't the recorded one")

    def seals(lottery):
        return {(county, village["code"], village["seal"])
                for county, villages in lottery["villages"].items() for village in villages}

    if Timing(record).has_final_seals():
        require(seals(published) == seals(record), "the seals aren't the recorded ones")


def compare_list_with_draw(county, villages, draw):
    listed = {village["code"]: wave_and_chance(village) for village in villages}
    drawn = {village["code"]: wave_and_chance(village) for village in draw.get("villages", [])}
    for code in listed | drawn:
        shown, expected = listed.get(code, {}), drawn.get(code, {})
        require(shown == expected and bool not in map(type, shown.values()),  # Python takes true for 1.
                f"{county}: the list gives {code} {json.dumps(shown)}, but the draw gives {json.dumps(expected)}")


def check(published):
    require("revealed" in published, "the lottery hasn't closed yet")
    revealed, plan, method = published["revealed"], published["plan"], method_of(published)
    for key in ["min_kept", "fallbacks"]:
        require((key in plan) == (method == 3), f"a plan has {key} if its method is 3, and only then")
    for party in ["service", "coordinator"]:
        require(hash_of(revealed[f"{party}_secret"]) == published[f"{party}_commitment"],
                f"the {party}'s secret doesn't match its commitment")
    seed = hash_of(revealed["service_secret"] + revealed["coordinator_secret"])
    require(seed == revealed["seed"], "the seed doesn't come from the secrets")

    listed = Counter(village["code"] for villages in published["villages"].values() for village in villages)
    for code, times in listed.items():
        require(times == 1, f"the village {code} is listed {times} times")
    for county, villages in published["villages"].items():
        compare_list_with_draw(county, villages, published["draws"][county])

    for county in plan["counties"]:
        code = county["code"]
        villages, draw = published["villages"][code], published["draws"][code]
        for village in villages:
            require(seal_of(published["id"], code, village) == village["seal"],
                    f"{code}: the profile of {village['code']} doesn't match its seal")
        require(draw["status"] != "pending", f"{code}: the draw isn't published yet")
        profiles = {village["code"]: village["profile"] for village in villages}
        require(draw == redo_draw(method, plan, county, profiles, seed),
                f"{code}: the draw isn't the one that the seed gives")


def main(arguments):
    match arguments:
        case ["record", url]:
            record = take_record(url)
            print(json.dumps(record, indent=1))
            if why := Timing(record).why_not_full():
                raise NoFullRecord(why)
        case ["check", url, *paths]:
            published = fetch(url)
            records = [json.loads(Path(path).read_text()) for path in paths]
            for record in records:
                compare_with_record(published, record)
                if warning := Timing(record).warning():
                    print(warning)
            check(published)
            for county, draw in published["draws"].items():
                print(f"{county}: {draw['status']}, as published")
            if all(Timing(record).why_not_full() for record in records):
                raise NoFullRecord("a swapped profile can't be ruled out")
        case _:
            sys.exit(__doc__)


if __name__ == "__main__":
    try:
        main(sys.argv[1:])
    except (Mismatch, OSError) as problem:
        sys.exit(f"Not confirmed: {problem}")
    except NoFullRecord as problem:
        print(f"No full record: {problem}", file=sys.stderr)
        sys.exit(2)
