#!/usr/bin/env python3
"""The audit exits with 0 only for a full record, and says what's wrong with any other."""
import copy
import itertools
import json

from support.replay import check, record, run_lottery, with_counties
from support.runner import run_tests
from support.service import Service

with Service() as service:
    lottery = run_lottery(service)
siaya = with_counties(lottery, "siaya")


def expect_not_full(taken, why, drawn):
    assert taken.status == 2, (taken.status, taken.stderr)
    assert [it for it in ["too early", "too late"] if it in taken.stderr] == [why], taken.stderr
    expect_swap_not_ruled_out(check([drawn], taken.stdout))


def expect_swap_not_ruled_out(checked):
    assert checked.status == 2 and "a swapped profile can't be ruled out" in checked.stderr, checked


def as_an_earlier_audit_saved(lottery_from, villages_from, draws_from):
    """It read the stage only once, at the start."""
    return json.dumps({**lottery_from["lottery"], "villages": villages_from["villages"], "draws": draws_from["draws"]})


def with_another_seal(text):
    return text.replace(siaya.locked["villages"]["siaya"][2]["seal"], "0" * 64)


def with_another_plan(text):
    return text.replace('"schedules": 20', '"schedules": 21')


def test_only_a_record_from_the_wait_is_full():
    early, full, late = [record([snapshot]) for snapshot in [siaya.open, siaya.locked, siaya.drawn]]
    assert (full.status, full.stderr) == (0, "")
    expect_not_full(early, "too early", siaya.drawn)
    expect_not_full(late, "too late", siaya.drawn)
    expect_swap_not_ruled_out(check([siaya.drawn]))
    assert check([siaya.drawn], full.stdout) == (0, "siaya: drawn, as published\n", "")
    assert check([siaya.drawn], early.stdout, full.stdout).status == 0


def test_a_lottery_that_closes_during_a_record_makes_it_too_late():
    # The requests are for the stage, two pages of seals, the draw and the stage again.
    for requests_in_time in [1, 3, 4]:
        expect_not_full(record([siaya.locked] * requests_in_time + [siaya.pending]), "too late", siaya.drawn)


def test_an_earlier_audits_record_is_full_unless_it_shows_a_closing():
    locked, pending, drawn = siaya.locked, siaya.pending, siaya.drawn
    assert check([drawn], as_an_earlier_audit_saved(locked, locked, locked)).status == 0
    expect_swap_not_ruled_out(check([drawn], as_an_earlier_audit_saved(locked, pending, pending)))
    expect_swap_not_ruled_out(check([drawn], as_an_earlier_audit_saved(locked, locked, drawn)))


def test_whenever_the_lottery_moves_on_a_record_is_full_only_if_all_of_it_is_from_the_wait():
    # A record of these three counties takes ten requests.
    for stages in itertools.combinations_with_replacement(lottery._fields, 10):
        taken = record([getattr(lottery, stage) for stage in stages])
        if set(stages) == {"locked"}:
            assert taken.status == check([lottery.drawn], taken.stdout).status == 0
        else:
            can_take_another = stages[-1] in ["open", "locked"]
            expect_not_full(taken, "too early" if can_take_another else "too late", lottery.drawn)


def test_any_opened_profile_makes_a_record_too_late_whatever_stage_is_shown():
    for county, position in itertools.product(["siaya", "busia"], range(6)):
        lying = copy.deepcopy(lottery.locked)
        lying["villages"][county][position] = lottery.pending["villages"][county][position]
        expect_not_full(record([lying]), "too late", lottery.drawn)


def test_a_check_passes_only_if_some_record_is_full_and_none_disagrees():
    early, full, late = [record([snapshot]).stdout for snapshot in [siaya.open, siaya.locked, siaya.drawn]]
    cut_off = record([siaya.locked, siaya.drawn]).stdout
    harmless = [early, with_another_seal(early), cut_off, late]  # A profile may change until the deadline.
    disagreeing = [*map(with_another_seal, [full, cut_off, late]), *map(with_another_plan, [early, full])]
    for count in range(3):
        for records in itertools.permutations([full, *harmless, *disagreeing], count):
            expected = 1 if set(records) & set(disagreeing) else 0 if full in records else 2
            assert check([siaya.drawn], *records).status == expected


def test_a_record_that_was_begun_outside_the_wait_gets_a_warning_once_it_agrees():
    early, full, late = [record([snapshot]).stdout for snapshot in [siaya.open, siaya.locked, siaya.drawn]]
    cut_off = record([siaya.locked, siaya.drawn]).stdout
    before = "The record is from before the deadline, so its seals weren't compared.\n"
    after = "The record is from after closing, so it can't show a swap that was made at closing.\n"
    verdict = "siaya: drawn, as published\n"
    for records, printed in [
        ([early], before + verdict),
        ([record([siaya.open, siaya.drawn]).stdout], before + verdict),
        ([full], verdict),
        ([cut_off], verdict),
        ([late], after + verdict),
        ([late, full, early], after + before + verdict),
        ([early, with_another_seal(late)], before),
        ([with_another_plan(early), late], ""),
    ]:
        assert check([siaya.drawn], *records).stdout == printed


run_tests(globals())
