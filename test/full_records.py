#!/usr/bin/env python3
"""The audit exits with 0 only for a full record, and says what's wrong with any other."""
import json

from support.replay import check, record, run_lottery, with_counties
from support.service import Service

with Service() as service:
    lottery = run_lottery(service)
siaya = with_counties(lottery, "siaya")


def expect_not_full(taken, why, drawn):
    assert taken.status == 2, (taken.status, taken.stderr)
    assert [it for it in ["too early", "too late"] if it in taken.stderr] == [why], taken.stderr
    expect_swap_not_ruled_out(check([drawn], taken.stdout))


def expect_swap_not_ruled_out(checked):
    assert checked.status == 2 and "a swapped profile can't be ruled out" in checked.stderr, checked


def as_an_earlier_audit_saved(lottery_from, villages_from, draws_from):
    """It read the stage only once, at the start."""
    return json.dumps({**lottery_from["lottery"], "villages": villages_from["villages"], "draws": draws_from["draws"]})


def test_only_a_record_from_the_wait_is_full():
    early, full, late = [record([snapshot]) for snapshot in [siaya.open, siaya.locked, siaya.drawn]]
    assert (full.status, full.stderr) == (0, "")
    expect_not_full(early, "too early", siaya.drawn)
    expect_not_full(late, "too late", siaya.drawn)
    expect_swap_not_ruled_out(check([siaya.drawn]))
    assert check([siaya.drawn], full.stdout) == (0, "siaya: drawn, as published\n", "")
    assert check([siaya.drawn], early.stdout, full.stdout).status == 0


def test_a_lottery_that_closes_during_a_record_makes_it_too_late():
    # The requests are for the stage, two pages of seals, the draw and the stage again.
    for requests_in_time in [1, 3, 4]:
        expect_not_full(record([siaya.locked] * requests_in_time + [siaya.pending]), "too late", siaya.drawn)


def test_an_earlier_audits_record_is_full_unless_it_shows_a_closing():
    locked, pending, drawn = siaya.locked, siaya.pending, siaya.drawn
    assert check([drawn], as_an_earlier_audit_saved(locked, locked, locked)).status == 0
    expect_swap_not_ruled_out(check([drawn], as_an_earlier_audit_saved(locked, pending, pending)))
    expect_swap_not_ruled_out(check([drawn], as_an_earlier_audit_saved(locked, locked, drawn)))


test_only_a_record_from_the_wait_is_full()
test_a_lottery_that_closes_during_a_record_makes_it_too_late()
test_an_earlier_audits_record_is_full_unless_it_shows_a_closing()
