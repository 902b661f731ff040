#!/usr/bin/env python3
"""A lottery from before there was a search keeps its draw, passes the audit and can be searched.

support/method-3 has the data that the last such build wrote, and the records that its audit took
before closing and after the draw. That build was changed only to make the service's secret "a", so
that the seed is the hash of "ab". Don't make these files again with a later build.
"""
from urllib.parse import quote

from support.service import Service
from support.stored import expect_confirmed, restore

locked, drawn = restore(method=3)
assert [locked["stage"], drawn["stage"]] == ["awaiting_secret", "closed"]
path = f"/lotteries/{drawn['id']}"

with Service(officer_name="bo") as service:
    expect_confirmed(locked)
    published = expect_confirmed(drawn)
    assert published["draws"] == drawn["draws"]

    waves, chances = [1, 1, 2, 1, 2, 2], [0.55, 0.55, 0.45, 0.55, 0.4, 0.5]
    listed = {village["code"]: {**village, "wave": wave, "chance_first": chance}
              for village, wave, chance in zip(drawn["villages"]["siaya"], waves, chances)}
    assert published["villages"]["siaya"] == list(listed.values())
    for text, codes in [
        ("", "a1 b1 c1 d1 e1 kogelo-2"),
        ("kogelo", "b1 e1 kogelo-2"),
        ("KoGeLo", "b1 e1 kogelo-2"),
        ("bar olengo", "c1 kogelo-2"),
        ("ng'", "a1 b1"),
        ("C1", "c1"),
    ]:
        found = service.call("GET", f"{path}/counties/siaya/villages?q={quote(text)}")
        searched = {"names_searched": True} if text else {}
        assert found == {"items": [listed[code] for code in codes.split()], **searched}, (text, found)
