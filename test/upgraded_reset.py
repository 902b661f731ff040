#!/usr/bin/env python3
"""A coordinator whom an earlier build stored can be reset. Unlike a scene, this uses real hashes."""
import os
import subprocess

from support.service import PASSWORD, Service
from support.stored import restore

NEW_PASSWORD = "a newer long phrase"

restore(method=3)

# A scene can't pass a password that isn't UTF-8, with which nobody could log in.
garbled = {"COORDINATOR_RESET": "1", "COORDINATOR_NAME": "wanjiru", "COORDINATOR_PASSWORD": b"a long phr\xe4se"}
ended = subprocess.run([os.environ["PROGRAM"]], env={**os.environ, **garbled}, capture_output=True, timeout=30)
assert ended.returncode == 2 and b"isn't UTF-8" in ended.stderr, ended

with Service(officer_name="bo") as service:
    lotteries = service.call("GET", "/lotteries")
    officers = f"/lotteries/{lotteries['items'][0]['id']}/counties/siaya/officers"
    for settings in [{"COORDINATOR_RESET": "1", "COORDINATOR_PASSWORD": NEW_PASSWORD}, {}]:
        service.kill()
        service.start(**settings)
        service.call("GET", officers, token=service.coordinator, refusal=401)
        service.call("POST", "/login", {"name": "wanjiru", "password": PASSWORD}, refusal=401)

        token = service.call("POST", "/login", {"name": "wanjiru", "password": NEW_PASSWORD})["token"]
        service.call("GET", officers, token=token)
        assert service.call("GET", "/lotteries") == lotteries
