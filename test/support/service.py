"""Runs the built service for the scripts, which are given PROGRAM, PORT and URL."""
import http.client
import json
import os
import subprocess
import time
from datetime import datetime, timedelta, timezone
from hashlib import sha256

PASSWORD = "a long phrase"


class Service:
    def __init__(self, officer_name="ann"):
        self.officer_name = officer_name

    def __enter__(self):
        self.start()
        self.coordinator = self.call("POST", "/login", {"name": "wanjiru", "password": PASSWORD})["token"]
        self.officer = self.call("POST", "/join", {"name": self.officer_name, "password": PASSWORD})["token"]
        return self

    def __exit__(self, *_):
        self.kill()

    def start(self, **more):
        settings = {**os.environ, "COORDINATOR_NAME": "wanjiru", "COORDINATOR_PASSWORD": PASSWORD, **more}
        with open("service.log", "a") as log:
            self.process = subprocess.Popen([os.environ["PROGRAM"]], env=settings, stdout=subprocess.PIPE, stderr=log)
        assert self.process.stdout.readline(), open("service.log").read()

    def kill(self):
        self.process.kill()
        self.process.wait()

    def call(self, method, path, body=None, token=None, refusal=None):
        headers = {"content-type": "application/json"}
        if token:
            headers["authorization"] = f"Bearer {token}"
        connection = http.client.HTTPConnection("127.0.0.1", int(os.environ["PORT"]), timeout=60)
        connection.request(method, path, body and json.dumps(body), headers)
        reply = connection.getresponse()
        text = reply.read()
        connection.close()
        assert reply.status == refusal if refusal else reply.status < 300, (method, path, reply.status, text)
        return text and json.loads(text)

    def fill_lottery(self, plan, profiles_by_county, seconds_open):
        """Announces a lottery, whose secret is its title, and submits its profiles. Returns its path."""
        deadline = datetime.now(timezone.utc) + timedelta(seconds=seconds_open)
        announcement = {
            "plan": {**plan, "deadline": deadline.isoformat(), "audit_seconds": 1},
            "coordinator_commitment": sha256(plan["title"].encode()).hexdigest(),
        }
        path = "/lotteries/" + self.call("POST", "/lotteries", announcement, self.coordinator)["id"]
        for county, profiles in profiles_by_county.items():
            self.call("PUT", f"{path}/counties/{county}/officers/{self.officer_name}", token=self.coordinator)
            for number, profile in enumerate(profiles):
                self.call("PUT", f"{path}/counties/{county}/villages/{county}-{number}", profile, self.officer)
        return path

    def await_change(self, path, field, value, seconds=300):
        give_up = time.monotonic() + seconds
        while (reply := self.call("GET", path))[field] == value:
            assert time.monotonic() < give_up, f"{path} is still {value}"
            time.sleep(0.1)
        return reply

    def close_lottery(self, path, plan):
        locked = self.await_change(path, "stage", "open")
        closes_from = datetime.strptime(locked["closes_from"], "%Y-%m-%dT%H:%M:%S.%f%z")
        while datetime.now(timezone.utc) < closes_from:
            time.sleep(0.1)
        self.call("POST", f"{path}/close", {"coordinator_secret": plan["title"]}, self.coordinator)

    def await_draw(self, path, county):
        return self.await_change(f"{path}/counties/{county}/draw", "status", "pending")


def random_profile(rng, degrees):
    """A village somewhere in a square of this width, which straddles the equator."""
    households = rng.randint(40, 300)
    return {
        "name": rng.choice(["Ng'iya", "Gĩthũngũri", "Got Osimbo A/B"]),
        "latitude": round(rng.uniform(-degrees, degrees) / 2, 6),
        "longitude": round(34 + rng.uniform(0, degrees), 6),
        "households": households,
        "poor_households": int(households * rng.uniform(0.2, 0.7)),
        "phone_households": int(households * rng.uniform(0.4, 1)),
    }
