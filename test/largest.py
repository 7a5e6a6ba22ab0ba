#!/usr/bin/env python3
"""Runs the built server from sign-up to a pipeline's plan, on the largest manifests that it takes.

It starts in an empty folder, with the program's path in PROGRAM, and its port in PORT and URL.
"""
import json
import os
import random
import re
import subprocess
import time
import urllib.error
import urllib.request
from concurrent.futures import ThreadPoolExecutor

URL = os.environ["URL"].rstrip("/")
MAX_DRIVERS, MAX_CONFLICTS, MAX_BODY = 10_000, 50_000, 1_150_000
MAX_TEAMS = 50
PASSWORD = "a long password"

# The longest names, the densest conflicts, and the most drivers and conflicts together.
LARGEST_SHAPES = [(2_480, 200, 1), (250, 19, 200), (MAX_DRIVERS, 7, 5)]


def start(**settings):
    settings |= {"SMTP": "log", "MAIL_FROM": "planner@example.com", "PUBLIC_URL": URL}
    with open("log", "a") as log:
        server = subprocess.Popen(
            [os.environ["PROGRAM"]], env=os.environ | settings, stdout=subprocess.PIPE, stderr=log
        )
    assert server.stdout.readline().startswith(b"ready"), "the server didn't start"
    return server


def encode(value):
    return json.dumps(value, separators=(",", ":")).encode()


def call(expected_status, method, path, body=None, token=None):
    headers = {"content-type": "application/json"} if body else {}
    if token:
        headers["authorization"] = f"Bearer {token}"
    request = urllib.request.Request(URL + path, body and encode(body), headers, method=method)
    try:
        response = urllib.request.urlopen(request, timeout=60)
    except urllib.error.HTTPError as refusal:
        response = refusal
    reply = response.read()
    assert response.status == expected_status, (method, path, response.status, reply[:300])
    return json.loads(reply) if reply else None


def mailed_code(email):
    for _ in range(300):
        with open("log") as log:
            if link := re.search(rf'to "{email}".*?/choose-password#(\w+)"', log.read(), re.DOTALL):
                return link[1]
        time.sleep(0.1)
    raise AssertionError("no link was mailed")


def sign_up(name):
    """Returns the new account's token."""
    email = f"{name}@example.com"
    call(202, "POST", "/signup", {"email": email})
    call(204, "POST", "/password", {"code": mailed_code(email), "password": PASSWORD})
    return call(200, "POST", "/login", {"email": email, "password": PASSWORD})["token"]


def add_team(token):
    """Returns the new team's path."""
    return "/teams/" + call(201, "POST", "/teams", {"name": "Routers"}, token)["id"]


def random_manifest(count, name_size, conflicts_each):
    rng = random.Random(1)
    names = [f"{i:x}".rjust(name_size, "-") for i in range(count)]
    drivers = [
        {
            "name": name,
            "size": rng.randrange(100_000) if rng.randrange(100) else 10**15,
            "priority": rng.randrange(100),
            "conflicts": [names[at - back] for back in rng.sample(range(1, count), conflicts_each)],
        }
        for at, name in enumerate(names)
    ]
    return {"partition_size": count * 4_000 + 1, "block_size": 4096, "drivers": drivers}


def rounded_sizes(manifest):
    block = manifest["block_size"]
    return {driver["name"]: -(-driver["size"] // block) * block for driver in manifest["drivers"]}


def rivals_by_name(manifest):
    rivals = {driver["name"]: set(driver["conflicts"]) for driver in manifest["drivers"]}
    for driver in manifest["drivers"]:
        for other in driver["conflicts"]:
            rivals[other].add(driver["name"])
    return rivals


def check_plan(manifest, plan):
    """Checks the plan against the rules in SPEC.md."""
    partition = manifest["partition_size"]
    drivers = {driver["name"]: driver for driver in manifest["drivers"]}
    rounded, rivals = rounded_sizes(manifest), rivals_by_name(manifest)
    assert sorted(line["name"] for line in plan["chosen"] + plan["left_out"]) == sorted(drivers)
    chosen = {line["name"] for line in plan["chosen"]}
    used = sum(rounded[name] for name in chosen)
    assert used == plan["used"] <= partition
    assert not any(rivals[name] & chosen for name in chosen)
    for name in drivers.keys() - chosen:
        assert used + rounded[name] > partition or any(
            drivers[rival]["priority"] >= drivers[name]["priority"] for rival in rivals[name] & chosen
        )


def check_reasons(manifest, plan):
    """Checks the order of the plan's lists, and each reason, against README.md."""
    partition = manifest["partition_size"]
    rounded, rivals = rounded_sizes(manifest), rivals_by_name(manifest)
    chosen, left_out = iter(plan["chosen"]), iter(plan["left_out"])
    ahead, room = set(), partition

    def rank(driver):
        return -driver["priority"], rounded[driver["name"]], driver["name"]

    for driver in sorted(manifest["drivers"], key=rank):
        name, size = driver["name"], rounded[driver["name"]]
        expected = {"name": name, "priority": driver["priority"], "rounded_size": size}
        if size <= room and not rivals[name] & ahead:
            assert next(chosen) == expected
            ahead.add(name)
            room -= size
            continue

        line = next(left_out)
        if size > partition:
            expected["reason"] = "too_big"
            why = f"It needs {size:,} bytes, and the whole partition has {partition:,}."
        elif rivals[name] & ahead:
            assert line["conflicts_with"] in rivals[name] & ahead
            expected |= {"reason": "conflict", "conflicts_with": line["conflicts_with"]}
            why = f"It can't ship with {line['conflicts_with']}, which ranks ahead of it."
        else:
            expected["reason"] = "outranked"
            why = f"It needs {size:,} bytes, and the drivers that rank ahead of it leave {room:,}."
        assert line == expected | {"explanation": why}, line
    assert plan["free"] == room


def test_largest_plans():
    server = start()
    try:
        token = sign_up("ann")
        team = add_team(token)
        new_key = {"label": "CI", "password": PASSWORD}
        key = call(201, "POST", f"{team}/keys", new_key, token)["key"]

        for shape in [(MAX_DRIVERS + 1, 4, 0), (MAX_CONFLICTS // 10 + 1, 4, 10)]:
            refusal = call(400, "PUT", f"{team}/manifest", random_manifest(*shape), token)
            assert refusal["field"] == "drivers"

        for shape in LARGEST_SHAPES:
            manifest = random_manifest(*shape)
            assert 0.9 * MAX_BODY < len(encode(manifest)) <= MAX_BODY, len(encode(manifest))
            call(200, "PUT", f"{team}/manifest", manifest, token)
            assert call(200, "GET", f"{team}/manifest", token=token) == manifest
            with ThreadPoolExecutor(8) as builds:
                plans = list(builds.map(lambda _: call(200, "GET", "/plan", token=key), range(8)))
            check_plan(manifest, plans[0])
            check_reasons(manifest, plans[0])
            assert all(plan == plans[0] for plan in plans)

        # The manifest and the key are really on the disk.
        server.kill()
        server.wait()
        server = start()
        assert call(200, "GET", "/plan", token=key) == plans[0]

        server.terminate()
        assert server.wait(30) == 0, "the server didn't stop cleanly"
    finally:
        server.kill()


def test_room_for_others():
    """Accounts that save more JSON than the server has memory still leave room for the next."""
    small = {"DATA": "small", "STET_MEMORY": "128M"}
    server = start(**small)
    try:
        saved, saved_bytes = [], 0
        for at, shape in enumerate(LARGEST_SHAPES):
            token, manifest = sign_up(f"eve{at}"), random_manifest(*shape)
            teams = [add_team(token) for _ in range(MAX_TEAMS)]
            for team in teams:
                call(200, "PUT", f"{team}/manifest", manifest, token)
            saved.append((token, teams[0], manifest))
            saved_bytes += MAX_TEAMS * len(encode(manifest))
        assert saved_bytes > 128 << 20

        # It starts again in that much memory too.
        server.kill()
        server.wait()
        server = start(**small)
        for token, team, manifest in saved:
            check_plan(manifest, call(200, "GET", f"{team}/plan", token=token))

        token = sign_up("bo")
        call(200, "PUT", f"{add_team(token)}/manifest", manifest, token)
    finally:
        server.kill()


test_largest_plans()
test_room_for_others()
