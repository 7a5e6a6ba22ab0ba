#!/usr/bin/env python3
"""Runs the built server from sign-up to a pipeline's plan, on the largest manifests that it takes.

It starts in an empty folder, with the program's path in PROGRAM, and its port in PORT and URL.
"""
import contextlib
import itertools
import json
import os
import random
import re
import subprocess
import time
import urllib.error
import urllib.parse
import urllib.request
from concurrent.futures import ThreadPoolExecutor

URL = os.environ["URL"].rstrip("/")
MAX_DRIVERS, MAX_CONFLICTS, MAX_BODY = 10_000, 50_000, 1_150_000
MAX_GROUP = 100
MAX_WITHOUT = 20
MAX_TEAMS = 50
MAX_PAGE = 200
PASSWORD = "a long password"

# The longest names, the densest conflicts, and the most drivers and conflicts together.
LARGEST_SHAPES = [(2_480, 200, 1), (250, 19, 200), (MAX_DRIVERS, 7, 5)]


@contextlib.contextmanager
def running_server(**settings):
    """Starts the server, and kills it at the end of the block, as a crash would."""
    settings |= {"SMTP": "log", "MAIL_FROM": "planner@example.com", "PUBLIC_URL": URL}
    with open("log", "a") as log:
        server = subprocess.Popen(
            [os.environ["PROGRAM"]], env=os.environ | settings, stdout=subprocess.PIPE, stderr=log
        )
    try:
        assert server.stdout.readline().startswith(b"ready"), "the server didn't start"
        yield server
    finally:
        server.kill()
        server.wait()


def encode(value):
    return json.dumps(value, separators=(",", ":")).encode()


def call(expected_status, method, path, body=None, token=None):
    headers = {"content-type": "application/json"} if body else {}
    if token:
        headers["authorization"] = f"Bearer {token}"
    request = urllib.request.Request(URL + path, body and encode(body), headers, method=method)
    try:
        response = urllib.request.urlopen(request, timeout=60)
    except urllib.error.HTTPError as refusal:
        response = refusal
    reply = response.read()
    assert response.status == expected_status, (method, path, response.status, reply[:300])
    return json.loads(reply) if reply else None


def mailed_code(email):
    for _ in range(300):
        with open("log") as log:
            if link := re.search(rf'to "{email}".*?/choose-password#(\w+)"', log.read(), re.DOTALL):
                return link[1]
        time.sleep(0.1)
    raise AssertionError("no link was mailed")


def sign_up(name):
    """Returns the new account's token."""
    email = f"{name}@example.com"
    call(202, "POST", "/signup", {"email": email})
    call(204, "POST", "/password", {"code": mailed_code(email), "password": PASSWORD})
    return call(200, "POST", "/login", {"email": email, "password": PASSWORD})["token"]


def add_team(token):
    """Returns the new team's path."""
    return "/teams/" + call(201, "POST", "/teams", {"name": "Routers"}, token)["id"]


def random_manifest(count, name_size, conflicts_each):
    rng = random.Random(1)
    names = [f"{i:x}".rjust(name_size, "-") for i in range(count)]
    drivers = [
        {
            "name": name,
            "size": rng.randrange(100_000) if rng.randrange(100) else 10**15,
            "priority": rng.randrange(100),
            "conflicts": [names[at - back] for back in rng.sample(range(1, count), conflicts_each)],
        }
        for at, name in enumerate(names)
    ]
    return {"partition_size": count * 4_000 + 1, "block_size": 4096, "drivers": drivers}


def rounded_sizes(manifest):
    block = manifest["block_size"]
    return {driver["name"]: -(-driver["size"] // block) * block for driver in manifest["drivers"]}


def rivals_by_name(manifest):
    rivals = {driver["name"]: set(driver["conflicts"]) for driver in manifest["drivers"]}
    for driver in manifest["drivers"]:
        for other in driver["conflicts"]:
            rivals[other].add(driver["name"])
    return rivals


def groups_by_name(manifest):
    needs = {driver["name"]: set(driver.get("needs", [])) for driver in manifest["drivers"]}
    groups = {}
    for name in sorted(needs, key=lambda name: -len(needs[name])):
        group, waiting = {name}, [name]
        while waiting:
            for other in needs[waiting.pop()] - group:
                if other not in groups:
                    waiting.append(other)
                group |= groups.get(other, {other})
        groups[name] = group
    return groups


def check_plan(manifest, plan):
    """Checks the plan against the rules in SPEC.md."""
    partition = manifest["partition_size"]
    drivers = {driver["name"]: driver for driver in manifest["drivers"]}
    rounded, rivals = rounded_sizes(manifest), rivals_by_name(manifest)
    assert sorted(line["name"] for line in plan["chosen"] + plan["left_out"]) == sorted(drivers)
    chosen = {line["name"] for line in plan["chosen"]}
    used = sum(rounded[name] for name in chosen)
    assert used == plan["used"] <= partition
    assert not any(rivals[name] & chosen for name in chosen)
    for name in drivers.keys() - chosen:
        assert used + rounded[name] > partition or any(
            drivers[rival]["priority"] >= drivers[name]["priority"] for rival in rivals[name] & chosen
        )


def left_out(reason, explanation, **fields):
    return {"reason": reason, "explanation": explanation} | fields


def needs_phrase(size, own_size, if_more):
    phrase = "It needs 1 byte" if size == 1 else f"It needs {size:,} bytes"
    return phrase if size == own_size else f"{phrase} {if_more}"


def left_out_by_conflict(name, member, rival, bringer):
    """`member` is the one of the driver's group that has the conflict."""
    if member == name:
        subject, origin, fields = "It", "ranks ahead of it", {}
    else:
        subject, origin, fields = f"It needs {member}, which", "was chosen earlier", {"through": member}
    if bringer != rival:
        origin = f"{bringer} brought in"
    why = f"{subject} can't ship with {rival}, which {origin}."
    return left_out("conflict", why, conflicts_with=rival, **fields)


def check_turns(manifest, plan, without=frozenset()):
    """Plays each turn as README.md describes it, and compares whole lines. Returns the reasons."""
    partition = manifest["partition_size"]
    rounded, rivals = rounded_sizes(manifest), rivals_by_name(manifest)
    groups = groups_by_name(manifest)
    ranked = sorted(manifest["drivers"], key=lambda d: (-d["priority"], rounded[d["name"]], d["name"]))
    rank = {driver["name"]: at for at, driver in enumerate(ranked)}
    has_needs = any(driver.get("needs") for driver in ranked)
    earlier = "chosen before its turn" if has_needs else "that rank ahead of it"

    # Any chosen rival may be named, so the replay takes the plan's, and checks that it's one.
    named_rivals = {line["name"]: line.get("conflicts_with") for line in plan["left_out"]}
    turn_of, reasons, barred, room = {}, {}, set(), partition
    for driver in ranked:
        name, group = driver["name"], groups[driver["name"]]
        if name in turn_of:
            continue
        missing = [member for member in group if member not in turn_of]
        whole, rest = (sum(rounded[member] for member in part) for part in (group, missing))
        if name in without:
            reasons[name] = left_out("excluded", "This request asked to leave it out.")
        elif driver.get("only_if_needed"):  # A later turn may still bring it in.
            why = "It ships only if needed, and no chosen driver needs it."
            reasons[name] = left_out("not_needed", why)
        elif group & without:
            member = min(group & without, key=rank.get)
            why = f"It needs {member}, which this request asked to leave out."
            reasons[name] = left_out("needs_excluded", why, through=member)
        elif whole > partition:
            needs = needs_phrase(whole, rounded[name], "with its dependencies")
            reasons[name] = left_out("too_big", f"{needs}, and the whole partition has {partition:,}.")
        elif group & barred:
            member = name if name in barred else min(group & barred, key=rank.get)
            rival = named_rivals[name]
            assert rival in rivals[member] and rival in turn_of, (name, rival)
            reasons[name] = left_out_by_conflict(name, member, rival, turn_of[rival])
        elif rest > room:
            needs = needs_phrase(rest, rounded[name], "with what it would bring in")
            reasons[name] = left_out("outranked", f"{needs}, and the drivers {earlier} leave {room:,}.")
        else:
            turn_of |= dict.fromkeys(missing, name)
            barred.update(*(rivals[member] for member in missing))
            room -= rest

    expected = {"chosen": [], "left_out": []}
    for driver in ranked:
        name = driver["name"]
        line = {"name": name, "priority": driver["priority"], "rounded_size": rounded[name]}
        if name not in turn_of:
            expected["left_out"].append(line | reasons[name])
        elif turn_of[name] == name:
            expected["chosen"].append(line)
        else:
            expected["chosen"].append(line | {"needed_by": turn_of[name]})
    for part, lines in expected.items():
        for found, wanted in itertools.zip_longest(plan[part], lines):
            assert found == wanted, (found, wanted)
    assert (plan["used"], plan["free"]) == (partition - room, room)
    return {line["reason"] for line in plan["left_out"]}


def test_largest_plans():
    with running_server():
        token = sign_up("ann")
        team = add_team(token)
        new_key = {"label": "CI", "password": PASSWORD}
        key = call(201, "POST", f"{team}/keys", new_key, token)["key"]

        for shape in [(MAX_DRIVERS + 1, 4, 0), (MAX_CONFLICTS // 10 + 1, 4, 10)]:
            refusal = call(400, "PUT", f"{team}/manifest", random_manifest(*shape), token)
            assert refusal["field"] == "drivers"

        for shape in LARGEST_SHAPES:
            manifest = random_manifest(*shape)
            assert 0.9 * MAX_BODY < len(encode(manifest)) <= MAX_BODY, len(encode(manifest))
            call(200, "PUT", f"{team}/manifest", manifest, token)
            assert call(200, "GET", f"{team}/manifest", token=token) == manifest
            with ThreadPoolExecutor(8) as builds:
                plans = list(builds.map(lambda _: call(200, "GET", "/plan", token=key), range(8)))
            check_plan(manifest, plans[0])
            check_turns(manifest, plans[0])
            assert all(plan == plans[0] for plan in plans)

    # The manifest and the key are really on the disk.
    with running_server() as server:
        assert call(200, "GET", "/plan", token=key) == plans[0]

        server.terminate()
        assert server.wait(30) == 0, "the server didn't stop cleanly"


def short_names():
    """Yields names that take as little JSON as they can."""
    letters = [chr(code) for code in range(32, 127) if chr(code) not in '"\\']
    for size in itertools.count(1):
        yield from map("".join, itertools.product(letters, repeat=size))


def new_driver(name, priority=0, size=1, conflicts=(), **more):
    return {"name": name, "size": size, "priority": priority, "conflicts": list(conflicts)} | more


def kernel_drivers():
    """6,000 drivers in groups of up to 40, of which some are libraries and some conflict."""
    rng, drivers = random.Random(1), []
    for family in range(150):
        names = [f"family{family}_{i}" for i in range(40)]
        for at, name in enumerate(names):
            needs = names[:at][-1:] + rng.sample(names[:at], min(at, 4))
            rivals = [f"family{(family + 1) % 150}_{rng.randrange(40)}"] * (rng.random() < 0.05)
            more = {"needs": needs, "only_if_needed": rng.random() < 0.2}
            drivers.append(new_driver(name, rng.randrange(100), rng.randrange(40), rivals, **more))
    rng.shuffle(drivers)
    return drivers


def shared_core(core_needs, core_conflicts):
    """The most drivers, nearly all of which need a circle of 99, so that each group is full."""
    names = list(itertools.islice(short_names(), MAX_DRIVERS))
    core, rivals, users = names[: MAX_GROUP - 1], names[MAX_GROUP - 1 : 600], names[600:]
    drivers = [new_driver(name, 1, needs=[core[0]]) for name in users]
    drivers += [new_driver(name) for name in rivals]
    for at, name in enumerate(core):
        others = core[at + 1 :] + core[:at]
        needs = list(itertools.islice(itertools.cycle(others), core_needs))
        drivers.append(new_driver(name, conflicts=rivals[:core_conflicts], needs=needs))
    return drivers


def barred_core():
    """Each turn is lost to the last of the conflicts that one needed driver declares."""
    drivers = shared_core(1, 0)
    rival, other = drivers[-MAX_GROUP], drivers[-MAX_GROUP - 1]
    rival["priority"] = 2
    drivers[-1]["conflicts"] = [other["name"]] * (MAX_CONFLICTS - 1) + [rival["name"]]
    return drivers


def longest_explanations():
    """Each explanation has three of the longest names, whose JSON is six times their size."""
    needed, rival, bringer = (letter.rjust(200, "\x01") for letter in "abc")
    names = itertools.islice(short_names(), MAX_DRIVERS - 4)
    return [new_driver(name, needs=["core"]) for name in names] + [
        new_driver("core", needs=[needed]),
        new_driver(needed, conflicts=[rival]),
        new_driver(rival),
        new_driver(bringer, 1, needs=[rival]),
    ]


def within(seconds, *request, **options):
    began = time.monotonic()
    reply = call(*request, **options)
    took = time.monotonic() - began
    assert took < seconds, (request[:3], took)
    return reply


def test_largest_groups():
    with running_server(DATA="groups"):
        token = sign_up("cy")
        team = add_team(token)
        all_reasons = {"not_needed", "too_big", "conflict", "outranked"}
        for seconds, partition, drivers, reasons in [
            (1, 40_000, kernel_drivers(), all_reasons - {"too_big"}),
            (1, 800, kernel_drivers(), all_reasons - {"conflict"}),
            (5, 5_000, shared_core(410, 0), {"outranked"}),
            (5, 99, shared_core(1, 501), {"too_big", "conflict"}),
            (5, 10_000, shared_core(200, 501), {"conflict"}),
            (5, 10_000, barred_core(), {"conflict"}),
            (5, 10_000, longest_explanations(), {"conflict"}),
        ]:
            manifest = {"partition_size": partition, "block_size": 1, "drivers": drivers}
            within(seconds, 200, "PUT", f"{team}/manifest", manifest, token)
            assert call(200, "GET", f"{team}/manifest", token=token) == manifest
            plan = within(seconds, 200, "GET", f"{team}/plan", token=token)
            assert check_turns(manifest, plan) >= reasons

        # In one great circle, with the most needs, every group has every driver.
        names = list(itertools.islice(short_names(), MAX_DRIVERS))
        manifest["drivers"] = [
            new_driver(name, needs=[names[at - back] for back in range(1, 6)])
            for at, name in enumerate(names)
        ]
        refusal = within(5, 400, "PUT", f"{team}/manifest", manifest, token)
        assert refusal["field"] == "drivers[0].needs"


def lengthen_names(drivers, names):
    """Gives those drivers names that take the most room in a URL. Returns the new names."""
    longest = {name: ("&" * at).ljust(200, "+") for at, name in enumerate(names)}
    for driver in drivers:
        driver["name"] = longest.get(driver["name"], driver["name"])
        for field in driver.keys() & {"conflicts", "needs"}:
            driver[field] = [longest.get(name, name) for name in driver[field]]
    return set(longest.values())


def test_largest_exclusions():
    with running_server(DATA="exclusions"):
        token = sign_up("di")
        team = add_team(token)
        key = call(201, "POST", f"{team}/keys", {"label": "CI", "password": PASSWORD}, token)["key"]
        for seconds, partition, drivers, reasons in [
            (1, 40_000, kernel_drivers(), {"not_needed", "needs_excluded", "conflict", "outranked"}),
            (1, 40_000, random_manifest(MAX_DRIVERS, 7, 4)["drivers"], {"too_big", "outranked"}),
            (5, 5_000, shared_core(1, 0), {"needs_excluded"}),
        ]:
            # The last in the list take the longest to find.
            without = lengthen_names(drivers, [driver["name"] for driver in drivers[-MAX_WITHOUT:]])
            manifest = {"partition_size": partition, "block_size": 1, "drivers": drivers}
            call(200, "PUT", f"{team}/manifest", manifest, token)

            query = urllib.parse.urlencode({"without": sorted(without)}, doseq=True)
            plan = within(seconds, 200, "GET", f"/plan?{query}", token=key)
            assert check_turns(manifest, plan, without) >= reasons | {"excluded"}
            assert within(seconds, 200, "GET", f"{team}/plan?{query}", token=token) == plan

        # A request's headers have room for about this many parameters, and the last still counts.
        for path, sender in [("/plan", key), (f"{team}/plan", token)]:
            refusal = within(1, 400, "GET", f"{path}?{'without&' * 4_000}x", token=sender)
            assert refusal["message"] == "without: is the only parameter"
            assert within(5, 200, "GET", f"{path}?{'&' * 19_000}{query}", token=sender) == plan


def test_longest_list_of_teams():
    with running_server(DATA="teams"):
        token, owners = sign_up("fay"), {}
        for name in (f"owner{at}-".ljust(64, "x") for at in range(MAX_PAGE // MAX_TEAMS)):
            owner = sign_up(name)
            for team in (add_team(owner) for _ in range(MAX_TEAMS)):
                call(204, "POST", f"{team}/engineers", {"email": "fay@example.com"}, owner)
                owners[team] = f"{name}@example.com"

        page = within(1, 200, "GET", f"/teams?limit={MAX_PAGE}", token=token)
        assert {f"/teams/{team['id']}": team["owner"] for team in page["teams"]} == owners


def test_room_for_others():
    """Accounts that save more JSON than the server has memory still leave room for the next."""
    small = {"DATA": "small", "STET_MEMORY": "128M"}
    with running_server(**small):
        saved, saved_bytes = [], 0
        for at, shape in enumerate(LARGEST_SHAPES):
            token, manifest = sign_up(f"eve{at}"), random_manifest(*shape)
            teams = [add_team(token) for _ in range(MAX_TEAMS)]
            for team in teams:
                call(200, "PUT", f"{team}/manifest", manifest, token)
            saved.append((token, teams[0], manifest))
            saved_bytes += MAX_TEAMS * len(encode(manifest))
        assert saved_bytes > 128 << 20

    # It starts again in that much memory too.
    with running_server(**small):
        for token, team, manifest in saved:
            check_plan(manifest, call(200, "GET", f"{team}/plan", token=token))

        token = sign_up("bo")
        call(200, "PUT", f"{add_team(token)}/manifest", manifest, token)


test_largest_plans()
test_largest_groups()
test_largest_exclusions()
test_longest_list_of_teams()
test_room_for_others()
