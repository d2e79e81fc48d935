#!/usr/bin/env python3
"""Fills a hunt to its limits on the built server, and sends it each kind of request.

PROGRAM is the server, and PORT is a free port. Run this in an empty folder.
"""
import http.client
import json
import os
import subprocess
import time
from concurrent.futures import ThreadPoolExecutor

PEOPLE, PUZZLES, TEAM = 1000, 500, 20
SECRETS = [f"{n:064}" for n in range(2000)]

# Everyone knows all that they can while still being fresh for every puzzle, and any test spoils
# every other. So no count of fresh solvers can stop early.
OWN, KNOWN = SECRETS[:20], SECRETS[20:]
HINTS = [{"text": "h" * 2000, "reveals": KNOWN[n * 10:][:10]} for n in range(20)]

slowest = {}


def start():
    server = subprocess.Popen(
        [os.environ["PROGRAM"]], stdout=subprocess.PIPE, stderr=open("server.log", "a")
    )
    assert server.stdout.readline(), "the server didn't start"
    return server


def call(step, token, method, path, body=None, status=200, key=None):
    connection = http.client.HTTPConnection("127.0.0.1", int(os.environ["PORT"]), timeout=120)
    headers = {"Content-Type": "application/json"}
    if token:
        headers["Authorization"] = f"Bearer {token}"
    if key:
        headers["Idempotency-Key"] = key
    began = time.monotonic()
    connection.request(method, path, body and json.dumps(body), headers)
    response = connection.getresponse()
    text = response.read()
    connection.close()
    slowest[step] = max(slowest.get(step, 0), time.monotonic() - began)
    assert response.status == status, f"{step}: {response.status} {text[:200]}"
    return json.loads(text) if text else None


def sign_up(names):
    def join(name):
        login = {"name": name, "password": "a long password"}
        return call("sign up", None, "POST", "/join", login)["token"]

    with ThreadPoolExecutor(4) as pool:
        return list(pool.map(join, names))


def fill(editor, hunt, volunteers):
    call("list secrets", editor, "POST", f"{hunt}/secrets", {"secrets": SECRETS}, 204)
    call("list secrets", editor, "POST", f"{hunt}/secrets", {"secrets": ["one more"]}, 409)
    for name in volunteers:
        call("enroll", editor, "POST", f"{hunt}/people", {"name": name, "role": "volunteer"})
        call("leak", editor, "POST", f"{hunt}/leaks", {"name": name, "secrets": KNOWN})
    call("enroll", editor, "POST", f"{hunt}/people", {"name": "extra", "role": "volunteer"}, 409)

    puzzle = {
        "title": "t" * 120,
        "content": "c" * 20_000,
        "relies_on": OWN,
        "reveals": SECRETS,
        "hints": HINTS,
        "reserve": PEOPLE,
        "tests_per_revision": 100,
        "expected_revisions": 50,
    }
    for _ in range(PUZZLES):
        call("add a puzzle", editor, "POST", f"{hunt}/puzzles", puzzle, 201)
    call("add a puzzle", editor, "POST", f"{hunt}/puzzles", puzzle, 409)


def form_team(hunt, team):
    captain = team[0]
    formed = call("form a team", captain, "POST", f"{hunt}/me/team", status=201)
    for token in team[1:]:
        call("join a team", token, "PUT", f"{hunt}/me/team", {"id": formed["id"]})
    return captain


def check_teams(editor, hunt, teams, fresh_teams):
    for listing in ["supply", "warnings"]:
        rows = call(listing, editor, "GET", f"{hunt}/{listing}")["items"]
        assert [row["fresh_teams"] for row in rows] == [fresh_teams] * PUZZLES
    listed = call("teams", editor, "GET", f"{hunt}/puzzles/{rows[0]['puzzle']}/teams")["items"]
    assert len(listed) == teams and sum(len(team["members"]) for team in listed) == PEOPLE - 1
    assert sum(not team["spoiled"] for team in listed) == fresh_teams


def get_consent(editor, hunt, captain, shortfalls=PUZZLES):
    call("ask consent", captain, "POST", f"{hunt}/tests", status=202)
    [consent] = call("list consents", editor, "GET", f"{hunt}/consents")["items"]
    assert len(consent["shortfalls"]) == shortfalls
    call("grant", editor, "PUT", f"{hunt}/consents/{consent['id']}", {"decision": "grant"}, 204)
    return consent


def begin_test(editor, hunt, captain):
    get_consent(editor, hunt, captain)
    return f"{hunt}/tests/" + call("claim", captain, "POST", f"{hunt}/tests", status=201)["id"]


def outdate_grants(editor, hunt, captain):
    revision = {"content": "c" * 20_000, "relies_on": OWN, "reveals": SECRETS, "hints": HINTS}
    for step, method, path, body, status in [
        ("revise", "POST", "/revisions", revision, 201),
        ("raise a reserve", "PATCH", "", {"reserve": PEOPLE}, 200),
    ]:
        short = get_consent(editor, hunt, captain)["shortfalls"][-1]["puzzle"]
        puzzle = f"{hunt}/puzzles/{short}"
        call("lower a reserve", editor, "PATCH", puzzle, {"reserve": PEOPLE - 1})
        call(step, editor, method, puzzle + path, body, status)
        assert not call("list consents", editor, "GET", f"{hunt}/consents?status=granted")["items"]


def replan_the_tested_puzzle(editor, hunt, captain):
    for plan in [{"min_solvers": 2}, {"max_solvers": TEAM - 1}]:
        puzzle = f"{hunt}/puzzles/{get_consent(editor, hunt, captain)['puzzle']}"
        call("change a range", editor, "PATCH", puzzle, plan)
        assert not call("list consents", editor, "GET", f"{hunt}/consents?status=granted")["items"]
        call("change a range", editor, "PATCH", puzzle, {"min_solvers": 1, "max_solvers": TEAM})


def spoil_a_test(editor, hunt, captain, teammate):
    test = begin_test(editor, hunt, captain)
    call("leak", editor, "POST", f"{hunt}/leaks", {"name": teammate, "secrets": SECRETS})
    assert call("show a test", captain, "GET", test)["status"] == "abandoned"


def take_back_leaks(editor, hunt, name, shown):
    everything = {"name": name, "secrets": SECRETS}
    call("leak", editor, "POST", f"{hunt}/leaks", everything)
    person = call("retract a leak", editor, "POST", f"{hunt}/leaks/retract", everything)
    assert sorted(person["seen"]) == shown


def retry_a_leak(editor, hunt, name, token):
    leak = [token, "POST", f"{hunt}/leaks", {"name": name, "secrets": SECRETS}]
    call("enroll", editor, "POST", f"{hunt}/people", {"name": name, "role": "editor"})
    first = call("leak", *leak, key="leak")
    assert call("retry", *leak, key="leak") == first
    call("enroll", editor, "POST", f"{hunt}/people", {"name": name, "role": "removed"})
    assert call("retry", *leak, 409, key="leak")["error"] == "already_done"


def take_a_test(editor, hunt, captain):
    test = begin_test(editor, hunt, captain)
    for number in range(1, 21):
        call("take a hint", captain, "PUT", f"{test}/hints/{number}")
    report = {"minutes": 100_000, "solved": True, "feedback": "f" * 10_000}
    call("report", captain, "POST", f"{test}/report", report)


server = start()
try:
    # The server lets one address make 600 accounts at a time, so they're made in two runs of it.
    names = [f"person{n}" for n in range(PEOPLE)]
    tokens = sign_up(names[:500])
    server.terminate()
    server.wait()
    server = start()
    tokens += sign_up(names[500:] + ["extra"])

    editor = tokens[0]
    hunt = "/hunts/" + call("found", editor, "POST", "/hunts", {"name": "Large"}, 201)["id"]
    fill(editor, hunt, names[1:])
    check_teams(editor, hunt, PEOPLE - 1, PEOPLE - 1)

    # Someone alone is of the minimum size, so the puzzle isn't among its own shortfalls.
    get_consent(editor, hunt, tokens[PEOPLE - 1], PUZZLES - 1)
    test = call("claim", tokens[PEOPLE - 1], "POST", f"{hunt}/tests", status=201)
    call("abandon", editor, "POST", f"{hunt}/tests/{test['id']}/abandon")

    volunteers = tokens[1:PEOPLE]
    captains = [form_team(hunt, volunteers[at : at + TEAM]) for at in range(0, PEOPLE - 1, TEAM)]
    first, second = captains[:2]
    replan_the_tested_puzzle(editor, hunt, first)
    outdate_grants(editor, hunt, first)
    take_a_test(editor, hunt, first)
    spoil_a_test(editor, hunt, second, names[2 * TEAM])

    server.kill()
    server.wait()
    server = start()
    take_back_leaks(editor, hunt, names[1], shown=SECRETS)
    take_back_leaks(editor, hunt, names[3 * TEAM], shown=[])
    for listing in ["people?limit=200", "secrets", "puzzles", "tests?limit=200", "supply"]:
        assert call(listing, editor, "GET", f"{hunt}/{listing}")["items"]
    warnings = call("warnings", editor, "GET", f"{hunt}/warnings")["items"]
    assert [warning["fresh_solvers"] for warning in warnings] == [PEOPLE - 2 - 2 * TEAM] * PUZZLES
    check_teams(editor, hunt, len(captains), len(captains) - 3)
    retry_a_leak(editor, hunt, names[-1], tokens[PEOPLE - 1])
finally:
    server.kill()
    server.wait()
    for step, seconds in slowest.items():
        print(f"{seconds * 1000:6.0f} ms  {step}")
