#!/usr/bin/env python3
"""Runs the built server on the largest requests that it allows, and two copies on uploads that race."""
import random
from concurrent.futures import ThreadPoolExecutor

from service import PORT, ask, running

MAX_CALLS = 10_000
PORTS = [PORT, PORT + 1]


def call(number, parent, start_us, end_us, team=None):
    """A call with the longest names, and its own team unless one is given."""
    name = f"{number:0200}"
    return {
        "id": name,
        "parent_id": None if parent is None else f"{parent:0200}",
        "team": team or name,
        "operation": name,
        "start_us": start_us,
        "end_us": end_us,
    }


def nested(count):
    return [call(n, n - 1 if n else None, n, 2 * count - n) for n in range(count)]


def in_a_row(count):
    children = [call(n, 0, 2 * n - 1, 2 * n, "cdn") for n in range(1, count)]
    return [call(0, None, 0, 2 * count, "cdn")] + children


def check_chain(request_id, count):
    found = ask(f"/requests/{request_id}")
    chain = found["chain"]
    assert found["duration_us"] == 2 * count and len(chain) == 2 * count - 1
    starts, ends = [piece["start_us"] for piece in chain], [piece["end_us"] for piece in chain]
    assert starts + [2 * count] == [0] + ends


def try_largest_requests():
    for request_id, calls in [("deep", nested(MAX_CALLS)), ("wide", in_a_row(MAX_CALLS))]:
        path = f"/requests/{request_id}/calls"
        last = calls.pop()
        random.shuffle(calls)
        assert ask(path, {"calls": calls})["status"] == "complete"
        assert ask(path, {"calls": calls + [last]})["added"] == 1
        assert ask(path, {"calls": [call(MAX_CALLS, 0, 0, 1)]}, 409)["code"] == "too_many_calls"
        check_chain(request_id, MAX_CALLS)


def try_racing_uploads():
    """Each server queues its own uploads, so it takes two to test the database's lock."""
    calls = nested(200)
    random.shuffle(calls)
    with ThreadPoolExecutor(8) as pool:
        sent = [
            pool.submit(ask, "/requests/raced/calls", {"calls": [one]}, port=port)
            for one in calls
            for port in PORTS
        ]
    receipts = [each.result() for each in sent]
    counts = [receipt["call_count"] for receipt in receipts if receipt["added"]]
    assert sorted(counts) == list(range(1, 201))
    assert sum(receipt["added"] for receipt in receipts) == 200
    check_chain("raced", 200)


def check_reports():
    ranking = ask("/teams")
    assert ranking["requests"] == 3 and ranking["wait_us"] == 4 * MAX_CALLS + 400
    assert sum(team["delay_us"] for team in ranking["teams"]) == ranking["wait_us"]
    assert len(ask("/teams/cdn")["operations"]) == MAX_CALLS
    assert len(ask("/teams?slowest=1")["teams"]) == MAX_CALLS + 1
    assert [item["delay_us"] for item in ask("/delays?team=cdn")["items"]] == [2 * MAX_CALLS]

    longest = f"/delays?team={1:0200}&operation={1:0200}&limit=1"
    assert ask(f"{longest}&after={ask(longest)['next']}")["items"][0]["id"] == "deep"

    release = ask("/releases", {"name": "first", "released_at": "1970-01-01T00:00:00Z"}, 201)
    assert len(ask(f"/releases/{release['id']}/teams")["teams"]) == MAX_CALLS + 1
    assert len(ask(f"/releases/{release['id']}/teams/cdn")["operations"]) == MAX_CALLS


def try_longest_ranking():
    """The team has MAX_CALLS operations already, which is half of what a ranking may list."""
    calls = in_a_row(MAX_CALLS)
    for each in calls:
        each["operation"] = "x" + each["operation"][1:]
    ask("/requests/renamed/calls", {"calls": calls})
    paths = ["/teams/cdn", "/releases/1/teams/cdn"]
    for path in paths:
        assert len(ask(path)["operations"]) == 20_000

    ask("/requests/extra/calls", {"calls": [call(MAX_CALLS, None, 0, 1, "cdn")]})
    for path in paths:
        assert ask(path, status=422)["code"] == "window_too_large"


def try_crowded_request():
    """Each child ends 1 µs after the next starts, so thousands are within 10 ms of every moment."""
    children = [call(n, 0, 3 * n - 3, 3 * n + 1) for n in range(1, MAX_CALLS)]
    root = call(0, None, 0, 3 * MAX_CALLS - 3)
    assert ask("/requests/crowded/calls", {"calls": [root] + children})["status"] == "complete"
    chain = ask("/requests/crowded")["chain"]
    assert [(piece["call_id"], piece["end_us"]) for piece in chain] == [
        (child["id"], child["end_us"] - 1) for child in children
    ]


def try_most_teams():
    """There are MAX_CALLS + 1 teams already, so these make one more than a ranking may list."""
    calls = nested(MAX_CALLS)
    for each in calls:
        each["team"] = "x" + each["team"][1:]
    ask("/requests/teams/calls", {"calls": calls})
    assert ask("/teams", status=422)["code"] == "window_too_large"

    ask("/renames", {"from": calls[0]["team"], "to": calls[1]["team"]})
    assert len(ask("/teams")["teams"]) == 20_000
    check_chain("teams", MAX_CALLS)
    assert ask("/requests/teams")["chain"][0]["team"] == calls[1]["team"]

    calls[0]["team"] = calls[1]["team"]
    assert ask("/requests/teams/calls", {"calls": calls})["added"] == 0
    calls[0]["team"] = calls[2]["team"]
    assert ask("/requests/teams/calls", {"calls": calls}, 409)["code"] == "call_differs"


def try_racing_renames():
    """Two servers rename two teams to each other. Both succeed, in either order, and one is left."""
    pairs = [(f"{n:0200}", f"{n + 1:0200}") for n in range(100, 200, 2)]
    with ThreadPoolExecutor(2) as pool:
        for a, b in pairs:
            bodies = [{"from": a, "to": b}, {"from": b, "to": a}]
            list(pool.map(lambda body, port: ask("/renames", body, port=port), bodies, PORTS))

    names = {team["name"] for team in ask("/teams")["teams"]}
    assert all((a in names) != (b in names) for a, b in pairs)


random.seed(1)
with running(PORTS[0]), running(PORTS[1]):
    try_largest_requests()
    try_racing_uploads()
    check_reports()
    try_longest_ranking()
    try_crowded_request()
    try_most_teams()
    try_racing_renames()
