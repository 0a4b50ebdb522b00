#!/usr/bin/env python3
"""Asks the built server for each report on two busy hours, before and after Postgres has noticed them.

The argument is how many requests each hour has. They're written straight to the database.
"""
import json
import os
import shutil
import subprocess
import sys
import time
import urllib.request

TOKEN = "the-admin-token-for-this-script"
COUNT = int(sys.argv[1]) if sys.argv[1:] else 30_000
URL = f"http://127.0.0.1:{os.environ['PORT']}"
FIRST_HOUR = "from=2027-01-15T08:00:00Z&to=2027-01-15T09:00:00Z"


def ask(path, body=None):
    request = urllib.request.Request(
        URL + path,
        data=None if body is None else json.dumps(body).encode(),
        headers={"Authorization": f"Bearer {TOKEN}", "Content-Type": "application/json"},
    )
    began = time.monotonic()
    reply = json.load(urllib.request.urlopen(request, timeout=30))
    if (seconds := time.monotonic() - began) > 1:
        print(f"{path[:100]}: {seconds:.1f} s", flush=True)
    return reply


def wait_until_up():
    for _ in range(300):
        try:
            return urllib.request.urlopen(URL + "/healthz", timeout=5)
        except OSError:
            time.sleep(0.1)
    raise SystemExit("the server didn't start")


def run_sql(statements):
    subprocess.run(["psql", "-qXc", statements, os.environ["DATABASE_URL"]], check=True)


def store(count, start, spacing):
    """The player takes 10 ms of each request and cdn 60, and drm has the rest of `durations`."""
    for first in range(0, count, 20_000):
        run_sql(f"""
            with added as (
              insert into request
              select md5('{start}' || n), 'complete', timestamptz '{start}' + n * {spacing},
                70001 + n::bigint * 7919 % 900000
              from generate_series({first}, {min(first + 20_000, count) - 1}) n returning *)
            insert into blame
            select id, team, 'start', started_at, coalesce(fixed_us, duration_us - 70000), false
            from added,
              (values ('player', 10000), ('cdn', 60000), ('drm', null)) teams (team, fixed_us)
            """)


def durations():
    return sorted(70_001 + n * 7919 % 900_000 for n in range(COUNT))


def check_reports(option, cutoff_us):
    every = durations()
    counted = [each for each in every if each >= cutoff_us]
    drm_us = sum(counted) - 70_000 * len(counted)

    ranking = ask(f"/teams?{FIRST_HOUR}&{option}")
    assert ranking["requests"] == len(counted) and ranking["wait_us"] == sum(counted)
    assert ranking["p99_us"] == every[COUNT * 99 // 100 - 1]
    assert sum(team["delay_us"] for team in ranking["teams"]) == sum(counted)
    assert ask(f"/teams/drm?{FIRST_HOUR}&{option}")["share"]["delay_us"] == drm_us
    assert ask(f"/releases/1/teams?hours=1&{option}")["after"]["wait_us"] == sum(counted)
    assert ask(f"/releases/1/teams/drm?hours=1&{option}")["share"]["after"]["delay_us"] == drm_us

    path = f"/delays?team=drm&{FIRST_HOUR}&{option}"
    first = ask(path)
    items = first["items"] + ask(f"{path}&after={first['next']}")["items"]
    assert [item["delay_us"] + 70_000 for item in items] == counted[:-201:-1]


def check_each_option():
    check_reports("", 0)
    check_reports("slowest=100", 0)
    check_reports("slowest=1", durations()[-COUNT // 100])


if not shutil.which("psql"):
    with open(os.environ["SKIP_FILE"], "w") as reason:
        reason.write("it needs psql")
    sys.exit()

server = subprocess.Popen([os.environ["PROGRAM"]], env={**os.environ, "ADMIN_TOKEN": TOKEN})
try:
    wait_until_up()
    ask("/releases", {"name": "first", "released_at": "2027-01-15T09:00:00Z"})

    # After these quiet years, Postgres expects one row an hour at most until it looks again.
    for table in ["request", "blame"]:
        run_sql(f"alter table {table} set (autovacuum_enabled = false)")
    store(2000, "2024-01-01T00:00:00Z", "interval '1 day'")
    run_sql("analyze request, blame")

    for hour in ["08", "09"]:
        store(COUNT, f"2027-01-15T{hour}:00:00Z", f"interval '1 hour' / {COUNT}")
    check_each_option()

    print("with fresh statistics")
    run_sql("analyze request, blame")
    check_each_option()
finally:
    server.terminate()
    server.wait()
