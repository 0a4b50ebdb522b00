#!/usr/bin/env python3
"""Asks the built server for each report on two busy hours, before and after Postgres has noticed them,
and before and after a rename.

The argument is how many requests each hour has. They're written straight to the database.
"""
import os
import shutil
import subprocess
import sys

from service import ask, running

COUNT = int(sys.argv[1]) if sys.argv[1:] else 30_000
FIRST_HOUR = "from=2027-01-15T08:00:00Z&to=2027-01-15T09:00:00Z"


def run_sql(statements):
    subprocess.run(["psql", "-qXc", statements, os.environ["DATABASE_URL"]], check=True)


def store(count, start, spacing):
    """The player takes 10 ms of each request and cdn 60, and drm has the rest of `durations`."""
    for first in range(0, count, 20_000):
        run_sql(f"""
            with added as (
              insert into request
              select md5('{start}' || n), 'complete', timestamptz '{start}' + n * {spacing},
                70001 + n::bigint * 7919 % 900000
              from generate_series({first}, {min(first + 20_000, count) - 1}) n returning *),
            calls as (
              insert into call
              select id, team, nullif('player', team), team, 'start', start_us + from_us,
                start_us + coalesce(to_us, duration_us), false
              from (select *, extract(epoch from started_at) * 1000000 as start_us from added) timed,
                (values ('player', 0, null), ('cdn', 10000, 70000), ('drm', 70000, null))
                  teams (team, from_us, to_us))
            insert into blame
            select id, team, 'start', started_at, coalesce(fixed_us, duration_us - 70000), false
            from added,
              (values ('player', 10000), ('cdn', 60000), ('drm', null)) teams (team, fixed_us)
            """)


def durations():
    return sorted(70_001 + n * 7919 % 900_000 for n in range(COUNT))


def check_reports(team, others_us, option, cutoff_us):
    """The team has all but `others_us` of each request."""
    every = durations()
    counted = [each for each in every if each >= cutoff_us]
    team_us = sum(counted) - others_us * len(counted)

    ranking = ask(f"/teams?{FIRST_HOUR}&{option}")
    assert ranking["requests"] == len(counted) and ranking["wait_us"] == sum(counted)
    assert ranking["p99_us"] == every[COUNT * 99 // 100 - 1]
    assert sum(each["delay_us"] for each in ranking["teams"]) == sum(counted)
    assert (ranking["teams"][0]["name"], ranking["teams"][0]["delay_us"]) == (team, team_us)
    assert ask(f"/teams/{team}?{FIRST_HOUR}&{option}")["share"]["delay_us"] == team_us
    assert ask(f"/releases/1/teams?hours=1&{option}")["after"]["wait_us"] == sum(counted)
    assert ask(f"/releases/1/teams/{team}?hours=1&{option}")["share"]["after"]["delay_us"] == team_us

    path = f"/delays?team={team}&{FIRST_HOUR}&{option}"
    first = ask(path)
    items = first["items"] + ask(f"{path}&after={first['next']}")["items"]
    assert [item["delay_us"] + others_us for item in items] == counted[:-201:-1]


def check_each_option(team="drm", others_us=70_000):
    check_reports(team, others_us, "", 0)
    check_reports(team, others_us, "slowest=100", 0)
    check_reports(team, others_us, "slowest=1", durations()[-COUNT // 100])


def rename(old, new, status=200):
    ask("/renames", {"from": old, "to": new}, status)


if not shutil.which("psql"):
    with open(os.environ["SKIP_FILE"], "w") as reason:
        reason.write("it needs psql")
    sys.exit()

with running():
    ask("/releases", {"name": "first", "released_at": "2027-01-15T09:00:00Z"}, 201)

    # After these quiet years, Postgres expects one row an hour at most until it looks again.
    for table in ["request", "call", "blame"]:
        run_sql(f"alter table {table} set (autovacuum_enabled = false)")
    store(2000, "2024-01-01T00:00:00Z", "interval '1 day'")
    run_sql("analyze request, call, blame")

    for hour in ["08", "09"]:
        store(COUNT, f"2027-01-15T{hour}:00:00Z", f"interval '1 hour' / {COUNT}")
    check_each_option()
    rename("nobody", "licensing", 404)  # This has to look at every call.
    rename("drm", "licensing")
    check_each_option("licensing")
    rename("licensing", "drm")

    print("with fresh statistics")
    run_sql("analyze request, call, blame")
    check_each_option()
    rename("drm", "cdn")
    check_each_option("cdn", others_us=10_000)
