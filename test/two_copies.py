#!/usr/bin/env python3
"""Two copies of the built program share a database."""
import json
import os
import subprocess
import time
import urllib.error
import urllib.request
from concurrent.futures import ThreadPoolExecutor
from datetime import datetime, timezone

TOKEN = "the-token-for-this-script"
PORTS = [int(os.environ["PORT"]) + offset for offset in (0, 1)]
JOBS = 500


def call(port, path, body=None):
    request = urllib.request.Request(
        f"http://127.0.0.1:{port}{path}",
        data=None if body is None else json.dumps(body).encode(),
        headers={"Authorization": f"Bearer {TOKEN}", "Content-Type": "application/json"},
    )
    with urllib.request.urlopen(request, timeout=60) as reply:
        return json.load(reply)


def wait_until_up(port):
    for _ in range(600):
        try:
            return call(port, "/groups/1")
        except OSError:
            time.sleep(0.1)
    raise SystemExit("the server didn't start")


def add_group(parent_id, name):
    return call(PORTS[0], "/groups", {"parent_id": parent_id, "name": name, "shares": 1})["id"]


def race():
    """Each copy is sent every report."""
    science = add_group(1, "Science")
    physics = add_group(science, "Physics")
    owners = [science, physics, add_group(1, "Arts")]
    now = datetime.now(timezone.utc).isoformat()

    def finish(port, job):
        body = {"group_id": owners[job % 3], "processor_minutes": job, "finished_at": now}
        call(port, f"/jobs/{job}/finish", body)

    # Of every ten jobs, one runs twice before it finishes. Beside it, one more is left running in its
    # second run, and one more is left waiting.
    def report(port, job):
        if job % 10 < 3:
            name = [job, f"running-{job}", f"waiting-{job}"][job % 10]
            figures = {"processors": 2, "time_limit_minutes": job + 1}
            try:
                call(port, "/jobs", {"id": str(name), "group_id": owners[job % 3], **figures})
            except urllib.error.HTTPError as refusal:  # The other copy may have finished it already.
                assert (name, refusal.code, json.load(refusal)["code"]) == (job, 409, "job_ended")
            call(port, f"/jobs/{name}/start?run=1", {})
            call(port, f"/jobs/{name}/requeue?run=1", {})
            if job % 10 < 2:
                call(port, f"/jobs/{name}/start?run=2", {})
        finish(port, job)

    def check(field, own):
        shown = [group[field] for group in call(PORTS[1], "/groups")["items"]]
        assert shown == [sum(own), own[0] + own[1], own[1], own[2]], (field, shown)

    with ThreadPoolExecutor(16) as pool:
        for sent in [pool.submit(report, port, job) for job in range(JOBS) for port in PORTS]:
            sent.result()

    by_owner = [range(first, JOBS, 3) for first in range(3)]
    check("processor_minutes", [sum(jobs) for jobs in by_owner])
    check("held_minutes", [sum(2 * (job + 1) for job in jobs if job % 10 == 1) for jobs in by_owner])


def sql(statement):
    subprocess.run(["psql", "-q", os.environ["DATABASE_URL"], "-c", statement], check=True)


def midnight():
    """One copy starts a job 1,000 levels down across Monday midnight, while the other gives the queue."""
    sql("update clock set ahead = '2100-01-03 23:00Z' - pg_catalog.now()")
    a, b = add_group(1, "A"), add_group(1, "B")
    used = {"group_id": a, "processor_minutes": 1000, "finished_at": "2100-01-03T12:00:00Z"}
    call(PORTS[0], "/jobs/used/finish", used)
    call(PORTS[0], "/jobs", {"id": "held", "group_id": b, "processors": 7, "time_limit_minutes": 100})
    call(PORTS[0], "/jobs/held/start", {})
    for _ in range(1000):
        b = add_group(b, "Deeper")
    call(PORTS[0], "/jobs", {"id": "a", "group_id": a})
    call(PORTS[0], "/jobs", {"id": "b", "group_id": b, "processors": 1, "time_limit_minutes": 1})

    def rivals():
        return [job["id"] for job in call(PORTS[1], "/queue")["jobs"] if job["id"] in ("a", "b")]

    last = rivals()
    assert last == ["b", "a"], last
    sql("update clock set ahead = '2100-01-03 23:59:59.9Z' - pg_catalog.now()")
    with ThreadPoolExecutor(1) as pool:
        start = pool.submit(call, PORTS[0], "/jobs/b/start", {})
        while not start.done():
            if len(order := rivals()) == 2:
                last = order
        start.result()

    compared = call(PORTS[0], "/comparison?a=a&b=b")
    assert compared["ahead"] == last[0], (last, compared)
    assert compared["started_out_of_turn"] == (last[0] == "a"), (last, compared)


def read_during_a_turn():
    """Not even a week's first queue waits for a write that has its turn."""
    sql("update clock set ahead = ahead + '8 days'")
    command = ["psql", "-qAt", os.environ["DATABASE_URL"]]
    with subprocess.Popen(command, stdin=subprocess.PIPE, stdout=subprocess.PIPE, text=True) as writer:
        print("begin; select revision from timeline for update;", file=writer.stdin, flush=True)
        assert writer.stdout.readline()
        assert call(PORTS[0], "/queue")["as_of"].startswith("2100-01-12")


# The copies find this now() ahead of Postgres's own, so that their clock can be moved.
sql("""
    create table clock as select interval '0' as ahead;
    create function now() returns timestamptz language sql stable
      as 'select pg_catalog.now() + ahead from clock';
    do $$ begin
      execute format('alter database %I set search_path = public, pg_catalog', current_database());
    end $$""")
with open("servers.log", "w") as log:
    servers = [
        subprocess.Popen(
            [os.environ["PROGRAM"]],
            env={**os.environ, "PORT": str(port), "ADMIN_TOKEN": TOKEN},
            stderr=log,
        )
        for port in PORTS
    ]
try:
    for port in PORTS:
        wait_until_up(port)
    race()
    midnight()
    read_during_a_turn()
finally:
    for server in servers:
        server.terminate()
        server.wait()
