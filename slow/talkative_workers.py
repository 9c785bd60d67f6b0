#!/usr/bin/env python3
# The most that a worker can say about a week, on the built server. It takes about a minute. Run it
# in an empty folder, with an empty database in DATABASE_URL, the server in PROGRAM and a free PORT.
import datetime
import pathlib
import sys

sys.path.insert(0, str(pathlib.Path(__file__).resolve().parent.parent / "test"))
from large_chain import ADMIN, all_pages, call, explain, hire, monday, premiums, psql, timed, with_server


def load_talker(manager, branches, midnights):
    """One worker changed branch every minute of a week. They and a manager gave the longest notes on each day."""
    worker, token = hire("crew", hourly_cents=1200)
    psql(f"""
        insert into stretch (worker_id, branch_id, starts_at, ends_at)
        select {worker}, (array{branches})[1 + n % 2], minute, minute + interval '1m'
        from generate_series(0, 10079) n, lateral (select timestamptz '{midnights[0]}' + n * interval '1m' as minute) at""")
    for day in zip(midnights, midnights[1:]):
        explain(token, worker, *day, "manager", "\U0001F373" * 1000)
        explain(manager, worker, *day, "worker", "\x01" * 1000)
    return worker, token


def load_repeats(worker):
    """The worker gave each of their explanations 99 times more, which is the limit for a week."""
    psql(f"""
        with said as (
          insert into explanation (worker_id, starts_at, ends_at, answer, note, made_by, made_at)
          select worker_id, starts_at, ends_at, answer, note, made_by, now()
          from explanation, generate_series(1, 99) where made_by = {worker}
          returning id, starts_at, ends_at)
        insert into explanation_part
        select said.id, stretch.starts_at, stretch.ends_at, null, branch_id from said join stretch
          on worker_id = {worker} and stretch.starts_at >= said.starts_at and stretch.starts_at < said.ends_at;
        analyze explanation, explanation_part""")


def try_talkers():
    (manager_id, manager), (_, payroll) = hire("manager"), hire("payroll")
    branches = [call(ADMIN, "POST", "/branches", {"name": name}, 201)["id"] for name in ("North", "South")]
    for branch in branches:
        call(ADMIN, "PUT", f"/branches/{branch}/managers/{manager_id}", status=204)

    midnights = [f"{monday + datetime.timedelta(n)}T00:00:00Z" for n in range(8)]
    (worker, token), _ = [load_talker(manager, branches, midnights) for _ in range(2)]
    load_repeats(worker)
    timed("most talkative", lambda: explain(token, worker, *midnights[:2], "clock", "\x01" * 1000))
    statement = timed("their statement", lambda: call(token, "GET", f"/weeks/{monday}/workers/{worker}"))
    assert len(statement["explanations"]) == 7 * 101 + 1
    assert len(timed("list both", lambda: all_pages(payroll, f"/weeks/{monday}/unexplained"))) == 2 * 10080
    assert timed("total both", lambda: premiums(payroll, monday, branches[0])) == []
    refusal = timed("close theirs", lambda: call(payroll, "POST", f"/weeks/{monday}/close", status=409))
    assert refusal["code"] == "unexplained", refusal


with_server(try_talkers)
