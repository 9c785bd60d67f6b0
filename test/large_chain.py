#!/usr/bin/env python3
# Runs the built server on a chain of 5,000 workers. It closes their week while others clock in and
# out, and checks the totals. Shifts can't be posted in the past, so that week is loaded with psql.
import datetime
import http.client
import json
import os
import subprocess
import threading
import time

WORKERS = 5000
ADMIN = "the admin's token for this script"
ENV = {**os.environ, "ADMIN_TOKEN": ADMIN, "TIME_ZONE": "UTC"}
today = datetime.datetime.now(datetime.timezone.utc).date()
monday = today - datetime.timedelta(days=today.weekday() + 14)


def call(token, method, path, body=None, status=200):
    connection = http.client.HTTPConnection("127.0.0.1", int(os.environ["PORT"]), timeout=120)
    headers = {"Authorization": f"Bearer {token}", "Content-Type": "application/json"}
    connection.request(method, path, None if body is None else json.dumps(body), headers)
    answer = connection.getresponse()
    text = answer.read()
    connection.close()
    assert answer.status == status, (method, path, answer.status, text)
    return json.loads(text) if text else None


def timed(name, work):
    start = time.monotonic()
    result = work()
    print(f"{name}: {time.monotonic() - start:.2f} s")
    return result


def all_pages(token, path):
    page = call(token, "GET", path)
    items = page["items"]
    while page.get("next"):
        page = call(token, "GET", f"{path}?after={page['next']}")
        items += page["items"]
    return items


def hire(role, **more):
    account = call(ADMIN, "POST", "/accounts", {"name": role, "role": role, **more}, 201)["id"]
    return account, call(ADMIN, "POST", f"/accounts/{account}/token", status=201)["token"]


def psql(statements):
    command = ["psql", os.environ["DATABASE_URL"], "-q", "-v", "ON_ERROR_STOP=1", "-c", statements]
    subprocess.run(command, check=True)


def load_week(manager, branch):
    """Everyone was posted from 9 to 5 on five days, and had the last hour cut three days ahead."""
    psql(f"""
        insert into account (name, role) select 'loaded', 'crew' from generate_series(1, {WORKERS});
        insert into wage select id, '0001-01-01', 1200 from account where name = 'loaded';
        create temporary table days as
          select id, timestamptz '{monday} 09:00Z' + n * interval '24h' as nine
          from account, generate_series(0, 4) n where name = 'loaded';
        insert into shift_change (
          worker_id, shift_id, initiator, made_by, made_at, new_branch_id, new_starts_at, new_ends_at)
        select id, 0, 'manager', {manager}, nine - interval '480h', {branch}, nine, nine + interval '8h'
        from days;
        insert into shift_change (
          worker_id, shift_id, initiator, made_by, made_at,
          old_branch_id, old_starts_at, old_ends_at, new_branch_id, new_starts_at, new_ends_at)
        select id, 0, 'manager', {manager}, nine - interval '72h',
          {branch}, nine, nine + interval '8h', {branch}, nine, nine + interval '7h'
        from days;
        analyze account, wage, shift_change""")


def load_clock(branch):
    """Everyone worked what was left, with half an hour's break."""
    psql(f"""
        insert into stretch (worker_id, branch_id, starts_at, ends_at)
        select id, {branch}, nine + starts, nine + ends
        from account,
          generate_series(timestamptz '{monday} 09:00Z', '{monday + datetime.timedelta(4)} 09:00Z', '24h') nine,
          (values (interval '0h', interval '3h'), ('3.5h', '7h')) halves (starts, ends)
        where name = 'loaded';
        analyze stretch""")


def load_busiest_worker(manager, branch, week):
    """One worker clocked every other minute of a week, in which their shifts changed 5,000 times."""
    worker, _ = hire("crew", hourly_cents=1200)
    minutes = f"generate_series(timestamptz '{week} 00:00Z', '{week + datetime.timedelta(6)} 23:58Z', '2m') minute"
    psql(f"""
        insert into stretch (worker_id, branch_id, starts_at, ends_at)
        select {worker}, {branch}, minute, minute + interval '1m' from {minutes};
        insert into shift_change (
          worker_id, shift_id, initiator, made_by, made_at, new_branch_id, new_starts_at, new_ends_at)
        select {worker}, 0, 'manager', {manager}, minute - interval '72h', {branch}, minute, minute + interval '2m'
        from {minutes}""")
    return worker


def load_keenest_trader(manager, branch, week):
    """One worker traded as often as is allowed for 90 days, and clocked every other minute of a week.

    The trades are loaded as a manager's edits, which are no less work to replay."""
    worker, _ = hire("crew", hourly_cents=1200)
    psql(f"""
        insert into stretch (worker_id, branch_id, starts_at, ends_at)
        select {worker}, {branch}, minute, minute + interval '1m'
        from generate_series(timestamptz '{week} 00:00Z', '{week + datetime.timedelta(6)} 23:58Z', '2m') minute;
        insert into shift_change (
          worker_id, shift_id, initiator, made_by, made_at,
          old_branch_id, old_starts_at, old_ends_at, new_branch_id, new_starts_at, new_ends_at)
        select {worker}, 0, 'manager', {manager}, nine - interval '24h' * (90 - n / 100),
          {branch}, was, was + interval '8h', {branch}, becomes, becomes + interval '8h'
        from generate_series(0, 8999) n,
          lateral (select timestamptz '{week} 09:00Z' as nine) week,
          lateral (select nine + interval '24h' * (n % 2) as was, nine + interval '24h' * (1 - n % 2) as becomes) days
        order by n""")
    return worker


def keep_clocking(token, branch, stop, failures):
    try:
        while not stop.wait(0.01):
            call(token, "POST", "/clock/in", {"branch_id": branch}, 201)
            call(token, "POST", "/clock/out")
    except Exception as failure:
        failures.append(failure)


def close_while_clocking(payroll, branch):
    stop, failures = threading.Event(), []
    tokens = [hire("crew", hourly_cents=1200)[1] for _ in range(4)]
    threads = [threading.Thread(target=keep_clocking, args=(each, branch, stop, failures)) for each in tokens]
    for thread in threads:
        thread.start()
    try:
        closed = call(payroll, "POST", f"/weeks/{monday}/close")
    finally:
        stop.set()
        for thread in threads:
            thread.join()
    assert not failures, failures
    return closed


def publish_largest(manager, branch):
    """Posts about as many shifts as fit in one request, for a worker with a year's requests pending."""
    worker, _ = hire("crew", hourly_cents=1200)
    psql(f"""
        insert into request (worker_id, new_branch_id, new_starts_at, new_ends_at)
        select {worker}, {branch}, six, six + interval '1h'
        from generate_series(0, 36499) n, lateral (select timestamptz '{today} 18:00Z' + interval '24h' * (n / 100) as six) day;
        analyze request""")
    days = [today + datetime.timedelta(n + 2) for n in range(700)]
    shifts = [{"worker_id": worker, "starts_at": f"{day}T09:00:00Z", "ends_at": f"{day}T17:00:00Z"} for day in days]
    return call(manager, "POST", f"/branches/{branch}/shifts", {"shifts": shifts}, 201)["ids"]


with open("server.log", "w") as log:
    server = subprocess.Popen([os.environ["PROGRAM"]], env=ENV, stdout=subprocess.PIPE, stderr=log, text=True)
try:
    assert server.stdout.readline().startswith("ready"), "the server didn't start"
    branch = call(ADMIN, "POST", "/branches", {"name": "North"}, 201)["id"]
    (manager_id, manager), (_, payroll) = hire("manager"), hire("payroll")
    call(ADMIN, "PUT", f"/branches/{branch}/managers/{manager_id}", status=204)
    unexplained = f"/weeks/{monday}/unexplained"

    load_week(manager_id, branch)
    assert len(timed("list every absence", lambda: all_pages(payroll, unexplained))) == WORKERS * 5
    call(payroll, "POST", f"/weeks/{monday}/close", status=409)

    load_clock(branch)
    assert timed("find none", lambda: all_pages(payroll, unexplained)) == []
    assert timed("close", lambda: close_while_clocking(payroll, branch)) == {"payslips": WORKERS}
    due = {"worked_minutes": 5 * 390, "wage_cents": 5 * 7800, "premium_cents": 5 * 600}
    assert [payslip["due"] for payslip in all_pages(payroll, "/payslips")] == [due] * WORKERS

    earlier = monday - datetime.timedelta(14)
    path = f"/weeks/{earlier}/workers/{load_busiest_worker(manager_id, branch, earlier)}"
    earned = timed("busiest worker", lambda: call(payroll, "GET", path))["earned"]
    assert earned == {"worked_minutes": 5040, "wage_cents": 5040 * 20, "premium_cents": 5040 * 5}, earned
    assert timed("close theirs", lambda: call(payroll, "POST", f"/weeks/{earlier}/close")) == {"payslips": 1}

    earliest = earlier - datetime.timedelta(14)
    path = f"/weeks/{earliest}/workers/{load_keenest_trader(manager_id, branch, earliest)}"
    assert timed("keenest trader", lambda: call(payroll, "GET", path))["earned"]["worked_minutes"] == 5040
    refusal = timed("close theirs", lambda: call(payroll, "POST", f"/weeks/{earliest}/close", status=409))
    assert refusal["code"] == "unexplained", refusal

    assert len(timed("publish", lambda: publish_largest(manager, branch))) == 700
finally:
    server.kill()
    server.wait()

moved = subprocess.run(
    [os.environ["PROGRAM"]], env={**ENV, "TIME_ZONE": "Europe/Paris"}, capture_output=True, text=True, timeout=60
)
assert moved.returncode == 2 and "TIME_ZONE" in moved.stderr, moved
