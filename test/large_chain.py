#!/usr/bin/env python3
# Runs the built server on a chain of 5,000 workers. It closes their week while others clock in and
# out, and checks the totals, and does so again once they've all explained their breaks. Shifts
# can't be posted in the past, so that week is loaded with psql.
import datetime
import http.client
import json
import os
import subprocess
import threading
import time

WORKERS = 5000
ADMIN = "the admin's token for this script"
ENV = {**os.environ, "ADMIN_TOKEN": ADMIN, "TIME_ZONE": "UTC"}
today = datetime.datetime.now(datetime.timezone.utc).date()
monday = today - datetime.timedelta(days=today.weekday() + 14)


def call(token, method, path, body=None, status=200):
    connection = http.client.HTTPConnection("127.0.0.1", int(os.environ["PORT"]), timeout=120)
    headers = {"Authorization": f"Bearer {token}", "Content-Type": "application/json"}
    connection.request(method, path, None if body is None else json.dumps(body), headers)
    answer = connection.getresponse()
    text = answer.read()
    connection.close()
    assert answer.status == status, (method, path, answer.status, text)
    return json.loads(text) if text else None


def timed(name, work):
    start = time.monotonic()
    result = work()
    print(f"{name}: {time.monotonic() - start:.2f} s")
    return result


def all_pages(token, path, query=""):
    page = call(token, "GET", f"{path}?{query}")
    items = page["items"]
    while page.get("next"):
        page = call(token, "GET", f"{path}?{query}&after={page['next']}")
        items += page["items"]
    return items


def premiums(token, week, branch):
    rows = call(token, "GET", f"/weeks/{week}/branches/{branch}/premiums")["rows"]
    return [tuple(row.values()) for row in rows]


def hire(role, **more):
    account = call(ADMIN, "POST", "/accounts", {"name": role, "role": role, **more}, 201)["id"]
    return account, call(ADMIN, "POST", f"/accounts/{account}/token", status=201)["token"]


def psql(statements):
    command = ["psql", os.environ["DATABASE_URL"], "-q", "-v", "ON_ERROR_STOP=1", "-c", statements]
    subprocess.run(command, check=True)


def load_week(manager, branch):
    """Everyone was posted from 9 to 5 on five days, and had the last hour cut three days ahead."""
    psql(f"""
        insert into account (name, role) select 'loaded', 'crew' from generate_series(1, {WORKERS});
        insert into wage select id, '0001-01-01', 1200 from account where name = 'loaded';
        create temporary table days as
          select id, timestamptz '{monday} 09:00Z' + n * interval '24h' as nine
          from account, generate_series(0, 4) n where name = 'loaded';
        insert into shift_change (
          worker_id, shift_id, initiator, made_by, made_at, new_branch_id, new_starts_at, new_ends_at)
        select id, 0, 'manager', {manager}, nine - interval '480h', {branch}, nine, nine + interval '8h'
        from days;
        insert into shift_change (
          worker_id, shift_id, initiator, made_by, made_at,
          old_branch_id, old_starts_at, old_ends_at, new_branch_id, new_starts_at, new_ends_at)
        select id, 0, 'manager', {manager}, nine - interval '72h',
          {branch}, nine, nine + interval '8h', {branch}, nine, nine + interval '7h'
        from days;
        analyze account, wage, shift_change""")


def load_clock(branch):
    """Everyone worked what was left, with half an hour's break."""
    psql(f"""
        insert into stretch (worker_id, branch_id, starts_at, ends_at)
        select id, {branch}, nine + starts, nine + ends
        from account,
          generate_series(timestamptz '{monday} 09:00Z', '{monday + datetime.timedelta(4)} 09:00Z', '24h') nine,
          (values (interval '0h', interval '3h'), ('3.5h', '7h')) halves (starts, ends)
        where name = 'loaded';
        analyze stretch""")


def load_busiest_worker(manager, branch, week):
    """One worker clocked every other minute of a week, in which their shifts changed 5,000 times."""
    worker, _ = hire("crew", hourly_cents=1200)
    minutes = f"generate_series(timestamptz '{week} 00:00Z', '{week + datetime.timedelta(6)} 23:58Z', '2m') minute"
    psql(f"""
        insert into stretch (worker_id, branch_id, starts_at, ends_at)
        select {worker}, {branch}, minute, minute + interval '1m' from {minutes};
        insert into shift_change (
          worker_id, shift_id, initiator, made_by, made_at, new_branch_id, new_starts_at, new_ends_at)
        select {worker}, 0, 'manager', {manager}, minute - interval '72h', {branch}, minute, minute + interval '2m'
        from {minutes}""")
    return worker


def load_keenest_trader(manager, branch, week):
    """One worker traded as often as is allowed for 90 days, and clocked every other minute of a week.

    The trades are loaded as a manager's edits, which are no less work to replay."""
    worker, _ = hire("crew", hourly_cents=1200)
    psql(f"""
        insert into stretch (worker_id, branch_id, starts_at, ends_at)
        select {worker}, {branch}, minute, minute + interval '1m'
        from generate_series(timestamptz '{week} 00:00Z', '{week + datetime.timedelta(6)} 23:58Z', '2m') minute;
        insert into shift_change (
          worker_id, shift_id, initiator, made_by, made_at,
          old_branch_id, old_starts_at, old_ends_at, new_branch_id, new_starts_at, new_ends_at)
        select {worker}, 0, 'manager', {manager}, nine - interval '24h' * (90 - n / 100),
          {branch}, was, was + interval '8h', {branch}, becomes, becomes + interval '8h'
        from generate_series(0, 8999) n,
          lateral (select timestamptz '{week} 09:00Z' as nine) week,
          lateral (select nine + interval '24h' * (n % 2) as was, nine + interval '24h' * (1 - n % 2) as becomes) days
        order by n""")
    return worker


def add_branch(name):
    branch = call(ADMIN, "POST", "/branches", {"name": name}, 201)["id"]
    account, token = hire("manager")
    call(ADMIN, "PUT", f"/branches/{branch}/managers/{account}", status=204)
    return branch, token


def load_visits(branch):
    """One worker in a hundred also clocked Saturday's first hour at another branch."""
    psql(f"""
        insert into stretch (worker_id, branch_id, starts_at, ends_at)
        select id, {branch}, midnight, midnight + interval '1h'
        from account, (select timestamptz '{monday + datetime.timedelta(5)} 00:00Z' as midnight) saturday
        where name = 'loaded' and id % 100 = 0;
        analyze stretch""")


def load_answers(manager, branch):
    """Everyone disputed each of their breaks, and their manager said that they chose to take it."""
    psql(f"""
        insert into explanation (worker_id, starts_at, ends_at, answer, note, made_by, made_at)
        select id, noon, noon + interval '30m', answer, repeat('x', 200), made_by, now()
        from account,
          generate_series(timestamptz '{monday} 12:00Z', '{monday + datetime.timedelta(4)} 12:00Z', '24h') noon,
          lateral (values ('manager', id), ('worker', {manager})) sides (answer, made_by)
        where name = 'loaded';
        insert into explanation_part select id, starts_at, ends_at, {branch} from explanation;
        analyze explanation, explanation_part""")


def load_agreements():
    """Everyone then gave way."""
    psql("""
        with said as (
          insert into explanation (worker_id, starts_at, ends_at, answer, note, made_by, made_at)
          select worker_id, starts_at, ends_at, 'worker', note, made_by, now() from explanation where answer = 'manager'
          returning id, starts_at, ends_at)
        insert into explanation_part select said.*, (select min(id) from branch) from said""")


def explain(token, worker, starts_at, ends_at, answer, note="so it was"):
    body = {"starts_at": starts_at, "ends_at": ends_at, "answer": answer, "note": note}
    call(token, "POST", f"/workers/{worker}/explanations", body, 204)


def keep_explaining(manager, branch, stop, failures):
    """A manager keeps answering for a minute early in the running week."""
    try:
        worker, _ = hire("crew", hourly_cents=1200)
        now = datetime.datetime.now(datetime.timezone.utc).replace(second=0, microsecond=0)
        end = min(now, datetime.datetime.fromisoformat(f"{monday + datetime.timedelta(14)}T03:00+00:00"))
        times = [each.isoformat() for each in (end - datetime.timedelta(minutes=1), end)]
        psql(f"insert into stretch (worker_id, branch_id, starts_at, ends_at) values ({worker}, {branch}, '{times[0]}', '{times[1]}')")
        while not stop.wait(0.01):
            explain(manager, worker, *times, "clock")
    except Exception as failure:
        failures.append(failure)


def keep_clocking(token, branch, stop, failures):
    try:
        while not stop.wait(0.01):
            call(token, "POST", "/clock/in", {"branch_id": branch}, 201)
            call(token, "POST", "/clock/out")
    except Exception as failure:
        failures.append(failure)


def close_while_clocking(payroll, branch, explainer=None):
    stop, failures = threading.Event(), []
    tokens = [hire("crew", hourly_cents=1200)[1] for _ in range(4)]
    threads = [threading.Thread(target=keep_clocking, args=(each, branch, stop, failures)) for each in tokens]
    if explainer:
        threads += [threading.Thread(target=keep_explaining, args=(explainer, branch, stop, failures)) for _ in range(2)]
    for thread in threads:
        thread.start()
    try:
        closed = call(payroll, "POST", f"/weeks/{monday}/close")
    finally:
        stop.set()
        for thread in threads:
            thread.join()
    assert not failures, failures
    return closed


def publish_largest(manager, branch):
    """Posts about as many shifts as fit in one request, for a worker with a year's requests pending."""
    worker, _ = hire("crew", hourly_cents=1200)
    psql(f"""
        insert into request (worker_id, new_branch_id, new_starts_at, new_ends_at)
        select {worker}, {branch}, six, six + interval '1h'
        from generate_series(0, 36499) n, lateral (select timestamptz '{today} 18:00Z' + interval '24h' * (n / 100) as six) day;
        analyze request""")
    days = [today + datetime.timedelta(n + 2) for n in range(700)]
    shifts = [{"worker_id": worker, "starts_at": f"{day}T09:00:00Z", "ends_at": f"{day}T17:00:00Z"} for day in days]
    return call(manager, "POST", f"/branches/{branch}/shifts", {"shifts": shifts}, 201)["ids"]


def try_disputes(payroll, manager_id, manager, branch):
    """Reopens the week for 50,000 explanations, and closes it again."""
    unexplained = f"/weeks/{monday}/unexplained"
    south, souths_manager = add_branch("South")
    call(payroll, "POST", f"/weeks/{monday}/reopen", status=204)
    load_visits(south)
    load_answers(manager_id, branch)
    assert len(timed("list every dispute", lambda: all_pages(manager, unexplained, "waiting_for=payroll"))) == WORKERS * 5
    assert len(timed("filter them out", lambda: all_pages(payroll, unexplained, "waiting_for=both"))) == WORKERS // 100
    visits = timed("list one branch", lambda: all_pages(souths_manager, unexplained))
    assert len(visits) == WORKERS // 100
    for reader in (souths_manager, payroll):
        assert timed("total one branch", lambda: premiums(reader, monday, south)) == []
    for visit in visits:
        body = {"starts_at": visit["starts_at"], "ends_at": visit["ends_at"], "initiator": "worker", "note": "asked"}
        call(payroll, "POST", f"/workers/{visit['worker_id']}/settlements", body, 204)
    load_agreements()
    closed = timed("close while they explain", lambda: close_while_clocking(payroll, branch, manager))
    assert closed == {"payslips": WORKERS // 100}


def with_server(work):
    with open("server.log", "w") as log:
        server = subprocess.Popen([os.environ["PROGRAM"]], env=ENV, stdout=subprocess.PIPE, stderr=log, text=True)
    try:
        assert server.stdout.readline().startswith("ready"), "the server didn't start"
        work()
    finally:
        server.kill()
        server.wait()


def try_chain():
    branch = call(ADMIN, "POST", "/branches", {"name": "North"}, 201)["id"]
    (manager_id, manager), (_, payroll) = hire("manager"), hire("payroll")
    call(ADMIN, "PUT", f"/branches/{branch}/managers/{manager_id}", status=204)
    unexplained = f"/weeks/{monday}/unexplained"

    load_week(manager_id, branch)
    assert len(timed("list every absence", lambda: all_pages(payroll, unexplained))) == WORKERS * 5
    call(payroll, "POST", f"/weeks/{monday}/close", status=409)

    load_clock(branch)
    assert timed("find none", lambda: all_pages(payroll, unexplained)) == []
    assert timed("close", lambda: close_while_clocking(payroll, branch)) == {"payslips": WORKERS}
    due = {"worked_minutes": 5 * 390, "wage_cents": 5 * 7800, "premium_cents": 5 * 600}
    assert [payslip["due"] for payslip in all_pages(payroll, "/payslips")] == [due] * WORKERS
    cuts = ("cut", 50, WORKERS * 5 * 60, WORKERS * 5 * 600)
    assert timed("total every cut", lambda: premiums(payroll, monday, branch)) == [cuts]
    assert premiums(manager, monday, branch) == [cuts[:3]]

    try_disputes(payroll, manager_id, manager, branch)

    earlier = monday - datetime.timedelta(14)
    path = f"/weeks/{earlier}/workers/{load_busiest_worker(manager_id, branch, earlier)}"
    earned = timed("busiest worker", lambda: call(payroll, "GET", path))["earned"]
    assert earned == {"worked_minutes": 5040, "wage_cents": 5040 * 20, "premium_cents": 5040 * 5}, earned
    assert timed("total theirs", lambda: premiums(payroll, earlier, branch)) == [("added", 25, 5040, 5040 * 5)]
    assert timed("close theirs", lambda: call(payroll, "POST", f"/weeks/{earlier}/close")) == {"payslips": 1}

    earliest = earlier - datetime.timedelta(14)
    path = f"/weeks/{earliest}/workers/{load_keenest_trader(manager_id, branch, earliest)}"
    assert timed("keenest trader", lambda: call(payroll, "GET", path))["earned"]["worked_minutes"] == 5040
    refusal = timed("close theirs", lambda: call(payroll, "POST", f"/weeks/{earliest}/close", status=409))
    assert refusal["code"] == "unexplained", refusal

    assert len(timed("publish", lambda: publish_largest(manager, branch))) == 700


if __name__ == "__main__":
    with_server(try_chain)
    moved = subprocess.run(
        [os.environ["PROGRAM"]], env={**ENV, "TIME_ZONE": "Europe/Paris"}, capture_output=True, text=True, timeout=60
    )
    assert moved.returncode == 2 and "TIME_ZONE" in moved.stderr, moved
