#!/usr/bin/env python3
# Holds a row's lock from psql, to stop a request at a moment that a short simulation may not find.
import concurrent.futures
import contextlib
import os
import subprocess
import time

from service import serve

PSQL = ["psql", os.environ["DATABASE_URL"], "-qAtX"]
CLIENT = "client for no key update"  # A foreign key doesn't wait for this, so only a lock does.
WAITERS = """
    select count(*) from pg_stat_activity
    where datname = current_database() and cardinality(pg_blocking_pids(pid)) > 0"""


# Sends the request while one row is locked, and yields its future once it's waiting.
def waiting_for(row, *request):
    return waiting_behind(f"select 1 from {row}", *request)


# Stops a run once it has read the time on its first line with a retainer, and is to read its fees.
def waiting_after_first_line(*run):
    return waiting_behind("lock table invoice_fee; select 1", *run)


@contextlib.contextmanager
def waiting_behind(statement, *request):
    with subprocess.Popen(PSQL, stdin=subprocess.PIPE, stdout=subprocess.PIPE, text=True) as holder:
        print(f"begin; {statement};", file=holder.stdin, flush=True)
        assert holder.stdout.readline() == "1\n"
        reply = pool.submit(server.call, *request)
        while subprocess.check_output([*PSQL, "-c", WAITERS], text=True) == "0\n":
            assert not reply.done(), ("it didn't wait", request, reply.result())
            time.sleep(0.02)
        yield reply


with serve() as server, concurrent.futures.ThreadPoolExecutor(1) as pool:
    (lead, lead_token), (_, ann_token) = server.add_consultant("lead"), server.add_consultant("Ann")
    client, order = server.add_order("Acme", lead)
    body = {"title": "Advice", "rate_cents": 6000, "ceiling_cents": 5000}
    line = server.ok("POST", f"/work-orders/{order}/lines", body)["id"]
    new = {"line_id": line, "day": "2024-01-01", "minutes": 60}
    entry = server.ok("POST", "/entries", new, ann_token)["id"]

    # A lead who is replaced while their approval waits is refused: by the route if it has yet to
    # save the entry, and by the database if it has only to record who approved it.
    approval = ("POST", f"/entries/{entry}/approve", {"version": 1})
    for row, status in [("entry for update", 403), (f"account where id = {lead} for update", 409)]:
        server.ok("PUT", f"/work-orders/{order}/lead", {"lead_id": lead})
        with waiting_for(row, *approval, lead_token) as reply:
            server.ok("PUT", f"/work-orders/{order}/lead", {"lead_id": 1})
        assert reply.result()[0] == status, (row, reply.result())
        assert server.ok("GET", f"/entries/{entry}")["approved_minutes"] == 0

    # A run waits for its client's lock before it reads. Timesheets don't wait for that.
    run = ("POST", f"/clients/{client}/invoices", {"through": "2024-01-31"})
    with waiting_for(CLIENT, *run) as reply:
        server.ok(*approval)
    assert (reply.result()[0], reply.result()[1].get("total_cents")) == (201, 5000), reply.result()

    # Each change to what was agreed waits for it too.
    for status, *request in [
        (201, "POST", f"/work-orders/{order}/lines", body),
        (200, "PUT", f"/lines/{line}/ceiling", {"cents": 6000}),
        (200, "PUT", f"/lines/{line}/hold", {"days": 30}),
        (200, "PUT", f"/lines/{line}/retainer", {"from_month": "2024-01", "minutes": 10}),
    ]:
        with waiting_for(CLIENT, *request) as reply:
            pass
        assert reply.result()[0] == status, (request, reply.result())

    # A lead who is replaced while they approve all of a work order's time is refused.
    ids = [server.ok("POST", "/entries", new, ann_token)["id"] for _ in range(5)]
    approval = ("POST", f"/work-orders/{order}/approve", {"through": "2024-01-31"})
    first = f"entry where id = {ids[0]} for update"
    for row in [first, f"account where id = {lead} for update"]:
        server.ok("PUT", f"/work-orders/{order}/lead", {"lead_id": lead})
        with waiting_for(row, *approval, lead_token) as reply:
            server.ok("PUT", f"/work-orders/{order}/lead", {"lead_id": 1})
        assert reply.result()[0] == 403, (row, reply.result())
        assert len(server.ok("GET", "/entries?status=pending")["items"]) == 5

    # One that names its minutes approves none if an entry is rejected while it waits. Being replaced
    # is refused first.
    named = (*approval[:2], {**approval[2], "minutes": 360})
    extra = server.ok("POST", "/entries", new, ann_token)["id"]
    with waiting_for(first, *named) as reply:
        server.ok("POST", f"/entries/{extra}/reject", {"version": 1})
    assert (reply.result()[0], reply.result()[1].get("code")) == (409, "minutes_differ"), reply.result()
    server.ok("PUT", f"/work-orders/{order}/lead", {"lead_id": lead})
    with waiting_for(first, *named, lead_token) as reply:
        server.ok("PUT", f"/work-orders/{order}/lead", {"lead_id": 1})
    assert reply.result()[0] == 403, reply.result()
    assert len(server.ok("GET", "/entries?status=pending")["items"]) == 5

    # While a call waits for its first entry, others change three that it has already selected.
    with waiting_for(first, *approval) as reply:
        server.ok("POST", f"/entries/{ids[1]}/corrections", {"minutes": 90}, ann_token)
        server.ok("POST", f"/entries/{ids[2]}/reject", {"version": 1})
        server.ok("POST", f"/entries/{ids[3]}/approve", {"version": 1})
    assert reply.result() == (200, {"approved": 2, "minutes": 120, "still_pending": 1}), reply.result()
    events = [[event["status"] for event in server.items(f"/entries/{id}/history")] for id in ids]
    verdicts = ["approved", "pending", "rejected", "approved", "approved"]
    assert events == [["pending", verdict] for verdict in verdicts], events

    # An hour has been moved from the first of 400 lines to the last. Between a run's reading of the
    # two, the lead approves the correction and then the new entry.
    client, order = server.add_order("Bolt", lead)
    body = {**body, "ceiling_cents": 1_000_000, "retainer": {"from_month": "2026-12", "minutes": 60}}
    lines = [server.ok("POST", f"/work-orders/{order}/lines", body)["id"] for _ in range(400)]
    hour = {"line_id": lines[0], "day": "2026-10-05", "minutes": 60}
    entry = server.ok("POST", "/entries", hour, ann_token)["id"]
    server.ok("POST", f"/entries/{entry}/approve", {"version": 1}, lead_token)
    server.ok("POST", f"/clients/{client}/invoices", {"through": "2026-10-31"})
    server.ok("POST", f"/entries/{entry}/corrections", {"minutes": 0}, ann_token)
    moved = server.ok("POST", "/entries", {**hour, "line_id": lines[-1]}, ann_token)["id"]
    run = ("POST", f"/clients/{client}/invoices", {"through": "2026-11-30"})
    with waiting_after_first_line(*run) as reply:
        server.ok("POST", f"/entries/{entry}/approve", {"version": 2}, lead_token)
        server.ok("POST", f"/entries/{moved}/approve", {"version": 1}, lead_token)
    assert (reply.result()[0], reply.result()[1].get("code")) == (409, "correction_pending"), reply.result()
    assert server.ok(*run)["total_cents"] == 0

    # An hour is moved on a full line that a run has yet to read, and only its new entry is approved.
    server.ok("PUT", f"/lines/{lines[-1]}/ceiling", {"cents": 6000})
    server.ok("PUT", f"/lines/{lines[-1]}/hold", {"days": 30})
    with waiting_after_first_line(*run) as reply:
        server.ok("POST", f"/entries/{moved}/corrections", {"minutes": 0}, ann_token)
        server.ok("POST", "/entries", {**hour, "line_id": lines[-1]}, ann_token)
        server.ok("POST", f"/work-orders/{order}/approve", {"through": "2026-11-30"}, lead_token)
    assert (reply.result()[0], reply.result()[1].get("code")) == (409, "correction_pending"), reply.result()
