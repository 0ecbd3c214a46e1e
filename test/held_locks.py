#!/usr/bin/env python3
# Holds a lock from psql, to stop a request at a moment that a short simulation may not find. Each
# scene has its own client and people. A request is a tuple of the arguments for Server.call.
import concurrent.futures
import contextlib
import itertools
import os
import subprocess
import time

from service import PARTNER, serve

PSQL = ["psql", os.environ["DATABASE_URL"], "-qAtX"]
WAITERS = """
    select count(*) from pg_stat_activity
    where datname = current_database() and cardinality(pg_blocking_pids(pid)) > 0"""
LINE = {"title": "Advice", "rate_cents": 6000, "ceiling_cents": 5000}
THROUGH = {"through": "2026-11-30"}

# This stops a run once it has read the time on its first line with a retainer, and is to read its fees.
AFTER_FIRST_LINE = "lock table invoice_fee; select 1"

# This stops a review once it has saved its entries, and before it starts to write their history.
BEFORE_HISTORY = "lock table entry_event in share mode; select 1"


# A foreign key doesn't wait for this, so only a request that takes the client's lock does.
def client_lock(project):
    return f"select 1 from client where id = {project.client} for no key update"


def entry_lock(entry):
    return f"select 1 from entry where id = {entry} for update"


# This stops a review once it has saved its entries, and is recording that the lead made it.
def lead_lock(project):
    return f"select 1 from account where id = {project.lead} for update"


# Sends the request while the lock is held, and yields its future once it's waiting. The lock's
# statement prints 1 when it has it.
@contextlib.contextmanager
def waiting_for(server, lock, request):
    with concurrent.futures.ThreadPoolExecutor(1) as pool:
        with subprocess.Popen(PSQL, stdin=subprocess.PIPE, stdout=subprocess.PIPE, text=True) as holder:
            print(f"begin; {lock};", file=holder.stdin, flush=True)
            assert holder.stdout.readline() == "1\n"
            reply = pool.submit(server.call, *request)
            while subprocess.check_output([*PSQL, "-c", WAITERS], text=True) == "0\n":
                assert not reply.done(), ("it didn't wait", request, reply.result())
                time.sleep(0.02)
            yield reply


def expect(reply, status, **fields):
    got, body = reply.result()
    assert got == status and all(body.get(name) == fields[name] for name in fields), (got, body)


# A new client's work order, with its lines, its lead and a consultant called Ann.
class Project:
    numbers = itertools.count(1)

    def __init__(self, server, line=LINE, line_count=1):
        self.server = server
        self.lead, self.lead_token = server.add_consultant("lead")
        _, self.ann_token = server.add_consultant("Ann")
        self.client, self.order = server.add_order(f"Client {next(self.numbers)}", self.lead)
        path = f"/work-orders/{self.order}/lines"
        self.lines = [server.ok("POST", path, line)["id"] for _ in range(line_count)]

    def log_hour(self, line_index=0):
        new = {"line_id": self.lines[line_index], "day": "2026-10-05", "minutes": 60}
        return self.server.ok("POST", "/entries", new, self.ann_token)["id"]

    def correct(self, entry, minutes):
        self.server.ok("POST", f"/entries/{entry}/corrections", {"minutes": minutes}, self.ann_token)

    def replace_lead(self):
        self.server.ok("PUT", f"/work-orders/{self.order}/lead", {"lead_id": 1})

    def pending(self):
        page = self.server.ok("GET", f"/entries?work_order_id={self.order}&status=pending")
        return [entry["id"] for entry in page["items"]]

    def approve_all_request(self, token, **fields):
        return "POST", f"/work-orders/{self.order}/approve", {**THROUGH, **fields}, token

    def run_request(self):
        return "POST", f"/clients/{self.client}/invoices", THROUGH


def review_request(entry, verdict, token=PARTNER, version=1):
    return "POST", f"/entries/{entry}/{verdict}", {"version": version}, token


# Returns a project with 400 lines that have retainers, and an hour that's been billed on one of them.
def add_wide_project(server, billed_line_index):
    line = {**LINE, "ceiling_cents": 1_000_000, "retainer": {"from_month": "2026-12", "minutes": 60}}
    project = Project(server, line, line_count=400)
    entry = project.log_hour(billed_line_index)
    server.ok(*review_request(entry, "approve", project.lead_token))
    assert server.ok(*project.run_request())["total_cents"] == 6000
    return project, entry


# The route refuses them if it has yet to save the entry, and the database does if the route has
# only to record who approved it.
def a_lead_replaced_during_a_review_is_refused(server):
    for is_saved, status in [(False, 403), (True, 409)]:
        project = Project(server)
        entry = project.log_hour()
        lock = lead_lock(project) if is_saved else entry_lock(entry)
        with waiting_for(server, lock, review_request(entry, "approve", project.lead_token)) as reply:
            project.replace_lead()
        expect(reply, status)
        assert server.ok("GET", f"/entries/{entry}")["approved_minutes"] == 0


# By then the lead can't see the entry. The review mustn't be saved with no record of it.
def a_lead_replaced_just_before_a_review_is_recorded_is_refused(server):
    for verdict in ["approve", "reject"]:
        project = Project(server)
        entry = project.log_hour()
        with waiting_for(server, BEFORE_HISTORY, review_request(entry, verdict, project.lead_token)) as reply:
            project.replace_lead()
        expect(reply, 409)
        assert project.pending() == [entry]


def a_run_takes_its_clients_lock_before_it_reads_and_a_review_does_not(server):
    project = Project(server)
    entry = project.log_hour()
    with waiting_for(server, client_lock(project), project.run_request()) as reply:
        server.ok(*review_request(entry, "approve"))
    expect(reply, 201, total_cents=5000)


def each_change_to_what_was_agreed_takes_the_clients_lock(server):
    project = Project(server)
    line = project.lines[0]
    for status, *request in [
        (201, "POST", f"/work-orders/{project.order}/lines", LINE),
        (200, "PUT", f"/lines/{line}/ceiling", {"cents": 6000}),
        (200, "PUT", f"/lines/{line}/hold", {"days": 30}),
        (200, "PUT", f"/lines/{line}/retainer", {"from_month": "2024-01", "minutes": 10}),
    ]:
        with waiting_for(server, client_lock(project), request) as reply:
            pass
        expect(reply, status)


def a_lead_replaced_while_approving_a_work_order_is_refused(server):
    for stage in ["saving", "saved", "recording"]:
        project = Project(server)
        ids = [project.log_hour() for _ in range(5)]
        lock = {"saving": entry_lock(ids[0]), "saved": BEFORE_HISTORY, "recording": lead_lock(project)}[stage]
        with waiting_for(server, lock, project.approve_all_request(project.lead_token)) as reply:
            project.replace_lead()
        expect(reply, 403)
        assert project.pending() == ids


def an_approval_that_names_its_minutes_is_refused_if_an_entry_is_rejected_meanwhile(server):
    project = Project(server)
    ids = [project.log_hour() for _ in range(6)]
    with waiting_for(server, entry_lock(ids[0]), project.approve_all_request(PARTNER, minutes=360)) as reply:
        server.ok(*review_request(ids[5], "reject"))
    expect(reply, 409, code="minutes_differ")
    assert project.pending() == ids[:5]


def a_replaced_lead_is_refused_before_their_minutes_are_compared(server):
    project = Project(server)
    ids = [project.log_hour() for _ in range(5)]
    request = project.approve_all_request(project.lead_token, minutes=360)
    with waiting_for(server, entry_lock(ids[0]), request) as reply:
        project.replace_lead()
    expect(reply, 403)
    assert project.pending() == ids


def an_approval_skips_entries_that_others_change_after_it_selected_them(server):
    project = Project(server)
    ids = [project.log_hour() for _ in range(5)]
    with waiting_for(server, entry_lock(ids[0]), project.approve_all_request(PARTNER)) as reply:
        project.correct(ids[1], 90)
        server.ok(*review_request(ids[2], "reject"))
        server.ok(*review_request(ids[3], "approve"))
    assert reply.result() == (200, {"approved": 2, "minutes": 120, "still_pending": 1}), reply.result()
    events = [[event["status"] for event in server.items(f"/entries/{id}/history")] for id in ids]
    verdicts = ["approved", "pending", "rejected", "approved", "approved"]
    assert events == [["pending", verdict] for verdict in verdicts], events


# An hour has been moved from the first line to the last. Between a run's reading of the two, the
# lead approves the correction and then the new entry.
def a_run_is_refused_if_it_saw_only_the_new_half_of_a_move(server):
    project, entry = add_wide_project(server, billed_line_index=0)
    project.correct(entry, 0)
    moved = project.log_hour(line_index=-1)
    with waiting_for(server, AFTER_FIRST_LINE, project.run_request()) as reply:
        server.ok(*review_request(entry, "approve", project.lead_token, version=2))
        server.ok(*review_request(moved, "approve", project.lead_token))
    expect(reply, 409, code="correction_pending")
    assert server.ok(*project.run_request())["total_cents"] == 0


# The line is full, so it would write off the new entry, which is the only half that's approved.
def a_run_is_refused_if_time_is_moved_on_a_line_that_it_has_yet_to_read(server):
    project, entry = add_wide_project(server, billed_line_index=-1)
    server.ok("PUT", f"/lines/{project.lines[-1]}/ceiling", {"cents": 6000})
    server.ok("PUT", f"/lines/{project.lines[-1]}/hold", {"days": 30})
    with waiting_for(server, AFTER_FIRST_LINE, project.run_request()) as reply:
        project.correct(entry, 0)
        project.log_hour(line_index=-1)
        server.ok(*project.approve_all_request(project.lead_token))
    expect(reply, 409, code="correction_pending")


def main():
    with serve() as server:
        for scene in [
            a_lead_replaced_during_a_review_is_refused,
            a_lead_replaced_just_before_a_review_is_recorded_is_refused,
            a_run_takes_its_clients_lock_before_it_reads_and_a_review_does_not,
            each_change_to_what_was_agreed_takes_the_clients_lock,
            a_lead_replaced_while_approving_a_work_order_is_refused,
            an_approval_that_names_its_minutes_is_refused_if_an_entry_is_rejected_meanwhile,
            a_replaced_lead_is_refused_before_their_minutes_are_compared,
            an_approval_skips_entries_that_others_change_after_it_selected_them,
            a_run_is_refused_if_it_saw_only_the_new_half_of_a_move,
            a_run_is_refused_if_time_is_moved_on_a_line_that_it_has_yet_to_read,
        ]:
            print(scene.__name__, flush=True)
            scene(server)


main()
