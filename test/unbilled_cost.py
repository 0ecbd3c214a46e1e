#!/usr/bin/env python3
# What GET /unbilled costs mustn't grow with the time or the fees that have been billed. As in
# run_cost.py, the cost is the pages that Postgres touches.
import os

from service import add_entries, pages_touched, serve, sql

TERM = {"from_month": "2015-01", "minutes": 60, "fee_cents": 5000}
RUN = {"through": "2024-12-31"}


# Each of the line's months has a fee, covered time and charged time. No later one has a fee.
def add_billed_line(server, name, entries):
    client, order = server.add_order(name, 1)
    body = {"title": "Advice", "rate_cents": 6000, "retainer": TERM}
    line = server.ok("POST", f"/work-orders/{order}/lines", body)["id"]
    server.ok("PUT", f"/lines/{line}/retainer", {**TERM, "from_month": "2025-01", "fee_cents": 0})
    add_entries(order, server.add_consultant(name)[0], entries)
    server.ok("POST", f"/clients/{client}/invoices", RUN)
    return client, line


def pages_for_list():
    sql(f"vacuum (analyze, index_cleanup on) {', '.join(tables)}")  # as autovacuum would, in time
    before = pages_touched()
    with serve() as server:
        for _ in range(10):  # Postgres may settle on another plan after five.
            assert [each["credit_cents"] for each in server.items("/unbilled")] == [1000, 600]
        # This shows pages_touched that the connection has reported.
        server.ok("POST", "/entries", {"line_id": raised, "day": "2024-01-01", "minutes": 1})
    return (pages_touched() - before) // 10


os.environ["SQL_POOL"] = "1"
with serve() as server:
    tables = sql("select relname from pg_stat_user_tables").split()
    for table in tables:
        sql(f"alter table {table} set (autovacuum_enabled = false)")
    _, raised = add_billed_line(server, "Raised", 3650)
    server.ok("PUT", f"/lines/{raised}/retainer", {"from_month": "2024-12", "minutes": 70})
    _, corrected = add_billed_line(server, "Corrected", 3650)
    entry = server.ok("GET", f"/entries?line_id={corrected}&limit=1")["items"][0]["id"]
    server.ok("POST", f"/entries/{entry}/corrections", {"minutes": 0})
    server.ok("POST", f"/entries/{entry}/approve", {"version": 2})
few = pages_for_list()

# None of these is owed anything, whether or not their retainer has changed since they were billed.
with serve() as server:
    add_billed_line(server, "Billed", 3650)
    _, line = add_billed_line(server, "Agreed again", 3650)
    server.ok("PUT", f"/lines/{line}/retainer", TERM)
    client, line = add_billed_line(server, "Credited", 3650)
    server.ok("PUT", f"/lines/{line}/retainer", {**TERM, "minutes": 70})
    server.ok("POST", f"/clients/{client}/invoices", RUN)
many = pages_for_list()

print(f"{few} pages with 20 years of lines' billed time, and {many} with 50")
assert many <= few * 1.25
