#!/usr/bin/env python3
# A run's cost for each entry mustn't grow with the number of entries. The cost is the pages that
# Postgres touches, which is the same on a slow machine as on a fast one. Its plans depend on what
# it has seen before, so this tries several histories.
import os

from service import add_entries, pages_touched, serve, sql

LINE = {"title": "Advice", "rate_cents": 6000, "retainer": {"from_month": "2015-01", "minutes": 60}}


def add_client(server, name, consultant, entries, lines=1):
    client, order = server.add_order(name, 1)
    for _ in range(lines):
        server.ok("POST", f"/work-orders/{order}/lines", LINE)
    add_entries(order, consultant, entries // lines)
    return f"/clients/{client}/invoices"


# Before the large run, a small client is billed a day at a time: `earlier` times before Postgres
# gathers its statistics, and `just_before` times on the run's own connection, which keeps its plans.
def pages_for_each(entries, earlier=0, just_before=0, per_line=None):
    days = (f"2015-01-{day:02}" for day in range(2, 32))
    sql("set client_min_messages = error; drop schema public cascade; create schema public")
    with serve() as server:
        for table in sql("select relname from pg_stat_user_tables").split():
            sql(f"alter table {table} set (autovacuum_enabled = false)")
        ann, _ = server.add_consultant("Ann")
        small = add_client(server, "Small", ann, 90, lines=3)
        for _ in range(earlier):
            server.ok("POST", small, {"through": next(days)})
        large = add_client(server, "Large", ann, entries, lines=entries // (per_line or entries))
    sql("set client_min_messages = error; analyze")

    before = pages_touched()
    with serve() as server:
        for _ in range(just_before):
            server.ok("POST", small, {"through": next(days)})
        assert server.ok("POST", large, {"through": "2024-12-31"})["item_count"] == entries
    return (pages_touched() - before) // entries


assert sql("select count(*) from pg_stat_user_tables") == "0", "this erases its database"
os.environ["SQL_POOL"] = "1"
grew = []
for history in [{}, {"earlier": 10}, {"earlier": 10, "just_before": 8}, {"earlier": 1, "per_line": 100}]:
    few, many = pages_for_each(500, **history), pages_for_each(5000, **history)
    print(f"{few} pages for each of 500 entries, and {many} for each of 5,000, with {history}")
    if many > few * 1.25:
        grew.append(history)
assert not grew, grew
