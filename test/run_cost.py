#!/usr/bin/env python3
# A run's cost for each entry mustn't grow with the number of entries. The cost is the pages that
# Postgres touches, which is the same on a slow machine as on a fast one.
import time

from service import add_entries, serve, sql

LINE = {"title": "Advice", "rate_cents": 6000, "retainer": {"from_month": "2015-01", "minutes": 60}}
ARE_COUNTS_IN = """
    select sum(n_tup_ins) = (select count(*) from entry) + (select count(*) from invoice_item)
    from pg_stat_user_tables where relname in ('entry', 'invoice_item')"""


# A connection may not report its counts until it has closed.
def pages_touched():
    deadline = time.monotonic() + 60
    while sql(ARE_COUNTS_IN) != "t":
        assert time.monotonic() < deadline
        time.sleep(0.05)
    return int(sql("""
        select sum(heap_blks_hit + heap_blks_read + coalesce(idx_blks_hit + idx_blks_read, 0))
        from pg_statio_user_tables"""))


def add_client(server, name, consultant, entries):
    client, order = server.add_order(name, 1)
    server.ok("POST", f"/work-orders/{order}/lines", LINE)
    add_entries(order, consultant, entries)
    return f"/clients/{client}/invoices"


def pages_for_each(entries):
    sql("set client_min_messages = error; drop schema public cascade; create schema public")
    with serve() as server:
        # The statistics only change when this script says so.
        for table in sql("select relname from pg_stat_user_tables").split():
            sql(f"alter table {table} set (autovacuum_enabled = false)")
        ann, _ = server.add_consultant("Ann")
        server.ok("POST", add_client(server, "Small", ann, 30), {"through": "2024-12-31"})
        large = add_client(server, "Large", ann, entries)
    sql("set client_min_messages = error; analyze")

    before = pages_touched()
    with serve() as server:
        assert server.ok("POST", large, {"through": "2024-12-31"})["item_count"] == entries
    return (pages_touched() - before) // entries


assert sql("select count(*) from pg_stat_user_tables") == "0", "this erases its database"
few, many = pages_for_each(1000), pages_for_each(10_000)
print(f"{few} pages for each of 1,000 entries, and {many} for each of 10,000")
assert many <= few * 1.25
