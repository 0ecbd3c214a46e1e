#!/usr/bin/env python3
# Bills a line with a long history in one run, a client with many lines and then all their fees, and
# a line that people are working on. Then it approves a backlog in one call, and bills that,
# and has a correction await review for all of it.
import concurrent.futures
import datetime
import time

from service import add_entries, add_pending, serve, sql

ENTRIES = 20_000
LINES = ENTRIES // 100
BACKLOG = 5000
RATE = 100_000_000  # the highest
FEE = 1_000_000_000_000  # the highest


def timed(method, path, *rest):
    start = time.monotonic()
    reply = server.ok(method, path, *rest)
    print(f"{time.monotonic() - start:6.2f} s  {method} {path}", flush=True)
    return reply


with serve() as server:
    ann, ann_token = server.add_consultant("a" * 100)
    run = {"through": "2024-12-31"}

    client, order = server.add_order("Long", 1)
    half = ENTRIES // 20 * RATE
    body = {"title": "Advice", "rate_cents": RATE, "ceiling_cents": half // 2}
    line = server.ok("POST", f"/work-orders/{order}/lines", body)["id"]
    add_entries(order, ann, ENTRIES)
    assert timed("GET", "/unbilled")["items"][0]["held_minutes"] == ENTRIES * 6
    assert timed("GET", f"/clients/{client}/unbilled")["total_cents"] == half // 2
    invoice = timed("POST", f"/clients/{client}/invoices", run)
    assert (invoice["item_count"], invoice["total_cents"]) == (ENTRIES, half // 2)
    assert len(timed("GET", f"/invoices/{invoice['id']}/items")["items"]) == 200
    timed("PUT", f"/lines/{line}/ceiling", {"cents": half})
    assert timed("POST", f"/clients/{client}/invoices", run)["item_count"] == ENTRIES // 4
    timed("PUT", f"/lines/{line}/retainer", {"from_month": "2015-01", "minutes": 100_000_000})
    assert timed("POST", f"/clients/{client}/invoices", run)["total_cents"] == -half
    assert len(server.ok("GET", "/entries", token=ann_token)["items"]) == 200

    client, order = server.add_order("Wide", 1)
    sql(f"""
        insert into line (work_order_id, title, rate_cents, ceiling_cents)
        select {order}, repeat('t', 100), 6000, 1000 from generate_series(1, {LINES})""")
    add_entries(order, ann, 10)
    assert timed("POST", f"/clients/{client}/invoices", run)["total_cents"] == LINES * 1000

    # The highest fee, from the earliest month, under the longest names.
    sql(f"""
        update work_order set title = repeat(chr(128512), 100) where id = {order};
        update line set title = repeat(chr(128512), 100) where work_order_id = {order};
        insert into retainer_term (line_id, from_month, minutes, fee_cents)
        select id, '2000-01', 1, {FEE} from line where work_order_id = {order}""")
    preview = timed("GET", f"/clients/{client}/unbilled")
    assert timed("GET", "/unbilled")["items"][0]["fee_cents"] == len(preview["fees"]) * FEE
    invoice = timed("POST", f"/clients/{client}/invoices", run)
    assert invoice["total_cents"] == LINES * (25 * 12 + 1) * FEE
    assert timed("GET", f"/invoices/{invoice['id']}") == invoice
    line = invoice["fees"][0]["line_id"]
    timed("PUT", f"/lines/{line}/retainer", {"from_month": "0000-01", "minutes": 1})
    months = list(server.items(f"/lines/{line}/months"))
    assert all(each["month"] == f"{n // 12:04}-{n % 12 + 1:02}" for n, each in enumerate(months))
    assert sum(each["fee_billed_cents"] for each in months) * LINES == invoice["total_cents"]

    client, order = server.add_order("Busy", 1)
    line = server.ok("POST", f"/work-orders/{order}/lines", body)["id"]
    add_entries(order, ann, ENTRIES // 2)
    with concurrent.futures.ThreadPoolExecutor(1) as pool:
        billing = pool.submit(timed, "POST", f"/clients/{client}/invoices", run)
        approved = 0
        while not approved or not billing.done():
            day = datetime.date(2024, 1, 1) + datetime.timedelta(approved % 366)  # so none gets full
            new = {"line_id": line, "day": str(day), "minutes": 6}
            entry = server.ok("POST", "/entries", new, ann_token)
            server.ok("POST", f"/entries/{entry['id']}/approve", {"version": 1})
            approved += 1
    billed = billing.result()["item_count"]
    if billed < ENTRIES // 2 + approved:
        billed += timed("POST", f"/clients/{client}/invoices", run)["item_count"]
    assert billed == ENTRIES // 2 + approved

    lead, lead_token = server.add_consultant("lead")
    client, order = server.add_order("Behind", lead)
    for _ in range(10):
        server.ok("POST", f"/work-orders/{order}/lines", body)
    add_pending(order, ann, BACKLOG // 10)
    assert len(timed("GET", f"/entries?work_order_id={order}", None, lead_token)["items"]) == 200
    approval = f"/work-orders/{order}/approve"
    assert server.call("POST", approval, {**run, "minutes": 6}, lead_token)[1]["code"] == "minutes_differ"
    tally = timed("POST", approval, {**run, "minutes": BACKLOG * 6}, lead_token)
    assert tally == {"approved": BACKLOG, "minutes": BACKLOG * 6, "still_pending": 0}, tally
    assert sql(f"select count(*) from entry_event where account_id = {lead}") == str(BACKLOG)
    assert timed("POST", f"/clients/{client}/invoices", run)["total_cents"] == BACKLOG // 10 * RATE

    sql(f"""
        update entry set version = 2, minutes = 5, status = 'pending'
        where line_id in (select id from line where work_order_id = {order})""")
    awaiting = timed("GET", f"/clients/{client}/unbilled")["awaiting_review"]
    assert len(awaiting) == BACKLOG and awaiting == sorted(set(awaiting))
    assert server.call("POST", f"/clients/{client}/invoices", run)[1]["code"] == "correction_pending"
