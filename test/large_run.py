#!/usr/bin/env python3
# Runs large inputs through the built program, and prints how long each call takes. Each scene has
# its own client, but they share a database, so the later ones run beside much history.
import concurrent.futures
import datetime
import time

from service import add_entries, serve, sql

ENTRIES = 20_000
LINES = ENTRIES // 100
BACKLOG = 5000
RATE = 100_000_000  # the highest
FEE = 1_000_000_000_000  # the highest
HALF_PRICE = ENTRIES // 20 * RATE  # of ENTRIES entries, at ten to the hour
LINE = {"title": "Advice", "rate_cents": RATE, "ceiling_cents": HALF_PRICE // 2}
RUN = {"through": "2024-12-31"}
LONGEST_NAME = "a" * 100


def timed(server, method, path, *rest):
    start = time.monotonic()
    reply = server.ok(method, path, *rest)
    print(f"{time.monotonic() - start:6.2f} s  {method} {path}", flush=True)
    return reply


def bill(server, client):
    return timed(server, "POST", f"/clients/{client}/invoices", RUN)


# The client's item in GET /unbilled, or None.
def unbilled(server, client):
    items = timed(server, "GET", "/unbilled")["items"]
    return next((item for item in items if item["client_id"] == client), None)


def add_line(server, order):
    return server.ok("POST", f"/work-orders/{order}/lines", LINE)["id"]


# Each of its LINES lines has an hour of approved time, and room for ten minutes of it.
def add_wide_client(server, name):
    client, order = server.add_order(name, 1)
    sql(f"""
        insert into line (work_order_id, title, rate_cents, ceiling_cents)
        select {order}, repeat('t', 100), 6000, 1000 from generate_series(1, {LINES})""")
    add_entries(order, server.add_consultant(LONGEST_NAME)[0], 10)
    return client, order


def add_backlog(server, order, is_approved):
    for _ in range(10):
        add_line(server, order)
    add_entries(order, server.add_consultant(LONGEST_NAME)[0], BACKLOG // 10, is_approved)


def a_long_history_is_billed_then_freed_then_covered(server):
    ann, ann_token = server.add_consultant(LONGEST_NAME)
    client, order = server.add_order("Long", 1)
    line = add_line(server, order)
    add_entries(order, ann, ENTRIES)
    assert unbilled(server, client)["held_minutes"] == ENTRIES * 6
    assert timed(server, "GET", f"/clients/{client}/unbilled")["total_cents"] == HALF_PRICE // 2
    invoice = bill(server, client)
    assert (invoice["item_count"], invoice["total_cents"]) == (ENTRIES, HALF_PRICE // 2)
    assert len(timed(server, "GET", f"/invoices/{invoice['id']}/items")["items"]) == 200

    timed(server, "PUT", f"/lines/{line}/ceiling", {"cents": HALF_PRICE})
    assert bill(server, client)["item_count"] == ENTRIES // 4

    timed(server, "PUT", f"/lines/{line}/retainer", {"from_month": "2015-01", "minutes": 100_000_000})
    assert bill(server, client)["total_cents"] == -HALF_PRICE
    assert unbilled(server, client) is None
    assert len(server.ok("GET", "/entries", token=ann_token)["items"]) == 200


def many_lines_are_billed(server):
    client, _ = add_wide_client(server, "Wide")
    assert bill(server, client)["total_cents"] == LINES * 1000


# Each line has the highest fee, from the earliest month, under the longest names.
def many_fees_are_billed(server):
    client, order = add_wide_client(server, "Retained")
    bill(server, client)
    sql(f"""
        update work_order set title = repeat(chr(128512), 100) where id = {order};
        update line set title = repeat(chr(128512), 100) where work_order_id = {order};
        insert into retainer_term (line_id, from_month, minutes, fee_cents)
        select id, '2000-01', 1, {FEE} from line where work_order_id = {order}""")
    preview = timed(server, "GET", f"/clients/{client}/unbilled")
    assert unbilled(server, client)["fee_cents"] == len(preview["fees"]) * FEE
    invoice = bill(server, client)
    assert invoice["total_cents"] == LINES * (25 * 12 + 1) * FEE
    assert timed(server, "GET", f"/invoices/{invoice['id']}") == invoice

    line = invoice["fees"][0]["line_id"]
    timed(server, "PUT", f"/lines/{line}/retainer", {"from_month": "0000-01", "minutes": 1})
    months = list(server.items(f"/lines/{line}/months"))
    assert all(each["month"] == f"{n // 12:04}-{n % 12 + 1:02}" for n, each in enumerate(months))
    assert sum(each["fee_billed_cents"] for each in months) * LINES == invoice["total_cents"]


def time_approved_during_a_long_run_is_billed_once(server):
    ann, ann_token = server.add_consultant(LONGEST_NAME)
    client, order = server.add_order("Busy", 1)
    line = add_line(server, order)
    add_entries(order, ann, ENTRIES // 2)
    with concurrent.futures.ThreadPoolExecutor(1) as pool:
        billing = pool.submit(bill, server, client)
        approved = 0
        while not approved or not billing.done():
            day = datetime.date(2024, 1, 1) + datetime.timedelta(approved % 366)  # so none gets full
            new = {"line_id": line, "day": str(day), "minutes": 6}
            entry = server.ok("POST", "/entries", new, ann_token)
            server.ok("POST", f"/entries/{entry['id']}/approve", {"version": 1})
            approved += 1
    billed = billing.result()["item_count"]
    if billed < ENTRIES // 2 + approved:
        billed += bill(server, client)["item_count"]
    assert billed == ENTRIES // 2 + approved


def a_backlog_is_approved_in_one_call_and_billed(server):
    lead, lead_token = server.add_consultant("lead")
    client, order = server.add_order("Behind", lead)
    add_backlog(server, order, is_approved=False)
    assert len(timed(server, "GET", f"/entries?work_order_id={order}", None, lead_token)["items"]) == 200
    approval = f"/work-orders/{order}/approve"
    assert server.call("POST", approval, {**RUN, "minutes": 6}, lead_token)[1]["code"] == "minutes_differ"
    tally = timed(server, "POST", approval, {**RUN, "minutes": BACKLOG * 6}, lead_token)
    assert tally == {"approved": BACKLOG, "minutes": BACKLOG * 6, "still_pending": 0}, tally
    assert sql(f"select count(*) from entry_event where account_id = {lead}") == str(BACKLOG)
    assert bill(server, client)["total_cents"] == BACKLOG // 10 * RATE


def a_backlog_of_corrections_stops_a_run(server):
    client, order = server.add_order("Corrected", 1)
    add_backlog(server, order, is_approved=True)
    bill(server, client)
    sql(f"""
        update entry set version = 2, minutes = 5, status = 'pending'
        where line_id in (select id from line where work_order_id = {order})""")
    awaiting = timed(server, "GET", f"/clients/{client}/unbilled")["awaiting_review"]
    assert len(awaiting) == BACKLOG and awaiting == sorted(set(awaiting))
    assert server.call("POST", f"/clients/{client}/invoices", RUN)[1]["code"] == "correction_pending"


def main():
    with serve() as server:
        for scene in [
            a_long_history_is_billed_then_freed_then_covered,
            many_lines_are_billed,
            many_fees_are_billed,
            time_approved_during_a_long_run_is_billed_once,
            a_backlog_is_approved_in_one_call_and_billed,
            a_backlog_of_corrections_stops_a_run,
        ]:
            print(scene.__name__, flush=True)
            scene(server)


main()
