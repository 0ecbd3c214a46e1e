#!/usr/bin/env python3
# A lead and a partner approve overlapping parts of one backlog on two copies of the server, while
# others correct it, reject it and bill it.
import concurrent.futures
import random
import threading

from service import PARTNER, add_entries, serve, sql

ENTRIES = 5000
RUN = {"through": "2024-12-31"}


def approve_all(server, n):
    body = {"from": f"{2015 + n % 3}-01-01", **RUN}
    return server.ok("POST", f"/work-orders/{order}/approve", body, (lead_token, PARTNER)[n // 5])


def meddle(server, seed):
    rng = random.Random(seed)
    while not is_over.is_set():
        server.ok("POST", f"/entries/{rng.randint(1, ENTRIES)}/corrections", {"minutes": 7}, ann_token)
        status, reply = server.call("POST", f"/entries/{rng.randint(1, ENTRIES)}/reject", {"version": 1})
        assert status == 200 or reply.get("code") in ("already_reviewed", "stale_version"), reply


def bill(server):
    while True:
        is_last = is_over.wait(0.05)
        status, reply = server.call("POST", f"/clients/{client}/invoices", RUN)
        assert status == 201 or reply.get("code") == "nothing_to_bill", (status, reply)
        if is_last:
            return


with serve(0) as one, serve(1) as two, concurrent.futures.ThreadPoolExecutor(15) as pool:
    (lead, lead_token), (ann, ann_token) = one.add_consultant("lead"), one.add_consultant("Ann")
    client, order = one.add_order("Acme", lead)
    body = {"title": "Advice", "rate_cents": 6000, "ceiling_cents": ENTRIES * 600}
    lines = [one.ok("POST", f"/work-orders/{order}/lines", body)["id"] for _ in range(2)]
    add_entries(order, ann, ENTRIES // 2, is_approved=False)

    is_over = threading.Event()
    others = [pool.submit(meddle, (one, two)[n % 2], n) for n in range(4)] + [pool.submit(bill, two)]
    try:
        tallies = list(pool.map(approve_all, [one, two] * 5, range(10)))
    finally:
        is_over.set()
    for each in others:
        each.result()

    approved = sum(tally["approved"] for tally in tallies)
    assert sum(tally["minutes"] for tally in tallies) == approved * 6
    assert sql("select count(*), max(version) from entry_event where status = 'approved'") == f"{approved}|1"
    assert sql("select count(*) from entry where status = 'pending' and version = 1") == "0"
    reviewed_twice = """
        select entry_id from entry_event where status <> 'pending'
        group by entry_id, version having count(*) > 1"""
    assert sql(reviewed_twice) == ""
    assert sum(one.ok("GET", f"/lines/{line}")["billed_cents"] for line in lines) == approved * 600
    print(approved, "of", ENTRIES, "were approved, by", [tally["approved"] for tally in tallies])
