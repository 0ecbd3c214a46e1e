#!/usr/bin/env python3
# Ann and a partner all try to fill one of Ann's days at once, on two copies of the server.
import collections
import concurrent.futures
import threading

from service import PARTNER, serve


def send(server, path, body, token):
    start.wait()
    status, reply = server.call("POST", path, body, token)
    return "saved" if status in (200, 201) else (status, reply.get("code"))


with serve(0) as one, serve(1) as two, concurrent.futures.ThreadPoolExecutor(10) as pool:
    _, ann_token = one.add_consultant("Ann")
    orders = [one.add_order(f"Client {n}", 1)[1] for n in range(10)]
    body = {"title": "Advice", "rate_cents": 6000, "ceiling_cents": 5000}
    lines = [one.ok("POST", f"/work-orders/{order}/lines", body)["id"] for order in orders]
    start = threading.Barrier(len(lines))

    # From one day to the next, more of the calls are corrections. Each would make an entry 480.
    for round in range(22):
        day, corrections, calls = f"2024-01-{round + 1:02}", round % 11, []
        for at, line in enumerate(lines):
            new = {"line_id": line, "day": day, "minutes": 480}
            if at >= corrections:
                calls.append(("/entries", new, ann_token))
                continue
            path = f"/entries/{one.ok('POST', '/entries', new, ann_token)['id']}/corrections"
            one.ok("POST", path, {"minutes": 0}, ann_token)
            calls.append((path, {"minutes": 480}, PARTNER if at % 3 else ann_token))

        replies = [pool.submit(send, (one, two)[at % 2], *call) for at, call in enumerate(calls)]
        outcomes = collections.Counter(reply.result() for reply in replies)
        assert outcomes == {"saved": 3, (409, "day_full"): 7}, (day, outcomes)
        stored = one.ok("GET", f"/entries?from={day}&through={day}")["items"]
        assert sum(entry["minutes"] for entry in stored) == 1440, stored
